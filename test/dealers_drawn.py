#!/usr/bin/env python3
"""Checks that an ad costs no more to judge for its peers' older ads, in markets of many shapes."""
import itertools
import random

from harness import broker, cpu_time, feed, post_together

CONDITIONS = ["new", "tokunbo", "used"]


def cost_of_judging(process, models, condition):
    """Puts the models in a kind for a while, and edits an ad that has no peer in its own model."""
    site = feed()
    assert set(site.ask_all([f"KIND k {model} 100" for model in models + ["rare"]])) == {"OK"}
    before = cpu_time(process)
    replies = site.ask_all([f"AD rare bola rare {condition} lagos {900 + i}" for i in range(500)])
    cost = cpu_time(process) - before
    assert all(reply.startswith(("OK rank ", "OK unranked")) for reply in replies)
    assert set(site.ask_all([f"UNKIND {model}" for model in models])) == {"OK"}
    return cost


def older_ads_cost_next_to_nothing(seed):
    rng = random.Random(seed)
    dealers = rng.choice([2, 8, 9, 20, 28])
    models = [f"m{m}" for m in range(min(49, 200 // dealers))]
    cities = rng.choice([1, 40])
    best = rng.randrange(3)
    conditions = CONDITIONS[rng.randrange(best, 3) :]
    others = rng.choice([0, 3, 40])  # Sellers of each model who came before the dealers.

    def stock(numbers):
        places = list(itertools.product(range(dealers), models, numbers))
        if rng.random() < 0.5:
            rng.shuffle(places)
        post_together([
            f"AD d{d}-{model}-{i} d{d} {model} {conditions[i % len(conditions)]}"
            f" c{rng.randrange(cities)} 500"
            for d, model, i in places
        ])

    with broker(data=f"data-{seed}") as process:
        post_together([
            f"AD {model}-{i} {model}-{i} {model} {conditions[0]} c0 500"
            for model in models for i in range(others)
        ])
        stock(range(3))
        few = cost_of_judging(process, models, CONDITIONS[best])

        stock(range(3, 50))
        sold = [f"REMOVE d{d}-{model}-49" for d in range(dealers) for model in models]
        assert set(feed().ask_all(sold)) == {"OK"}
        many = cost_of_judging(process, models, CONDITIONS[best])

    print(f"{dealers} dealers and {others} others: {few:.2f} s, and then {many:.2f} s", flush=True)
    assert many < 3 * few + 0.2


for seed in range(8):
    older_ads_cost_next_to_nothing(seed)
