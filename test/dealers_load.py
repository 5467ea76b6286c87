#!/usr/bin/env python3
"""Loads a kind that only eight dealers stock, so that every ad widens as far as it can."""
from harness import Client, broker, cpu_time, feed, fill_kind

WORTHS = {f"m{m}": 100 for m in range(50)}


def load(process, site, prefix, models, i):
    """Posts one more ad from each dealer for each model, and returns the processor time taken."""
    before = cpu_time(process)
    replies = site.ask_all([
        f"AD {prefix}d{d}-{m}-{i} d{d} {prefix}m{m} used lagos 200000"
        for m in range(models) for d in range(8)
    ])
    assert set(replies) == {"OK unranked"}
    return cpu_time(process) - before


with broker() as process:
    site = feed()
    fill_kind("k", WORTHS)

    # A fifth as many ads in no kind show how fast the machine is meanwhile.
    in_kind = in_none = 0
    for i in range(80):
        in_kind += load(process, site, "", 50, i)
        in_none += 5 * load(process, site, "plain-", 10, i)
        assert in_kind < 4 * in_none + 5, f"{400 * (i + 1)} ads took {in_kind:.0f} s"
    print(f"32000 ads: {in_kind:.2f} s in a kind, and {in_none:.2f} s in none")

    buyer = Client()
    assert buyer.ask("SUB m1 * * 20") == "OK 1 640"
    assert site.ask("AD x1 bola m0 used lagos 200000") == "OK unranked"
    assert site.ask("AD x2 chidi m1 used lagos 150000") == "OK rank 1 of 10 kind"
    group = [peer["ad"]["id"] for peer in buyer.next_match(WORTHS)["group"]]
    assert group == [f"d{d}-1-79" for d in reversed(range(8))] + ["x1"], group
