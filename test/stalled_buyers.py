#!/usr/bin/env python3
"""Checks that no buyers can cut off the feed or each other while the ads take half of the memory.

Each round draws what the buyers hold, and has them take every connection and read nothing.
"""
import random

from harness import KIND, WORTHS, broker, feed, fill_kind, memory_used
from stalling import Stalled, take_every_connection

MEGABYTES = 96
MODELS = list(WORTHS)


def ad(i, price=None):
    """Each is a bargain in its kind, and its match is as long as one can be."""
    model = MODELS[i % len(MODELS)]
    return f"AD {i:064} {i:064} {model} tokunbo {'c' * 64} {price or 10**12 - i * 10**8}"


def post(site, ads):
    replies = site.ask_all(ads)
    assert all(reply.startswith("OK ") for reply in replies), set(replies)


def nobody_is_cut_off(process, rng):
    site, count = feed(), 0
    fill_kind()
    while memory_used(process) < (MEGABYTES << 20) * 0.49:
        post(site, [ad(count + i) for i in range(20)])
        count += 20

    size, command = rng.choice([8, 64, 64]), rng.choice(["SUB", "SUBKIND"])
    buyers = take_every_connection(
        lambda i: [f"{command} {f'q{i}-{n}':q<{size}} used {'c' * size} 50" for n in range(49)]
    )
    assert 1 + len(buyers) == MEGABYTES * 4 // 3, "README.md says how many connections fit"

    # They stall on different matches, with long or short requests before and behind.
    line = "UNSUB 99".ljust(rng.choice([8, 1_024])) + "\n"
    before, behind = rng.choice([0, 200]), rng.choice([0, 9_000, 60_000])

    def requests_of(_):
        subscribe = f"SUBKIND {KIND} * * 50 {rng.randrange(count // 2)}\n"
        return line * before + subscribe + (line * behind)[:behind]

    stalled = Stalled(buyers, requests_of)

    # Editing every ad leaves each buyer with a bargain that the market no longer keeps.
    for first in range(0, count, 100):
        post(site, [ad(i, 10**12 - (count + i) * 10**8) for i in range(first, count)[:100]])
        stalled.check_still_connected(wait_ms=20)
    share = memory_used(process) / (MEGABYTES << 20)
    print(f"{count} ads and {len(buyers)} buyers took {share:.0%} of the memory", flush=True)


for seed in range(5):
    with broker(memory=f"{MEGABYTES}M", data=f"data-{seed}") as process:
        nobody_is_cut_off(process, random.Random(seed))
