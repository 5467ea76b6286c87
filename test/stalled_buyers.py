#!/usr/bin/env python3
"""Checks that no buyers can cut off the feed or each other while the ads take half of the memory.

Each round draws what the buyers hold, and has them take every connection and read nothing.
"""
import itertools
import random
import select
import socket

from harness import KIND, WORTHS, Client, broker, feed, fill_kind, memory_used

MEGABYTES = 96
MODELS = list(WORTHS)


def ad(i, price=None):
    """Each is a bargain in its kind, and its match is as long as one can be."""
    model = MODELS[i % len(MODELS)]
    return f"AD {i:064} {i:064} {model} tokunbo {'c' * 64} {price or 10**12 - i * 10**8}"


def post(site, ads):
    replies = site.ask_all(ads)
    assert all(reply.startswith("OK ") for reply in replies), set(replies)


def nobody_is_cut_off(process, rng):
    site, buyers, count = feed(), [], 0
    fill_kind()
    while memory_used(process) < (MEGABYTES << 20) * 0.49:
        post(site, [ad(count + i) for i in range(20)])
        count += 20

    size, command = rng.choice([8, 64, 64]), rng.choice(["SUB", "SUBKIND"])
    for i in itertools.count():
        quiet = [f"{command} {f'q{i}-{n}':q<{size}} used {'c' * size} 50" for n in range(49)]
        if (reply := (newcomer := Client()).ask(quiet[0])) != "OK 1 0":
            break
        assert newcomer.ask_all(quiet[1:])[-1] == "OK 49 0"
        buyers.append(newcomer)
    assert reply == "ERR busy", reply
    assert 1 + len(buyers) == MEGABYTES * 4 // 3, "README.md says how many connections fit"

    # They stall on different matches, with long or short requests before and behind.
    hangups, line = select.poll(), "UNSUB 99".ljust(rng.choice([8, 1_024])) + "\n"
    before, behind = rng.choice([0, 200]), rng.choice([0, 9_000, 60_000])
    for buyer in buyers:
        buyer.socket.setsockopt(socket.SOL_SOCKET, socket.SO_RCVBUF, 4096)
        subscribe = f"SUBKIND {KIND} * * 50 {rng.randrange(count // 2)}\n"
        buyer.socket.sendall((line * before + subscribe + (line * behind)[:behind]).encode())
        hangups.register(buyer.socket, select.POLLHUP)

    # Editing every ad leaves each buyer with a bargain that the market no longer keeps.
    for first in range(0, count, 100):
        post(site, [ad(i, 10**12 - (count + i) * 10**8) for i in range(first, count)[:100]])
        cut_off = hangups.poll(20)
        assert not cut_off, f"{len(cut_off)} of {len(buyers)} buyers were cut off"
    share = memory_used(process) / (MEGABYTES << 20)
    print(f"{count} ads and {len(buyers)} buyers took {share:.0%} of the memory", flush=True)


for seed in range(5):
    with broker(memory=f"{MEGABYTES}M", data=f"data-{seed}") as process:
        nobody_is_cut_off(process, random.Random(seed))
