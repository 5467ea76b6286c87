#!/usr/bin/env python3
"""Fills half of 512 MB with ads, and every connection with a buyer who reads nothing.

Run it in an empty folder, with PROGRAM and PORT set. It takes about two minutes.
"""
import os
import sys

sys.path.append(os.path.join(os.path.dirname(__file__), "..", "test"))
from harness import broker, feed
from stalling import Stalled, take_every_connection


def ad(i):
    return f"AD {i:064} {i:064} {i % 20:064} used {'c' * 64} {10**12 - i * 10**6}"


def nobody_is_cut_off(name_size):
    site = feed()
    assert all(reply.startswith("OK ") for reply in site.ask_all([ad(i) for i in range(18_000)]))

    quiet = [f"SUB {f'q{i}':q<{name_size}} * {'c' * name_size} 50" for i in range(49)]
    buyers = take_every_connection(lambda _: quiet)
    print(f"{len(buyers)} buyers fit", flush=True)

    stalled = Stalled(buyers, lambda i: f"SUB {i % 20:064} * * 50 0\n" + "UNSUB 99\n" * 1_000)
    for first in range(18_000, 18_800, 20):
        replies = site.ask_all([ad(first + i) for i in range(20)])
        assert set(replies) == {"OK rank 1 of 30 city"}, set(replies)
        stalled.check_still_connected(wait_ms=1_000)


for size in [8, 64]:
    with broker(memory="512M", data=f"data-{size}"):
        nobody_is_cut_off(size)
