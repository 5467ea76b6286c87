#!/usr/bin/env python3
"""Fills half of 512 MB with ads, and every connection with a buyer who reads nothing.

Run it in an empty folder, with PROGRAM and PORT set. It takes about two minutes.
"""
import os
import select
import socket
import sys

sys.path.append(os.path.join(os.path.dirname(__file__), "..", "test"))
from harness import Client, broker, feed


def ad(i):
    return f"AD {i:064} {i:064} {i % 20:064} used {'c' * 64} {10**12 - i * 10**6}"


def nobody_is_cut_off(name_size):
    site, buyers = feed(), []
    assert all(reply.startswith("OK ") for reply in site.ask_all([ad(i) for i in range(18_000)]))

    quiet = [f"SUB {f'q{i}':q<{name_size}} * {'c' * name_size} 50" for i in range(49)]
    while (reply := (newcomer := Client()).ask(quiet[0])) == "OK 1 0":
        assert newcomer.ask_all(quiet[1:])[-1] == "OK 49 0"
        buyers.append(newcomer)
    assert reply == "ERR busy", reply
    print(f"{len(buyers)} buyers fit", flush=True)

    hangups = select.poll()
    for i, buyer in enumerate(buyers):
        buyer.socket.setsockopt(socket.SOL_SOCKET, socket.SO_RCVBUF, 4096)
        buyer.socket.sendall((f"SUB {i % 20:064} * * 50 0\n" + "UNSUB 99\n" * 1_000).encode())
        hangups.register(buyer.socket, select.POLLHUP)

    for first in range(18_000, 18_800, 20):
        replies = site.ask_all([ad(first + i) for i in range(20)])
        assert set(replies) == {"OK rank 1 of 30 city"}, set(replies)
        cut_off = hangups.poll(1_000)
        assert not cut_off, f"{len(cut_off)} buyers were cut off"


for size in [8, 64]:
    with broker(memory="512M", data=f"data-{size}"):
        nobody_is_cut_off(size)
