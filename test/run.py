#!/usr/bin/env python3
"""Runs the built broker over real sockets, with the largest inputs and many buyers.

PROGRAM is the broker's path and PORT is a free port. ADS and BUYERS raise the load.
"""
import json
import os
import random
import resource
import select
import socket
import statistics
import subprocess
import time
from concurrent.futures import ThreadPoolExecutor
from contextlib import contextmanager

PORT = int(os.environ["PORT"])
ADS = int(os.environ.get("ADS", 3_000))
BUYERS = int(os.environ.get("BUYERS", 200))
FEW_FILES = 200
LITTLE_MEMORY = "64M"
TOKEN = os.urandom(16).hex()


class Client:
    def __init__(self):
        self.socket = socket.create_connection(("127.0.0.1", PORT), timeout=120)
        self.lines = self.socket.makefile()

    def ask_all(self, requests):
        replies = []
        for at in range(0, len(requests), 100):
            batch = requests[at : at + 100]
            self.socket.sendall("".join(f"{request}\n" for request in batch).encode())
            replies += [self.lines.readline().strip() for _ in batch]
        return replies

    def ask(self, request):
        return self.ask_all([request])[0]

    def next_match(self):
        """Reads a match, and checks it against SPEC.md."""
        match = json.loads(self.lines.readline().removeprefix("MATCH "))
        ad, peers = match["ad"], [peer["ad"] for peer in match["group"]]
        assert len(peers) >= 9
        assert len({each["seller"] for each in peers + [ad]}) == len(peers) + 1 == match["out_of"]
        assert all(peer["id"] != ad["id"] and peer["model"] == ad["model"] for peer in peers)
        assert match["rank"] == 1 + sum(peer["price"] <= ad["price"] for peer in peers)
        medians = [match["median"]] + [
            statistics.median_high(peer["price"] for peer in peers if peer["condition"] == condition)
            for condition in {peer["condition"] for peer in peers}
        ]
        assert match["caution"] == (2 * ad["price"] < max(medians))
        return match


def feed():
    client = Client()
    assert client.ask(f"FEED {TOKEN}") == "OK"
    return client


@contextmanager
def broker(max_files=None, memory=None, data="data"):
    def limit_files():
        if max_files:
            resource.setrlimit(resource.RLIMIT_NOFILE, (max_files, max_files))

    command = [os.environ["PROGRAM"], "--listen", f"127.0.0.1:{PORT}", "--data", data]
    environment = {**os.environ, "FEED_TOKENS": f"site:{TOKEN}"}
    if memory:
        environment["STET_MEMORY"] = memory
    process = subprocess.Popen(
        command, env=environment, stdout=subprocess.PIPE, preexec_fn=limit_files
    )
    try:
        assert process.stdout.readline().startswith(b"listening on ")
        yield process
    finally:
        process.kill()
        process.wait()


def post_together(ads, feeds=16):
    with ThreadPoolExecutor(feeds) as pool:
        shares = pool.map(lambda i: feed().ask_all(ads[i::feeds]), range(feeds))
        assert all(reply.startswith("OK ") for share in shares for reply in share)


def longest_match_reaches_every_buyer():
    model, city = "m" * 64, "c" * 64
    site = feed()
    site.ask_all([f"AD {i:064} {i:064} {model} tokunbo {city} {10**12}" for i in range(29)])
    buyers = [Client() for _ in range(BUYERS)]
    assert all(buyer.ask(f"SUB {model} tokunbo {city} 5") == "OK 1 29" for buyer in buyers)

    reply = site.ask(f"AD {'a' * 64} {'s' * 64} {model} tokunbo {city} {10**12 - 1}")
    assert reply == "OK rank 1 of 30 city", reply
    assert all(buyer.next_match()["number"] == 30 for buyer in buyers)


def dealers_at_their_quota_count_once():
    post_together([f"AD d{s}-{i} d{s} honda used kano 500" for s in range(9) for i in range(200)])
    site = feed()
    assert site.ask("AD one-more d0 honda used kano 500") == "ERR quota"
    assert site.ask("AD cheap bola honda new lagos 400") == "OK rank 1 of 10 same_or_worse"


def busy_day():
    rng = random.Random(1)
    post_together([
        f"AD ad{i} seller{rng.randrange(ADS)} model{rng.randrange(ADS // 300)}"
        f" {rng.choice(['new', 'tokunbo', 'used'])} city{rng.randrange(8)}"
        f" {1_000 * rng.randrange(40, 300)}"
        for i in range(ADS)
    ])


def catch_up():
    """Returns a model's kept bargains, up to one that's posted to mark the end."""
    assert feed().ask("AD last last model0 used city0 1").startswith("OK ")
    buyer = Client()
    assert buyer.ask("SUB model0 * * 50 0") == "OK 1 0"
    matches = [buyer.next_match()]
    while matches[-1]["ad"]["id"] != "last":
        matches.append(buyer.next_match())
    return matches


def full_broker_turns_away_only_newcomers():
    site, buyers = feed(), []
    for _ in range(FEW_FILES):
        newcomer = Client()
        reply = newcomer.ask("SUB honda * * 20")
        if not reply.startswith("OK "):
            break
        buyers.append(newcomer)
    assert reply == "ERR busy", reply
    assert newcomer.lines.readline() == ""
    assert len(buyers) > FEW_FILES // 2

    assert site.ask("AD while-full chidi honda used kano 300") == "OK rank 1 of 10 city"
    assert all(buyer.next_match()["ad"]["id"] == "while-full" for buyer in buyers)

    # The broker closes this connection, which makes room for another.
    assert buyers[0].ask("BYE") == "ERR unknown"
    buyers[0].socket.shutdown(socket.SHUT_RDWR)
    deadline = time.monotonic() + 20
    while (reply := Client().ask("SUB honda * * 20")) == "ERR busy" and time.monotonic() < deadline:
        time.sleep(0.1)
    assert reply.startswith("OK 1 "), reply


def stalled_buyers_in_every_slot_fit_in_memory():
    model, city = "m" * 64, "c" * 64
    site = feed()
    site.ask_all([f"AD {i:064} {i:064} {model} tokunbo {city} {10**12 - i}" for i in range(400)])

    buyers, quiet = [], f"SUB {model} * {'q' * 64} 50"
    while (newcomer := Client()).ask(quiet).startswith("OK "):
        assert newcomer.ask_all([quiet] * 48)[-1] == "OK 49 400"
        buyers.append(newcomer)
    assert len(buyers) > 400

    # Each asks for the longest matches, with more requests behind that one, and reads nothing.
    hangups = select.poll()
    for buyer in buyers:
        buyer.socket.setsockopt(socket.SOL_SOCKET, socket.SO_RCVBUF, 4096)
        buyer.socket.sendall((f"SUB {model} * * 50 0\n" + "UNSUB 99\n" * 1_000).encode())
        hangups.register(buyer.socket, select.POLLHUP)

    for i in range(40):
        assert site.ask(f"AD h{i} bola honda used kano 500") == "OK unranked"
        assert hangups.poll(100) == []


def timed(step):
    started = time.monotonic()
    result = step()
    print(f"{step.__name__}: {time.monotonic() - started:.2f} s", flush=True)
    return result


with broker():
    timed(longest_match_reaches_every_buyer)
    timed(dealers_at_their_quota_count_once)
    timed(busy_day)
    before_kill = timed(catch_up)
    assert len(before_kill) > 50

with broker() as restarted:
    assert timed(catch_up) == before_kill
    restarted.terminate()
    assert restarted.wait(20) == 0

with broker(max_files=FEW_FILES):
    timed(full_broker_turns_away_only_newcomers)

with broker(memory=LITTLE_MEMORY, data="small"):
    timed(stalled_buyers_in_every_slot_fit_in_memory)
