"""Starts the built broker for the scripts beside this file, and talks to it over real sockets.

PROGRAM is the broker's path and PORT is a free port.
"""
import json
import os
import resource
import socket
import statistics
import subprocess
import time
from concurrent.futures import ThreadPoolExecutor
from contextlib import contextmanager

PORT = int(os.environ["PORT"])
TOKEN = os.urandom(16).hex()

# The largest kind that there can be, with the longest names.
KIND = "k" * 64
WORTHS = {f"{i:064}": 1_000_000 - i for i in range(50)}

# Some scripts open thousands of connections.
_, MOST_FILES = resource.getrlimit(resource.RLIMIT_NOFILE)
resource.setrlimit(resource.RLIMIT_NOFILE, (MOST_FILES, MOST_FILES))


def counts_as(peer, ad, worths):
    """Fails for two models that don't both have a worth."""
    if peer["model"] == ad["model"]:
        return None
    return max(1, min(peer["price"] * worths[ad["model"]] // worths[peer["model"]], 10**12))


class Client:
    def __init__(self):
        self.socket = socket.create_connection(("127.0.0.1", PORT), timeout=120)
        self.lines = self.socket.makefile()

    def ask_all(self, requests):
        replies = []
        for at in range(0, len(requests), 100):
            batch = requests[at : at + 100]
            self.socket.sendall("".join(f"{request}\n" for request in batch).encode())
            replies += [self.lines.readline().strip() for _ in batch]
        return replies

    def ask(self, request):
        return self.ask_all([request])[0]

    def next_match(self, worths=None):
        """Reads a match, and checks it against SPEC.md. If its group may have other models, pass
        the worth of each model in the kind."""
        match = json.loads(self.lines.readline().removeprefix("MATCH "))
        ad, peers = match["ad"], [peer["ad"] for peer in match["group"]]
        assert len(peers) >= 9
        assert len({each["seller"] for each in peers + [ad]}) == len(peers) + 1 == match["out_of"]
        assert all(peer["id"] != ad["id"] for peer in peers)
        amounts = [counts_as(peer, ad, worths) for peer in peers]
        assert [peer.get("counts_as") for peer in match["group"]] == amounts
        asked = [(peer["condition"], each or peer["price"]) for peer, each in zip(peers, amounts)]
        assert match["rank"] == 1 + sum(amount <= ad["price"] for _, amount in asked)
        medians = [match["median"]] + [
            statistics.median_high(amount for each, amount in asked if each == condition)
            for condition in {peer["condition"] for peer in peers}
        ]
        assert match["caution"] == (2 * ad["price"] < max(medians))
        return match


def feed():
    client = Client()
    assert client.ask(f"FEED {TOKEN}") == "OK"
    return client


@contextmanager
def broker(max_files=None, memory=None, data="data"):
    def limit_files():
        if max_files:
            resource.setrlimit(resource.RLIMIT_NOFILE, (max_files, max_files))

    command = [os.environ["PROGRAM"], "--listen", f"127.0.0.1:{PORT}", "--data", data]
    environment = {**os.environ, "FEED_TOKENS": f"site:{TOKEN}"}
    if memory:
        environment["STET_MEMORY"] = memory
    process = subprocess.Popen(
        command, env=environment, stdout=subprocess.PIPE, preexec_fn=limit_files
    )
    try:
        assert process.stdout.readline().startswith(b"listening on ")
        yield process
    finally:
        process.kill()
        process.wait()


def cpu_time(process):
    """Returns the seconds that a process has computed for, which a busy machine hardly changes."""
    with open(f"/proc/{process.pid}/stat") as stat:
        user, system = stat.read().rpartition(")")[2].split()[11:13]
    return (int(user) + int(system)) / os.sysconf("SC_CLK_TCK")


def memory_used(process):
    with open(f"/proc/{process.pid}/statm") as statm:
        return int(statm.read().split()[1]) * resource.getpagesize()


def post_together(ads, feeds=16):
    with ThreadPoolExecutor(feeds) as pool:
        shares = pool.map(lambda i: feed().ask_all(ads[i::feeds]), range(feeds))
        assert all(reply.startswith("OK ") for share in shares for reply in share)


def fill_kind(kind=KIND, worths=WORTHS):
    replies = feed().ask_all([f"KIND {kind} {model} {worth}" for model, worth in worths.items()])
    assert set(replies) == {"OK"}


def timed(step, *arguments):
    started = time.monotonic()
    result = step(*arguments)
    print(f"{step.__name__}: {time.monotonic() - started:.2f} s", flush=True)
    return result
