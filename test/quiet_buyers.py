#!/usr/bin/env python3
"""Checks that buyers who wait for other models or kinds cost an ad next to nothing."""
import select

from harness import Client, broker, cpu_time, feed

BUYERS = 5_000


def post_ads(process, site):
    """Returns the processor time that the broker took."""
    before = cpu_time(process)
    replies = site.ask_all([f"AD a{i} s{i} m{i % 30} used lagos 200000" for i in range(10_000)])
    assert replies[-1] == "OK rank 30 of 30 city", replies[-1]
    return cpu_time(process) - before


def open_feed(has_kind):
    site = feed()
    if has_kind:
        assert set(site.ask_all([f"KIND k m{m} 100" for m in range(30)])) == {"OK"}
        assert site.ask("KIND other7 other7 100") == "OK"
    return site


def quiet_buyers_cost_next_to_nothing(command):
    has_kind = command == "SUBKIND"
    with broker(data=f"{command}-alone") as process:
        alone = post_ads(process, open_feed(has_kind))

    with broker(memory="4G", data=command) as process:
        site, buyers, sent = open_feed(has_kind), [], select.poll()
        for i in range(BUYERS):
            buyers.append(Client())
            assert buyers[i].ask(f"{command} other{i} * * 20") == "OK 1 0"
            sent.register(buyers[i].socket, select.POLLIN)

        watched = post_ads(process, site)
        print(f"{command}: {alone:.2f} s alone, and {watched:.2f} s with {BUYERS} buyers")
        assert watched < 3 * alone
        assert sent.poll(0) == []

        site.ask_all([f"AD o{i} o{i} other7 used lagos 200000" for i in range(9)])
        assert site.ask("AD cheap bola other7 used lagos 150000") == "OK rank 1 of 10 city"
        assert buyers[7].next_match()["ad"]["id"] == "cheap"
        assert sent.poll(100) == []


quiet_buyers_cost_next_to_nothing("SUB")
quiet_buyers_cost_next_to_nothing("SUBKIND")
