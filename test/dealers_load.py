#!/usr/bin/env python3
"""Loads a kind that only eight dealers stock, so that every ad widens as far as it can."""
import json

from harness import Client, broker, cpu_time, feed

with broker() as process:
    site = feed()
    assert set(site.ask_all([f"KIND k m{m} 100" for m in range(50)])) == {"OK"}
    for i in range(80):
        ads = [f"AD d{d}-{m}-{i} d{d} m{m} used lagos 200000" for m in range(50) for d in range(8)]
        assert set(site.ask_all(ads)) == {"OK unranked"}
        assert cpu_time(process) < 60, f"only {400 * (i + 1)} ads were loaded in a minute"
    print(f"32000 ads: {cpu_time(process):.2f} s")

    buyer = Client()
    assert buyer.ask("SUB m1 * * 20") == "OK 1 640"
    assert site.ask("AD x1 bola m0 used lagos 200000") == "OK unranked"
    assert site.ask("AD x2 chidi m1 used lagos 150000") == "OK rank 1 of 10 kind"
    match = json.loads(buyer.lines.readline().removeprefix("MATCH "))
    group = [peer["ad"]["id"] for peer in match["group"]]
    assert group == [f"d{d}-1-79" for d in reversed(range(8))] + ["x1"], group
