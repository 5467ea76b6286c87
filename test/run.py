#!/usr/bin/env python3
"""Runs the built broker over real sockets, with the largest inputs and many buyers.

Most steps share one data folder, so that the restarts open all that they've saved. Each posts the
ads that it needs, in models of its own, unless its docstring says otherwise.

ADS, BUYERS and DEALER_ADS raise the load.
"""
import os
import random
import socket
import time

from harness import KIND, WORTHS, Client, broker, feed, fill_kind, post_together, timed
from stalling import Stalled, take_every_connection

ADS = int(os.environ.get("ADS", 3_000))
BUYERS = int(os.environ.get("BUYERS", 200))
DEALER_ADS = int(os.environ.get("DEALER_ADS", 5))  # For each model. The quota is 200.
FEW_FILES = 200
LITTLE_MEMORY = "64M"


def longest_match_reaches_every_buyer():
    model, city = "m" * 64, "c" * 64
    site = feed()
    site.ask_all([f"AD {i:064} {i:064} {model} tokunbo {city} {10**12}" for i in range(29)])
    buyers = [Client() for _ in range(BUYERS)]
    assert all(buyer.ask(f"SUB {model} tokunbo {city} 5") == "OK 1 29" for buyer in buyers)

    reply = site.ask(f"AD {'a' * 64} {'s' * 64} {model} tokunbo {city} {10**12 - 1}")
    assert reply == "OK rank 1 of 30 city", reply
    assert all(buyer.next_match()["number"] == 30 for buyer in buyers)


def token_prices_are_left_out_beside_the_highest_price():
    site, buyer = feed(), Client()
    prices = [10**12] * 15 + [10**11] + [10**11 - 1] * 13
    site.ask_all([f"AD t{i} t{i} tiger used kano {price}" for i, price in enumerate(prices)])
    assert buyer.ask("SUB tiger * * 20") == "OK 1 29"

    assert site.ask(f"AD real bola tiger used kano {10**12 - 1}") == "OK rank 2 of 17 city"
    assert [peer["ad"]["price"] for peer in buyer.next_match()["group"]] == prices[15::-1]


def dealers_at_their_quota_count_once():
    post_together([f"AD d{s}-{i} d{s} honda used kano 500" for s in range(9) for i in range(200)])
    site = feed()
    assert site.ask("AD one-more d0 honda used kano 500") == "ERR quota"
    assert site.ask("AD cheap bola honda new lagos 400") == "OK rank 1 of 10 same_or_worse"


def dealers_still_count_after_restarts():
    """Needs the Hondas that `dealers_at_their_quota_count_once` left."""
    assert feed().ask("AD restarted chidi honda used kano 300") == "OK rank 1 of 10 city"


def longest_match_reaches_every_buyer_of_a_kind():
    """Has to be the first step to use the largest kind, since it checks the kind's numbers."""
    site, city = feed(), "c" * 64
    fill_kind()
    *others, last = WORTHS
    site.ask_all([f"AD k{model[1:]} {model} {model} tokunbo {city} {10**12}" for model in others])
    buyers = [Client() for _ in range(BUYERS)]
    assert all(buyer.ask(f"SUBKIND {KIND} new {city} 5") == "OK 1 49" for buyer in buyers)

    reply = site.ask(f"AD {'k' * 64} {'s' * 64} {last} new {city} {9 * 10**11}")
    assert reply == "OK rank 1 of 30 same_or_worse", reply
    assert all(buyer.next_match(WORTHS)["number"] == 50 for buyer in buyers)


def dealers_in_every_model_of_a_kind_count_once():
    """Shares the largest kind's models with the step above, whose ads are in better conditions."""
    site = feed()

    # The ads arrive in no kind, and then join it all at once.
    assert set(site.ask_all([f"UNKIND {model}" for model in WORTHS])) == {"OK"}
    *others, last = WORTHS
    post_together([
        f"AD d{s}-{m}-{i} d{s} {model} used kano 500"
        for m, model in enumerate(others) for i in range(DEALER_ADS) for s in range(28)
    ])
    timed(fill_kind)

    def rank_among_them():
        assert site.ask(f"AD rare bola {last} used lagos 400") == "OK rank 1 of 29 kind"

    timed(rank_among_them)


def slow_reader_who_closes_their_sending_side_gets_everything():
    feed().ask_all([f"AD k{i} k{i} k used lagos {900_000 - i}" for i in range(2_009)])
    buyer = Client()
    buyer.socket.sendall(b"SUB k * * 50 0\n")
    buyer.socket.shutdown(socket.SHUT_WR)
    assert buyer.lines.readline() == "OK 1 0\n"
    for number in range(10, 2_010):
        # By the last pause, the broker has closed, and the rest is with the system.
        if number in (10, 1_900):
            time.sleep(3)
        assert buyer.next_match()["number"] == number
    assert buyer.lines.readline() == ""


def busy_day():
    rng = random.Random(1)
    post_together([
        f"AD ad{i} seller{rng.randrange(ADS)} model{rng.randrange(ADS // 300)}"
        f" {rng.choice(['new', 'tokunbo', 'used'])} city{rng.randrange(8)}"
        f" {1_000 * rng.randrange(40, 300)}"
        for i in range(ADS)
    ])


def catch_up():
    """Returns the bargains that `busy_day` left in one model, up to one that marks the end."""
    assert feed().ask("AD last last model0 used city0 1").startswith("OK ")
    buyer = Client()
    assert buyer.ask("SUB model0 * * 50 0") == "OK 1 0"
    matches = [buyer.next_match()]
    while matches[-1]["ad"]["id"] != "last":
        matches.append(buyer.next_match())
    return matches


def full_broker_turns_away_only_newcomers():
    site, buyers, subscribe = feed(), [], "SUB elepaq * * 20"
    site.ask_all([f"AD e{i} e{i} elepaq used kano 500" for i in range(9)])
    for _ in range(FEW_FILES):
        newcomer = Client()
        reply = newcomer.ask(subscribe)
        if not reply.startswith("OK "):
            break
        buyers.append(newcomer)
    assert reply == "ERR busy", reply
    assert newcomer.lines.readline() == ""
    assert len(buyers) > FEW_FILES // 2

    assert site.ask("AD while-full chidi elepaq used kano 300") == "OK rank 1 of 10 city"
    assert all(buyer.next_match()["ad"]["id"] == "while-full" for buyer in buyers)

    # The broker closes this connection, which makes room for another.
    assert buyers[0].ask("BYE") == "ERR unknown"
    buyers[0].socket.shutdown(socket.SHUT_RDWR)
    deadline = time.monotonic() + 20
    while (reply := Client().ask(subscribe)) == "ERR busy" and time.monotonic() < deadline:
        time.sleep(0.1)
    assert reply.startswith("OK 1 "), reply


def stalled_buyers_in_every_slot_fit_in_memory(subscribe, models):
    site, city = feed(), "c" * 64
    site.ask_all([
        f"AD {i:064} {i:064} {models[i % len(models)]} tokunbo {city} {10**12 - i * 10**8}"
        for i in range(400)
    ])

    buyers = take_every_connection(lambda _: [f"{subscribe} * {'q' * 64} 50"] * 49, last_number=400)
    assert len(buyers) > 80

    # Each asks for the longest matches, with more requests behind that one.
    stalled = Stalled(buyers, lambda _: f"{subscribe} * * 50 0\n" + "UNSUB 99\n" * 1_000)
    for i in range(40):
        assert site.ask(f"AD h{i} bola honda used kano 500") == "OK unranked"
        stalled.check_still_connected(wait_ms=100)


with broker():
    timed(longest_match_reaches_every_buyer)
    timed(token_prices_are_left_out_beside_the_highest_price)
    timed(dealers_at_their_quota_count_once)
    timed(longest_match_reaches_every_buyer_of_a_kind)
    timed(dealers_in_every_model_of_a_kind_count_once)
    timed(slow_reader_who_closes_their_sending_side_gets_everything)
    timed(busy_day)
    before_kill = timed(catch_up)
    assert len(before_kill) > 50

with broker() as restarted:
    assert timed(catch_up) == before_kill
    restarted.terminate()
    assert restarted.wait(20) == 0

with broker(max_files=FEW_FILES):
    timed(dealers_still_count_after_restarts)
    timed(full_broker_turns_away_only_newcomers)

with broker(memory=LITTLE_MEMORY, data="small"):
    timed(stalled_buyers_in_every_slot_fit_in_memory, f"SUB {'m' * 64}", ["m" * 64])

with broker(memory=LITTLE_MEMORY, data="small-kind"):
    fill_kind()
    timed(stalled_buyers_in_every_slot_fit_in_memory, f"SUBKIND {KIND}", list(WORTHS))
