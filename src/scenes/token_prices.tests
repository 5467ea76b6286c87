// Groups in which some sellers ask next to nothing.
import server/scenarios
import ../matches { Match }
import ./helpers {
  ad_ids, peer_ids, put_in_kind, receive, receive_one, sellers_ask, send, send_all, sign_in,
  with_broker,
}

with scenarios

// The sellers in the range each ask a token price, and are ranked among just ten others.
fn sellers_ask_token_price(first: Int, last: Int, model: Str, price: Int) {
  for i in first..=last {
    expect send("feed", "AD {model}-used-{i} s{i} {model} used lagos {price}")
      == "OK rank 1 of 11 city caution"
  }
}

// Subscribes to a model, posts a used item in Lagos, and returns the reply and the ad's match.
fn post_bargain(id: Str, model: Str, price: Int) -> (Text, Match) {
  expect send("buyer", "SUB {model} * * 20").starts_with("OK 1 ")
  reply = send("feed", "AD {id} bola {model} used lagos {price}")
  (reply, receive_one("buyer"))
}

test "an ad with a token price is judged and sent, but no other is ranked against it" {
  with_broker(() => {
    sign_in("feed")
    expect send("buyer", "SUB a * * 20") == "OK 1 0"
    sellers_ask(1, 10, "a", "used", 200_000)
    sellers_ask_token_price(11, 13, "a", 1_000)
    expect send("feed", "AD t1 bola a used lagos 150000") == "OK rank 1 of 11 city"
    sent = receive("buyer")
    expect sent.map(found => found.number) == [11, 12, 13, 14]
    expect sent.all(found => peer_ids(found) == ad_ids(1, 10, "a-used") and found.median == 200_000)
  })
}

test "exactly a tenth of the median is no token price" {
  with_broker(() => {
    sign_in("feed")
    sellers_ask(1, 10, "b", "used", 200_000)
    sellers_ask(11, 11, "b", "used", 20_000)
    sellers_ask(12, 12, "b", "used", 19_999)
    (reply, found) = post_bargain("t2", "b", 150_000)
    expect reply == "OK rank 2 of 12 city"
    expect peer_ids(found) == ad_ids(1, 11, "b-used")
  })
}

test "the median of the peers that are left doesn't leave out any more" {
  with_broker(() => {
    sign_in("feed")
    sellers_ask(1, 6, "c", "used", 200_000)
    sellers_ask(7, 10, "c", "used", 100_000)
    sellers_ask(11, 11, "c", "used", 15_000)
    sellers_ask(12, 13, "c", "used", 1_000)
    (reply, found) = post_bargain("t3", "c", 90_000)
    expect reply == "OK rank 2 of 12 city caution"
    expect peer_ids(found) == ad_ids(1, 11, "c-used") and found.median == 200_000
  })
}

test "a group of 29 isn't topped up in place of its token prices" {
  with_broker(() => {
    sign_in("feed")
    sellers_ask(1, 20, "d", "used", 300_000)
    sellers_ask(21, 47, "d", "used", 200_000)
    sellers_ask(48, 49, "d", "used", 1_000)
    (reply, found) = post_bargain("t4", "d", 150_000)
    expect reply == "OK rank 1 of 28 city"
    expect peer_ids(found) == ad_ids(21, 47, "d-used")
  })
}

test "a seller's older ad doesn't count until their token price is removed" {
  with_broker(() => {
    sign_in("feed")
    sellers_ask(1, 10, "e", "used", 200_000)
    _ = send_all("feed", ["AD c1 chidi e used lagos 100000", "AD c2 chidi e used lagos 1000"])
    (reply, found) = post_bargain("t5", "e", 150_000)
    expect reply == "OK rank 1 of 11 city"
    expect peer_ids(found) == ad_ids(1, 10, "e-used")

    expect send("feed", "REMOVE c2") == "OK"
    expect send("feed", "AD t5 bola e used lagos 151000") == "OK rank 2 of 12 city"
  })
}

test "a peer of another model has a token price by what it counts as" {
  with_broker(() => {
    sign_in("feed")
    put_in_kind("f", [("f-a", 100), ("f-b", 1_000), ("f-c", 5), ("f-d", 100)])
    sellers_ask(1, 10, "f-a", "used", 200_000)
    sellers_ask(11, 11, "f-b", "used", 150_000)
    sellers_ask(12, 12, "f-c", "used", 10_000)
    (reply, found) = post_bargain("t6", "f-d", 150_000)
    expect reply == "OK rank 1 of 12 kind"
    expect peer_ids(found) == ["f-c-used-12"] + ad_ids(1, 10, "f-a-used")
    expect found.group[0].counts_as == 200_000
  })
}

test "when a market crashes, its low prices count once they're the majority" {
  with_broker(() => {
    sign_in("feed")
    sellers_ask(1, 10, "g", "used", 2_000_000)
    sellers_ask_token_price(11, 21, "g", 100_000)
    (reply, found) = post_bargain("t7", "g", 90_000)
    expect reply == "OK rank 1 of 22 city"
    expect found.median == 100_000
  })
}

test "when half of a group ask huge prices, the real ones are left out" {
  with_broker(() => {
    sign_in("feed")
    sellers_ask(1, 9, "m", "used", 200_000)
    sellers_ask(10, 18, "m", "used", 99_999_999)
    expect send("feed", "AD x bola m used lagos 250000") == "OK rank 1 of 10 city caution"
  })
}

test "a city that a token price leaves with too few takes its caution from the country" {
  with_broker(() => {
    sign_in("feed")
    sellers_ask(1, 8, "m", "used", 200_000)
    sellers_ask(9, 9, "m", "used", 1_000)
    _ = send_all("feed", List.filled_by(12, i => "AD k{i} k{i} m used kano 150000"))
    expect send("feed", "AD x bola m used lagos 90000") == "OK rank 1 of 21 country"

    sellers_ask(10, 10, "m", "used", 200_000)
    expect send("feed", "AD x bola m used lagos 90001") == "OK rank 1 of 10 city caution"
  })
}

test "a token price that leaves a model with too few sellers widens the group to its kind" {
  with_broker(() => {
    sign_in("feed")
    put_in_kind("k", [("c", 100), ("c2", 100)])
    sellers_ask(1, 20, "c2", "used", 200_000)
    sellers_ask(21, 28, "c", "used", 200_000)
    sellers_ask(29, 29, "c", "used", 1_000)
    (reply, found) = post_bargain("t3", "c", 150_000)
    expect reply == "OK rank 1 of 29 kind"
    expect peer_ids(found) == ad_ids(21, 28, "c-used") + ad_ids(1, 20, "c2-used")
  })
}

test "a token price among new items brings in tokunbo ones, and no more than it needs to" {
  with_broker(() => {
    sign_in("feed")
    sellers_ask(1, 20, "d", "used", 200_000)
    sellers_ask(21, 23, "d", "tokunbo", 350_000)
    sellers_ask(24, 31, "d", "new", 500_000)
    sellers_ask(32, 32, "d", "new", 1_000)
    expect send("buyer", "SUB d * * 50") == "OK 1 32"
    expect send("feed", "AD t4 bola d new lagos 400000") == "OK rank 4 of 12 same_or_worse"
    expect peer_ids(receive_one("buyer")) == ad_ids(24, 31, "d-new") + ad_ids(21, 23, "d-tokunbo")
  })
}

test "a token price among tokunbo items brings in used ones" {
  with_broker(() => {
    sign_in("feed")
    sellers_ask(1, 4, "e", "used", 200_000)
    sellers_ask(5, 7, "e", "tokunbo", 350_000)
    sellers_ask(8, 8, "e", "tokunbo", 1_000)
    sellers_ask(9, 13, "e", "new", 500_000)
    expect send("feed", "AD t5 bola e new lagos 300000") == "OK rank 5 of 13 same_or_worse"

    for id in ad_ids(5, 8, "e-tokunbo") { expect send("feed", "REMOVE {id}") == "OK" }
    expect send("feed", "AD t5 bola e new lagos 301000") == "OK rank 5 of 10 same_or_worse"
  })
}

test "a token price never brings in a better condition" {
  with_broker(() => {
    sign_in("feed")
    sellers_ask(1, 20, "f", "new", 500_000)
    sellers_ask(21, 28, "f", "used", 200_000)
    sellers_ask(29, 29, "f", "used", 1_000)
    expect send("feed", "AD t6 bola f used lagos 150000") == "OK unranked"
  })
}
