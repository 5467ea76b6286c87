// Models that the site has put in kinds.
import tasks
import server/scenarios { day, kill, power_loss, start, stored_rows }
import ../matches { Match }
import ./helpers {
  ad_ids, kept_in_kind, open_market, peer_ids, put_in_kind, receive, receive_one, sellers_ask, send,
  send_last, sign_in, visit_the_future, with_broker, year,
}

with scenarios

// ## The catalogue

test "only a feed can change the catalogue, and only with good arguments" {
  with_broker(() => {
    sign_in("feed")
    expect send("feed", "KIND small x 0") == "ERR worth"
    expect send("feed", "KIND small x 1000001") == "ERR worth"
    expect send("feed", "KIND * x 5") == "ERR kind"
    expect send("feed", "KIND small x") == "ERR arguments"
    expect send("feed", "UNKIND nothing") == "OK"
    expect send_last("buyer", "KIND small x 5") == "ERR denied"
    expect send_last("stranger", "UNKIND x") == "ERR denied"
  })
}

test "a kind has at most 50 models, and one that leaves makes room" {
  with_broker(() => {
    sign_in("feed")
    put_in_kind("full", List.filled_by(50, i => ("m{i}", 100)))
    expect send("feed", "KIND full firman 300") == "ERR quota"
    expect send("feed", "KIND FULL m7 200") == "OK"
    expect send("feed", each("UNKIND m7", "KIND other m7 100")) == "OK"
    power_loss()
    start([])
    sign_in("after")
    expect send("after", "KIND full firman 300") == "OK"
    expect send("after", "KIND full m7 100") == "ERR quota"
  })
}

test "of feeds that race for a kind's last place, one gets it" {
  with_broker(() => {
    sign_in("feed")
    put_in_kind("full", List.filled_by(49, i => ("m{i}", 100)))
    for i in 0..3 { sign_in("feed-{i}") }
    replies = simulate(only: [], () => {
      tasks.map_index(3, i => send("feed-{i}", "KIND full late{i} 100"))
    })

    expect replies.sorted() == ["ERR quota", "ERR quota", "OK"]
  })
}

// ## Judging within a kind

test "across a kind's models, a seller counts once and never against their own ad" {
  with_broker(() => {
    sign_in("feed")
    put_in_kind("mid", [("mid-a", 100), ("mid-b", 100)])
    for i in 1..=8 {
      for model in ["mid-a", "mid-b"] { sellers_ask(i, i, model, "used", 200_000) }
    }

    expect send("feed", "AD decoy bola mid-b used lagos 200000") == "OK unranked"
    expect send("buyer", "SUB mid-a * * 20") == "OK 1 8"
    expect send("feed", "AD k4 bola mid-a used lagos 100000") == "OK unranked"

    sellers_ask(9, 9, "mid-b", "used", 200_000)
    expect send("feed", "AD k4 bola mid-a used lagos 110000") == "OK rank 1 of 10 kind"
    expect peer_ids(receive_one("buyer")) == ad_ids(1, 8, "mid-a-used") + ["mid-b-used-9"]

    sellers_ask(10, 10, "mid-a", "used", 200_000)
    expect send("feed", "AD k4 bola mid-a used lagos 120000") == "OK rank 1 of 10 city"
  })
}

test "a kind comes before a worse condition, which then draws on the whole kind" {
  with_broker(() => {
    sign_in("feed")
    put_in_kind("big", [("big-a", 100), ("big-b", 200), ("big-c", 400)])
    sellers_ask(1, 9, "big-a", "used", 100_000)
    sellers_ask(10, 18, "big-b", "new", 400_000)
    expect send("buyer", "SUB big-a * * 20\nSUB big-c * * 20") == "OK 1 9\nOK 2 0"

    expect send("feed", "AD k5 bola big-a new lagos 180000") == "OK rank 1 of 10 kind"
    k5 = receive_one("buyer")
    expect peer_ids(k5) == ad_ids(10, 18, "big-b-new")
    expect k5.group.all(peer => peer.counts_as == 200_000)

    expect send("feed", "AD k6 chidi big-c tokunbo lagos 390000") == "OK rank 1 of 10 same_or_worse"
    k6 = receive_one("buyer")
    expect peer_ids(k6) == ad_ids(1, 9, "big-a-used")
    expect k6.group.all(peer => peer.counts_as == 400_000)
  })
}

test "a kind applies to peers that arrived before it, at amounts that stay in range" {
  with_broker(() => {
    sign_in("feed")
    for i in 1..=40 {
      sellers_ask(i, i, ["wide-b", "wide-a"][i % 2], "used", 1_000_000_000_000)
    }

    put_in_kind("wide", [("wide-a", 1), ("wide-b", 1), ("wide-c", 1_000_000)])
    expect send("buyer", "SUBKIND wide * * 20") == "OK 1 0"
    expect send("feed", "AD k7 bola wide-c used lagos 500000000000") == "OK rank 1 of 30 kind"
    found = receive_one("buyer")
    expect found.number == 1 and not found.caution
    expect found.group.map(peer => peer.ad.seller) == List.filled_by(29, i => "s{40 - i}")
    expect found.group.all(peer => peer.counts_as == 1_000_000_000_000)
  })
}

// ## Subscribing to a kind

test "a kind's buyer gets each model's bargains by its worth, and they're kept as they were" {
  with_broker(() => {
    sign_in("feed")
    put_in_kind("small", [("firman", 300), ("elepaq", 200), ("honda", 600)])
    expect send("buyer", "SUBKIND small * * 20\nSUB firman * * 20") == "OK 1 0\nOK 2 0"
    sellers_ask(1, 4, "firman", "used", 150_000)
    sellers_ask(5, 9, "elepaq", "used", 100_001)
    expect send("feed", "AD k1 bola firman used lagos 140000") == "OK rank 1 of 10 kind"
    [k1, by_model] = receive("buyer") else panic("expected two matches")
    expect (k1.subscription, k1.number, k1.scope, k1.median) == (1, 10, "kind", 150_001)
    expect by_model == Match { ..k1, subscription: 2, number: 5 }
    expect peer_ids(k1) == ad_ids(1, 4, "firman-used") + ad_ids(5, 9, "elepaq-used")
    expect k1.group[..4].all(peer => peer.counts_as is none)
    expect k1.group[4..].all(peer => peer.ad.price == 100_001 and peer.counts_as == 150_001)

    expect send("feed", "AD k2 chidi elepaq used lagos 110000") == "OK rank 11 of 11 kind"
    expect receive("buyer") == []
    expect send("feed", "AD k3 dayo honda used lagos 140000") == "OK rank 1 of 12 kind caution"
    k3 = receive_one("buyer")
    expect (k3.subscription, k3.number, k3.median) == (1, 12, 300_003)

    put_in_kind("full", List.filled_by(50, i => ("m{i}", 100)))
    expect send("feed", "KIND full firman 300") == "ERR quota"
    expect send("feed", "KIND small elepaq 400\nUNKIND honda") == "OK\nOK"
    kill()
    start([])
    expect kept_in_kind("returning", "small") == [k1, k3]
    sign_in("after")
    expect send("after", "AD k1 bola firman used lagos 140000") == "OK repeat"
    expect send("after", "AD k1 bola firman used lagos 139000") == "OK rank 7 of 11 kind"
    expect send("after", "AD k3 dayo honda used lagos 141000") == "OK unranked"
    expect send("late", "SUBKIND small * * 20") == "OK 1 13"
    expect send("late", "SUBKIND small * * 20 14") == "ERR after"
    expect send("late", "SUBKIND small * * 20 0") == "OK 2 0"
  })
}

test "a kind's bargains lapse, but its catalogue and its numbers don't" {
  with_broker(() => {
    open_market()
    put_in_kind("small", [("firman", 1)])
    _ = send("feed", "AD b bola firman used lagos 100")
    visit_the_future(23h)
    expect kept_in_kind("early", "small").size == 1

    visit_the_future(each(day, year, -year))
    expect kept_in_kind("late", "small") == [] and stored_rows("kind_bargains").is_empty()
    _ = send("feed", "AD c chidi firman used lagos 100")
    expect send("next", "SUBKIND small * * 20") == "OK 1 2"
  })
}

test "whatever fails, an ad that races its model's move is sent once, for just one kind" {
  with_broker(() => {
    open_market()
    sign_in("catalogue")
    put_in_kind("small", [("firman", 1)])
    expect send("buyer", "SUBKIND small * * 20\nSUBKIND big * * 20") == "OK 1 0\nOK 2 0"
    ((posted, moved), announced) = simulate(() => {
      replies = tasks.all(
        () => send("feed", "AD b bola firman used lagos 100"),
        () => send("catalogue", "KIND big firman 1"),
      )
      (replies, receive("buyer"))
    })

    sign_in("again")
    retry = send("again", "AD b bola firman used lagos 100")
    if posted.starts_with("OK") or not announced.is_empty() { expect retry == "OK repeat" }
    kept = kept_in_kind("of-small", "small")
      + kept_in_kind("of-big", "big").map(found => Match { ..found, subscription: 2 })
    expect kept.map(found => (found.ad.id, found.number)) == [("b", 1)]
    expect announced.is_empty() or announced == kept

    _ = send("again", "AD c chidi firman used lagos 99")
    if moved == "OK" { expect receive_one("of-big").ad.id == "c" }
  })
}
