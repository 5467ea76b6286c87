// Data folders that older brokers wrote. market/older_data.stet says what each needs.
import server/scenarios { kill, move_clock, start }
import ./helpers {
  ad_ids, backlog, kept_in_kind, matches_after, peer_ids, put_in_kind, receive_one, send, sign_in,
  with_broker,
}

with scenarios

// ## Before condition cautions

// A broker with the layout in saved/0002 wrote this data folder, as a scene began.
// - For gen-h, 9 sellers ask 400,000 while the clock is two days fast. Once it was put right, one
//   at 300,000 got "OK rank 1 of 10 city".
// - For gen-e, 29 sellers ask 200,000 for used, and then 3 ask 400,000 for tokunbo. A new one at
//   150,000 got "OK rank 1 of 30 same_or_worse".
const data_before_condition_cautions = embed "../../test/data_before_condition_cautions/"

test "a bargain from before condition cautions has the same standing, and today's caution" {
  with_broker(folder: data_before_condition_cautions, () => {
    move_clock(1h)
    [found] = backlog("buyer", "SUB gen-e new * 20") else panic("expected one match")
    expect (found.ad.id, found.number, found.rank, found.out_of) == ("e", 33, 1, 30)
    expect peer_ids(found) == ad_ids(0, 2, "e-tokunbo") + ad_ids(3, 28, "e-used")
    expect found.scope == "same_or_worse"
    expect found.caution
  })
}

test "a kept bargain that was judged by prices from the future keeps its group" {
  with_broker(folder: data_before_condition_cautions, () => {
    expect backlog("buyer", "SUB gen-h * * 20").map(peer_ids) == [ad_ids(0, 8, "h-used")]

    sign_in("feed")
    expect send("feed", "AD later chidi gen-h used lagos 250000") == "OK unranked"
  })
}

// ## Before kinds

// A broker with the layout in saved/0004 wrote this data folder, and gave this reply.
// - For old-a, nine sellers ask 200,000, and a tenth asks 150,000.
// - For old-x and old-y, these arrived in this order, dated by the minute: x1 at 1, y1 at 2, x2 at
//   3, y2 at 4, x3 at 7, x4 at 6, x5 at 5 and y3 at 8.
const data_before_kinds = embed "../../test/data_before_kinds/"
const match_before_kinds: [u8] = embed "../../test/match_before_kinds.txt"

test "ads from before kinds count in a kind's groups, but their bargains belong to none" {
  with_broker(folder: data_before_kinds, () => {
    sign_in("feed")
    put_in_kind("old", [("old-a", 100), ("old-b", 50)])
    expect "{send("by-model", "SUB old-a * * 20 0")}\n" == match_before_kinds.utf8_lossy()
    expect kept_in_kind("buyer", "old") == []
    expect send("feed", "AD k8 bola old-b used lagos 70000") == "OK rank 1 of 11 kind"
    found = receive_one("buyer")
    expect (found.ad.id, found.number, found.median) == ("k8", 1, 100_000)
  })
}

test "ads from before kinds go by arrival within a model, by date between models, and last" {
  with_broker(folder: data_before_kinds, () => {
    sign_in("feed")
    put_in_kind("old", [("old-x", 1), ("old-y", 1), ("old-z", 1)])
    expect send("feed", "AD y4 y4 old-y used lagos 200000") == "OK unranked"
    expect send("feed", "AD z bola old-z used lagos 150000") == "OK rank 1 of 10 kind"
    expect kept_in_kind("buyer", "old").map(peer_ids)
      == [["y4", "y3", "x5", "x4", "x3", "y2", "x2", "y1", "x1"]]
  })
}

// ## Before token prices, and before the count of arrivals was a table

// A broker with the layout in saved/0006 wrote this data folder, and gave this reply.
// For h, ten sellers ask 200,000 and one asks 1,000. Then t8, at 150,000, got "OK rank 2 of 12
// city".
const data_before_tokens = embed "../../test/data_before_tokens/"
const matches_before_tokens: [u8] = embed "../../test/matches_before_tokens.txt"

test "a kept bargain keeps the token price in its group, until its ad is edited" {
  with_broker(folder: data_before_tokens, () => {
    text = send("buyer", "SUB h * * 20 0")
    expect "{text}\n" == matches_before_tokens.utf8_lossy()
    [_, t8] = matches_after("OK 1 0", text) else panic("expected two matches")
    expect (t8.rank, t8.out_of, t8.group[0].ad.price) == (2, 12, 1_000)

    sign_in("feed")
    expect send("feed", "AD t8 bola h used lagos 149000") == "OK rank 1 of 11 city"
    expect peer_ids(receive_one("buyer")) == ad_ids(1, 10, "h")
  })
}

test "new ads count as later than those from before the table of arrivals, through a restart" {
  with_broker(folder: data_before_tokens, () => {
    sign_in("feed")
    put_in_kind("old", [("h", 1), ("i", 1), ("j", 1), ("k", 1)])
    _ = send("feed", "AD first ade i used lagos 300000")
    kill()
    start([])
    sign_in("after")
    _ = send("after", "AD second chidi j used lagos 300000")
    _ = send("after", "AD third dayo k used lagos 100000")
    expect kept_in_kind("buyer", "old").map(found => copy peer_ids(found)[..2])
      == [["second", "first"]]
  })
}
