import ./groups { Group }
import ./kinds { Catalogue }
import ./samples { generator, monday, on_monday, small_kind }

test "a match names the ad, its standing and each of its peers" {
  var group = Group(generator("bola", 40), monday + 1m)
  expect group.widen()
  for i in 1..=9 {
    group.offer(on_monday(generator("s{i}", 100 + i, city: "kano")), Catalogue())
  }

  verdict = verdicts.rank_in(group) else panic("nine peers are enough")

  peer = `{"ad":{"id":"s#","seller":"s#","model":"firman","condition":"used","city":"kano",`
    + `"price":10#},"posted":"2027-01-15T08:00:00.000Z"}`
  peers = List.filled_by(9, i => peer.replace("#", "{i + 1}"))

  expect encode(2, Bargain { number: 10, verdict: Frozen.of(verdict) })
    == `{"subscription":2,"number":10,"ad":{"id":"bola","seller":"bola","model":"firman",`
      + `"condition":"used","city":"lagos","price":40},"posted":"2027-01-15T08:01:00.000Z","rank":1,`
      + `"out_of":10,"median":105,"caution":true,"scope":"country","group":[`
      + "{peers.join(",")}]}"
}

test "a peer of another model keeps its ad, and is shown and ranked by what it counts as" {
  catalogue = small_kind([("firman", 300), ("elepaq", 200)])
  var group = Group(generator("bola", 120), monday)
  while group.scope is not :kind { expect group.widen() }
  group.offer(on_monday(generator("own", 110)), catalogue)
  group.offer(on_monday(Ad { ..generator("unlike", 110), model: "honda" }), catalogue)
  for i in 1..=8 {
    group.offer(on_monday(Ad { ..generator("s{i}", 101), model: "elepaq" }), catalogue)
  }

  verdict = verdicts.rank_in(group) else panic("nine peers are enough")
  sent = encode(1, Bargain { number: 10, verdict: Frozen.of(verdict) })
  expect sent.contains(`"rank":2,"out_of":10,"median":151,"caution":false,"scope":"kind"`)
  expect sent.count(`"price":110},"posted":"2027-01-15T08:00:00.000Z"}`) == 1
  expect sent.count(`"price":101},"posted":"2027-01-15T08:00:00.000Z","counts_as":151}`) == 8
}
