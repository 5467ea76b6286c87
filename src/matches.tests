import ./groups { Group }
import ./samples { generator, monday, on_monday }

test "a match names the ad, its standing and each of its peers" {
  var group = Group(generator("bola", 40), monday + 1m)
  expect group.widen()
  for i in 1..=9 {
    group.offer(on_monday(generator("s{i}", 100 + i, city: "kano")))
  }

  verdict = verdicts.judge(group) else panic("nine peers are enough")

  peer = `{"ad":{"id":"s#","seller":"s#","model":"firman","condition":"used","city":"kano",`
    + `"price":10#},"posted":"2027-01-15T08:00:00.000Z"}`
  peers = List.filled_by(9, i => peer.replace("#", "{i + 1}"))

  expect encode(2, Bargain { number: 10, verdict: Frozen.of(verdict) })
    == `{"subscription":2,"number":10,"ad":{"id":"bola","seller":"bola","model":"firman",`
      + `"condition":"used","city":"lagos","price":40},"posted":"2027-01-15T08:01:00.000Z","rank":1,`
      + `"out_of":10,"median":105,"caution":true,"scope":"country","group":[`
      + "{peers.join(",")}]}"
}
