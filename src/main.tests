// These tests run the real main on a simulated network, disk and clock.
import json
import net
import tasks
import server/scenarios {
  checkpoint, close, count_writes_containing, day, kill, move_clock, power_loss, send_sigterm,
  set_disk_fault, start, stored_rows, wait, write_bytes, write_bytes_until,
}
import ./matches { Match }

with scenarios

const feed_secret = "0123456789abcdef0123456789abcdef"

// Runs a scenario against a broker whose data folder starts with these files.
fn with_broker(folder: [(Str, [u8])] = [], secret: Str = feed_secret, scenario: fn()) {
  paths = folder.map(((name, _)) => "data/{name}")
  files = List.filled_by(paths.size, i => (paths[i][..], folder[i].1))
  scenarios.run(
    main,
    settings: ["--listen", "127.0.0.1:8090", "FEED_TOKENS=site:{secret}"],
    files: files,
    scenario,
  )
}

// ## Requests

// Sends a line on the named connection, which stays open, and returns whatever comes back.
fn send(connection: Str, line: Str) -> Text {
  write_bytes(connection, "{line}\n", 10s).bytes().utf8_lossy().trim_end()
}

// Sends many lines at once. Their replies come in batches, so this reads on until it has them all.
fn send_all(connection: Str, lines: [Text]) -> List<Text> {
  reply = write_bytes_until(connection, "{lines.join("\n")}\n", 10s, so_far => {
    so_far.bytes().count(byte => byte == '\n') == lines.size
  })

  text = reply.bytes().utf8_lossy()
  expect text.lines().size == lines.size
  text.lines().map(line => copy line)
}

// Sends a line that should end the connection, and returns the broker's last words.
fn send_last(connection: Str, line: Str) -> Text {
  reply = write_bytes(connection, "{line}\n", 10s)
  expect reply.is_closed()
  reply.bytes().utf8_lossy().trim_end()
}

fn sign_in(connection: Str) { expect send(connection, "FEED {feed_secret}") == "OK" }

// Signs in as "feed", and has nine sellers in Lagos ask 110, 120 and so on for a used generator.
fn open_market() {
  sign_in("feed")
  for i in 1..=9 {
    expect send("feed", "AD a{i} s{i} firman used lagos {100 + 10 * i}") == "OK unranked"
  }
}

fn put_in_kind(kind: Str, worths: [(Text, Int)]) {
  requests = worths.map(((model, worth)) => "KIND {kind} {model} {worth}")
  expect send_all("feed", requests).all(reply => reply == "OK")
}

// The sellers in the range each post an ad in Lagos, with an id such as "firman-used-7".
fn sellers_ask(first: Int, last: Int, model: Str, condition: Str, price: Int) {
  ads = List.filled_by(last - first + 1, i => {
    "AD {model}-{condition}-{first + i} s{first + i} {model} {condition} lagos {price}"
  })

  expect send_all("feed", ads).all(reply => reply.starts_with("OK "))
}

// The ids of a range of ads, newest first, given a prefix such as "firman-used".
fn ad_ids(first: Int, last: Int, prefix: Str) -> List<Text> {
  List.filled_by(last - first + 1, i => "{prefix}-{last - i}")
}

// ## Matches

fn parse_matches(lines: [Str]) -> List<Match> {
  lines.map(line => {
    json.try_decode<Match>(line.trim_prefix("MATCH ")) else panic("not a match: {line}")
  })
}

// Expects some text to begin with this reply, and returns the matches that follow it.
fn matches_after(reply: Str, text: Str) -> List<Match> {
  lines = text.lines()
  expect lines[0] == reply
  parse_matches(lines[1..])
}

// Returns the matches that are waiting on the named connection.
fn receive(connection: Str) -> List<Match> {
  parse_matches(write_bytes(connection, "", 1s).bytes().utf8_lossy().lines())
}

fn receive_one(connection: Str) -> Match {
  [found] = receive(connection) else panic("expected one match")
  found
}

// Makes a connection's first subscription, and returns what's kept for it after the given number.
fn backlog(connection: Str, request: Str, after: Int = 0) -> List<Match> {
  matches_after("OK 1 {after}", send(connection, "{request} {after}"))
}

// The ids in the backlog of the cheapest fifth of Firmans.
fn catch_up(connection: Str, after: Int) -> List<Text> {
  backlog(connection, "SUB firman * * 20", after).map(found => found.ad.id)
}

// The whole backlog of a kind's cheapest fifth.
fn kept_in_kind(connection: Str, kind: Str) -> List<Match> {
  backlog(connection, "SUBKIND {kind} * * 20")
}

fn peer_ids(found: Match) -> List<Text> { found.group.map(peer => peer.ad.id) }

// ## Time

const year = day * 365

// Only a row that's really gone stays gone when the clock is put back.
fn visit_the_future(by: Duration) {
  move_clock(by)
  wait(1m)
  move_clock(-by)
}

// ## The feed

test "the feed is told each ad's rank" {
  with_broker(() => {
    open_market()
    expect send("feed", "AD b bola firman used Lagos 125") == "OK rank 3 of 10 city"
    expect send("feed", "AD c chidi firman used kano 60") == "OK rank 1 of 11 country caution"
    expect send("feed", "AD d dayo firman new lagos 300") == "OK rank 12 of 12 same_or_worse"
  })
}

test "only a connection that has sent the token can post" {
  with_broker(() => {
    sign_in("feed")
    expect send_last("stranger", "AD a bola firman used lagos 100") == "ERR denied"
    expect send_last("guesser", "FEED site\nAD a bola firman used lagos 100") == "ERR denied"
    expect send("feed", "AD a bola firman used lagos 100") == "OK unranked"
  })
}

test "a bad argument is refused, leftmost first, before a stranger is denied" {
  with_broker(() => {
    for (line, reply) in [
      ("AD * * * broken * 0", "ERR id"),
      ("AD a * * broken * 0", "ERR seller"),
      ("AD a bola * broken * 0", "ERR model"),
      ("AD a bola m broken * 0", "ERR condition"),
      ("AD a bola m used * 0", "ERR city"),
      ("AD a bola m used lagos 0", "ERR price"),
    ] {
      expect send("stranger", line) == reply
    }

    expect send_last("stranger", "AD a bola m used lagos 100") == "ERR denied"
  })
}

test "an ad that's only spelled another way is a repeat" {
  with_broker(() => {
    sign_in("feed")
    expect send("feed", "AD a bola m used lagos 100") == "OK unranked"
    expect send("feed", "  AD\ta bola M USED Lagos 000100 \r") == "OK repeat"
  })
}

test "a feed may sign in again, but a wrong token then closes its connection" {
  with_broker(() => {
    sign_in("feed")
    sign_in("feed")
    expect send_last("feed", "FEED wrong") == "ERR denied"
  })
}

test "a removed ad stops counting, and only the feed can remove one" {
  with_broker(() => {
    open_market()
    expect send_last("stranger", "REMOVE a2") == "ERR denied"
    for id in ["a1", "a1", "never-seen"] { expect send("feed", "REMOVE {id}") == "OK" }
    expect send("feed", "AD b bola firman used lagos 125") == "OK unranked"
    expect send("feed", "AD c chidi firman used lagos 126") == "OK rank 3 of 10 city"
  })
}

test "a dealer counts by their latest ad, through a restart, a removal and a change of seller" {
  with_broker(() => {
    sign_in("feed")
    _ = send_all("feed", List.filled_by(8, i => "AD k{i} k{i} m used kano 200000"))
    for (id, price) in [("d1", 100_000), ("d2", 300_000), ("d3", 110_000)] {
      expect send("feed", "AD {id} dealer m used kano {price}") == "OK unranked"
    }

    expect send("feed", "AD x bola m used lagos 150000") == "OK rank 2 of 10 country"
    kill()
    start([])
    sign_in("after")
    expect send("after", "REMOVE d3") == "OK"
    expect send("after", "AD x bola m used lagos 150001") == "OK rank 1 of 10 country"

    // A seller's id is compared exactly, so this is another seller, and d1 counts again.
    _ = send("after", "AD d2 Dealer m used kano 300000")
    expect send("after", "AD x bola m used lagos 150002") == "OK rank 2 of 11 country"
  })
}

test "an edit that's refused for the quota leaves the ad and its bargain as they were" {
  with_broker(() => {
    open_market()
    expect send("feed", "AD b bola firman used lagos 100") == "OK rank 1 of 10 city"
    hondas = List.filled_by(200, i => "AD h{i} bola honda used lagos 500")
    expect send_all("feed", hondas).all(reply => reply == "OK unranked")

    expect send("feed", "AD b bola honda used lagos 100") == "ERR quota"
    expect catch_up("buyer", 0) == ["b"]
    expect send("feed", "AD b bola firman used lagos 100") == "OK repeat"

    power_loss()
    start([])
    sign_in("after")
    expect catch_up("returning", 0) == ["b"]
    expect send("after", "AD b bola firman used lagos 100") == "OK repeat"
    expect send("after", "SUB honda * * 20") == "OK 1 200"
  })
}

test "a confirmed ad survives a power failure" {
  with_broker(() => {
    sign_in("before")
    expect send("before", "AD a bola firman used lagos 100") == "OK unranked"
    power_loss()
    start([])
    sign_in("after")
    expect send("after", "AD a bola firman used lagos 100") == "OK repeat"
    expect send("after", "AD a bola firman used lagos 90") == "OK unranked"
  })
}

test "an ad that can't be saved ends the connection, and can be sent again" {
  with_broker(() => {
    sign_in("first")
    set_disk_fault(:full)
    expect send_last("first", "AD a bola firman used lagos 100") == "ERR down"
    set_disk_fault(:ok)
    sign_in("second")
    expect send("second", "AD a bola firman used lagos 100") == "OK unranked"
  })
}

test "no reply to a guess depends on the token, which is never logged or saved" {
  secret = each(feed_secret, "0123456789abcdef0123456789abcde0", "ffffffffffffffffffff")
  with_broker(secret: secret, () => {
    since = checkpoint()
    expect send("feed", "FEED {secret}\nAD a bola firman used lagos 100") == "OK\nOK unranked"
    for i, guess in [
      secret[..secret.size - 1],
      "{secret}0",
      secret.upper_ascii(),
      "site:{secret}",
    ] {
      expect send_last("guesser-{i}", "FEED {guess}") == "ERR denied"
    }

    // The site's own slips mustn't copy its token anywhere either.
    expect send("feed", "FEED {secret} extra") == "ERR arguments"
    expect send_last("feed", "feed {secret}") == "ERR unknown"
    wait(10s)
    expect since.places_reached(secret) == []
    expect count_writes_containing(secret) == 0
  })
}

// ## Buyers

test "a buyer is sent each bargain with its group, and a caution if it's too cheap" {
  with_broker(() => {
    expect send("buyer", "SUB firman used lagos 20") == "OK 1 0"
    open_market()
    expect receive("buyer") == []

    _ = send("feed", "AD fair bola firman used lagos 115")
    fair = receive_one("buyer")
    expect (fair.ad.id, fair.number, fair.rank, fair.out_of, fair.caution)
      == ("fair", 10, 2, 10, false)
    expect fair.group.map(peer => peer.ad.id) == List.filled_by(9, i => "a{9 - i}")

    _ = send("feed", "AD dear chidi firman used lagos 150")
    _ = send("feed", "AD scam dayo firman used lagos 20")
    expect receive("buyer").map(found => (found.ad.id, found.caution)) == [("scam", true)]
  })
}

test "an ad at exactly 50% reaches a buyer, and one just past it doesn't" {
  with_broker(() => {
    open_market()
    expect send("half", "SUB firman * * 50") == "OK 1 9"
    expect send("under-half", "SUB firman * * 49") == "OK 1 9"
    expect send("feed", "AD fifth bola firman used lagos 149") == "OK rank 5 of 10 city"
    expect send("feed", "AD sixth bola firman used lagos 150") == "OK rank 6 of 10 city"
    expect receive("half").map(found => (found.ad.id, found.rank, found.out_of))
      == [("fifth", 5, 10)]
    expect receive("under-half") == []
  })
}

test "each subscription gets its own match until it's ended" {
  with_broker(() => {
    open_market()
    expect send("buyer", "SUB firman * * 20\nSUB firman * lagos 50") == "OK 1 9\nOK 2 9"
    expect send("other", "UNSUB 1") == "ERR subscription"
    _ = send("feed", "AD b bola firman used lagos 100")
    expect receive("buyer").map(found => found.subscription) == [1, 2]

    expect send("buyer", "UNSUB 1\nUNSUB 1") == "OK\nERR subscription"
    _ = send("feed", "AD c chidi firman used lagos 99")
    expect receive("buyer").map(found => found.subscription) == [2]
  })
}

test "a feed that subscribes gets each reply and then its match, even for a price rise" {
  with_broker(() => {
    sign_in("feed")
    sellers_ask(1, 9, "m", "used", 200_000)
    expect send("feed", "SUB m * * 20") == "OK 1 9"
    for (price, number) in [(150_000, 10), (150_001, 11)] {
      sent = matches_after("OK rank 1 of 10 city", send("feed", "AD x bola m used lagos {price}"))
      expect sent.map(found => Int(found.number)) == [number]
    }
  })
}

test "a quiet model doesn't hold up a connection's other subscriptions" {
  with_broker(() => {
    open_market()
    expect send("buyer", "SUB honda * * 20\nSUB firman * * 20\nSUB tiger * * 20")
      == "OK 1 0\nOK 2 9\nOK 3 0"
    _ = send("feed", "AD b bola firman used lagos 100")
    expect receive("buyer").map(found => (found.subscription, found.ad.id)) == [(2, "b")]
  })
}

test "a connection has at most 50 subscriptions" {
  with_broker(() => {
    expect send("buyer", "SUB firman * * 20\n".repeat(51).trim_end())
      .ends_with("OK 50 0\nERR quota")
    expect send("buyer", "UNSUB 7\nSUB firman * * 20") == "OK\nOK 51 0"
    expect send("buyer", "SUBKIND small * * 20") == "ERR quota"
    expect send("buyer", "UNSUB 8\nSUBKIND small * * 20\nUNSUB 52") == "OK\nOK 52 0\nOK"
  })
}

test "a buyer who reconnects after a power failure gets just what they missed" {
  with_broker(() => {
    open_market()
    _ = send("feed", "AD seen bola firman used lagos 100")
    _ = send("feed", "AD missed chidi firman used lagos 99")
    power_loss()
    start([])
    expect catch_up("buyer", 10) == ["missed"]
  })
}

test "a silent subscriber stays connected, and other silent clients don't" {
  with_broker(() => {
    open_market()
    expect send("buyer", "SUB firman * * 20") == "OK 1 9"
    expect send("former", "SUB firman * * 20\nUNSUB 1") == "OK 1 9\nOK"
    wait(1h, jumps: 10)
    _ = send("feed", "AD b bola firman used lagos 100")
    expect receive("buyer").size == 1
    expect write_bytes("former", "", 1s).is_closed()
  })
}

// ## Worse conditions

test "calling an item new doesn't escape the caution that it would get as tokunbo" {
  with_broker(() => {
    sign_in("feed")
    sellers_ask(1, 9, "gen-a", "tokunbo", 400_000)
    sellers_ask(10, 38, "gen-a", "used", 200_000)
    expect send("buyer", "SUB gen-a * * 20") == "OK 1 38"
    for (price, caution) in [(150_000, true), (199_999, true), (200_000, false), (350_000, false)] {
      expect send("feed", "AD a bola gen-a new lagos {price}")
        == "OK rank 1 of 10 same_or_worse{if caution { " caution" } else { "" }}"
      found = receive_one("buyer")
      expect (found.ad.price, found.caution, found.median) == (price, caution, 400_000)
      expect found.scope == "same_or_worse"
      expect peer_ids(found) == ad_ids(1, 9, "gen-a-tokunbo")
    }
  })
}

test "a few tokunbo sellers stay in a group that used ones fill, and raise a caution" {
  with_broker(() => {
    sign_in("feed")
    sellers_ask(1, 3, "gen-b", "tokunbo", 400_000)
    sellers_ask(4, 32, "gen-b", "used", 200_000)
    expect send("buyer", "SUB gen-b * * 20") == "OK 1 32"
    expect send("feed", "AD b bola gen-b new lagos 150000")
      == "OK rank 1 of 30 same_or_worse caution"
    found = receive_one("buyer")
    expect (found.caution, found.median) == (true, 200_000)
    expect peer_ids(found) == ad_ids(1, 3, "gen-b-tokunbo") + ad_ids(7, 32, "gen-b-used")
    expect send("feed", "AD b bola gen-b new lagos 200000") == "OK rank 27 of 30 same_or_worse"
  })
}

test "nine new and tokunbo sellers together keep used ones out of a new item's group" {
  with_broker(() => {
    sign_in("feed")
    sellers_ask(1, 4, "gen-c", "new", 500_000)
    sellers_ask(5, 9, "gen-c", "tokunbo", 400_000)
    sellers_ask(5, 29, "gen-c", "used", 200_000)
    expect send("buyer", "SUB gen-c * * 20") == "OK 1 34"
    expect send("feed", "AD c bola gen-c new lagos 380000") == "OK rank 1 of 10 same_or_worse"
    expect receive("buyer").map(peer_ids)
      == [ad_ids(1, 4, "gen-c-new") + ad_ids(5, 9, "gen-c-tokunbo")]
  })
}

test "a seller with ads in two conditions still counts once" {
  with_broker(() => {
    sign_in("feed")
    sellers_ask(1, 8, "gen-d", "tokunbo", 400_000)
    sellers_ask(1, 8, "gen-d", "used", 200_000)
    expect send("feed", "AD d bola gen-d new lagos 150000") == "OK unranked"
  })
}

// ## The catalogue

test "only a feed can change the catalogue, and only with good arguments" {
  with_broker(() => {
    sign_in("feed")
    expect send("feed", "KIND small x 0") == "ERR worth"
    expect send("feed", "KIND small x 1000001") == "ERR worth"
    expect send("feed", "KIND * x 5") == "ERR kind"
    expect send("feed", "KIND small x") == "ERR arguments"
    expect send("feed", "UNKIND nothing") == "OK"
    expect send_last("buyer", "KIND small x 5") == "ERR denied"
    expect send_last("stranger", "UNKIND x") == "ERR denied"
  })
}

test "a kind has at most 50 models, and one that leaves makes room" {
  with_broker(() => {
    sign_in("feed")
    put_in_kind("full", List.filled_by(50, i => ("m{i}", 100)))
    expect send("feed", "KIND full firman 300") == "ERR quota"
    expect send("feed", "KIND FULL m7 200") == "OK"
    expect send("feed", each("UNKIND m7", "KIND other m7 100")) == "OK"
    power_loss()
    start([])
    sign_in("after")
    expect send("after", "KIND full firman 300") == "OK"
    expect send("after", "KIND full m7 100") == "ERR quota"
  })
}

test "of feeds that race for a kind's last place, one gets it" {
  with_broker(() => {
    sign_in("feed")
    put_in_kind("full", List.filled_by(49, i => ("m{i}", 100)))
    for i in 0..3 { sign_in("feed-{i}") }
    replies = simulate(only: [], () => {
      tasks.map_index(3, i => send("feed-{i}", "KIND full late{i} 100"))
    })

    expect replies.sorted() == ["ERR quota", "ERR quota", "OK"]
  })
}

// ## Judging within a kind

test "across a kind's models, a seller counts once and never against their own ad" {
  with_broker(() => {
    sign_in("feed")
    put_in_kind("mid", [("mid-a", 100), ("mid-b", 100)])
    for i in 1..=8 {
      for model in ["mid-a", "mid-b"] { sellers_ask(i, i, model, "used", 200_000) }
    }

    expect send("feed", "AD decoy bola mid-b used lagos 200000") == "OK unranked"
    expect send("buyer", "SUB mid-a * * 20") == "OK 1 8"
    expect send("feed", "AD k4 bola mid-a used lagos 100000") == "OK unranked"

    sellers_ask(9, 9, "mid-b", "used", 200_000)
    expect send("feed", "AD k4 bola mid-a used lagos 110000") == "OK rank 1 of 10 kind"
    expect peer_ids(receive_one("buyer")) == ad_ids(1, 8, "mid-a-used") + ["mid-b-used-9"]

    sellers_ask(10, 10, "mid-a", "used", 200_000)
    expect send("feed", "AD k4 bola mid-a used lagos 120000") == "OK rank 1 of 10 city"
  })
}

test "a kind comes before a worse condition, which then draws on the whole kind" {
  with_broker(() => {
    sign_in("feed")
    put_in_kind("big", [("big-a", 100), ("big-b", 200), ("big-c", 400)])
    sellers_ask(1, 9, "big-a", "used", 100_000)
    sellers_ask(10, 18, "big-b", "new", 400_000)
    expect send("buyer", "SUB big-a * * 20\nSUB big-c * * 20") == "OK 1 9\nOK 2 0"

    expect send("feed", "AD k5 bola big-a new lagos 180000") == "OK rank 1 of 10 kind"
    k5 = receive_one("buyer")
    expect peer_ids(k5) == ad_ids(10, 18, "big-b-new")
    expect k5.group.all(peer => peer.counts_as == 200_000)

    expect send("feed", "AD k6 chidi big-c tokunbo lagos 390000") == "OK rank 1 of 10 same_or_worse"
    k6 = receive_one("buyer")
    expect peer_ids(k6) == ad_ids(1, 9, "big-a-used")
    expect k6.group.all(peer => peer.counts_as == 400_000)
  })
}

test "a kind applies to peers that arrived before it, at amounts that stay in range" {
  with_broker(() => {
    sign_in("feed")
    for i in 1..=40 {
      sellers_ask(i, i, ["wide-b", "wide-a"][i % 2], "used", 1_000_000_000_000)
    }

    put_in_kind("wide", [("wide-a", 1), ("wide-b", 1), ("wide-c", 1_000_000)])
    expect send("buyer", "SUBKIND wide * * 20") == "OK 1 0"
    expect send("feed", "AD k7 bola wide-c used lagos 500000000000") == "OK rank 1 of 30 kind"
    found = receive_one("buyer")
    expect found.number == 1 and not found.caution
    expect found.group.map(peer => peer.ad.seller) == List.filled_by(29, i => "s{40 - i}")
    expect found.group.all(peer => peer.counts_as == 1_000_000_000_000)
  })
}

// ## Subscribing to a kind

test "a kind's buyer gets each model's bargains by its worth, and they're kept as they were" {
  with_broker(() => {
    sign_in("feed")
    put_in_kind("small", [("firman", 300), ("elepaq", 200), ("honda", 600)])
    expect send("buyer", "SUBKIND small * * 20\nSUB firman * * 20") == "OK 1 0\nOK 2 0"
    sellers_ask(1, 4, "firman", "used", 150_000)
    sellers_ask(5, 9, "elepaq", "used", 100_001)
    expect send("feed", "AD k1 bola firman used lagos 140000") == "OK rank 1 of 10 kind"
    [k1, by_model] = receive("buyer") else panic("expected two matches")
    expect (k1.subscription, k1.number, k1.scope, k1.median) == (1, 10, "kind", 150_001)
    expect by_model == Match { ..k1, subscription: 2, number: 5 }
    expect peer_ids(k1) == ad_ids(1, 4, "firman-used") + ad_ids(5, 9, "elepaq-used")
    expect k1.group[..4].all(peer => peer.counts_as is none)
    expect k1.group[4..].all(peer => peer.ad.price == 100_001 and peer.counts_as == 150_001)

    expect send("feed", "AD k2 chidi elepaq used lagos 110000") == "OK rank 11 of 11 kind"
    expect receive("buyer") == []
    expect send("feed", "AD k3 dayo honda used lagos 140000") == "OK rank 1 of 12 kind caution"
    k3 = receive_one("buyer")
    expect (k3.subscription, k3.number, k3.median) == (1, 12, 300_003)

    put_in_kind("full", List.filled_by(50, i => ("m{i}", 100)))
    expect send("feed", "KIND full firman 300") == "ERR quota"
    expect send("feed", "KIND small elepaq 400\nUNKIND honda") == "OK\nOK"
    kill()
    start([])
    expect kept_in_kind("returning", "small") == [k1, k3]
    sign_in("after")
    expect send("after", "AD k1 bola firman used lagos 140000") == "OK repeat"
    expect send("after", "AD k1 bola firman used lagos 139000") == "OK rank 7 of 11 kind"
    expect send("after", "AD k3 dayo honda used lagos 141000") == "OK unranked"
    expect send("late", "SUBKIND small * * 20") == "OK 1 13"
    expect send("late", "SUBKIND small * * 20 14") == "ERR after"
    expect send("late", "SUBKIND small * * 20 0") == "OK 2 0"
  })
}

test "a kind's bargains lapse, but its catalogue and its numbers don't" {
  with_broker(() => {
    open_market()
    put_in_kind("small", [("firman", 1)])
    _ = send("feed", "AD b bola firman used lagos 100")
    visit_the_future(23h)
    expect kept_in_kind("early", "small").size == 1

    visit_the_future(each(day, year, -year))
    expect kept_in_kind("late", "small") == [] and stored_rows("kind_bargains").is_empty()
    _ = send("feed", "AD c chidi firman used lagos 100")
    expect send("next", "SUBKIND small * * 20") == "OK 1 2"
  })
}

test "whatever fails, an ad that races its model's move is sent once, for just one kind" {
  with_broker(() => {
    open_market()
    sign_in("catalogue")
    put_in_kind("small", [("firman", 1)])
    expect send("buyer", "SUBKIND small * * 20\nSUBKIND big * * 20") == "OK 1 0\nOK 2 0"
    ((posted, moved), announced) = simulate(() => {
      replies = tasks.all(
        () => send("feed", "AD b bola firman used lagos 100"),
        () => send("catalogue", "KIND big firman 1"),
      )
      (replies, receive("buyer"))
    })

    sign_in("again")
    retry = send("again", "AD b bola firman used lagos 100")
    if posted.starts_with("OK") or not announced.is_empty() { expect retry == "OK repeat" }
    kept = kept_in_kind("of-small", "small")
      + kept_in_kind("of-big", "big").map(found => Match { ..found, subscription: 2 })
    expect kept.map(found => (found.ad.id, found.number)) == [("b", 1)]
    expect announced.is_empty() or announced == kept

    _ = send("again", "AD c chidi firman used lagos 99")
    if moved == "OK" { expect receive_one("of-big").ad.id == "c" }
  })
}

// ## Token prices

// The sellers in the range each ask a token price, and are ranked among just ten others.
fn sellers_ask_token_price(first: Int, last: Int, model: Str, price: Int) {
  for i in first..=last {
    expect send("feed", "AD {model}-used-{i} s{i} {model} used lagos {price}")
      == "OK rank 1 of 11 city caution"
  }
}

// Subscribes to a model, posts a used item in Lagos, and returns the reply and the ad's match.
fn post_bargain(id: Str, model: Str, price: Int) -> (Text, Match) {
  expect send("buyer", "SUB {model} * * 20").starts_with("OK 1 ")
  reply = send("feed", "AD {id} bola {model} used lagos {price}")
  (reply, receive_one("buyer"))
}

test "an ad with a token price is judged and sent, but no other is ranked against it" {
  with_broker(() => {
    sign_in("feed")
    expect send("buyer", "SUB a * * 20") == "OK 1 0"
    sellers_ask(1, 10, "a", "used", 200_000)
    sellers_ask_token_price(11, 13, "a", 1_000)
    expect send("feed", "AD t1 bola a used lagos 150000") == "OK rank 1 of 11 city"
    sent = receive("buyer")
    expect sent.map(found => found.number) == [11, 12, 13, 14]
    expect sent.all(found => peer_ids(found) == ad_ids(1, 10, "a-used") and found.median == 200_000)
  })
}

test "exactly a tenth of the median is no token price" {
  with_broker(() => {
    sign_in("feed")
    sellers_ask(1, 10, "b", "used", 200_000)
    sellers_ask(11, 11, "b", "used", 20_000)
    sellers_ask(12, 12, "b", "used", 19_999)
    (reply, found) = post_bargain("t2", "b", 150_000)
    expect reply == "OK rank 2 of 12 city"
    expect peer_ids(found) == ad_ids(1, 11, "b-used")
  })
}

test "the median of the peers that are left doesn't leave out any more" {
  with_broker(() => {
    sign_in("feed")
    sellers_ask(1, 6, "c", "used", 200_000)
    sellers_ask(7, 10, "c", "used", 100_000)
    sellers_ask(11, 11, "c", "used", 15_000)
    sellers_ask(12, 13, "c", "used", 1_000)
    (reply, found) = post_bargain("t3", "c", 90_000)
    expect reply == "OK rank 2 of 12 city caution"
    expect peer_ids(found) == ad_ids(1, 11, "c-used") and found.median == 200_000
  })
}

test "a group of 29 isn't topped up in place of its token prices" {
  with_broker(() => {
    sign_in("feed")
    sellers_ask(1, 20, "d", "used", 300_000)
    sellers_ask(21, 47, "d", "used", 200_000)
    sellers_ask(48, 49, "d", "used", 1_000)
    (reply, found) = post_bargain("t4", "d", 150_000)
    expect reply == "OK rank 1 of 28 city"
    expect peer_ids(found) == ad_ids(21, 47, "d-used")
  })
}

test "a seller's older ad doesn't count until their token price is removed" {
  with_broker(() => {
    sign_in("feed")
    sellers_ask(1, 10, "e", "used", 200_000)
    _ = send_all("feed", ["AD c1 chidi e used lagos 100000", "AD c2 chidi e used lagos 1000"])
    (reply, found) = post_bargain("t5", "e", 150_000)
    expect reply == "OK rank 1 of 11 city"
    expect peer_ids(found) == ad_ids(1, 10, "e-used")

    expect send("feed", "REMOVE c2") == "OK"
    expect send("feed", "AD t5 bola e used lagos 151000") == "OK rank 2 of 12 city"
  })
}

test "a peer of another model has a token price by what it counts as" {
  with_broker(() => {
    sign_in("feed")
    put_in_kind("f", [("f-a", 100), ("f-b", 1_000), ("f-c", 5), ("f-d", 100)])
    sellers_ask(1, 10, "f-a", "used", 200_000)
    sellers_ask(11, 11, "f-b", "used", 150_000)
    sellers_ask(12, 12, "f-c", "used", 10_000)
    (reply, found) = post_bargain("t6", "f-d", 150_000)
    expect reply == "OK rank 1 of 12 kind"
    expect peer_ids(found) == ["f-c-used-12"] + ad_ids(1, 10, "f-a-used")
    expect found.group[0].counts_as == 200_000
  })
}

test "when a market crashes, its low prices count once they're the majority" {
  with_broker(() => {
    sign_in("feed")
    sellers_ask(1, 10, "g", "used", 2_000_000)
    sellers_ask_token_price(11, 21, "g", 100_000)
    (reply, found) = post_bargain("t7", "g", 90_000)
    expect reply == "OK rank 1 of 22 city"
    expect found.median == 100_000
  })
}

test "when half of a group ask huge prices, the real ones are left out" {
  with_broker(() => {
    sign_in("feed")
    sellers_ask(1, 9, "m", "used", 200_000)
    sellers_ask(10, 18, "m", "used", 99_999_999)
    expect send("feed", "AD x bola m used lagos 250000") == "OK rank 1 of 10 city caution"
  })
}

test "a city that a token price leaves with too few takes its caution from the country" {
  with_broker(() => {
    sign_in("feed")
    sellers_ask(1, 8, "m", "used", 200_000)
    sellers_ask(9, 9, "m", "used", 1_000)
    _ = send_all("feed", List.filled_by(12, i => "AD k{i} k{i} m used kano 150000"))
    expect send("feed", "AD x bola m used lagos 90000") == "OK rank 1 of 21 country"

    sellers_ask(10, 10, "m", "used", 200_000)
    expect send("feed", "AD x bola m used lagos 90001") == "OK rank 1 of 10 city caution"
  })
}

test "a token price that leaves a model with too few sellers widens the group to its kind" {
  with_broker(() => {
    sign_in("feed")
    put_in_kind("k", [("c", 100), ("c2", 100)])
    sellers_ask(1, 20, "c2", "used", 200_000)
    sellers_ask(21, 28, "c", "used", 200_000)
    sellers_ask(29, 29, "c", "used", 1_000)
    (reply, found) = post_bargain("t3", "c", 150_000)
    expect reply == "OK rank 1 of 29 kind"
    expect peer_ids(found) == ad_ids(21, 28, "c-used") + ad_ids(1, 20, "c2-used")
  })
}

test "a token price among new items brings in tokunbo ones, and no more than it needs to" {
  with_broker(() => {
    sign_in("feed")
    sellers_ask(1, 20, "d", "used", 200_000)
    sellers_ask(21, 23, "d", "tokunbo", 350_000)
    sellers_ask(24, 31, "d", "new", 500_000)
    sellers_ask(32, 32, "d", "new", 1_000)
    expect send("buyer", "SUB d * * 50") == "OK 1 32"
    expect send("feed", "AD t4 bola d new lagos 400000") == "OK rank 4 of 12 same_or_worse"
    expect peer_ids(receive_one("buyer")) == ad_ids(24, 31, "d-new") + ad_ids(21, 23, "d-tokunbo")
  })
}

test "a token price among tokunbo items brings in used ones" {
  with_broker(() => {
    sign_in("feed")
    sellers_ask(1, 4, "e", "used", 200_000)
    sellers_ask(5, 7, "e", "tokunbo", 350_000)
    sellers_ask(8, 8, "e", "tokunbo", 1_000)
    sellers_ask(9, 13, "e", "new", 500_000)
    expect send("feed", "AD t5 bola e new lagos 300000") == "OK rank 5 of 13 same_or_worse"

    for id in ad_ids(5, 8, "e-tokunbo") { expect send("feed", "REMOVE {id}") == "OK" }
    expect send("feed", "AD t5 bola e new lagos 301000") == "OK rank 5 of 10 same_or_worse"
  })
}

test "a token price never brings in a better condition" {
  with_broker(() => {
    sign_in("feed")
    sellers_ask(1, 20, "f", "new", 500_000)
    sellers_ask(21, 28, "f", "used", 200_000)
    sellers_ask(29, 29, "f", "used", 1_000)
    expect send("feed", "AD t6 bola f used lagos 150000") == "OK unranked"
  })
}

// ## Older data

// A broker with the layout in saved/0002 wrote this data folder, as a scene began.
// - For gen-h, 9 sellers ask 400,000 while the clock is two days fast. Once it was put right, one
//   at 300,000 got "OK rank 1 of 10 city".
// - For gen-e, 29 sellers ask 200,000 for used, and then 3 ask 400,000 for tokunbo. A new one at
//   150,000 got "OK rank 1 of 30 same_or_worse".
const older_data = embed "../test/older_data/"

test "a bargain that an older broker kept has the same standing, and today's caution" {
  with_broker(folder: older_data, () => {
    move_clock(1h)
    [found] = backlog("buyer", "SUB gen-e new * 20") else panic("expected one match")
    expect (found.ad.id, found.number, found.rank, found.out_of) == ("e", 33, 1, 30)
    expect peer_ids(found) == ad_ids(0, 2, "e-tokunbo") + ad_ids(3, 28, "e-used")
    expect found.scope == "same_or_worse"
    expect found.caution
  })
}

test "a bargain that an older broker judged by prices from the future keeps its group" {
  with_broker(folder: older_data, () => {
    expect backlog("buyer", "SUB gen-h * * 20").map(peer_ids) == [ad_ids(0, 8, "h-used")]

    sign_in("feed")
    expect send("feed", "AD later chidi gen-h used lagos 250000") == "OK unranked"
  })
}

// A broker with the layout in saved/0004 wrote this data folder, and gave this reply.
// - For old-a, nine sellers ask 200,000, and a tenth asks 150,000.
// - For old-x and old-y, these arrived in this order, dated by the minute: x1 at 1, y1 at 2, x2 at
//   3, y2 at 4, x3 at 7, x4 at 6, x5 at 5 and y3 at 8.
const data_before_kinds = embed "../test/data_before_kinds/"
const match_before_kinds: [u8] = embed "../test/match_before_kinds.txt"

test "ads from before kinds count in a kind's groups, but their bargains belong to none" {
  with_broker(folder: data_before_kinds, () => {
    sign_in("feed")
    put_in_kind("old", [("old-a", 100), ("old-b", 50)])
    expect "{send("by-model", "SUB old-a * * 20 0")}\n" == match_before_kinds.utf8_lossy()
    expect kept_in_kind("buyer", "old") == []
    expect send("feed", "AD k8 bola old-b used lagos 70000") == "OK rank 1 of 11 kind"
    found = receive_one("buyer")
    expect (found.ad.id, found.number, found.median) == ("k8", 1, 100_000)
  })
}

test "ads from before kinds go by arrival within a model, by date between models, and last" {
  with_broker(folder: data_before_kinds, () => {
    sign_in("feed")
    put_in_kind("old", [("old-x", 1), ("old-y", 1), ("old-z", 1)])
    expect send("feed", "AD y4 y4 old-y used lagos 200000") == "OK unranked"
    expect send("feed", "AD z bola old-z used lagos 150000") == "OK rank 1 of 10 kind"
    expect kept_in_kind("buyer", "old").map(peer_ids)
      == [["y4", "y3", "x5", "x4", "x3", "y2", "x2", "y1", "x1"]]
  })
}

// A broker that still ranked against token prices wrote this data folder, and gave this reply.
// For h, ten sellers ask 200,000 and one asks 1,000. Then t8, at 150,000, got "OK rank 2 of 12
// city".
const data_before_tokens = embed "../test/data_before_tokens/"
const matches_before_tokens: [u8] = embed "../test/matches_before_tokens.txt"

test "a kept bargain keeps the token price in its group, until its ad is edited" {
  with_broker(folder: data_before_tokens, () => {
    text = send("buyer", "SUB h * * 20 0")
    expect "{text}\n" == matches_before_tokens.utf8_lossy()
    [_, t8] = matches_after("OK 1 0", text) else panic("expected two matches")
    expect (t8.rank, t8.out_of, t8.group[0].ad.price) == (2, 12, 1_000)

    sign_in("feed")
    expect send("feed", "AD t8 bola h used lagos 149000") == "OK rank 1 of 11 city"
    expect peer_ids(receive_one("buyer")) == ad_ids(1, 10, "h")
  })
}

test "new ads count as later than an older broker's, through a restart" {
  with_broker(folder: data_before_tokens, () => {
    sign_in("feed")
    put_in_kind("old", [("h", 1), ("i", 1), ("j", 1), ("k", 1)])
    _ = send("feed", "AD first ade i used lagos 300000")
    kill()
    start([])
    sign_in("after")
    _ = send("after", "AD second chidi j used lagos 300000")
    _ = send("after", "AD third dayo k used lagos 100000")
    expect kept_in_kind("buyer", "old").map(found => copy peer_ids(found)[..2])
      == [["second", "first"]]
  })
}

// ## Lapsing

test "a bargain is dropped after a day, and an ad after 14" {
  with_broker(() => {
    open_market()
    _ = send("feed", "AD b bola firman used lagos 100")
    visit_the_future(23h)
    expect catch_up("early", 0) == ["b"]

    visit_the_future(day)
    expect catch_up("late", 0) == []

    visit_the_future(day * 13)
    expect send("feed", "AD b bola firman used lagos 100") == "OK repeat"

    visit_the_future(day * 14)
    expect send("feed", "AD b bola firman used lagos 100") == "OK unranked"
    expect send("next", "SUB firman * * 20") == "OK 1 11"
  })
}

test "a bargain and an ad last until their final minute" {
  with_broker(() => {
    open_market()
    _ = send("feed", "AD b bola firman used lagos 100")
    move_clock(day - 1m)
    wait(30s)
    expect catch_up("buyer", 0) == ["b"]

    move_clock(day * 13)
    wait(10s)
    expect send("feed", "AD c chidi firman used lagos 105") == "OK rank 2 of 11 city"
  })
}

// ## A clock that was fast

test "a price that's dated exactly a day ahead counts, and one that's further ahead doesn't" {
  with_broker(() => {
    sign_in("feed")
    sellers_ask(1, 9, "gen-f", "used", 400_000)
    expect send("buyer", "SUB gen-f * * 20") == "OK 1 9"
    _ = send("feed", "AD probe bola gen-f used lagos 1")
    probe = receive_one("buyer")

    (further, reply) = each((0ms, "OK rank 1 of 10 city"), (1ms, "OK unranked"))
    arrival = probe.group[0].posted - day - further
    move_clock(arrival - 1ms - Moment.from_ms(checkpoint().at))  // A scene's line takes 1 ms.
    expect send("feed", "AD f bola gen-f used lagos 300000") == reply
    expect receive("buyer").all(found => found.posted == arrival)
  })
}

// While the clock is a year fast, nine sellers ask 400,000, and a tenth has a bargain.
fn post_a_year_ahead() {
  sign_in("feed")
  move_clock(year)
  sellers_ask(1, 9, "gen-g", "used", 400_000)
  expect send("feed", "AD cheap chidi gen-g used lagos 300000") == "OK rank 1 of 10 city"
}

test "what arrived while the clock was a year fast has lapsed once it's put right" {
  with_broker(() => {
    post_a_year_ahead()
    move_clock(-year)
    expect send("buyer", "SUB gen-g * * 20 0") == "OK 1 0"
    expect send("feed", "AD g bola gen-g used lagos 250000") == "OK unranked"
    expect send("feed", "AD gen-g-used-1 s1 gen-g used lagos 400000") == "OK unranked"
    expect receive("buyer") == []

    // They don't come back with their date.
    wait(1h, jumps: 10)
    move_clock(year)
    expect send("returning", "SUB gen-g * * 20 0") == "OK 1 0"
    move_clock(day)
    expect send("feed", "AD later dayo gen-g used lagos 250000") == "OK unranked"
    expect send("next", "SUB gen-g * * 20") == "OK 1 13"
  })
}

test "whatever fails, ads from a fast clock are removed, while feeds post and renew them" {
  with_broker(() => {
    post_a_year_ahead()
    sign_in("backup")
    replies = simulate(() => {
      move_clock(-year)
      tasks.map([1, 2], i => {
        wait(400ms * i)
        send(["feed", "backup"][i - 1], "AD gen-g-used-{i} s{i} gen-g used lagos 400000")
      })
    })

    wait(2m)
    sign_in("again")
    for i, reply in replies {
      retry = send("again", "AD gen-g-used-{i + 1} s{i + 1} gen-g used lagos 400000")
      if reply.starts_with("OK") { expect (reply, retry) == ("OK unranked", "OK repeat") }
    }

    expect stored_rows("entries").size == 2 and stored_rows("bargains").is_empty()
  })
}

test "ads from a fast clock are removed once a failed disk is mended" {
  with_broker(() => {
    post_a_year_ahead()
    since = checkpoint()
    set_disk_fault(:error)
    move_clock(-year)
    wait(5s)
    expect since.was_logged("can't remove the ads that are dated in the future")
    set_disk_fault(:ok)
    wait(2m)
    expect stored_rows("entries").is_empty()
  })
}

test "ads still lapse after 14 days once a fast clock has been put right" {
  with_broker(() => {
    post_a_year_ahead()
    move_clock(-year)
    expect send("feed", "AD g bola gen-g used lagos 250000") == "OK unranked"
    wait(10s)
    expect stored_rows("entries").size == 1
    visit_the_future(day * 14)
    expect stored_rows("entries").is_empty()
  })
}

// How many minutes fast the clock is for each of several ads, from none to four days.
type Lead = Int where 0 <= it <= 5_760
type Leads = List<Lead> where it.size <= 6

test "an hour after the clock is put right, just the ads over a day ahead are gone for good" (
  drawn: Leads,
  is_restarted: Bool,
) {
  set_time_limit(120s)
  leads = (drawn + [1_440, 1_441]).sorted()
  with_broker(() => {
    sign_in("feed")
    var fast_by = 0s
    for i, lead in leads {
      move_clock(1m * lead - fast_by)
      fast_by = 1m * lead
      expect send("feed", "AD a{i} s{i} firman used lagos 100") == "OK unranked"
    }

    if is_restarted { kill() }
    move_clock(-fast_by)
    if is_restarted { start([]) }
    wait(10s)
    wait(1h, jumps: 10)

    power_loss()
    move_clock(fast_by)
    start([])
    sign_in("after")
    expect send("buyer", "SUB firman * * 20") == "OK 1 {leads.size}"
    for i, lead in leads {
      expect send("after", "AD a{i} s{i} firman used lagos 100")
        == if lead > 1_440 { "OK unranked" } else { "OK repeat" }
    }
  })
}

// ## Connections

test "a line may have 1,024 bytes" {
  with_broker(() => {
    expect send("buyer", "SUB firman * * 20".pad_end(1_024)) == "OK 1 0"
    expect send_last("buyer", "SUB firman * * 20".pad_end(1_025)) == "ERR too_long"
  })
}

test "a client with no subscription may be silent for 5 minutes" {
  with_broker(() => {
    expect send("visitor", "UNSUB 1") == "ERR subscription"
    wait(290s)
    expect not write_bytes("visitor", "", 1s).is_closed()
    wait(15s)
    expect write_bytes("visitor", "", 1s).is_closed()
  })
}

test "a bad argument leaves the connection open, but a line that's no command closes it" {
  with_broker(() => {
    sign_in("first")
    sign_in("second")
    expect send("first", "AD a bola firman used lagos free") == "ERR price"
    expect send_last("first", "HELLO\nAD a bola firman used lagos 100") == "ERR unknown"
    expect send("second", "AD a bola firman used lagos 100") == "OK unranked"
    expect send_last("second", "x".repeat(2_000)) == "ERR too_long"
  })
}

test "an address that has guessed 30 tokens is told to try later, but the site still gets in" {
  with_broker(() => {
    // A scene's clients are local, and only public addresses are throttled. The broker asks for a
    // client's address several times, so this leaves answers to spare.
    for _ in 0..200 {
      Net.peer_key.answer_next(net.PeerKey { network: 7, subnet: 7, is_public: true })
    }

    replies = tasks.map_index(32, i => send_last("guesser-{i}", "FEED guess{i}\nREMOVE a"))
    expect replies.count(reply => reply == "ERR denied") == 30
    expect replies.count(reply => reply == "ERR busy") == 2
    sign_in("feed")

    wait(2s)
    expect send_last("patient", "FEED guess") == "ERR denied"
  })
}

test "a shutdown doesn't wait for an idle client" {
  with_broker(() => {
    sign_in("feed")
    expect send("buyer", "SUB firman * * 20") == "OK 1 0"
    since = checkpoint()
    send_sigterm()
    expect since.exit_codes() == [0]
    expect checkpoint().at - since.at < 1000
  })
}

// ## Closing the sending side

// Sends some text on a new connection, and closes its sending side.
fn send_and_close(text: Str) -> net.Conn {
  socket = net.connect("127.0.0.1", scenarios.port)
  expect Net.write(socket, text) is :sent
  Net.shutdown(socket)
  socket
}

// Returns the text up to the end of a connection, or none if it's reset or stays open.
fn read_to_end(socket: net.Conn) -> Text? {
  var bytes = List<u8>()
  loop {
    match tasks.limit_waits(10s, () => Net.read(socket, edit bytes, 64 << 10)) {
      :ok(_) => {}
      :closed => return bytes.utf8_lossy()
      else => return none
    }
  }
}

// Each of these ads undercuts the last.
fn post_falling_prices(model: Str, first: Int, count: Size) {
  ads = List.filled_by(count, i => {
    "AD {model}{first + i} {model}{first + i} {model} used lagos {900_000 - first - i}"
  })

  for batch in ads.chunks(100) { _ = send_all("feed", batch) }
}

test "a buyer who closes their sending side gets their whole backlog, and then the end" {
  set_time_limit(120s)
  with_broker(() => {
    sign_in("feed")
    post_falling_prices("k", 0, 2_009)
    text = read_to_end(send_and_close("SUB k * * 50 0\n")) else panic("expected a clean end")
    expect matches_after("OK 1 0", text).map(found => Int(found.number))
      == List.filled_by(2_000, i => 10 + i)

    expect read_to_end(send_and_close("SUB k * * 50\n")) == "OK 1 2009\n"
  })
}

test "a feed's last line is ignored if it has no end" {
  with_broker(() => {
    socket = send_and_close(
      "FEED {feed_secret}\nAD a bola m used lagos 200000\nAD b chidi m used lagos 15"
    )
    expect read_to_end(socket) == "OK\nOK unranked\n"
    expect send("buyer", "SUB m * * 20") == "OK 1 1"
  })
}

type Backlog = Int where 0 <= it <= 40
type Follows = model | other_model | kind | unstocked_model
data Ask { follows: Follows, is_picky: Bool, after: Backlog? }
type Asks = List<Ask> where it.size <= 4

fn Ask.line(self) -> Text {
  topic = match @follows {
    :model => "SUB a"
    :other_model => "SUB b"
    :kind => "SUBKIND k"
    :unstocked_model => "SUB c"
  }

  after = if @after is some(number) { " {number}" } else { "" }
  "{topic} * * {if @is_picky { 5 } else { 50 }}{after}\n"
}

// Subscriptions take turns, so only the order within each is compared.
fn by_subscription(text: Str) -> List<Str> {
  text.lines().sorted_by(line => if line.starts_with("MATCH ") { line.cut(',').0 } else { "" })
}

test "closing the sending side changes nothing that a buyer is sent" (
  extra: Backlog,
  drawn: Asks,
  has_partial_line: Bool,
  is_slow: Bool,
) {
  set_time_limit(120s)
  with_broker(() => {
    sign_in("feed")
    put_in_kind("k", [("a", 1), ("b", 1)])
    post_falling_prices("a", 0, 30 + extra)
    post_falling_prices("b", 100, 40 - extra)
    asks = drawn + [Ask { follows: :kind, is_picky: false, after: 0 }]
    requests = asks.map(ask => ask.line()).join("")
    staying = write_bytes("staying", requests, 10s).bytes().utf8_lossy()

    socket = send_and_close(requests + if has_partial_line { "UNSUB 1" } else { "" })
    if is_slow { wait(50s) }
    text = read_to_end(socket) else panic("expected a clean end")
    expect by_subscription(text) == by_subscription(staying)
  })
}

test "new ads don't keep open a connection whose sending side is closed" {
  with_broker(() => {
    sign_in("feed")
    post_falling_prices("k", 0, 100)
    socket = send_and_close("SUB k * * 50 0\n")
    wait(1s)
    post_falling_prices("k", 100, 100)
    text = read_to_end(socket) else panic("expected a clean end")
    numbers = matches_after("OK 1 0", text).map(found => Int(found.number))

    // The last turn may reach a few of the new ads.
    expect numbers == List.filled_by(numbers.size, i => 10 + i) and 91 <= numbers.size < 91 + 16
  })
}

test "a backlog that's cut short, by a minute of not reading or a shutdown, has no clean end" {
  with_broker(() => {
    sign_in("feed")
    post_falling_prices("k", 0, 100)
    socket = send_and_close("SUB k * * 50 0\n")
    wait(1s)
    if each(false, true) { send_sigterm() } else { wait(64s) }
    expect read_to_end(socket) is none
  })
}

// ## Races and failures

test "when ads arrive at once, each is ranked against all those before it" {
  with_broker(() => {
    open_market()
    expect send("buyer", "SUB firman * * 50") == "OK 1 9"
    for i in 0..3 { sign_in("feed-{i}") }
    replies = simulate(only: [], () => {
      tasks.map_index(3, i => send("feed-{i}", "AD b{i} t{i} firman used lagos 100"))
    })

    expect replies.sorted()
      == ["OK rank 1 of 10 city", "OK rank 2 of 11 city", "OK rank 3 of 12 city"]
    expect receive("buyer").map(found => (found.number, found.rank)) == [(10, 1), (11, 2), (12, 3)]
  })
}

test "a buyer who subscribes while two feeds post the same ad gets it once" {
  with_broker(() => {
    open_market()
    sign_in("backup")
    (first, second, early) = simulate(
      only: [],
      () => tasks.all(
        () => send("feed", "AD b bola firman used lagos 100"),
        () => send("backup", "AD b bola firman used lagos 100"),
        () => catch_up("buyer", 9),
      ),
    )
    expect [first, second].sorted() == ["OK rank 1 of 10 city", "OK repeat"]
    expect early + receive("buyer").map(found => found.ad.id) == ["b"]
  })
}

test "a buyer who stops reading delays nobody, and loses nothing" {
  with_broker(() => {
    open_market()
    for buyer in ["slow", "quick"] { expect send(buyer, "SUB firman * * 50") == "OK 1 9" }

    // Each ad undercuts the last, and together their matches overflow the slow buyer's socket.
    for i in 0..80 {
      expect send("feed", "AD b{i} t{i} firman used lagos {100 - i}").starts_with("OK rank 1 ")
      expect receive("quick").map(found => found.number) == [10 + i]
    }

    expect receive("slow").map(found => found.number) == List.filled_by(80, i => 10 + i)
  })
}

test "a buyer who's cut off for reading nothing resumes with nothing lost or doubled" {
  with_broker(() => {
    open_market()
    for buyer in ["paused", "stalled"] { expect send(buyer, "SUB firman * * 50") == "OK 1 9" }
    ads = List.filled_by(80, i => "AD b{i} t{i} firman used lagos {100 - i}")
    _ = send_all("feed", ads[..3])
    expect receive("stalled").map(found => found.number) == [10, 11, 12]
    _ = send_all("feed", ads[3..])

    wait(50s)
    expect receive("paused").map(found => found.number) == List.filled_by(80, i => 10 + i)

    // The connection is reset, which loses the matches that the broker had already written to it.
    wait(15s)
    remains = write_bytes("stalled", "", 1s)
    expect remains.is_closed() and remains.bytes().is_empty()

    _ = send("feed", "AD later bola firman used lagos 1")
    expect catch_up("resumed", 12) == List.filled_by(77, i => "b{3 + i}") + ["later"]
    expect receive("resumed") == []
  })
}

// This runs many times, with a crash, a power loss or a bad disk at each write in turn.
test "whatever fails, a confirmed or announced ad is kept, and its retry makes no second match" {
  with_broker(() => {
    open_market()
    expect send("buyer", "SUB firman * * 20") == "OK 1 9"
    (reply, announced) = simulate(() => {
      (send("feed", "AD b bola firman used lagos 100"), receive("buyer"))
    })

    sign_in("again")
    retry = send("again", "AD b bola firman used lagos 100")
    if reply.starts_with("OK") or not announced.is_empty() { expect retry == "OK repeat" }
    expect catch_up("returning", 9) == ["b"]
  })
}

test "whatever fails, an edit or a removal takes its bargain away whole or not at all" {
  with_broker(() => {
    open_market()
    _ = send("feed", "AD b bola firman used lagos 100")
    (request, if_saved) =
      each(("AD b bola firman used lagos 99", List<Int>.filled(1, 11)), ("REMOVE b", List<Int>()))
    reply = simulate(() => send("feed", request))

    // A write whose connection was lost may still be on its way to a slow disk.
    if not reply.starts_with("OK") { wait(10s) }

    kept = backlog("buyer", "SUB firman * * 20").map(found => Int(found.number))
    expect kept == if_saved or (kept == [10] and not reply.starts_with("OK"))

    // The old ad is there just if its bargain is.
    sign_in("again")
    expect (send("again", "AD b bola firman used lagos 100") == "OK repeat") == (kept == [10])
  })
}

test "a feed that resends after a crash doesn't announce a sold ad again" {
  with_broker(() => {
    open_market()
    expect send("buyer", "SUB firman * * 20") == "OK 1 9"
    requests = ["AD sold bola firman used lagos 100", "REMOVE sold"]
      + List.filled_by(10, i => "AD h{i} t{i} honda used lagos 500")

    // The power fails once the first two are saved, and before the last is.
    set_disk_fault(:slow(1s))
    replies = write_bytes_until("feed", "{requests.join("\n")}\n", 5s, _ => false)
    expect receive("buyer").map(found => (found.number, found.ad.id)) == [(10, "sold")]
    power_loss()
    set_disk_fault(:ok)
    start([])

    expect catch_up("returning", 10) == []
    sign_in("again")
    for request in requests[replies.bytes().count(byte => byte == '\n')..] {
      expect send("again", request).starts_with("OK")
    }

    expect receive("returning").map(found => found.ad.id) == []
  })
}

// ## Any history

// With so few, steps often name the same ad or buyer.
type Item = x | y | z

table Offer | price: Int {
  low       | 100
  middling  | 145
  high      | 500
}

table Buyer | percent: Int {
  picky     | 20
  easy      | 50
}

type Step = post(Item, Offer) | remove(Item) | toggle(Buyer) | lose_power | skip_a_day
type Steps = List<Step> where it.size <= 16

// A buyer who's offline has `waiting` to catch up on, as pairs of a number and an ad's id.
type Inbox { is_online: Bool = false, last_given: Int = 9, waiting: List<(Int, Text)> = [] }

// Expects just the matches that are waiting, and takes them.
fn Inbox.expect_matches(edit self, found: [Match]) {
  expect found.map(it => (Int(it.number), "{it.ad.id}")) == @waiting
  @last_given = found.last()?.number else @last_given
  @waiting.clear()
}

fn Inbox.toggle(edit self, buyer: Buyer) {
  @is_online = not @is_online
  if not @is_online { return close(buyer.name) }
  @expect_matches(backlog(buyer.name, "SUB firman * * {buyer.percent}", @last_given))
}

fn withdraw(edit inboxes: [Inbox], item: Item) {
  for edit inbox in inboxes { inbox.waiting.retain(((_, id)) => id != item.name) }
}

// The feed's replies give the ranks here, and model.tests checks those.
test "buyers who come and go get each bargain once, through edits and power failures" (
  steps: Steps,
) {
  set_time_limit(120s)
  with_broker(() => {
    open_market()
    var inboxes = Buyer.all.map(_ => Inbox {}), number = 9
    inboxes[Int(Buyer.easy)].toggle(:easy)
    for step in steps {
      match step {
        :post(item, offer) => {
          reply = send("feed", "AD {item.name} {item.name} firman used lagos {offer.price}")
          if reply == "OK repeat" { continue }
          number += 1
          withdraw(edit inboxes, item)
          if reply == "OK unranked" { continue }
          ["OK", "rank", rank, "of", out_of, ..] = reply.words().list() else panic("{reply}")
          (place, size) =
            (rank.to_int() else panic("{reply}"), out_of.to_int() else panic("{reply}"))
          for buyer in Buyer.all {
            if place <= size * buyer.percent / 100 {
              inboxes[Int(buyer)].waiting.push((number, item.name))
            }
          }
        }
        :remove(item) => {
          expect send("feed", "REMOVE {item.name}") == "OK"
          withdraw(edit inboxes, item)
        }
        :toggle(buyer) => inboxes[Int(buyer)].toggle(buyer)
        :lose_power => {
          power_loss()
          start([])
          close("feed")
          sign_in("feed")
          for buyer in Buyer.all {
            if inboxes[Int(buyer)].is_online { inboxes[Int(buyer)].toggle(buyer) }
          }
        }
        :skip_a_day => {
          move_clock(day)
          for edit inbox in inboxes { inbox.waiting.clear() }
        }
      }

      for buyer in Buyer.all {
        edit inbox = inboxes[Int(buyer)]
        if inbox.is_online { inbox.expect_matches(receive(buyer.name)) }
      }
    }

    for buyer in Buyer.all {
      edit inbox = inboxes[Int(buyer)]
      if not inbox.is_online { inbox.toggle(buyer) }
      inbox.expect_matches(receive(buyer.name))
    }
  })
}
