// What the scenes share. A scene runs the real main on a simulated network, disk and clock.
import json
import server/scenarios { day, move_clock, wait, write_bytes, write_bytes_until }
import ../main
import ../matches { Match }

pub const feed_secret = "0123456789abcdef0123456789abcdef"

// Runs a scenario against a broker whose data folder starts with these files.
pub fn with_broker(folder: [(Str, [u8])] = [], secret: Str = feed_secret, scenario: fn()) {
  paths = folder.map(((name, _)) => "data/{name}")
  files = List.filled_by(paths.size, i => (paths[i][..], folder[i].1))
  scenarios.run(
    main.main,
    settings: ["--listen", "127.0.0.1:8090", "FEED_TOKENS=site:{secret}"],
    files: files,
    scenario,
  )
}

// ## Requests

// Sends a line on the named connection, which stays open, and returns whatever comes back.
pub fn send(connection: Str, line: Str) -> Text {
  write_bytes(connection, "{line}\n", 10s).bytes().utf8_lossy().trim_end()
}

// Sends many lines at once. Their replies come in batches, so this reads on until it has them all.
pub fn send_all(connection: Str, lines: [Text]) -> List<Text> {
  reply = write_bytes_until(connection, "{lines.join("\n")}\n", 10s, so_far => {
    so_far.bytes().count(byte => byte == '\n') == lines.size
  })

  text = reply.bytes().utf8_lossy()
  expect text.lines().size == lines.size
  text.lines().map(line => copy line)
}

// Sends a line that should end the connection, and returns the broker's last words.
pub fn send_last(connection: Str, line: Str) -> Text {
  reply = write_bytes(connection, "{line}\n", 10s)
  expect reply.is_closed()
  reply.bytes().utf8_lossy().trim_end()
}

pub fn sign_in(connection: Str) { expect send(connection, "FEED {feed_secret}") == "OK" }

// Signs in as "feed", and has nine sellers in Lagos ask 110, 120 and so on for a used generator.
pub fn open_market() {
  sign_in("feed")
  for i in 1..=9 {
    expect send("feed", "AD a{i} s{i} firman used lagos {100 + 10 * i}") == "OK unranked"
  }
}

pub fn put_in_kind(kind: Str, worths: [(Text, Int)]) {
  requests = worths.map(((model, worth)) => "KIND {kind} {model} {worth}")
  expect send_all("feed", requests).all(reply => reply == "OK")
}

// The sellers in the range each post an ad in Lagos, with an id such as "firman-used-7".
pub fn sellers_ask(first: Int, last: Int, model: Str, condition: Str, price: Int) {
  ads = List.filled_by(last - first + 1, i => {
    "AD {model}-{condition}-{first + i} s{first + i} {model} {condition} lagos {price}"
  })

  expect send_all("feed", ads).all(reply => reply.starts_with("OK "))
}

// The ids of a range of ads, newest first, given a prefix such as "firman-used".
pub fn ad_ids(first: Int, last: Int, prefix: Str) -> List<Text> {
  List.filled_by(last - first + 1, i => "{prefix}-{last - i}")
}

// ## Matches

fn parse_matches(lines: [Str]) -> List<Match> {
  lines.map(line => {
    json.try_decode<Match>(line.trim_prefix("MATCH ")) else panic("not a match: {line}")
  })
}

// Expects some text to begin with this reply, and returns the matches that follow it.
pub fn matches_after(reply: Str, text: Str) -> List<Match> {
  lines = text.lines()
  expect lines[0] == reply
  parse_matches(lines[1..])
}

// Returns the matches that are waiting on the named connection.
pub fn receive(connection: Str) -> List<Match> {
  parse_matches(write_bytes(connection, "", 1s).bytes().utf8_lossy().lines())
}

pub fn receive_one(connection: Str) -> Match {
  [found] = receive(connection) else panic("expected one match")
  found
}

// Makes a connection's first subscription, and returns what's kept for it after the given number.
pub fn backlog(connection: Str, request: Str, after: Int = 0) -> List<Match> {
  matches_after("OK 1 {after}", send(connection, "{request} {after}"))
}

// The ids in the backlog of the cheapest fifth of Firmans.
pub fn catch_up(connection: Str, after: Int) -> List<Text> {
  backlog(connection, "SUB firman * * 20", after).map(found => found.ad.id)
}

// The whole backlog of a kind's cheapest fifth.
pub fn kept_in_kind(connection: Str, kind: Str) -> List<Match> {
  backlog(connection, "SUBKIND {kind} * * 20")
}

pub fn peer_ids(found: Match) -> List<Text> { found.group.map(peer => peer.ad.id) }

// ## Time

pub const year = day * 365

// Only a row that's really gone stays gone when the clock is put back.
pub fn visit_the_future(by: Duration) {
  move_clock(by)
  wait(1m)
  move_clock(-by)
}
