// These tests run the real main on a simulated network, disk and clock.
import server/scenarios { checkpoint, power_loss, send_sigterm, set_disk_fault, start, write_bytes }

with scenarios

const token = "0123456789abcdef0123456789abcdef"

fn with_broker(scenario: fn()) {
  scenarios.run(
    main,
    settings: ["--listen", "127.0.0.1:8090", "FEED_TOKENS=site:{token}"],
    scenario,
  )
}

// Sends a line on the named connection, which stays open, and returns whatever comes back.
fn send(connection: Str, line: Str) -> Text {
  write_bytes(connection, "{line}\n", 10s).bytes().utf8_lossy().trim_end()
}

// Sends a line that should end the connection, and returns the broker's last words.
fn send_last(connection: Str, line: Str) -> Text {
  reply = write_bytes(connection, "{line}\n", 10s)
  expect reply.is_closed()
  reply.bytes().utf8_lossy().trim_end()
}

fn sign_in(connection: Str) { expect send(connection, "FEED {token}") == "OK" }

// Signs in as "feed", and has nine sellers in Lagos ask 110, 120 and so on for a used generator.
fn open_market() {
  sign_in("feed")
  for i in 1..=9 {
    expect send("feed", "AD a{i} s{i} firman used lagos {100 + 10 * i}") == "OK unranked"
  }
}

// ## The feed

test "the feed is told each ad's rank" {
  with_broker(() => {
    open_market()
    expect send("feed", "AD b bola firman used Lagos 125") == "OK rank 3 of 10 city"
    expect send("feed", "AD c chidi firman used kano 60") == "OK rank 1 of 11 country caution"
    expect send("feed", "AD d dayo firman new lagos 300") == "OK rank 12 of 12 same_or_worse"
  })
}

test "only a connection that has sent the token can post" {
  with_broker(() => {
    sign_in("feed")
    expect send_last("stranger", "AD a bola firman used lagos 100") == "ERR denied"
    expect send_last("guesser", "FEED site\nAD a bola firman used lagos 100") == "ERR denied"
    expect send("feed", "AD a bola firman used lagos 100") == "OK unranked"
  })
}

test "a removed ad stops counting, and only the feed can remove one" {
  with_broker(() => {
    open_market()
    expect send_last("stranger", "REMOVE a2") == "ERR denied"
    for id in ["a1", "a1", "never-seen"] { expect send("feed", "REMOVE {id}") == "OK" }
    expect send("feed", "AD b bola firman used lagos 125") == "OK unranked"
    expect send("feed", "AD c chidi firman used lagos 126") == "OK rank 3 of 10 city"
  })
}

test "a confirmed ad survives a power failure" {
  with_broker(() => {
    sign_in("before")
    expect send("before", "AD a bola firman used lagos 100") == "OK unranked"
    power_loss()
    start([])
    sign_in("after")
    expect send("after", "AD a bola firman used lagos 100") == "OK repeat"
    expect send("after", "AD a bola firman used lagos 90") == "OK unranked"
  })
}

test "an ad that can't be saved ends the connection, and can be sent again" {
  with_broker(() => {
    sign_in("first")
    set_disk_fault(:full)
    expect send_last("first", "AD a bola firman used lagos 100") == "ERR down"
    set_disk_fault(:ok)
    sign_in("second")
    expect send("second", "AD a bola firman used lagos 100") == "OK unranked"
  })
}

// ## Connections

test "a bad argument leaves the connection open, but a line that's no command closes it" {
  with_broker(() => {
    sign_in("first")
    sign_in("second")
    expect send("first", "AD a bola firman used lagos free") == "ERR price"
    expect send_last("first", "HELLO\nAD a bola firman used lagos 100") == "ERR unknown"
    expect send("second", "AD a bola firman used lagos 100") == "OK unranked"
    expect send_last("second", "x".repeat(2_000)) == "ERR too_long"
  })
}

test "a shutdown doesn't wait for an idle client" {
  with_broker(() => {
    sign_in("feed")
    since = checkpoint()
    send_sigterm()
    expect since.exit_codes() == [0]
    expect checkpoint().at - since.at < 1000
  })
}
