// These tests run the real main on a simulated network, disk and clock.
import server/scenarios { checkpoint, power_loss, send_sigterm, set_disk_fault, start, write_bytes }

with scenarios

const token = "0123456789abcdef0123456789abcdef"

fn with_broker(scenario: fn()) {
  scenarios.run(
    main,
    settings: ["--listen", "127.0.0.1:8090", "FEED_TOKENS=site:{token}"],
    scenario,
  )
}

// Sends a line on the named connection, which stays open, and returns whatever comes back.
fn send(connection: Str, line: Str) -> Text {
  write_bytes(connection, "{line}\n", 10s).bytes().utf8_lossy().trim_end()
}

// Sends a line that should end the connection, and returns the broker's last words.
fn send_last(connection: Str, line: Str) -> Text {
  reply = write_bytes(connection, "{line}\n", 10s)
  expect reply.is_closed()
  reply.bytes().utf8_lossy().trim_end()
}

fn sign_in(connection: Str) { expect send(connection, "FEED {token}") == "OK" }

// ## The feed

test "only a connection that has sent the token can post" {
  with_broker(() => {
    sign_in("feed")
    expect send_last("stranger", "AD a bola firman used lagos 100") == "ERR denied"
    expect send_last("guesser", "FEED site\nAD a bola firman used lagos 100") == "ERR denied"
    expect send("feed", "AD a bola firman used lagos 100") == "OK unranked"
  })
}

test "a confirmed ad survives a power failure" {
  with_broker(() => {
    sign_in("before")
    expect send("before", "AD a bola firman used lagos 100") == "OK unranked"
    power_loss()
    start([])
    sign_in("after")
    expect send("after", "AD a bola firman used lagos 100") == "OK repeat"
    expect send("after", "AD a bola firman used lagos 90") == "OK unranked"
  })
}

test "an ad that can't be saved ends the connection, and can be sent again" {
  with_broker(() => {
    sign_in("first")
    set_disk_fault(:full)
    expect send_last("first", "AD a bola firman used lagos 100") == "ERR down"
    set_disk_fault(:ok)
    sign_in("second")
    expect send("second", "AD a bola firman used lagos 100") == "OK unranked"
  })
}

// ## Connections

test "a bad argument leaves the connection open, but a line that's no command closes it" {
  with_broker(() => {
    sign_in("first")
    sign_in("second")
    expect send("first", "AD a bola firman used lagos free") == "ERR price"
    expect send_last("first", "HELLO\nAD a bola firman used lagos 100") == "ERR unknown"
    expect send("second", "AD a bola firman used lagos 100") == "OK unranked"
    expect send_last("second", "x".repeat(2_000)) == "ERR too_long"
  })
}

test "a shutdown doesn't wait for an idle client" {
  with_broker(() => {
    sign_in("feed")
    since = checkpoint()
    send_sigterm()
    expect since.exit_codes() == [0]
    expect checkpoint().at - since.at < 1000
  })
}
