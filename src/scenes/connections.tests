// A connection's limits, and how it ends.
import net
import tasks
import server/scenarios { checkpoint, send_sigterm, wait, write_bytes }
import ./helpers {
  feed_secret, matches_after, put_in_kind, send, send_all, send_last, sign_in, with_broker,
}

with scenarios

// ## Connections

test "a line may have 1,024 bytes" {
  with_broker(() => {
    expect send("buyer", "SUB firman * * 20".pad_end(1_024)) == "OK 1 0"
    expect send_last("buyer", "SUB firman * * 20".pad_end(1_025)) == "ERR too_long"
  })
}

test "a client with no subscription may be silent for 5 minutes" {
  with_broker(() => {
    expect send("visitor", "UNSUB 1") == "ERR subscription"
    wait(290s)
    expect not write_bytes("visitor", "", 1s).is_closed()
    wait(15s)
    expect write_bytes("visitor", "", 1s).is_closed()
  })
}

test "a bad argument leaves the connection open, but a line that's no command closes it" {
  with_broker(() => {
    sign_in("first")
    sign_in("second")
    expect send("first", "AD a bola firman used lagos free") == "ERR price"
    expect send_last("first", "HELLO\nAD a bola firman used lagos 100") == "ERR unknown"
    expect send("second", "AD a bola firman used lagos 100") == "OK unranked"
    expect send_last("second", "x".repeat(2_000)) == "ERR too_long"
  })
}

test "an address that has guessed 30 tokens is told to try later, but the site still gets in" {
  with_broker(() => {
    // A scene's clients are local, and only public addresses are throttled. The broker asks for a
    // client's address several times, so this leaves answers to spare.
    for _ in 0..200 {
      Net.peer_key.answer_next(net.PeerKey { network: 7, subnet: 7, is_public: true })
    }

    replies = tasks.map_index(32, i => send_last("guesser-{i}", "FEED guess{i}\nREMOVE a"))
    expect replies.count(reply => reply == "ERR denied") == 30
    expect replies.count(reply => reply == "ERR busy") == 2
    sign_in("feed")

    wait(2s)
    expect send_last("patient", "FEED guess") == "ERR denied"
  })
}

test "a shutdown doesn't wait for an idle client" {
  with_broker(() => {
    sign_in("feed")
    expect send("buyer", "SUB firman * * 20") == "OK 1 0"
    since = checkpoint()
    send_sigterm()
    expect since.exit_codes() == [0]
    expect checkpoint().at - since.at < 1000
  })
}

// ## Closing the sending side

// Sends some text on a new connection, and closes its sending side.
fn send_and_close(text: Str) -> net.Conn {
  socket = net.connect("127.0.0.1", scenarios.port)
  expect Net.write(socket, text) is :sent
  Net.shutdown(socket)
  socket
}

// Returns the text up to the end of a connection, or none if it's reset or stays open.
fn read_to_end(socket: net.Conn) -> Text? {
  var bytes = List<u8>()
  loop {
    match tasks.limit_waits(10s, () => Net.read(socket, edit bytes, 64 << 10)) {
      :ok(_) => {}
      :closed => return bytes.utf8_lossy()
      else => return none
    }
  }
}

// Each of these ads undercuts the last.
fn post_falling_prices(model: Str, first: Int, count: Size) {
  ads = List.filled_by(count, i => {
    "AD {model}{first + i} {model}{first + i} {model} used lagos {900_000 - first - i}"
  })

  for batch in ads.chunks(100) { _ = send_all("feed", batch) }
}

test "a buyer who closes their sending side gets their whole backlog, and then the end" {
  set_time_limit(120s)
  with_broker(() => {
    sign_in("feed")
    post_falling_prices("k", 0, 2_009)
    text = read_to_end(send_and_close("SUB k * * 50 0\n")) else panic("expected a clean end")
    expect matches_after("OK 1 0", text).map(found => Int(found.number))
      == List.filled_by(2_000, i => 10 + i)

    expect read_to_end(send_and_close("SUB k * * 50\n")) == "OK 1 2009\n"
  })
}

test "a feed's last line is ignored if it has no end" {
  with_broker(() => {
    socket = send_and_close(
      "FEED {feed_secret}\nAD a bola m used lagos 200000\nAD b chidi m used lagos 15"
    )
    expect read_to_end(socket) == "OK\nOK unranked\n"
    expect send("buyer", "SUB m * * 20") == "OK 1 1"
  })
}

type Backlog = Int where 0 <= it <= 40
type Follows = model | other_model | kind | unstocked_model
data Ask { follows: Follows, is_picky: Bool, after: Backlog? }
type Asks = List<Ask> where it.size <= 4

fn Ask.line(self) -> Text {
  topic = match @follows {
    :model => "SUB a"
    :other_model => "SUB b"
    :kind => "SUBKIND k"
    :unstocked_model => "SUB c"
  }

  after = if @after is some(number) { " {number}" } else { "" }
  "{topic} * * {if @is_picky { 5 } else { 50 }}{after}\n"
}

// Subscriptions take turns, so only the order within each is compared.
fn by_subscription(text: Str) -> List<Str> {
  text.lines().sorted_by(line => if line.starts_with("MATCH ") { line.cut(',').0 } else { "" })
}

test "closing the sending side changes nothing that a buyer is sent" (
  extra: Backlog,
  drawn: Asks,
  has_partial_line: Bool,
  is_slow: Bool,
) {
  set_time_limit(120s)
  with_broker(() => {
    sign_in("feed")
    put_in_kind("k", [("a", 1), ("b", 1)])
    post_falling_prices("a", 0, 30 + extra)
    post_falling_prices("b", 100, 40 - extra)
    asks = drawn + [Ask { follows: :kind, is_picky: false, after: 0 }]
    requests = asks.map(ask => ask.line()).join("")
    staying = write_bytes("staying", requests, 10s).bytes().utf8_lossy()

    socket = send_and_close(requests + if has_partial_line { "UNSUB 1" } else { "" })
    if is_slow { wait(50s) }
    text = read_to_end(socket) else panic("expected a clean end")
    expect by_subscription(text) == by_subscription(staying)
  })
}

test "new ads don't keep open a connection whose sending side is closed" {
  with_broker(() => {
    sign_in("feed")
    post_falling_prices("k", 0, 100)
    socket = send_and_close("SUB k * * 50 0\n")
    wait(1s)
    post_falling_prices("k", 100, 100)
    text = read_to_end(socket) else panic("expected a clean end")
    numbers = matches_after("OK 1 0", text).map(found => Int(found.number))

    // The last turn may reach a few of the new ads.
    expect numbers == List.filled_by(numbers.size, i => 10 + i) and 91 <= numbers.size < 91 + 16
  })
}

test "a backlog that's cut short, by a minute of not reading or a shutdown, has no clean end" {
  with_broker(() => {
    sign_in("feed")
    post_falling_prices("k", 0, 100)
    socket = send_and_close("SUB k * * 50 0\n")
    wait(1s)
    if each(false, true) { send_sigterm() } else { wait(64s) }
    expect read_to_end(socket) is none
  })
}
