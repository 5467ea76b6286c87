// Handles one connection. A write gets its reply only once it's on disk, and a buyer is sent only
// what's on disk.
import error
import net
import tasks
import server/auth_throttle
import server/config
import server/listener
import server/rules
import server/saved_state
import ./ads { Ad, Listing }
import ./market { database, Number }
import ./matches
import ./protocol { Request }
import ./rejection { Rejection }
import ./subscriptions { Subscription, Wish }

const max_line_size = 1_024
const max_subscriptions = 50  // For each connection.

// How many bargains a subscription looks at, before the connection's next one gets a turn.
const bargains_per_turn = 16

pub const options: listener.Options = listener.Options {
  idle_timeout: 5m,
  read_timeout: 30s,
  request_read_timeout: 30s,
  shutdown_timeout: 4s,
  files_per_connection: 0,
  // A stalled buyer can hold 160 KB, in subscriptions, unread requests and one match. The listener
  // shares half of the memory by this figure, but connections only have a quarter: the ads may take
  // half, and writes fail at three quarters.
  memory_per_connection: 384 << 10,
}

// What one connection has asked for so far.
type Session {
  is_feed: Bool = false,
  subscriptions: Map<Int, Subscription> = Map(),
  last_subscription_id: Int = 0,
}

// Whether all that has been sent so far has been flushed.
spec fn holds_nothing_back() -> Bool {
  after listener.Connection.send(_, _) returned _ { listener.Connection.flush returned _ }
}

pub fn handle_connection(edit connection: listener.Connection, feed_tokens: config.Tokens) {
  // A connection starts signed out, and changes nothing until it has sent a valid token.
  claim before saved_state.Database.change(_, _, _) {
    auth_throttle.verify_token_text returned :valid(_)
  }

  // No reply is held back while a later write is saved. A crash would lose it, and a feed that
  // resends several saved writes brings back prices and ads that it had replaced or removed.
  claim before saved_state.Database.change(_, _, _) { holds_nothing_back() }

  // At most one line waits for a client who isn't reading, as `memory_per_connection` assumes.
  claim before listener.Connection.send(_, _) { holds_nothing_back() }

  var session = Session {}
  loop {
    session.send_matches(edit connection)
    next = session.read_line_unless_behind(edit connection) catch :closed {
      return session.send_backlog(edit connection)
    }

    line = next else continue
    reply = session.respond(protocol.parse(line), connection.socket, feed_tokens) catch e {
      match e {
        // The client may be guessing tokens or speaking another protocol, so read no more from it.
        Rejection(reason) if reason is :unknown | :denied | :busy =>
          return send_line(edit connection, "ERR {reason.name}")
        Rejection(reason) => "ERR {reason.name}"

        // Closing keeps a feed's later writes from being saved ahead of this one's retry.
        error.Error(failure) => {
          Log.line("can't save a change: {failure}")
          return send_line(edit connection, "ERR down")
        }
      }
    }

    send_line(edit connection, reply)
  }
}

// By itself, `send` holds output back while more of the client's input is waiting.
fn send_line(edit connection: listener.Connection, line: Str) {
  connection.send("{line}\n")
  connection.flush()
}

pub fn send_goodbye(socket: net.Conn, reason: listener.EndReason) {
  match reason {
    :full => _ = Net.write(socket, "ERR busy\n")
    :too_long => _ = Net.write(socket, "ERR too_long\n")
    :draining | :idle | :stopped(_) | :closed | :aborted => {}
  }
}

// ## Matches

fn Session.send_matches(edit self, edit connection: listener.Connection) {
  // Each bargain that a subscription yields is written once, as a line, and nothing else is.
  claim before matches.encode(_, bargain) {
    last Subscription.advance returned some(found) and identical(found, bargain)
  }

  claim before listener.Connection.send(_, line) {
    last matches.encode returned json and line == "MATCH {json}\n".bytes
  }

  claim if succeeds {
    listener.Connection.send.calls.size
      == Subscription.advance.calls.count(call => call.result is some(some(_)))
  }

  // Each goes out before the next is made, even while the client's requests are waiting.
  claim before listener.Connection.send(_, _) { holds_nothing_back() }
  claim if succeeds { holds_nothing_back() }

  for id, edit subscription in @subscriptions {
    for _ in 0..bargains_per_turn {
      // Sending may wait, and an ad may be removed meanwhile, so each step reads the market anew.
      if not subscription.is_behind(database.state()) { break }
      bargain = subscription.advance(database.state(), Clock.now()) else continue
      send_line(edit connection, "MATCH {matches.encode(id, bargain)}")
    }
  }
}

// A client that has closed its sending side may still be reading. This ends each subscription once
// it has reached what's waiting now, since a busy market might never let it catch up.
fn Session.send_backlog(edit self, edit connection: listener.Connection) {
  claim before listener.Connection.send(_, _) { holds_nothing_back() }

  ends =
    Map.of_pairs(@subscriptions.map((id, it) => (id, database.state().last_number(it.wish.topic))))
  loop {
    @subscriptions.retain((id, it) => it.position < ends[id])
    if @subscriptions.is_empty() { return }
    @send_matches(edit connection)

    // Nothing waits while bargains are passed over. A reset shows that the list is unfinished.
    if not tasks.yield_now() { fail listener.EndReason.aborted }
  }
}

// Waits for the next request, but returns none as soon as a subscription has ads to look at.
fn Session.read_line_unless_behind(self, edit connection: listener.Connection) -> List<u8>? {
  // A feed or a subscriber may have nothing to say for days. TCP keepalive drops a dead one.
  may_be_silent = @is_feed or not @subscriptions.is_empty()
  connection.idle_timeout = if may_be_silent { forever } else { options.idle_timeout }
  connection.mark_idle()

  news = @watch_topics()
  connection.read_line_or(max_line_size, news.key, () => news.is_due())
}

// This is due once a subscription may be behind. Every connection that's woken costs the feed time.
fn Session.watch_topics(self) -> saved_state.Watch {
  database.watch(state => @subscriptions.any((_, it) => it.is_behind(state))) catch failure {
    Log.line("can't watch the market: {failure}")
    fail listener.EndReason.aborted
  }
}

// ## Requests

fn Session.respond(
  edit self,
  request: Request,
  socket: net.Conn,
  feed_tokens: config.Tokens,
) -> Text {
  // Only a feed that has signed in can change the market.
  claim if not old @is_feed { saved_state.Database.change never called }
  claim if @is_feed and not old @is_feed { auth_throttle.verify_token_text returned :valid(_) }

  match request {
    :sign_in(token) => {
      match auth_throttle.verify_token_text(socket, token, feed_tokens) {
        :valid(_) => @is_feed = true
        :invalid => fail Rejection.denied
        :try_later => fail Rejection.busy
      }

      "OK"
    }
    :post(ad) => {
      @check_is_feed()
      post(ad)
    }
    :remove(id) => {
      @check_is_feed()
      database.change(rules.no_caller(), (state, _) => state.remove(id))
      "OK"
    }
    :set_kind(model, membership) => {
      @check_is_feed()
      database.change(rules.no_caller(), (state, _) => state.catalogue.put(model, membership))
      "OK"
    }
    :clear_kind(model) => {
      @check_is_feed()
      database.change(rules.no_caller(), (state, _) => state.catalogue.remove(model))
      "OK"
    }
    :subscribe(wish, after) => @subscribe(wish, after)
    :unsubscribe(id) => {
      if @subscriptions.swap_remove(id) is none { fail Rejection.subscription }
      "OK"
    }
  }
}

fn Session.check_is_feed(self) {
  if not @is_feed { fail Rejection.denied }
}

fn Session.subscribe(edit self, wish: Wish, after: Number?) -> Text {
  if @subscriptions.size >= max_subscriptions { fail Rejection.quota }
  subscription = Subscription(database.state(), wish, after)
  @last_subscription_id += 1
  @subscriptions[@last_subscription_id] = subscription
  "OK {@last_subscription_id} {subscription.position}"
}

fn post(ad: Ad) -> Text {
  outcome =
    database.change(rules.no_caller(), (state, tx) => state.post(Listing { ad, posted: tx.now }))

  match outcome {
    :repeat => "OK repeat"
    :unranked => "OK unranked"
    :ranked(verdict) => {
      caution = if verdict.needs_caution() { " caution" } else { "" }
      "OK rank {verdict.rank} of {verdict.out_of()} {verdict.group.scope.label}{caution}"
    }
  }
}
