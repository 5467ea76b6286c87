// Handles one connection. A write gets its reply only once it's on disk.
import error
import net
import server/auth_throttle
import server/config
import server/listener
import server/rules
import server/saved_state
import ./ads { Ad, Listing }
import ./market { database }
import ./protocol { Request }
import ./rejection { Rejection }

const max_line_size = 1_024

pub const options: listener.Options = listener.Options {
  idle_timeout: 5m,
  request_read_timeout: 30s,
  shutdown_timeout: 4s,
  files_per_connection: 0,
}

// What one connection has asked for so far.
type Session { is_feed: Bool = false }

pub fn handle_connection(edit connection: listener.Connection, feed_tokens: config.Tokens) {
  var session = Session {}
  loop {
    connection.mark_idle()
    line = connection.read_line(max_line_size)
    reply = session.respond(protocol.parse(line), connection.socket, feed_tokens) catch e {
      match e {
        // The client may be guessing tokens or speaking another protocol, so read no more from it.
        Rejection(reason) if reason is :unknown | :denied | :busy =>
          return connection.send("ERR {reason.name}\n")
        Rejection(reason) => "ERR {reason.name}"

        // Closing keeps a feed's later writes from being saved ahead of this one's retry.
        error.Error(failure) => {
          Log.line("can't save a change: {failure}")
          return connection.send("ERR down\n")
        }
      }
    }

    connection.send("{reply}\n")
  }
}

fn Session.respond(
  edit self,
  request: Request,
  socket: net.Conn,
  feed_tokens: config.Tokens,
) -> Text {
  // Only a feed that has signed in can change the market.
  claim if not old @is_feed { saved_state.Database.change never called }
  claim if @is_feed and not old @is_feed { auth_throttle.verify_token_text returned :valid(_) }

  match request {
    :sign_in(token) => {
      match auth_throttle.verify_token_text(socket, token, feed_tokens) {
        :valid(_) => @is_feed = true
        :invalid => fail Rejection.denied
        :try_later => fail Rejection.busy
      }

      "OK"
    }
    :post(ad) => {
      @check_is_feed()
      post(ad)
    }
    :remove(id) => {
      @check_is_feed()
      database.change(rules.no_caller(), (state, _) => state.remove(id))
      "OK"
    }
  }
}

fn Session.check_is_feed(self) {
  if not @is_feed { fail Rejection.denied }
}

fn post(ad: Ad) -> Text {
  outcome =
    database.change(rules.no_caller(), (state, tx) => state.post(Listing { ad, posted: tx.now }))

  match outcome {
    :repeat => "OK repeat"
    :unranked => "OK unranked"
    :ranked(verdict) => {
      caution = if verdict.needs_caution { " caution" } else { "" }
      "OK rank {verdict.rank} of {verdict.out_of()} {verdict.group.scope.name}{caution}"
    }
  }
}

pub fn send_goodbye(socket: net.Conn, reason: listener.EndReason) {
  match reason {
    :full => _ = Net.write(socket, "ERR busy\n")
    :too_long => _ = Net.write(socket, "ERR too_long\n")
    :draining | :idle | :stopped(_) | :closed | :aborted => {}
  }
}
