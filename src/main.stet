// FEED_TOKENS=NAME:TOKEN broker --listen HOST:PORT [--data DIR]
//
// Ranks classified ads against the recent prices of their peers, and sends the bargains to buyers.
import cli
import net
import system
import tasks
import server/config
import server/jobs
import server/listener
import server/rules
import server/saved_state
import ./market { database }
import ./talk

// Only a connection's requests and the lapsing of old rows can change the market.
claim never uses saved_state.Database.change except [talk.handle_connection, remove_lapsed_rows]

data Options is cli.Cli {
  listen: net.Address,  // where the site's feed and buyers connect
  data: cli.File?,      // the folder that holds the recent ads (data by default)
}

fn remove_lapsed_rows() {
  _ = tasks.all(
    () => jobs.when_due(database, state => state.ad_lapses(), (state, _, id) => state.remove(id)),
    () => jobs.when_due(
      database,
      state => state.bargain_lapses(),
      (state, _, key) => state.drop_bargain(key),
    ),
    watch_for_future_ads,
  )
}

// Removes the ads that arrived while the clock was fast, before their date comes. This sleeps by
// the steady clock, since `jobs` would wait for a date that may now be a year away.
fn watch_for_future_ads() {
  loop {
    pause = remove_future_ads()
    if tasks.sleep(pause) is not :woke { return }
  }
}

// Removes a batch, and returns how long to wait before looking again.
fn remove_future_ads() -> Duration {
  if database.state().future_ads(Clock.now()).is_empty() { return 1s }
  has_removed = database.change(
    rules.no_caller(),
    (state, tx) => state.remove_future_ads(tx.now),
  ) catch failure {
    Log.line("can't remove the ads that are dated in the future: {failure}")
    return 1m
  }

  if has_removed { 0s } else { 1s }
}

fn serve(address: net.Address, feed_tokens: config.Tokens) {
  has_listened = listener.serve(
    address.host,
    address.port,
    talk.options,
    port => Console.line("listening on {address.line_with_port(port)}"),
    connection => talk.handle_connection(edit connection, feed_tokens),
    talk.send_goodbye,
    background: remove_lapsed_rows,
  )
  if not has_listened { tasks.quit(1) }
}

fn main() {
  system.private_file_modes()
  options = cli.read<Options>("broker")
  feed_tokens = config.tokens_from_env("FEED_TOKENS")
  folder: Path = options.data?.path() else "data"
  with saved_state.Store = database.open_in(folder, saved_state.Options {}) {
    database.upkeep().run(() => serve(options.listen, feed_tokens))
  }
}
