import system { FakeDisk, FakeEnv }
import ./kinds { Membership }
import ./market { Topic }
import ./samples { generator }

with Fs, Disk, FileInfo, FileControl = FakeDisk.new(), Env = FakeEnv.new()

// Models and kinds share these names.
type Label = ade | bola | chidi

type Change =
  | post(id: Label, model: Label, is_cheap: Bool)
  | remove(id: Label)
  | set_kind(model: Label, kind: Label)
  | clear_kind(model: Label)
  | drop_bargain(model: Label)
  | remove_all_as_future

type Changes = List<Change> where it.size <= 12

fn save(change: Change) {
  database.change(rules.no_caller(), (state, tx) => match change {
    :post(id, model, is_cheap) => {
      ad = Ad { ..generator(id.name, if is_cheap { 100 } else { 300 }), model: model.name }
      _ = state.post(Listing { ad, posted: tx.now })
    }
    :remove(id) => state.remove(id.name)
    :set_kind(model, kind) =>
      state.catalogue.put(model.name, Membership { kind: kind.name, worth: 1 })
    :clear_kind(model) => state.catalogue.remove(model.name)
    :drop_bargain(model) => state.drop_bargain((model.name, state.last_number(:model(model.name))))
    :remove_all_as_future => _ = state.remove_future_ads(tx.now - 48h)
  })
}

test "a change wakes just the buyers whose model or kind it gives a new ad" (changes: Changes) {
  with saved_state.Store = database.open_in("data") {
    for i in 0..9 { _ = post(Ad { ..generator("s{i}", 200), model: "ade" }) }
    topics = Label.all.flat_map(label => [Topic.model(label.name), Topic.kind(label.name)])
    for change in changes {
      var buyers = List<(Session, saved_state.Watch)>()
      for topic in topics {
        var session = Session {}
        _ = session.subscribe(Wish { topic, condition: none, city: none, percent: 50 }, none)
        news = session.watch_topics()
        buyers.push((session, news))
      }

      save(change)
      for (session, news) in buyers {
        expect news.is_due() == session.subscriptions.any((_, it) => it.is_behind(database.state()))
      }
    }
  }
}
