// Reads and removes the bargains that are kept for buyers.
part of market

// How long a bargain waits for a buyer who's behind or disconnected.
const bargain_lifetime: Duration = 24h

// An ad that's cheap enough for some subscription, as it was judged when it arrived. The number
// is that of the topic that it was found by.
pub data Bargain { number: Number, verdict: Frozen<Verdict> }

pub fn Bargain.is_fresh(self, now: Moment) -> Bool {
  -groups.max_ahead <= now - @verdict.group.now < bargain_lifetime
}

pub fn Market.next_bargain(self, topic: Topic, after: Number) -> Bargain? {
  claim if result is some(bargain) {
    bargain.number > after and @bargain_at(topic, bargain.number) == bargain.verdict
  }

  claim every number: Number {
    if number > after and @bargain_at(topic, number) is not none {
      result is some(bargain) and bargain.number <= number
    }
  }

  match topic {
    :model(model) => {
      (number, verdict) = try first_after(@bargains.all(), model, after)
      Bargain { number, verdict }
    }
    :kind(kind) => {
      (number, key) = try first_after(@kind_bargains.all(), kind, after)
      Bargain { number, verdict: @bargains.get(key) else panic("a kind's bargain is kept") }
    }
  }
}

fn first_after<V: Copy + Owned>(
  take rows: store.Iter<(Name, Number), V>,
  name: Name,
  after: Number,
) -> (Number, V)? {
  ((_, number), value) = try rows.under(name).after((name, after)).limit(1).to_list().first()
  (number, value)
}

fn Market.remove_bargain_of(edit self, entry: Entry) {
  @bargains.remove((entry.listing.ad.model, entry.number))
  if entry.in_kind is some(key) { @kind_bargains.remove(key) }
}
