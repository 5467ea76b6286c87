// What a buyer wants, and how far they've read. A subscription reads the market's saved bargains at
// its own pace, so a slow buyer needs no outbox, and one who reconnects can carry on.
import ./ads { Condition, Name }
import ./market { Bargain, Market, Number }
import ./rejection { Rejection }
import ./verdicts { Percent, Verdict }

// The condition and city choose which ads to send, and not what those are compared with. Without
// one, any will do.
pub data Wish { model: Name, condition: Condition?, city: Name?, percent: Percent }

fn Wish.is_met_by(self, verdict: Verdict) -> Bool {
  ad = verdict.group.ad
  ad.model == @model
    and (@condition is none or @condition == ad.condition)
    and (@city is none or @city == ad.city)
    and verdict.is_in_cheapest(@percent)
}

// `position` is the number of the model's last ad that has been dealt with.
pub type Subscription { pub readonly wish: Wish, pub readonly position: Number }

// Starts after the given ad, or else with the next one to arrive.
pub fn Subscription.new(market: Market, wish: Wish, after: Number?) -> Subscription {
  last = market.last_number(wish.model)
  position = after else last
  if position > last { fail Rejection.after }
  Subscription { wish, position }
}

pub fn Subscription.is_behind(self, market: Market) -> Bool {
  @position < market.last_number(@wish.model)
}

spec fn suits(wish: Wish, verdict: Verdict) -> Bool {
  ad = verdict.group.ad
  if wish.condition is some(condition) and ad.condition != condition { return false }
  if wish.city is some(city) and ad.city != city { return false }
  ad.model == wish.model and 100 * verdict.rank <= wish.percent * (verdict.group.peers.size + 1)
}

// Moves on by one of the model's bargains, and returns it if it's to be sent.
pub fn Subscription.advance(edit self, market: Market, now: Moment) -> Bargain? {
  // A bargain is never returned twice, since each is past the position and then becomes it.
  claim @wish == old @wish and @position >= old @position
  claim if result is some(bargain) {
    old @position < bargain.number and bargain.number == @position
  }

  // It's what the buyer asked for, and one that they asked for isn't passed over while it's fresh.
  claim if result is some(bargain) { suits(@wish, bargain.verdict) }
  claim if old @is_behind(market)
      and market.next_bargain(@wish.model, old @position) is some(next) {
    if next.is_fresh(now) and suits(@wish, next.verdict) { result == next }
  }

  if not @is_behind(market) { return none }
  bargain = market.next_bargain(@wish.model, @position) else {
    @position = market.last_number(@wish.model)
    return none
  }

  @position = bargain.number
  if bargain.is_fresh(now) and @wish.is_met_by(bargain.verdict) { bargain } else { none }
}
