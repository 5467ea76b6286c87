// What a buyer wants, and how far they've read. A subscription reads the market's saved bargains at
// its own pace, so a slow buyer needs no outbox, and one who reconnects can carry on.
import ./ads { Condition, Listing, Name }
import ./market { Bargain, Market, Number, Topic }
import ./rejection { Rejection }
import ./verdicts { Percent, Verdict }

// The condition and city choose which ads to send, and not what those are compared with. Without
// one, any will do.
pub data Wish { topic: Topic, condition: Condition?, city: Name?, percent: Percent }

// A kind isn't tested, since an ad stays in the one that numbered it, wherever its model goes.
fn Wish.is_met_by(self, verdict: Verdict) -> Bool {
  ad = verdict.group.ad
  if @topic is :model(model) and ad.model != model { return false }
  (@condition is none or @condition == ad.condition)
    and (@city is none or @city == ad.city)
    and verdict.is_in_cheapest(@percent)
}

// `position` is the number of the topic's last ad that has been dealt with.
pub type Subscription { pub readonly wish: Wish, pub readonly position: Number }

// Starts after the given ad, or else with the next one to arrive.
pub fn Subscription.new(market: Market, wish: Wish, after: Number?) -> Subscription {
  claim fails == (after is some(number) and number > market.last_number(wish.topic))
  claim if succeeds {
    result.wish == wish and result.position == (after else market.last_number(wish.topic))
  }

  last = market.last_number(wish.topic)
  position = after else last
  if position > last { fail Rejection.after }
  Subscription { wish, position }
}

pub fn Subscription.is_behind(self, market: Market) -> Bool {
  claim result == (@position < market.last_number(@wish.topic))

  // One that has caught up has no bargain left to look at.
  claim if market.is_valid() and not result {
    every number: Number {
      number <= @position or market.bargain_at(@wish.topic, number) is none
    }
  }

  @position < market.last_number(@wish.topic)
}

spec fn suits(wish: Wish, verdict: Verdict) -> Bool {
  ad = verdict.group.ad
  if wish.condition is some(condition) and ad.condition != condition { return false }
  if wish.city is some(city) and ad.city != city { return false }
  if wish.topic is :model(model) and ad.model != model { return false }
  100 * verdict.rank <= wish.percent * (verdict.group.peers.size + 1)
}

spec fn is_owed(wish: Wish, verdict: Verdict, now: Moment) -> Bool {
  suits(wish, verdict) and -24h <= now - verdict.group.now < 24h
}

// Moves on by one of the topic's bargains, and returns it if it's to be sent.
pub fn Subscription.advance(edit self, market: Market, now: Moment) -> Bargain? {
  // A bargain is never returned twice, since each is past the position and then becomes it.
  claim @wish == old @wish and @position >= old @position
  claim if result is some(bargain) {
    old @position < bargain.number and bargain.number == @position
  }

  // It's a kept bargain, under a day old and at most a day ahead, that the buyer asked for.
  claim if result is some(bargain) {
    market.bargain_at(@wish.topic, bargain.number) == bargain.verdict
      and is_owed(@wish, bargain.verdict, now)
  }

  // No such bargain is passed over.
  claim every number: Number {
    if old @position < number <= @position
        and market.bargain_at(@wish.topic, number) is some(verdict)
        and is_owed(@wish, verdict, now) {
      result is some(bargain) and bargain.number == number
    }
  }

  // It catches up, and never gets ahead of an ad that's still to come.
  spec last = market.last_number((old @wish).topic)
  claim if old @position < last { @position > old @position }
  claim if market.is_valid() and old @position <= last { @position <= last }

  if not @is_behind(market) { return none }
  bargain = market.next_bargain(@wish.topic, @position) else {
    @position = market.last_number(@wish.topic)
    return none
  }

  @position = bargain.number
  if bargain.is_fresh(now) and @wish.is_met_by(bargain.verdict) { bargain } else { none }
}

// Nothing calls this. It proves that the claims on posting and on reading fit together: whatever
// the market holds, a buyer who has just subscribed gets the next ad exactly if it suits them.
pub fn gets_next_ad(edit market: Market, wish: Wish, listing: Listing) -> ProofOnly<Bool> {
  proved require market.is_valid()
  claim if succeeds { result }

  var subscription = Subscription(market, wish, none)
  spec belongs = market.would_join(listing.ad, wish.topic)
  outcome = market.post(listing)
  sent = subscription.advance(market, listing.posted)
  proof_only(
    if belongs and outcome is :ranked(verdict) and suits(wish, verdict) {
      sent is some(bargain) and bargain.verdict == verdict
    } else {
      sent is none
    }
  )
}
