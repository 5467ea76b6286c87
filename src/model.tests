// Compares the market and its subscriptions with plain lists, over long random histories. The model
// is written from SPEC.md and NOTES.md, and calls none of the broker's rules.
import random
import ./ads { Ad, Condition, Listing }
import ./groups { Peer }
import ./kinds { Membership }
import ./market { Bargain, Market, Number, Topic }
import ./samples { monday }
import ./subscriptions { Subscription, Wish }

data Ranked { topic: Topic, number: Int, listing: Listing, rank: Int, out_of: Int }

type Model {
  oldest_first: List<Listing> = [],
  ranked: List<Ranked> = [],   // Every listed ad that was ranked, however dear, under each topic.
  arrivals: List<Topic> = [],  // The topics of each ad that has ever been taken.
  catalogue: Map<Text, Membership> = Map(),
}

fn Model.last_number(self, topic: Topic) -> Int { @arrivals.count(other => other == topic) }

fn has_lapsed(listing: Listing, lifetime: Duration, now: Moment) -> Bool {
  listing.posted + lifetime <= now or listing.posted > now + 24h
}

// Each step of widening, as its scope's name and the condition that it takes in.
fn steps_for(condition: Condition) -> List<(Text, Condition)> {
  worse: List<Condition> = match condition {
    :new => [:tokunbo, :used]
    :tokunbo => [:used]
    :used => []
  }

  [("city", condition), ("country", condition), ("kind", condition)]
    + worse.map(it => ("same_or_worse", it))
}

// Returns a listing as the ad's group would have it, or none if their models aren't alike.
fn Model.peer(self, ad: Ad, listing: Listing) -> Peer? {
  peer = Peer { ad: listing.ad, posted: listing.posted }
  if peer.ad.model == ad.model { return peer }
  judged = try @catalogue.get(ad.model)
  own = try @catalogue.get(peer.ad.model)
  if judged.kind != own.kind { return none }
  scaled = (peer.ad.price * judged.worth).floor_div(own.worth)
  Peer { ..peer, counts_as: max(1, min(scaled, 1_000_000_000_000)) }
}

fn sorted_amounts(peers: [Peer]) -> List<Int> {
  peers.map(peer => Int(peer.counts_as else peer.ad.price)).sorted()
}

// A scope that had at least nine sellers, and its peers that are left without token prices.
data Attempt { scope: Text, peers: List<Peer>, had_token_prices: Bool }

fn Attempt.has_enough(self) -> Bool { @peers.size >= 9 }

// Returns the attempts at an ad's group, up to the first that has enough sellers left.
fn Model.attempts(self, ad: Ad, now: Moment) -> List<Attempt> {
  var latest_by_seller = Map<Text, Peer>(), attempts = List<Attempt>()
  for (scope, condition) in steps_for(ad.condition) {
    for listing in @oldest_first.reversed() {
      other = listing.ad
      if other.id == ad.id or other.seller == ad.seller { continue }
      if has_lapsed(listing, 336h, now) or latest_by_seller.has(other.seller) { continue }
      if other.condition != condition { continue }
      if scope == "city" and other.city != ad.city { continue }
      if scope is "city" | "country" and other.model != ad.model { continue }
      latest_by_seller[other.seller] = @peer(ad, listing) else continue
    }

    if latest_by_seller.size >= 9 {
      gathered = copy latest_by_seller.values().first_items(29)
      median = sorted_amounts(gathered)[gathered.size / 2]
      left = gathered.filter(peer => (peer.counts_as else peer.ad.price) >= median.ceil_div(10))
      attempt = Attempt { scope, peers: left, had_token_prices: left.size < gathered.size }
      attempts.push(attempt)
      if attempt.has_enough() { break }
    }
  }

  attempts
}

fn Model.remove(edit self, id: Str) {
  @oldest_first.retain(listing => listing.ad.id != id)
  @ranked.retain(it => it.listing.ad.id != id)
}

fn Model.owed(self, wish: Wish, after: Int, now: Moment) -> List<Ranked> {
  @ranked.filter(it => {
    ad = it.listing.ad
    it.topic == wish.topic
      and (wish.condition else ad.condition) == ad.condition
      and (wish.city else ad.city) == ad.city
      and it.rank <= it.out_of * wish.percent / 100
      and it.number > after
      and not has_lapsed(it.listing, 24h, now)
  })
}

// ## Posting

// Words for what has happened in a history, so that a test can tell that it tried enough.
data Reached {
  outcomes: Set<Text> = Set(),
  token_outcomes: Set<Text> = Set(),  // What came of leaving out token prices, in each scope.
}

fn Reached.note_token_prices(edit self, attempts: [Attempt]) {
  for attempt in attempts {
    left = if attempt.has_enough() { "enough" } else { "too few" }
    if attempt.had_token_prices { @token_outcomes.add("{attempt.scope}, {left} left") }
  }
}

fn post_to_both(
  edit market: Market,
  edit model: Model,
  ad: Ad,
  now: Moment,
  edit reached: Reached,
) {
  listing = Listing { ad, posted: now }
  outcome = market.post(listing)
  if model.oldest_first.any(known => known.ad == ad and not has_lapsed(known, 336h, now)) {
    expect outcome is :repeat
    reached.outcomes.add("repeat")
    return
  }

  model.remove(ad.id)
  model.oldest_first.push(listing)
  var topics: List<Topic> = [:model(ad.model)]
  if model.catalogue.get(ad.model) is some(membership) { topics.push(:kind(membership.kind)) }
  model.arrivals.extend(topics)
  attempts = model.attempts(ad, now)
  reached.note_token_prices(attempts)
  Attempt { scope, peers, .. } = attempts.first_where(it => it.has_enough()) else {
    expect outcome is :unranked
    reached.outcomes.add("unranked")
    return
  }

  :ranked(verdict) = outcome else panic("the ad wasn't ranked")
  prices = sorted_amounts(peers)
  median = prices[prices.size / 2]
  expect verdict.group.scope.label == scope
  expect verdict.group.peers == peers
  place = (prices + [ad.price]).sorted().find_last_where(price => price == ad.price)
    else panic("the ad's price is in the list")
  expect verdict.rank == place + 1
  for topic in topics {
    number = model.last_number(topic)
    model.ranked.push(Ranked { topic, number, listing, rank: place + 1, out_of: peers.size + 1 })
  }

  expect verdict.median() == median
  is_low_for_a_condition = Condition.all.any(condition => {
    asked = sorted_amounts(peers.filter(peer => peer.ad.condition == condition))
    asked.get(asked.size / 2) is some(middle) and 2 * ad.price < middle
  })

  expect verdict.needs_caution() == (2 * ad.price < median or is_low_for_a_condition)
  reach = if peers.size == 29 { "full" } else { scope }
  is_mixed = peers.any(peer => peer.ad.model != ad.model)
  reached.outcomes.add(if is_mixed { "{reach}, mixed" } else { reach })
}

// ## Buyers

// `last_given` is the number that a buyer would resume from. `read_to` is the model's position.
type Buyer { subscription: Subscription, last_given: Int, read_to: Int }

fn subscribe(market: Market, model: Model, wish: Wish, after: Number?) -> Buyer {
  subscription = Subscription(market, wish, after)
  start = after else model.last_number(wish.topic)
  expect subscription.position == start
  Buyer { subscription, last_given: start, read_to: start }
}

// Reads up to `limit` matches from both, and returns them.
fn Buyer.read(edit self, market: Market, model: Model, now: Moment, limit: Size) -> List<Ranked> {
  wish = copy @subscription.wish
  var got = List<Ranked>()
  while got.size < limit and @subscription.is_behind(market) {
    Bargain { number, verdict } = @subscription.advance(market, now) else continue
    listing = Listing { ad: verdict.group.ad, posted: verdict.group.now }
    got.push(Ranked {
      topic: wish.topic,
      number,
      listing,
      rank: verdict.rank,
      out_of: verdict.out_of(),
    })

    @last_given = number
  }

  expect got == model.owed(wish, @read_to, now).first_items(limit)
  @read_to = if got.size == limit { @last_given } else { model.last_number(wish.topic) }
  got
}

// Has a buyer leave for a new one, reconnect or read a little, and returns words for what happened.
fn Buyer.take_turn(
  edit self,
  edit rng: random.Rng,
  market: Market,
  model: Model,
  now: Moment,
) -> List<Text> {
  match rng.below(12) {
    0 => self = subscribe(market, model, random_wish(edit rng, model), none)
    1 => self = subscribe(market, model, random_wish(edit rng, model), 0)
    2..=4 => {
      self = subscribe(market, model, @subscription.wish, @last_given)
      return @read(market, model, now, 1)
        .map(it => if it.topic is :kind(_) { "resumed a kind" } else { "resumed" })
    }
    else => {}
  }

  @read(market, model, now, 1 + rng.below(4))
    .map(it => if 2 * it.rank == it.out_of { "sent at 50%" } else { "sent" })
}

// ## Histories

// Picks mostly the first of three, so that there are both busy markets and quiet ones.
fn skewed(edit rng: random.Rng) -> Int { [0, 0, 0, 0, 1, 1, 2][rng.below(7)] }

fn random_ad(edit rng: random.Rng) -> Ad {
  Ad {
    id: "a{rng.below(400)}",
    seller: "s{rng.below(60)}",
    model: ["firman", "firman2", "honda"][skewed(edit rng)],
    condition: Condition.all[skewed(edit rng)],
    city: ["lagos", "kano", "abuja"][skewed(edit rng)],
    price: 10 + 10 * rng.below(12),
  }
}

fn random_wish(edit rng: random.Rng, model: Model) -> Wish {
  like = random_ad(edit rng)
  Wish {
    topic: if not model.catalogue.is_empty() and rng.below(2) == 0 {
      :kind(random_kind(edit rng))
    } else {
      :model(like.model)
    },
    condition: if rng.below(3) == 0 { like.condition } else { none },
    city: if rng.below(3) == 0 { like.city } else { none },
    percent: if rng.below(2) == 0 { 50 } else { 5 + rng.below(46) },
  }
}

// One kind has a model's name, and the other begins with it.
fn random_kind(edit rng: random.Rng) -> Text {
  ["firman", "firman", "firman-like"][skewed(edit rng)]
}

fn change_catalogue(edit rng: random.Rng, edit market: Market, edit model: Model) {
  name = ["firman", "firman2", "honda"][rng.below(3)]
  if rng.below(4) == 0 {
    market.catalogue.remove(name)
    model.catalogue.swap_remove(name)
  } else {
    membership = Membership { kind: random_kind(edit rng), worth: [1, 100, 130, 170][rng.below(4)] }
    market.catalogue.put(name, membership)
    model.catalogue[name] = membership
  }
}

// What a history's site sends, beyond ordinary ads and removals.
data Site { changes_kinds: Bool = false, sends_token_prices: Bool = false }

// Draws an ad to post or to remove.
fn Site.next_ad(self, edit rng: random.Rng, model: Model) -> Ad {
  var ad = if rng.below(10) == 0 and rng.choice(model.oldest_first) is some(known) {
    copy known.ad
  } else if @changes_kinds {
    // Most are used, so that even a whole kind is often short of better ones.
    Ad { ..random_ad(edit rng), condition: Condition.all[2 - skewed(edit rng)] }
  } else {
    random_ad(edit rng)
  }

  // Prices are otherwise 10 to 120, so these fall on both sides of a tenth of the median.
  if @sends_token_prices and rng.below(4) == 0 { ad.price = 1 + rng.below(8) }

  // Aim some edits and removals at the newest ads, which buyers may not have been sent yet.
  if rng.below(10) == 0 and rng.choice(model.oldest_first.last_items(5)) is some(newest) {
    ad.id = newest.ad.id
  }

  ad
}

const steps_per_history = 1_500

fn run_history(seed: u64, site: Site) -> Reached {
  var rng = random.new(seed), market = Market(), model = Model {}, now = monday
  var buyers = List.filled_by(6, _ => subscribe(market, model, random_wish(edit rng, model), none))
  var reached = Reached {}
  for _ in 0..steps_per_history {
    if site.changes_kinds and rng.below(10) == 0 {
      change_catalogue(edit rng, edit market, edit model)
    }

    // Now and then the site is quiet for days, or the clock is set back.
    now += match rng.below(200) {
      0 => 120h
      1 => -48h
      2..=100 => 1h
      else => 0s
    }

    // The job runs late, so some ads from the future are gone before their date, and some aren't.
    if rng.below(20) == 0 {
      while market.remove_future_ads(now) { reached.outcomes.add("removed from the future") }
      for listing in model.oldest_first.filter(it => it.posted > now + 24h) {
        model.remove(listing.ad.id)
      }
    }

    ad = site.next_ad(edit rng, model)
    if rng.below(10) == 0 {
      market.remove(ad.id)
      model.remove(ad.id)
    } else {
      post_to_both(edit market, edit model, ad, now, edit reached)
    }

    turn = rng.below(buyers.size)
    reached.outcomes.extend(buyers[turn].take_turn(edit rng, market, model, now))
  }

  reached
}

test "the market and its buyers agree with plain lists, in histories that reach every outcome" {
  set_time_limit(120s)
  outcomes = run_history(u64(each(0..10)), Site {}).outcomes
  expect outcomes.keys().sorted() == [
    "city",
    "country",
    "full",
    "removed from the future",
    "repeat",
    "resumed",
    "same_or_worse",
    "sent",
    "sent at 50%",
    "unranked",
  ]
}

test "they also agree while models join, leave and change kinds" {
  set_time_limit(120s)
  outcomes = run_history(u64(each(0..10)), Site { changes_kinds: true }).outcomes
  for outcome in [
    "city",
    "country",
    "full, mixed",
    "kind, mixed",
    "resumed a kind",
    "same_or_worse, mixed",
    "unranked",
  ] {
    expect outcomes.has(outcome)
  }
}

test "they also agree when a quarter of the ads ask next to nothing" {
  set_time_limit(120s)
  var outcomes = Set<Text>()
  for seed in 0..10 {
    site = Site { changes_kinds: seed % 2 == 0, sends_token_prices: true }
    outcomes.add_all(run_history(u64(seed), site).token_outcomes)
  }

  for scope in ["city", "country", "kind", "same_or_worse"] {
    expect outcomes.has("{scope}, enough left") and outcomes.has("{scope}, too few left")
  }
}
