// Compares the market with a plain list of ads, over long random histories. The model is written
// from SPEC.md and NOTES.md, and calls none of the broker's rules.
import random
import ./ads { Ad, Condition, Listing }
import ./market { Market }
import ./samples { monday }

type Model { oldest_first: List<Listing> = [] }

fn is_no_better(other: Condition, than: Condition) -> Bool {
  other == than or than is :new or other is :used
}

// Returns the scope's name and the group, or none if even the widest has too few sellers.
fn Model.group(self, ad: Ad, now: Moment) -> (Text, List<Listing>)? {
  var latest_by_seller = Map<Text, Listing>()
  for scope in ["city", "country", "same_or_worse"] {
    for listing in @oldest_first.reversed() {
      other = listing.ad
      if other.model != ad.model or other.id == ad.id or other.seller == ad.seller { continue }
      if listing.posted + 336h <= now or latest_by_seller.has(other.seller) { continue }
      if not is_no_better(other.condition, ad.condition) { continue }
      if scope != "same_or_worse" and other.condition != ad.condition { continue }
      if scope == "city" and other.city != ad.city { continue }
      latest_by_seller[other.seller] = listing
    }

    if latest_by_seller.size >= 9 {
      return (scope, copy latest_by_seller.values().first_items(29))
    }
  }

  none
}

fn Model.remove(edit self, id: Str) { @oldest_first.retain(listing => listing.ad.id != id) }

// Posts an ad to both, and returns a word for what happened.
fn post_to_both(edit market: Market, edit model: Model, ad: Ad, now: Moment) -> Text {
  listing = Listing { ad, posted: now }
  outcome = market.post(listing)
  if model.oldest_first.any(known => known.ad == ad and known.posted + 336h > now) {
    expect outcome is :repeat
    return "repeat"
  }

  model.remove(ad.id)
  model.oldest_first.push(listing)
  (scope, peers) = model.group(ad, now) else {
    expect outcome is :unranked
    return "unranked"
  }

  :ranked(verdict) = outcome else panic("the ad wasn't ranked")
  prices = peers.map(peer => Int(peer.ad.price)).sorted()
  median = prices[prices.size / 2]
  expect verdict.group.scope.name == scope
  expect verdict.group.peers == peers
  expect (prices + [ad.price]).sorted().find_last_where(price => price == ad.price)
    == verdict.rank - 1
  expect verdict.median() == median
  alike =
    peers.filter(peer => peer.ad.condition == ad.condition).map(peer => peer.ad.price).sorted()
  is_low_for_condition = alike.get(alike.size / 2) is some(middle) and 2 * ad.price < middle
  expect verdict.needs_caution == (2 * ad.price < median or is_low_for_condition)
  if peers.size == 29 { "full" } else { scope }
}

// Picks mostly the first of three, so that there are both busy markets and quiet ones.
fn skewed(edit rng: random.Rng) -> Int { [0, 0, 0, 0, 1, 1, 2][rng.below(7)] }

fn random_ad(edit rng: random.Rng) -> Ad {
  Ad {
    id: "a{rng.below(400)}",
    seller: "s{rng.below(60)}",
    model: ["firman", "firman2", "honda"][skewed(edit rng)],
    condition: Condition.all[skewed(edit rng)],
    city: ["lagos", "kano", "abuja"][skewed(edit rng)],
    price: 10 + 10 * rng.below(12),
  }
}

fn run_history(seed: u64, steps: Size) -> Set<Text> {
  var rng = random.new(seed), market = Market(), model = Model {}, now = monday
  var outcomes = Set<Text>()
  for _ in 0..steps {
    // Now and then the site is quiet for days, or the clock is set back.
    now += match rng.below(200) {
      0 => 120h
      1 => -48h
      2..=100 => 1h
      else => 0s
    }

    ad = if rng.below(10) == 0 and rng.choice(model.oldest_first) is some(known) {
      copy known.ad
    } else {
      random_ad(edit rng)
    }

    if rng.below(10) == 0 {
      market.remove(ad.id)
      model.remove(ad.id)
    } else {
      outcomes.add(post_to_both(edit market, edit model, ad, now))
    }
  }

  outcomes
}

test "the market agrees with a plain list, in histories that reach every outcome" {
  set_time_limit(120s)
  outcomes = run_history(u64(each(0..10)), 1_500)
  expect outcomes.keys().sorted()
    == ["city", "country", "full", "repeat", "same_or_worse", "unranked"]
}
