import ./groups { Scope }
import ./samples { generator, monday, on_monday, small_kind }

fn market_of(posted: [Ad]) -> Market {
  var market = Market {}
  for ad in posted { _ = market.post(on_monday(ad)) }
  market
}

// Returns all that a scope gives, with no preference for the ad's city unless that's the scope.
fn peer_ids(market: Market, ad: Ad, scope: Scope, now: Moment = monday) -> List<Text> {
  var group = Group(ad, now)
  while group.scope != scope {
    if group.scope is not :city { market.gather(edit group) }
    expect group.widen()
  }

  market.gather(edit group)
  group.peers.map(peer => peer.ad.id)
}

// ## Groups

test "each scope reaches further, but never to a better condition or an unlike model" {
  market = market_of([
    generator("near", 100, :tokunbo),
    generator("far", 100, :tokunbo, "kano"),
    generator("worse", 100, :used, "kano"),
    generator("better", 100, :new),
    Ad { ..generator("other", 100, :tokunbo), model: "firman2" },
  ])
  ad = generator("bola", 90, :tokunbo)
  expect peer_ids(market, ad, :city) == ["near"]
  expect peer_ids(market, ad, :country) == ["far", "near"]
  expect peer_ids(market, ad, :same_or_worse) == ["far", "near", "worse"]

  new = generator("bola", 90, :new)
  expect peer_ids(market, new, :down_to_tokunbo) == ["better", "far", "near"]
  expect peer_ids(market, new, :same_or_worse) == ["better", "far", "near", "worse"]
}

test "a seller counts once, by their latest ad within the scope" {
  market = market_of([
    Ad { ..generator("dealer", 100), id: "z-first" },
    Ad { ..generator("dealer", 120), id: "m-second" },
    Ad { ..generator("dealer", 140, city: "kano"), id: "a-third" },
  ])
  expect peer_ids(market, generator("bola", 90), :city) == ["m-second"]
  expect peer_ids(market, generator("bola", 90), :country) == ["a-third"]
}

test "an ad isn't compared with itself or its seller's other ads" {
  scope = each(Scope.all)
  condition = if scope is :down_to_tokunbo { Condition.new } else { each(Condition.all) }
  ad = generator("bola", 90, condition)
  market = market_of([Ad { ..ad, price: 100 }, Ad { ..ad, id: "decoy", price: 900 }])
  expect peer_ids(market, ad, scope) == []
  expect peer_ids(market, Ad { ..ad, id: "decoy", seller: "chidi" }, scope) == ["bola"]
}

test "a price counts for 14 days" {
  market = market_of([generator("ade", 100)])
  expect peer_ids(market, generator("bola", 90), :city, monday + 24h * 14 - 1ms) == ["ade"]
  expect peer_ids(market, generator("bola", 90), :city, monday + 24h * 14) == []
}

test "a price counts if it's dated up to a day ahead" {
  market = market_of([generator("ade", 100)])
  expect peer_ids(market, generator("bola", 90), :city, monday - 24h) == ["ade"]
  expect peer_ids(market, generator("bola", 90), :city, monday - 24h - 1ms) == []
}

test "a busy market's group is its latest 29 sellers" {
  market = market_of(List.filled_by(40, i => generator("s{i}", 100)))
  expect peer_ids(market, generator("bola", 90), :city) == List.filled_by(29, i => "s{39 - i}")
}

test "a kind's peers follow the model's, in order of arrival whatever their dates" {
  var market = Market {}
  for i, model in ["firman", "honda", "tiger", "unlike", "tiger", "honda"] {
    _ = market.post(Listing { ad: Ad { ..generator("s{i}", 100), model }, posted: monday - 1m * i })
  }

  market.catalogue = small_kind([("firman", 1), ("honda", 1), ("tiger", 1)])
  expect peer_ids(market, generator("bola", 90), :kind) == ["s0", "s5", "s4", "s2", "s1"]
}

// ## A dealer's older ads

fn dealers(id: Str, condition: Condition = :used) -> Ad {
  Ad { ..generator("dealer", 100, condition, "kano"), id }
}

test "an older ad takes its own place in the order if the latest can't count" {
  var market = market_of([generator("ade", 100), dealers("first"), dealers("second")])
  _ = market.post(on_monday(generator("chidi", 100)))
  (posted, judged) = each((monday - 336h, "new"), (monday + 25h, "new"), (monday, "latest"))
  _ = market.post(Listing { ad: dealers("latest"), posted })

  market.catalogue = small_kind([("firman", 1), ("honda", 1)])
  ad = Ad { ..generator("bola", 90), id: judged, model: each("firman", "honda") }
  expect peer_ids(market, ad, :kind) == ["chidi", "second", "ade"]
}

test "as a dealer's ads are sold or moved, the latest that's left counts" {
  ids = ["a", "b", "c", "d"]
  var market = market_of(ids.map(id => dealers(id)) + [dealers("new", :new)])
  ad = generator("bola", 90)
  market.remove("c")
  expect peer_ids(market, ad, :country) == ["d"]
  _ = market.post(on_monday(dealers("d", :new)))
  expect peer_ids(market, ad, :country) == ["b"]
  market.remove("b")
  expect peer_ids(market, ad, :country) == ["a"]
  market.remove("a")
  expect peer_ids(market, ad, :country) == []
}

test "unmarked ads from before superseding count the same, and their seller's next marks them" {
  ids = ["a", "b", "c"]
  var market = market_of(ids.map(id => dealers(id)))
  for id in ids {
    expect market.entries.update(id, entry => { entry.is_superseded = false })
  }

  expect peer_ids(market, generator("bola", 90), :country) == ["c"]

  _ = market.post(on_monday(dealers("d")))
  expect ids.all(id => market.entries.get(id)?.is_superseded == true)
  market.remove("d")
  expect peer_ids(market, generator("bola", 90), :country) == ["c"]
}

// ## Judging

fn sellers(count: Size, price: ads.Naira, condition: Condition, city: Str) -> List<Ad> {
  List.filled_by(count, i => generator("{city}-{condition.name}-{i}", price, condition, city))
}

fn standing(market: Market, ad: Ad) -> (Scope, Int, Int)? {
  verdict = try market.judge(ad, monday)
  (verdict.group.scope, verdict.rank, verdict.out_of())
}

test "the comparison widens only as far as it has to" {
  ad = generator("bola", 150, :new)
  elsewhere = sellers(3, 200, :new, "kano") + sellers(4, 100, :used, "kano")
  with_neighbors = [9, 8, 6, 5, 2, 1].map(count => {
    standing(market_of(elsewhere + sellers(count, 140, :new, "lagos")), ad)
  })

  expect with_neighbors == [
    some((:city, 10, 10)),
    some((:country, 9, 12)),
    some((:country, 7, 10)),
    some((:same_or_worse, 10, 13)),
    some((:same_or_worse, 7, 10)),
    none,
  ]
}

test "used generators don't hide that a new one's price is implausible" {
  market = market_of(sellers(3, 400, :new, "kano") + sellers(40, 200, :used, "lagos"))
  for (price, needs_caution) in [(199, true), (200, false)] {
    verdict = market.judge(generator("bola", price, :new), monday) else panic("it's ranked")
    expect verdict.group.peers.count(peer => peer.ad.condition is :new) == 3
    expect verdict.needs_caution() == needs_caution
  }
}

test "even one seller in a worse condition can raise a caution" {
  (dear, cheap) = each((Condition.tokunbo, Condition.used), (Condition.used, Condition.tokunbo))
  market = market_of(sellers(1, 400, dear, "kano") + sellers(8, 200, cheap, "kano"))
  for (price, needs_caution) in [(199, true), (200, false)] {
    verdict = market.judge(generator("bola", price, :new), monday) else panic("it's ranked")
    expect verdict.needs_caution() == needs_caution
  }
}

test "a used generator isn't a bargain for costing less than new ones" {
  expect standing(market_of(sellers(20, 300, :new, "lagos")), generator("bola", 150)) is none
}

test "one dealer's many ads aren't a market" {
  market = market_of(List.filled_by(50, i => Ad { ..generator("dealer", 300), id: "a{i}" }))
  expect standing(market, generator("bola", 150)) is none
}

test "the same price stops being a bargain as the market falls" {
  ad = generator("bola", 150)
  earlier = sellers(29, 200, :used, "kano")
  expect standing(market_of(earlier), ad) == (:country, 1, 30)
  expect standing(market_of(earlier + sellers(29, 140, :used, "abuja")), ad) == (:country, 30, 30)
}

test "a token price doesn't make up the nine sellers that a verdict needs" {
  token = [generator("token", 1)]
  ad = generator("bola", 150)
  expect standing(market_of(sellers(8, 200, :used, "lagos") + token), ad) is none
  expect standing(market_of(sellers(9, 200, :used, "lagos") + token), ad) == (:city, 1, 10)
}

test "a city that token prices leave with too few widens, and their sellers stay out" {
  elsewhere = [generator("far", 200, city: "kano"), Ad { ..generator("token", 200), id: "older" }]
  later = Ad { ..generator("token", 200, city: "kano"), id: "later" }
  market = market_of(elsewhere + sellers(8, 200, :used, "lagos") + [generator("token", 1), later])
  verdict = market.judge(generator("bola", 150), monday) else panic("it's ranked")
  expect (verdict.group.scope, verdict.rank, verdict.out_of()) == (:country, 1, 10)
  expect verdict.group.peers.all(peer => peer.ad.seller != "token")
}

test "the country's group draws its own line, whether that's higher or lower than the city's" {
  city = sellers(5, 2_000, :used, "lagos") + List.filled_by(4, i => generator("low{i}", 100))
  for (price, out_of) in [(100, 30), (30_000, 21)] {
    market = market_of(city + sellers(20, price, :used, "kano"))
    expect standing(market, generator("bola", 90)) == (:country, 1, out_of)
  }
}

test "a token price brings in another model or a worse condition, as if it weren't there" {
  (wider, scope) = each(
    (sellers(20, 200, :new, "kano").map(ad => Ad { ..ad, model: "honda" }), Scope.kind),
    (sellers(20, 200, :tokunbo, "kano"), Scope.down_to_tokunbo),
    (sellers(20, 200, :used, "kano"), Scope.same_or_worse),
  )
  var market = market_of(wider + sellers(8, 200, :new, "lagos") + [generator("token", 1, :new)])
  market.catalogue = small_kind([("firman", 1), ("honda", 1)])
  expect standing(market, generator("bola", 150, :new)) == (scope, 1, 29)

  market.remove("token")
  expect standing(market, generator("bola", 150, :new)) == (scope, 1, 29)
}

// ## Posting

test "a repeat doesn't make a price newer, but one that has lapsed is a new ad" {
  ad = generator("ade", 100)
  var market = market_of([ad])
  expect market.post(Listing { ad, posted: monday + 24h * 13 }) is :repeat
  expect market.post(Listing { ad, posted: monday + 24h * 14 }) is :unranked
}

test "a seller at the quota can still edit an ad, and sell another model" {
  ad = generator("dealer", 100)
  var market = market_of(List.filled_by(200, i => Ad { ..ad, id: "a{i}" }))
  expect market.post(on_monday(ad)) fails :quota
  expect market.post(on_monday(Ad { ..ad, id: "a7", price: 90 })) is :unranked
  expect market.post(on_monday(Ad { ..ad, model: "honda" })) is :unranked
}

test "an ad can't be edited into a full quota, and stays as it was" {
  full = generator("dealer", 100)
  moved = each(Ad { ..full, model: "honda" }, Ad { ..full, seller: "bola" })
  var market = market_of(List.filled_by(200, i => Ad { ..full, id: "a{i}" }) + [moved])
  expect market.post(on_monday(full)) fails :quota
  expect market.post(on_monday(moved)) is :repeat

  market.remove("a7")
  expect market.post(on_monday(full)) is :unranked
}

test "lapsed ads take up no quota, even before the job has freed them" {
  ad = generator("dealer", 100)
  var market = market_of(List.filled_by(200, i => Ad { ..ad, id: "a{i}" }))
  later = monday + 24h * 14
  expect market.post(Listing { ad, posted: later - 1ms }) fails :quota
  for i in 0..200 {
    expect market.post(Listing { ad: Ad { ..ad, id: "b{i}" }, posted: later }) is :unranked
  }

  // A lapsed ad that's sent again is a new one, so it needs room too.
  expect market.post(Listing { ad: Ad { ..ad, id: "a7" }, posted: later }) fails :quota
}

test "an ad that's dated over a day ahead is no repeat, and takes up no quota" {
  ad = generator("dealer", 100)
  var market = market_of(List.filled_by(200, i => Ad { ..ad, id: "a{i}" }))
  known = Ad { ..ad, id: "a7" }
  expect market.post(Listing { ad: known, posted: monday - 24h }) is :repeat
  expect market.post(Listing { ad, posted: monday - 24h }) fails :quota
  expect market.post(Listing { ad, posted: monday - 24h - 1ms }) is :unranked
  expect market.post(Listing { ad: known, posted: monday - 24h - 1ms }) is :unranked
}

test "when a seller's latest ad is removed, their earlier one counts again" {
  var market = market_of([generator("ade", 100), Ad { ..generator("ade", 120), id: "later" }])
  market.remove("later")
  expect peer_ids(market, generator("bola", 90), :city) == ["ade"]
}

// ## Lapsing

test "ads from the future are removed in batches, with their bargains but not their numbers" {
  var market = market_of(sellers(9, 200, :used, "lagos"))
  for i, ad in sellers(600, 200, :used, "kano") {
    _ = market.post(Listing { ad: Ad { ..ad, price: 1_000 - i }, posted: monday + 1ms })
  }

  expect market.next_bargain(:model("firman"), 0) is not none
  expect not market.remove_future_ads(monday + 1ms - 24h)

  now = monday - 24h
  for left in [109, 9] {
    expect market.remove_future_ads(now)
    expect market.entries.size() == left
  }

  expect not market.remove_future_ads(now)
  expect market.next_bargain(:model("firman"), 0) is none
  expect market.last_number(:model("firman")) == 609
}
