// The terms that the market's claims are written in, and their lemmas. None of this is built.
part of market

// ## The saved state

pub spec fn Market.bargain_at(self, topic: Topic, number: Number) -> Frozen<Verdict>? {
  match topic {
    :model(model) => @bargains.row((model, number))
    :kind(kind) => @bargains.row(try @kind_bargains.row((kind, number)))
  }
}

// Each ad has a number of its own, and each bargain is for an ad that's still listed as it was
// judged. Each of a kind's bargains is for an ad that belongs to it, under that ad's number there.
// Each superseded ad has a latest one that supersedes it.
pub spec fn Market.is_valid(self) -> Bool {
  @has_numbered_ads()
    and @has_unique_numbers()
    and @has_no_stale_bargain()
    and @has_kind_numbers()
    and @has_kind_bargains()
    and @has_latest_ads()
}

spec fn Market.has_numbered_ads(self) -> Bool {
  every id: Id {
    if @entries.row(id) is some(entry) {
      entry.listing.ad.id == id
        and 1 <= entry.number <= @last_number(:model(entry.listing.ad.model))
    }
  }
}

spec fn Market.has_unique_numbers(self) -> Bool {
  every a: Id {
    every b: Id {
      if a != b and @entries.row(a) is some(one) and @entries.row(b) is some(other) {
        one.listing.ad.model != other.listing.ad.model or one.number != other.number
      }
    }
  }
}

spec fn Market.has_no_stale_bargain(self) -> Bool {
  every key: BargainKey {
    if @bargains.row(key) is some(verdict) {
      @entries.row(verdict.group.ad.id) is some(entry)
        and entry.listing.ad == verdict.group.ad
        and entry.listing.posted == verdict.group.now
        and key.0 == verdict.group.ad.model
        and key.1 == entry.number
    }
  }
}

spec fn Market.has_kind_numbers(self) -> Bool {
  every a: Id {
    if @entries.row(a) is some(one) and one.in_kind is some(key) {
      1 <= key.1 <= @last_number(:kind(key.0)) and every b: Id {
        if a != b and @entries.row(b) is some(other) { other.in_kind != key }
      }
    }
  }
}

spec fn Market.has_kind_bargains(self) -> Bool {
  every key: KindKey {
    if @kind_bargains.row(key) is some(place) {
      @bargains.row(place) is some(verdict)
        and @entries.row(verdict.group.ad.id) is some(entry)
        and entry.in_kind == key
    }
  }
}

// Whether an ad is listed, dated and numbered as it was, or is still not listed.
spec fn Market.keeps_ad(self, before: Market, id: Id) -> Bool {
  was = before.entries.row(id) else return @entries.row(id) is none
  @entries.row(id) is some(entry) and entry == Entry { ..was, is_superseded: entry.is_superseded }
}

pub proof fn new_market_is_valid() { claim Market {}.is_valid() }

// No number is given out again, and no bargain appears or changes under one that a subscription
// may have passed.
spec fn Market.follows(self, before: Market) -> Bool {
  (every topic: Topic { @last_number(topic) >= before.last_number(topic) })
    and (every key: BargainKey {
      if key.1 <= before.last_number(:model(key.0)) and @bargains.row(key) is some(verdict) {
        before.bargains.row(key) == verdict
      }
    })
    and every key: KindKey {
      if key.1 <= before.last_number(:kind(key.0)) and @kind_bargains.row(key) is some(place) {
        before.kind_bargains.row(key) == place
      }
    }
}

// Whether this is the bargain that was kept before, unless that was for the given ad.
spec fn Market.keeps_unless_for(
  self,
  before: Market,
  topic: Topic,
  number: Number,
  id: Id,
) -> Bool {
  if before.bargain_at(topic, number) is some(verdict) and verdict.group.ad.id == id {
    @bargain_at(topic, number) is none
  } else {
    @bargain_at(topic, number) == before.bargain_at(topic, number)
  }
}

// ## Judging

pub spec fn Market.lists(self, listing: Listing) -> Bool {
  @entries.row(listing.ad.id) is some(entry) and entry.listing == listing
}

// Whether this many different sellers have ads that this one may be compared with.
spec fn Market.has_sellers(self, count: Int, ad: Ad, scope: Scope, now: Moment) -> Bool {
  any rivals: List<Listing> { rivals.size >= count and @are_rivals(rivals, ad, scope, now) }
}

spec fn Market.are_rivals(self, rivals: [Listing], ad: Ad, scope: Scope, now: Moment) -> Bool {
  rivals.all_distinct(rival => rival.ad.seller) and every rival in rivals {
    @lists(rival) and groups.is_eligible(ad, scope, now, rival, @catalogue)
  }
}

// Whether a group has been filled from its scope, and has gained only listed, current ads at fair
// amounts.
spec fn Market.has_filled(self, before: Group, group: Group) -> Bool {
  group.ad == before.ad
    and group.now == before.now
    and group.scope == before.scope
    and (if @has_latest_ads() and @has_narrower_scopes(before) { @is_gathered(group) })
    and (if @lists_peers(before) { @lists_peers(group) })
    and (if has_current_prices(before) { has_current_prices(group) })
    and if has_fair_amounts(before, @catalogue) { has_fair_amounts(group, @catalogue) }
}

// Whether a group has every eligible seller in its scope, or as many as fit.
spec fn Market.is_gathered(self, group: Group) -> Bool {
  group.peers.size == 29 or every id: Id {
    if @entries.row(id) is some(entry) { group.accounts_for(entry.listing, @catalogue) }
  }
}

// Whether a group has every eligible seller, except in the models and condition that its scope
// adds.
spec fn Market.has_narrower_scopes(self, group: Group) -> Bool {
  every id: Id {
    if @entries.row(id) is some(entry) {
      (entry.listing.ad.condition == group.scope.worst_condition(group.ad)
          and group.scope.adds_from(group.ad, entry.listing.ad.model))
        or group.accounts_for(entry.listing, @catalogue)
    }
  }
}

// No peer is made up, or an ad that has been edited or removed.
spec fn Market.lists_peers(self, group: Group) -> Bool {
  not @has_numbered_ads()
    or every peer in group.peers { @lists(Listing { ad: peer.ad, posted: peer.posted }) }
}

// No price is 14 days old, or dated more than a day ahead. Group can't claim this itself, since it
// would refuse to read some data from before condition cautions.
spec fn has_current_prices(group: Group) -> Bool {
  every peer in group.peers {
    group.now - peer.posted < 336h and peer.posted - group.now <= 24h
  }
}

spec fn has_fair_amounts(group: Group, catalogue: Catalogue) -> Bool {
  every peer in group.peers { peer.counts_fairly(group.ad, catalogue) }
}

// An ad is ranked among what's left of its gathered group, in the narrowest scope that has nine
// sellers left. It's unranked only if none has.
spec fn Market.is_judged(self, ad: Ad, now: Moment, outcome: Verdict?) -> Bool {
  verdict = outcome
    else return @is_narrowest(ad, :same_or_worse, now) and @has_too_few(ad, :same_or_worse, now)

  @is_narrowest(ad, verdict.group.scope, now)
    and (every peer in verdict.group.peers { @needs_to_reach(ad, peer.ad, now) })
    and any gathered: Group {
      @is_group_for(ad, now, gathered) and verdict.group.omits_just_token_prices_of(gathered)
    }
}

// Whether this may be an ad's group as it's gathered, with any token prices still in it.
spec fn Market.is_group_for(self, ad: Ad, now: Moment, group: Group) -> Bool {
  group.ad == ad
    and group.now == now
    and group.peers.size >= 9
    and @is_gathered(group)
    and @lists_peers(group)
    and has_current_prices(group)
    and has_fair_amounts(group, @catalogue)
}

// Whatever they ask, this many sellers leave nine. A token price is under the median, so at least
// half of a group stay (`Group.without_token_prices`), and half of 17 rounds up to nine.
const always_enough_sellers = 17

// Whether a scope has fewer than nine sellers left once its token prices are out.
spec fn Market.has_too_few(self, ad: Ad, scope: Scope, now: Moment) -> Bool {
  not @has_sellers(always_enough_sellers, ad, scope, now)
    and (not @has_sellers(9, ad, scope, now) or any gathered: Group {
      gathered.scope == scope and @is_group_for(ad, now, gathered) and leaves_too_few(gathered)
    })
}

spec fn leaves_too_few(gathered: Group) -> Bool {
  any left: Group {
    left.omits_just_token_prices_of(gathered) and left.peers.size < 9
  }
}

// Another model or a worse condition only counts if the closer sellers are too few.
spec fn Market.needs_to_reach(self, ad: Ad, peer: Ad, now: Moment) -> Bool {
  (peer.model == ad.model or @has_too_few(ad, :country, now))
    and (peer.condition == ad.condition or @has_too_few(ad, :kind, now))
    and if ad.condition is :new and peer.condition is :used {
      @has_too_few(ad, :down_to_tokunbo, now)
    }
}

// Each narrower scope has too few sellers left.
spec fn Market.is_narrowest(self, ad: Ad, scope: Scope, now: Moment) -> Bool {
  leaves_city = @has_too_few(ad, :city, now)
  leaves_model = leaves_city and @has_too_few(ad, :country, now)
  leaves_condition = leaves_model and @has_too_few(ad, :kind, now)
  match scope {
    :city => true
    :country => leaves_city
    :kind => leaves_model
    :down_to_tokunbo => leaves_condition
    :same_or_worse =>
      leaves_condition and (ad.condition is not :new or @has_too_few(ad, :down_to_tokunbo, now))
  }
}

// A group that isn't full has every seller in its scope.
proof fn no_more_sellers(market: Market, group: Group, count: Int) {
  require market.is_gathered(group), group.peers.size < count <= 29
  claim not market.has_sellers(count, group.ad, group.scope, group.now)

  prove every rivals: List<Listing> {
    rivals.size < count or not market.are_rivals(rivals, group.ad, group.scope, group.now)
  } by {
    if market.are_rivals(rivals, group.ad, group.scope, group.now) {
      pigeonhole(rivals, rival => rival.ad.seller, group.peers.map(peer => peer.ad.seller))
    }
  }
}

// ## Posting

// Whether an ad that arrived now would belong to this topic.
pub spec fn Market.would_join(self, ad: Ad, topic: Topic) -> Bool {
  match topic {
    :model(model) => ad.model == model
    :kind(kind) => @catalogue.membership(ad.model)?.kind == kind
  }
}

// Whether each topic that the ad joined has given out one number, and no other has given any.
spec fn Market.has_numbered(self, before: Market, ad: Ad) -> Bool {
  every topic: Topic {
    @last_number(topic)
      == before.last_number(topic) + if before.would_join(ad, topic) { 1 } else { 0 }
  }
}

// Whether the seller has 200 other ads for this model, all under 14 days old and at most a day
// ahead.
spec fn Market.has_full_quota(self, listing: Listing) -> Bool {
  any ids: List<Id> {
    ids.size >= 200 and ids.all_distinct(id => id) and every id in ids { @takes_quota(id, listing) }
  }
}

spec fn Market.takes_quota(self, id: Id, listing: Listing) -> Bool {
  id != listing.ad.id
    and @entries.row(id) is some(entry)
    and entry.listing.ad.seller == listing.ad.seller
    and entry.listing.ad.model == listing.ad.model
    and -24h <= listing.posted - entry.listing.posted < 336h
}

// ## Lapsing

spec fn Market.is_from_the_future(self, id: Id, now: Moment) -> Bool {
  @entries.row(id) is some(entry) and entry.listing.posted - now > 24h
}
