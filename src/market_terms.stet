// The terms that the market's claims are written in, and their lemmas. None of this is built.
part of market

// ## Judging

pub spec fn Market.lists(self, listing: Listing) -> Bool {
  @entries.row(listing.ad.id) is some(entry) and entry.listing == listing
}

// Whether nine different sellers have ads that this one may be compared with.
spec fn Market.has_nine_sellers(self, ad: Ad, scope: Scope, now: Moment) -> Bool {
  any rivals: List<Listing> { @are_nine_sellers(rivals, ad, scope, now) }
}

spec fn Market.are_nine_sellers(
  self,
  rivals: [Listing],
  ad: Ad,
  scope: Scope,
  now: Moment,
) -> Bool {
  rivals.size >= 9
    and rivals.all_distinct(rival => rival.ad.seller)
    and every rival in rivals { @lists(rival) and groups.is_eligible(ad, scope, now, rival) }
}

// Whether a group has every eligible seller in its scope, or as many as fit.
spec fn Market.is_gathered(self, group: Group) -> Bool {
  group.peers.size == 29 or every id: Id {
    if @entries.row(id) is some(entry) { group.accounts_for(entry.listing) }
  }
}

// An ad is ranked if any scope has nine sellers, and no scope is wider than it has to be.
spec fn Market.is_judged(self, ad: Ad, now: Moment, outcome: Verdict?) -> Bool {
  verdict = outcome else return not @has_nine_sellers(ad, :same_or_worse, now)
  verdict.group.ad == ad
    and verdict.group.now == now
    and @is_gathered(verdict.group)
    and @is_narrowest(ad, verdict.group.scope, now)
}

spec fn Market.is_narrowest(self, ad: Ad, scope: Scope, now: Moment) -> Bool {
  match scope {
    :city => true
    :country => not @has_nine_sellers(ad, :city, now)
    :same_or_worse =>
      not @has_nine_sellers(ad, :city, now) and not @has_nine_sellers(ad, :country, now)
  }
}

proof fn too_few_sellers(market: Market, group: Group) {
  require market.is_gathered(group), group.peers.size < 9
  claim not market.has_nine_sellers(group.ad, group.scope, group.now)

  prove every rivals: List<Listing> {
    not market.are_nine_sellers(rivals, group.ad, group.scope, group.now)
  } by {
    if market.are_nine_sellers(rivals, group.ad, group.scope, group.now) {
      pigeonhole(rivals, rival => rival.ad.seller, group.peers.map(peer => peer.ad.seller))
    }
  }
}
