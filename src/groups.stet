// Which ads another may be compared with.
import server/store
import ./ads { Ad, Condition, Id, Listing, Naira, Name }
import ./kinds { Catalogue }

// Prices stop counting after this long.
pub const recent: Duration = 24h * 14

// An ad or a bargain has also lapsed if it's dated further ahead than this. The clock was wrong
// then or is now, so its age isn't known.
pub const max_ahead: Duration = 24h

// A busy market's group holds just its latest prices, so that it follows them as they move.
pub const max_peers = 29

// How far a comparison reaches, from the narrowest to the widest. Clients are told its label.
pub table Scope   | label: Str {
  city            | "city"           // The same model, condition and city.
  country         | "country"        // The same model and condition, in any city.
  kind            | "kind"           // Any model of the kind, in the same condition.
  down_to_tokunbo | "same_or_worse"  // Those, and for a new item, tokunbo ones.
  same_or_worse   | "same_or_worse"  // Any model of the kind, in the same condition or a worse one.
}

// This leaves out whether two models are of one kind, since a kept group outlasts the catalogue
// that it was made by. `Group.offer` tests that.
fn Scope.covers(self, ad: Ad, other: Ad) -> Bool {
  match self {
    :city => other.model == ad.model and other.condition == ad.condition and other.city == ad.city
    :country => other.model == ad.model and other.condition == ad.condition
    :kind => other.condition == ad.condition
    :down_to_tokunbo =>
      other.condition == ad.condition or (ad.condition is :new and other.condition is :tokunbo)
    :same_or_worse => other.condition.grade <= ad.condition.grade
  }
}

pub fn Scope.worst_condition(self, ad: Ad) -> Condition {
  match self {
    :down_to_tokunbo if ad.condition is :new => :tokunbo
    :city | :country | :kind | :down_to_tokunbo => ad.condition
    :same_or_worse => :used
  }
}

// Whether this scope may reach any ads of an alike model that the narrower ones didn't.
pub fn Scope.adds_from(self, ad: Ad, model: Name) -> Bool {
  match self {
    :city | :country => model == ad.model
    :kind => model != ad.model
    :down_to_tokunbo | :same_or_worse => ad.condition is not :used
  }
}

pub fn is_recent(listing: Listing, now: Moment) -> Bool {
  -max_ahead <= now - listing.posted < recent
}

// The seller's other ads are left out too, or a costly decoy could make this one look cheap.
pub fn is_peer(ad: Ad, scope: Scope, other: Ad) -> Bool {
  // An ad is never compared with itself, or with its own seller.
  claim if result { other.id != ad.id and other.seller != ad.seller }

  // The first two scopes stay within its model.
  claim if result and scope is :city | :country { other.model == ad.model }

  // However wide the scope is, nothing looks cheap beside an item in a better condition.
  claim if result and other.condition is :new { ad.condition is :new }
  claim if result and ad.condition is :used { other.condition is :used }

  other.id != ad.id and other.seller != ad.seller and scope.covers(ad, other)
}

// The listings that README.md says an ad is compared with. Claims use this and not `is_peer`, so
// that a slip in that can't excuse itself.
pub spec fn is_eligible(
  ad: Ad,
  scope: Scope,
  now: Moment,
  listing: Listing,
  catalogue: Catalogue,
) -> Bool {
  other = listing.ad
  if other.id == ad.id or other.seller == ad.seller { return false }
  if not catalogue.are_alike(ad.model, other.model) { return false }
  -24h <= now - listing.posted < 336h and match scope {
    :city => other.model == ad.model and other.condition == ad.condition and other.city == ad.city
    :country => other.model == ad.model and other.condition == ad.condition
    :kind => other.condition == ad.condition
    :down_to_tokunbo =>
      other.condition == ad.condition or (ad.condition is :new and other.condition is not :used)
    :same_or_worse =>
      other.condition == ad.condition or ad.condition is :new or other.condition is :used
  }
}

// A listing in a group. It has `counts_as` if its model isn't the judged ad's.
pub data Peer { ad: Ad, posted: Moment, counts_as: Naira? = none }

// What the rank, the median and the caution go by.
pub fn Peer.amount(self) -> Naira { @counts_as else @ad.price }

// Whether a peer counts as its own price in the ad's model, and otherwise as their worths say.
pub spec fn Peer.counts_fairly(self, ad: Ad, catalogue: Catalogue) -> Bool {
  if @ad.model == ad.model {
    @amount() == @ad.price
  } else {
    catalogue.is_price_as(ad.model, @ad, @amount())
  }
}

// The ads that one ad is compared with, which may be too few to judge it by.
pub type Group {
  pub readonly ad: Ad,
  pub readonly scope: Scope,
  pub readonly now: Moment,
  pub readonly peers: List<Peer> = [],
}
  claim @peers.size <= max_peers
  claim every peer in @peers {
    is_peer(@ad, @scope, peer.ad) and @now - peer.posted < 24h * 14
  }

  claim every peer in @peers { (peer.counts_as is none) == (peer.ad.model == @ad.model) }

  // Each seller counts at most once.
  // allow(slow-guard): A group has at most `max_peers` peers.
  claim every i in 0..@peers.size {
    every j in 0..i { @peers[i].ad.seller != @peers[j].ad.seller }
  }

pub Group is store.Row

pub fn Group.new(ad: Ad, now: Moment) -> Group { Group { ad, scope: :city, now } }

// Moves to the next scope, and returns false if there's none. The peers so far stay, since they're
// the closest, and would otherwise be crowded out by newer ones.
pub fn Group.widen(edit self) -> Bool {
  match @scope {
    :city => @scope = :country
    :country => @scope = :kind
    :kind if @ad.condition is :new => @scope = :down_to_tokunbo
    :kind | :down_to_tokunbo => @scope = :same_or_worse
    :same_or_worse => return false
  }

  true
}

pub fn Group.is_full(self) -> Bool { @peers.size >= max_peers }

// Whether this seller is neither the judged ad's own, nor counted yet.
pub fn Group.may_add(self, seller: Id) -> Bool {
  seller != @ad.seller and not @peers.any(peer => peer.ad.seller == seller)
}

// Whether offering this listing would be of no use, since it's ineligible or its seller is counted.
pub spec fn Group.accounts_for(self, listing: Listing, catalogue: Catalogue) -> Bool {
  not is_eligible(@ad, @scope, @now, listing, catalogue)
    or any peer in @peers { peer.ad.seller == listing.ad.seller }
}

// Adds a listing if it belongs. Offer the newest first, so that each seller's latest price counts.
pub fn Group.offer(edit self, other: Listing, catalogue: Catalogue) {
  claim @ad == old @ad and @scope == old @scope and @now == old @now
  claim if old @peers.size >= 29 or (old self).accounts_for(other, catalogue) {
    @peers == old @peers
  } else {
    @peers.last() is some(added)
      and @peers == old @peers + [added]
      and added.ad == other.ad
      and added.posted == other.posted
      and added.counts_fairly(@ad, catalogue)
  }

  if @is_full() or not is_recent(other, @now) or not is_peer(@ad, @scope, other.ad) { return }
  if not @may_add(other.ad.seller) { return }
  var peer = Peer { ad: other.ad, posted: other.posted }
  if other.ad.model != @ad.model {
    amount = catalogue.price_as(@ad.model, other.ad) else return
    peer.counts_as = amount
  }

  @peers.push(peer)
}

// At most half ask less than the median, and over half ask no more, which only one price can meet.
pub spec fn is_median(price: Int, peers: [Peer]) -> Bool {
  2 * peers.count(peer => peer.amount() < price) <= peers.size
    and 2 * peers.count(peer => peer.amount() <= price) > peers.size
}

// The middle amount, or the higher of the two middle ones.
pub fn Group.median(self) -> Naira {
  require not @peers.is_empty()
  claim is_median(result, @peers)

  prices = @peers.map(peer => peer.amount()).sorted()
  proof middle_is_median(@peers, prices)
  prices[prices.size / 2]
}

// Whether this is a gathered group with just its token prices left out, and the rest in order.
pub spec fn Group.omits_just_token_prices_of(self, gathered: Group) -> Bool {
  @ad == gathered.ad and @scope == gathered.scope and @now == gathered.now and any median: Int {
    is_median(median, gathered.peers)
      and @peers == gathered.peers.filter(peer => not is_token_price(peer.amount(), median))
  }
}

spec fn is_token_price(amount: Int, median: Int) -> Bool { 10 * amount < median }

// A token price, such as 1,000 for "call for price", is under a tenth of the gathered median. The
// group's type can't rule them out, since data from before token prices may have some.
pub fn Group.without_token_prices(self) -> Group {
  require not @peers.is_empty()
  claim result.omits_just_token_prices_of(self)

  // At least half stay, so a few huge prices can't make tokens of all the real ones.
  claim 2 * result.peers.size >= @peers.size

  // An ordinary market, where nobody asks over ten times another's amount, loses no one.
  claim if @peers.all(low => @peers.all(high => high.amount() <= 10 * low.amount())) {
    result.peers == @peers
  }

  median = @median()
  proof half_are_left(@peers, median)
  Group { ..self, peers: @peers.filter(peer => 10 * peer.amount() >= median) }
}

// ## Lemmas

proof fn middle_is_median(peers: [Peer], prices: [Naira]) {
  require peers.size > 0, prices.is_sorted()
  require is_permutation(prices, peers.map(peer => peer.amount()))
  claim is_median(prices[prices.size / 2], peers)

  at = prices.size / 2
  median = prices[at]
  prove prices[at..].count(price => price < median) == 0
  prove prices[..at + 1].count(price => price <= median) == at + 1
  count_join(prices[..at], prices[at..], price => price < median)
  count_join(prices[..at + 1], prices[at + 1..], price => price <= median)
  prove peers.count(peer => peer.amount() < median) == prices.count(price => price < median)
  prove peers.count(peer => peer.amount() <= median) == prices.count(price => price <= median)
}

proof fn half_are_left(peers: [Peer], median: Naira) {
  require is_median(median, peers)
  claim 2 * peers.filter(peer => 10 * peer.amount() >= median).size >= peers.size

  counts_overlap(peers, peer => peer.amount() >= median, peer => 10 * peer.amount() < median)
}
