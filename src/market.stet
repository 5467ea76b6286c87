// The saved state: the recent ads, the bargains among them, and the site's catalogue. Nothing here
// waits or reads the clock.
part market_terms

import server/saved_state
import server/store
import ./ads { Ad, Condition, Id, Listing, Name }
import ./groups { Group, Scope }
import ./kinds { Catalogue }
import ./rejection { Rejection }
import ./verdicts { Verdict }

// A post steps over its seller's other ads, and a city's group over each peer's. This bounds both.
const max_ads_per_seller_and_model = 200

// How long a bargain waits for a buyer who's behind or disconnected.
const bargain_lifetime: Duration = 24h

// Posts wait for a change, so the job that removes ads from the future takes this many at a time.
const removals_per_change = 500

// What a buyer can subscribe to.
pub type Topic = model(Name) | kind(Name)

// A topic's ads are numbered from 1 as they arrive. That orders them even if the clock is set back.
pub type Number = Int where it >= 0

data Entry {
  listing: Listing,
  number: Number,
  // Orders the ads of all models. It's 0 if a broker without kinds saved this.
  arrival: Number = 0,
  // The kind that its model was in when it arrived, and its number there.
  in_kind: KindKey? = none,
  // Whether its seller has a later ad for this model and condition, which would count in its place.
  // An older broker's ads aren't marked until their seller posts another.
  is_superseded: Bool = false,
}

// A model's ads in one condition are indexed in piles, so that a group needn't step over dealers'
// older ones. One pile has every seller's latest, and a seller's id names a pile of their others.
const latest_pile = ""

fn Entry.pile(self) -> Text {
  if @is_superseded { @listing.ad.seller } else { latest_pile }
}

// The first two serve the scopes, and list a model's ads in order of arrival. The first Text is the
// name of a condition, and the second of a pile. Give an ad at most one key in each, or a proof
// can't tell which ads a walk reaches.
data EntryIndexes {
  city: store.Index<(Name, Text, Name, Number)>,
  country: store.Index<(Name, Text, Text, Number)>,
  seller: store.Index<(Name, Id)>,
  posted: store.Index<Moment>,
  lapses: store.Due,
}

EntryIndexes is store.Indexes<Id, Entry> {
  fn add_keys(edit self, _id: Id, entry: Entry) {
    ad = entry.listing.ad
    @city.add((ad.model, ad.condition.name, ad.city, entry.number))
    @country.add((ad.model, ad.condition.name, entry.pile(), entry.number))
    @seller.add((ad.model, ad.seller))
    @posted.add(entry.listing.posted)
    @lapses.add(entry.listing.posted + groups.recent)
  }
}

// A model and one of its numbers.
pub type BargainKey = (Name, Number)

// A kind and one of its numbers.
type KindKey = (Name, Number)

data BargainIndexes { lapses: store.Due }

BargainIndexes is store.Indexes<BargainKey, Frozen<Verdict>> {
  fn add_keys(edit self, _key: BargainKey, verdict: Frozen<Verdict>) {
    @lapses.add(verdict.group.now + bargain_lifetime)
  }
}

// Keep all that changes in tables. A change to any other field wakes every buyer's connection.
pub type Market {
  pub catalogue: Catalogue = Catalogue(),
  entries: store.Table<Id, Entry, store.InMemory, EntryIndexes> = store.Table(),
  bargains: store.Table<BargainKey, Frozen<Verdict>, store.InMemory, BargainIndexes> =
    store.Table(),

  // Where to find the bargain of each ad that has one and belongs to a kind.
  kind_bargains: store.Table<KindKey, BargainKey> = store.Table(),

  // These outlast their ads, so that a number that a buyer has seen is never given out again.
  last_numbers: store.Table<Name, Number> = store.Table(),
  last_kind_numbers: store.Table<Name, Number> = store.Table(),

  // Its one row, "arrival", is that of the latest ad. It carries on from an older broker's.
  counters: store.Table<Text, Number> = store.Table(),
  last_older_arrival: Number = 0,
}

pub Market is store.Tables { last_older_arrival as "last_arrival" }

pub Market is saved_state.Stored {
  // These are proved for every change, whether a request or a job makes it, and never run.
  fn rules(before: Market, after: Market, edit _tx: saved_state.Tx) {
    proved require if before.is_valid() { after.is_valid() }
    proved require after.follows(before)
  }
}

pub const database = saved_state.Database<Market>.new()

pub fn Market.new() -> Market { Market {} }

pub fn Market.last_number(self, topic: Topic) -> Number {
  match topic {
    :model(model) => @last_numbers.get(model) else 0
    :kind(kind) => @last_kind_numbers.get(kind) else 0
  }
}

// ## Judging

// Adds the latest ad from each of the sellers who have most recently posted in the group's scope.
// Past the country, it only looks at the models and the condition that the scope adds, since a
// group that has widened already has every seller in the narrower ones.
fn Market.gather(self, edit group: Group) {
  claim group.ad == old group.ad and group.now == old group.now and group.scope == old group.scope
  claim if @has_latest_ads() and @has_narrower_scopes(old group) { @is_gathered(group) }
  claim if @lists_peers(old group) { @lists_peers(group) }
  claim if has_current_prices(old group) { has_current_prices(group) }
  claim if has_fair_amounts(old group, @catalogue) { has_fair_amounts(group, @catalogue) }

  Ad { model, city, .. } = group.ad
  condition = group.scope.worst_condition(group.ad).name
  match group.scope {
    :city =>
      fill(edit group, @catalogue, @entries.all_by(it => it.city).under((model, condition, city)))
    :country | :kind | :down_to_tokunbo | :same_or_worse => @fill_from_piles(edit group)
  }
}

// The ads in one pile that are still to be offered, latest first.
type Walk {
  latest: Entry,
  earlier: store.Iter<Id, Entry, store.InMemory, store.ByIndex<(Name, Text, Text, Number)>>,
}

fn Market.walk(self, model: Name, condition: Condition, pile: Str) -> Walk? {
  from self
  claim if result is some(walk) { @is_walked_by(walk) }
  claim every id: Id {
    if @entries.row(id) is some(entry)
        and entry.listing.ad.model == model
        and entry.listing.ad.condition == condition
        and entry.pile() == pile {
      result is some(walk) and walk.has_left(id, entry)
    }
  }

  var earlier = @entries.all_by(it => it.country).under((model, condition.name, pile)).reversed()
  spec rows = earlier.rows_left()
  prove every id: Id {
    if @entries.row(id) is some(entry)
        and entry.listing.ad.model == model
        and entry.listing.ad.condition == condition
        and entry.pile() == pile {
      earlier.plan.rows.get(id) == entry and rows.has(id)
    }
  }

  latest = try earlier.next()?.value()
  Walk { latest, earlier }
}

// Merges a walk for each model in the scope. An index by kind would need no merge, but then a model
// couldn't change its kind without rewriting all of its ads.
fn Market.fill_from_piles(self, edit group: Group) {
  claim group.ad == old group.ad and group.now == old group.now and group.scope == old group.scope
  claim if @has_latest_ads() and @has_narrower_scopes(old group) { @is_gathered(group) }
  claim if @lists_peers(old group) { @lists_peers(group) }
  claim if has_current_prices(old group) { has_current_prices(group) }
  claim if has_fair_amounts(old group, @catalogue) { has_fair_amounts(group, @catalogue) }

  condition = group.scope.worst_condition(group.ad)
  models =
    @catalogue.models_like(group.ad.model).filter(model => group.scope.adds_from(group.ad, model))
  var walks = List<Walk>()
  for done, model in models {
    invariant every id: Id {
      if @entries.row(id) is some(entry)
          and models[..done].has(entry.listing.ad.model)
          and entry.listing.ad.condition == condition
          and not entry.is_superseded {
        any walk in walks { walk.has_left(id, entry) }
      }
    }

    walks.push(@walk(model, condition, latest_pile) else continue)
  }

  while not group.is_full() {
    invariant every walk in walks { @is_walked_by(walk) }
    invariant if @has_narrower_scopes(old group) {
      every id: Id {
        if @entries.row(id) is some(entry) and not entry.is_superseded {
          group.accounts_for(entry.listing, @catalogue)
            or any walk in walks { walk.has_left(id, entry) }
        }
      }
    }

    invariant if @has_narrower_scopes(old group) {
      every id: Id {
        every other: Id {
          if @entries.row(id) is some(entry)
              and @entries.row(other) is some(latest)
              and latest.stands_for(entry) {
            group.accounts_for(entry.listing, @catalogue)
              or (any walk in walks { walk.has_left(id, entry) })
              or any walk in walks { walk.has_left(other, latest) }
          }
        }
      }
    }

    at = walks.find_max_by(walk => (walk.latest.arrival, walk.latest.listing.posted)) else break
    entry = walks[at].latest
    group.offer(entry.listing, @catalogue)

    // A seller's latest ad may have lapsed, or be the one that's being edited.
    if not entry.is_superseded
        and group.may_add(entry.listing.ad.seller)
        and @walk(entry.listing.ad.model, condition, entry.listing.ad.seller) is some(older) {
      walks.push(older)
    }

    if walks[at].earlier.next()?.value() is some(next) {
      walks[at].latest = next
    } else {
      walks.swap_remove(at)
    }
  }
}

fn fill<K: store.SavedKey>(
  edit group: Group,
  catalogue: Catalogue,
  take oldest_first: store.Iter<Id, Entry, store.InMemory, store.ByIndex<K>>,
) {
  // The walk is a whole one, by an index, so it reaches each of `plan.rows`.
  proved require not oldest_first.has_started and not oldest_first.plan.is_limited
  proved require oldest_first.plan.entries is not none

  spec rows = (old oldest_first).plan.rows
  claim group.ad == old group.ad and group.now == old group.now and group.scope == old group.scope
  claim group.is_full() or every id: Id {
    if rows.get(id) is some(entry) { group.accounts_for(entry.listing, catalogue) }
  }

  claim if has_current_prices(old group) { has_current_prices(group) }
  claim if has_fair_amounts(old group, catalogue) { has_fair_amounts(group, catalogue) }
  claim every peer in old group.peers { group.peers.has(peer) }
  claim every peer in group.peers {
    (old group.peers).has(peer) or any id: Id {
      rows.get(id) is some(entry) and entry.listing == Listing { ad: peer.ad, posted: peer.posted }
    }
  }

  for row in oldest_first.reversed() {
    invariant every id: Id {
      if rows.get(id) is some(entry) {
        _rest.rows_left().has(id) or group.accounts_for(entry.listing, catalogue)
      }
    }

    group.offer(row.value().listing, catalogue)
    if group.is_full() { break }
  }
}

// Judges an ad in the narrowest scope that has enough sellers left, whether or not a wider one
// would flatter it.
fn Market.judge(self, ad: Ad, now: Moment) -> Verdict? {
  claim if @has_latest_ads() { @is_judged(ad, now, result) }

  var group = Group(ad, now)
  loop {
    // Each scope that has been left behind had too few.
    invariant if @has_latest_ads() {
      @is_narrowest(ad, group.scope, now) and @has_narrower_scopes(group)
    }

    @gather(edit group)
    proof if @has_latest_ads() {
      if group.peers.size < 9 { no_more_sellers(self, group, 9) }
      if group.peers.size < 17 { no_more_sellers(self, group, 17) }
    }

    if group.peers.size >= verdicts.min_peers {
      verdict = verdicts.judge(group.without_token_prices())
      if verdict is not none { return verdict }
    }

    // Any token prices go along, and the wider group draws its own line.
    if not group.widen() { return none }
  }
}

// ## Posting

pub type Outcome = repeat | unranked | ranked(Verdict)

// Only recent ads count. An edit takes up no more of the quota, unless it moves the ad to another
// seller or model.
fn Market.has_room_for(self, listing: Listing) -> Bool {
  claim result or @has_full_quota(listing)

  Listing { ad, posted: now } = listing
  ids = @entries.all_with_key(it => it.seller, (ad.model, ad.seller)).keys()
  counted =
    ids.filter(id => @entries.get(id) is some(entry) and groups.is_recent(entry.listing, now))
  prove every id in counted { id == ad.id or @takes_quota(id, listing) }
  counted.size < max_ads_per_seller_and_model or counted.has(ad.id)
}

// Judges and records an ad, in place of any with its id. Sending the same ad again changes nothing,
// so a feed can safely retry.
pub fn Market.post(edit self, listing: Listing) -> Outcome {
  spec was = old self
  spec is_repeat = was.entries.row(listing.ad.id) is some(known)
    and known.listing.ad == listing.ad
    and -24h <= listing.posted - known.listing.posted < 336h

  // Only a repeat or a full quota keeps an ad out, and neither changes anything.
  claim (succeeds and result is :repeat) == is_repeat
  claim if fails { was.has_full_quota(listing) }
  claim if fails or is_repeat { identical(self, was) }

  // Any other is judged against the ads that were there, and listed under the next number of its
  // model and of its kind.
  claim if succeeds and was.is_valid() {
    match result {
      :repeat => true
      :unranked => was.is_judged(listing.ad, listing.posted, none)
      :ranked(verdict) => was.is_judged(listing.ad, listing.posted, verdict)
    }
  }

  claim if succeeds and not is_repeat {
    @lists(listing) and every id: Id { id == listing.ad.id or @keeps_ad(was, id) }
  }

  claim if succeeds and not is_repeat { @has_numbered(was, listing.ad) }

  // It's kept as a bargain under those numbers exactly if it's in the cheaper half. An edit takes
  // away the ad's old bargain, and nobody else's.
  claim if succeeds and not is_repeat and was.is_valid() {
    every topic: Topic {
      if was.would_join(listing.ad, topic) {
        if result is :ranked(verdict) and 2 * verdict.rank <= verdict.group.peers.size + 1 {
          @bargain_at(topic, @last_number(topic)) is some(kept) and kept == verdict
        } else {
          @bargain_at(topic, @last_number(topic)) is none
        }
      }
    }
  }

  claim if succeeds and not is_repeat and was.is_valid() {
    every topic: Topic {
      every number: Number {
        (was.would_join(listing.ad, topic) and number == @last_number(topic))
          or @keeps_unless_for(was, topic, number, listing.ad.id)
      }
    }
  }

  claim if was.is_valid() { @is_valid() }
  claim @follows(was)

  Listing { ad, posted: now } = listing
  if @entries.get(ad.id) is some(known)
      and known.listing.ad == ad
      and groups.is_recent(known.listing, now) {
    return :repeat
  }

  if not @has_room_for(listing) { fail Rejection.quota }

  judged = @judge(ad, now)
  @remove(ad.id)
  entry = @add_entry(listing)
  verdict = take judged else return :unranked
  if verdict.is_in_cheapest(verdicts.max_percent) {
    @bargains.insert((ad.model, entry.number), Frozen.of(verdict))
    if entry.in_kind is some(key) { @kind_bargains.insert(key, (ad.model, entry.number)) }
  }

  :ranked(verdict)
}

// Lists an ad under the next number of its model, and of the kind that its model is now in.
fn Market.add_entry(edit self, listing: Listing) -> Entry {
  claim @entries.row(listing.ad.id) == result and result.listing == listing
  claim every id: Id { id == listing.ad.id or @keeps_ad(old self, id) }
  claim if (old self).has_latest_ads() { @has_latest_ads() }

  model = listing.ad.model
  arrival = (@counters.get("arrival") else @last_older_arrival) + 1
  @counters.put("arrival", arrival)
  var entry = Entry { listing, number: @last_number(:model(model)) + 1, arrival }
  @last_numbers.put(model, entry.number)
  if @catalogue.kind_of(model) is some(kind) {
    number = @last_number(:kind(kind)) + 1
    @last_kind_numbers.put(kind, number)
    entry.in_kind = (kind, number)
  }

  @supersede_others(listing.ad)
  @entries.insert(listing.ad.id, entry)
  entry
}

// Marks the seller's listed ads for this one's model and condition.
fn Market.supersede_others(edit self, ad: Ad) {
  claim every id: Id { @keeps_ad(old self, id) }
  claim every id: Id {
    if (old @entries).row(id) is some(was) and @entries.row(id) is some(entry) {
      entry.is_superseded == (was.is_superseded or is_same_stock(was.listing.ad, ad))
    }
  }

  var ids = List<Id>()
  for row in @entries.all_with_key(it => it.seller, (ad.model, ad.seller)) {
    invariant every id in ids {
      @entries.row(id) is some(entry) and is_same_stock(entry.listing.ad, ad)
    }

    invariant every id: Id {
      if @entries.row(id) is some(entry) and is_same_stock(entry.listing.ad, ad) {
        entry.is_superseded or ids.has(id) or _rest.rows_left().has(id)
      }
    }

    entry = row.value()
    if entry.listing.ad.condition == ad.condition and not entry.is_superseded {
      ids.push(row.key())
    }
  }

  for done, id in ids {
    invariant every other: Id {
      if (old @entries).row(other) is some(was) and @entries.row(other) is some(entry) {
        entry.is_superseded == (was.is_superseded or ids[..done].has(other))
      }
    }

    _ = @entries.update(id, entry => { entry.is_superseded = true })
  }
}

// Forgets an ad, if there is one with this id. Buyers who haven't been sent it yet won't be.
pub fn Market.remove(edit self, id: Id) {
  // The ad and its bargain are gone, and all others stay.
  claim @entries.row(id) is none
  claim every other: Id { other == id or @keeps_ad(old self, other) }

  claim if (old self).is_valid() {
    @is_valid() and every topic: Topic {
      every number: Number { @keeps_unless_for(old self, topic, number, id) }
    }
  }

  entry = @entries.get(id) else return
  @entries.remove(id)
  @remove_bargain_of(entry)
  if not entry.is_superseded { @restore_previous(entry.listing.ad) }
}

// Has the latest of the ads that this one superseded take its place.
fn Market.restore_previous(edit self, ad: Ad) {
  claim every id: Id { @keeps_ad(old self, id) }
  claim every id: Id {
    if (old @entries).row(id) is some(was) and not was.is_superseded { @entries.row(id) == was }
  }

  claim every id: Id {
    if @entries.row(id) is some(entry)
        and entry.is_superseded
        and is_same_stock(entry.listing.ad, ad) {
      any other: Id {
        @entries.row(other) is some(latest) and latest.stands_for(entry)
      }
    }
  }

  pile = @entries.all_by(it => it.country).under((ad.model, ad.condition.name, ad.seller))
  id = pile.keys().last() else return
  prove @entries.row(id) is some(previous)
    and previous.is_superseded
    and is_same_stock(previous.listing.ad, ad)
  _ = @entries.update(id, entry => { entry.is_superseded = false })
  prove @entries.row(id) is some(latest)
    and not latest.is_superseded
    and is_same_stock(latest.listing.ad, ad)
}

fn Market.remove_bargain_of(edit self, entry: Entry) {
  @bargains.remove((entry.listing.ad.model, entry.number))
  if entry.in_kind is some(key) { @kind_bargains.remove(key) }
}

// ## Bargains

// An ad that's cheap enough for some subscription, as it was judged when it arrived. The number
// is that of the topic that it was found by.
pub data Bargain { number: Number, verdict: Frozen<Verdict> }

pub fn Bargain.is_fresh(self, now: Moment) -> Bool {
  -groups.max_ahead <= now - @verdict.group.now < bargain_lifetime
}

pub fn Market.next_bargain(self, topic: Topic, after: Number) -> Bargain? {
  claim if result is some(bargain) {
    bargain.number > after and @bargain_at(topic, bargain.number) == bargain.verdict
  }

  claim every number: Number {
    if number > after and @bargain_at(topic, number) is not none {
      result is some(bargain) and bargain.number <= number
    }
  }

  match topic {
    :model(model) => {
      (number, verdict) = try first_after(@bargains.all(), model, after)
      Bargain { number, verdict }
    }
    :kind(kind) => {
      (number, key) = try first_after(@kind_bargains.all(), kind, after)
      Bargain { number, verdict: @bargains.get(key) else panic("a kind's bargain is kept") }
    }
  }
}

fn first_after<V: Copy + Owned>(
  take rows: store.Iter<(Name, Number), V>,
  name: Name,
  after: Number,
) -> (Number, V)? {
  ((_, number), value) = try rows.under(name).after((name, after)).limit(1).to_list().first()
  (number, value)
}

// ## Lapsing

// Removing lapsed rows frees memory. It may run late, so groups, quotas and subscriptions check the
// time themselves.
pub fn Market.ad_lapses(self) -> store.Times<Id> { @entries.times(it => it.lapses) }

pub fn Market.bargain_lapses(self) -> store.Times<BargainKey> { @bargains.times(it => it.lapses) }

pub fn Market.drop_bargain(edit self, key: BargainKey) {
  verdict = @bargains.get(key) else return
  @remove_bargain_of(@entries.get(verdict.group.ad.id) else panic("a bargain's ad is listed"))
}

// The first batch of ads that are dated too far ahead. Those that are nearest to counting again
// come first.
pub fn Market.future_ads(self, now: Moment) -> List<Id> {
  claim every id in result { @is_from_the_future(id, now) }
  claim if result.is_empty() {
    every id: Id { not @is_from_the_future(id, now) }
  }

  var ids = List<Id>()
  for row in @entries.all_by(it => it.posted).after(now + groups.max_ahead) {
    ids.push(row.key())
    if ids.size == removals_per_change { break }
  }

  ids
}

// Removes a batch of those ads with their bargains, and returns false if there were none.
pub fn Market.remove_future_ads(edit self, now: Moment) -> Bool {
  // No other ad is touched.
  claim every id: Id {
    (old self).is_from_the_future(id, now) or @keeps_ad(old self, id)
  }

  claim if result {
    any id: Id {
      (old self).is_from_the_future(id, now) and @entries.row(id) is none
    }
  } else {
    every id: Id { not @is_from_the_future(id, now) }
  }

  claim if (old self).is_valid() { @is_valid() }
  claim @follows(old self)

  ids = @future_ads(now)
  for id in ids { @remove(id) }
  not ids.is_empty()
}
