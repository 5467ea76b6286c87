// Finds the peers of an ad, one scope at a time. Each scope offers its ads to the group, latest
// first, until the group is full.
part of market

// Adds the latest ad from each of the sellers who have most recently posted in the group's scope.
fn Market.gather(self, edit group: Group) {
  claim @has_filled(old group, group)

  if group.scope is :city { @gather_in_city(edit group) } else { @gather_beyond_city(edit group) }
}

// A city's ads are all in one range of an index. The superseded ones can't be skipped, since their
// seller's latest may be in another city.
fn Market.gather_in_city(self, edit group: Group) {
  proved require group.scope is :city
  claim @has_filled(old group, group)

  // It skips no ad, so it needs nothing of the market to find every seller, and it drops no peer.
  claim @is_gathered(group)
  claim every peer in old group.peers { group.peers.has(peer) }

  Ad { model, condition, city, .. } = group.ad
  for row in @entries.all_by(it => it.city).under((model, condition.name, city)).reversed() {
    invariant if @lists_peers(old group) { @lists_peers(group) }
    invariant if has_current_prices(old group) { has_current_prices(group) }
    invariant if has_fair_amounts(old group, @catalogue) { has_fair_amounts(group, @catalogue) }
    invariant every id: Id {
      if @entries.row(id) is some(entry) {
        _rest.rows_left().has(id) or group.accounts_for(entry.listing, @catalogue)
      }
    }

    group.offer(row.value().listing, @catalogue)
    if group.is_full() { break }
  }
}

// A wider scope may have many models, so this merges a walk for each. An index by kind would need
// no merge, but then a model couldn't change its kind without rewriting all of its ads.
fn Market.gather_beyond_city(self, edit group: Group) {
  claim @has_filled(old group, group)

  var walks = @walks_for(group)
  while not group.is_full() {
    invariant every walk in walks { @is_walked_by(walk) }
    invariant if @has_narrower_scopes(old group) { @will_reach_latest_ads(group, walks) }
    invariant if @has_narrower_scopes(old group) { @will_reach_superseded_ads(group, walks) }

    at = walks.find_max_by(walk => walk.next.arrival_order()) else break
    entry = walks[at].next
    group.offer(entry.listing, @catalogue)

    // If a seller's latest ad has lapsed, or is the one being edited, a superseded one may count.
    if not entry.is_superseded
        and group.may_add(entry.listing.ad.seller)
        and walk_back(@superseded_ads(entry.listing.ad)) is some(older) {
      walks.push(older)
    }

    if walks[at].earlier.next()?.value() is some(next) {
      walks[at].next = next
    } else {
      walks.swap_remove(at)
    }
  }
}

// ## Walks

// Some ads that are still to be offered to a group. `next` is the latest of them.
type Walk { next: Entry, earlier: CountryAds }

// Starts a walk over the sellers' latest ads for each model that the group's scope adds, in the
// condition that it adds. A group that has widened already has every seller in the narrower scopes.
fn Market.walks_for(self, group: Group) -> List<Walk> {
  from self
  claim every walk in result { @is_walked_by(walk) }
  claim if @has_narrower_scopes(group) {
    @will_reach_latest_ads(group, result) and @will_reach_superseded_ads(group, result)
  }

  condition = group.scope.worst_condition(group.ad)
  models =
    @catalogue.models_like(group.ad.model).filter(model => group.scope.adds_from(group.ad, model))
  var walks = List<Walk>()
  for done, model in models {
    invariant every id: Id {
      if @entries.row(id) is some(entry)
          and models[..done].has(entry.listing.ad.model)
          and entry.listing.ad.condition == condition
          and not entry.is_superseded {
        any walk in walks { walk.has_left(id, entry) }
      }
    }

    walks.push(walk_back(@latest_ads(model, condition)) else continue)
  }

  walks
}

// Returns a walk from the last of these ads to the first, or none if there are none.
fn walk_back(take oldest_first: CountryAds) -> Walk? {
  // The walk is a whole one, by an index, so it reaches each of `plan.rows`.
  proved require not oldest_first.has_started and not oldest_first.plan.is_limited
  proved require oldest_first.plan.entries is not none

  spec rows = (old oldest_first).plan.rows
  claim if result is some(walk) {
    (every id: Id { walk.earlier.plan.rows.get(id) == rows.get(id) })
      and any id: Id { rows.get(id) == walk.next }
  }

  claim every id: Id {
    if rows.get(id) is some(entry) { result is some(walk) and walk.has_left(id, entry) }
  }

  var earlier = oldest_first.reversed()
  next = try earlier.next()?.value()
  Walk { next, earlier }
}

// ## Terms for claims

// Whether a walk has this row still to offer.
spec fn Walk.has_left(self, id: Id, entry: Entry) -> Bool {
  @next == entry or (@earlier.rows_left().has(id) and @earlier.plan.rows.get(id) == entry)
}

// Whether a walk goes by an index with no limit, and so gives each of its rows, and they're listed.
spec fn Market.is_walked_by(self, walk: Walk) -> Bool {
  not walk.earlier.plan.is_limited
    and walk.earlier.plan.entries is not none
    and (not @has_numbered_ads() or @lists(walk.next.listing))
    and @lists_each(walk.earlier)
}

// Whether each seller's latest ad is still to be offered, unless the group has no use for it.
spec fn Market.will_reach_latest_ads(self, group: Group, walks: [Walk]) -> Bool {
  every id: Id {
    if @entries.row(id) is some(entry) and not entry.is_superseded {
      group.accounts_for(entry.listing, @catalogue)
        or any walk in walks { walk.has_left(id, entry) }
    }
  }
}

// The same for each superseded ad, which is also reached through the ad that supersedes it.
spec fn Market.will_reach_superseded_ads(self, group: Group, walks: [Walk]) -> Bool {
  every id: Id {
    every other: Id {
      if @entries.row(id) is some(entry)
          and @entries.row(other) is some(latest)
          and latest.supersedes(entry) {
        group.accounts_for(entry.listing, @catalogue)
          or (any walk in walks { walk.has_left(id, entry) })
          or any walk in walks { walk.has_left(other, latest) }
      }
    }
  }
}
