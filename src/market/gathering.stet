// Finds the peers of an ad, one scope at a time.
part of market

// Adds the latest ad from each of the sellers who have most recently posted in the group's scope.
// Past the country, it only looks at the models and the condition that the scope adds, since a
// group that has widened already has every seller in the narrower ones.
fn Market.gather(self, edit group: Group) {
  claim group.ad == old group.ad and group.now == old group.now and group.scope == old group.scope
  claim if @has_latest_ads() and @has_narrower_scopes(old group) { @is_gathered(group) }
  claim if @lists_peers(old group) { @lists_peers(group) }
  claim if has_current_prices(old group) { has_current_prices(group) }
  claim if has_fair_amounts(old group, @catalogue) { has_fair_amounts(group, @catalogue) }

  Ad { model, city, .. } = group.ad
  condition = group.scope.worst_condition(group.ad).name
  match group.scope {
    :city =>
      fill(edit group, @catalogue, @entries.all_by(it => it.city).under((model, condition, city)))
    :country | :kind | :down_to_tokunbo | :same_or_worse => @gather_beyond_city(edit group)
  }
}

// Some ads that are still to be offered to a group. `next` is the latest of them.
type Walk { next: Entry, earlier: CountryAds }

// Returns a walk from the last of these ads to the first, or none if there are none.
fn walk_back(take oldest_first: CountryAds) -> Walk? {
  var earlier = oldest_first.reversed()
  next = try earlier.next()?.value()
  Walk { next, earlier }
}

// Merges a walk for each model in the scope. An index by kind would need no merge, but then a model
// couldn't change its kind without rewriting all of its ads.
fn Market.gather_beyond_city(self, edit group: Group) {
  claim group.ad == old group.ad and group.now == old group.now and group.scope == old group.scope
  claim if @has_latest_ads() and @has_narrower_scopes(old group) { @is_gathered(group) }
  claim if @lists_peers(old group) { @lists_peers(group) }
  claim if has_current_prices(old group) { has_current_prices(group) }
  claim if has_fair_amounts(old group, @catalogue) { has_fair_amounts(group, @catalogue) }

  condition = group.scope.worst_condition(group.ad)
  models =
    @catalogue.models_like(group.ad.model).filter(model => group.scope.adds_from(group.ad, model))
  var walks = List<Walk>()
  for done, model in models {
    invariant every id: Id {
      if @entries.row(id) is some(entry)
          and models[..done].has(entry.listing.ad.model)
          and entry.listing.ad.condition == condition
          and not entry.is_superseded {
        any walk in walks { walk.has_left(id, entry) }
      }
    }

    walks.push(walk_back(@latest_ads(model, condition)) else continue)
  }

  while not group.is_full() {
    invariant every walk in walks { @is_walked_by(walk) }
    invariant if @has_narrower_scopes(old group) {
      every id: Id {
        if @entries.row(id) is some(entry) and not entry.is_superseded {
          group.accounts_for(entry.listing, @catalogue)
            or any walk in walks { walk.has_left(id, entry) }
        }
      }
    }

    invariant if @has_narrower_scopes(old group) {
      every id: Id {
        every other: Id {
          if @entries.row(id) is some(entry)
              and @entries.row(other) is some(latest)
              and latest.supersedes(entry) {
            group.accounts_for(entry.listing, @catalogue)
              or (any walk in walks { walk.has_left(id, entry) })
              or any walk in walks { walk.has_left(other, latest) }
          }
        }
      }
    }

    at = walks.find_max_by(walk => (walk.next.arrival, walk.next.listing.posted)) else break
    entry = walks[at].next
    group.offer(entry.listing, @catalogue)

    // A seller's latest ad may have lapsed, or be the one that's being edited.
    if not entry.is_superseded
        and group.may_add(entry.listing.ad.seller)
        and walk_back(@superseded_ads(entry.listing.ad)) is some(older) {
      walks.push(older)
    }

    if walks[at].earlier.next()?.value() is some(next) {
      walks[at].next = next
    } else {
      walks.swap_remove(at)
    }
  }
}

fn fill<K: store.SavedKey>(
  edit group: Group,
  catalogue: Catalogue,
  take oldest_first: store.Iter<Id, Entry, store.InMemory, store.ByIndex<K>>,
) {
  // The walk is a whole one, by an index, so it reaches each of `plan.rows`.
  proved require not oldest_first.has_started and not oldest_first.plan.is_limited
  proved require oldest_first.plan.entries is not none

  spec rows = (old oldest_first).plan.rows
  claim group.ad == old group.ad and group.now == old group.now and group.scope == old group.scope
  claim group.is_full() or every id: Id {
    if rows.get(id) is some(entry) { group.accounts_for(entry.listing, catalogue) }
  }

  claim if has_current_prices(old group) { has_current_prices(group) }
  claim if has_fair_amounts(old group, catalogue) { has_fair_amounts(group, catalogue) }
  claim every peer in old group.peers { group.peers.has(peer) }
  claim every peer in group.peers {
    (old group.peers).has(peer) or any id: Id {
      rows.get(id) is some(entry) and entry.listing == Listing { ad: peer.ad, posted: peer.posted }
    }
  }

  for row in oldest_first.reversed() {
    invariant every id: Id {
      if rows.get(id) is some(entry) {
        _rest.rows_left().has(id) or group.accounts_for(entry.listing, catalogue)
      }
    }

    group.offer(row.value().listing, catalogue)
    if group.is_full() { break }
  }
}
