// Of a seller's ads for one model and condition, the latest supersedes the others, since it would
// count in their place. The `country` index keeps superseded ads apart, so that a group can reach
// each dealer's latest ad without reading the rest.
part of market

// The id of the seller whose later ad supersedes this one, or else `nobody`. It's not an optional,
// since a key can't hold one.
type SupersededBy = Text

const nobody: SupersededBy = ""

// An id is never empty, so no seller's superseded ads are mixed with the latest ones.
pub proof fn no_seller_is_nobody(seller: Id) { claim seller != nobody }

fn Entry.superseded_by(self) -> SupersededBy {
  if @is_superseded { @listing.ad.seller } else { nobody }
}

// ## Finding ads

// Some of a model's ads in one condition, oldest first.
type CountryAds = store.Iter<Id, Entry, store.InMemory, store.ByIndex<CountryKey>>

// Each seller's latest ad for this model and condition.
fn Market.latest_ads(self, model: Name, condition: Condition) -> CountryAds {
  from self
  claim @lists_each(result)
  claim every id: Id {
    if @entries.row(id) is some(entry)
        and entry.listing.ad.model == model
        and entry.listing.ad.condition == condition
        and not entry.is_superseded {
      result.plan.rows.get(id) == entry
    }
  }

  @entries.all_by(it => it.country).under((model, condition.name, nobody))
}

// The superseded ads that have this one's seller, model and condition.
fn Market.superseded_ads(self, ad: Ad) -> CountryAds {
  from self
  claim @lists_each(result)
  claim every id: Id {
    if @entries.row(id) is some(entry)
        and entry.is_superseded
        and can_supersede(ad, entry.listing.ad) {
      result.plan.rows.get(id) == entry
    }
  }

  @entries.all_by(it => it.country).under((ad.model, ad.condition.name, ad.seller))
}

// ## Marking ads

// Marks the listed ads that this one is about to supersede. There's at most one left to mark,
// except in data from before superseding.
fn Market.supersede_others(edit self, ad: Ad) {
  claim every id: Id { @keeps_ad(old self, id) }
  claim every id: Id {
    if (old @entries).row(id) is some(was) and @entries.row(id) is some(entry) {
      entry.is_superseded == (was.is_superseded or can_supersede(was.listing.ad, ad))
    }
  }

  var ids = List<Id>()
  for row in @entries.all_with_key(it => it.seller, (ad.model, ad.seller)) {
    invariant every id in ids {
      @entries.row(id) is some(entry) and can_supersede(entry.listing.ad, ad)
    }

    invariant every id: Id {
      if @entries.row(id) is some(entry) and can_supersede(entry.listing.ad, ad) {
        entry.is_superseded or ids.has(id) or _rest.rows_left().has(id)
      }
    }

    entry = row.value()
    if entry.listing.ad.condition == ad.condition and not entry.is_superseded {
      ids.push(row.key())
    }
  }

  for done, id in ids {
    invariant every other: Id {
      if (old @entries).row(other) is some(was) and @entries.row(other) is some(entry) {
        entry.is_superseded == (was.is_superseded or ids[..done].has(other))
      }
    }

    _ = @entries.update(id, entry => { entry.is_superseded = true })
  }
}

// Once a seller's latest ad is removed, has the last one that it superseded take its place.
fn Market.restore_previous(edit self, ad: Ad) {
  claim every id: Id { @keeps_ad(old self, id) }
  claim every id: Id {
    if (old @entries).row(id) is some(was) and not was.is_superseded { @entries.row(id) == was }
  }

  claim every id: Id {
    if @entries.row(id) is some(entry)
        and entry.is_superseded
        and can_supersede(entry.listing.ad, ad) {
      any other: Id {
        @entries.row(other) is some(latest) and latest.supersedes(entry)
      }
    }
  }

  id = @superseded_ads(ad).keys().last() else return
  prove @entries.row(id) is some(previous)
    and previous.is_superseded
    and can_supersede(previous.listing.ad, ad)
  _ = @entries.update(id, entry => { entry.is_superseded = false })
  prove @entries.row(id) is some(latest)
    and not latest.is_superseded
    and can_supersede(latest.listing.ad, ad)
}

// ## Terms for claims

// Each superseded ad has a latest one, so a walk that skips it still meets its seller.
spec fn Market.has_latest_ads(self) -> Bool {
  every id: Id {
    if @entries.row(id) is some(entry) and entry.is_superseded {
      any other: Id {
        @entries.row(other) is some(latest) and latest.supersedes(entry)
      }
    }
  }
}

spec fn Entry.supersedes(self, older: Entry) -> Bool {
  not @is_superseded and older.is_superseded and can_supersede(@listing.ad, older.listing.ad)
}

spec fn can_supersede(ad: Ad, other: Ad) -> Bool {
  ad.seller == other.seller and ad.model == other.model and ad.condition == other.condition
}

spec fn Market.lists_each(self, found: CountryAds) -> Bool {
  every id: Id {
    if found.plan.rows.get(id) is some(entry) { @entries.row(id) == entry }
  }
}
