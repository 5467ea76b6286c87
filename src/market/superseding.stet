// Marks a dealer's older ads, so that a group can skip them.
part of market

// A model's ads in one condition are indexed in piles, so that a group needn't step over dealers'
// older ones. One pile has every seller's latest, and a seller's id names a pile of their others.
const latest_pile = ""

fn Entry.pile(self) -> Text {
  if @is_superseded { @listing.ad.seller } else { latest_pile }
}

// Marks the seller's listed ads for this one's model and condition.
fn Market.supersede_others(edit self, ad: Ad) {
  claim every id: Id { @keeps_ad(old self, id) }
  claim every id: Id {
    if (old @entries).row(id) is some(was) and @entries.row(id) is some(entry) {
      entry.is_superseded == (was.is_superseded or is_same_stock(was.listing.ad, ad))
    }
  }

  var ids = List<Id>()
  for row in @entries.all_with_key(it => it.seller, (ad.model, ad.seller)) {
    invariant every id in ids {
      @entries.row(id) is some(entry) and is_same_stock(entry.listing.ad, ad)
    }

    invariant every id: Id {
      if @entries.row(id) is some(entry) and is_same_stock(entry.listing.ad, ad) {
        entry.is_superseded or ids.has(id) or _rest.rows_left().has(id)
      }
    }

    entry = row.value()
    if entry.listing.ad.condition == ad.condition and not entry.is_superseded {
      ids.push(row.key())
    }
  }

  for done, id in ids {
    invariant every other: Id {
      if (old @entries).row(other) is some(was) and @entries.row(other) is some(entry) {
        entry.is_superseded == (was.is_superseded or ids[..done].has(other))
      }
    }

    _ = @entries.update(id, entry => { entry.is_superseded = true })
  }
}

// Has the latest of the ads that this one superseded take its place.
fn Market.restore_previous(edit self, ad: Ad) {
  claim every id: Id { @keeps_ad(old self, id) }
  claim every id: Id {
    if (old @entries).row(id) is some(was) and not was.is_superseded { @entries.row(id) == was }
  }

  claim every id: Id {
    if @entries.row(id) is some(entry)
        and entry.is_superseded
        and is_same_stock(entry.listing.ad, ad) {
      any other: Id {
        @entries.row(other) is some(latest) and latest.stands_for(entry)
      }
    }
  }

  pile = @entries.all_by(it => it.country).under((ad.model, ad.condition.name, ad.seller))
  id = pile.keys().last() else return
  prove @entries.row(id) is some(previous)
    and previous.is_superseded
    and is_same_stock(previous.listing.ad, ad)
  _ = @entries.update(id, entry => { entry.is_superseded = false })
  prove @entries.row(id) is some(latest)
    and not latest.is_superseded
    and is_same_stock(latest.listing.ad, ad)
}
