// What the background jobs remove.
part of market

// Posts wait for a change, so the job that removes ads from the future takes this many at a time.
const removals_per_change = 500

// Removing lapsed rows frees memory. It may run late, so groups, quotas and subscriptions check the
// time themselves.
pub fn Market.ad_lapses(self) -> store.Times<Id> { @entries.times(it => it.lapses) }

pub fn Market.bargain_lapses(self) -> store.Times<BargainKey> { @bargains.times(it => it.lapses) }

pub fn Market.drop_bargain(edit self, key: BargainKey) {
  verdict = @bargains.get(key) else return
  @remove_bargain_of(@entries.get(verdict.group.ad.id) else panic("a bargain's ad is listed"))
}

// The first batch of ads that are dated too far ahead. Those that are nearest to counting again
// come first.
pub fn Market.future_ads(self, now: Moment) -> List<Id> {
  claim every id in result { @is_from_the_future(id, now) }
  claim if result.is_empty() {
    every id: Id { not @is_from_the_future(id, now) }
  }

  var ids = List<Id>()
  for row in @entries.all_by(it => it.posted).after(now + groups.max_ahead) {
    ids.push(row.key())
    if ids.size == removals_per_change { break }
  }

  ids
}

// Removes a batch of those ads with their bargains, and returns false if there were none.
pub fn Market.remove_future_ads(edit self, now: Moment) -> Bool {
  // No other ad is touched.
  claim every id: Id {
    (old self).is_from_the_future(id, now) or @keeps_ad(old self, id)
  }

  claim if result {
    any id: Id {
      (old self).is_from_the_future(id, now) and @entries.row(id) is none
    }
  } else {
    every id: Id { not @is_from_the_future(id, now) }
  }

  claim if (old self).is_valid() { @is_valid() }
  claim @follows(old self)

  ids = @future_ads(now)
  for id in ids { @remove(id) }
  not ids.is_empty()
}
