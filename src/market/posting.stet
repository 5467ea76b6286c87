// Takes, edits and removes ads.
part of market

// A post steps over its seller's other ads, and a city's group over each peer's. This bounds both.
const max_ads_per_seller_and_model = 200

pub type Outcome = repeat | unranked | ranked(Verdict)

// Only recent ads count. An edit takes up no more of the quota, unless it moves the ad to another
// seller or model.
fn Market.has_room_for(self, listing: Listing) -> Bool {
  claim result or @has_full_quota(listing)

  Listing { ad, posted: now } = listing
  ids = @entries.all_with_key(it => it.seller, (ad.model, ad.seller)).keys()
  counted =
    ids.filter(id => @entries.get(id) is some(entry) and groups.is_recent(entry.listing, now))
  prove every id in counted { id == ad.id or @takes_quota(id, listing) }
  counted.size < max_ads_per_seller_and_model or counted.has(ad.id)
}

// Judges and records an ad, in place of any with its id. Sending the same ad again changes nothing,
// so a feed can safely retry.
pub fn Market.post(edit self, listing: Listing) -> Outcome {
  spec was = old self
  spec is_repeat = was.entries.row(listing.ad.id) is some(known)
    and known.listing.ad == listing.ad
    and -24h <= listing.posted - known.listing.posted < 336h

  // Only a repeat or a full quota keeps an ad out, and neither changes anything.
  claim (succeeds and result is :repeat) == is_repeat
  claim if fails { was.has_full_quota(listing) }
  claim if fails or is_repeat { identical(self, was) }

  // Any other is judged against the ads that were there, and listed under the next number of its
  // model and of its kind.
  claim if succeeds and was.is_valid() {
    match result {
      :repeat => true
      :unranked => was.is_judged(listing.ad, listing.posted, none)
      :ranked(verdict) => was.is_judged(listing.ad, listing.posted, verdict)
    }
  }

  claim if succeeds and not is_repeat {
    @lists(listing) and every id: Id { id == listing.ad.id or @keeps_ad(was, id) }
  }

  claim if succeeds and not is_repeat { @has_numbered(was, listing.ad) }

  // It's kept as a bargain under those numbers exactly if it's in the cheaper half. An edit takes
  // away the ad's old bargain, and nobody else's.
  claim if succeeds and not is_repeat and was.is_valid() {
    every topic: Topic {
      if was.would_join(listing.ad, topic) {
        if result is :ranked(verdict) and 2 * verdict.rank <= verdict.group.peers.size + 1 {
          @bargain_at(topic, @last_number(topic)) is some(kept) and kept == verdict
        } else {
          @bargain_at(topic, @last_number(topic)) is none
        }
      }
    }
  }

  claim if succeeds and not is_repeat and was.is_valid() {
    every topic: Topic {
      every number: Number {
        (was.would_join(listing.ad, topic) and number == @last_number(topic))
          or @keeps_unless_for(was, topic, number, listing.ad.id)
      }
    }
  }

  claim if was.is_valid() { @is_valid() }
  claim @follows(was)

  Listing { ad, posted: now } = listing
  if @entries.get(ad.id) is some(known)
      and known.listing.ad == ad
      and groups.is_recent(known.listing, now) {
    return :repeat
  }

  if not @has_room_for(listing) { fail Rejection.quota }

  judged = @judge(ad, now)
  @remove(ad.id)
  entry = @add_entry(listing)
  verdict = take judged else return :unranked
  if verdict.is_in_cheapest(verdicts.max_percent) {
    @bargains.insert((ad.model, entry.number), Frozen.of(verdict))
    if entry.in_kind is some(key) { @kind_bargains.insert(key, (ad.model, entry.number)) }
  }

  :ranked(verdict)
}

// Lists an ad under the next number of its model, and of the kind that its model is now in.
fn Market.add_entry(edit self, listing: Listing) -> Entry {
  claim @entries.row(listing.ad.id) == result and result.listing == listing
  claim every id: Id { id == listing.ad.id or @keeps_ad(old self, id) }
  claim if (old self).has_latest_ads() { @has_latest_ads() }

  model = listing.ad.model
  arrival = @count_arrival()
  var entry = Entry { listing, number: @last_number(:model(model)) + 1, arrival }
  @last_numbers.put(model, entry.number)
  if @catalogue.kind_of(model) is some(kind) {
    number = @last_number(:kind(kind)) + 1
    @last_kind_numbers.put(kind, number)
    entry.in_kind = (kind, number)
  }

  @supersede_others(listing.ad)
  @entries.insert(listing.ad.id, entry)
  entry
}

// Counts one more ad, and returns its place among all that have arrived.
fn Market.count_arrival(edit self) -> Number {
  arrival = (@arrival_count.get(arrival_count_key) else @older.last_arrival) + 1
  @arrival_count.put(arrival_count_key, arrival)
  arrival
}

// Forgets an ad, if there is one with this id. Buyers who haven't been sent it yet won't be.
pub fn Market.remove(edit self, id: Id) {
  // The ad and its bargain are gone, and all others stay.
  claim @entries.row(id) is none
  claim every other: Id { other == id or @keeps_ad(old self, other) }

  claim if (old self).is_valid() {
    @is_valid() and every topic: Topic {
      every number: Number { @keeps_unless_for(old self, topic, number, id) }
    }
  }

  entry = @entries.get(id) else return
  @entries.remove(id)
  @remove_bargain_of(entry)
  if not entry.is_superseded { @restore_previous(entry.listing.ad) }
}
