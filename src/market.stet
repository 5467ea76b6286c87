// The saved state: the recent ads, the bargains among them, and the site's catalogue. This file has
// the tables, and each job on them is a part in market/. None waits or reads the clock.
part market/posting, market/judging, market/gathering, market/superseding
part market/bargains, market/lapsing, market/older_data, market/terms

import server/saved_state
import server/store
import ./ads { Ad, Condition, Id, Listing, Name }
import ./groups { Group, Scope }
import ./kinds { Catalogue }
import ./rejection { Rejection }
import ./verdicts { Verdict }

// What a buyer can subscribe to.
pub type Topic = model(Name) | kind(Name)

// A topic's ads are numbered from 1 as they arrive. That orders them even if the clock is set back.
pub type Number = Int where it >= 0

data Entry {
  listing: Listing,
  number: Number,
  // Orders the ads of all models. It's 0 in data from before kinds.
  arrival: Number = 0,
  // The kind that its model was in when it arrived, and its number there.
  in_kind: KindKey? = none,
  // Whether its seller has a later ad for this model and condition (market/superseding.stet).
  is_superseded: Bool = false,
}

// A key can't hold a Condition, so it has the condition's name.
type ConditionName = Text

type CityKey = (Name, ConditionName, Name, Number)
type CountryKey = (Name, ConditionName, SupersededBy, Number)

// `city` and `country` serve the scopes, and list a model's ads in order of arrival. Give an ad at
// most one key in each, or a proof can't tell which ads a walk reaches.
data EntryIndexes {
  city: store.Index<CityKey>,
  country: store.Index<CountryKey>,
  seller: store.Index<(Name, Id)>,
  posted: store.Index<Moment>,
  lapses: store.Due,
}

EntryIndexes is store.Indexes<Id, Entry> {
  fn add_keys(edit self, _id: Id, entry: Entry) {
    ad = entry.listing.ad
    @city.add((ad.model, ad.condition.name, ad.city, entry.number))
    @country.add((ad.model, ad.condition.name, entry.superseded_by(), entry.number))
    @seller.add((ad.model, ad.seller))
    @posted.add(entry.listing.posted)
    @lapses.add(entry.listing.posted + groups.recent)
  }
}

// A model and one of its numbers.
pub type BargainKey = (Name, Number)

// A kind and one of its numbers.
type KindKey = (Name, Number)

data BargainIndexes { lapses: store.Due }

BargainIndexes is store.Indexes<BargainKey, Frozen<Verdict>> {
  fn add_keys(edit self, _key: BargainKey, verdict: Frozen<Verdict>) {
    @lapses.add(verdict.group.now + bargain_lifetime)
  }
}

// Keep all that changes in tables. A change to any other field wakes every buyer's connection.
pub type Market {
  pub catalogue: Catalogue = Catalogue(),
  entries: store.Table<Id, Entry, store.InMemory, EntryIndexes> = store.Table(),
  bargains: store.Table<BargainKey, Frozen<Verdict>, store.InMemory, BargainIndexes> =
    store.Table(),

  // Where to find the bargain of each ad that has one and belongs to a kind.
  kind_bargains: store.Table<KindKey, BargainKey> = store.Table(),

  // These outlast their ads, so that a number that a buyer has seen is never given out again.
  last_numbers: store.Table<Name, Number> = store.Table(),
  last_kind_numbers: store.Table<Name, Number> = store.Table(),

  // How many ads have arrived, of all models. It has one row, under `arrival_count_key`.
  arrival_count: store.Table<Text, Number> = store.Table(),

  older: OlderData = OlderData {},
}

// These are the names that the data already has on disk.
pub Market is store.Tables {
  arrival_count as "counters"
  older as store.flat
}

const arrival_count_key = "arrival"

pub Market is saved_state.Stored {
  // These are proved for every change, whether a request or a job makes it, and never run.
  fn rules(before: Market, after: Market, edit _tx: saved_state.Tx) {
    proved require if before.is_valid() { after.is_valid() }
    proved require after.follows(before)
  }
}

pub const database = saved_state.Database<Market>.new()

pub fn Market.new() -> Market { Market {} }

pub fn Market.last_number(self, topic: Topic) -> Number {
  match topic {
    :model(model) => @last_numbers.get(model) else 0
    :kind(kind) => @last_kind_numbers.get(kind) else 0
  }
}
