// The saved state: the recent ads. Nothing here waits or reads the clock.
import server/saved_state
import server/store
import ./ads { Ad, Id, Listing }

pub type Market { listings: store.Table<Id, Listing> = store.Table() }
pub Market is store.Tables

pub Market is saved_state.Stored {
  fn rules(_before: Market, _after: Market, edit _tx: saved_state.Tx) {}
}

pub const database = saved_state.Database<Market>.new()

pub type Outcome = repeat | unranked

// Records an ad, in place of any with its id. Sending the same ad again changes nothing, so a feed
// can safely retry.
pub fn Market.post(edit self, listing: Listing) -> Outcome {
  ad = listing.ad
  if @listings.get(ad.id) is some(known) and known.ad == ad { return :repeat }
  @listings.put(ad.id, listing)
  :unranked
}
