// What's there only so that older data folders still open. Each is named for the first thing that
// its broker lacked, and has the last layout in saved/ that such a broker wrote. The older a folder
// is, the more of these apply. scenes/older_data.tests opens real ones.
//
// Data from before condition cautions (0002)
// - Its bargains have a saved caution, which `Verdict` drops.
// - Their groups may have prices from the future, so `Group` can't claim that there are none.
//
// Data from before kinds (0004)
// - Its ads have no arrival, so `Entry.arrival_order` falls back on their dates.
//
// Data from before token prices (0006)
// - Its bargains' groups may have token prices, so `Group` can't claim that there are none.
//
// Data from before the count of arrivals was a table (0006)
// - It has that count in `OlderData.last_arrival`.
//
// Data from before superseding (0007)
// - None of its ads is marked as superseded, so a seller may have many that pass for their latest.
//   `supersede_others` marks them all when that seller next posts.
part of market

// Fields that are read, and never written.
type OlderData {
  // Where `Market.arrival_count` carries on from, until it has its row.
  last_arrival: Number = 0,
}

pub OlderData is store.Tables

// Orders the ads of different models. The date only decides among those from before kinds, whose
// arrivals are all 0.
fn Entry.arrival_order(self) -> (Number, Moment) { (@arrival, @listing.posted) }
