// Where an ad's price stands in its group. What a peer "asks" here is the amount that it counts as.
import server/store
import ./ads { Ad, Condition, Naira }
import ./groups { Group, Peer, is_median }

// With fewer, there's no verdict, and so no bargain.
pub const min_peers = 9

// A share of the market, counted from the cheapest. A group is too small to tell a finer one.
pub type Percent = Int where 5 <= it <= max_percent
pub const max_percent = 50

pub type Verdict {
  pub readonly group: Group,
  pub readonly rank: Int,  // Counts from 1, for the cheapest.
}
  claim @group.peers.size >= min_peers

  // A tie goes against the ad, or a price that everyone asks would be the cheapest of all.
  claim @rank == 1 + @group.peers.count(peer => peer.amount() <= @group.ad.price)

// The caution isn't saved, so that a kept bargain's follows today's rule. Data from before
// condition cautions has one, which is dropped.
pub Verdict is store.Row { removed = ["needs_caution"] }

// The peers in each condition are also asked by themselves, since the low prices of worse ones
// could hide a price that's absurd beside the better ones.
pub fn Verdict.needs_caution(self) -> Bool {
  claim result == is_implausible(@group.ad.price, @group.peers)
  claim result or is_plausible_in_each_condition(@group.ad.price, @group.peers)

  price = @group.ad.price
  proof plausible_by_medians(price, @group.peers)
  half_ask_over_double(price, @group.peers, _ => true) or Condition.all.any(condition => {
    half_ask_over_double(price, @group.peers, other => other.condition == condition)
  })
}

// Whether more than double is asked by at least half of the peers, or of those in one condition.
pub spec fn is_implausible(price: Int, peers: [Peer]) -> Bool {
  dearer = peers.count(peer => peer.amount() > 2 * price)
  (dearer > 0 and 2 * dearer >= peers.size)
    or any condition: Condition { is_implausible_in(condition, price, peers) }
}

spec fn is_implausible_in(condition: Condition, price: Int, peers: [Peer]) -> Bool {
  dearer = peers.count(peer => peer.ad.condition == condition and peer.amount() > 2 * price)
  dearer > 0 and 2 * dearer >= peers.count(peer => peer.ad.condition == condition)
}

fn half_ask_over_double(price: Naira, peers: [Peer], is_asked: fn(Ad) -> Bool) -> Bool {
  dearer = peers.count(peer => is_asked(peer.ad) and peer.amount() > 2 * price)
  dearer > 0 and 2 * dearer >= peers.count(peer => is_asked(peer.ad))
}

// Ranks a group's ad among just these peers, or returns none if they're too few.
pub fn rank_in(take group: Group) -> Verdict? {
  claim (result is none) == (group.peers.size < 9)
  claim if result is some(verdict) { verdict.group == group }

  if group.peers.size < min_peers { return none }
  rank = 1 + group.peers.count(peer => peer.amount() <= group.ad.price)
  Verdict { group, rank }
}

// The number of prices that the rank is among, which are the group's and the ad's own.
pub fn Verdict.out_of(self) -> Int { @group.peers.size + 1 }

// Whether a price is at least half of the median among the peers in each condition.
pub spec fn is_plausible_in_each_condition(price: Int, peers: [Peer]) -> Bool {
  every condition: Condition {
    every median: Int {
      if is_median(median, peers.filter(peer => peer.ad.condition == condition)) {
        2 * price >= median
      }
    }
  }
}

pub fn Verdict.median(self) -> Naira {
  claim is_median(result, @group.peers)

  // The median that a buyer is shown never makes a price look absurd without a caution.
  claim if 2 * @group.ad.price < result { is_implausible(@group.ad.price, @group.peers) }

  median = @group.median()
  proof half_ask_more(@group.peers, median, 2 * @group.ad.price)
  median
}

pub fn Verdict.is_in_cheapest(self, percent: Percent) -> Bool {
  claim result == (100 * @rank <= percent * (@group.peers.size + 1))

  // Whatever share a buyer asks for, most of a bargain's group, and five sellers at least, ask
  // more.
  spec dearer = @group.peers.count(peer => peer.amount() > @group.ad.price)
  claim if result { 2 * dearer > @group.peers.size and dearer >= 5 }

  100 * @rank <= percent * @out_of()
}

// ## Lemmas

proof fn half_ask_more(peers: [Peer], median: Int, than: Int) {
  require is_median(median, peers)
  claim if than < median { 2 * peers.count(peer => peer.amount() > than) >= peers.size }

  counts_overlap(peers, peer => peer.amount() >= median, peer => peer.amount() <= than)
}

proof fn plausible_by_medians(price: Int, peers: [Peer]) {
  claim is_implausible(price, peers) or is_plausible_in_each_condition(price, peers)

  prove every condition: Condition {
    every median: Int {
      if is_median(median, peers.filter(peer => peer.ad.condition == condition))
          and 2 * price < median {
        is_implausible_in(condition, price, peers)
      }
    }
  } by {
    alike = peers.filter(peer => peer.ad.condition == condition)
    if is_median(median, alike) { half_ask_more(alike, median, 2 * price) }
  }
}
