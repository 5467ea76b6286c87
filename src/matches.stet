// The JSON in which a buyer is sent a bargain.
import json { Json }
import ./ads { Ad, Naira }
import ./groups { Peer }
import ./market { Bargain, Number }
import ./verdicts

pub data Match is Json {
  subscription: Int,
  number: Number,
  ad: Ad,
  posted: Moment,
  rank: Int,
  out_of: Int,
  median: Naira,
  caution: Bool,
  scope: Text,
  group: List<Peer>,
}

// SPEC.md's rules, as a buyer could check them from a match alone.
spec fn Match.is_honest(self) -> Bool {
  @group.size >= 9
    and (every peer in @group { peer.ad.id != @ad.id and peer.ad.seller != @ad.seller })
    and (every i in 0..@group.size {
      every j in 0..i { @group[i].ad.seller != @group[j].ad.seller }
    })
    and (every peer in @group { @shows_amount(peer) })
    and @rank == 1 + @group.count(peer => peer.amount() <= @ad.price)
    and @out_of == @group.size + 1
    and @caution == verdicts.is_implausible(@ad.price, @group)
    and groups.is_median(@median, @group)
    and (@caution or 2 * @ad.price >= @median)
    and (@caution or verdicts.is_plausible_in_each_condition(@ad.price, @group))
    and (every peer in @group { @is_like(peer.ad) and @posted - peer.posted < 336h })
}

// Whether a peer's amount is the one that a buyer reads, which is `counts_as` just for another
// model.
spec fn Match.shows_amount(self, peer: Peer) -> Bool {
  if peer.ad.model == @ad.model {
    peer.counts_as is none and peer.amount() == peer.ad.price
  } else {
    peer.counts_as == peer.amount()
  }
}

// Whether another ad is as close to this one as the scope says.
spec fn Match.is_like(self, other: Ad) -> Bool {
  match @scope {
    "city" =>
      other.model == @ad.model and other.condition == @ad.condition and other.city == @ad.city
    "country" => other.model == @ad.model and other.condition == @ad.condition
    "kind" => other.condition == @ad.condition
    "same_or_worse" =>
      other.condition == @ad.condition or @ad.condition is :new or other.condition is :used
    else => false
  }
}

pub fn encode(subscription: Int, bargain: Bargain) -> Text {
  claim json.try_decode<Match>(result) is some(sent)
    and sent.is_honest()
    and sent.subscription == subscription
    and sent.number == bargain.number
    and sent.ad == bargain.verdict.group.ad
    and sent.posted == bargain.verdict.group.now
    and sent.scope == bargain.verdict.group.scope.label
    and sent.group == bargain.verdict.group.peers

  verdict = bargain.verdict
  json.encode(Match {
    subscription,
    number: bargain.number,
    ad: verdict.group.ad,
    posted: verdict.group.now,
    rank: verdict.rank,
    out_of: verdict.out_of(),
    median: verdict.median(),
    caution: verdict.needs_caution(),
    scope: verdict.group.scope.label,
    group: verdict.group.peers,
  })
}
