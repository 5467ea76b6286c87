// Widens an ad's group until it has enough sellers, and ranks the ad in it.
part of market

// Judges an ad in the narrowest scope that has enough sellers left, whether or not a wider one
// would flatter it.
fn Market.judge(self, ad: Ad, now: Moment) -> Verdict? {
  claim if @has_latest_ads() { @is_judged(ad, now, result) }

  var group = Group(ad, now)
  loop {
    invariant @lists_peers(group)
      and has_current_prices(group)
      and has_fair_amounts(group, @catalogue)

    // Each scope that has been left behind had too few.
    invariant if @has_latest_ads() {
      @is_narrowest(ad, group.scope, now) and @has_narrower_scopes(group)
    }

    @gather(edit group)

    // A group that's this small has every seller in its scope, as `has_too_few` needs to know.
    proof if @has_latest_ads() {
      if group.peers.size < verdicts.min_peers { no_more_sellers(self, group, verdicts.min_peers) }
      if group.peers.size < always_enough_sellers {
        no_more_sellers(self, group, always_enough_sellers)
      }
    }

    verdict = rank_without_token_prices(group)
    if verdict is not none { return verdict }

    // Any token prices go along, and the wider group draws its own line.
    if not group.widen() { return none }
  }
}

// Returns none if too few sellers are left.
fn rank_without_token_prices(gathered: Group) -> Verdict? {
  // `rank_in` tests the size of what's left, which is the test that decides. This one saves copying
  // a group that's already too small, and keeps out an empty one, which has no median.
  if gathered.peers.size < verdicts.min_peers { return none }
  verdicts.rank_in(gathered.without_token_prices())
}
