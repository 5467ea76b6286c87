// Widens an ad's group until it has enough sellers, and ranks the ad in it.
part of market

// Judges an ad in the narrowest scope that has enough sellers left, whether or not a wider one
// would flatter it.
fn Market.judge(self, ad: Ad, now: Moment) -> Verdict? {
  claim if @has_latest_ads() { @is_judged(ad, now, result) }

  var group = Group(ad, now)
  loop {
    invariant group.ad == ad and group.now == now
    invariant @lists_peers(group)
      and has_current_prices(group)
      and has_fair_amounts(group, @catalogue)

    // Each scope that has been left behind had too few.
    invariant if @has_latest_ads() {
      @is_narrowest(ad, group.scope, now) and @has_narrower_scopes(group)
    }

    @gather(edit group)
    proof if @has_latest_ads() {
      if group.peers.size < 9 { no_more_sellers(self, group, 9) }
      if group.peers.size < 17 { no_more_sellers(self, group, 17) }
    }

    if group.peers.size >= verdicts.min_peers {
      verdict = verdicts.judge(group.without_token_prices())
      if verdict is not none { return verdict }
    }

    // Any token prices go along, and the wider group draws its own line.
    if not group.widen() { return none }
  }
}
