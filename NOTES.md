# Notes

## Open questions
None.

The owner has settled the 14 days, the 9 to 29 sellers, half as the line for a caution, the site vouching for sellers and worths, no versions on requests, no account or rate for buyers, restoring older data, no widening for a small percent, alerts on any edit, huge placeholder prices, what widening does to tokens and cautions, a clock that jumps forward, and that a bargain which an older broker judged by future prices is still sent. README.md gives each under "Settled limits".

## Rules that must always hold
1. An ad is never compared with itself, or with another ad from its own seller, of any model.
2. Each seller counts at most once in a group, however many of its models they sell.
3. The rank that I'm told is exact for the amounts in the group that I'm sent.
4. With too few comparable ads, nothing is called a bargain.
5. Nothing looks cheap because it was compared with old prices or a better condition.
6. If a price is under half the median of the group that I'm sent, or of any condition in it, it comes with a caution.
7. I'm sent the bargains that I subscribed to, once for each subscription, and no others, even if I resume or models change kind.
8. A new item is compared with used ones only when too few new and tokunbo sellers are left once token prices are out.
9. No price counts in a new group if it's 14 days old, or dated more than a day ahead.
10. An ad is compared with another model only within its kind, only at the amount that their worths give, and only if its own model has too few sellers left in its condition once token prices are out.
11. A model's or a kind's numbers never go back, even if the kind is emptied.
12. No newly judged ad is ranked against a token price, which is an amount under a tenth of its gathered group's median, and no other gathered peer is left out.
13. Buyers who wait for other things, or who read nothing, never stall or cut off a connected feed. While the ads are within half of the memory, no such buyer is cut off before their minute is up.
14. An ad is ranked in the narrowest scope that has nine sellers left, and is unranked only if none has.
15. Closing my sending side loses me no bargain that was waiting.

## Other rules
- An ad is judged once, when it arrives. Later prices, kinds and worths don't make it a bargain or take that back, and an unranked ad isn't judged again when peers turn up.
- An ad's age counts from when the broker received it, or its last edit, by the broker's clock. One that's sent again after 14 days is a new ad.
- A repeat doesn't move an ad into the kind that its model has since joined. Only an edit does.
- A seller who's already in a group keeps that ad when it widens, even if they have a later one for another model.
- Ads that a broker without kinds saved count as earlier than all others. Each model's keep their order of arrival, and between models they go by date.
- A new id can alert buyers again, even if it's the same item at a higher price.
- Unranked, cautioned and token prices are gathered for later groups, or the broker could never learn that a market has crashed. A removed ad isn't, and its seller's previous ad counts in its place.
- A group that widens takes its token prices along, so such a seller's ad in another city, model or condition doesn't count instead.
- A bargain that an older broker kept has the number, group and rank that it was given, and a caution if today's rule gives it one.
- A match that's been sent isn't recalled, and a kept bargain's group still shows peers that have since been removed.
- A seller may have 200 recent ads for each model, and a connection 50 subscriptions. An edit that would pass the quota is refused, and the ad stays as it was. A line may have 1,024 bytes.
- A connection that is neither a feed nor subscribed is closed after 5 silent minutes. One that reads nothing for a minute while output is waiting is closed too.
- A client that has closed its sending side may also get a few bargains that arrive while it's sent its backlog. If a shutdown or a minute of not reading cuts that short, the connection is reset.
- When memory is nearly full, an `AD` or a `KIND` that adds data gets `ERR down`. Removals still work.
- A public address may try 30 wrong tokens, and then one every 2 seconds. Beyond that it gets `ERR busy`, unless the token that it tries has 16 bytes or more.
