# Notes

## Open questions
None.

## Rules that must always hold
1. An ad is never compared with itself, or with another ad from its own seller, of any model.
2. Each seller counts at most once in a group, however many of its models they sell.
3. An ad is ranked in the narrowest scope that has nine sellers left once token prices are out. So it meets another model, or each worse condition, only when all the closer sellers are too few. It's unranked just when no scope has nine, and then it's never called a bargain.
4. No ad is compared with a better condition, or with a price that's 14 days old or dated more than a day ahead when the ad is judged.
5. An ad is compared with another model only within its kind, and only at the amount that their worths give.
6. No newly judged ad is ranked against a token price, which is an amount under a tenth of its gathered group's median, and no other gathered peer is left out.
7. The rank that a buyer is told is exact for the amounts in the group that they're sent.
8. If a price is under half the median of that group, or of any condition in it, it comes with a caution.
9. A buyer is sent the bargains that they subscribed to, once for each subscription, and no others, even if they resume, close their sending side, or models change kind.
10. A model's or a kind's numbers never go back, even if the kind is emptied.
11. Buyers who wait for other things, or who read nothing, never stall or cut off a connected feed. While the ads are within half of the memory, no such buyer is cut off before their minute is up.

## Other rules
- An ad is judged once, when it arrives. Later prices, kinds and worths don't make it a bargain or take that back, and an unranked ad isn't judged again when peers turn up.
- An ad's age counts from when the broker received it, or its last edit, by the broker's clock. One that's sent again after 14 days is a new ad.
- A seller who's already in a group keeps that ad when it widens, even if it has a token price, or they have a later one in another city, model or condition.
- Unranked and cautioned ads are gathered for later groups. A removed ad isn't, and its seller's previous ad counts in its place.
- A new id can alert buyers again, even if it's the same item at a higher price.
- A match that's been sent isn't recalled, and a kept bargain's group still shows peers that have since been removed.
- Ads that a broker from before kinds saved count as earlier than all others. Each model's keep their order of arrival, and between models they go by date.
- A bargain that an older broker kept has the number, group and rank that it was given, and a caution if today's rule gives it one.
- An edit that would take a seller past their quota for a model is refused.
- A client that has closed its sending side may also get a few bargains that arrive while it's sent its backlog. If a shutdown or a minute of not reading cuts that short, the connection is reset.
- When memory is nearly full, an `AD` or a `KIND` that adds data gets `ERR down`. Removals still work.
- A public address may try 30 wrong tokens, and then one every 2 seconds. Beyond that it gets `ERR busy`, unless the token that it tries has 16 bytes or more.
