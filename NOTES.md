# Notes

## Open questions
SPEC.md is a short brief, so these are choices that the owner may want to change.
- **How recent, and how few?** A price is recent for 14 days. A group is one ad each from up to 29 other sellers, and fewer than 9 is too few.
- **How far may a comparison widen?** From the ad's city to the whole country, and then to items in worse condition. It never takes in a better condition or another model, since either would make an ordinary price look cheap. So "a kind of generator" is one model.
- **What's implausibly low?** A price is, if it's under half of its group's median, or of the median among the peers in its own condition, however few.
- **Who posts ads?** The site does, with a token, and it vouches for each seller's id. The broker can't tell that two ids are one person. Buyers need no account.

## Rules that must always hold
1. An ad is never compared with itself, or with another ad from its own seller.
2. Each seller counts at most once in a group.
3. The rank that I'm told is exact for the group that I'm sent.
4. With too few comparable ads, nothing is called a bargain.
5. Nothing looks cheap because it was compared with old prices, another model or a better condition.
6. An implausibly low price never reaches me without a caution.
7. I'm sent the bargains that I subscribed to, once for each subscription, and no others.

## Other rules
- An ad is judged once, when it arrives. Later prices don't make it a bargain or take that back, and an unranked ad isn't judged again when peers turn up.
- An ad's age counts from when the broker received it, or its last edit. That's by the broker's clock, so an ad that arrived while the clock was ahead counts for that much longer. One that's sent again after 14 days is a new ad.
- An edit or a new id can alert buyers again, even if it's the same item at a higher price.
- Unranked and cautioned prices count in later groups, or the broker could never learn that a market has crashed. A removed ad doesn't, and its seller's previous ad counts in its place.
- A match that's been sent isn't recalled, and a kept bargain's group still shows peers that have since been removed.
- A group isn't widened to suit a small percent. The cheapest 5% takes a group of at least 19.
- A seller may have 200 recent ads for each model, and a connection 50 subscriptions. An edit that would pass the quota is refused, and the ad stays as it was. A line may have 1,024 bytes.
- A connection that is neither a feed nor subscribed is closed after 5 silent minutes. One that reads nothing for a minute while output is waiting is closed too.
- A public address may try 30 wrong tokens, and then one every 2 seconds. Beyond that it gets `ERR busy`, unless the token that it tries has 16 bytes or more.
