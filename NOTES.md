# Notes

## Open questions
SPEC.md is a short brief, so these are choices that the owner may want to change.
- **How recent, and how few?** A price is recent for 14 days. A group is one ad each from up to 29 other sellers, and fewer than 9 is too few.
- **How far may a comparison widen?** From the ad's city to the whole country, and then by one worse condition at a time. It never takes in a better condition or another model, since either would make an ordinary price look cheap. So "a kind of generator" is one model.
- **What's implausibly low?** A price is, if it's under half of its group's median, or of the median among its peers in any one condition, however few.
- **Should a request carry the ad's version?** It doesn't, so the broker takes a resent older price, or a resent ad that has since been removed, for news, and alerts buyers again. README.md tells the site how to avoid that. With versions the broker could ignore them itself.
- **Should buyers be limited?** Anyone may subscribe, stay connected for good and ask for the day's bargains again and again. 2,000 connections with 50 subscriptions each to one model slowed its ads from 0.3 ms to 70 ms each, and 500 that were catching up slowed every ad to 80 ms. Buyers who take every connection also lock out a feed at their own address, as behind a shared proxy. The alternatives are accounts or a rate for buyers, and a port of its own for the feed.
- **What if older data is restored?** The broker refuses a log that's damaged in the middle. But it starts from an old backup, a log that's cut short or an empty folder (unless `DATA_THERE=1`), and then gives numbers out again. A buyer who resumes gets `ERR after`, or misses the bargains up to their old number. The alternative is a number that also says which history it's from.
- **Who posts ads?** The site does, with a token, and it vouches for each seller's id. The broker can't tell that two ids are one person. Buyers need no account.

## Rules that must always hold
1. An ad is never compared with itself, or with another ad from its own seller.
2. Each seller counts at most once in a group.
3. The rank that I'm told is exact for the group that I'm sent.
4. With too few comparable ads, nothing is called a bargain.
5. Nothing looks cheap because it was compared with old prices, another model or a better condition.
6. If a price is under half the median of the group that I'm sent, or of any condition in it, it comes with a caution.
7. I'm sent the bargains that I subscribed to, once for each subscription, and no others.
8. A new item is compared with used ones only when new and tokunbo sellers together are too few.
9. No price counts that's 14 days old, or dated more than a day ahead.

## Other rules
- An ad is judged once, when it arrives. Later prices don't make it a bargain or take that back, and an unranked ad isn't judged again when peers turn up.
- An ad's age counts from when the broker received it, or its last edit, by the broker's clock. One that's sent again after 14 days is a new ad.
- An edit or a new id can alert buyers again, even if it's the same item at a higher price.
- Unranked and cautioned prices count in later groups, or the broker could never learn that a market has crashed. A removed ad doesn't, and its seller's previous ad counts in its place.
- A bargain that an older broker kept has the number, group and rank that it was given, and a caution if today's rule gives it one.
- A match that's been sent isn't recalled, and a kept bargain's group still shows peers that have since been removed.
- A group isn't widened to suit a small percent. The cheapest 5% takes a group of at least 19.
- A seller may have 200 recent ads for each model, and a connection 50 subscriptions. An edit that would pass the quota is refused, and the ad stays as it was. A line may have 1,024 bytes.
- A connection that is neither a feed nor subscribed is closed after 5 silent minutes. One that reads nothing for a minute while output is waiting is closed too.
- A client that closes just its sending side has ended its connection, even if it hasn't caught up.
- When memory is nearly full, an ad that adds data gets `ERR down`. Removals still work.
- A public address may try 30 wrong tokens, and then one every 2 seconds. Beyond that it gets `ERR busy`, unless the token that it tries has 16 bytes or more.
