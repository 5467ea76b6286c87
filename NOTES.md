# Notes

## Open questions
SPEC.md is a short brief, so these are choices that the owner may want to change.
- **How recent, and how few?** A price is recent for 14 days. A group is the latest ads of up to 29 other sellers, and fewer than 9 is too few.
- **How far may a comparison widen?** From the ad's city to the whole country, and then to items in worse condition. It never takes in a better condition or another model, since either would make an ordinary price look cheap. So "a kind of generator" is one model.
- **What's implausibly low?** A price is, if at least half of its group asks more than double. A group that was widened to worse conditions is cheaper, so it gives fewer cautions.
- **Who posts ads?** The site does, with a token, and it vouches for each seller's id. The broker can't tell that two ids are one person. Buyers need no account.

## Rules that must always hold
1. An ad is never compared with itself, or with another ad from its own seller.
2. Each seller counts at most once in a group.
3. The rank that I'm told is exact for the group that I'm sent.
4. With too few comparable ads, nothing is called a bargain.
5. Nothing looks cheap because it was compared with old prices, another model or a better condition.
6. An implausibly low price never reaches me without a caution.
7. I'm sent the bargains that I subscribed to, once for each subscription, and no others.
