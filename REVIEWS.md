# Reviews

## 2027-01-09, at eee8e2f
One bug, of speed. I found no wrong rank, group or delivery, no lost write and no panic. Ads below are `used`, in `lagos` and from different sellers, unless a case says otherwise.

### Bugs
**1. A kind that a few dealers stock takes minutes to load, and holds up other feeds.**
- Input: `KIND k m0 100` to `KIND k m49 100`. Then, on one feed, `AD d{d}-{m}-{i} d{d} m{m} used lagos 200000` for each `i` in 0 to 79, each `m` in 0 to 49 and each `d` in 0 to 7. That's 32,000 ads from 8 dealers, each at 40% of their quota.
- Right answer: `OK unranked` for each, in seconds. The same ads take 8 s without the `KIND` lines, and get the same replies, since there are only 8 sellers.
- What it did: it took 320 s, and half of the ads took 54 s. While that feed then edited its ads, a second feed's ads for an unrelated model took 18 to 31 ms each, up from under 0.5 ms.
- It takes a kind with few sellers and many ads: 4,000 such ads took 3 s. README.md gives the worst time for one ad, but not what that adds up to.

### For the owner to decide
The first three follow README.md's rules for token prices.

1. **One token price can stop a model's bargains.** This is the open question in NOTES.md. `c` and `c2` are in one kind at equal worths. Twenty ask 200000 for a `c2`, and eight for a `c`. A `c` at 150000 gets `OK rank 1 of 29 kind`. Once a ninth seller asks 1000 for a `c`, it gets `OK unranked` and nobody is sent it. Before this ticket it got `OK rank 2 of 10 city`, which is in the cheapest fifth. SPEC.md says to widen "when examples are few", so I'd let every scope widen.
2. **A city that widens can bring its token price back.** Eight ask 200000 and one asks 1000, and eight more ask 1000 in `kano`. An ad at 150000 gets `OK rank 10 of 18 country`, ranked against all nine tokens, where it used to get `OK rank 2 of 10 city`. One at 900 is sent with a median of 1000 and no caution, where it used to have one. Should a price that was a token in the city stay out?
3. **A city that widens can lose a caution.** Eight ask 200000 and one asks 1000, and twelve ask 150000 in `kano`. An ad at 90000 gets `OK rank 1 of 21 country`, where it used to get `OK rank 2 of 10 city caution`. README.md said that leaving out token prices never takes a caution away. I corrected that sentence, since the reply is right for the group that's sent, and is the same without the token ad.
4. **Huge placeholder prices can push out the real ones.** Nine ask 200000 and nine ask 99999999. The real nine are left out as tokens, so an ad at 250000, dearer than all of them, gets `OK rank 1 of 10 city caution`. It used to be 10 of 19. That's the ticket's rule, and it takes half of a group.
5. **A clock that jumps forward erases the market.** In a simulated run, the clock was 15 days fast for about two minutes, and was then put right. Every ad and bargain was gone, and the next ad was unranked. "If the clock is wrong" in README.md gives two limits, and this isn't one of them.

These can hurt a user too, but the owner has settled them, and each did as README.md says:
- A resent ad that had been removed was ranked afresh.
- A worth that was ten times too high made 1100000 the cheapest among peers at 200000.
- Buyers who took every connection left a feed at their address with `ERR busy`.
- A log that was cut in half opened, and a model's number went back from 200 to 58. On an old backup, a buyer who resumed from their last number missed three new bargains, with no error.

### What I tried
- **A separate model,** written from README.md, against the built broker: 60,000 random steps with token prices, ties, kinds, extreme worths, edits, removals and kills. Every reply and all 2,865 matches agreed.
- **Lines:** CRLF, tabs, non-ASCII and invalid text, each end of the ranges for a price and a percent, 1,024 and 1,025 bytes, HTTP, a line split around a match, and an `AD` cut off within its price. A stranger's writes were all denied.
- **Races and restarts:** six feeds and a resuming buyer, through 12 kills and shutdowns. All 140,730 confirmed ads were kept, and no match was lost or doubled.
- **Data:** the previous build's data, a second broker on one folder, a linked folder, one replaced in use, a damaged or missing log, a file that can't grow, and full memory with a restart.
- **Buyers:** 50 subscriptions catching up on 30,000 ads delayed a post by 11 ms at most. A silent feed and subscriber outlasted 5 minutes. With a backlog, a buyer who read 4 KB a second stayed connected. One who read 1 KB a second was cut off after two minutes, which I put down to the listener's write timeout on loopback.
- **The claims,** read against each thing that README.md calls proved. The next commit corrects its wording.
