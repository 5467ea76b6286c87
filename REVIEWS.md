# Reviews

## 2027-01-09, at eee8e2f
One bug, of speed. I found no wrong rank, group or delivery, no lost write and no panic. Ads below are `used`, in `lagos` and from different sellers, unless a case says otherwise.

### Bugs
**1. A kind that a few dealers stock takes minutes to load, and holds up other feeds.**
- Input: `KIND k m0 100` to `KIND k m49 100`. Then, on one feed, `AD d{d}-{m}-{i} d{d} m{m} used lagos 200000` for each `i` in 0 to 79, each `m` in 0 to 49 and each `d` in 0 to 7. That's 32,000 ads from 8 dealers, each at 40% of their quota.
- Right answer: `OK unranked` for each, in seconds. The same ads take 8 s without the `KIND` lines, and get the same replies, since there are only 8 sellers.
- What it did: it took 320 s, and half of the ads took 54 s. While that feed then edited its ads, a second feed's ads for an unrelated model took 18 to 31 ms each, up from under 0.5 ms.
- It takes a kind with few sellers and many ads: 4,000 such ads took 3 s. README.md gives the worst time for one ad, but not what that adds up to.

### For the owner to decide
The first three follow README.md's rules for token prices.

1. **One token price can stop a model's bargains.** This is the open question in NOTES.md. `c` and `c2` are in one kind at equal worths. Twenty ask 200000 for a `c2`, and eight for a `c`. A `c` at 150000 gets `OK rank 1 of 29 kind`. Once a ninth seller asks 1000 for a `c`, it gets `OK unranked` and nobody is sent it. Before this ticket it got `OK rank 2 of 10 city`, which is in the cheapest fifth. SPEC.md says to widen "when examples are few", so I'd let every scope widen.
2. **A city that widens can bring its token price back.** Eight ask 200000 and one asks 1000, and eight more ask 1000 in `kano`. An ad at 150000 gets `OK rank 10 of 18 country`, ranked against all nine tokens, where it used to get `OK rank 2 of 10 city`. One at 900 is sent with a median of 1000 and no caution, where it used to have one. Should a price that was a token in the city stay out?
3. **A city that widens can lose a caution.** Eight ask 200000 and one asks 1000, and twelve ask 150000 in `kano`. An ad at 90000 gets `OK rank 1 of 21 country`, where it used to get `OK rank 2 of 10 city caution`. README.md said that leaving out token prices never takes a caution away. I corrected that sentence, since the reply is right for the group that's sent, and is the same without the token ad.
4. **Huge placeholder prices can push out the real ones.** Nine ask 200000 and nine ask 99999999. The real nine are left out as tokens, so an ad at 250000, dearer than all of them, gets `OK rank 1 of 10 city caution`. It used to be 10 of 19. That's the ticket's rule, and it takes half of a group.
5. **A clock that jumps forward erases the market.** In a simulated run, the clock was 15 days fast for about two minutes, and was then put right. Every ad and bargain was gone, and the next ad was unranked. "If the clock is wrong" in README.md gives two limits, and this isn't one of them.

These can hurt a user too, but the owner has settled them, and each did as README.md says:
- A resent ad that had been removed was ranked afresh.
- A worth that was ten times too high made 1100000 the cheapest among peers at 200000.
- Buyers who took every connection left a feed at their address with `ERR busy`.
- A log that was cut in half opened, and a model's number went back from 200 to 58. On an old backup, a buyer who resumed from their last number missed three new bargains, with no error.

### What I tried
- **A separate model,** written from README.md, against the built broker: 60,000 random steps with token prices, ties, kinds, extreme worths, edits, removals and kills. Every reply and all 2,865 matches agreed.
- **Lines:** CRLF, tabs, non-ASCII and invalid text, each end of the ranges for a price and a percent, 1,024 and 1,025 bytes, HTTP, a line split around a match, and an `AD` cut off within its price. A stranger's writes were all denied.
- **Races and restarts:** six feeds and a resuming buyer, through 12 kills and shutdowns. All 140,730 confirmed ads were kept, and no match was lost or doubled.
- **Data:** the previous build's data, a second broker on one folder, a linked folder, one replaced in use, a damaged or missing log, a file that can't grow, and full memory with a restart.
- **Buyers:** 50 subscriptions catching up on 30,000 ads delayed a post by 11 ms at most. A silent feed and subscriber outlasted 5 minutes. With a backlog, a buyer who read 4 KB a second stayed connected. One who read 1 KB a second was cut off after two minutes, which I put down to the listener's write timeout on loopback.
- **The claims,** read against each thing that README.md calls proved. The next commit corrects its wording.

## 2027-01-09, again, at 158f587
Two more bugs, of speed and of memory. I found no wrong rank, group or delivery, and no lost write. The code hasn't changed since the review above, so its bug is still open.

### Bugs
**1. Quiet buyers slow every ad, even of models that they didn't subscribe to.**
- Input: 5,000 connections each send `SUB other{i} * * 20`, and then nothing. One feed sends `AD a{i} s{i} m{i mod 30} used lagos 200000` for each `i` in 0 to 9,999. There are no kinds, and no buyer is sent anything.
- Right answer: the same replies in a second or so. The ads take 1.2 s with no buyers, and the broker from before kinds (aa6f3f5) takes 1.1 s with all 5,000.
- What it did: it took 285 s. With 1,000 buyers it took 37 s. Spreading the ads over 16 feeds took 28 s with 5,000.
- It began at 45f0ebb. With 1,000 buyers, 1,000 ads take 2.7 s there, and 0.1 s at its parent.
- README.md's settled limits say that thousands of buyers "can slow the ads". But the owner settled that before kinds, on figures for buyers who all watched the ad's own model or were catching up. These buyers are only waiting for other models, as most real ones would be.

**2. Buyers who read nothing can use up the memory, and get the feed's connection reset.**
- Input: with `STET_MEMORY=512M`, post 18,000 ads in 20 models, at falling prices and with 64-byte names. They take 237 MB, which is within the half that README.md allows them. Fill all the other connections (4,075) with buyers who each send 49 `SUB`s for models that have no ads, with 8-byte names. Each then sets a 4 KB receive buffer, sends `SUB model * * 50 0` for a model with ads and 1,000 lines of `UNSUB 99`, and reads nothing. Meanwhile the feed posts 20 ads at a time.
- Right answer: the feed gets a reply to each ad, and nobody is cut off before a minute has passed. README.md says that "buyers who read nothing fit in memory, with every connection taken".
- What it did: within seconds it logged `task stopped: Memory`, and reset about 900 of the buyers. In both runs it reset the feed too, with no `ERR`. With 64-byte names in the `SUB`s it reset 1,300 to 1,500 buyers, and the feed in one run of eight.
- It takes a stranger who means harm, but no token. The broker stayed up, the feed could sign in again at once, and every confirmed ad was kept. With 10,000 ads, or two subscriptions each, nobody was reset.

### For the owner to decide
Each follows a rule in NOTES.md or README.md, and could hurt a user.

1. **A buyer of the cheapest 5% gets nothing from a city with 9 to 18 sellers.** A hundred ask 200000 in `kano`, and some more in `lagos`, where an ad then asks 120000. `SUB … * lagos 5` is sent it if `lagos` has 8 other sellers, or 19. With 9 or 18 it isn't, though it's the cheapest in the country, and no price could be. The buyer isn't told.
2. **A seller can alert buyers as often as they like.** Ten ask 200000. An eleventh asks 150000, and raises that by 1 naira 99 times. A buyer of the cheapest fifth gets 100 matches for the one ad. Should an edit alert buyers only if its price has fallen?
3. **One placeholder price can put a caution on honest ads.** Eight ask 500000 for a `new` item, and one asks 99999999 for a `tokunbo` one. A `new` one at 450000 gets a caution, and so does one at 900000. The review above needed half of a group to do harm with such a price, and this takes one seller.
4. **A client that closes its sending side gets part of its backlog, with no error.** After `SUB h * * 50 0` and a half-close, which is what `nc -N` does, it got 16 or 32 of about 2,000 matches. That looks like the whole list.

As README.md warns, nine `new` ads at 50000 let a tenth at 45000 go without a caution, beside twenty `tokunbo` ones at 400000.

### What I tried
- **Lapsing, in the built broker,** on data that a scratch build had dated back. A bargain went after its day, and peers and a full quota after their 14 days, each within a few seconds. Starting on 200,000 lapsed ads freed their memory and disk in about 10 s, and held up a post by 21 ms at most.
- **Kills while it tidies up:** 25 on data with lapsed ads and bargains, as a feed edited them, and four around a rewrite of the log. Every confirmed ad was kept, and the kind's number that I watched never went back.
- **A feed that streams without waiting for replies:** 20,000 ads followed by a half-close, or with a blank or overlong line in the middle, and one stream that lasted nearly five minutes. Each ad up to the end or the bad line got its reply.
- **Mixed use of a connection:** a feed that also subscribes got exactly its 2,507 bargains, in order. An `UNSUB` during a long catch-up was answered after 31 more matches. 500 subscriptions that matched nothing in 60,000 ads held up a post by 16 ms at most.
- **Memory:** filling it with names of four lengths, restarting, removing half and filling it again. One stalled buyer held on to nothing through 60,000 edits.
- **Prices** such as `+100`, `1_000`, `1,000`, `1e3`, 2^64 + 1 and 900 leading zeros.
- **Dealers in one model, with no kind:** 28 of them reached their quota in 5 s.
