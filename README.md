# Cheap for What It Is
A classified ads broker. The site feeds it ads over TCP, and buyers subscribe to bargains such as "the cheapest fifth of Firman SPG3000 generators", or of small generators of any make. Each new ad is ranked among the recent prices of its peers, so what counts as cheap moves with the market.

## Running it
Build it with `stet build`, and start it with a token for the site's feed:

    export FEED_TOKEN=$(od -An -N16 -tx1 /dev/urandom | tr -d ' ')
    FEED_TOKENS=site:$FEED_TOKEN tmp/main --listen 127.0.0.1:7000 --data data &

Once it says that it's listening, play a buyer and the site, in bash:

    exec 3<>/dev/tcp/127.0.0.1/7000 4<>/dev/tcp/127.0.0.1/7000
    echo 'SUB firman-spg3000 * lagos 20' >&3
    echo "FEED $FEED_TOKEN" >&4
    for i in 1 2 3 4 5 6 7 8 9; do echo "AD a$i seller$i firman-spg3000 used abuja 2${i}0000"; done >&4
    echo 'AD a10 bola firman-spg3000 used lagos 185000' >&4
    head -n 2 <&3

The buyer gets `OK 1 0`, and then this, all on one line:

    MATCH {"subscription":1,"number":10,
      "ad":{"id":"a10","seller":"bola","model":"firman-spg3000","condition":"used","city":"lagos","price":185000},
      "posted":"…","rank":1,"out_of":10,"median":250000,"caution":false,"scope":"country",
      "group":[{"ad":{"id":"a9",…},"posted":"…"},…]}

### Kinds
Most models have too few sellers to judge a price by. So the site can put models that are alike in a **kind**, and give each a **worth**, such as its list price in thousands. To carry on, with a new buyer:

    exec 5<>/dev/tcp/127.0.0.1/7000
    echo 'SUBKIND small * * 20 0' >&5
    echo 'KIND small firman-spg3000 300' >&4
    echo 'KIND small honda-eg3000 600' >&4
    echo 'AD h1 chidi honda-eg3000 used lagos 400000' >&4
    head -n 2 <&5

Nobody else sells that Honda, so it's ranked among the ten Firmans, each at double its price. It's a bargain, though it costs more than any of them:

    MATCH {"subscription":1,"number":1,"ad":{"id":"h1",…,"price":400000},
      "posted":"…","rank":2,"out_of":11,"median":500000,"caution":false,"scope":"kind",
      "group":[{"ad":{"id":"a10",…,"price":185000},"posted":"…","counts_as":370000},…]}

### In production
There's no TLS, so keep the feed on a private network or behind a TLS proxy. Recent ads are held in memory and saved in the data folder. In one run, 200,000 ads posted within a minute took 490 MB, or 540 MB with every model in a kind. Keep the ads within half of the memory limit, which is `STET_MEMORY`, or else the container's or the machine's memory.

**Four connections fit for every 3 MB of that limit,** counting feeds: 682 in 512 MB, and 5,461 in 4 GB. They may also take at most three quarters of the process's file descriptors. The rest get `ERR busy`. That leaves room for the ads even if every buyer stops reading.

Writes take turns. An ad steps over its peers' older ads in its own city, but in any wider scope it only looks at each seller's latest ad for each model. So 32,000 ads from 8 dealers in a kind of 50 models load in about 20 s, or twice the time with no kind. Ads that an older broker saved are still stepped over, until their seller next posts for that model and condition.

An older broker's data folder opens as it is, but that broker may then refuse it. So copy the folder first if you might go back.

## How an ad is judged
Its **group** is one ad from each of up to 29 other sellers, from the last 14 days. It's **gathered** from the first **scope** below. While fewer than 9 sellers would be left without its token prices, the next scope adds to it. Each adds its latest arrivals first, whatever their model. If too few are still left after the last, the ad is unranked and nobody is sent it.

| Scope | Model | Condition | Place |
|-|-|-|-|
| `city` | the same | the same | the same city |
| `country` | the same | the same | anywhere |
| `kind` | the others of its kind | the same | anywhere |
| `same_or_worse` | the same, and the others of its kind | one worse: tokunbo for a new item, and used for a tokunbo one | anywhere |
| `same_or_worse` again | the same, and the others of its kind | two worse: used for a new item | anywhere |

A model that's in no kind is only compared with itself. A peer of another model **counts as** its price, times the worth of the judged ad's model, divided by the worth of its own. That's rounded down, and held within 1 to 1,000,000,000,000. The rank, the median and the caution all take that amount for its price.

Peers with a token price are then left out, as described below, and "the group" means those that are left.

Its **rank** is 1 plus the number in the group who ask the same or less, **out of** the group and itself. It's in the cheapest 20% if `rank / out_of` is at most 20%. It carries a **caution** if it's under half of the group's **median** price, or of the median among the group's peers in any one condition, however few. Of two middle prices, the median is the higher.

Only the group's prices can raise a caution. So if nine sellers ask little for a new item, a tenth like them has no caution, whatever tokunbo ones cost.

### Token prices
Some sellers type 1,000 naira to mean "call for price". So each peer with a **token price** is left out of a gathered group. That's an amount under a tenth of the gathered group's median, and exactly a tenth stays. A peer of another model goes by what it counts as. The match shows only the peers that are left, and the rank, `out_of`, the median and the caution all go by those.
- The line is drawn once for a gathered group. The new median doesn't leave out any more.
- The seller's older ad doesn't count in the token price's place, and a group of 29 isn't topped up again.
- If fewer than 9 are left, the gathered group widens to the next scope. It takes its token prices along, and the line is drawn afresh for the wider group.
- An ad with a token price is itself taken, numbered, judged and sent like any other. It's still gathered for later groups, so if the market really crashes, the low prices count once they're the majority.
- A bargain that an older broker kept still has any token prices in its group.

### If the clock is wrong
An ad or a kept bargain that's dated more than 24 hours ahead of the broker's clock has lapsed, just as an old one has. Such an ad is in no new group, takes no quota, and is a new ad if it's sent again. Such a bargain isn't sent.

The broker looks for them as it starts and once a second, and removes them. So by the time that it has run for an hour on that clock, they're gone for good, and don't count again when their date comes. Their numbers aren't given out again. It can't tell which clock was right, so there are two limits, besides the settled one on a clock that jumps forward:
- A clock that was up to a day fast lets prices count for that much longer.
- A clock that's set back by more than a day loses the ads that are then over a day ahead, even if it's soon put right. The site must send them again.

## The protocol
A request is a line of words, and gets one line back, in order. Matches come between the replies.

| Request | Reply |
|-|-|
| `SUB model condition city percent [after]` | `OK subscription number`, and then a `MATCH` for each bargain after that number |
| `SUBKIND kind condition city percent [after]` | The same, by the kind's numbers. The kind needn't exist yet |
| `UNSUB subscription` | `OK` |
| `FEED token` | `OK`, and the connection may then send the next four |
| `AD id seller model condition city price` | `OK rank 2 of 10 city`, which may end in `caution`, or `OK unranked`, or `OK repeat` |
| `REMOVE id` | `OK`, whether or not there was such an ad |
| `KIND kind model worth` | `OK`. It replaces any kind and worth that the model had |
| `UNKIND model` | `OK`, whether or not it was in a kind |

- Ids and names are 1 to 64 ASCII letters, digits, `-`, `_` or `.`, as in `port-harcourt`. Models, kinds, conditions and cities ignore case, and the ids of ads and sellers don't.
- From best to worst, a condition is `new`, `tokunbo` (used abroad) or `used`. A price is 1 to 1,000,000,000,000 whole naira.
- A worth is 1 to 1,000,000. A kind may have 50 models, and may share a model's name. The catalogue never lapses. A change to it applies to each ad that's judged afterwards, even if its peers came before, and kept bargains stay as they were.
- An ad belongs to the kind, if any, that its model was in when it arrived or was last edited. It takes that kind's next number as well as its model's.
- In `SUB` and `SUBKIND`, the percent is 5 to 50, and the condition and the city may be `*`. They choose which ads you get, and not what those are compared with.
- Subscriptions end with their connection. To carry on, pass the last number that the subscription gave you as `after`, or 0 for all that's kept. If a connection is cut partway through a line, ignore that line. A bargain is kept for a day, unless its ad is edited or removed.
- A client that closes its sending side, as `nc -N` does, first gets all that its subscriptions had waiting. The connection then closes, without waiting for new ads. One that reads nothing for a minute is still cut off.
- An `AD` with a known id is an edit, and is judged afresh. If nothing differs it's a repeat, which changes nothing. A write is on disk before its `OK`, so after a lost connection, resend those that got no reply. If several of them are for one id, or one model's kind, resend only the last, or buyers may be alerted to the earlier ones again.

A refusal is `ERR` and a word: `arguments` for the wrong number of them, the name of a bad argument such as `price`, or `quota`. These also close the connection: `unknown` (no such command), `too_long`, `denied` (no valid token), `busy` (try later) and `down` (a write may not have been saved).

## Settled limits
- **The numbers are fixed.** A price counts for 14 days, a group has 9 to 29 sellers, and half is the line for a caution.
- **The site vouches for the worths.** The broker can't check one, so a wrong one can make false bargains.
- **The site vouches for its sellers.** The broker can't tell that two ids are one person.
- **Requests carry no version.** The broker takes a resent older price, or a resent ad that has since been removed, for news, and alerts buyers again. So follow the advice on resending above.
- **Buyers have no account or rate.** Thousands of them can take every connection, and can slow the ads if they watch the ad's own model or kind, or are catching up. Limit them at a proxy, and have the feed connect from an address that no buyer shares, or a full broker may lock it out.
- **A group isn't widened to suit a small percent.** So a buyer of the cheapest 5% gets nothing from a group of 9 to 18.
- **Any edit can alert buyers again,** even a price rise.
- **A huge placeholder price counts as real.** One can put a caution on honest ads, and half a group of them push out the real prices.
- **When a group widens, a price that was a token may count,** and a caution may be lost.
- **A clock that jumps forward lapses ads and bargains for good,** even if it's soon put right. The site must send the ads again.
- **A bargain that an older broker judged by future prices is still sent,** for the rest of its day.
- **Restoring older data may give numbers out again.** The broker doesn't check for that as it starts, whether it's an old backup, a log that's cut short or an empty folder. Buyers should then resume from 0, or they may get `ERR after` or miss bargains.

## What's proved
Here an ad is **recent** if it's under 14 days old and dated at most a day ahead. A seller is **eligible** if they have a recent ad in the scope, and aren't the judged ad's own seller. What a peer of another model **asks** is the amount that it counts as.

**Posting**
- An ad is taken, unless it repeats a recent ad or its seller already has 200 other recent ads for that model. A repeat or a refusal changes nothing.
- It's ranked in the narrowest scope that has nine eligible sellers left once token prices are out, and is unranked only if none has. Whatever they ask, 17 eligible sellers in a scope are enough.
- The gathered group has every eligible seller in that scope, or else 29 of them. Its ads are all recent, and none has been removed or replaced by an edit.
- The ad is ranked among exactly the gathered peers who ask at least a tenth of the gathered median. At least half of them stay, and all do if none asks over ten times what another does.
- It's compared with another model only if the catalogue then has both in one kind, only at the amount that their worths give, and only if its own model has fewer than nine sellers left in its condition.
- A new item is compared with used ones only if fewer than nine new and tokunbo sellers are left together.
- It takes the next number of its model and of the kind that its model is then in, and of no other.
- It's kept as a bargain, under just those numbers, exactly when it's in the cheapest 50%.
- An edit or a removal takes away that ad's old bargain, and no other ad or bargain.
- Each step of the job that removes ads dated over a day ahead takes at least one, if there are any, and no other ad.
- No request or background job leaves a bargain whose ad has changed or gone, gives a number out again, or adds or alters a bargain under a number that's already been given.

**The catalogue.** Putting a model in a kind, or taking it out, changes no other model. `KIND` is refused exactly when the model would be the kind's 51st, and then nothing changes.

**Each match,** as its JSON reads back:
- Its group has at least 9 sellers, each of them once, and neither the ad itself nor its seller.
- Each peer is in the place and condition that the stated scope allows, never in a better condition, and was under 14 days old. None is of another model if the scope is `city` or `country`.
- A peer has `counts_as` exactly if it's of another model.
- The rank and the median are exact for that group.
- There's a caution exactly when at least half of the group, or of its peers in any one condition, ask more than double the price. So a price always has one if it's under half of the stated median, or of any condition's median in the group.
- Its ad, group, scope, time and number are those of the kept bargain.
- Most of a bargain's group, and five sellers at least, ask more.

**Subscriptions**
- A subscription starts just after the number that it's given, or else with the next ad.
- It yields only kept bargains, under a day old and dated at most a day ahead, of the model or kind, condition, city and percent that it asked for. Their numbers only rise, so it yields none twice, however the catalogue changes.
- It passes over no such bargain. While it's behind, each step moves it on, and once it has caught up, none is left.
- Each bargain that it yields is written to the connection as one `MATCH`, unless the connection ends first.

**Output.** A connection hands each reply or match to the network before it writes the next, and before it saves another change. Other connections carry on meanwhile.

**Access.** A connection can't change the market until a token that it sent has been accepted. The only other changes are made by the jobs that free lapsed rows.

### Where the proofs stop
- They leave out a full memory and a failing disk, for which a good `AD` or `KIND` may get `ERR down`.
- A token price is defined by the gathered median, and not by what the seller meant. If over half of a gathered group ask 1,000, those prices all count. If half ask 99,999,999, the real prices are the ones left out.
- They take the word of Stet's libraries for the store's tables and indexes, for checking tokens, and for sending bytes.
- They cover a market that began empty and has only been changed by the broker. Nothing checks at startup that the saved ads, bargains and numbers agree with each other.
- They take the time as they're given it, and an ad's age by its date. They take a seller's id as the site gives it.
- They say what a call does if it returns, and not that the broker never panics or stalls.

## What's checked as it runs
Names, ids, prices and percents are checked as a line is parsed. A saved bargain's rank and group are checked when it's read from disk. Its caution is worked out from that group each time it's sent.

## What's only tested
- Which ads are gathered: the latest 29 sellers, each by their latest ad, with a narrower scope's peers kept when it widens. So it's also only tested that no older ad or further seller takes a token price's place. The tests compare the broker with a plain model over random histories, which include changing kinds, token prices, and buyers who read slowly and resume.
- That leaving out token prices takes no caution away from an ad that's still ranked in the same scope. If they make a group widen, the caution goes by the wider group, and may be lost.
- That a connection wakes when there's a bargain, labels it with the right subscription, remembers what it has already sent, and uses the right time. The tests have racing feeds, buyers who come and go, and one who's cut off for reading nothing.
- That a change wakes only the buyers whose model or kind has a new ad, so that 5,000 others cost an ad next to nothing.
- That dealers' older ads don't make an ad slower to judge within its kind.
- That a client who closes its sending side gets its whole backlog, and then the end.
- That confirmed ads, edits, removals and changes of kind survive crashes, power failures and disk faults.
- That an older broker's data opens, and its bargains keep their number, group and rank. The order of its ads in a kind's group.
- That buyers who read nothing cut off neither the feed nor each other, with every connection taken and the ads in half of the memory. slow/ has a larger run, which the gate leaves out.
- That the jobs run: ads and bargains are freed when they lapse, and not before, the catalogue isn't, and those from a fast clock are gone within the hour, through restarts and disk faults.
- That the token isn't logged or saved, and that a near guess is refused like any other.
- That each request is read and carried out as it was sent, and what its reply says. That includes the rank and the caution in the reply to an `AD`.
- `ERR busy`, timeouts, and that the quotas on ads and subscriptions are enforced.
