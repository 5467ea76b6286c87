# Cheap for What It Is
This is a broker for a classified ads site. The site feeds it ads over TCP, and buyers subscribe to bargains such as "the cheapest fifth of Firman SPG3000 generators". Each new ad is ranked among the recent prices of similar items, so what counts as cheap moves with the market.

## Running it
In bash, build the broker, and start it with a token for the site's feed:

    stet build
    export FEED_TOKEN=$(od -An -N16 -tx1 /dev/urandom | tr -d ' ')
    FEED_TOKENS=site:$FEED_TOKEN tmp/main --listen 127.0.0.1:7000 --data data &

Once it says that it's listening, play a buyer and the site:

    exec 3<>/dev/tcp/127.0.0.1/7000 4<>/dev/tcp/127.0.0.1/7000
    echo 'SUB firman-spg3000 * lagos 20' >&3
    head -n 1 <&3
    echo "FEED $FEED_TOKEN" >&4
    for i in 1 2 3 4 5 6 7 8 9; do echo "AD a$i seller$i firman-spg3000 used abuja 2${i}0000"; done >&4
    echo 'AD a10 bola firman-spg3000 used lagos 185000' >&4
    head -n 1 <&3

The buyer gets `OK 1 0`, and then this, all on one line:

    MATCH {"subscription":1,"number":10,
      "ad":{"id":"a10","seller":"bola","model":"firman-spg3000","condition":"used","city":"lagos","price":185000},
      "posted":"…","rank":1,"out_of":10,"median":250000,"caution":false,"scope":"country",
      "group":[{"ad":{"id":"a9",…},"posted":"…"},…]}

Most models have too few sellers to judge a price by. So the site can put similar models in a **kind**, and give each a **worth**, such as its list price in thousands. Carry on with a new buyer:

    exec 5<>/dev/tcp/127.0.0.1/7000
    echo 'SUBKIND small * * 20 0' >&5
    echo 'KIND small firman-spg3000 300' >&4
    echo 'KIND small honda-eg3000 600' >&4
    echo 'AD h1 chidi honda-eg3000 used lagos 400000' >&4
    head -n 2 <&5

Nobody else sells that Honda, so it's ranked among the ten Firmans, each at double its price. It's a bargain, though it costs more than any of them:

    MATCH {"subscription":1,"number":1,"ad":{"id":"h1",…,"price":400000},
      "posted":"…","rank":2,"out_of":11,"median":500000,"caution":false,"scope":"kind",
      "group":[{"ad":{"id":"a10",…,"price":185000},"posted":"…","counts_as":370000},…]}

Stop the broker with `kill $!`. Its ads stay in the data folder, so remove that before you run the example again.

## How an ad is judged
**The broker gathers a group of peers.** That's one ad from each of up to 29 other sellers, from the last 14 days, with the latest arrivals first. It starts in the first **scope** below.

| Scope | Model | Condition | Place |
|-|-|-|-|
| `city` | the same | the same | the same city |
| `country` | the same | the same | anywhere |
| `kind` | the others of its kind, if it has one | the same | anywhere |
| `same_or_worse` | the same, and the others of its kind | one worse | anywhere |
| `same_or_worse` again | the same, and the others of its kind | two worse | anywhere |

From best to worst, a condition is `new`, `tokunbo` (used abroad) or `used`. A peer of another model **counts as** its price, times the worth of the judged ad's model, divided by the worth of its own. That's rounded down, held within the range of a price, and taken for its price in all that follows.

**It leaves out token prices.** Some sellers type 1,000 naira to mean "call for price", so a peer that asks under a tenth of the gathered median is left out. That's done once for a group, and neither the seller's older ad nor another seller fills the gap. An ad with a token price is still judged, sent and gathered like any other, so if the market really crashes, the low prices count once they're the majority.

**It widens the group if fewer than 9 sellers are left.** The next scope adds to the gathered group, with its token prices still in it, and the wider median decides afresh which to leave out. If too few are left after the last scope, the ad is unranked and nobody is sent it.

**It ranks the ad among the peers that are left,** and a match shows just those. The **rank** is 1 plus the number who ask the same or less, **out of** the group and the ad itself. An ad is in the cheapest 20% if `rank / out_of` is at most 20%. It carries a **caution** if it's under half of the group's median, or of the median among the group's peers in any one condition, however few. Of two middle prices, the median is the higher.

## The protocol
A request is a line of words, and gets one line back, in order. Matches come between the replies.

| Request | Reply |
|-|-|
| `SUB model condition city percent [after]` | `OK subscription number`, and then a `MATCH` for each bargain after that number |
| `SUBKIND kind condition city percent [after]` | The same, by the kind's numbers. The kind needn't exist yet |
| `UNSUB subscription` | `OK` |
| `FEED token` | `OK`, and the connection may then send the next four |
| `AD id seller model condition city price` | `OK rank 2 of 10 city`, which may end in `caution`, or `OK unranked`, or `OK repeat` |
| `REMOVE id` | `OK`, whether or not there was such an ad |
| `KIND kind model worth` | `OK`. It replaces any kind and worth that the model had |
| `UNKIND model` | `OK`, whether or not it was in a kind |

A refusal is `ERR` and a word: `arguments` for the wrong number of them, the name of a bad argument such as `price`, or `quota`. These also close the connection: `unknown` (no such command), `too_long`, `denied` (no valid token), `busy` (try later) and `down` (a write may not have been saved).

**For the site**
- Models, kinds, conditions and cities ignore case, and the ids of ads and sellers don't. A kind may share a model's name.
- An `AD` with a known id is an edit, and is judged afresh. If nothing differs, it's a repeat, which changes nothing.
- An ad takes the next number of its model, and of any kind that its model is in when the ad arrives or is edited.
- Kinds and worths never expire. A change to them applies to each ad that's judged afterwards, even if its peers came before.
- A write is on disk before its `OK`, so after a lost connection, resend those that got no reply. If several are for one id, or one model's kind, resend only the last. Requests carry no version, so an older price or a removed ad that's resent alerts buyers again.

**For a buyer**
- The condition and the city may be `*`. They choose which ads you get, and not what those are compared with.
- Subscriptions end with their connection. To carry on, pass the last number that you were given as `after`, or 0 for all that's kept. A bargain is kept for a day, unless its ad is edited or removed. Ignore a line that was cut off partway.
- If you close your sending side, as `nc -N` does, you get all that your subscriptions had waiting, and the connection then closes.

## Limits
**Sizes**
- An id or a name has 1 to 64 ASCII letters, digits, `-`, `_` or `.`, as in `port-harcourt`. A line may have 1,024 bytes.
- A price is 1 to 1,000,000,000,000 whole naira, a worth is 1 to 1,000,000, and a percent is 5 to 50.
- A kind may have 50 models, a seller 200 recent ads for each model, and a connection 50 subscriptions.

**Judging**
- The numbers in "How an ad is judged" can't be configured.
- The broker trusts the site. It can't tell that two sellers are one person, and a wrong worth can make false bargains.
- A group isn't widened to suit a small percent, so a buyer of the cheapest 5% gets nothing from a group of 9 to 18.
- Any edit can alert buyers again, even a price rise.
- Only the group's prices can raise a caution. If nine sellers ask little for a new item, a tenth like them has none, whatever tokunbo ones cost.
- A huge placeholder price counts as real. One can put a caution on honest ads, and if half of a group ask 99,999,999, the real prices are left out as token prices.
- When a group widens, a price that was a token may count, and a caution may be lost.

**Memory, connections and speed**
- Recent ads are held in memory. Keep them within half of the memory limit, which is `STET_MEMORY`, or else the container's or the machine's memory. In one run, 200,000 ads posted within a minute took 490 MB, or 540 MB with every model in a kind.
- Four connections fit for every 3 MB of that limit, counting feeds, which is 682 in 512 MB and 5,461 in 4 GB. They may take at most three quarters of the process's file descriptors. The rest get `ERR busy`.
- A connection is closed if it reads nothing for a minute while output is waiting. One that's neither a feed nor subscribed is closed after 5 silent minutes.
- There's no TLS, so keep the feed on a private network or behind a TLS proxy.
- Buyers have no account or rate limit. Thousands of them can take every connection, and can slow the ads that they watch or are catching up on. Limit them at a proxy, and give the feed an address that no buyer shares, or a full broker may lock it out.
- Writes take turns. Judging an ad reads its peers' older ads in its own city, but elsewhere only each seller's latest for each model. So 32,000 ads from 8 dealers in a kind of 50 models load in about 20 s, or twice the time with no kind.

**A wrong clock**
- An ad or a bargain that's dated more than 24 hours ahead has expired, just as an old one has. The ad is in no new group, takes no quota, and is new if it's sent again. The broker looks for these as it starts and once a second, so within an hour they're gone for good. Their numbers aren't given out again.
- So a clock that jumps forward, or back by more than a day, loses the ads and bargains that then look expired, even if it's soon put right. The site must send those ads again.
- A clock that was up to a day fast lets prices count for that much longer.

**Older data**
- A data folder from an earlier version opens as it is, but that version may then refuse it. Copy the folder first if you might go back.
- Its bargains are still sent for the rest of their day, even if they were judged by token prices or by prices from the future. Its dealers' older ads may be read in every scope, until the dealer next posts for that model and condition.
- Starting on an old backup, a log that's cut short or an empty folder may give numbers out again, and the broker doesn't check for that. Buyers should then resume from 0, or they may get `ERR after` or miss bargains.

## What's proved
`stet prove` checks these for every input. Here an ad is **recent** if it's under 14 days old and dated at most a day ahead. A seller is **eligible** if they have a recent ad in the scope, and aren't the judged ad's own seller.

**Posting**
- An ad is taken, unless it repeats a recent ad or its seller's quota is full. A repeat or a refusal changes nothing.
- It's ranked in the narrowest scope that has nine eligible sellers left once token prices are out, and is unranked only if none has. Whatever they ask, 17 are enough.
- The gathered group has every eligible seller in that scope, or else 29 of them. Its ads are all recent, and none has been removed or replaced by an edit. A peer of another model is in the ad's kind, and counts as what their worths give.
- Exactly the token prices are left out. At least half of the peers stay, and all do if none asks over ten times what another does.
- The ad takes the next number of its model and of its kind, and no other. It's kept as a bargain under those exactly when it's in the cheapest 50%.
- An edit or a removal takes away that ad's old bargain, and no other ad or bargain.
- Each step of the job that removes ads from the future takes at least one, if there are any, and no other ad.
- No request or job leaves a bargain whose ad has changed or gone, gives a number out again, or adds or alters a bargain under a number that's already been given.
- `KIND` and `UNKIND` change no other model. `KIND` is refused exactly when the model would be the kind's 51st, and then nothing changes.

**Each match,** as its JSON reads back
- Its ad, group, scope, time and number are those of the kept bargain.
- Its group has at least 9 sellers, each of them once, and neither the ad itself nor its seller.
- Each peer was under 14 days old, and is in a place and condition that the stated scope allows. It has `counts_as` exactly if it's of another model, which it never is in `city` or `country`.
- The rank, the median and the caution are exact for that group.
- Most of a bargain's group, and five sellers at least, ask more.

**Subscriptions and connections**
- A subscription starts just after the number that it's given, or else with the next ad.
- It yields just the kept bargains that it asked for, if they're under a day old and dated at most a day ahead. It yields none twice and skips none, however the kinds change. While it's behind, each step moves it on.
- Each bargain that it yields is written as one `MATCH`, unless the connection ends first.
- A connection hands each line to the network before it writes the next, and before it saves another change.
- A connection can't change the market until its token has been accepted. The only other changes are made by the jobs that remove what has expired.

**Where the proofs stop**
- They leave out a full memory and a failing disk, for which a good `AD` or `KIND` may get `ERR down`.
- They rely on Stet's libraries for storing data, checking tokens and sending bytes, and they take the time as it's given.
- They cover a market that began empty and has only been changed by the broker. Nothing checks at startup that the saved ads, bargains and numbers agree.
- They say what a call does if it returns, and not that the broker never panics or stalls.

Some things are checked as the broker runs. Names, ids, prices and percents are checked as a line is parsed, and a saved bargain's rank and group as it's read from disk.

## What's only tested
`stet test --scripts` runs these tests, apart from one larger load in slow/.
- A group has the latest sellers, each by their latest ad, and keeps a narrower scope's peers when it widens. No other ad takes a token price's place. The tests compare the broker with a plain model over random histories.
- Leaving out token prices takes no caution away from an ad that's still ranked in the same scope.
- Each request is read and carried out as it was sent, and gets the right reply, including the rank and the caution for an `AD`. The quotas on ads and subscriptions, the timeouts and `ERR busy` are enforced.
- A connection wakes when there's a bargain, labels it with the right subscription, remembers what it has sent, and uses the right time. A client that closes its sending side gets its whole backlog.
- Confirmed ads, edits, removals and changes of kind survive crashes, power failures and disk faults.
- Ads and bargains are removed when they expire, and not before, and kinds never are. Those from a fast clock are gone within the hour.
- Older data opens, its bargains keep their number, group and rank, and its ads keep their order.
- An ad is hardly slowed by 5,000 buyers who wait for other things, or by dealers' older ads in its kind.
- Buyers who read nothing cut off neither the feed nor each other, with every connection taken and the ads in half of the memory.
- The feed's token isn't logged or saved, and a near guess is refused like any other.
