# Cheap for What It Is
A classified ads broker. The site feeds it ads over TCP, and buyers subscribe to bargains such as "the cheapest fifth of Firman SPG3000 generators". Each new ad is ranked among the recent prices of its peers, so what counts as cheap moves with the market.

## Running it
Build it with `stet build`, and start it with a token for the site's feed:

    export FEED_TOKEN=$(od -An -N16 -tx1 /dev/urandom | tr -d ' ')
    FEED_TOKENS=site:$FEED_TOKEN tmp/main --listen 127.0.0.1:7000 --data data &

Once it says that it's listening, play a buyer and the site, in bash:

    exec 3<>/dev/tcp/127.0.0.1/7000 4<>/dev/tcp/127.0.0.1/7000
    echo 'SUB firman-spg3000 * lagos 20' >&3
    echo "FEED $FEED_TOKEN" >&4
    for i in 1 2 3 4 5 6 7 8 9; do echo "AD a$i seller$i firman-spg3000 used abuja 2${i}0000"; done >&4
    echo 'AD a10 bola firman-spg3000 used lagos 185000' >&4
    head -n 2 <&3

The buyer gets `OK 1 0`, and then this, all on one line:

    MATCH {"subscription":1,"number":10,
      "ad":{"id":"a10","seller":"bola","model":"firman-spg3000","condition":"used","city":"lagos","price":185000},
      "posted":"…","rank":1,"out_of":10,"median":250000,"caution":false,"scope":"country",
      "group":[{"ad":{"id":"a9",…},"posted":"…"},…]}

There's no TLS, so keep the feed on a private network or behind a TLS proxy. Recent ads are held in memory and saved in the data folder. In one run, 200,000 ads posted within a minute took 480 MB.

## How an ad is judged
Its **group** is one ad from each of up to 29 other sellers of the same model, from the last 14 days. It's filled from the first **scope** below, newest first. While it has fewer than 9 sellers, the next scope adds to it. If it still has, the ad is unranked and nobody is sent it.

| Scope | Condition | Place |
|-|-|-|
| `city` | the same | the same city |
| `country` | the same | anywhere |
| `same_or_worse` | the same or worse | anywhere |

Its **rank** is 1 plus the number in the group who ask the same or less, **out of** the group and itself. It's in the cheapest 20% if `rank / out_of` is at most 20%. It carries a **caution** if it's under half of the group's **median** price, or of the median among those in its own condition. Of two middle prices, the median is the higher.

## The protocol
A request is a line of words, and gets one line back, in order. Matches come between the replies.

| Request | Reply |
|-|-|
| `SUB model condition city percent [after]` | `OK subscription number`, and then a `MATCH` for each bargain after that number |
| `UNSUB subscription` | `OK` |
| `FEED token` | `OK`, and the connection may then send the next two |
| `AD id seller model condition city price` | `OK rank 2 of 10 city`, which may end in `caution`, or `OK unranked`, or `OK repeat` |
| `REMOVE id` | `OK`, whether or not there was such an ad |

- Ids and names are 1 to 64 ASCII letters, digits, `-`, `_` or `.`, as in `port-harcourt`. Models, conditions and cities ignore case, and the ids of ads and sellers don't.
- From best to worst, a condition is `new`, `tokunbo` (used abroad) or `used`. A price is 1 to 1,000,000,000,000 whole naira.
- In `SUB`, the percent is 5 to 50, and the condition and the city may be `*`. They choose which ads you get, and not what those are compared with.
- Subscriptions end with their connection. To carry on, pass the last number that the subscription gave you as `after`, or 0 for all that's kept. A bargain is kept for a day, unless its ad is edited or removed.
- An `AD` with a known id is an edit, and is judged afresh. If nothing differs it's a repeat, which changes nothing. A write is on disk before its `OK`, so after a lost connection, resend those that got no reply.

A refusal is `ERR` and a word: `arguments` for the wrong number of them, the name of a bad argument such as `price`, or `quota`. These also close the connection: `unknown` (no such command), `too_long`, `denied` (no valid token), `busy` (try later) and `down` (a write may not have been saved).

## What's proved
For every ad that's ranked, whatever the market holds:
- Its group has at least 9 sellers, each of them once, and neither the ad itself nor its seller.
- The rank is exact for that group, and there's a caution exactly when more than double is asked by at least half of the group, or of those in it that share the ad's condition, if any do. These, and the point above, also hold of what a match's JSON reads back as.
- Its group has only the same model, in no better condition, at prices that were under 14 days old.
- If it's a bargain at any percent, most of its group, and five sellers at least, ask more.

A subscription yields only bargains of the model, condition, city and percent that it asked for. Their numbers only rise, so it yields none twice. A request can change the market only once its connection is marked as a feed, and no request marks it without a valid token.

## What's only tested
- That a group has the latest sellers and the narrowest scope that will do, and the median. These are compared with a plain model over random histories.
- That a subscription finds every bargain, and that its connection sends them, with racing feeds and stalled buyers.
- That confirmed ads survive crashes, power failures and disk faults.
- Parsing, that a connection starts signed out, edits, removals, lapsing and quotas.
