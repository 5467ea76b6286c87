// What a feed may send, and what it's told.
import server/scenarios {
  checkpoint, count_writes_containing, kill, power_loss, set_disk_fault, start, wait,
}
import ./helpers {
  catch_up, feed_secret, open_market, send, send_all, send_last, sign_in, with_broker,
}

with scenarios

test "the feed is told each ad's rank" {
  with_broker(() => {
    open_market()
    expect send("feed", "AD b bola firman used Lagos 125") == "OK rank 3 of 10 city"
    expect send("feed", "AD c chidi firman used kano 60") == "OK rank 1 of 11 country caution"
    expect send("feed", "AD d dayo firman new lagos 300") == "OK rank 12 of 12 same_or_worse"
  })
}

test "only a connection that has sent the token can post" {
  with_broker(() => {
    sign_in("feed")
    expect send_last("stranger", "AD a bola firman used lagos 100") == "ERR denied"
    expect send_last("guesser", "FEED site\nAD a bola firman used lagos 100") == "ERR denied"
    expect send("feed", "AD a bola firman used lagos 100") == "OK unranked"
  })
}

test "a bad argument is refused, leftmost first, before a stranger is denied" {
  with_broker(() => {
    for (line, reply) in [
      ("AD * * * broken * 0", "ERR id"),
      ("AD a * * broken * 0", "ERR seller"),
      ("AD a bola * broken * 0", "ERR model"),
      ("AD a bola m broken * 0", "ERR condition"),
      ("AD a bola m used * 0", "ERR city"),
      ("AD a bola m used lagos 0", "ERR price"),
    ] {
      expect send("stranger", line) == reply
    }

    expect send_last("stranger", "AD a bola m used lagos 100") == "ERR denied"
  })
}

test "an ad that's only spelled another way is a repeat" {
  with_broker(() => {
    sign_in("feed")
    expect send("feed", "AD a bola m used lagos 100") == "OK unranked"
    expect send("feed", "  AD\ta bola M USED Lagos 000100 \r") == "OK repeat"
  })
}

test "a feed may sign in again, but a wrong token then closes its connection" {
  with_broker(() => {
    sign_in("feed")
    sign_in("feed")
    expect send_last("feed", "FEED wrong") == "ERR denied"
  })
}

test "a removed ad stops counting, and only the feed can remove one" {
  with_broker(() => {
    open_market()
    expect send_last("stranger", "REMOVE a2") == "ERR denied"
    for id in ["a1", "a1", "never-seen"] { expect send("feed", "REMOVE {id}") == "OK" }
    expect send("feed", "AD b bola firman used lagos 125") == "OK unranked"
    expect send("feed", "AD c chidi firman used lagos 126") == "OK rank 3 of 10 city"
  })
}

test "a dealer counts by their latest ad, through a restart, a removal and a change of seller" {
  with_broker(() => {
    sign_in("feed")
    _ = send_all("feed", List.filled_by(8, i => "AD k{i} k{i} m used kano 200000"))
    for (id, price) in [("d1", 100_000), ("d2", 300_000), ("d3", 110_000)] {
      expect send("feed", "AD {id} dealer m used kano {price}") == "OK unranked"
    }

    expect send("feed", "AD x bola m used lagos 150000") == "OK rank 2 of 10 country"
    kill()
    start([])
    sign_in("after")
    expect send("after", "REMOVE d3") == "OK"
    expect send("after", "AD x bola m used lagos 150001") == "OK rank 1 of 10 country"

    // A seller's id is compared exactly, so this is another seller, and d1 counts again.
    _ = send("after", "AD d2 Dealer m used kano 300000")
    expect send("after", "AD x bola m used lagos 150002") == "OK rank 2 of 11 country"
  })
}

test "an edit that's refused for the quota leaves the ad and its bargain as they were" {
  with_broker(() => {
    open_market()
    expect send("feed", "AD b bola firman used lagos 100") == "OK rank 1 of 10 city"
    hondas = List.filled_by(200, i => "AD h{i} bola honda used lagos 500")
    expect send_all("feed", hondas).all(reply => reply == "OK unranked")

    expect send("feed", "AD b bola honda used lagos 100") == "ERR quota"
    expect catch_up("buyer", 0) == ["b"]
    expect send("feed", "AD b bola firman used lagos 100") == "OK repeat"

    power_loss()
    start([])
    sign_in("after")
    expect catch_up("returning", 0) == ["b"]
    expect send("after", "AD b bola firman used lagos 100") == "OK repeat"
    expect send("after", "SUB honda * * 20") == "OK 1 200"
  })
}

test "a confirmed ad survives a power failure" {
  with_broker(() => {
    sign_in("before")
    expect send("before", "AD a bola firman used lagos 100") == "OK unranked"
    power_loss()
    start([])
    sign_in("after")
    expect send("after", "AD a bola firman used lagos 100") == "OK repeat"
    expect send("after", "AD a bola firman used lagos 90") == "OK unranked"
  })
}

test "an ad that can't be saved ends the connection, and can be sent again" {
  with_broker(() => {
    sign_in("first")
    set_disk_fault(:full)
    expect send_last("first", "AD a bola firman used lagos 100") == "ERR down"
    set_disk_fault(:ok)
    sign_in("second")
    expect send("second", "AD a bola firman used lagos 100") == "OK unranked"
  })
}

test "no reply to a guess depends on the token, which is never logged or saved" {
  secret = each(feed_secret, "0123456789abcdef0123456789abcde0", "ffffffffffffffffffff")
  with_broker(secret: secret, () => {
    since = checkpoint()
    expect send("feed", "FEED {secret}\nAD a bola firman used lagos 100") == "OK\nOK unranked"
    for i, guess in [
      secret[..secret.size - 1],
      "{secret}0",
      secret.upper_ascii(),
      "site:{secret}",
    ] {
      expect send_last("guesser-{i}", "FEED {guess}") == "ERR denied"
    }

    // The site's own slips mustn't copy its token anywhere either.
    expect send("feed", "FEED {secret} extra") == "ERR arguments"
    expect send_last("feed", "feed {secret}") == "ERR unknown"
    wait(10s)
    expect since.places_reached(secret) == []
    expect count_writes_containing(secret) == 0
  })
}
