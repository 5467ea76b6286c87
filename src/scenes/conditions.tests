// Groups that widen to a worse condition.
import server/scenarios
import ./helpers { ad_ids, peer_ids, receive, receive_one, sellers_ask, send, sign_in, with_broker }

with scenarios

test "calling an item new doesn't escape the caution that it would get as tokunbo" {
  with_broker(() => {
    sign_in("feed")
    sellers_ask(1, 9, "gen-a", "tokunbo", 400_000)
    sellers_ask(10, 38, "gen-a", "used", 200_000)
    expect send("buyer", "SUB gen-a * * 20") == "OK 1 38"
    for (price, caution) in [(150_000, true), (199_999, true), (200_000, false), (350_000, false)] {
      expect send("feed", "AD a bola gen-a new lagos {price}")
        == "OK rank 1 of 10 same_or_worse{if caution { " caution" } else { "" }}"
      found = receive_one("buyer")
      expect (found.ad.price, found.caution, found.median) == (price, caution, 400_000)
      expect found.scope == "same_or_worse"
      expect peer_ids(found) == ad_ids(1, 9, "gen-a-tokunbo")
    }
  })
}

test "a few tokunbo sellers stay in a group that used ones fill, and raise a caution" {
  with_broker(() => {
    sign_in("feed")
    sellers_ask(1, 3, "gen-b", "tokunbo", 400_000)
    sellers_ask(4, 32, "gen-b", "used", 200_000)
    expect send("buyer", "SUB gen-b * * 20") == "OK 1 32"
    expect send("feed", "AD b bola gen-b new lagos 150000")
      == "OK rank 1 of 30 same_or_worse caution"
    found = receive_one("buyer")
    expect (found.caution, found.median) == (true, 200_000)
    expect peer_ids(found) == ad_ids(1, 3, "gen-b-tokunbo") + ad_ids(7, 32, "gen-b-used")
    expect send("feed", "AD b bola gen-b new lagos 200000") == "OK rank 27 of 30 same_or_worse"
  })
}

test "nine new and tokunbo sellers together keep used ones out of a new item's group" {
  with_broker(() => {
    sign_in("feed")
    sellers_ask(1, 4, "gen-c", "new", 500_000)
    sellers_ask(5, 9, "gen-c", "tokunbo", 400_000)
    sellers_ask(5, 29, "gen-c", "used", 200_000)
    expect send("buyer", "SUB gen-c * * 20") == "OK 1 34"
    expect send("feed", "AD c bola gen-c new lagos 380000") == "OK rank 1 of 10 same_or_worse"
    expect receive("buyer").map(peer_ids)
      == [ad_ids(1, 4, "gen-c-new") + ad_ids(5, 9, "gen-c-tokunbo")]
  })
}

test "a seller with ads in two conditions still counts once" {
  with_broker(() => {
    sign_in("feed")
    sellers_ask(1, 8, "gen-d", "tokunbo", 400_000)
    sellers_ask(1, 8, "gen-d", "used", 200_000)
    expect send("feed", "AD d bola gen-d new lagos 150000") == "OK unranked"
  })
}
