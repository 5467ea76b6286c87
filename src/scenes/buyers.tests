// What a subscription is sent.
import server/scenarios { power_loss, start, wait, write_bytes }
import ./helpers {
  catch_up, matches_after, open_market, receive, receive_one, sellers_ask, send, sign_in,
  with_broker,
}

with scenarios

test "a buyer is sent each bargain with its group, and a caution if it's too cheap" {
  with_broker(() => {
    expect send("buyer", "SUB firman used lagos 20") == "OK 1 0"
    open_market()
    expect receive("buyer") == []

    _ = send("feed", "AD fair bola firman used lagos 115")
    fair = receive_one("buyer")
    expect (fair.ad.id, fair.number, fair.rank, fair.out_of, fair.caution)
      == ("fair", 10, 2, 10, false)
    expect fair.group.map(peer => peer.ad.id) == List.filled_by(9, i => "a{9 - i}")

    _ = send("feed", "AD dear chidi firman used lagos 150")
    _ = send("feed", "AD scam dayo firman used lagos 20")
    expect receive("buyer").map(found => (found.ad.id, found.caution)) == [("scam", true)]
  })
}

test "an ad at exactly 50% reaches a buyer, and one just past it doesn't" {
  with_broker(() => {
    open_market()
    expect send("half", "SUB firman * * 50") == "OK 1 9"
    expect send("under-half", "SUB firman * * 49") == "OK 1 9"
    expect send("feed", "AD fifth bola firman used lagos 149") == "OK rank 5 of 10 city"
    expect send("feed", "AD sixth bola firman used lagos 150") == "OK rank 6 of 10 city"
    expect receive("half").map(found => (found.ad.id, found.rank, found.out_of))
      == [("fifth", 5, 10)]
    expect receive("under-half") == []
  })
}

test "each subscription gets its own match until it's ended" {
  with_broker(() => {
    open_market()
    expect send("buyer", "SUB firman * * 20\nSUB firman * lagos 50") == "OK 1 9\nOK 2 9"
    expect send("other", "UNSUB 1") == "ERR subscription"
    _ = send("feed", "AD b bola firman used lagos 100")
    expect receive("buyer").map(found => found.subscription) == [1, 2]

    expect send("buyer", "UNSUB 1\nUNSUB 1") == "OK\nERR subscription"
    _ = send("feed", "AD c chidi firman used lagos 99")
    expect receive("buyer").map(found => found.subscription) == [2]
  })
}

test "a feed that subscribes gets each reply and then its match, even for a price rise" {
  with_broker(() => {
    sign_in("feed")
    sellers_ask(1, 9, "m", "used", 200_000)
    expect send("feed", "SUB m * * 20") == "OK 1 9"
    for (price, number) in [(150_000, 10), (150_001, 11)] {
      sent = matches_after("OK rank 1 of 10 city", send("feed", "AD x bola m used lagos {price}"))
      expect sent.map(found => Int(found.number)) == [number]
    }
  })
}

test "a quiet model doesn't hold up a connection's other subscriptions" {
  with_broker(() => {
    open_market()
    expect send("buyer", "SUB honda * * 20\nSUB firman * * 20\nSUB tiger * * 20")
      == "OK 1 0\nOK 2 9\nOK 3 0"
    _ = send("feed", "AD b bola firman used lagos 100")
    expect receive("buyer").map(found => (found.subscription, found.ad.id)) == [(2, "b")]
  })
}

test "a connection has at most 50 subscriptions" {
  with_broker(() => {
    expect send("buyer", "SUB firman * * 20\n".repeat(51).trim_end())
      .ends_with("OK 50 0\nERR quota")
    expect send("buyer", "UNSUB 7\nSUB firman * * 20") == "OK\nOK 51 0"
    expect send("buyer", "SUBKIND small * * 20") == "ERR quota"
    expect send("buyer", "UNSUB 8\nSUBKIND small * * 20\nUNSUB 52") == "OK\nOK 52 0\nOK"
  })
}

test "a buyer who reconnects after a power failure gets just what they missed" {
  with_broker(() => {
    open_market()
    _ = send("feed", "AD seen bola firman used lagos 100")
    _ = send("feed", "AD missed chidi firman used lagos 99")
    power_loss()
    start([])
    expect catch_up("buyer", 10) == ["missed"]
  })
}

test "a silent subscriber stays connected, and other silent clients don't" {
  with_broker(() => {
    open_market()
    expect send("buyer", "SUB firman * * 20") == "OK 1 9"
    expect send("former", "SUB firman * * 20\nUNSUB 1") == "OK 1 9\nOK"
    wait(1h, jumps: 10)
    _ = send("feed", "AD b bola firman used lagos 100")
    expect receive("buyer").size == 1
    expect write_bytes("former", "", 1s).is_closed()
  })
}
