// Scenes with races, failures and drawn histories. Those on each feature are in scenes/.
import tasks
import server/scenarios {
  close, day, move_clock, power_loss, set_disk_fault, start, wait, write_bytes, write_bytes_until,
}
import ./matches { Match }
import ./scenes/helpers {
  backlog, catch_up, open_market, receive, send, send_all, sign_in, with_broker,
}

with scenarios

// ## Races and failures

test "when ads arrive at once, each is ranked against all those before it" {
  with_broker(() => {
    open_market()
    expect send("buyer", "SUB firman * * 50") == "OK 1 9"
    for i in 0..3 { sign_in("feed-{i}") }
    replies = simulate(only: [], () => {
      tasks.map_index(3, i => send("feed-{i}", "AD b{i} t{i} firman used lagos 100"))
    })

    expect replies.sorted()
      == ["OK rank 1 of 10 city", "OK rank 2 of 11 city", "OK rank 3 of 12 city"]
    expect receive("buyer").map(found => (found.number, found.rank)) == [(10, 1), (11, 2), (12, 3)]
  })
}

test "a buyer who subscribes while two feeds post the same ad gets it once" {
  with_broker(() => {
    open_market()
    sign_in("backup")
    (first, second, early) = simulate(
      only: [],
      () => tasks.all(
        () => send("feed", "AD b bola firman used lagos 100"),
        () => send("backup", "AD b bola firman used lagos 100"),
        () => catch_up("buyer", 9),
      ),
    )
    expect [first, second].sorted() == ["OK rank 1 of 10 city", "OK repeat"]
    expect early + receive("buyer").map(found => found.ad.id) == ["b"]
  })
}

test "a buyer who stops reading delays nobody, and loses nothing" {
  with_broker(() => {
    open_market()
    for buyer in ["slow", "quick"] { expect send(buyer, "SUB firman * * 50") == "OK 1 9" }

    // Each ad undercuts the last, and together their matches overflow the slow buyer's socket.
    for i in 0..80 {
      expect send("feed", "AD b{i} t{i} firman used lagos {100 - i}").starts_with("OK rank 1 ")
      expect receive("quick").map(found => found.number) == [10 + i]
    }

    expect receive("slow").map(found => found.number) == List.filled_by(80, i => 10 + i)
  })
}

test "a buyer who's cut off for reading nothing resumes with nothing lost or doubled" {
  with_broker(() => {
    open_market()
    for buyer in ["paused", "stalled"] { expect send(buyer, "SUB firman * * 50") == "OK 1 9" }
    ads = List.filled_by(80, i => "AD b{i} t{i} firman used lagos {100 - i}")
    _ = send_all("feed", ads[..3])
    expect receive("stalled").map(found => found.number) == [10, 11, 12]
    _ = send_all("feed", ads[3..])

    wait(50s)
    expect receive("paused").map(found => found.number) == List.filled_by(80, i => 10 + i)

    // The connection is reset, which loses the matches that the broker had already written to it.
    wait(15s)
    remains = write_bytes("stalled", "", 1s)
    expect remains.is_closed() and remains.bytes().is_empty()

    _ = send("feed", "AD later bola firman used lagos 1")
    expect catch_up("resumed", 12) == List.filled_by(77, i => "b{3 + i}") + ["later"]
    expect receive("resumed") == []
  })
}

// This runs many times, with a crash, a power loss or a bad disk at each write in turn.
test "whatever fails, a confirmed or announced ad is kept, and its retry makes no second match" {
  with_broker(() => {
    open_market()
    expect send("buyer", "SUB firman * * 20") == "OK 1 9"
    (reply, announced) = simulate(() => {
      (send("feed", "AD b bola firman used lagos 100"), receive("buyer"))
    })

    sign_in("again")
    retry = send("again", "AD b bola firman used lagos 100")
    if reply.starts_with("OK") or not announced.is_empty() { expect retry == "OK repeat" }
    expect catch_up("returning", 9) == ["b"]
  })
}

test "whatever fails, an edit or a removal takes its bargain away whole or not at all" {
  with_broker(() => {
    open_market()
    _ = send("feed", "AD b bola firman used lagos 100")
    (request, if_saved) =
      each(("AD b bola firman used lagos 99", List<Int>.filled(1, 11)), ("REMOVE b", List<Int>()))
    reply = simulate(() => send("feed", request))

    // A write whose connection was lost may still be on its way to a slow disk.
    if not reply.starts_with("OK") { wait(10s) }

    kept = backlog("buyer", "SUB firman * * 20").map(found => Int(found.number))
    expect kept == if_saved or (kept == [10] and not reply.starts_with("OK"))

    // The old ad is there just if its bargain is.
    sign_in("again")
    expect (send("again", "AD b bola firman used lagos 100") == "OK repeat") == (kept == [10])
  })
}

test "a feed that resends after a crash doesn't announce a sold ad again" {
  with_broker(() => {
    open_market()
    expect send("buyer", "SUB firman * * 20") == "OK 1 9"
    requests = ["AD sold bola firman used lagos 100", "REMOVE sold"]
      + List.filled_by(10, i => "AD h{i} t{i} honda used lagos 500")

    // The power fails once the first two are saved, and before the last is.
    set_disk_fault(:slow(1s))
    replies = write_bytes_until("feed", "{requests.join("\n")}\n", 5s, _ => false)
    expect receive("buyer").map(found => (found.number, found.ad.id)) == [(10, "sold")]
    power_loss()
    set_disk_fault(:ok)
    start([])

    expect catch_up("returning", 10) == []
    sign_in("again")
    for request in requests[replies.bytes().count(byte => byte == '\n')..] {
      expect send("again", request).starts_with("OK")
    }

    expect receive("returning").map(found => found.ad.id) == []
  })
}

// ## Any history

// With so few, steps often name the same ad or buyer.
type Item = x | y | z

table Offer | price: Int {
  low       | 100
  middling  | 145
  high      | 500
}

table Buyer | percent: Int {
  picky     | 20
  easy      | 50
}

type Step = post(Item, Offer) | remove(Item) | toggle(Buyer) | lose_power | skip_a_day
type Steps = List<Step> where it.size <= 16

// A buyer who's offline has `waiting` to catch up on, as pairs of a number and an ad's id.
type Inbox { is_online: Bool = false, last_given: Int = 9, waiting: List<(Int, Text)> = [] }

// Expects just the matches that are waiting, and takes them.
fn Inbox.expect_matches(edit self, found: [Match]) {
  expect found.map(it => (Int(it.number), "{it.ad.id}")) == @waiting
  @last_given = found.last()?.number else @last_given
  @waiting.clear()
}

fn Inbox.toggle(edit self, buyer: Buyer) {
  @is_online = not @is_online
  if not @is_online { return close(buyer.name) }
  @expect_matches(backlog(buyer.name, "SUB firman * * {buyer.percent}", @last_given))
}

fn withdraw(edit inboxes: [Inbox], item: Item) {
  for edit inbox in inboxes { inbox.waiting.retain(((_, id)) => id != item.name) }
}

// The feed's replies give the ranks here, and model.tests checks those.
test "buyers who come and go get each bargain once, through edits and power failures" (
  steps: Steps,
) {
  set_time_limit(120s)
  with_broker(() => {
    open_market()
    var inboxes = Buyer.all.map(_ => Inbox {}), number = 9
    inboxes[Int(Buyer.easy)].toggle(:easy)
    for step in steps {
      match step {
        :post(item, offer) => {
          reply = send("feed", "AD {item.name} {item.name} firman used lagos {offer.price}")
          if reply == "OK repeat" { continue }
          number += 1
          withdraw(edit inboxes, item)
          if reply == "OK unranked" { continue }
          ["OK", "rank", rank, "of", out_of, ..] = reply.words().list() else panic("{reply}")
          (place, size) =
            (rank.to_int() else panic("{reply}"), out_of.to_int() else panic("{reply}"))
          for buyer in Buyer.all {
            if place <= size * buyer.percent / 100 {
              inboxes[Int(buyer)].waiting.push((number, item.name))
            }
          }
        }
        :remove(item) => {
          expect send("feed", "REMOVE {item.name}") == "OK"
          withdraw(edit inboxes, item)
        }
        :toggle(buyer) => inboxes[Int(buyer)].toggle(buyer)
        :lose_power => {
          power_loss()
          start([])
          close("feed")
          sign_in("feed")
          for buyer in Buyer.all {
            if inboxes[Int(buyer)].is_online { inboxes[Int(buyer)].toggle(buyer) }
          }
        }
        :skip_a_day => {
          move_clock(day)
          for edit inbox in inboxes { inbox.waiting.clear() }
        }
      }

      for buyer in Buyer.all {
        edit inbox = inboxes[Int(buyer)]
        if inbox.is_online { inbox.expect_matches(receive(buyer.name)) }
      }
    }

    for buyer in Buyer.all {
      edit inbox = inboxes[Int(buyer)]
      if not inbox.is_online { inbox.toggle(buyer) }
      inbox.expect_matches(receive(buyer.name))
    }
  })
}
