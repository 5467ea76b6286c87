// When ads and bargains stop counting, whether or not the clock is right.
import tasks
import server/scenarios {
  checkpoint, day, kill, move_clock, power_loss, set_disk_fault, start, stored_rows, wait,
}
import ./helpers {
  catch_up, open_market, receive, receive_one, sellers_ask, send, sign_in, visit_the_future,
  with_broker, year,
}

with scenarios

// ## Lapsing

test "a bargain is dropped after a day, and an ad after 14" {
  with_broker(() => {
    open_market()
    _ = send("feed", "AD b bola firman used lagos 100")
    visit_the_future(23h)
    expect catch_up("early", 0) == ["b"]

    visit_the_future(day)
    expect catch_up("late", 0) == []

    visit_the_future(day * 13)
    expect send("feed", "AD b bola firman used lagos 100") == "OK repeat"

    visit_the_future(day * 14)
    expect send("feed", "AD b bola firman used lagos 100") == "OK unranked"
    expect send("next", "SUB firman * * 20") == "OK 1 11"
  })
}

test "a bargain and an ad last until their final minute" {
  with_broker(() => {
    open_market()
    _ = send("feed", "AD b bola firman used lagos 100")
    move_clock(day - 1m)
    wait(30s)
    expect catch_up("buyer", 0) == ["b"]

    move_clock(day * 13)
    wait(10s)
    expect send("feed", "AD c chidi firman used lagos 105") == "OK rank 2 of 11 city"
  })
}

// ## A clock that was fast

test "a price that's dated exactly a day ahead counts, and one that's further ahead doesn't" {
  with_broker(() => {
    sign_in("feed")
    sellers_ask(1, 9, "gen-f", "used", 400_000)
    expect send("buyer", "SUB gen-f * * 20") == "OK 1 9"
    _ = send("feed", "AD probe bola gen-f used lagos 1")
    probe = receive_one("buyer")

    (further, reply) = each((0ms, "OK rank 1 of 10 city"), (1ms, "OK unranked"))
    arrival = probe.group[0].posted - day - further
    move_clock(arrival - 1ms - Moment.from_ms(checkpoint().at))  // A scene's line takes 1 ms.
    expect send("feed", "AD f bola gen-f used lagos 300000") == reply
    expect receive("buyer").all(found => found.posted == arrival)
  })
}

// While the clock is a year fast, nine sellers ask 400,000, and a tenth has a bargain.
fn post_a_year_ahead() {
  sign_in("feed")
  move_clock(year)
  sellers_ask(1, 9, "gen-g", "used", 400_000)
  expect send("feed", "AD cheap chidi gen-g used lagos 300000") == "OK rank 1 of 10 city"
}

test "what arrived while the clock was a year fast has lapsed once it's put right" {
  with_broker(() => {
    post_a_year_ahead()
    move_clock(-year)
    expect send("buyer", "SUB gen-g * * 20 0") == "OK 1 0"
    expect send("feed", "AD g bola gen-g used lagos 250000") == "OK unranked"
    expect send("feed", "AD gen-g-used-1 s1 gen-g used lagos 400000") == "OK unranked"
    expect receive("buyer") == []

    // They don't come back with their date.
    wait(1h, jumps: 10)
    move_clock(year)
    expect send("returning", "SUB gen-g * * 20 0") == "OK 1 0"
    move_clock(day)
    expect send("feed", "AD later dayo gen-g used lagos 250000") == "OK unranked"
    expect send("next", "SUB gen-g * * 20") == "OK 1 13"
  })
}

test "whatever fails, ads from a fast clock are removed, while feeds post and renew them" {
  with_broker(() => {
    post_a_year_ahead()
    sign_in("backup")
    replies = simulate(() => {
      move_clock(-year)
      tasks.map([1, 2], i => {
        wait(400ms * i)
        send(["feed", "backup"][i - 1], "AD gen-g-used-{i} s{i} gen-g used lagos 400000")
      })
    })

    wait(2m)
    sign_in("again")
    for i, reply in replies {
      retry = send("again", "AD gen-g-used-{i + 1} s{i + 1} gen-g used lagos 400000")
      if reply.starts_with("OK") { expect (reply, retry) == ("OK unranked", "OK repeat") }
    }

    expect stored_rows("entries").size == 2 and stored_rows("bargains").is_empty()
  })
}

test "ads from a fast clock are removed once a failed disk is mended" {
  with_broker(() => {
    post_a_year_ahead()
    since = checkpoint()
    set_disk_fault(:error)
    move_clock(-year)
    wait(5s)
    expect since.was_logged("can't remove the ads that are dated in the future")
    set_disk_fault(:ok)
    wait(2m)
    expect stored_rows("entries").is_empty()
  })
}

test "ads still lapse after 14 days once a fast clock has been put right" {
  with_broker(() => {
    post_a_year_ahead()
    move_clock(-year)
    expect send("feed", "AD g bola gen-g used lagos 250000") == "OK unranked"
    wait(10s)
    expect stored_rows("entries").size == 1
    visit_the_future(day * 14)
    expect stored_rows("entries").is_empty()
  })
}

// How many minutes fast the clock is for each of several ads, from none to four days.
type Lead = Int where 0 <= it <= 5_760
type Leads = List<Lead> where it.size <= 6

test "an hour after the clock is put right, just the ads over a day ahead are gone for good" (
  drawn: Leads,
  is_restarted: Bool,
) {
  set_time_limit(120s)
  leads = (drawn + [1_440, 1_441]).sorted()
  with_broker(() => {
    sign_in("feed")
    var fast_by = 0s
    for i, lead in leads {
      move_clock(1m * lead - fast_by)
      fast_by = 1m * lead
      expect send("feed", "AD a{i} s{i} firman used lagos 100") == "OK unranked"
    }

    if is_restarted { kill() }
    move_clock(-fast_by)
    if is_restarted { start([]) }
    wait(10s)
    wait(1h, jumps: 10)

    power_loss()
    move_clock(fast_by)
    start([])
    sign_in("after")
    expect send("buyer", "SUB firman * * 20") == "OK 1 {leads.size}"
    for i, lead in leads {
      expect send("after", "AD a{i} s{i} firman used lagos 100")
        == if lead > 1_440 { "OK unranked" } else { "OK repeat" }
    }
  })
}
