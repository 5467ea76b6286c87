import ./ads { Ad }
import ./kinds { Membership }
import ./samples { generator, monday, on_monday, small_kind }

const cheapest_fifth = Wish { topic: :model("firman"), condition: none, city: none, percent: 20 }

// Twenty sellers ask 200 for a used generator in Lagos, and then these ads arrive.
fn market_with(posted: [Ad]) -> Market {
  var state = Market()
  for ad in List.filled_by(20, i => generator("s{i}", 200)) + posted {
    _ = state.post(on_monday(ad))
  }

  state
}

// Returns the ids of the ads that the subscription has yet to be sent.
fn drain(edit subscription: Subscription, state: Market, now: Moment = monday) -> List<Text> {
  var ids = List<Text>()
  while subscription.is_behind(state) {
    if subscription.advance(state, now) is some(bargain) { ids.push(bargain.verdict.group.ad.id) }
  }

  ids
}

fn all_matches(state: Market, wish: Wish, now: Moment = monday) -> List<Text> {
  var subscription = Subscription(state, wish, 0)
  drain(edit subscription, state, now)
}

test "a buyer gets just the model, condition, city and share that they asked for" {
  state = market_with([
    generator("lagos", 100),
    generator("kano", 110, city: "kano"),
    generator("new", 120, :new),
    generator("fourth", 130),
    generator("fifth", 140),
    generator("sixth", 150),
    generator("dear", 300),
  ])
  expect all_matches(state, cheapest_fifth) == ["lagos", "kano", "new", "fourth", "fifth", "sixth"]
  expect all_matches(state, Wish { ..cheapest_fifth, percent: 5 }) == ["lagos"]
  expect all_matches(state, Wish { ..cheapest_fifth, city: "kano" }) == ["kano"]
  expect all_matches(state, Wish { ..cheapest_fifth, condition: :new }) == ["new"]
  expect all_matches(state, Wish { ..cheapest_fifth, topic: :model("firma") }) == []
}

test "a subscription starts with the next ad, and gets each bargain once" {
  var state = market_with([generator("early", 100)])
  var subscription = Subscription(state, cheapest_fifth, none)
  for _ in 0..2 { _ = state.post(on_monday(generator("late", 100))) }
  expect drain(edit subscription, state) == ["late"]
  expect drain(edit subscription, state) == []
}

test "a subscription can start after any ad that has arrived" {
  state = market_with([generator("first", 100), generator("second", 100)])
  var subscription = Subscription(state, cheapest_fifth, 21)
  expect drain(edit subscription, state) == ["second"]
  expect Subscription(state, cheapest_fifth, 22).position == 22
  expect Subscription(state, cheapest_fifth, 23) fails :after
}

test "a bargain isn't sent once it's removed, edited or a day old" {
  var state = market_with(["sold", "raised", "moved", "kept"].map(id => generator(id, 100)))
  state.remove("sold")
  _ = state.post(on_monday(generator("raised", 250)))
  _ = state.post(on_monday(Ad { ..generator("moved", 100), model: "honda" }))
  expect all_matches(state, cheapest_fifth, monday + 24h - 1ms) == ["kept"]
  expect all_matches(state, cheapest_fifth, monday + 24h) == []
}

test "a bargain isn't sent if it's dated over a day ahead" {
  state = market_with([generator("ahead", 100)])
  expect all_matches(state, cheapest_fifth, monday - 24h) == ["ahead"]
  expect all_matches(state, cheapest_fifth, monday - 24h - 1ms) == []
}

// ## Kinds

fn kind_matches(state: Market, kind: Name) -> List<Text> {
  all_matches(state, Wish { ..cheapest_fifth, topic: :kind(kind) })
}

test "an ad stays in the kind that it arrived in until it's edited" {
  var state = market_with([generator("before", 100)])
  state.catalogue = small_kind([("firman", 1)])
  for id in ["repeated", "edited"] { _ = state.post(on_monday(generator(id, 100))) }

  // A kind that has a model's name is still another topic.
  state.catalogue.put("firman", Membership { kind: "firman", worth: 1 })
  expect kind_matches(state, "small") == ["repeated", "edited"]
  expect kind_matches(state, "firman") == []

  expect state.post(on_monday(generator("repeated", 100))) is :repeat
  _ = state.post(on_monday(generator("edited", 99)))
  expect kind_matches(state, "small") == ["repeated"]
  expect kind_matches(state, "firman") == ["edited"]
  expect all_matches(state, cheapest_fifth) == ["before", "repeated", "edited"]
}

test "a kind's numbers go on after it has been emptied" {
  var state = market_with([])
  for number in 1..=2 {
    state.catalogue.put("firman", Membership { kind: "small", worth: 1 })
    _ = state.post(on_monday(generator("bola", 100)))
    expect state.next_bargain(:kind("small"), 0)?.number == number
    state.remove("bola")
    state.catalogue.remove("firman")
  }
}

test "a bargain that's dropped is gone from its kind too" {
  var state = market_with([])
  state.catalogue = small_kind([("firman", 1)])
  for id in ["dropped", "kept"] { _ = state.post(on_monday(generator(id, 100))) }
  state.drop_bargain(("firman", 21))
  expect kind_matches(state, "small") == ["kept"]
}
