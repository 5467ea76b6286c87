import ./ads { Ad }
import ./samples { generator, monday, on_monday }

const cheapest_fifth = Wish { model: "firman", condition: none, city: none, percent: 20 }

// Twenty sellers ask 200 for a used generator in Lagos, and then these ads arrive.
fn market_with(posted: [Ad]) -> Market {
  var state = Market()
  for ad in List.filled_by(20, i => generator("s{i}", 200)) + posted {
    _ = state.post(on_monday(ad))
  }

  state
}

// Returns the ids of the ads that the subscription has yet to be sent.
fn drain(edit subscription: Subscription, state: Market, now: Moment = monday) -> List<Text> {
  var ids = List<Text>()
  while subscription.is_behind(state) {
    if subscription.advance(state, now) is some(bargain) { ids.push(bargain.verdict.group.ad.id) }
  }

  ids
}

fn all_matches(state: Market, wish: Wish, now: Moment = monday) -> List<Text> {
  var subscription = Subscription(state, wish, 0)
  drain(edit subscription, state, now)
}

test "a buyer gets just the model, condition, city and share that they asked for" {
  state = market_with([
    generator("lagos", 100),
    generator("kano", 110, city: "kano"),
    generator("new", 120, :new),
    generator("fourth", 130),
    generator("fifth", 140),
    generator("sixth", 150),
    generator("dear", 300),
  ])
  expect all_matches(state, cheapest_fifth) == ["lagos", "kano", "new", "fourth", "fifth", "sixth"]
  expect all_matches(state, Wish { ..cheapest_fifth, percent: 5 }) == ["lagos"]
  expect all_matches(state, Wish { ..cheapest_fifth, city: "kano" }) == ["kano"]
  expect all_matches(state, Wish { ..cheapest_fifth, condition: :new }) == ["new"]
  expect all_matches(state, Wish { ..cheapest_fifth, model: "firma" }) == []
}

test "a subscription starts with the next ad, and gets each bargain once" {
  var state = market_with([generator("early", 100)])
  var subscription = Subscription(state, cheapest_fifth, none)
  for _ in 0..2 { _ = state.post(on_monday(generator("late", 100))) }
  expect drain(edit subscription, state) == ["late"]
  expect drain(edit subscription, state) == []
}

test "a subscription can start after any ad that has arrived" {
  state = market_with([generator("first", 100), generator("second", 100)])
  var subscription = Subscription(state, cheapest_fifth, 21)
  expect drain(edit subscription, state) == ["second"]
  expect Subscription(state, cheapest_fifth, 22).position == 22
  expect Subscription(state, cheapest_fifth, 23) fails :after
}

test "a bargain isn't sent once it's removed, edited or a day old" {
  var state = market_with(["sold", "raised", "moved", "kept"].map(id => generator(id, 100)))
  state.remove("sold")
  _ = state.post(on_monday(generator("raised", 250)))
  _ = state.post(on_monday(Ad { ..generator("moved", 100), model: "honda" }))
  expect all_matches(state, cheapest_fifth, monday + 24h - 1ms) == ["kept"]
  expect all_matches(state, cheapest_fifth, monday + 24h) == []
}

test "a bargain isn't sent if it's dated over a day ahead" {
  state = market_with([generator("ahead", 100)])
  expect all_matches(state, cheapest_fifth, monday - 24h) == ["ahead"]
  expect all_matches(state, cheapest_fifth, monday - 24h - 1ms) == []
}
