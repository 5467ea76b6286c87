import ./samples { generator, small_kind }

test "a price is scaled by the worths, rounded down and held in range" {
  for (price, own_worth, judged_worth, amount) in [
    (100_001, 200, 300, 150_001),
    (100_001, 200, 600, 300_003),
    (5, 3, 1, 1),
    (1, 1_000_000, 1, 1),
    (1_000_000_000_000, 1_000_000, 999_999, 999_999_000_000),
    (1_000_000_000_000, 1, 1_000_000, 1_000_000_000_000),
  ] {
    catalogue = small_kind([("firman", own_worth), ("honda", judged_worth)])
    expect catalogue.price_as("honda", generator("ade", price)) == amount
  }
}

test "a price counts for nothing outside its model's kind" {
  var catalogue = small_kind([("firman", 300), ("honda", 600)])
  leaver = each("firman", "honda")
  if each(true, false) {
    catalogue.remove(leaver)
  } else {
    catalogue.put(leaver, Membership { kind: "small2", worth: 300 })
  }

  expect catalogue.price_as("honda", generator("ade", 100)) is none
}

test "a model that a full kind refuses keeps its own kind and worth" {
  var catalogue = small_kind([("firman", 300), ("honda", 600)])
  for i in 0..50 { catalogue.put("m{i}", Membership { kind: "full", worth: 1 }) }
  expect catalogue.put("firman", Membership { kind: "full", worth: 1 }) fails :quota
  expect catalogue.price_as("honda", generator("ade", 100)) == 200
}
