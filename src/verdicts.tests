import ./kinds { Catalogue }
import ./samples { generator, monday, on_monday }

fn try_rank(price: Naira, others: [Naira]) -> Verdict? {
  var group = Group(generator("bola", price), monday)
  for i, other in others {
    group.offer(on_monday(generator("s{i}", other)), Catalogue())
  }

  rank_in(group)
}

fn verdict_of(price: Naira, others: [Naira]) -> Verdict {
  try_rank(price, others) else panic("the test has too few prices")
}

const nine: List<Naira> = [150, 110, 190, 130, 170, 120, 180, 140, 160]

test "eight other sellers are too few, however low the price" {
  expect try_rank(1, nine[..each(0..=8)]) is none
}

test "the cheapest fifth of ten prices is the first two" {
  for (price, rank, is_bargain) in [
    (109, 1, true),
    (119, 2, true),
    (120, 3, false),
    (999, 10, false),
  ] {
    verdict = verdict_of(price, nine)
    expect (verdict.rank, verdict.out_of(), verdict.is_in_cheapest(20)) == (rank, 10, is_bargain)
  }
}

test "the price that everyone asks is no bargain" {
  verdict = verdict_of(100, List.filled(20, Naira(100)))
  expect verdict.rank == 21
  expect not verdict.is_in_cheapest(50)
}

test "it takes twenty prices to be in the cheapest twentieth" {
  expect not verdict_of(90, List.filled(18, Naira(100))).is_in_cheapest(5)
  expect verdict_of(90, List.filled(19, Naira(100))).is_in_cheapest(5)
}

test "a few wild prices neither cause a caution nor hide one" {
  expect not verdict_of(90, [100, 100, 100, 100, 100, 9_000, 9_000, 9_000, 9_000]).needs_caution()
  expect verdict_of(10, [1, 1, 1, 1, 100, 100, 100, 100, 100]).needs_caution()
}

test "a caution is for a price under half of the median" (more: List<Naira>) {
  others = nine + more
  median = verdict_of(1, others).median()
  if median > 2 { expect verdict_of((median - 1) / 2, others).needs_caution() }
  expect not verdict_of((median + 1) / 2, others).needs_caution()
}

test "leaving out token prices never takes a caution away, or worsens a rank" (
  price: Naira,
  more: List<(Naira, Condition)>,
) {
  var group = Group(generator("bola", price, :new), monday)
  while group.widen() {}
  for i, (other, condition) in more + nine.map(it => (it, Condition.used)) {
    group.offer(on_monday(generator("s{i}", other, condition)), Catalogue())
  }

  with_tokens = rank_in(group) else panic("nine peers are enough")
  without = rank_in(group.without_token_prices()) else return
  if with_tokens.needs_caution() { expect without.needs_caution() }
  expect without.rank <= with_tokens.rank

  // A token price's own share may worsen, as from 1 of 11 to 1 of 10.
  if 10 * price >= with_tokens.median() {
    expect without.rank * with_tokens.out_of() <= with_tokens.rank * without.out_of()
  }
}
