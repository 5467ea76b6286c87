test "an ad's model, condition and city are read in any case, and its ids exactly" {
  expect parse("AD A1 Bola Firman-SPG3000 Tokunbo Lagos 185000") == :post(Ad {
    id: "A1",
    seller: "Bola",
    model: "firman-spg3000",
    condition: :tokunbo,
    city: "lagos",
    price: 185_000,
  })
}

test "a subscription can leave the condition and the city open" {
  anywhere = Wish { topic: :model("firman"), condition: none, city: none, percent: 5 }
  expect parse("SUB Firman * * 5") == :subscribe(anywhere, none)
  expect parse("SUB firman new Kano 50 7")
    == :subscribe(Wish { ..anywhere, condition: :new, city: "kano", percent: 50 }, 7)
  expect parse("SUBKIND Small * * 5 7") == :subscribe(Wish { ..anywhere, topic: :kind("small") }, 7)
}

test "a kind and its model are read in any case" {
  expect parse("KIND Small Firman 1000000")
    == :set_kind("firman", Membership { kind: "small", worth: 1_000_000 })
  expect parse("UNKIND Firman") == :clear_kind("firman")
}

test "a bad line is rejected for the part that's wrong" {
  for (line, reason) in [
    ("", Rejection.unknown),
    ("ad a s m new c 1", :unknown),
    ("AD a s m new c", :arguments),
    ("AD a s m new port harcourt 1", :arguments),
    ("AD a\" s m new c 1", :id),
    ("AD a ṣọla m new c 1", :seller),
    ("AD a s * new c 1", :model),
    ("AD a s m broken c 1", :condition),
    ("AD a s m new * 1", :city),
    ("AD a s m new c 0", :price),
    ("AD a s m new c -5", :price),
    ("AD a s m new c 185,000", :price),
    ("AD a s m new c 1000000000001", :price),
    ("AD a s m new c 99999999999999999999999", :price),
    ("KIND k m", :arguments),
    ("KIND * * 0", :kind),
    ("KIND k * 0", :model),
    ("KIND k m 0", :worth),
    ("KIND k m 1.5", :worth),
    ("KIND k m 1000001", :worth),
    ("UNKIND", :arguments),
    ("UNKIND *", :model),
    ("SUB m * *", :arguments),
    ("SUB * * * 20", :model),
    ("SUB m * * 4", :percent),
    ("SUB m * * 51", :percent),
    ("SUB m * * 20 -1", :after),
    ("SUBKIND k * *", :arguments),
    ("SUBKIND * * * 20", :kind),
    ("SUBKIND k * * 51", :percent),
    ("SUBKIND k * * 20 -1", :after),
    ("UNSUB all", :subscription),
  ] {
    expect rejection_of(line) == reason
  }
}

test "a name has at most 64 bytes" {
  expect rejection_of("AD a s {"m".repeat(64)} new c 1000000000000") is none
  expect rejection_of("AD a s {"m".repeat(65)} new c 1") == :model
}

test "no line makes the parser panic" (line: List<u8>) { _ = rejection_of(line) }

fn rejection_of(line: [u8]) -> Rejection? {
  _ = parse(line) catch reason { return reason }
  none
}
