// Parses a line into a request. README.md describes the protocol.
import ./ads { Ad, Condition, Id, Naira, Name }
import ./kinds { Membership, Worth }
import ./market { Number, Topic }
import ./rejection { Rejection }
import ./subscriptions { Wish }
import ./verdicts { Percent }

pub type Request =
  | sign_in(token: Text)
  | post(Ad)
  | remove(Id)
  | set_kind(model: Name, Membership)
  | clear_kind(model: Name)
  | subscribe(Wish, after: Number?)
  | unsubscribe(Int)

pub fn parse(line: [u8]) -> Request {
  text = line.utf8() else fail Rejection.unknown
  match text.words().list() {
    ["FEED", token] => :sign_in(token)
    ["AD", id, seller, model, condition, city, price] => :post(Ad {
      id: parse_id(id),
      seller: Id.of(seller) else fail Rejection.seller,
      model: parse_model(model),
      condition: parse_condition(condition),
      city: parse_city(city),
      price: Naira.of(parse_number(price, :price)) else fail Rejection.price,
    })
    ["REMOVE", id] => :remove(parse_id(id))
    ["KIND", kind, model, worth] => {
      name = parse_kind(kind)
      :set_kind(parse_model(model), Membership { kind: name, worth: parse_worth(worth) })
    }
    ["UNKIND", model] => :clear_kind(parse_model(model))
    ["SUB", model, condition, city, percent] =>
      :subscribe(parse_wish(:model(parse_model(model)), condition, city, percent), none)
    ["SUB", model, condition, city, percent, after] => :subscribe(
      parse_wish(:model(parse_model(model)), condition, city, percent),
      parse_number(after, :after),
    )
    ["SUBKIND", kind, condition, city, percent] =>
      :subscribe(parse_wish(:kind(parse_kind(kind)), condition, city, percent), none)
    ["SUBKIND", kind, condition, city, percent, after] => :subscribe(
      parse_wish(:kind(parse_kind(kind)), condition, city, percent),
      parse_number(after, :after),
    )
    ["UNSUB", id] => :unsubscribe(parse_number(id, :subscription))
    ["FEED" | "AD" | "REMOVE" | "KIND" | "UNKIND" | "SUB" | "SUBKIND" | "UNSUB", ..] =>
      fail Rejection.arguments
    else => fail Rejection.unknown
  }
}

fn parse_wish(topic: Topic, condition: Str, city: Str, percent: Str) -> Wish {
  Wish {
    topic,
    condition: if condition == "*" { none } else { parse_condition(condition) },
    city: if city == "*" { none } else { parse_city(city) },
    percent: Percent.of(parse_number(percent, :percent)) else fail Rejection.percent,
  }
}

fn parse_number(word: Str, if_malformed: Rejection) -> Int {
  word.parse_digits(10) else fail if_malformed
}

fn parse_id(word: Str) -> Id { Id.of(word) else fail Rejection.id }

fn parse_model(word: Str) -> Name { Name.of(word.lower_ascii()) else fail Rejection.model }

fn parse_kind(word: Str) -> Name { Name.of(word.lower_ascii()) else fail Rejection.kind }

fn parse_worth(word: Str) -> Worth {
  Worth.of(parse_number(word, :worth)) else fail Rejection.worth
}

fn parse_city(word: Str) -> Name { Name.of(word.lower_ascii()) else fail Rejection.city }

fn parse_condition(word: Str) -> Condition {
  Condition.from_name(word.lower_ascii()) else fail Rejection.condition
}
