// Parses a line into a request. README.md describes the protocol.
import ./ads { Ad, Condition, Id, Naira, Name }
import ./rejection { Rejection }

pub type Request = sign_in(token: Text) | post(Ad) | remove(Id)

pub fn parse(line: [u8]) -> Request {
  text = line.utf8() else fail Rejection.unknown
  match text.words().list() {
    ["FEED", token] => :sign_in(token)
    ["AD", id, seller, model, condition, city, price] => :post(Ad {
      id: parse_id(id),
      seller: Id.of(seller) else fail Rejection.seller,
      model: parse_model(model),
      condition: parse_condition(condition),
      city: parse_city(city),
      price: Naira.of(price.parse_digits(10) else fail Rejection.price) else fail Rejection.price,
    })
    ["REMOVE", id] => :remove(parse_id(id))
    ["FEED" | "AD" | "REMOVE", ..] => fail Rejection.arguments
    else => fail Rejection.unknown
  }
}

fn parse_id(word: Str) -> Id { Id.of(word) else fail Rejection.id }

fn parse_model(word: Str) -> Name { Name.of(word.lower_ascii()) else fail Rejection.model }

fn parse_city(word: Str) -> Name { Name.of(word.lower_ascii()) else fail Rejection.city }

fn parse_condition(word: Str) -> Condition {
  Condition.from_name(word.lower_ascii()) else fail Rejection.condition
}
