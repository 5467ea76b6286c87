// What an ad is. Each field's range is part of its type, so it's checked where the ad is read.

const max_name_size = 64

// The site's own id for an ad or a seller, which is compared exactly.
pub type Id = Text where is_id(it)

// A model, a kind or a city. It's in lower case, so that "Lagos" and "lagos" are one market.
pub type Name = Text where is_id(it) and not it.bytes.any(c => c is 'A'..='Z')

pub type Naira = Int where 1 <= it <= max_price
pub const max_price = 1_000_000_000_000

// "Tokunbo" is used abroad and then imported, which sells for more than used in Nigeria.
pub table Condition | grade: Int {
  new               | 3
  tokunbo           | 2
  used              | 1
}

pub data Ad { id: Id, seller: Id, model: Name, condition: Condition, city: Name, price: Naira }

// An ad, and when the broker received it.
pub data Listing { ad: Ad, posted: Moment }

fn is_id(text: Str) -> Bool {
  1 <= text.size <= max_name_size
    and text.bytes.all(c => c is 'a'..='z' | 'A'..='Z' | '0'..='9' | '-' | '_' | '.')
}
