// Ads for the tests to start from.
import ./ads { Ad, Condition, Listing, Naira, Name }
import ./kinds { Catalogue, Membership, Worth }

pub const monday: Moment = Moment.from_seconds(1_800_000_000)

// A generator whose ad has the same id as its seller.
pub fn generator(
  seller: Str,
  price: Naira,
  condition: Condition = :used,
  city: Str = "lagos",
) -> Ad {
  Ad { id: seller, seller, model: "firman", condition, city, price }
}

pub fn on_monday(ad: Ad) -> Listing { Listing { ad, posted: monday } }

// A catalogue with these models in the kind "small".
pub fn small_kind(worths: [(Name, Worth)]) -> Catalogue {
  var catalogue = Catalogue()
  for (model, worth) in worths { catalogue.put(model, Membership { kind: "small", worth }) }
  catalogue
}
