// The site's catalogue, which says which models are alike, and what each is worth.
import server/store
import ./ads { Ad, Naira, Name }
import ./rejection { Rejection }

const max_models_per_kind = 50

// It has no unit, since only the ratio of two worths is used.
pub type Worth = Int where 1 <= it <= 1_000_000

pub data Membership { kind: Name, worth: Worth }

data MembershipIndexes { kind: store.Index<Name> }

MembershipIndexes is store.Indexes<Name, Membership> {
  fn add_keys(edit self, _model: Name, membership: Membership) { @kind.add(membership.kind) }
}

pub type Catalogue {
  models: store.Table<Name, Membership, store.InMemory, MembershipIndexes> = store.Table(),
}

pub Catalogue is store.Tables

pub fn Catalogue.new() -> Catalogue { Catalogue {} }

pub spec fn Catalogue.membership(self, model: Name) -> Membership? { @models.row(model) }

pub fn Catalogue.kind_of(self, model: Name) -> Name? { @models.get(model)?.kind }

// Whether these are one model, or two of one kind.
pub spec fn Catalogue.are_alike(self, model: Name, other: Name) -> Bool {
  model == other
    or (@membership(model) is some(ours)
      and @membership(other) is some(theirs)
      and ours.kind == theirs.kind)
}

// The models of this one's kind, or just itself if it's in none.
pub fn Catalogue.models_like(self, model: Name) -> List<Name> {
  claim every other: Name { result.has(other) == @are_alike(model, other) }

  membership = @models.get(model) else return [model]
  @models.all_with_key(it => it.kind, membership.kind).keys()
}

// Whether `amount` is the most whole naira that's no dearer for this model's worth than the ad's
// price is for its own, or else the nearest to that in range.
pub spec fn Catalogue.is_price_as(self, model: Name, ad: Ad, amount: Naira) -> Bool {
  ours = @membership(model) else return false
  theirs = @membership(ad.model) else return false
  ours.kind == theirs.kind
    and (amount == 1 or amount * theirs.worth <= ad.price * ours.worth)
    and (amount == 1_000_000_000_000 or (amount + 1) * theirs.worth > ad.price * ours.worth)
}

// What an ad's price counts as beside the given model, or none if they aren't of one kind.
pub fn Catalogue.price_as(self, model: Name, ad: Ad) -> Naira? {
  claim if ad.model != model { (result is not none) == @are_alike(model, ad.model) }
  claim if result is some(amount) { @is_price_as(model, ad, amount) }

  ours = try @models.get(model)
  theirs = try @models.get(ad.model)
  if ours.kind != theirs.kind { return none }
  Naira((ad.price * ours.worth / theirs.worth).clamp(1, ads.max_price))
}

// Puts a model in a kind, in place of any kind and worth that it had.
pub fn Catalogue.put(edit self, model: Name, membership: Membership) {
  // Only a kind's 51st model is refused, and that changes nothing.
  spec members = (old @models).rows_with(it => it.kind, membership.kind)
  claim fails == (members.size() >= 50 and not members.has(model))
  claim if fails { identical(self, old self) } else { @membership(model) == membership }
  claim every other: Name {
    other == model or @membership(other) == (old self).membership(other)
  }

  is_member = @kind_of(model) == membership.kind
  if not is_member and @models.count_by(it => it.kind, membership.kind) >= max_models_per_kind {
    fail Rejection.quota
  }

  @models.put(model, membership)
}

// Takes a model out of its kind, if it's in one.
pub fn Catalogue.remove(edit self, model: Name) {
  claim @membership(model) is none
  claim every other: Name {
    other == model or @membership(other) == (old self).membership(other)
  }

  @models.remove(model)
}
