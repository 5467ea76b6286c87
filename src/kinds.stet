// The site's catalogue, which says which models are alike, and what each is worth.
import server/store
import ./ads { Name }
import ./rejection { Rejection }

const max_models_per_kind = 50

// It has no unit, since only the ratio of two worths is used.
pub type Worth = Int where 1 <= it <= 1_000_000

pub data Membership { kind: Name, worth: Worth }

data MembershipIndexes { kind: store.Index<Name> }

MembershipIndexes is store.Indexes<Name, Membership> {
  fn add_keys(edit self, _model: Name, membership: Membership) { @kind.add(membership.kind) }
}

pub type Catalogue {
  models: store.Table<Name, Membership, store.InMemory, MembershipIndexes> = store.Table(),
}

pub Catalogue is store.Tables

pub fn Catalogue.new() -> Catalogue { Catalogue {} }

pub spec fn Catalogue.membership(self, model: Name) -> Membership? { @models.row(model) }

// Puts a model in a kind, in place of any kind and worth that it had.
pub fn Catalogue.put(edit self, model: Name, membership: Membership) {
  // Only a kind's 51st model is refused, and that changes nothing.
  spec members = (old @models).rows_with(it => it.kind, membership.kind)
  claim fails == (members.size() >= 50 and not members.has(model))
  claim if fails { identical(self, old self) } else { @membership(model) == membership }
  claim every other: Name {
    other == model or @membership(other) == (old self).membership(other)
  }

  is_member = @models.get(model)?.kind == membership.kind
  if not is_member and @models.count_by(it => it.kind, membership.kind) >= max_models_per_kind {
    fail Rejection.quota
  }

  @models.put(model, membership)
}

// Takes a model out of its kind, if it's in one.
pub fn Catalogue.remove(edit self, model: Name) {
  claim @membership(model) is none
  claim every other: Name {
    other == model or @membership(other) == (old self).membership(other)
  }

  @models.remove(model)
}
