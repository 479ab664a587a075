// Builds a two-level outline from the fields' crops and locations.
import unicode
import ./farm { Farm }
import ./field { Field, Id, Name }
import ./outline { Branch, Node }
import ./unit { Percent }

pub table Trait | word: Str  | other: Trait {
  crop          | "crop"     | :location
  location      | "location" | :crop
}

// `first` is the trait that makes the outer branches, and the other makes the inner ones.
pub data Arrangement { first: Trait, outer_discount: Percent = 0, inner_discount: Percent = 0 }

pub fn Trait.of(self, field: Field) -> Name {
  match self {
    :crop => field.crop
    :location => field.location
  }
}

// Sorts fields into groups that share the trait, however it's capitalized or spaced.
pub fn Trait.groups(self, fields: [Field]) -> List<List<Field>> {
  var groups = Map<Text, List<Field>>()
  for field in fields {
    groups.get_or_insert(unicode.name_key(@of(field)), []).push(field)
  }

  groups.values()
}

// Replaces all the branches under the farm, and marks the new outer ones as units.
pub fn arranged(farm: Farm, arrangement: Arrangement) -> Farm {
  (outer, inner) = (arrangement.first, arrangement.first.other)
  var next_id = farm.next_id(), branches = List<Node>()
  for group in outer.groups(farm.fields()) {
    var children = List<Node>()
    for fields in inner.groups(group) {
      leaves = fields.map(field => Node.field(field))
      children.push(
        new_branch(edit next_id, inner.of(fields[0]), arrangement.inner_discount, leaves)
      )
    }

    branches.push(
      new_branch(edit next_id, outer.of(group[0]), arrangement.outer_discount, children)
    )
  }

  pooled = Set.of(branches.map(branch => branch.id()))
  root = Branch {
    id: farm.outline.id(),
    name: farm.name(),
    discount: farm.outline.discount(),
    children: branches,
  }

  Farm { outline: :branch(root), pooled, years: farm.years }
}

// A branch with one field pools nothing, so it isn't given the discount for pooling.
fn new_branch(edit next_id: Id, name: Name, discount: Percent, take children: List<Node>) -> Node {
  is_pool = children.sum(child => child.fields().size) > 1
  next_id += 1
  :branch(Branch { id: next_id - 1, name, discount: if is_pool { discount } else { 0 }, children })
}
