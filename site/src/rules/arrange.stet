// Builds a two-level outline from the fields' crops and locations.
import unicode
import ./farm { Farm, has_same_fields }
import ./field { Field, Id, Name }
import ./outline { Branch, Node, fields_of }
import ./unit { Percent }

pub table Trait | word: Str  | other: Trait {
  crop          | "crop"     | :location
  location      | "location" | :crop
}

// `first` is the trait that makes the outer branches, and the other makes the inner ones.
pub data Arrangement { first: Trait, outer_discount: Percent = 0, inner_discount: Percent = 0 }

pub fn Trait.of(self, field: Field) -> Name {
  match self {
    :crop => field.crop
    :location => field.location
  }
}

// Capitals and spaces at either end don't count. Unlike in `land_key`, a space between words does,
// so "Sand Ridge" isn't "SandRidge".
pub fn Trait.group_key(self, field: Field) -> Text { unicode.name_key(@of(field)) }

// Sorts fields into groups that have the same key.
pub fn Trait.groups(self, fields: [Field]) -> List<List<Field>> {
  claim every field: Field {
    result.sum(group => group.count_of(field)) == fields.count_of(field)
  }

  var groups = Map<Text, List<Field>>()
  for field in fields { groups.get_or_insert(@group_key(field), []).push(field) }

  groups.values()
}

// Whether a node is a branch with this discount.
spec fn earns(node: Node, discount: Percent) -> Bool {
  node is :branch(branch) and branch.discount == discount
}

spec fn is_outer_branch(node: Node, arrangement: Arrangement) -> Bool {
  earns(node, arrangement.outer_discount)
    and node is :branch(branch)
    and every inner in branch.children { earns(inner, arrangement.inner_discount) }
}

// Replaces all the branches under the farm, and marks the new outer ones as units.
pub fn arranged(farm: Farm, arrangement: Arrangement) -> Farm {
  claim has_same_fields(result, farm) and identical(result.years, farm.years)
  claim result.deductible == farm.deductible
  claim result.outline is :branch(top) and every node in top.children {
    is_outer_branch(node, arrangement) and result.pooled.has(node.id())
  }

  // No other mark is left to pool more than was asked, and the farm's own discount isn't lost.
  claim result.outline is :branch(top) and every id in result.pooled {
    any node in top.children { node.id() == id }
  }

  claim if farm.outline is :branch(was) {
    result.outline is :branch(top) and top.name == was.name and top.discount == was.discount
  }

  (outer, inner) = (arrangement.first, arrangement.first.other)
  var next_id = farm.next_id(), branches = List<Node>()
  groups = outer.groups(farm.fields())
  for at, group in groups {
    invariant every field: Field {
      branches.flat_map(node => fields_of(node)).count_of(field)
        == groups[..at].sum(done => done.count_of(field))
    }

    invariant every node in branches { is_outer_branch(node, arrangement) }

    var children = List<Node>()
    subgroups = inner.groups(group)
    for within, fields in subgroups {
      invariant every field: Field {
        children.flat_map(node => fields_of(node)).count_of(field)
          == subgroups[..within].sum(done => done.count_of(field))
      }

      invariant every node in children { earns(node, arrangement.inner_discount) }

      leaves = as_nodes(fields)
      children.push(
        new_branch(edit next_id, inner.of(fields[0]), arrangement.inner_discount, leaves)
      )
    }

    branches.push(
      new_branch(edit next_id, outer.of(group[0]), arrangement.outer_discount, children)
    )
  }

  pooled = Set.of(branches.map(branch => branch.id()))
  root = Branch {
    id: farm.outline.id(),
    name: farm.name(),
    discount: farm.outline.discount(),
    children: branches,
  }

  Farm { ..farm, outline: :branch(root), pooled }
}

fn as_nodes(fields: [Field]) -> List<Node> {
  claim identical(result.flat_map(node => fields_of(node)), fields)

  var nodes = List<Node>()
  for field in fields { nodes.push(:field(field)) }
  nodes
}

fn new_branch(edit next_id: Id, name: Name, discount: Percent, take children: List<Node>) -> Node {
  claim earns(result, discount)
  claim result is :branch(branch) and identical(branch.children, children)

  next_id += 1
  :branch(Branch { id: next_id - 1, name, discount, children })
}
