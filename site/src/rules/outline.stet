// The outline: fields nested in branches. A branch that's marked as pooled is one insured unit.
import json { Json }
import ./field { Deductible, Field, Id, Name, Year }
import ./unit {
  Percent, Unit, charged, claimed, crop_value, gained, larger_deductible_owes_no_more, owed, saving,
  undiscounted,
}

part proofs/outline

// The discount applies only while the branch is itself a unit.
pub data Branch { id: Id, name: Name, discount: Percent = 0, children: List<Node> = [] }
pub type Node = field(Field) | branch(Branch)
pub Node is Json

pub fn Node.id(self) -> Id {
  match self {
    :field(field) => field.id
    :branch(branch) => branch.id
  }
}

pub fn Node.name(self) -> Name {
  match self {
    :field(field) => field.name
    :branch(branch) => branch.name
  }
}

pub fn Node.children(self) -> [Node] {
  if self is :branch(branch) { branch.children } else { [] }
}

// A node's place in the outline. The farm itself has a depth of 0.
pub data Place { id: Id, depth: Int, is_branch: Bool }

// How many fields and branches have this id, at or under a node.
pub spec fn times_in(node: Node, id: Id) -> Int {
  claim result >= 0

  match node {
    :field(field) => Int(field.id == id)
    :branch(branch) => Int(branch.id == id) + branch.children.sum(child => times_in(child, id))
  }
}

// Marks and edits go by id, so they rely on this.
pub spec fn repeats_nothing(node: Node) -> Bool {
  every id: Id { times_in(node, id) <= 1 }
}

// The places of this node and all that's under it, from the top of the outline down.
pub fn Node.places(self, depth: Int = 0) -> List<Place> {
  claim every id: Id { result.count(place => place.id == id) == times_in(self, id) }
  claim result.count(place => not place.is_branch) == fields_of(self).size

  var places: List<Place> = [Place { id: @id(), depth, is_branch: self is :branch(_) }]
  :branch(branch) = self else return places
  for at, child in branch.children {
    invariant every id: Id {
      places.count(place => place.id == id)
        == Int(branch.id == id) + branch.children[..at].sum(done => times_in(done, id))
    }

    invariant places.count(place => not place.is_branch)
      == branch.children[..at].flat_map(done => fields_of(done)).size

    places.append(child.places(depth: depth + 1))
  }

  places
}

pub spec fn fields_of(node: Node) -> [Field] {
  match node {
    :field(field) => [field]
    :branch(branch) => branch.children.flat_map(child => fields_of(child))
  }
}

// Every field at or under this node, from the top of the outline down.
pub fn Node.fields(self) -> List<Field> {
  claim identical(result, fields_of(self))

  match self {
    :field(field) => [field]
    :branch(branch) => {
      var fields = List<Field>()
      for child in branch.children { fields.append(child.fields()) }
      fields
    }
  }
}

// A field that's insured alone gets no discount. The claims below don't call this, so that they can
// check it.
pub fn Node.discount(self) -> Percent {
  if self is :branch(branch) { branch.discount } else { 0 }
}

pub fn Node.as_unit(self) -> Unit {
  Unit { id: @id(), name: @name(), discount: @discount(), fields: @fields() }
}

// Whether a marking makes this unit. It's either a field with no pooled branch above it, which gets
// no discount, or all of a pooled branch with none above it, which gets just that branch's
// discount.
pub spec fn makes_unit(node: Node, pooled: Set<Id>, unit: Unit) -> Bool {
  match node {
    :field(field) => unit.id == field.id and identical(unit.fields, [field]) and unit.discount == 0
    :branch(branch) if pooled.has(branch.id) => unit.id == branch.id
      and identical(unit.fields, fields_of(node))
      and unit.discount == branch.discount
    :branch(branch) => any child in branch.children { makes_unit(child, pooled, unit) }
  }
}

// What the units under a node owe together in a year.
pub spec fn owed_under(node: Node, pooled: Set<Id>, deductible: Deductible, year: Year) -> Int {
  match node {
    :branch(branch) if not pooled.has(branch.id) =>
      branch.children.sum(child => owed_under(child, pooled, deductible, year))
    else => owed(fields_of(node), deductible, year)
  }
}

// What the units under a node are charged together in a year.
pub spec fn charged_under(node: Node, pooled: Set<Id>, year: Year) -> Int {
  match node {
    :field(field) => field.premium_in(year)
    :branch(branch) if pooled.has(branch.id) => charged(fields_of(node), branch.discount, year)
    :branch(branch) => branch.children.sum(child => charged_under(child, pooled, year))
  }
}

// What the units under a node are paid over the years, less what they're charged.
pub spec fn gained_under(
  node: Node,
  pooled: Set<Id>,
  deductible: Deductible,
  years: [Year],
) -> Int {
  match node {
    :field(field) => gained([field], 0, deductible, years)
    :branch(branch) if pooled.has(branch.id) =>
      gained(fields_of(node), branch.discount, deductible, years)
    :branch(branch) => branch.children.sum(child => gained_under(child, pooled, deductible, years))
  }
}

// Whether this is the id of a branch, at or under a node, that would save some premium as a unit.
pub spec fn saves_premium(node: Node, id: Id, years: [Year]) -> Bool {
  :branch(branch) = node else return false
  branch.id == id and saving(fields_of(node), branch.discount, years) > 0
    or any child in branch.children { saves_premium(child, id, years) }
}

// What the fields under a node leave the farm in a year: their crop and payouts, less premiums.
pub spec fn income_under(node: Node, pooled: Set<Id>, deductible: Deductible, year: Year) -> Int {
  crop_value(fields_of(node), year)
    + owed_under(node, pooled, deductible, year)
    - charged_under(node, pooled, year)
}

// Divides the fields into units. Each belongs to the highest pooled branch above it, or else is a
// unit by itself. A pooled branch that has no fields makes no unit.
pub fn Node.units(self, pooled: Set<Id>) -> List<Unit> {
  // Every field is in exactly one unit: laid end to end, the units are just the outline's fields.
  claim identical(result.flat_map(unit => unit.fields), fields_of(self))
  claim every unit in result { not unit.fields.is_empty() }
  claim every unit in result { makes_unit(self, pooled, unit) }
  claim every year: Year {
    result.sum(unit => charged(unit.fields, unit.discount, year))
      == charged_under(self, pooled, year)
  }

  claim every deductible: Deductible {
    every year: Year {
      result.sum(unit => owed(unit.fields, deductible, year))
        == owed_under(self, pooled, deductible, year)
    }
  }

  claim every deductible: Deductible {
    every years: List<Year> {
      result.sum(unit => gained(unit.fields, unit.discount, deductible, years))
        == gained_under(self, pooled, deductible, years)
    }
  }

  if self is :branch(branch) and not pooled.has(branch.id) {
    var units = List<Unit>()
    for at, child in branch.children {
      invariant every year: Year {
        units.sum(unit => charged(unit.fields, unit.discount, year))
          == branch.children[..at].sum(done => charged_under(done, pooled, year))
      }

      invariant every deductible: Deductible {
        every year: Year {
          units.sum(unit => owed(unit.fields, deductible, year))
            == branch.children[..at].sum(done => owed_under(done, pooled, deductible, year))
        }
      }

      invariant every deductible: Deductible {
        every years: List<Year> {
          units.sum(unit => gained(unit.fields, unit.discount, deductible, years))
            == branch.children[..at].sum(done => gained_under(done, pooled, deductible, years))
        }
      }

      units.append(child.units(pooled))
    }

    return units
  }

  unit = @as_unit()
  if unit.fields.is_empty() { [] } else { [unit] }
}

// With nothing marked, every claim is paid.
pub proof fn alone_every_claim_is_paid(node: Node, deductible: Deductible, year: Year) {
  claim owed_under(node, Set(), deductible, year) == claimed(fields_of(node), deductible, year)

  if node is :branch(branch) {
    prove every child in branch.children {
      owed_under(child, Set(), deductible, year) == claimed(fields_of(child), deductible, year)
    } by {
      alone_every_claim_is_paid(child, deductible, year)
    }

    sum_by_nodes(branch.children, field => max(0, -field.margin(year)))
    sum_by_nodes(branch.children, field => field.deducted(deductible, year))
  }
}

// With nothing marked, each field is charged its own premium, and no marking is charged more.
pub proof fn alone_costs_most(node: Node, pooled: Set<Id>, year: Year) {
  claim charged_under(node, Set(), year) == undiscounted(fields_of(node), year)
  claim charged_under(node, pooled, year) <= undiscounted(fields_of(node), year)

  if node is :branch(branch) {
    prove every child in branch.children {
      charged_under(child, pooled, year)
        <= charged_under(child, Set(), year)
        == undiscounted(fields_of(child), year)
    } by {
      alone_costs_most(child, pooled, year)
    }

    sum_by_nodes(branch.children, field => field.premium_in(year))
    discount_never_costs_more(fields_of(node), branch.discount, year)
    sum_le(
      branch.children,
      child => charged_under(child, pooled, year),
      child => undiscounted(fields_of(child), year),
    )
  }
}

// Merging units never increases any year's payout. Here `more` pools every branch that `fewer`
// does, and perhaps others.
pub proof fn pooling_never_pays_more(
  node: Node,
  fewer: Set<Id>,
  more: Set<Id>,
  deductible: Deductible,
  year: Year,
) {
  require every id in fewer { more.has(id) }
  claim owed_under(node, more, deductible, year) <= owed_under(node, fewer, deductible, year)

  if node is :branch(branch) {
    one_unit_pays_least(node, fewer, deductible, year)
    prove every child in branch.children {
      owed_under(child, more, deductible, year) <= owed_under(child, fewer, deductible, year)
    } by {
      pooling_never_pays_more(child, fewer, more, deductible, year)
    }
  }
}

// However a node is marked, a larger deductible never has its units owe more.
pub proof fn deductible_never_raises_payout(
  node: Node,
  pooled: Set<Id>,
  less: Deductible,
  more: Deductible,
  year: Year,
) {
  require less <= more
  claim owed_under(node, pooled, more, year) <= owed_under(node, pooled, less, year)

  larger_deductible_owes_no_more(fields_of(node), less, more, year)
  if node is :branch(branch) {
    prove every child in branch.children {
      owed_under(child, pooled, more, year) <= owed_under(child, pooled, less, year)
    } by {
      deductible_never_raises_payout(child, pooled, less, more, year)
    }
  }
}

// As one unit, a node is never further ahead of its fields alone than by what its discount saves.
pub proof fn pooling_gains_only_its_saving(
  node: Node,
  discount: Percent,
  deductible: Deductible,
  years: [Year],
) {
  claim gained(fields_of(node), discount, deductible, years)
    <= gained_under(node, Set(), deductible, years) + saving(fields_of(node), discount, years)

  // It holds in each year by itself, and the gains are sums over the years.
  gained_year_by_year(node, Set(), deductible, years)
  if years.size > 0 {
    (earlier, last) = (years[..years.size - 1], years[years.size - 1])
    pooling_gains_only_its_saving(node, discount, deductible, earlier)
    gained_year_by_year(node, Set(), deductible, earlier)
    one_unit_pays_least(node, Set(), deductible, last)
    alone_costs_most(node, Set(), last)
  }
}
