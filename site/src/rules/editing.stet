// Changes to a farm's outline. Each finds its node by id, and is refused if that has gone.
import ./arrange { Trait }
import ./details { Detail, Details }
import ./farm { Farm, has_same_fields }
import ./field { Field, Id, Name, Year }
import ./land { key_of, unfarmed_years }
import ./outline { Branch, Node, fields_of }
import ./refusals { Refusal }
import ./unit { Percent }

pub fn gone() -> Refusal { Refusal { reason: "That’s no longer part of the farm." } }

// The nodes that have this id, from the top of the outline down. A sound farm has one at most.
spec fn with_id(node: Node, id: Id) -> [Node] {
  match node {
    :field(field) => if field.id == id { [node] } else { [] }
    :branch(branch) => (if branch.id == id { [node] } else { [] })
      + branch.children.flat_map(child => with_id(child, id))
  }
}

// How many times a field, with just these figures, is in some nodes.
spec fn copies(nodes: [Node], field: Field) -> Int {
  nodes.flat_map(node => fields_of(node)).count_of(field)
}

pub fn find(node: Node, id: Id) -> Node? {
  claim identical(result, with_id(node, id).first())
  claim if result is some(found) { found.id() == id }

  if node.id() == id { return node }
  :branch(branch) = node else return none
  for child in branch.children {
    if find(child, id) is some(found) { return found }
  }

  none
}

// Puts any number of nodes in the place of one that's under this node, and returns the one that
// went.
fn splice(edit node: Node, id: Id, replacements: [Node]) -> Node? {
  claim if (old node).id() != id { identical(result, with_id(old node, id).first()) }
  claim if result is some(taken) {
    every field: Field {
      fields_of(node).count_of(field) + fields_of(taken).count_of(field)
        == fields_of(old node).count_of(field) + copies(replacements, field)
    }
  } else {
    identical(node, old node)
  }

  claim if result is some(taken) {
    every field: Field {
      fields_of(taken).count_of(field) <= fields_of(old node).count_of(field)
    }
  }

  :branch(branch) = edit node else return none
  for at in 0..branch.children.size {
    invariant identical(node, old node)
    invariant branch.children[..at].flat_map(done => with_id(done, id)).is_empty()

    // Only the child at this position changes.
    proof copies_around(branch.children, at)
    if branch.children[at].id() == id {
      taken = branch.children[at]
      branch.children = branch.children[..at] + replacements + branch.children[at + 1..]
      return taken
    }

    if splice(edit branch.children[at], id, replacements) is some(taken) {
      // The same holds once it has changed.
      proof copies_around(branch.children, at)
      return taken
    }
  }

  none
}

proof fn copies_around(nodes: [Node], at: Int) {
  require 0 <= at < nodes.size
  claim every field: Field {
    copies(nodes, field)
      == copies(nodes[..at], field)
        + fields_of(nodes[at]).count_of(field)
        + copies(nodes[at + 1..], field)
  }
}

fn change_branch(edit farm: Farm, id: Id, change: fn(edit Branch)) {
  some(:branch(found)) = find(farm.outline, id) else fail gone()
  var branch = copy found
  change(edit branch)
  if id == farm.outline.id() {
    farm.outline = :branch(branch)
  } else {
    _ = splice(edit farm.outline, id, [:branch(branch)]) else fail gone()
  }
}

pub fn rename_branch(edit farm: Farm, id: Id, name: Name) {
  claim if succeeds { has_same_fields(farm, old farm) }

  change_branch(edit farm, id, branch => branch.name = name)
}

pub fn set_discount(edit farm: Farm, id: Id, discount: Percent) {
  claim if succeeds { has_same_fields(farm, old farm) }

  change_branch(edit farm, id, branch => branch.discount = discount)
}

pub fn change_field(edit farm: Farm, id: Id, change: fn(edit Field)) {
  // Whatever the change does, every other field is still there.
  claim if succeeds {
    every other: Field {
      other.id == id
        or fields_of(farm.outline).count_of(other) >= fields_of(old farm.outline).count_of(other)
    }
  }

  some(:field(found)) = find(farm.outline, id) else fail gone()
  var field = copy found
  change(edit field)
  spec changed = field
  _ = splice(edit farm.outline, id, [:field(field)]) else fail gone()
  prove fields_of(farm.outline).count_of(changed) > 0
}

spec fn differs_only_in(now: Field, was: Field, entered: [Detail]) -> Bool {
  now.id == was.id
    and identical(now.yields, was.yields)
    and identical(now.dashes, was.dashes)
    and (entered.has(:name) or now.name == was.name)
    and (entered.has(:crop) or now.crop == was.crop)
    and (entered.has(:location) or now.location == was.location)
    and (entered.has(:acres) or now.acres == was.acres)
    and (entered.has(:guarantee) or now.guarantee == was.guarantee)
    and (entered.has(:price) or now.price == was.price)
    and (entered.has(:premium) or now.premium == was.premium)
    and (entered.has(:land) or now.land == was.land)
}

// Takes just the details that were entered, since the rest may be out of date.
pub fn set_details(edit farm: Farm, id: Id, details: Details, entered: [Detail]) {
  // No other field changes, and this one keeps its id, its yields, its dashes and its other
  // details.
  claim if succeeds {
    every other: Field {
      other.id == id
        or fields_of(farm.outline).count_of(other) == fields_of(old farm.outline).count_of(other)
    }
  }

  claim if succeeds and with_id(old farm.outline, id).first() is some(:field(was)) {
    any now in fields_of(farm.outline) { now.id == id and differs_only_in(now, was, entered) }
  }

  given = details.to_field(id)
  change_field(edit farm, id, field => {
    if entered.has(:name) { field.name = given.name }
    if entered.has(:crop) { field.crop = given.crop }
    if entered.has(:location) { field.location = given.location }
    if entered.has(:acres) { field.acres = given.acres }
    if entered.has(:guarantee) { field.guarantee = given.guarantee }
    if entered.has(:price) { field.price = given.price }
    if entered.has(:premium) { field.premium = given.premium }
    if entered.has(:land) { field.land = given.land }
  })
}

// Adds a node to a branch, just before one of its children, or else last.
fn insert(edit farm: Farm, node: Node, parent: Id, before: Id? = none) {
  claim if succeeds {
    is_permutation(fields_of(farm.outline), fields_of(old farm.outline) + fields_of(node))
  }

  change_branch(edit farm, parent, branch => {
    at = branch.children.find_where(child => child.id() == before) else branch.children.size
    branch.children.insert(at, node)
  })
}

pub fn add_branch(edit farm: Farm, id: Id, name: Name, parent: Id) {
  insert(edit farm, :branch(Branch { id, name }), parent)
}

// Whether a field has no yields or dashes yet, and an id that no field of the farm has.
spec fn is_new(added: Field, farm: Farm) -> Bool {
  added.yields.is_empty()
    and added.dashes.is_empty()
    and every field in fields_of(farm.outline) { field.id != added.id }
}

spec fn shares_land(other: Field, added: Field) -> Bool {
  other.id != added.id and added.land is not none and key_of(other) == key_of(added)
}

// Whether an added field has a dash in a year if it shares its land and nothing else was grown
// there, and is blank otherwise.
spec fn starts_right(fields: [Field], added: Field, year: Year) -> Bool {
  is_unfarmed = (any other in fields { shares_land(other, added) })
    and every other in fields { not shares_land(other, added) or other.entry(year) is :dash }
  every now in fields {
    now.id != added.id or now.entry(year) == if is_unfarmed { :dash } else { :blank }
  }
}

// A blank would be insured, so the field gets a dash for each year when its land wasn't farmed.
pub fn add_field(edit farm: Farm, added: Field, parent: Id, before: Id? = none) {
  claim if succeeds {
    any now in fields_of(farm.outline) {
      identical(now, Field { ..added, dashes: now.dashes })
        and is_permutation(fields_of(farm.outline), fields_of(old farm.outline) + [now])
    }
  }

  claim if succeeds and is_new(added, old farm) {
    every year in farm.years { starts_right(fields_of(farm.outline), added, year) }
  }

  dashes = added.dashes.union(unfarmed_years(farm.fields(), added, farm.years))
  insert(edit farm, :field(Field { ..added, dashes }), parent, before: before)
}

// Adds another crop to a field's land. If that field has no Land yet, it takes the new one's.
pub fn add_crop(edit farm: Farm, id: Id, added: Field) {
  // It adds just that field, and changes no other but the one that it was asked about.
  claim if succeeds {
    any now in fields_of(farm.outline) {
      identical(now, Field { ..added, dashes: now.dashes }) and every other: Field {
        other.id == id
          or fields_of(farm.outline).count_of(other)
            == fields_of(old farm.outline).count_of(other) + [now].count_of(other)
      }
    }
  }

  claim if succeeds and is_new(added, old farm) {
    every year in farm.years { starts_right(fields_of(farm.outline), added, year) }
  }

  change_field(edit farm, id, field => if field.land is none { field.land = added.land })
  prove if is_new(added, old farm) { is_new(added, farm) }

  // It goes just after the first field with its crop and location, or else at the farm's end.
  alike = farm.fields()
      .first_where(field => Trait.all.all(kind => kind.key_of(field) == kind.key_of(added)))
    else return add_field(edit farm, added, farm.outline.id())
  parent = find(farm.outline, nearest_branch(farm, alike.id)) else fail gone()
  at = parent.children().find_where(child => child.id() == alike.id) else fail gone()
  add_field(edit farm, added, parent.id(), before: parent.children().get(at + 1)?.id())
}

// Removing a branch keeps what was in it, which moves up a level.
pub fn remove(edit farm: Farm, id: Id) {
  claim if succeeds {
    match with_id(old farm.outline, id).first() {
      some(:field(field)) =>
        is_permutation(fields_of(farm.outline) + [field], fields_of(old farm.outline))
      else => has_same_fields(farm, old farm)
    }
  }

  node = find(farm.outline, id) else fail gone()
  if id == farm.outline.id() { fail gone() }
  _ = splice(edit farm.outline, id, node.children()) else fail gone()
  farm.set_pooled(id, false)
}

pub fn move(edit farm: Farm, id: Id, parent: Id, before: Id?) {
  claim if succeeds { has_same_fields(farm, old farm) }

  node = find(farm.outline, id) else fail gone()
  if find(node, parent) is not none { fail Refusal { reason: "A branch can’t go inside itself." } }
  if find(farm.outline, parent) is not some(:branch(_)) { fail gone() }

  taken = splice(edit farm.outline, id, []) else fail gone()
  insert(edit farm, taken, parent, before: before)
}

// The branch that something new should go in while this node is selected: itself, or a field's own.
pub fn nearest_branch(farm: Farm, id: Id) -> Id {
  places = farm.outline.places()
  at = places.find_where(place => place.id == id) else return farm.outline.id()
  if places[at].is_branch { return id }
  places[..at].last_where(place => place.depth < places[at].depth)?.id else farm.outline.id()
}
