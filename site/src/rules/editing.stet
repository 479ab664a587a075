// Changes to a farm's outline. Each finds its node by id, and is refused if that has gone.
// This file works on the tree, and those in editing/ on what's in a field.
import ./arrange { Trait }
import ./details { Detail, Details }
import ./farm { Farm, has_same_fields }
import ./field { Field, Id, Name, Year }
import ./land { land_key, unfarmed_years }
import ./outline { Branch, Node, fields_of }
import ./refusals { Refusal }
import ./unit { Percent }

part editing/field_details, editing/new_fields

pub fn gone() -> Refusal { Refusal { reason: "That’s no longer part of the farm." } }

// The nodes that have this id, from the top of the outline down. A sound farm has one at most.
spec fn with_id(node: Node, id: Id) -> [Node] {
  match node {
    :field(field) => if field.id == id { [node] } else { [] }
    :branch(branch) => (if branch.id == id { [node] } else { [] })
      + branch.children.flat_map(child => with_id(child, id))
  }
}

// How many times a field, with just these figures, is in some nodes.
spec fn copies(nodes: [Node], field: Field) -> Int {
  nodes.flat_map(node => fields_of(node)).count_of(field)
}

pub fn find(node: Node, id: Id) -> Node? {
  claim identical(result, with_id(node, id).first())
  claim if result is some(found) { found.id() == id }

  if node.id() == id { return node }
  :branch(branch) = node else return none
  for child in branch.children {
    if find(child, id) is some(found) { return found }
  }

  none
}

// Puts any number of nodes in the place of one that's under this node, and returns the one that
// went.
fn splice(edit node: Node, id: Id, replacements: [Node]) -> Node? {
  claim if (old node).id() != id { identical(result, with_id(old node, id).first()) }
  claim if result is some(taken) {
    every field: Field {
      fields_of(node).count_of(field) + fields_of(taken).count_of(field)
        == fields_of(old node).count_of(field) + copies(replacements, field)
    }
  } else {
    identical(node, old node)
  }

  claim if result is some(taken) {
    every field: Field {
      fields_of(taken).count_of(field) <= fields_of(old node).count_of(field)
    }
  }

  :branch(branch) = edit node else return none
  for at in 0..branch.children.size {
    invariant identical(node, old node)
    invariant branch.children[..at].flat_map(done => with_id(done, id)).is_empty()

    // Only the child at this position changes.
    proof copies_around(branch.children, at)
    if branch.children[at].id() == id {
      taken = branch.children[at]
      branch.children = branch.children[..at] + replacements + branch.children[at + 1..]
      return taken
    }

    if splice(edit branch.children[at], id, replacements) is some(taken) {
      // The same holds once it has changed.
      proof copies_around(branch.children, at)
      return taken
    }
  }

  none
}

proof fn copies_around(nodes: [Node], at: Int) {
  require 0 <= at < nodes.size
  claim every field: Field {
    copies(nodes, field)
      == copies(nodes[..at], field)
        + fields_of(nodes[at]).count_of(field)
        + copies(nodes[at + 1..], field)
  }
}

fn change_branch(edit farm: Farm, id: Id, change: fn(edit Branch)) {
  some(:branch(found)) = find(farm.outline, id) else fail gone()
  var branch = copy found
  change(edit branch)
  if id == farm.outline.id() {
    farm.outline = :branch(branch)
  } else {
    _ = splice(edit farm.outline, id, [:branch(branch)]) else fail gone()
  }
}

pub fn rename_branch(edit farm: Farm, id: Id, name: Name) {
  claim if succeeds { has_same_fields(farm, old farm) }

  change_branch(edit farm, id, branch => branch.name = name)
}

pub fn set_discount(edit farm: Farm, id: Id, discount: Percent) {
  claim if succeeds { has_same_fields(farm, old farm) }

  change_branch(edit farm, id, branch => branch.discount = discount)
}

pub fn change_field(edit farm: Farm, id: Id, change: fn(edit Field)) {
  // Whatever the change does, every other field is still there.
  claim if succeeds {
    every other: Field {
      other.id == id
        or fields_of(farm.outline).count_of(other) >= fields_of(old farm.outline).count_of(other)
    }
  }

  some(:field(found)) = find(farm.outline, id) else fail gone()
  var field = copy found
  change(edit field)
  spec changed = field
  _ = splice(edit farm.outline, id, [:field(field)]) else fail gone()
  prove fields_of(farm.outline).count_of(changed) > 0
}

// Adds a node to a branch, just before one of its children, or else last.
fn insert(edit farm: Farm, node: Node, parent: Id, before: Id? = none) {
  claim if succeeds {
    is_permutation(fields_of(farm.outline), fields_of(old farm.outline) + fields_of(node))
  }

  change_branch(edit farm, parent, branch => {
    at = branch.children.find_where(child => child.id() == before) else branch.children.size
    branch.children.insert(at, node)
  })
}

pub fn add_branch(edit farm: Farm, id: Id, name: Name, parent: Id) {
  insert(edit farm, :branch(Branch { id, name }), parent)
}

// Removing a branch keeps what was in it, which moves up a level.
pub fn remove(edit farm: Farm, id: Id) {
  claim if succeeds {
    match with_id(old farm.outline, id).first() {
      some(:field(field)) =>
        is_permutation(fields_of(farm.outline) + [field], fields_of(old farm.outline))
      else => has_same_fields(farm, old farm)
    }
  }

  node = find(farm.outline, id) else fail gone()
  if id == farm.outline.id() { fail gone() }
  _ = splice(edit farm.outline, id, node.children()) else fail gone()
  farm.set_pooled(id, false)
}

pub fn move(edit farm: Farm, id: Id, parent: Id, before: Id?) {
  claim if succeeds { has_same_fields(farm, old farm) }

  node = find(farm.outline, id) else fail gone()
  if find(node, parent) is not none { fail Refusal { reason: "A branch can’t go inside itself." } }
  if find(farm.outline, parent) is not some(:branch(_)) { fail gone() }

  taken = splice(edit farm.outline, id, []) else fail gone()
  insert(edit farm, taken, parent, before: before)
}

// The branch that something new should go in while this node is selected: itself, or a field's own.
pub fn nearest_branch(farm: Farm, id: Id) -> Id {
  places = farm.outline.places()
  at = places.find_where(place => place.id == id) else return farm.outline.id()
  if places[at].is_branch { return id }
  places[..at].last_where(place => place.depth < places[at].depth)?.id else farm.outline.id()
}
