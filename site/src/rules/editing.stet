// Changes to a farm's outline. Each finds its node by id, and is refused if that has gone.
import ./details { Details }
import ./farm { Farm, Refusal }
import ./field { Field, Id }
import ./outline { Branch, Node }

pub fn gone() -> Refusal { Refusal { reason: "That’s no longer part of the farm." } }

pub fn find(node: Node, id: Id) -> Node? {
  if node.id() == id { return node }
  for child in node.children() {
    if find(child, id) is some(found) { return found }
  }

  none
}

// Calls `change` on the branch that `is_wanted` first picks, and returns whether there was one.
fn change_where(edit node: Node, is_wanted: fn(Branch) -> Bool, change: fn(edit Branch)) -> Bool {
  :branch(branch) = edit node else return false
  if is_wanted(branch) {
    change(edit branch)
    return true
  }

  for edit child in branch.children {
    if change_where(edit child, is_wanted, change) { return true }
  }

  false
}

pub fn change_branch(edit farm: Farm, id: Id, change: fn(edit Branch)) {
  if not change_where(edit farm.outline, branch => branch.id == id, change) { fail gone() }
}

// Puts any number of nodes in the place of one.
fn splice(edit farm: Farm, id: Id, replacements: [Node]) {
  was_found = change_where(
    edit farm.outline,
    branch => branch.children.any(child => child.id() == id),
    parent => parent.children =
      parent.children.flat_map(child => if child.id() == id { replacements } else { [child] }),
  )
  if not was_found { fail gone() }
}

pub fn change_field(edit farm: Farm, id: Id, change: fn(edit Field)) {
  some(:field(found)) = find(farm.outline, id) else fail gone()
  var field = copy found
  change(edit field)
  splice(edit farm, id, [:field(field)])
}

pub fn set_details(edit farm: Farm, id: Id, details: Details) {
  change_field(edit farm, id, field => field = details.to_field(id, field.yields))
}

// Adds a node to a branch, just before one of its children, or else last.
pub fn insert(edit farm: Farm, node: Node, parent: Id, before: Id? = none) {
  change_branch(edit farm, parent, branch => {
    at = branch.children.find_where(child => child.id() == before) else branch.children.size
    branch.children.insert(at, node)
  })
}

// Removing a branch keeps what was in it, which moves up a level.
pub fn remove(edit farm: Farm, id: Id) {
  node = find(farm.outline, id) else fail gone()
  splice(edit farm, id, node.children())
  farm.set_pooled(id, false)
}

pub fn move(edit farm: Farm, id: Id, parent: Id, before: Id?) {
  node = find(farm.outline, id) else fail gone()
  if find(node, parent) is not none { fail Refusal { reason: "A branch can’t go inside itself." } }
  if find(farm.outline, parent) is not some(:branch(_)) { fail gone() }

  splice(edit farm, id, [])
  insert(edit farm, node, parent, before: before)
}

// The branch that something new should go in while this node is selected: itself, or a field's own.
pub fn nearest_branch(farm: Farm, id: Id) -> Id {
  places = farm.outline.places()
  at = places.find_where(place => place.id == id) else return farm.outline.id()
  if places[at].is_branch { return id }
  places[..at].last_where(place => place.depth < places[at].depth)?.id else farm.outline.id()
}
