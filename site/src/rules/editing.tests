import random
import ./helpers { branch_of, random_outline, sketch, small_farm, units_of }

test "a field or a branch moves with all that it holds" {
  var farm = small_farm()
  move(edit farm, 3, 11, 2)
  expect sketch(farm.outline) == "Small farm(Wheat(Hill Creek Flat) Canola(Slough))"
  move(edit farm, 11, 12, none)
  expect sketch(farm.outline) == "Small farm(Canola(Slough Wheat(Hill Creek Flat)))"
}

test "a branch can't go inside itself, and nothing can go inside a field" {
  var farm = small_farm()
  expect move(edit farm, 10, 11, none) fails Refusal { .. }
  expect move(edit farm, 11, 11, none) fails Refusal { .. }
  expect move(edit farm, 1, 3, none) fails Refusal { .. }
  expect farm == small_farm()
}

test "removing a branch keeps its fields, and drops its mark" {
  var farm = small_farm()
  remove(edit farm, 12)
  remove(edit farm, 1)
  expect sketch(farm.outline) == "Small farm(Wheat(Flat) Creek Slough)"
  expect farm.pooled == Set.of([11])
  expect remove(edit farm, 12) fails Refusal { .. }
  expect remove(edit farm, 10) fails Refusal { .. }
}

type SmallId = Int where 1 <= it <= 16

test "no moves lose or repeat a field" (seed: u32, moves: List<(SmallId, SmallId, SmallId)>) {
  var farm = Farm { outline: random_outline(seed) }
  fields = farm.fields().sorted_by(field => field.id)
  for (id, parent, before) in moves {
    move(edit farm, id, parent, before) catch _ {}
    expect farm.fields().sorted_by(field => field.id) == fields
  }
}

// A plain model of an outline: each node's label, and the ids of each branch's children in order.
data Model { labels: Map<Id, Text> = Map(), children: Map<Id, List<Id>> = Map() }

fn Model.note(edit self, node: Node) {
  @labels[node.id()] = "{node.name()} {node.discount()}"
  if node is :branch(branch) {
    @children[branch.id] = branch.children.map(child => child.id())
  }

  for child in node.children() { @note(child) }
}

fn model_of(farm: Farm) -> Model {
  var model = Model {}
  model.note(farm.outline)
  model
}

fn Model.parent_of(self, id: Id) -> Id? {
  for parent, ids in @children {
    if ids.has(id) { return parent }
  }

  none
}

fn Model.is_inside(self, id: Id, outer: Id) -> Bool {
  id == outer or @parent_of(id) is some(parent) and @is_inside(parent, outer)
}

// Each of these returns whether the step is allowed.
fn Model.move(edit self, id: Id, parent: Id, before: Id) -> Bool {
  from = @parent_of(id) else return false
  if not @children.has(parent) or @is_inside(parent, id) { return false }

  @children[from].retain(other => other != id)
  at = @children[parent].find(before) else @children[parent].size
  @children[parent].insert(at, id)
  true
}

fn Model.remove(edit self, id: Id) -> Bool {
  from = @parent_of(id) else return false
  inner = @children.swap_remove(id) else []
  @children[from] = @children[from].flat_map(other => if other == id { inner } else { [other] })
  _ = @labels.swap_remove(id)
  true
}

fn was_allowed(step: fn() fails Refusal) -> Bool {
  step() catch _ { return false }
  true
}

test "moves and removals land where a plain model puts them, or change nothing" (seed: u32) {
  var farm = Farm { outline: random_outline(seed) }, rng = random.new(seed)
  var model = model_of(farm)
  id_count = farm.next_id() + 1
  for _ in 0..40 {
    (id, parent, before) = (rng.below(id_count), rng.below(id_count), rng.below(id_count))
    if rng.below(8) == 0 {
      expect was_allowed(() => remove(edit farm, id)) == model.remove(id)
    } else {
      expect was_allowed(() => move(edit farm, id, parent, before))
        == model.move(id, parent, before)
    }

    expect model_of(farm) == model
  }
}

test "the farm and its branches can be renamed and given discounts, but a field can't" {
  var farm = small_farm()
  rename_branch(edit farm, 10, "Home farm")
  set_discount(edit farm, 12, 7.5)
  expect sketch(farm.outline) == "Home farm(Wheat(Hill Flat) Canola(Creek Slough))"
  expect units_of(farm).map(unit => unit.discount) == [25, 7.5]
  expect set_discount(edit farm, 1, 10) fails Refusal { .. }
}

test "something new goes in the selected branch, or beside the selected field" {
  expect [12, 2, 4, 99].map(id => nearest_branch(small_farm(), id)) == [12, 11, 12, 10]
}
