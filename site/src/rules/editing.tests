import ./helpers { branch_of, plain_field, random_outline, sketch, small_farm }

test "a field or a branch moves with all that it holds" {
  var farm = small_farm()
  move(edit farm, 3, 11, 2)
  expect sketch(farm.outline) == "Small farm(Wheat(Hill Creek Flat) Canola(Slough))"
  move(edit farm, 11, 12, none)
  expect sketch(farm.outline) == "Small farm(Canola(Slough Wheat(Hill Creek Flat)))"
}

test "a branch can't go inside itself, and nothing can go inside a field" {
  var farm = small_farm()
  expect move(edit farm, 10, 11, none) fails Refusal { .. }
  expect move(edit farm, 11, 11, none) fails Refusal { .. }
  expect move(edit farm, 1, 3, none) fails Refusal { .. }
  expect farm == small_farm()
}

test "removing a branch keeps its fields, and drops its mark" {
  var farm = small_farm()
  remove(edit farm, 12)
  remove(edit farm, 1)
  expect sketch(farm.outline) == "Small farm(Wheat(Flat) Creek Slough)"
  expect farm.pooled == Set.of([11])
  expect remove(edit farm, 12) fails Refusal { .. }
  expect remove(edit farm, 10) fails Refusal { .. }
}

type SmallId = Int where 1 <= it <= 16

test "no moves lose or repeat a field" (seed: u32, moves: List<(SmallId, SmallId, SmallId)>) {
  var farm = Farm { outline: random_outline(seed) }
  fields = farm.fields().sorted_by(field => field.id)
  for (id, parent, before) in moves {
    move(edit farm, id, parent, before) catch _ {}
    expect farm.fields().sorted_by(field => field.id) == fields
  }
}

test "something new goes in the selected branch, or beside the selected field" {
  expect [12, 2, 4, 99].map(id => nearest_branch(small_farm(), id)) == [12, 11, 12, 10]
}
