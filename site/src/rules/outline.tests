import ./helpers { branch_of, small_outline }

fn unit_names(pooled: [Id]) -> List<Text> {
  small_outline().units(Set.of(pooled)).map(unit => unit.name)
}

test "a field belongs to the highest pooled branch above it, or else stands alone" {
  expect unit_names([]) == ["Hill", "Flat", "Creek", "Slough"]
  expect unit_names([12]) == ["Hill", "Flat", "Canola"]
  expect unit_names([11, 12]) == ["Wheat", "Canola"]
  expect unit_names([10, 12]) == ["Small farm"]
}

test "only a unit's own branch gives it a discount" {
  expect small_outline().units(Set.of([12])).map(unit => unit.premium(2020)) == [2000, 2000, 3200]
  expect small_outline().units(Set.of([10, 12])).map(unit => unit.premium(2020)) == [4000]
}

test "an empty branch makes no unit" {
  expect branch_of(1, "Empty", 10, []).units(Set.of([1])).is_empty()
}
