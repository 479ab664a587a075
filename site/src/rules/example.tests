import ./helpers { units_of }

test "the example has twelve fields in three units, and twelve full years" {
  farm = example_farm()
  expect units_of(farm).map(unit => (unit.name, unit.fields.size))
    == [("Wheat", 4), ("Canola", 4), ("Barley", 4)]
  expect farm.replayed_years().size == 12 and farm.missing_yields() == 0
}
