import ./helpers { branch_of, plain_field, random_outline, sketch, small_farm }

test "fields are arranged by either trait first" {
  expect sketch(arranged(small_farm(), Arrangement { first: :crop }).outline)
    == "Small farm(Wheat(Home(Hill) River(Flat)) Canola(River(Creek) Home(Slough)))"
  expect sketch(arranged(small_farm(), Arrangement { first: :location }).outline)
    == "Small farm(Home(Wheat(Hill) Canola(Slough)) River(Wheat(Flat) Canola(Creek)))"
}

test "the outer branches become the units, and a lone field earns no discount" {
  farm =
    arranged(small_farm(), Arrangement { first: :location, outer_discount: 15, inner_discount: 5 })
  expect farm.units().map(unit => "{unit.name} {unit.discount}") == ["Home 15.0", "River 15.0"]
  expect farm.outline.children()[0].children()[0].discount() == 0
  expect farm.outline.discount() == 50
}

test "a crop is the same crop however it's capitalized" {
  fields = [plain_field(1, []), Field { ..plain_field(2, []), crop: "WHEAT " }]
  expect Trait.crop.groups(fields).size == 1
}

test "arranging loses no field and repeats no id" (seed: u32, arrangement: Arrangement) {
  before = Farm { outline: random_outline(seed) }
  after = arranged(before, arrangement)
  after.check()
  expect after.fields().sorted_by(field => field.id) == before.fields().sorted_by(field => field.id)
}
