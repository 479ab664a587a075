import ../helpers { plain_field, sketch, small_farm }

test "a new crop goes after the first field with its crop and location, or else under the farm" {
  var farm = small_farm()
  added = Field { ..plain_field(20, []), name: "New", land: some("NW") }
  add_crop(edit farm, 1, Field { ..added, crop: "CANOLA", location: "river" })
  add_crop(edit farm, 1, Field { ..added, id: 21, name: "Last", crop: "Canola" })
  add_crop(edit farm, 1, Field { ..added, id: 22, name: "Oats", crop: "Oats", land: some("SE") })
  expect sketch(farm.outline) == "Small farm(Wheat(Hill Flat) Canola(Creek New Slough Last) Oats)"

  // Hill takes the first Land that's saved, and then keeps it.
  expect farm.fields()[0] == Field { ..small_farm().fields()[0], land: some("NW") }
  expect farm.fields().count(field => field.land is none) == 3
  expect add_crop(edit farm, 99, added) fails Refusal { .. }
}
