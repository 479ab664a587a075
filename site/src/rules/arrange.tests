import ./helpers { branch_of, plain_field, random_outline, sketch, small_farm, units_of }

test "fields are arranged by either trait first" {
  expect sketch(arranged(small_farm(), Arrangement { first: :crop }).outline)
    == "Small farm(Wheat(Home(Hill) River(Flat)) Canola(River(Creek) Home(Slough)))"
  expect sketch(arranged(small_farm(), Arrangement { first: :location }).outline)
    == "Small farm(Home(Wheat(Hill) Canola(Slough)) River(Wheat(Flat) Canola(Creek)))"
}

test "the outer branches become the units, and a branch of one field has its discount too" {
  farm =
    arranged(small_farm(), Arrangement { first: :location, outer_discount: 15, inner_discount: 5 })
  expect units_of(farm).map(unit => "{unit.name} {unit.discount}") == ["Home 15.0", "River 15.0"]
  expect farm.outline.children()[0].children()[0].discount() == 5
  expect farm.outline.discount() == 50
}

test "the farm keeps its deductible" {
  expect arranged(Farm { ..small_farm(), deductible: 750 }, Arrangement { first: :crop }).deductible
    == 750
}

test "a crop is the same crop however it's capitalized" {
  fields = [plain_field(1, []), Field { ..plain_field(2, []), crop: "WHEAT " }]
  expect Trait.crop.groups(fields).size == 1
}

test "arranging loses no field and repeats no id" (seed: u32, arrangement: Arrangement) {
  before = Farm { outline: random_outline(seed) }
  after = arranged(before, arrangement)
  after.check()
  expect after.fields().sorted_by(field => field.id) == before.fields().sorted_by(field => field.id)
}

type Spelling = Int where 0 <= it <= 3

test "two fields share a branch just when they share its crop or location" (
  spellings: List<(Spelling, Spelling)>,
) {
  // The first two of each are one name.
  crops: List<Name> = ["Wheat", " WHEAT", "Canola", "Home"]
  locations: List<Name> = ["Home", "home ", "River", "Ridge"]
  fields = List.filled_by(min(spellings.size, 12), at => Node.field(Field {
    ..plain_field(at + 1, []),
    crop: crops[spellings[at].0],
    location: locations[spellings[at].1],
  }))

  after = arranged(Farm { outline: branch_of(0, "Farm", 0, fields) }, Arrangement { first: :crop })
  after.check()
  outer = after.outline.children()
  inner = outer.flat_map(branch => branch.children())
  for a in 0..fields.size {
    for b in 0..a {
      same_crop = max(spellings[a].0, 1) == max(spellings[b].0, 1)
      same_location = max(spellings[a].1, 1) == max(spellings[b].1, 1)
      expect outer.any(branch => has_both(branch, a + 1, b + 1)) == same_crop
      expect inner.any(branch => has_both(branch, a + 1, b + 1)) == (same_crop and same_location)
    }
  }
}

fn has_both(node: Node, a: Id, b: Id) -> Bool {
  node.fields().count(field => field.id == a or field.id == b) == 2
}

test "any farm that opens has room for new ids" (id: Int, headroom: u8) {
  outline = branch_of(each(id, Int.max_value() - headroom), "Farm", 0, [small_farm().outline])
  farm = Farm.from_json(Farm { outline }.to_json()) else return
  expect farm.outline.places().all(place => place.id < farm.next_id())
  expect arranged(farm, Arrangement { first: :crop }).fields().size == 4
}
