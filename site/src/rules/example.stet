// The made-up farm that a first visit shows. Its ridge suffers in dry years, and its flats in wet.
import ./arrange { Arrangement, arranged }
import ./farm { Farm }
import ./sheet { read_sheet }

const example_sheet: Str = embed "example.csv"

pub fn example_farm() -> Farm {
  var farm = read_sheet("Example farm", example_sheet).farm catch _ {
    panic("the example is a valid sheet")
  }

  if edit farm.outline is :branch(root) { root.discount = 45 }

  arranged(farm, Arrangement { first: :crop, outer_discount: 30, inner_discount: 10 })
}

test "the example has twelve fields in three units, and twelve full years" {
  farm = example_farm()
  expect farm.units().map(unit => (unit.name, unit.fields.size))
    == [("Wheat", 4), ("Canola", 4), ("Barley", 4)]
  expect farm.harvest_years().size == 12 and farm.missing_yields() == 0
}
