// Two made-up farms. Their ridge suffers in dry years, and their flats in wet.
import ./arrange { Arrangement, arranged }
import ./farm { Farm }
import ./field { Name }
import ./sheet { read_sheet }

const example_sheet: Str = embed "example.csv"
const rotating_sheet: Str = embed "rotating_example.csv"

// A first visit shows this one.
pub fn example_farm() -> Farm { made_up("Example farm", example_sheet) }

// Eight pieces of land rotate three crops. One was bought in 2020, and one in 2023.
pub fn rotating_example_farm() -> Farm { made_up("Rotating farm", rotating_sheet) }

fn made_up(name: Name, sheet: Str) -> Farm {
  var farm = read_sheet(name, sheet).farm catch _ { panic("the examples are valid sheets") }

  if edit farm.outline is :branch(root) { root.discount = 45 }

  arranged(farm, Arrangement { first: :crop, outer_discount: 30, inner_discount: 10 })
}
