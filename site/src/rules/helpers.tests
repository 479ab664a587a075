import random
import ./arrange { Arrangement, arranged }
import ./editing
import ./farm { Farm, max_fields, max_years }
import ./field { Entry, Field, Id, Name, Year, Yield }
import ./outline { Branch, Node }
import ./sheet { read_sheet }
import ./unit { Percent, Unit }

// A field of 100 acres at $10 a bushel, so each bushel above or below its guarantee of 40 is worth
// $1,000. Its premium is $2,000, and its yields are for one year after another.
pub fn plain_field(id: Id, yields: [Yield], from: Year = 2020) -> Field {
  var by_year = Map<Year, Yield>()
  for at, amount in yields { by_year[from + at] = amount }

  Field {
    id,
    name: "Field {id}",
    crop: "Wheat",
    location: "Home",
    acres: 100,
    guarantee: 40,
    price: 10,
    premium: 20,
    yields: by_year,
  }
}

pub fn branch_of(id: Id, name: Str, discount: Percent, children: List<Node>) -> Node {
  :branch(Branch { id, name, discount, children })
}

// A farm that's small enough to work out by hand. Its margins, in thousands of dollars, are:
//
//                      2020  2021  2022
//     Wheat  Hill       -10    -8     5
//            Flat         4    -2   -12
//     Canola Creek        9    -6     1
//            Slough      -1    -4     2
pub fn small_outline() -> Node {
  hill = Field { ..plain_field(1, [30, 32, 45]), name: "Hill" }
  flat = Field { ..plain_field(2, [44, 38, 28]), name: "Flat", location: "River" }
  creek = Field { ..plain_field(3, [49, 34, 41]), name: "Creek", crop: "Canola", location: "River" }
  slough = Field { ..plain_field(4, [39, 36, 42]), name: "Slough", crop: "Canola" }

  branch_of(10, "Small farm", 50, [
    branch_of(11, "Wheat", 25, [:field(hill), :field(flat)]),
    branch_of(12, "Canola", 20, [:field(creek), :field(slough)]),
  ])
}

pub const random_years: List<Year> = [2020, 2021, 2022, 2023, 2024]

// An outline of uneven depth, with some empty branches, some missing yields and many ties.
pub fn random_outline(seed: u32) -> Node {
  var rng = random.new(seed), next_id = 0
  random_branch(edit rng, edit next_id, 0)
}

fn random_branch(edit rng: random.Rng, edit next_id: Id, depth: Int) -> Node {
  var children = List<Node>()
  for _ in 0..rng.below(3) + if depth == 0 { 2 } else { 0 } {
    if depth < 2 and rng.below(3) > 0 {
      children.push(random_branch(edit rng, edit next_id, depth + 1))
    }

    next_id += 1
    yields = List.filled_by(4 + rng.below(2), _ => Yield.units(250 + 50 * rng.below(8)))
    if rng.below(4) > 0 { children.push(:field(plain_field(next_id, yields))) }
  }

  next_id += 1
  branch_of(next_id, "Branch {next_id}", Percent.units(100 * rng.below(10)), children)
}

// Every different way to mark the branches at and under a node.
pub fn every_marking(node: Node) -> List<List<Id>> {
  :branch(branch) = node else return [[]]

  var markings: List<List<Id>> = [[]]
  for child in branch.children {
    options = every_marking(child)
    markings = markings.flat_map(earlier => options.map(option => earlier + option))
  }

  markings + [[branch.id]]
}

pub fn small_farm() -> Farm {
  Farm { outline: small_outline(), pooled: Set.of([11, 12]), years: [2020, 2021, 2022] }
}

pub fn units_of(farm: Farm) -> List<Unit> { farm.insured().units(farm.pooled) }

// An outline on one line, as in "Farm(Wheat(Hill Flat) Creek)".
pub fn sketch(node: Node) -> Text {
  if node is :field(field) { return field.name }
  "{node.name()}({node.children().map(child => sketch(child)).join(" ")})"
}

// A farm's yields as they'd be typed, with a row for each field and a cell for each year.
pub fn yield_cells(farm: Farm) -> List<List<Text>> {
  farm.fields().map(field => farm.years.map(year => as_typed(field.entry(year))))
}

fn as_typed(entry: Entry) -> Text {
  match entry {
    :yielded(amount) => "{amount}".replace(".0", "")
    :dash => "-"
    :blank => ""
  }
}

// A farm with the most fields and years that are allowed, in 88 branches.
pub fn largest_farm() -> Farm {
  var rng = random.new(1), children = List<Node>()
  years: List<Year> = List.filled_by(max_years, at => 1977 + at)
  for id in 1..=max_fields {
    var field = Field {
      ..plain_field(id, []),
      crop: "Crop {id % 8}",
      location: "Place {id / 8 % 10}",
    }

    for year in years { field.yields[year] = Yield.units(200 + rng.below(450)) }
    children.push(:field(field))
  }

  farm = Farm { outline: branch_of(0, "Largest farm", 40, children), years }
  arranged(farm, Arrangement { first: :crop, outer_discount: 30, inner_discount: 20 })
}

// The same, with its fields rotating on so many pieces of land. Each was bought in another year.
pub fn largest_rotating_farm(land_count: Int) -> Farm {
  var farm = largest_farm()
  for id in 1..=max_fields {
    (land, turn) = ((id - 1) % land_count, (id - 1) / land_count)
    editing.change_field(edit farm, id, field => {
      field.land = Name.of("Land {land}")
      for at in 0..max_years {
        if at < land % 25 {
          field.enter(1977 + at, :dash)
        } else if (at + land) % (max_fields / land_count) != turn {
          field.enter(1977 + at, :blank)
        }
      }
    }) catch _ {
      panic("the field is there")
    }
  }

  farm
}

// Three fields in one unit at 25% off. C is blank in 2025, and only A has a yield in 2026.
pub fn farm_with_blanks() -> Farm {
  fields = [
    Field { ..plain_field(1, [39, 30, 20], from: 2024), name: "A" },
    Field { ..plain_field(2, [50, 41], from: 2024), name: "B" },
    Field { ..plain_field(3, [40], from: 2024), name: "C" },
  ]
  outline = branch_of(0, "Home", 25, fields.map(field => Node.field(field)))
  Farm { outline, pooled: Set.of([0]), years: [2024, 2025, 2026] }
}

// North and South swap wheat and canola each year, and East was bought in 2025.
pub const rotating_sheet = """
  Field,Crop,Location,Acres,Guarantee,Price,Premium,Land,2023,2024,2025,2026
  North,Wheat,Home,100,40,8,20,North,38,,50,
  South,Wheat,Home,100,40,8,20,South,60,,,35
  East,Wheat,Home,200,40,8,20,,-,-,32,38
  North,Canola,Home,100,30,15,30,North,,36,,20
  South,Canola,Home,100,30,15,30,South,,22,33,
  """

pub fn rotating_farm() -> Farm {
  sheet = read_sheet("Rotating", rotating_sheet) catch _ { panic("it's a valid sheet") }
  arranged(sheet.farm, Arrangement { first: :crop, outer_discount: 25 })
}
