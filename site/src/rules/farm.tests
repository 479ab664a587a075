import ./helpers { branch_of, plain_field, random_outline, small_farm }

test "a year with no yields isn't replayed, and its blanks aren't counted" {
  fields = [Node.field(plain_field(1, [30, 40])), :field(plain_field(2, [30]))]
  farm = Farm { outline: branch_of(0, "Farm", 0, fields), years: [2019, 2020, 2021, 2022] }
  expect farm.harvest_years() == [2020, 2021]
  expect farm.missing_yields() == 1
}

test "a year needs yields for half of the fields, whatever their acres, and 0 is a yield" {
  fields = [
    Node.field(Field { ..plain_field(1, [0, 0, 30]), acres: 5000 }),
    :field(plain_field(2, [0, 0])),
    :field(plain_field(3, [0])),
    :field(plain_field(4, [])),
    :field(plain_field(5, [])),
  ]
  years: List<Year> = [2020, 2021, 2022, 2023]
  four = Farm { outline: branch_of(0, "Farm", 0, fields[..4]), years }
  expect four.harvest_years() == [2020, 2021] and four.years_left_out() == [2022]
  five = Farm { outline: branch_of(0, "Farm", 0, fields), years }
  expect five.harvest_years() == [2020] and five.years_left_out() == [2021, 2022]
  expect Farm.empty("Farm", years).harvest_years().is_empty()
}

test "land that wasn't farmed isn't missing a yield, and pushes no year out" {
  bought =
    [2, 3].map(id => Node.field(Field { ..plain_field(id, []), dashes: Set.of([2019, 2020]) }))
  first = Field { ..plain_field(1, [30, 30]), dashes: Set.of([2019]) }
  outline = branch_of(0, "Farm", 0, [Node.field(first)] + bought)
  farm = Farm { outline, years: [2019, 2020, 2021] }
  expect farm.harvest_years() == [2020] and farm.years_left_out() == [2021]
  expect farm.missing_yields() == 0
  expect Farm.from_json(farm.to_json()) == farm
}

test "a farm reads back from its file" {
  expect Farm.from_json(small_farm().to_json()) == small_farm()
}

test "a file keeps its deductible, and is refused if that isn't whole dollars up to a million" {
  farm = Farm { ..small_farm(), deductible: 1_000_000 }
  expect Farm.from_json(farm.to_json()) == farm
  expect Farm.from_json(farm.to_json().replace("1000000", each("-1", "12.5", "1000001"))) is none
}

test "a file is refused if a field is in it twice, or its numbers or years are wrong" {
  twice = branch_of(0, "Farm", 0, [:field(plain_field(1, [])), :field(plain_field(1, []))])
  expect Farm.from_json(Farm { outline: twice }.to_json()) is none
  expect Farm.from_json(Farm { outline: :field(plain_field(1, [])) }.to_json()) is none
  expect Farm.from_json(Farm { ..small_farm(), years: [2020, 2020] }.to_json()) is none
  expect Farm.from_json(small_farm().to_json().replace(`"acres":100`, `"acres":-100`)) is none
}

test "a farm can reach each limit, but not pass it" {
  fields = List.filled_by(201, at => Node.field(plain_field(at + 1, [])))
  Farm { outline: branch_of(0, "Farm", 0, fields[..200]) }.check()
  expect Farm { outline: branch_of(0, "Farm", 0, fields) }.check() fails Refusal { .. }

  years: List<Year> = List.filled_by(51, at => 1970 + at)
  Farm.empty("Farm", years[..50]).check()
  expect Farm.empty("Farm", years).check() fails Refusal { .. }

  var nested = Node.field(plain_field(0, []))
  for id in 1..=6 { nested = branch_of(id, "Branch", 0, [nested]) }
  Farm { outline: nested }.check()
  expect Farm { outline: branch_of(7, "Farm", 0, [nested]) }.check() fails Refusal { .. }
}

test "a branch's title names the branches above it, but not the farm" {
  ridge = branch_of(2, "Ridge", 0, [:field(plain_field(3, []))])
  farm = Farm { outline: branch_of(0, "Farm", 0, [branch_of(1, "Wheat", 0, [ridge])]) }
  expect farm.titles().values() == ["Farm", "Wheat", "Wheat · Ridge", "Field 3"]
}

test "a change may lose only the field that it's meant to remove" {
  before = Farm {
    outline: branch_of(0, "Farm", 0, [:field(plain_field(1, [])), :field(plain_field(2, []))]),
  }

  after = Farm {
    outline: branch_of(0, "Farm", 0, [:field(plain_field(1, [])), branch_of(2, "Branch", 0, [])]),
  }

  expect after.check_none_lost(before, 2) succeeds
  expect after.check_none_lost(before, 1) fails Refusal { .. }
  expect after.check_none_lost(before, none) fails Refusal { .. }
}

test "a file whose id leaves no room for another is refused" {
  outline = branch_of(0, "Farm", 0, [:field(plain_field(Int.max_value(), []))])
  expect Farm.from_json(Farm { outline }.to_json()) is none
}

test "a file opens with just those of its marks that are in its outline" (
  seed: u32,
  marks: List<i8>,
) {
  outline = random_outline(seed)
  pooled = Set.of(marks.map(id => Int(id)) + [Int.max_value()])
  real = outline.places().map(place => place.id).filter(id => pooled.has(id))
  expect Farm.from_json(Farm { outline, pooled }.to_json())
    == Farm { outline, pooled: Set.of(real) }
}
