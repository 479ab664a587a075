import ../helpers { branch_of, plain_field }

test "a year with no yields isn't replayed, and its blanks aren't counted" {
  fields = [Node.field(plain_field(1, [30, 40])), :field(plain_field(2, [30]))]
  farm = Farm { outline: branch_of(0, "Farm", 0, fields), years: [2019, 2020, 2021, 2022] }
  expect farm.replayed_years() == [2020, 2021]
  expect farm.missing_yields() == 1
}

test "a year needs yields for half of the fields, whatever their acres, and 0 is a yield" {
  fields = [
    Node.field(Field { ..plain_field(1, [0, 0, 30]), acres: 5000 }),
    :field(plain_field(2, [0, 0])),
    :field(plain_field(3, [0])),
    :field(plain_field(4, [])),
    :field(plain_field(5, [])),
  ]
  years: List<Year> = [2020, 2021, 2022, 2023]
  four = Farm { outline: branch_of(0, "Farm", 0, fields[..4]), years }
  expect four.replayed_years() == [2020, 2021] and four.years_left_out() == [2022]
  five = Farm { outline: branch_of(0, "Farm", 0, fields), years }
  expect five.replayed_years() == [2020] and five.years_left_out() == [2021, 2022]
  expect Farm.empty("Farm", years).replayed_years().is_empty()
}

test "land that wasn't farmed isn't missing a yield, and pushes no year out" {
  bought =
    [2, 3].map(id => Node.field(Field { ..plain_field(id, []), dashes: Set.of([2019, 2020]) }))
  first = Field { ..plain_field(1, [30, 30]), dashes: Set.of([2019]) }
  outline = branch_of(0, "Farm", 0, [Node.field(first)] + bought)
  farm = Farm { outline, years: [2019, 2020, 2021] }
  expect farm.replayed_years() == [2020] and farm.years_left_out() == [2021]
  expect farm.missing_yields() == 0
  expect Farm.from_json(farm.to_json()) == farm
}
