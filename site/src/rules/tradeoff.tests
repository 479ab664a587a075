import ./helpers { branch_of, plain_field }

fn tradeoff_of(fields: [Field], discount: Percent, years: [Year]) -> Tradeoff {
  tradeoffs(branch_of(0, "Farm", discount, fields.map(field => Node.field(field))), 0, years)[0]
}

// Its premium is $4,002, and 25% of that is $3,001.50 in three years. But at 25% off it's rounded
// up to $3,002 a year, which saves only $3,000.
test "a branch isn't behind at the discount that it needs, though its premium is rounded" {
  fields = [
    Field { ..plain_field(1, [30, 40, 40]), premium: 20.02 },
    Field { ..plain_field(2, [43.1, 40, 40]), price: 9.68 },
  ]
  years: List<Year> = [2020, 2021, 2022]
  expect tradeoff_of(fields, 0, years).canceled == 3001
  needed = tradeoff_of(fields, 0, years).break_even else panic("it can break even")
  expect tradeoff_of(fields, needed, years).gain() >= 0
  expect needed == 25.1
}
