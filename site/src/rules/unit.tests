import ./helpers { plain_field }

fn pair(discount: Percent) -> Unit {
  fields = [plain_field(1, [30, 30, 30, 50]), plain_field(2, [44, 55, 35, 41])]
  Unit { id: 9, name: "Pair", discount, fields }
}

test "a surplus cancels some of a loss, all of it, or has nothing to cancel" {
  unit = pair(0)
  expect unit.settle(0, 2020)
    == Settlement { losses: 10_000, surpluses: 4000, deducted: 0, canceled: 4000, payout: 6000 }
  expect unit.settle(0, 2021)
    == Settlement { losses: 10_000, surpluses: 15_000, deducted: 0, canceled: 10_000, payout: 0 }
  expect unit.settle(0, 2022)
    == Settlement { losses: 15_000, surpluses: 0, deducted: 0, canceled: 0, payout: 15_000 }
  expect unit.settle(0, 2023)
    == Settlement { losses: 0, surpluses: 11_000, deducted: 0, canceled: 0, payout: 0 }
}

test "a deductible comes off each field's loss, before a surplus cancels what's left" {
  unit = pair(0)
  expect unit.settle(1000, 2020)
    == Settlement { losses: 10_000, surpluses: 4000, deducted: 1000, canceled: 4000, payout: 5000 }
  expect unit.settle(1000, 2021)
    == Settlement { losses: 10_000, surpluses: 15_000, deducted: 1000, canceled: 9000, payout: 0 }
  expect unit.settle(1000, 2023) == unit.settle(0, 2023)
}

// In 2022 its fields lose $10,000 and $5,000. With one deductible, it would be paid more than they
// would apart.
test "two fields with losses have a deductible each, and a loss that's no larger claims nothing" {
  expect [1000, 4999, 5000, 7000, 10_000].map(deductible => pair(0).settle(deductible, 2022).payout)
    == [13_000, 5002, 5000, 3000, 0]
  expect pair(0).settle(7000, 2022)
    == Settlement { losses: 15_000, surpluses: 0, deducted: 12_000, canceled: 0, payout: 3000 }
}

test "a discount comes off the whole premium of a unit that has all its yields" {
  expect pair(0).premium(2020) == 4000
  expect pair(12.5).premium(2020) == 3500
  expect pair(100).premium(2020) == 0
}

test "a discount comes off only the fields that have a yield, if there are two" {
  fields = [plain_field(1, [0, 0, 0]), plain_field(2, [50, 50]), plain_field(3, [40])]
  unit = Unit { id: 9, name: "Three", discount: 25, fields }
  expect [2020, 2021, 2022, 2023].map(year => unit.premium(year)) == [4500, 5000, 6000, 6000]
}

// Each premium is $2,002. Rounding each field's $1,501.50 would give a dollar more.
test "a unit's premium is rounded once a year" {
  fields = [plain_field(1, [30]), plain_field(2, [50]), plain_field(3, [])].map(field => Field {
    ..field,
    premium: 20.02,
  })

  expect Unit { id: 9, name: "Three", discount: 25, fields }.premium(2020) == 3003 + 2002
}
