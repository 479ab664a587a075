import ./helpers { plain_field }

fn pair(discount: Percent) -> Unit {
  fields = [plain_field(1, [30, 30, 30, 50]), plain_field(2, [44, 55, 35, 41])]
  Unit { id: 9, name: "Pair", discount, fields }
}

test "a surplus cancels some of a loss, all of it, or has nothing to cancel" {
  unit = pair(0)
  expect unit.settle(2020)
    == Settlement { losses: 10_000, surpluses: 4000, canceled: 4000, payout: 6000 }
  expect unit.settle(2021)
    == Settlement { losses: 10_000, surpluses: 15_000, canceled: 10_000, payout: 0 }
  expect unit.settle(2022)
    == Settlement { losses: 15_000, surpluses: 0, canceled: 0, payout: 15_000 }
  expect unit.settle(2023) == Settlement { losses: 0, surpluses: 11_000, canceled: 0, payout: 0 }
}

test "a discount comes off the whole unit's premium" {
  expect pair(0).premium() == 4000
  expect pair(12.5).premium() == 3500
  expect pair(100).premium() == 0
}
