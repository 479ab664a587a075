import ./helpers { plain_field }

test "a field's amounts are rounded to the nearest dollar" {
  field = Field {
    ..plain_field(1, [20.2]),
    acres: 155.5,
    guarantee: 31.5,
    price: 7.125,
    premium: 9,
  }

  expect field.guaranteed_value() == 34_900   // 34,900.03
  expect field.harvest_value(2020) == 22_380  // 22,380.34
  expect field.margin(2020) == -12_520
  expect field.full_premium() == 1400  // 1,399.50
}

test "a yield of zero is a total loss, and a missing one is no loss" {
  expect plain_field(1, [0]).margin(2020) == -40_000
  expect plain_field(1, [0]).margin(2021) == 0
}

test "the largest field doesn't overflow" {
  field = Field { ..plain_field(1, [0]), acres: 100_000, guarantee: 100_000, price: 5_000 }
  expect field.margin(2020) == -50_000_000_000_000
}
