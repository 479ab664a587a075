import ./helpers { plain_field }

test "a field's amounts are rounded to the nearest dollar" {
  field = Field {
    ..plain_field(1, [20.2]),
    acres: 155.5,
    guarantee: 31.5,
    price: 7.125,
    premium: 9,
  }

  expect field.guaranteed_value() == 34_900   // 34,900.03
  expect field.harvest_value(2020) == 22_380  // 22,380.34
  expect field.margin(2020) == -12_520
  expect field.full_premium() == 1400  // 1,399.50
}

test "a yield of zero is a total loss, and a missing one is no loss" {
  expect plain_field(1, [0]).margin(2020) == -40_000
  expect plain_field(1, [0]).margin(2021) == 0
}

test "the largest field doesn't overflow" {
  field = Field { ..plain_field(1, [0]), acres: 100_000, guarantee: 100_000, price: 5_000 }
  expect field.margin(2020) == -50_000_000_000_000
}

test "a field with a dash has no crop, guarantee or premium that year" {
  var field = plain_field(1, [30, 30])
  field.enter(2020, :dash)
  amounts = [2020, 2021, 2022].map(
    year => (field.harvest_value(year), field.guarantee_in(year), field.premium_in(year))
  )
  expect amounts == [(0, 0, 0), (30_000, 40_000, 2000), (40_000, 40_000, 2000)]
}

test "an entry replaces the year's last one" (entries: List<Entry>) {
  var field = plain_field(1, [])
  for entry in entries {
    field.enter(2020, entry)
    expect field.entry(2020) == entry and field.yields.size + field.dashes.size <= 1
  }
}

test read_entry {
  " 4.5 " => some(:yielded(4.5))
  " "     => some(:blank)
  " - "   => some(:dash)
  "–"     => some(:dash)
  "--"    => none
  "-5"    => none
}
