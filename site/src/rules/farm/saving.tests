import ../helpers { branch_of, plain_field, random_outline, small_farm }

test "a farm reads back from its file" {
  expect Farm.from_json(small_farm().to_json()) == small_farm()
}

test "a file keeps its deductible, and is refused if that isn't whole dollars up to a million" {
  farm = Farm { ..small_farm(), deductible: 1_000_000 }
  expect Farm.from_json(farm.to_json()) == farm
  expect Farm.from_json(farm.to_json().replace("1000000", each("-1", "12.5", "1000001"))) is none
}

test "a file is refused if a field is in it twice, or its numbers or years are wrong" {
  twice = branch_of(0, "Farm", 0, [:field(plain_field(1, [])), :field(plain_field(1, []))])
  expect Farm.from_json(Farm { outline: twice }.to_json()) is none
  expect Farm.from_json(Farm { outline: :field(plain_field(1, [])) }.to_json()) is none
  expect Farm.from_json(Farm { ..small_farm(), years: [2020, 2020] }.to_json()) is none
  expect Farm.from_json(small_farm().to_json().replace(`"acres":100`, `"acres":-100`)) is none
}

test "a file whose id leaves no room for another is refused" {
  outline = branch_of(0, "Farm", 0, [:field(plain_field(Int.max_value(), []))])
  expect Farm.from_json(Farm { outline }.to_json()) is none
}

test "a file opens with just those of its marks that are in its outline" (
  seed: u32,
  marks: List<i8>,
) {
  outline = random_outline(seed)
  pooled = Set.of(marks.map(id => Int(id)) + [Int.max_value()])
  real = outline.places().map(place => place.id).filter(id => pooled.has(id))
  expect Farm.from_json(Farm { outline, pooled }.to_json())
    == Farm { outline, pooled: Set.of(real) }
}
