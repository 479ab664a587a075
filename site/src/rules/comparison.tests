import random
import ./arrange { Arrangement, arranged }
import ./example { example_farm }
import ./farm { max_fields, max_years }
import ./field { Field, Year }
import ./harvests
import ./outline { Node }
import ./terrain { Scale }
import ./tradeoff { tradeoffs }
import ./helpers { branch_of, plain_field, random_outline, random_years, small_farm, small_outline }

fn titles(farm: Farm) -> List<Text> { levels(farm).map(plan => plan.title) }

// These figures were worked out from example.csv by a separate script.
test "the example's best plan beats each of its levels" {
  comparison = Comparison(example_farm())
  expect [0, 2, 3].map(at => comparison.levels[at].replay.net()) == [18_128, -123_588, -99_160]
  expect comparison.best_return.replay.net() == 66_976
}

test "a level is named for what its units share" {
  expect titles(example_farm())
    == ["Every field alone", "By crop and location", "By crop", "Whole farm"]
  expect titles(arranged(example_farm(), Arrangement { first: :location }))[2] == "By location"

  nested = Farm { outline: branch_of(0, "Farm", 0, [small_outline()]) }
  expect titles(nested) == ["Every field alone", "By crop", "Branches at level 1", "Whole farm"]
}

test "a level of empty branches is left out" {
  outline = branch_of(0, "Farm", 0, [branch_of(1, "Empty", 10, []), :field(plain_field(2, []))])
  expect titles(Farm { outline }) == ["Every field alone", "Whole farm"]
}

test "no level beats either of the best plans at its own aim" (seed: u32) {
  comparison = Comparison(Farm { outline: random_outline(seed), years: random_years })
  expect comparison.is_safest_sure
  for level in comparison.levels {
    expect level.replay.net() <= comparison.best_return.replay.net()
    expect (level.replay.worst()?.income() else 0)
      <= (comparison.safest.replay.worst()?.income() else 0)
  }
}

test "even a search that's cut short offers nothing less safe than a level" {
  for seed in 0..200 {
    farm = Farm { outline: random_outline(u32(seed)), years: random_years }
    comparison = Comparison(farm, max_steps: 0)
    expect comparison.levels.all(level => level.worst().income <= comparison.safest.worst().income)
  }
}

test "a level pools each branch at its depth, and fields that are higher up stand alone" {
  inner = branch_of(3, "Inner", 0, [:field(plain_field(4, [])), :field(plain_field(5, []))])
  outer = branch_of(1, "Outer", 0, [:field(plain_field(2, [])), inner])
  other = branch_of(6, "Other", 0, [:field(plain_field(7, []))])
  outline = branch_of(0, "Farm", 0, [outer, other, :field(plain_field(8, []))])

  // The farm's own marks have no part in any level.
  expect levels(Farm { outline, pooled: Set.of([1]) }).map(plan => plan.unit_ids)
    == [[2, 4, 5, 7, 8], [2, 3, 7, 8], [1, 6, 8], [0]]
}

test "a farm at the limit of every amount is compared without overflow" {
  years: List<Year> = List.filled_by(max_years, at => 2020 + at)
  fields = List.filled_by(max_fields, at => Node.field(Field {
    ..plain_field(at + 1, List.filled(max_years, if at == 0 { 100_000 } else { 0 })),
    acres: 100_000,
    guarantee: if at == 0 { 0 } else { 100_000 },
    price: 5_000,
    premium: 10_000,
  }))

  farm = Farm { outline: branch_of(0, "Farm", 50, fields), pooled: Set.of([0]), years }
  farm.check()

  // Each year, 199 fields lose $50 trillion, one gains as much, and each costs $1 billion to
  // insure.
  expect Comparison(farm).best_return.replay.net()
    == 50 * (199 * 50_000_000_000_000 - 200_000_000_000)
  expect Pooling(farm).lead == 50 * (100_000_000_000 - 50_000_000_000_000)
  expect tradeoffs(farm.outline, 0, years)[0].break_even is none
}

test "a year that most fields have no yield in changes no figure" (seed: u32) {
  outline = random_outline(seed)
  before = Farm { outline, pooled: Set.of([outline.id()]), years: random_years }
  var after = copy before, rng = random.new(seed), fields = before.fields()
  year: Year = each(2019, 2025)
  harvests.add_year(edit after, year)
  rng.shuffle(edit fields)
  for field in fields[..(fields.size - 1) / 2] {
    harvests.enter_yields(edit after, field.id, year, [["{rng.below(100)}"]])
  }

  expect Pooling(after) == Pooling(before) and Comparison(after) == Comparison(before)
  expect tradeoffs(after.outline, 0, after.replayed_years())
    == tradeoffs(before.outline, 0, before.replayed_years())
  expect Scale(after.fields(), after.replayed_years())
    == Scale(before.fields(), before.replayed_years())
  expect after.missing_yields() == before.missing_yields()
}

// The search's first path splits Outer, which is the safest unit, so the level of Outer and Unsold
// beats it.
test "a search that runs out of steps doesn't offer a branch whose discount is 0" {
  pair = [Node.field(plain_field(1, [40, 33])), :field(plain_field(2, [42, 47]))]
  steady = [Node.field(plain_field(3, [40, 40])), :field(plain_field(4, [40, 40]))]
  outline = branch_of(10, "Farm", 0, [
    branch_of(11, "Outer", 100, [branch_of(12, "Inner", 75, pair)]),
    branch_of(13, "Unsold", 0, steady),
  ])
  comparison = Comparison(Farm { outline, years: [2020, 2021] }, max_steps: 0)
  expect comparison.levels[2].pooled == Set.of([11, 13]) and not comparison.is_safest_sure
  expect comparison.safest.pooled == Set.of([11])
  expect comparison.safest.worst().income == 156_000
}
