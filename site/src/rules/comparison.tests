import ./arrange { Arrangement, arranged }
import ./example { example_farm }
import ./helpers { branch_of, plain_field, random_outline, random_years, small_farm, small_outline }

fn titles(farm: Farm) -> List<Text> { levels(farm).map(plan => plan.title) }

// These figures were worked out from example.csv by a separate script.
test "the example's best plan beats each of its levels" {
  comparison = Comparison(example_farm())
  expect [0, 2, 3].map(at => comparison.levels[at].replay.net()) == [18_128, -123_588, -99_160]
  expect comparison.best_return.replay.net() == 66_976
}

test "a level is named for what its units share" {
  expect titles(example_farm())
    == ["Every field alone", "By crop and location", "By crop", "Whole farm"]
  expect titles(arranged(example_farm(), Arrangement { first: :location }))[2] == "By location"

  nested = Farm { outline: branch_of(0, "Farm", 0, [small_outline()]) }
  expect titles(nested) == ["Every field alone", "By crop", "Branches at level 1", "Whole farm"]
}

test "a level of empty branches is left out" {
  outline = branch_of(0, "Farm", 0, [branch_of(1, "Empty", 10, []), :field(plain_field(2, []))])
  expect titles(Farm { outline }) == ["Every field alone", "Whole farm"]
}

test "no level beats either of the best plans at its own aim" (seed: u32) {
  comparison = Comparison(Farm { outline: random_outline(seed), years: random_years })
  expect comparison.is_safest_sure
  for level in comparison.levels {
    expect level.replay.net() <= comparison.best_return.replay.net()
    expect (level.replay.worst()?.income() else 0)
      <= (comparison.safest.replay.worst()?.income() else 0)
  }
}

test "even a search that's cut short offers nothing less safe than a level" {
  for seed in 0..200 {
    farm = Farm { outline: random_outline(u32(seed)), years: random_years }
    comparison = Comparison(farm, max_steps: 0)
    expect comparison.levels.all(level => level.worst_income() <= comparison.safest.worst_income())
  }
}
