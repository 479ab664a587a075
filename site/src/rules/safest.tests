import ./helpers { every_marking, random_outline, random_years, small_outline }
import ./replay { Replay }

// These outlines have the same acres in every year.
fn score_of(node: Node, pooled: Set<Id>, years: [Year]) -> (Dollars, Dollars) {
  incomes = Replay(node.units(pooled), 0, years).seasons.map(season => season.income())
  (incomes.min() else 0, incomes.sum())
}

test "the safest units needn't be those with the best return" {
  found = safest(small_outline(), 0, [2020, 2021, 2022])
  expect found.pooled == Set.of([10]) and found.is_complete
}

test "the search finds what trying every marking does" (seed: u32) {
  node = random_outline(seed)
  scores = every_marking(node).map(marking => score_of(node, Set.of(marking), random_years))
  found = safest(node, 0, random_years)
  expect found.is_complete
  expect score_of(node, found.pooled, random_years) == scores.max()
  expect found.worst.income == scores.max()?.0
}

test "a search that's cut short says so whenever it has missed the best" {
  var missed = 0
  for seed in 0..200 {
    node = random_outline(u32(seed))
    hurried = safest(node, 0, random_years, max_steps: 0)
    best = safest(node, 0, random_years)
    if score_of(node, hurried.pooled, random_years) < score_of(node, best.pooled, random_years) {
      expect not hurried.is_complete
      missed += 1
    }
  }

  expect missed > 0
}

test "with no years nothing is pooled" { expect safest(small_outline(), 0, []).pooled.is_empty() }
