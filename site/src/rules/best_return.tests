import ./helpers {
  branch_of, every_marking, plain_field, random_outline, random_years, small_outline,
}
import ./replay { Replay }

fn unit_names(node: Node, best: Best) -> List<Text> {
  node.units(Set.of(best.pooled)).map(unit => unit.name)
}

test "the best units can come from different levels" {
  // Wheat would give up $9,000 to save $3,000, and canola only $1,000 to save $2,400.
  best = best_return(small_outline(), 0, [2020, 2021, 2022])
  expect unit_names(small_outline(), best) == ["Hill", "Flat", "Canola"]
  expect best.net == 20_400
}

test "in a drought nothing is canceled, so the largest discount wins" {
  expect unit_names(small_outline(), best_return(small_outline(), 0, [2021])) == ["Small farm"]
}

test "fields stay apart if pooling them gains nothing" {
  farm = branch_of(9, "Farm", 0, [:field(plain_field(1, [30])), :field(plain_field(2, [35]))])
  expect unit_names(farm, best_return(farm, 0, [2020])).size == 2
}

test "marking the best units' branches replays to the best net of all markings" (seed: u32) {
  node = random_outline(seed)
  nets =
    every_marking(node).map(marking => Replay(node.units(Set.of(marking)), 0, random_years).net())
  marks = Set.of(best_return(node, 0, random_years).pooled)
  expect Replay(node.units(marks), 0, random_years).net() == nets.max()
}
