import ./field { Id }
import ./helpers { small_outline }

fn replay_of(pooled: [Id]) -> Replay {
  Replay(small_outline().units(Set.of(pooled)), 0, [2020, 2021, 2022])
}

test "fields that stand alone are paid for every loss" {
  replay = replay_of([])
  expect replay.seasons.map(season => season.payout) == [11_000, 20_000, 12_000]
  expect (replay.premiums(), replay.canceled(), replay.net()) == (24_000, 0, 19_000)
  expect replay.costliest() is none
}

test "canola's surplus doesn't cancel wheat's loss until they're one unit" {
  expect replay_of([11, 12]).seasons.map(season => season.payout) == [6000, 20_000, 7000]
  expect replay_of([10]).seasons.map(season => season.payout) == [0, 20_000, 4000]
  expect replay_of([10]).seasons.map(season => season.canceled) == [11_000, 0, 8000]
  expect replay_of([10]).costliest()?.year == 2020
}

test "the worst year is the one with the least income after insurance" {
  expect replay_of([]).seasons.map(season => season.income()) == [165_000, 152_000, 160_000]
  expect replay_of([]).worst()?.year == 2021
  expect replay_of([10]).seasons.map(season => season.income()) == [158_000, 156_000, 156_000]
  expect replay_of([10]).worst()?.year == 2021
}

test "with no years there's no worst one" {
  expect Replay(small_outline().units(Set()), 0, []).worst() is none
}
