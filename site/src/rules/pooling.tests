import ./helpers { small_farm }

test "pooling by crop saves less in premiums than it cancels in claims" {
  pooling = Pooling(small_farm())
  expect pooling.marked.seasons.map(season => season.canceled) == [5000, 0, 5000]
  expect (pooling.saved, pooling.canceled, pooling.lead) == (5400, 10_000, -4600)
}

test "a mark on a field, or on something that has gone, pools nothing" {
  pooling = Pooling(Farm { ..small_farm(), pooled: Set.of([1, 99]) })
  expect pooling.marked == pooling.alone
  expect (pooling.saved, pooling.canceled, pooling.lead) == (0, 0, 0)
}
