test "incomes per acre are compared exactly, and the earliest wins a tie" {
  expect poorest([100, 199, 300], [10, 20, 30]) == 1
  expect poorest([300, 100, 200], [30, 10, 20]) == 0
  expect poorest([-100, -150], [10, 20]) == 0
  expect poorest([], []) is none

  // At the largest farm's size, these differ by less than a float can tell.
  (income, area) = (50_000_000 * 200_000_000, 200_000_000)
  expect poorest([income - 50_000_000 + 1, income + 1], [area - 1, area]) == 1
}

test "an income per acre is rounded to the nearest cent" {
  amounts = [
    (133_500, 4000), (100, 30), (200, 30), (1, 80), (-1, 80), (10_000_000_000_000_000, 200_000_000),
  ]
  expect amounts.map(((income, area)) => PerAcre { income, area }.cents())
    == [33_375, 3333, 6667, 13, -13, 50_000_000_000]
}
