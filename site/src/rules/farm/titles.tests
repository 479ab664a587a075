import ../helpers { branch_of, plain_field }

test "a branch's title names the branches above it, but not the farm" {
  ridge = branch_of(2, "Ridge", 0, [:field(plain_field(3, []))])
  farm = Farm { outline: branch_of(0, "Farm", 0, [branch_of(1, "Wheat", 0, [ridge])]) }
  expect farm.titles().values() == ["Farm", "Wheat", "Wheat · Ridge", "Field 3"]
}
