import ../helpers { branch_of, plain_field }

test "a farm can reach each limit, but not pass it" {
  fields = List.filled_by(201, at => Node.field(plain_field(at + 1, [])))
  Farm { outline: branch_of(0, "Farm", 0, fields[..200]) }.check()
  expect Farm { outline: branch_of(0, "Farm", 0, fields) }.check() fails Refusal { .. }

  years: List<Year> = List.filled_by(51, at => 1970 + at)
  Farm.empty("Farm", years[..50]).check()
  expect Farm.empty("Farm", years).check() fails Refusal { .. }

  var nested = Node.field(plain_field(0, []))
  for id in 1..=6 { nested = branch_of(id, "Branch", 0, [nested]) }
  Farm { outline: nested }.check()
  expect Farm { outline: branch_of(7, "Farm", 0, [nested]) }.check() fails Refusal { .. }
}

test "a change may lose only the field that it's meant to remove" {
  before = Farm {
    outline: branch_of(0, "Farm", 0, [:field(plain_field(1, [])), :field(plain_field(2, []))]),
  }

  after = Farm {
    outline: branch_of(0, "Farm", 0, [:field(plain_field(1, [])), branch_of(2, "Branch", 0, [])]),
  }

  expect after.check_none_lost(before, 2) succeeds
  expect after.check_none_lost(before, 1) fails Refusal { .. }
  expect after.check_none_lost(before, none) fails Refusal { .. }
}
