import ./field { Acres }
import ./helpers { plain_field }
import ./outline { Node }

test "area is dollars, so the canceled parts of the hills and the holes are the same size" {
  wide = Field { ..plain_field(1, [30, 20]), acres: 200 }
  fields = [wide, plain_field(2, [45, 50])]
  scale = Scale(fields, [2020, 2021])
  expect scale == Scale { highest: 100.0, deepest: 200.0 }

  paddock = Paddock(Unit { id: 9, name: "Pair", discount: 0, fields }, 0, 2020, scale)
  expect paddock.plots.map(plot => (plot.margin, plot.reach, plot.canceled))
    == [(-20_000, 0.5, 0.25), (5000, 0.5, 1.0)]
}

test "each hole has its own deductible, and the hills fill just what's left" {
  fields = [plain_field(1, [32]), plain_field(2, [36]), plain_field(3, [39]), plain_field(4, [44])]
  unit = Unit { id: 9, name: "Four", discount: 0, fields }

  // They claim $6,000, $2,000 and nothing, and the hill cancels half of each claim.
  expect Paddock(unit, 2000, 2020, Scale(fields, [2020])).plots
      .map(plot => (plot.deducted, plot.canceled))
    == [(0.25, 0.375), (0.5, 0.25), (1.0, 0.0), (0.0, 1.0)]
}

test "a farm that always met its guarantee is flat" {
  fields = [plain_field(1, [40])]
  paddock =
    Paddock(Unit { id: 1, name: "One", discount: 0, fields }, 0, 2020, Scale(fields, [2020]))
  expect paddock.plots.map(plot => (plot.reach, plot.canceled)) == [(0.0, 0.0)]
}

test "signposts stand under their land, unless a small unit's needs more room" {
  expect frontages_of([100, 300]) == [(0.25, 0.25), (0.75, 0.75)]
  expect frontages_of([100, 700]).map(it => it.0) == [0.125, 0.875]
  expect frontages_of([100, 700]).map(it => it.1) == [2.0 / 9.0, 7.0 / 9.0]
}

fn frontages_of(sizes: [Acres]) -> List<(F64, F64)> {
  units = sizes.map(acres => Node.field(Field { ..plain_field(1, []), acres }).as_unit())
  frontages(units).map(frontage => (frontage.land, frontage.sign))
}
