import ./field { Field }
import ./helpers { sketch, small_farm, yield_cells }

type Cell = Int where -1 <= it <= 60
type Block = List<Cell> where 1 <= it.size <= 12

fn without_yields(farm: Farm) -> List<Field> {
  farm.fields().map(field => Field { ..field, yields: Map() })
}

test "a block that fits changes just the cells under it, and one that doesn't is refused" (
  cells: Block,
) {
  (top, left, width) = (each(0..4), each(0..3), each(1..4))
  var farm = small_farm()
  rows = cells.chunks(width).list()
  block = rows.map(row => row.map(cell => if cell < 0 { " " } else { "{cell}" }))
  if top + rows.size > 4 or left + rows[0].size > 3 {
    expect enter_yields(edit farm, top + 1, 2020 + left, block) fails Refusal { .. }
    return
  }

  var expected = yield_cells(farm)
  for down, row in block {
    for across, cell in row { expected[top + down][left + across] = cell.trim() }
  }

  enter_yields(edit farm, top + 1, 2020 + left, block)
  expect yield_cells(farm) == expected
  expect without_yields(farm) == without_yields(small_farm())
  expect sketch(farm.outline) == sketch(small_farm().outline)
}

test "removing a year clears it for every field, and leaves the other years" {
  var farm = small_farm()
  enter_yields(edit farm, 2, 2021, [["-"]])
  remove_year(edit farm, 2021)
  expect farm.years == [2020, 2022]
  expect yield_cells(Farm { ..farm, years: [2020, 2021, 2022] })
    == [["30", "", "45"], ["44", "", "28"], ["49", "", "41"], ["39", "", "42"]]
  expect without_yields(farm) == without_yields(small_farm())
}
