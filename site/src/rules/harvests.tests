import ./field { Field }
import ./helpers { sketch, small_farm }

type Cell = Int where -1 <= it <= 60
type Block = List<Cell> where 1 <= it.size <= 12

// Each field's yields, with -1 for a blank.
fn grid_of(farm: Farm, years: [Year]) -> List<List<Int>> {
  farm.fields()
    .map(field => years.map(year => field.yields.get(year).map(it => it.units / 10) else -1))
}

fn without_yields(farm: Farm) -> List<Field> {
  farm.fields().map(field => Field { ..field, yields: Map() })
}

test "a block that fits changes just the cells under it, and one that doesn't is refused" (
  cells: Block,
) {
  (top, left, width) = (each(0..4), each(0..3), each(1..4))
  var farm = small_farm()
  rows = cells.chunks(width).list()
  block = rows.map(row => row.map(cell => if cell < 0 { " " } else { "{cell}" }))
  if top + rows.size > 4 or left + rows[0].size > 3 {
    expect enter_yields(edit farm, top + 1, 2020 + left, block) fails Refusal { .. }
    return
  }

  var expected = grid_of(farm, farm.years)
  for down, row in rows {
    for across, cell in row { expected[top + down][left + across] = cell }
  }

  enter_yields(edit farm, top + 1, 2020 + left, block)
  expect grid_of(farm, farm.years) == expected
  expect without_yields(farm) == without_yields(small_farm())
  expect sketch(farm.outline) == sketch(small_farm().outline)
}

test "removing a year clears it for every field, and leaves the other years" {
  var farm = small_farm()
  enter_yields(edit farm, 2, 2021, [["-"]])
  remove_year(edit farm, 2021)
  expect farm.years == [2020, 2022]
  expect grid_of(farm, [2020, 2021, 2022])
    == [[30, -1, 45], [44, -1, 28], [49, -1, 41], [39, -1, 42]]
  expect without_yields(farm) == without_yields(small_farm())
}
