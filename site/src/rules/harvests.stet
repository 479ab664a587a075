// Changes to a farm's years and yields.
import ./editing
import ./farm { Farm, Refusal }
import ./field { Field, Id, Year, Yield, read_yield }

pub fn add_year(edit farm: Farm, year: Year) {
  if farm.years.has(year) { fail Refusal { reason: "{year} is already there." } }
  farm.years.push(year)
  farm.years.sort()
}

pub fn remove_year(edit farm: Farm, year: Year) {
  farm.years.retain(other => other != year)
  for id in farm.fields().map(field => field.id) {
    editing.change_field(edit farm, id, field => set_yield(edit field, year, none))
  }
}

fn set_yield(edit field: Field, year: Year, harvested: Yield?) {
  match harvested {
    some(amount) => field.yields[year] = amount
    none => field.yields.retain((other, _) => other != year)
  }
}

// Enters a block of typed or pasted cells, from one field and year on, down the outline and along
// the years. A blank cell clears its yield.
pub fn enter_yields(edit farm: Farm, first_field: Id, first_year: Year, block: [List<Text>]) {
  ids = farm.fields().map(field => field.id)
  top = ids.find(first_field) else fail editing.gone()
  left = farm.years.find(first_year) else fail editing.gone()
  years: List<Year> = farm.years[left..]
  if block.size > ids.size - top or block.any(row => row.size > years.size) {
    fail Refusal {
      reason: "That doesn’t fit. Add more fields or years, or paste nearer the top left.",
    }
  }

  for down, row in block {
    yields = row.map(cell => read_cell(cell))
    editing.change_field(edit farm, ids[top + down], field => {
      for across, harvested in yields { set_yield(edit field, years[across], harvested) }
    })
  }
}

fn read_cell(cell: Str) -> Yield? {
  if cell.is_blank() { return none }
  harvested = read_yield(cell.trim()) else fail Refusal {
    reason: "“{cell.trim()}” isn’t a yield. Enter a number from 0 to 100000, with one decimal at most.",
  }

  harvested
}
