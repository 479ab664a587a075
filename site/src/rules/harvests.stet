// Changes to a farm's years and yields.
import ./editing
import ./farm { Farm }
import ./field { Entry, Field, Id, Year, read_entry }
import ./refusals { Refusal }

pub fn add_year(edit farm: Farm, year: Year) {
  if farm.years.has(year) { fail Refusal { reason: "{year} is already there." } }
  farm.years.push(year)
  farm.years.sort()
}

pub fn remove_year(edit farm: Farm, year: Year) {
  farm.years.retain(other => other != year)
  for id in farm.fields().map(field => field.id) {
    editing.change_field(edit farm, id, field => field.enter(year, :blank))
  }
}

// Enters a block of typed or pasted cells, from one field and year on, down the outline and along
// the years. A blank cell clears its yield or its dash.
pub fn enter_yields(edit farm: Farm, first_field: Id, first_year: Year, block: [List<Text>]) {
  fields = farm.fields()
  top = fields.find_where(field => field.id == first_field) else fail editing.gone()
  left = farm.years.find(first_year) else fail editing.gone()
  years: List<Year> = farm.years[left..]
  if block.size > fields.size - top or block.any(row => row.size > years.size) {
    fail Refusal {
      reason: "That doesn’t fit. Add more fields or years, or paste nearer the top left.",
    }
  }

  for down, row in block {
    was = fields[top + down]
    entries = List.filled_by(row.size, across => read_cell(row[across], was, years[across]))
    editing.change_field(edit farm, was.id, field => {
      for across, entry in entries { field.enter(years[across], entry) }
    })
  }
}

fn read_cell(cell: Str, field: Field, year: Year) -> Entry {
  entry = read_entry(cell) else fail Refusal {
    subject: some(:yield(field.title(), year)),
    reason: "“{cell.trim()}” isn’t a yield. Enter a number from 0 to 100000, with one decimal at most, or a dash if it wasn’t grown.",
  }

  entry
}
