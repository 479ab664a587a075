// What pooling one branch saves and gives up, against insuring each of its fields alone.
import ./field { Dollars, Field, Id, Year }
import ./outline { Node, fields_of }
import ./unit { Percent, Unit, charged, gained, lost, owed, undiscounted }

// `break_even` is the discount that would just have paid for the canceled claims. It's none if even
// free insurance wouldn't have.
pub data Tradeoff {
  id: Id,
  discount: Percent,
  saved: Dollars,
  canceled: Dollars,
  break_even: Percent?,
}

pub fn Tradeoff.gain(self) -> Dollars { @saved - @canceled }

// What a discount saves on some fields over the years.
spec fn saving(fields: [Field], discount: Percent, years: [Year]) -> Int {
  years.size * (undiscounted(fields) - charged(fields, discount))
}

// Whether a tradeoff has the right figures for these fields as one unit.
spec fn weighs(tradeoff: Tradeoff, fields: [Field], years: [Year]) -> Bool {
  tradeoff.canceled == years.sum(year => lost(fields, year) - owed(fields, year))
    and tradeoff.saved == saving(fields, tradeoff.discount, years)
    // The branch is never behind at the discount that it needs or more, and always is at less.
    and every offered: Percent {
      (saving(fields, offered, years) >= tradeoff.canceled)
        == (tradeoff.break_even is some(needed) and offered >= needed)
    }
}

spec fn weighs_a_branch(tradeoff: Tradeoff, node: Node, years: [Year]) -> Bool {
  :branch(branch) = node else return false
  tradeoff.id == branch.id
      and tradeoff.discount == branch.discount
      and weighs(tradeoff, fields_of(node), years)
    or any child in branch.children { weighs_a_branch(tradeoff, child, years) }
}

// Returns one for each branch that has fields, in outline order.
pub fn tradeoffs(node: Node, years: [Year]) -> List<Tradeoff> {
  claim every tradeoff in result { weighs_a_branch(tradeoff, node, years) }

  :branch(branch) = node else return []
  unit = node.as_unit()
  if unit.fields.is_empty() { return [] }

  var found: List<Tradeoff> = [weigh(unit, years)]
  for child in branch.children { found.append(tradeoffs(child, years)) }
  found
}

fn weigh(unit: Unit, years: [Year]) -> Tradeoff {
  claim result.id == unit.id and result.discount == unit.discount
  claim weighs(result, unit.fields, years)
  claim result.gain()
    == gained(unit.fields, unit.discount, years)
      - (years.sum(year => lost(unit.fields, year)) - years.size * undiscounted(unit.fields))

  var canceled = 0
  for year in years { canceled += unit.settle(year).canceled }

  full_premium = unit.full_premium()
  Tradeoff {
    id: unit.id,
    discount: unit.discount,
    saved: (full_premium - unit.premium()) * years.size,
    canceled,
    break_even: break_even(canceled, full_premium, years.size),
  }
}

// The premium is a year's, and a discount has to cover what was canceled after that's been rounded.
fn break_even(canceled: Dollars, premium: Dollars, year_count: Size) -> Percent? {
  require canceled >= 0 and premium >= 0
  claim (result is none) == (canceled > premium * year_count)
  claim every offered: Percent {
    (year_count * (premium - (premium * (1000 - offered.units) + 500) / 1000) >= canceled)
      == (result is some(needed) and offered >= needed)
  }

  if canceled > premium * year_count { return none }
  if canceled == 0 { return 0 }

  // A discount that's short of this by less than half a dollar is rounded up to it.
  yearly_saving = canceled.ceil_div(year_count)
  Percent.units((yearly_saving * 1000 - 500) / premium + 1)
}

test break_even {
  0, 0, 0       => 0
  1, 3, 1       => 16.7
  3, 3, 1       => 83.4
  4, 3, 1       => none
  1000, 3000, 1 => 33.4
  3000, 3000, 1 => 100
  3001, 4002, 3 => 25.1
}
