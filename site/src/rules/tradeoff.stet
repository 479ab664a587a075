// What pooling one branch saves and gives up, against insuring each of its fields alone.
import ./field { Deductible, Dollars, Field, Id, Year }
import ./outline { Node, fields_of, saves_premium }
import ./unit { Percent, Unit, claimed, gained, owed, saving, taken_off, undiscounted }

// `break_even` is the discount that would just have paid for the canceled claims. It's none if even
// 100% off wouldn't have.
pub data Tradeoff {
  id: Id,
  discount: Percent,
  saved: Dollars,
  canceled: Dollars,
  break_even: Percent?,
}

pub fn Tradeoff.gain(self) -> Dollars { @saved - @canceled }

// Whether a tradeoff has the right figures for these fields as one unit.
spec fn weighs(tradeoff: Tradeoff, fields: [Field], deductible: Deductible, years: [Year]) -> Bool {
  tradeoff.canceled
      == years.sum(year => claimed(fields, deductible, year) - owed(fields, deductible, year))
    and tradeoff.saved == saving(fields, tradeoff.discount, years)
    // The branch is never behind at the discount that it needs or more, and always is at less.
    and every offered: Percent {
      (saving(fields, offered, years) >= tradeoff.canceled)
        == (tradeoff.break_even is some(needed) and offered >= needed)
    }
}

spec fn weighs_a_branch(
  tradeoff: Tradeoff,
  node: Node,
  deductible: Deductible,
  years: [Year],
) -> Bool {
  :branch(branch) = node else return false
  tradeoff.id == branch.id
      and tradeoff.discount == branch.discount
      and weighs(tradeoff, fields_of(node), deductible, years)
    or any child in branch.children { weighs_a_branch(tradeoff, child, deductible, years) }
}

// Returns one for each branch that has fields, in outline order.
pub fn tradeoffs(node: Node, deductible: Deductible, years: [Year]) -> List<Tradeoff> {
  claim every tradeoff in result { weighs_a_branch(tradeoff, node, deductible, years) }
  claim every tradeoff in result {
    tradeoff.saved <= 0 or saves_premium(node, tradeoff.id, years)
  }

  :branch(branch) = node else return []
  unit = node.as_unit()
  if unit.fields.is_empty() { return [] }

  var found: List<Tradeoff> = [weigh(unit, deductible, years)]
  for child in branch.children { found.append(tradeoffs(child, deductible, years)) }
  found
}

// The branches that would save some premium as units.
pub fn saving_branches(node: Node, deductible: Deductible, years: [Year]) -> Set<Id> {
  claim every id in result { saves_premium(node, id, years) }

  found = tradeoffs(node, deductible, years)
  Set.of(found.filter(tradeoff => tradeoff.saved > 0).map(tradeoff => tradeoff.id))
}

fn weigh(unit: Unit, deductible: Deductible, years: [Year]) -> Tradeoff {
  claim result.id == unit.id and result.discount == unit.discount
  claim weighs(result, unit.fields, deductible, years)
  claim result.gain()
    == gained(unit.fields, unit.discount, deductible, years)
      - years.sum(year => claimed(unit.fields, deductible, year) - undiscounted(unit.fields, year))

  var canceled = 0
  for year in years { canceled += unit.settle(deductible, year).canceled }

  premiums = years.map(year => unit.pooled_premium(year))
  prove every offered: Percent {
    saving(unit.fields, offered, years) == saving_on(premiums, offered)
  }

  Tradeoff {
    id: unit.id,
    discount: unit.discount,
    saved: saved_on(premiums, unit.discount),
    canceled,
    break_even: break_even(canceled, premiums),
  }
}

spec fn saving_on(premiums: [Dollars], discount: Percent) -> Int {
  premiums.sum(premium => premium - (premium * (1000 - discount.units) + 500) / 1000)
}

// `premiums` has the part of each year's premium that a discount comes off.
fn saved_on(premiums: [Dollars], discount: Percent) -> Dollars {
  claim result == saving_on(premiums, discount)

  premiums.sum(premium => taken_off(premium, discount))
}

// Each year's premium is rounded by itself, so no formula gives this, and it's found by halving.
fn break_even(canceled: Dollars, premiums: [Dollars]) -> Percent? {
  require every premium in premiums { premium >= 0 }
  claim (result is none) == (canceled > premiums.sum())
  claim every offered: Percent {
    (saving_on(premiums, offered) >= canceled) == (result is some(needed) and offered >= needed)
  }

  // Halving works because a larger discount never saves less.
  prove every less: Percent {
    every more: Percent {
      more < less or saving_on(premiums, less) <= saving_on(premiums, more)
    }
  }

  if canceled > saved_on(premiums, 100) { return none }

  var low: Percent = 0, high: Percent = 100
  while low < high {
    // `high` is enough, and nothing under `low` is.
    invariant low <= high and saving_on(premiums, high) >= canceled
    invariant every offered: Percent { offered >= low or saving_on(premiums, offered) < canceled }

    middle = Percent.units((low.units + high.units) / 2)
    if saved_on(premiums, middle) >= canceled { high = middle } else { low = middle + 0.1 }
  }

  high
}

test break_even {
  0, []                    => 0
  1, [3]                   => 16.7
  3, [3]                   => 83.4
  4, [3]                   => none
  1000, [3000]             => 33.4
  3000, [3000]             => 100
  3001, [4002, 4002, 4002] => 25.1
  2000, [6000, 0, 4000]    => 20
}
