// What pooling one branch saves and gives up, against insuring each of its fields alone.
import ./field { Dollars, Id, Year }
import ./outline { Node }
import ./replay { Replay }
import ./unit { Percent }

// `break_even` is the discount that would just have paid for the canceled claims. It's none if even
// free insurance wouldn't have.
pub data Tradeoff {
  id: Id,
  discount: Percent,
  saved: Dollars,
  canceled: Dollars,
  break_even: Percent?,
}

pub fn Tradeoff.gain(self) -> Dollars { @saved - @canceled }

// Returns one for each branch that has fields, in outline order.
pub fn tradeoffs(node: Node, years: [Year]) -> List<Tradeoff> {
  unit = node.as_unit()
  if node is :field(_) or unit.fields.is_empty() { return [] }

  pooled = Replay([unit], years)
  full_premiums = unit.full_premium() * years.size
  own = Tradeoff {
    id: unit.id,
    discount: unit.discount,
    saved: full_premiums - pooled.premiums(),
    canceled: pooled.canceled(),
    break_even: break_even(pooled.canceled(), full_premiums),
  }

  [own] + node.children().flat_map(child => tradeoffs(child, years))
}

fn break_even(canceled: Dollars, premiums: Dollars) -> Percent? {
  require canceled >= 0 and premiums >= 0
  claim (result is none) == (canceled > premiums)

  // The discount covers what was canceled, and a tenth of a percent less wouldn't.
  claim if result is some(percent) {
    percent.units * premiums >= canceled * 1000
      and (percent == 0 or (percent.units - 1) * premiums < canceled * 1000)
  }

  if canceled > premiums { return none }
  if canceled == 0 { return 0 }
  Percent.units((canceled * 1000).ceil_div(premiums))
}

expect [break_even(0, 0), break_even(1, 3), break_even(3, 3), break_even(4, 3)]
  == [0, 33.4, 100, none]
