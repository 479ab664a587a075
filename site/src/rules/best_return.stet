// Finds the units that would have returned the most, in payouts less premiums.
import ./field { Dollars, Id, Year }
import ./outline { Node, fields_of, gained_under }
import ./unit { Unit, gained }

pub data Best { units: List<Unit> = [], net: Dollars = 0 }

// Units don't affect each other, so each branch can choose for itself between being one unit and
// the best that its children can do. If those tie, it stays apart, since that gives up no claims.
pub fn best_return(node: Node, years: [Year]) -> Best {
  claim identical(result.units.flat_map(unit => unit.fields), fields_of(node))
  claim result.net == result.units.sum(unit => gained(unit.fields, unit.discount, years))

  // No way of marking the branches does better.
  claim every pooled: Set<Id> { gained_under(node, pooled, years) <= result.net }

  whole = node.as_unit()
  together = Best { net: whole.net(years), units: [whole] }
  :branch(branch) = node else return together

  var apart = Best {}
  for at, child in branch.children {
    invariant every pooled: Set<Id> {
      branch.children[..at].sum(done => gained_under(done, pooled, years)) <= apart.net
    }

    best = best_return(child, years)
    apart.net += best.net
    apart.units.append(best.units)
  }

  if together.net > apart.net { together } else { apart }
}
