// Finds the marks that would have returned the most, in payouts less premiums.
import ./field { Deductible, Dollars, Id, Year }
import ./outline {
  Node, gained_under, pooling_gains_only_its_saving, repeats_nothing, saves_premium, times_in,
}

pub data Best { pooled: List<Id> = [], net: Dollars = 0 }

// Whether a marking of a larger outline has just these marks at and under a node.
spec fn has_just(pooled: Set<Id>, node: Node, marks: [Id]) -> Bool {
  every id: Id { times_in(node, id) == 0 or pooled.has(id) == marks.has(id) }
}

// Units don't affect each other, so each branch can choose for itself between being one unit and
// the best that its children can do. If those tie, it stays apart, since that gives up no claims.
pub fn best_return(node: Node, deductible: Deductible, years: [Year]) -> Best {
  // No way of marking the branches does better.
  claim every pooled: Set<Id> { gained_under(node, pooled, deductible, years) <= result.net }

  // These marks really do that well, whatever is marked elsewhere.
  claim every id in result.pooled { times_in(node, id) > 0 }
  claim if repeats_nothing(node) {
    every pooled: Set<Id> {
      if has_just(pooled, node, result.pooled) {
        gained_under(node, pooled, deductible, years) == result.net
      }
    }
  }

  // A branch that saves no premium can at best tie with its fields alone.
  claim every id in result.pooled { saves_premium(node, id, years) }

  together = node.as_unit().net(deductible, years)
  :branch(branch) = node else return Best { net: together }

  var apart = Best {}
  for at, child in branch.children {
    invariant every pooled: Set<Id> {
      branch.children[..at].sum(done => gained_under(done, pooled, deductible, years)) <= apart.net
    }

    invariant every id in apart.pooled { branch.children[..at].sum(done => times_in(done, id)) > 0 }
    invariant if repeats_nothing(node) {
      every pooled: Set<Id> {
        if every id: Id {
          branch.children[..at].sum(done => times_in(done, id)) == 0
            or pooled.has(id) == apart.pooled.has(id)
        } {
          branch.children[..at].sum(done => gained_under(done, pooled, deductible, years))
            == apart.net
        }
      }
    }

    prove every id: Id {
      branch.children[..at].sum(done => times_in(done, id)) + times_in(child, id)
        <= times_in(node, id)
    }

    best = best_return(child, deductible, years)
    apart.net += best.net
    apart.pooled.append(best.pooled)
  }

  proof pooling_gains_only_its_saving(node, branch.discount, deductible, years)
  if together > apart.net { Best { pooled: [branch.id], net: together } } else { apart }
}
