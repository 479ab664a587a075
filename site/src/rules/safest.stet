// Finds the units that would have left the most income in the farm's worst year.
//
// Which year is worst depends on all the units at once, so branches can't choose for themselves
// here. The search starts from a ceiling, which is the income if every branch could choose again
// each year. Each real choice lowers that, and a path is dropped once it can't beat the best so
// far.
import ./field { Dollars, Id, Year }
import ./outline { Node }
import ./replay { replay_year }

// The number of ways to mark an outline can grow exponentially, and the page mustn't freeze.
pub const usual_max_steps = 20_000

// `is_complete` is false if the search ran out of steps, so that something safer may exist.
pub data Safest { pooled: Set<Id>, is_complete: Bool }

// One branch's decision, with how far each answer lowers the ceiling in each year. The forks are
// in outline order, and the `inner_count` that follow this one are inside its branch.
type Fork { id: Id, if_pooled: List<Dollars>, if_apart: List<Dollars>, inner_count: Int }

// Plans are ranked by their worst year's income, and then by their total.
type Score = (Dollars, Dollars)

type Search {
  forks: List<Fork>,
  steps_left: Int,
  path: List<Id> = [],
  best: List<Id> = [],
  best_score: Score? = none,
  is_complete: Bool = true,
}

pub fn safest(node: Node, years: [Year], max_steps: Int = usual_max_steps) -> Safest {
  (ceiling, forks) = survey(node, years)
  var search = Search { forks, steps_left: max_steps }
  search.explore(0, ceiling)

  Safest { pooled: Set.of(search.best), is_complete: search.is_complete }
}

// Returns the most income that a node could have in each year, and the forks at and under it.
fn survey(node: Node, years: [Year]) -> (List<Dollars>, List<Fork>) {
  whole = [node.as_unit()]
  pooled = years.map(year => replay_year(whole, year).income())
  :branch(branch) = node else return (pooled, [])

  var apart = List.filled(years.size, 0), inner = List<Fork>()
  for child in branch.children {
    (incomes, forks) = survey(child, years)
    for at, income in incomes { apart[at] += income }
    inner.append(forks)
  }

  ceiling = List.filled_by(years.size, at => max(pooled[at], apart[at]))
  fork = Fork {
    id: branch.id,
    if_pooled: less(ceiling, pooled),
    if_apart: less(ceiling, apart),
    inner_count: inner.size,
  }

  (ceiling, [fork] + inner)
}

fn Search.explore(edit self, at: Int, ceiling: [Dollars]) {
  if @best_score is some(best_score) {
    if score(ceiling) <= best_score { return }
    if @steps_left == 0 {
      @is_complete = false
      return
    }

    @steps_left -= 1
  }

  if at == @forks.size {
    (@best, @best_score) = (@path, score(ceiling))
    return
  }

  pooled = less(ceiling, @forks[at].if_pooled)
  apart = less(ceiling, @forks[at].if_apart)

  // Trying the likelier answer first lets more paths be dropped.
  if score(pooled) > score(apart) {
    @explore_pooled(at, pooled)
    @explore(at + 1, apart)
  } else {
    @explore(at + 1, apart)
    @explore_pooled(at, pooled)
  }
}

fn Search.explore_pooled(edit self, at: Int, ceiling: [Dollars]) {
  @path.push(@forks[at].id)
  @explore(at + 1 + @forks[at].inner_count, ceiling)
  @path.pop()
}

fn score(incomes: [Dollars]) -> Score { (incomes.min() else 0, incomes.sum()) }

fn less(amounts: [Dollars], cuts: [Dollars]) -> List<Dollars> {
  List.filled_by(amounts.size, at => amounts[at] - cuts[at])
}
