// Finds the units that would have left the most income per acre in the farm's worst year.
//
// Which year is worst depends on all the units at once, so branches can't choose for themselves
// here. The search starts from a ceiling, which is the income if every branch could choose again
// each year. Each real choice lowers that, and a path is dropped once it can't beat the best so
// far.
import ./field { Area, Deductible, Dollars, Id, Year }
import ./outline { Node, charged_under, fields_of, income_under, owed_under }
import ./per_acre { PerAcre, are_farmed, is_at_most, poorest }
import ./replay { replay_year }
import ./unit { area_of, charged, crop_value, owed }

part proofs/safest

// The number of ways to mark an outline can grow exponentially, and the page mustn't freeze.
pub const usual_max_steps = 20_000

// `worst` is what the search reckons that its marks leave in their worst year.
// `is_complete` is false if the search ran out of steps, so that something safer may exist.
pub data Safest { pooled: Set<Id>, worst: PerAcre, is_complete: Bool }

// One branch's decision, with how far each answer lowers the ceiling in each year. The forks are
// in outline order, and the `inner_count` that follow this one are inside its branch.
type Fork { id: Id, if_pooled: List<Dollars>, if_apart: List<Dollars>, inner_count: Size }
  claim every cut in @if_pooled { cut >= 0 }
  claim every cut in @if_apart { cut >= 0 }

// Plans are ranked by their worst year's income per acre, and then by their total income.
type Score { worst: PerAcre, total: Dollars }

fn Score.beats(self, other: Score) -> Bool {
  other.worst.is_below(@worst) or not @worst.is_below(other.worst) and @total > other.total
}

// `areas` has each year's insured acres, which are the same however the outline is marked.
type Search {
  areas: List<Area>,
  forks: List<Fork>,
  steps_left: Int,
  path: List<Id> = [],
  best: List<Id> = [],
  best_score: Score? = none,
  is_complete: Bool = true,
}
  claim if can_rank(self) and @best_score is some(best) { best.worst.area > 0 }

pub fn safest(
  node: Node,
  deductible: Deductible,
  years: [Year],
  max_steps: Int = usual_max_steps,
) -> Safest {
  // If the search finished, then every marking has a year that's as bad as this, or worse.
  spec has_acres = every year in years { area_of(fields_of(node), year) > 0 }
  claim if has_acres and not years.is_empty() { result.worst.area > 0 }
  claim if result.is_complete and has_acres and not years.is_empty() {
    every pooled: Set<Id> {
      any year in years {
        is_at_most(
          income_under(node, pooled, deductible, year),
          area_of(fields_of(node), year),
          result.worst.income,
          result.worst.area,
        )
      }
    }
  }

  (ceiling, forks) = survey(node, deductible, years)
  fields = node.fields()
  areas = years.map(year => fields.sum(field => field.area_in(year)))
  var search = Search { areas, forks, steps_left: max_steps }
  search.explore(0, ceiling)

  score = search.best_score else panic("the first path is always followed to its end")
  Safest { pooled: Set.of(search.best), worst: score.worst, is_complete: search.is_complete }
}

// Returns the most income that a node could have in each year, and the forks at and under it.
fn survey(node: Node, deductible: Deductible, years: [Year]) -> (List<Dollars>, List<Fork>) {
  claim result.0.size == years.size and are_whole(result.1, years.size)

  // The search goes a call deeper for each fork, and only the branches with fields are limited.
  claim if fields_of(node).is_empty() {
    result.1.is_empty() and every income in result.0 { income == 0 }
  }

  claim every marks: Set<Id> {
    every at, year in years {
      result.0[at] - lowered(result.1, marks, at) == income_under(node, marks, deductible, year)
    }
  }

  pooled = incomes_as_unit(node, deductible, years)
  :branch(branch) = node else return (pooled, [])

  var apart = List.filled(years.size, 0), inner = List<Fork>()
  for count, child in branch.children {
    invariant every marks: Set<Id> {
      every at, year in years {
        apart[at] - lowered(inner, marks, at)
          == income_apart(branch.children[..count], marks, deductible, year)
      }
    }

    invariant if fields_of(node).is_empty() {
      inner.is_empty() and every income in apart { income == 0 }
    }

    (incomes, forks) = survey(child, deductible, years)
    proof forks_join(inner, forks, years.size)
    apart = List.filled_by(years.size, at => apart[at] + incomes[at])
    inner.append(forks)
  }

  // There's nothing to decide if marking this branch changes nothing, as when it's empty.
  if inner.is_empty() and pooled == apart { return (pooled, []) }

  ceiling = List.filled_by(years.size, at => max(pooled[at], apart[at]))
  fork = Fork {
    id: branch.id,
    if_pooled: less(ceiling, pooled),
    if_apart: less(ceiling, apart),
    inner_count: inner.size,
  }

  proof fork_leads(fork, inner, years.size)
  (ceiling, [fork] + inner)
}

fn incomes_as_unit(node: Node, deductible: Deductible, years: [Year]) -> List<Dollars> {
  claim result.size == years.size
  claim every at, year in years {
    result[at]
      == crop_value(fields_of(node), year)
        + owed(fields_of(node), deductible, year)
        - charged(fields_of(node), node.discount(), year)
  }

  whole = [node.as_unit()]
  years.map(year => replay_year(whole, deductible, year).income())
}

fn Search.explore(edit self, at: Int, ceiling: [Dollars]) {
  proved require 0 <= at <= @forks.size
    and are_whole(@forks, ceiling.size)
    and @areas.size == ceiling.size
  claim has_gone_on(self, old self)
  claim every marks: Set<Id> { has_covered(self, at, ceiling, marks) }

  if @best_score is some(best_score) {
    if not @score(ceiling).beats(best_score) { return }

    if @steps_left == 0 {
      @is_complete = false
      return
    }

    @steps_left -= 1
  }

  if at == @forks.size {
    (@best, @best_score) = (@path, @score(ceiling))
    return
  }

  pooled = less(ceiling, @forks[at].if_pooled)
  apart = less(ceiling, @forks[at].if_apart)

  // Trying the likelier answer first lets more paths be dropped. Either way, what the first answer
  // ruled out stays ruled out as the best so far improves.
  if @score(pooled).beats(@score(apart)) {
    @explore_pooled(at, pooled)
    spec halfway = self
    @explore(at + 1, apart)
    proof stays_covered(old self, halfway, self, at + 1 + @forks[at].inner_count, pooled)
  } else {
    @explore(at + 1, apart)
    spec halfway = self
    @explore_pooled(at, pooled)
    proof stays_covered(old self, halfway, self, at + 1, apart)
  }
}

fn Search.explore_pooled(edit self, at: Int, ceiling: [Dollars]) {
  proved require 0 <= at < @forks.size
    and are_whole(@forks, ceiling.size)
    and @areas.size == ceiling.size
  claim has_gone_on(self, old self)
  claim every marks: Set<Id> {
    has_covered(self, at + 1 + (old @forks)[at].inner_count, ceiling, marks)
  }

  @path.push(@forks[at].id)
  @explore(at + 1 + @forks[at].inner_count, ceiling)
  @path.pop()
}

fn Search.score(self, incomes: [Dollars]) -> Score {
  proved require incomes.size == @areas.size
  claim incomes.is_empty() or any at in 0..incomes.size {
    incomes[at] == result.worst.income and @areas[at] == result.worst.area
  }

  at = poorest(incomes, @areas) else return Score { worst: PerAcre {}, total: 0 }
  Score { worst: PerAcre { income: incomes[at], area: @areas[at] }, total: incomes.sum() }
}

fn less(amounts: [Dollars], cuts: [Dollars]) -> List<Dollars> {
  proved require amounts.size == cuts.size
  claim result.size == amounts.size
    and every at in 0..amounts.size { result[at] == amounts[at] - cuts[at] }

  List.filled_by(amounts.size, at => amounts[at] - cuts[at])
}
