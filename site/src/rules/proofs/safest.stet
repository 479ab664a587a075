part of safest

// Whether each fork has a cut for every year, and all its inner forks after it.
spec fn are_whole(forks: [Fork], year_count: Int) -> Bool {
  every at, fork in forks {
    fork.if_pooled.size == year_count
      and fork.if_apart.size == year_count
      and at + fork.inner_count < forks.size
  }
}

// How far a marking's answers at these forks lower the ceiling, in the year at one position.
spec fn lowered(forks: [Fork], marks: Set<Id>, at: Int) -> Int {
  decreases forks.size
  claim result >= 0

  fork = forks.first() else return 0
  if marks.has(fork.id) {
    (fork.if_pooled.get(at) else 0)
      + lowered(forks[min(1 + fork.inner_count, forks.size)..], marks, at)
  } else {
    (fork.if_apart.get(at) else 0) + lowered(forks[1..], marks, at)
  }
}

spec fn income_apart(nodes: [Node], marks: Set<Id>, deductible: Deductible, year: Year) -> Int {
  crop_value(nodes.flat_map(node => fields_of(node)), year)
    + nodes.sum(node => owed_under(node, marks, deductible, year))
    - nodes.sum(node => charged_under(node, marks, year))
}

// The best so far only gets better, and a search that has run out of steps stays that way.
spec fn has_gone_on(after: Search, before: Search) -> Bool {
  identical(after.forks, before.forks)
    and identical(after.areas, before.areas)
    and (before.is_complete or not after.is_complete)
    and after.best_score is some(now)
    and if before.best_score is some(was) and can_rank(before) {
      is_at_most(was.worst.income, was.worst.area, now.worst.income, now.worst.area)
    } else {
      true
    }
}

// There's an income per acre only where there are years, and each has some acres.
spec fn can_rank(search: Search) -> Bool {
  not search.areas.is_empty() and are_farmed(search.areas)
}

// Whether a marking can't beat the best so far, by its answers from one fork on.
spec fn has_covered(search: Search, from: Int, ceiling: [Dollars], marks: Set<Id>) -> Bool {
  require 0 <= from <= search.forks.size and search.areas.size == ceiling.size

  not search.is_complete
    or not can_rank(search)
    or search.best_score is some(best) and any at in 0..ceiling.size {
      is_at_most(
        ceiling[at] - lowered(search.forks[from..], marks, at),
        search.areas[at],
        best.worst.income,
        best.worst.area,
      )
    }
}

// What the first half of a search has ruled out is still ruled out after the second.
proof fn stays_covered(start: Search, halfway: Search, end: Search, from: Int, ceiling: [Dollars]) {
  require 0 <= from <= halfway.forks.size and halfway.areas.size == ceiling.size
  require has_gone_on(halfway, start) and has_gone_on(end, halfway)
  require every marks: Set<Id> { has_covered(halfway, from, ceiling, marks) }
  claim has_gone_on(end, start)
  claim every marks: Set<Id> { has_covered(end, from, ceiling, marks) }
}

proof fn forks_join(a: [Fork], b: [Fork], year_count: Int) {
  require are_whole(a, year_count) and are_whole(b, year_count)
  claim are_whole(a + b, year_count)
  claim every marks: Set<Id> {
    every at in 0..year_count {
      lowered(a + b, marks, at) == lowered(a, marks, at) + lowered(b, marks, at)
    }
  }

  decreases a.size

  if a.size > 0 {
    forks_join(a[1..], b, year_count)
    forks_join(a[1 + a[0].inner_count..], b, year_count)
  }
}

proof fn fork_leads(fork: Fork, inner: [Fork], year_count: Int) {
  require are_whole(inner, year_count) and fork.inner_count == inner.size
  require fork.if_pooled.size == year_count and fork.if_apart.size == year_count
  claim are_whole([fork] + inner, year_count)
  claim every marks: Set<Id> {
    every at in 0..year_count {
      lowered([fork] + inner, marks, at)
        == if marks.has(fork.id) {
          fork.if_pooled[at]
        } else {
          fork.if_apart[at] + lowered(inner, marks, at)
        }
    }
  }
}
