// The ways of dividing a farm that are worth putting side by side.
import ./arrange { Trait }
import ./best_return { best_return }
import ./farm { Farm }
import ./field { Dollars, Id }
import ./replay { Replay }
import ./safest { safest, usual_max_steps }
import ./unit { Unit }

// One way to mark the outline, and how it would have gone.
pub data Plan { title: Text, pooled: Set<Id>, unit_ids: List<Id>, replay: Replay }

// `levels` go from every field alone up to the whole farm.
pub data Comparison { levels: List<Plan>, best_return: Plan, safest: Plan, is_safest_sure: Bool }

pub fn Plan.new(title: Str, farm: Farm, pooled: Set<Id>) -> Plan {
  units = farm.outline.units(pooled)
  Plan { title, pooled, unit_ids: units.map(unit => unit.id), replay: farm.replay(pooled) }
}

pub fn Plan.worst_income(self) -> Dollars { @replay.worst()?.income() else 0 }

pub fn Comparison.new(farm: Farm, max_steps: Int = usual_max_steps) -> Comparison {
  years = farm.harvest_years()
  richest = Set.of(best_return(farm.outline, years).units.map(unit => unit.id))
  branches = farm.outline.places().filter(place => place.is_branch).map(place => place.id)
  search = safest(farm.outline, years, max_steps: max_steps)

  best = Plan("Best return", farm, Set.of(branches.filter(id => richest.has(id))))
  by_level = levels(farm)

  // A search that was cut short mustn't offer less than a plan that's shown beside it.
  var safest_plan = Plan("Best worst year", farm, search.pooled)
  for rival in by_level + [best] {
    if rival.worst_income() > safest_plan.worst_income() {
      safest_plan = Plan { ..rival, title: safest_plan.title }
    }
  }

  Comparison {
    levels: by_level,
    best_return: best,
    safest: safest_plan,
    is_safest_sure: search.is_complete,
  }
}

// A level pools every branch at one depth. Fields that are higher up than that stand alone.
fn levels(farm: Farm) -> List<Plan> {
  branches = farm.outline.places().filter(place => place.is_branch)
  var plans: List<Plan> = [Plan("Every field alone", farm, Set())]
  for depth in reverse 0..=(branches.map(place => place.depth).max() else 0) {
    pooled = Set.of(branches.filter(place => place.depth == depth).map(place => place.id))
    pools = farm.outline.units(pooled).filter(unit => pooled.has(unit.id))
    if pools.is_empty() { continue }

    var title = level_title(pools, depth)
    if plans.any(plan => plan.title == title) { title.add(", level {depth}") }
    plans.push(Plan(title, farm, pooled))
  }

  plans
}

// Branches can be named anything, so a level is named for what its units' fields have in common.
fn level_title(pools: [Unit], depth: Int) -> Text {
  if depth == 0 { return "Whole farm" }

  shared = Trait.all.filter(kind => pools.all(unit => kind.groups(unit.fields).size == 1))
  if shared.is_empty() { return "Branches at level {depth}" }
  "By {shared.map(kind => kind.word).join(" and ")}"
}
