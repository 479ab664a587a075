// The ways of dividing a farm that are worth putting side by side.
import ./arrange { Trait }
import ./best_return { best_return }
import ./farm { Farm, is_replay_of, is_sound, replayed_years_of }
import ./field { Id }
import ./outline { fields_of, gained_under, income_under, saves_premium }
import ./per_acre { PerAcre, is_at_most }
import ./pooling { Pooling }
import ./replay { Replay, has_acres, left_with, returned }
import ./safest { safest, usual_max_steps }
import ./tradeoff { saving_branches }
import ./unit { Unit, area_of }

// One way to mark the outline, and how it would have gone.
pub data Plan { title: Text, pooled: Set<Id>, unit_ids: List<Id>, replay: Replay }

// `levels` go from every field alone up to the whole farm.
pub data Comparison { levels: List<Plan>, best_return: Plan, safest: Plan, is_safest_sure: Bool }

// Whether a plan shows the figures of the very marks that Use would apply.
spec fn is_plan_for(farm: Farm, plan: Plan) -> Bool {
  is_replay_of(farm, plan.pooled, plan.replay)
    and has_acres(plan.replay)
    and returned(plan.replay)
      == gained_under(farm.insured(), plan.pooled, farm.deductible, replayed_years_of(farm))
}

pub fn Plan.new(title: Str, farm: Farm, pooled: Set<Id>) -> Plan {
  claim identical(result.pooled, pooled) and is_plan_for(farm, result)

  units = farm.outline.units(pooled)
  Plan { title, pooled, unit_ids: units.map(unit => unit.id), replay: farm.replay(pooled) }
}

pub fn Plan.worst(self) -> PerAcre {
  claim if has_acres(@replay) { is_worst(@replay, result) }

  @replay.worst()?.per_acre() else PerAcre {}
}

spec fn is_worst(replay: Replay, worst: PerAcre) -> Bool {
  replay.seasons.is_empty()
    or (any season in replay.seasons {
      left_with(season) == worst.income and season.area == worst.area
    })
      and (every season in replay.seasons {
        is_at_most(worst.income, worst.area, left_with(season), season.area)
      })
}

pub fn Comparison.new(farm: Farm, max_steps: Int = usual_max_steps) -> Comparison {
  claim is_plan_for(farm, result.best_return) and is_plan_for(farm, result.safest)
  claim every level in result.levels { is_plan_for(farm, level) }

  // "No other way of marking this outline returns more."
  claim if is_sound(farm) {
    every pooled: Set<Id> {
      gained_under(farm.insured(), pooled, farm.deductible, replayed_years_of(farm))
        <= returned(result.best_return.replay)
    }
  }

  // "No other way of marking this outline has a better worst year."
  claim if result.is_safest_sure and not replayed_years_of(farm).is_empty() {
    every pooled: Set<Id> {
      any year in replayed_years_of(farm) {
        every season in result.safest.replay.seasons {
          is_at_most(
            income_under(farm.insured(), pooled, farm.deductible, year),
            area_of(fields_of(farm.insured()), year),
            left_with(season),
            season.area,
          )
        }
      }
    }
  }

  // "Neither plan uses a branch that saves no premium."
  claim every id: Id {
    saves_premium(farm.insured(), id, replayed_years_of(farm))
      or not result.best_return.pooled.has(id) and not result.safest.pooled.has(id)
  }

  (outline, years) = (farm.insured(), farm.replayed_years())
  search = safest(outline, farm.deductible, years, max_steps: max_steps)

  best = Plan("Best return", farm, Set.of(best_return(outline, farm.deductible, years).pooled))
  by_level = levels(farm)

  // A search that was cut short mustn't offer less than a plan that's shown beside it. Splitting a
  // branch that saves no premium never lowers a year's income.
  savers = saving_branches(outline, farm.deductible, years)
  var safest_plan = Plan("Best worst year", farm, search.pooled.intersection(savers))
  for rival in by_level + [best] {
    if safest_plan.worst().is_below(rival.worst()) {
      safest_plan = Plan(safest_plan.title, farm, rival.pooled.intersection(savers))
    }
  }

  // The search is proved to miss nothing better. That its marks do as well as it says is checked
  // here.
  is_safest_sure = search.is_complete and not safest_plan.worst().is_below(search.worst)
  Comparison { levels: by_level, best_return: best, safest: safest_plan, is_safest_sure }
}

// Once the best plan is used, the verdict has the return that was promised, and no switch raises
// it.
pub proof fn best_return_keeps_its_word(farm: Farm, other: Set<Id>) {
  require is_sound(farm)
  claim if Comparison(farm) returns offered
      and Pooling(Farm { ..farm, pooled: offered.best_return.pooled }) returns used
      and Pooling(Farm { ..farm, pooled: other }) returns switched {
    returned(switched.marked) <= returned(used.marked) == returned(offered.best_return.replay)
  }
}

// A level pools every branch at one depth. Fields that are higher up than that stand alone.
fn levels(farm: Farm) -> List<Plan> {
  claim every level in result { is_plan_for(farm, level) }

  branches = farm.outline.places().filter(place => place.is_branch)
  var plans: List<Plan> = [Plan("Every field alone", farm, Set())]
  for depth in reverse 0..=(branches.map(place => place.depth).max() else 0) {
    pooled = Set.of(branches.filter(place => place.depth == depth).map(place => place.id))
    pools = farm.outline.units(pooled).filter(unit => pooled.has(unit.id))
    if pools.is_empty() { continue }

    var title = level_title(pools, depth)
    if plans.any(plan => plan.title == title) { title.add(", level {depth}") }
    plans.push(Plan(title, farm, pooled))
  }

  plans
}

// Branches can be named anything, so a level is named for what its units' fields have in common.
fn level_title(pools: [Unit], depth: Int) -> Text {
  if depth == 0 { return "Whole farm" }

  shared = Trait.all.filter(kind => pools.all(unit => kind.groups(unit.fields).size == 1))
  if shared.is_empty() { return "Branches at level {depth}" }
  "By {shared.map(kind => kind.word).join(" and ")}"
}
