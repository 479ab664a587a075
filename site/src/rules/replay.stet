// Replays past harvests under one division of the farm into units.
import ./field { Area, Deductible, Dollars, Field, Id, Year }
import ./outline { Node, pooling_never_pays_more }
import ./per_acre { PerAcre, is_at_most, poorest }
import ./unit {
  Unit, area_of, charged, claimed, crop_value, gained, lost, made_up_to, owed,
  payout_makes_up_the_guarantee, undiscounted, withheld,
}

part proofs/replay

// How one year went for the whole farm.
pub data Season {
  key year: Year,
  area: Area = 0,
  harvest: Dollars = 0,
  deducted: Dollars = 0,
  canceled: Dollars = 0,
  payout: Dollars = 0,
  premium: Dollars = 0,
}

// What the farm had to live on: its crop and its payouts, less its premiums.
pub fn Season.income(self) -> Dollars { @harvest + @payout - @premium }

pub fn Season.per_acre(self) -> PerAcre { PerAcre { income: @income(), area: @area } }

pub spec fn left_with(season: Season) -> Int { season.harvest + season.payout - season.premium }

// The fields' losses, before the deductible came off or any were canceled.
pub fn Season.losses(self) -> Dollars { @payout + @canceled + @deducted }

// Whether a season has the right figures for these units. Each is paid by its own fields alone, so
// no surplus reaches past its unit.
spec fn is_season_of(units: [Unit], deductible: Deductible, season: Season) -> Bool {
  season.harvest == units.sum(unit => crop_value(unit.fields, season.year))
    and season.area == units.sum(unit => area_of(unit.fields, season.year))
    and season.payout == units.sum(unit => owed(unit.fields, deductible, season.year))
    and season.deducted == units.sum(unit => withheld(unit.fields, deductible, season.year))
    and season.payout + season.canceled + season.deducted
      == units.sum(unit => lost(unit.fields, season.year))
    and season.premium == units.sum(unit => charged(unit.fields, unit.discount, season.year))
}

pub fn replay_year(units: [Unit], deductible: Deductible, year: Year) -> Season {
  claim result.year == year and is_season_of(units, deductible, result)
  claim result.payout >= 0 and result.canceled >= 0
  claim result.losses() == units.sum(unit => lost(unit.fields, year))

  // Each unit is left with its crop or what the policy makes that up to, less its premium.
  claim result.income()
    == units.sum(unit => made_up_to(unit.fields, deductible, year)) - result.premium

  var season = Season { year }
  for unit in units {
    proof payout_makes_up_the_guarantee(unit.fields, deductible, year)
    settlement = unit.settle(deductible, year)
    season.harvest += unit.fields.sum(field => field.harvest_value(year))
    season.area += unit.fields.sum(field => field.area_in(year))
    season.deducted += settlement.deducted
    season.canceled += settlement.canceled
    season.payout += settlement.payout
    season.premium += unit.premium(year)
  }

  season
}

// The rule about merging, for the very figures that the page shows: marking more branches never
// raises a year's payout.
pub proof fn more_marks_never_pay_more(
  outline: Node,
  fewer: Set<Id>,
  more: Set<Id>,
  deductible: Deductible,
  year: Year,
) {
  require every id in fewer { more.has(id) }
  claim if outline.units(fewer) returns before and outline.units(more) returns after {
    replay_year(after, deductible, year).payout <= replay_year(before, deductible, year).payout
  }

  pooling_never_pays_more(outline, fewer, more, deductible, year)
}

// A discount is only for real pooling. In any year, a unit with fewer than two yields costs and
// pays just what its fields would alone, and no unit saves more than the premiums of its fields
// that could have lost.
pub proof fn only_pooling_is_discounted(unit: Unit, deductible: Deductible, year: Year) {
  spec yield_count = unit.fields.count(field => field.yields.has(year))
  claim if replay_year([unit], deductible, year) returns season and yield_count < 2 {
    season.premium == undiscounted(unit.fields, year)
      and season.payout == claimed(unit.fields, deductible, year)
  }

  claim if replay_year([unit], deductible, year) returns season {
    season.premium
      >= unit.fields.sum(field => if field.yields.has(year) { 0 } else { field.premium_in(year) })
  }

  blanks_pool_nothing(unit.fields, deductible, year)
}

pub data Replay { seasons: List<Season> }

pub fn Replay.new(units: [Unit], deductible: Deductible, years: [Year]) -> Replay {
  claim result.seasons.size == years.size
  claim every at, season in result.seasons {
    season.year == years[at] and is_season_of(units, deductible, season)
  }

  claim every season in result.seasons { season.payout >= 0 and season.canceled >= 0 }

  // Adding up by years gives the same totals as adding up by units.
  claim result.payouts()
    == units.sum(unit => years.sum(year => owed(unit.fields, deductible, year)))
  claim result.premiums()
    == units.sum(unit => years.sum(year => charged(unit.fields, unit.discount, year)))
  claim returned(result) == units.sum(unit => gained(unit.fields, unit.discount, deductible, years))

  proof totals_by_unit(units, deductible, years)
  Replay { seasons: years.map(year => replay_year(units, deductible, year)) }
}

pub fn Replay.premiums(self) -> Dollars { @seasons.sum(season => season.premium) }
pub fn Replay.payouts(self) -> Dollars { @seasons.sum(season => season.payout) }
pub fn Replay.canceled(self) -> Dollars { @seasons.sum(season => season.canceled) }

pub spec fn paid(replay: Replay) -> Int { replay.seasons.sum(season => season.payout) }
pub spec fn billed(replay: Replay) -> Int { replay.seasons.sum(season => season.premium) }
pub spec fn returned(replay: Replay) -> Int { paid(replay) - billed(replay) }

pub fn Replay.net(self) -> Dollars {
  claim result == returned(self)

  @payouts() - @premiums()
}

// Whether one year left no more an acre than another.
pub spec fn is_as_bad(season: Season, other: Season) -> Bool {
  is_at_most(left_with(season), season.area, left_with(other), other.area)
}

pub spec fn has_acres(replay: Replay) -> Bool {
  every season in replay.seasons { season.area > 0 }
}

// The year with the least income per insured acre. Of two that tie, it's the earlier.
pub fn Replay.worst(self) -> Season? {
  claim (result is none) == @seasons.is_empty()
  claim if result is some(worst) and has_acres(self) {
    any at, season in @seasons {
      season == worst
        and (every other in @seasons { is_as_bad(worst, other) })
        and (every earlier in @seasons[..at] { not is_as_bad(earlier, worst) })
    }
  }

  @seasons[
    try poorest(@seasons.map(season => season.income()), @seasons.map(season => season.area))
  ]
}

pub fn Replay.do_acres_differ(self) -> Bool {
  @seasons.any(season => season.area != @seasons[0].area)
}

// The year in which surpluses canceled the most, if they ever canceled anything.
pub fn Replay.costliest(self) -> Season? {
  claim (result is none) == every season in @seasons { season.canceled <= 0 }
  claim if result is some(costliest) {
    @seasons.has(costliest) and every other in @seasons { other.canceled <= costliest.canceled }
  }

  @seasons.filter(season => season.canceled > 0).min_by(season => -season.canceled)
}
