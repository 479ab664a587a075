// Replays past harvests under one division of the farm into units.
import ./field { Dollars, Id, Year }
import ./outline { Node, pooling_never_pays_more }
import ./unit { Unit, charged, owed }

// How one year went for the whole farm.
pub data Season {
  key year: Year,
  harvest: Dollars = 0,
  canceled: Dollars = 0,
  payout: Dollars = 0,
  premium: Dollars = 0,
}

// What the farm had to live on: its crop and its payouts, less its premiums.
pub fn Season.income(self) -> Dollars { @harvest + @payout - @premium }

// The fields' losses before any were canceled, which is what they'd be paid if each stood alone.
pub fn Season.losses(self) -> Dollars { @payout + @canceled }

pub fn replay_year(units: [Unit], year: Year) -> Season {
  claim result.year == year

  // Each unit is paid by its own fields alone, so no surplus reaches past its unit.
  claim result.payout == units.sum(unit => owed(unit.fields, year))
  claim result.premium == units.sum(unit => charged(unit.fields, unit.discount))
  claim result.payout >= 0 and result.canceled >= 0

  var season = Season { year }
  for unit in units {
    settlement = unit.settle(year)
    season.harvest += unit.fields.sum(field => field.harvest_value(year))
    season.canceled += settlement.canceled
    season.payout += settlement.payout
    season.premium += unit.premium()
  }

  season
}

// The rule about merging, for the very figures that the page shows: marking more branches never
// raises a year's payout.
pub proof fn more_marks_never_pay_more(outline: Node, fewer: Set<Id>, more: Set<Id>, year: Year) {
  require every id in fewer { more.has(id) }
  claim if outline.units(fewer) returns before and outline.units(more) returns after {
    replay_year(after, year).payout <= replay_year(before, year).payout
  }

  pooling_never_pays_more(outline, fewer, more, year)
}

pub data Replay { seasons: List<Season> }

pub fn Replay.new(units: [Unit], years: [Year]) -> Replay {
  claim result.seasons.size == years.size
  claim every at, season in result.seasons {
    season.year == years[at] and season.payout == units.sum(unit => owed(unit.fields, years[at]))
  }

  Replay { seasons: years.map(year => replay_year(units, year)) }
}

pub fn Replay.premiums(self) -> Dollars { @seasons.sum(season => season.premium) }
pub fn Replay.payouts(self) -> Dollars { @seasons.sum(season => season.payout) }
pub fn Replay.canceled(self) -> Dollars { @seasons.sum(season => season.canceled) }
pub fn Replay.net(self) -> Dollars { @payouts() - @premiums() }

// The year with the least income. Of two that tie, it's the earlier.
pub fn Replay.worst(self) -> Season? { @seasons.min_by(season => season.income()) }

// The year in which surpluses canceled the most, if they ever canceled anything.
pub fn Replay.costliest(self) -> Season? {
  @seasons.filter(season => season.canceled > 0).min_by(season => -season.canceled)
}
