// How a farm would have done in the years that are replayed.
part of farm

// Whether a replay has the right figures for a farm that's marked this way, in each of its years.
pub spec fn is_replay_of(farm: Farm, pooled: Set<Id>, replay: Replay) -> Bool {
  (outline, years) = (farm.insured(), replayed_years_of(farm))
  replay.seasons.size == years.size and every at, season in replay.seasons {
    season.year == years[at]
      and season.area == area_of(fields_of(outline), season.year)
      and season.harvest == crop_value(fields_of(outline), season.year)
      and season.payout == owed_under(outline, pooled, farm.deductible, season.year)
      and season.deducted == withheld(fields_of(outline), farm.deductible, season.year)
      and season.canceled == lost(fields_of(outline), season.year) - season.deducted - season.payout
      and season.premium == charged_under(outline, pooled, season.year)
  }
}

// How the farm would have done if these were its marks. The verdict and every plan come from here.
pub fn Farm.replay(self, pooled: Set<Id>) -> Replay {
  claim is_replay_of(self, pooled, result) and has_acres(result)
  claim every season in result.seasons { season.payout >= 0 and season.canceled >= 0 }
  claim returned(result) == gained_under(@insured(), pooled, @deductible, replayed_years_of(self))

  outline = @insured()
  units = outline.units(pooled)
  prove every year: Year {
    units.sum(unit => crop_value(unit.fields, year)) == crop_value(fields_of(outline), year)
      and units.sum(unit => area_of(unit.fields, year)) == area_of(fields_of(outline), year)
      and units.sum(unit => lost(unit.fields, year)) == lost(fields_of(outline), year)
      and units.sum(unit => withheld(unit.fields, @deductible, year))
        == withheld(fields_of(outline), @deductible, year)
  } by {
    units_add_up(units, @deductible, year)
  }

  years = @replayed_years()

  // A year that's replayed has a yield, and so has some acres.
  prove every year in years { area_of(fields_of(outline), year) > 0 }

  Replay(units, @deductible, years)
}
