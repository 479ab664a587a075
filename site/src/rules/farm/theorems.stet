// What holds for the replay of any whole farm. These are proved, and never run.
part of farm

pub proof fn no_land_is_insured_twice(farm: Farm, key: Text, year: Year) {
  require is_sound(farm) and farm.years.has(year)
  claim if farm.insured() returns outline {
    on_land(fields_of(outline), key).count(field => field.is_grown(year)) <= 1
  }

  if farm.insured() returns outline {
    one_crop_is_grown(fields_of(outline), fields_of(farm.outline), key, year)
  }
}

// A field that isn't insured in a year adds nothing to that year's money or acres. This is in terms
// of the fields as they were entered.
pub proof fn only_the_insured_count(farm: Farm, pooled: Set<Id>, season: Season) {
  spec fields = fields_of(farm.outline)
  spec year = season.year
  claim if farm.replay(pooled) returns replay and replay.seasons.has(season) {
    season.area == insured_sum(fields, year, field => field.acres.units)
      and season.harvest == insured_sum(fields, year, field => field.harvest_value(year))
      and season.payout + season.canceled + season.deducted
        == insured_sum(fields, year, field => max(0, -field.margin(year)))
      and season.premium <= insured_sum(fields, year, field => field.full_premium())
  }

  if farm.replay(pooled) returns replay and replay.seasons.has(season) {
    cover_adds_up(fields_of(farm.insured()), fields, year)
    alone_costs_most(farm.insured(), pooled, year)
  }
}

// With no Land and no dashes, every field is insured in every year, the half rule counts fields,
// and years rank by their whole incomes.
pub proof fn without_land_or_dashes_every_field_counts(farm: Farm, pooled: Set<Id>) {
  spec fields = fields_of(farm.outline)

  require every field in fields { field.land is none and field.dashes.is_empty() }

  claim if farm.insured() returns outline { identical(outline, farm.outline) }
  claim every field in fields {
    every year: Year { field.is_grown(year) }
  }

  claim if farm.replayed_years() returns replayed {
    every year in farm.years {
      replayed.has(year)
        == (fields.size > 0 and 2 * fields.count(field => field.yields.has(year)) >= fields.size)
    }
  }

  claim if farm.replay(pooled) returns replay {
    every season in replay.seasons {
      every other in replay.seasons {
        is_as_bad(season, other) == (left_with(season) <= left_with(other))
      }
    }
  }

  if farm.pieces() returns all_pieces {
    prove every year: Year {
      is_half_recorded(all_pieces, year)
        == (fields.size > 0 and 2 * fields.count(field => field.yields.has(year)) >= fields.size)
    } by {
      lone_pieces_count_as_fields(all_pieces, fields, year)
    }
  }

  prove every year: Year {
    area_of(fields, year) == fields.sum(field => field.acres.units)
  }
}

// Raising the deductible never raises a year's payout, and never changes its premium or its losses.
pub proof fn raising_the_deductible(farm: Farm, pooled: Set<Id>, raised: Deductible) {
  require farm.deductible <= raised
  claim if farm.replay(pooled) returns before
      and Farm { ..farm, deductible: raised }.replay(pooled) returns after {
    after.seasons.size == before.seasons.size and every at, now in after.seasons {
      was = before.seasons[at]
      now.year == was.year
        and now.payout <= was.payout
        and now.premium == was.premium
        and now.payout + now.canceled + now.deducted == was.payout + was.canceled + was.deducted
    }
  }

  if farm.insured() returns outline {
    prove every year: Year {
      owed_under(outline, pooled, raised, year)
        <= owed_under(outline, pooled, farm.deductible, year)
    } by {
      deductible_never_raises_payout(outline, pooled, farm.deductible, raised, year)
    }
  }
}

// With a deductible of 0, each unit is paid all that it fell short by, and every other dollar of
// loss is canceled.
pub proof fn zero_deductible_pays_every_shortfall(farm: Farm, pooled: Set<Id>) {
  require farm.deductible == 0
  claim if farm.replay(pooled) returns replay and farm.insured().units(pooled) returns units {
    every season in replay.seasons {
      season.deducted == 0
        and season.payout
          == units.sum(unit => max(0, -unit.fields.sum(field => field.margin(season.year))))
    }
  }

  if farm.insured().units(pooled) returns units {
    prove every year: Year {
      units.sum(unit => owed(unit.fields, 0, year))
        == units.sum(unit => max(0, -unit.fields.sum(field => field.margin(year))))
    } by {
      prove every unit in units { withheld(unit.fields, 0, year) == 0 }
    }
  }
}
