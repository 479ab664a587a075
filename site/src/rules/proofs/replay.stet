part of replay

proof fn totals_by_unit(units: [Unit], deductible: Deductible, years: [Year]) {
  spec payouts = years.sum(year => units.sum(unit => owed(unit.fields, deductible, year)))
  spec premiums = years.sum(year => units.sum(unit => charged(unit.fields, unit.discount, year)))
  claim payouts == units.sum(unit => years.sum(year => owed(unit.fields, deductible, year)))
  claim premiums == units.sum(unit => years.sum(year => charged(unit.fields, unit.discount, year)))
  claim units.sum(unit => gained(unit.fields, unit.discount, deductible, years))
    == payouts - premiums

  sum_by_rows_or_columns(
    units,
    years,
    (unit, year) => owed(unit.fields, deductible, year),
    unit => years.sum(year => owed(unit.fields, deductible, year)),
    year => units.sum(unit => owed(unit.fields, deductible, year)),
  )
  sum_by_rows_or_columns(
    units,
    years,
    (unit, year) => charged(unit.fields, unit.discount, year),
    unit => years.sum(year => charged(unit.fields, unit.discount, year)),
    year => units.sum(unit => charged(unit.fields, unit.discount, year)),
  )
}

// A blank has no margin, so it takes two yields for a surplus to meet a loss.
proof fn blanks_pool_nothing(fields: [Field], deductible: Deductible, year: Year) {
  spec yield_count = fields.count(field => field.yields.has(year))
  claim if yield_count == 0 { fields.sum(field => field.margin(year)) == 0 }
  claim if yield_count < 2 {
    owed(fields, deductible, year) == claimed(fields, deductible, year)
  }

  claim undiscounted(fields, year)
    == fields.sum(field => if field.yields.has(year) { field.full_premium() } else { 0 })
      + fields.sum(field => if field.yields.has(year) { 0 } else { field.premium_in(year) })

  if fields.size > 0 {
    blanks_pool_nothing(fields[..fields.size - 1], deductible, year)
  }
}
