part of replay

proof fn totals_by_unit(units: [Unit], years: [Year]) {
  spec payouts = years.sum(year => units.sum(unit => owed(unit.fields, year)))
  claim payouts == units.sum(unit => years.sum(year => owed(unit.fields, year)))
  claim units.sum(unit => gained(unit.fields, unit.discount, years))
    == payouts - years.size * units.sum(unit => charged(unit.fields, unit.discount))

  sum_by_rows_or_columns(
    units,
    years,
    (unit, year) => owed(unit.fields, year),
    unit => years.sum(year => owed(unit.fields, year)),
    year => units.sum(unit => owed(unit.fields, year)),
  )
  gains_add_up(units, years)
}

proof fn gains_add_up(units: [Unit], years: [Year]) {
  claim units.sum(unit => gained(unit.fields, unit.discount, years))
    == units.sum(unit => years.sum(year => owed(unit.fields, year)))
      - years.size * units.sum(unit => charged(unit.fields, unit.discount))

  if units.size > 0 { gains_add_up(units[..units.size - 1], years) }
}
