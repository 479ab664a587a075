part of cover

// A blank isn't insured if its land has a yield, or another blank.
spec fn are_blanks_idle(crops: [Field], year: Year) -> Bool {
  (any field in crops { field.yields.has(year) })
    or crops.count(field => field.entry(year) is :blank) > 1
}

spec fn is_idle_in(idle: Idle, fields: [Field], year: Year) -> Bool {
  every key: Text {
    (idle.get(key) is some(years) and years.has(year))
      == are_blanks_idle(on_land(fields, key), year)
  }
}

// Whether a field is another with its Land's idle years for dashes, as well as its own.
spec fn is_dashed(now: Field, was: Field, idle: Idle) -> Bool {
  identical(now, Field { ..was, dashes: now.dashes }) and every year: Year {
    now.dashes.has(year)
      == (was.dashes.has(year)
        or land_key(was) is some(key) and idle.get(key) is some(years) and years.has(year))
  }
}

spec fn are_dashed(covered: [Field], fields: [Field], idle: Idle) -> Bool {
  covered.size == fields.size
    and every at in 0..fields.size { is_dashed(covered[at], fields[at], idle) }
}

proof fn dashes_cover(covered: [Field], fields: [Field], idle: Idle, year: Year) {
  require are_dashed(covered, fields, idle) and is_idle_in(idle, fields, year)
  claim is_cover_of(covered, fields, year)

  prove every at, field in fields {
    covered[at].is_grown(year) == is_insured(fields, field, year)
  } by {
    if land_key(field) is some(key) { prove on_land(fields, key).has(field) }
  }
}

pub proof fn one_crop_is_grown(covered: [Field], fields: [Field], key: Text, year: Year) {
  require is_cover_of(covered, fields, year) and has_one_yield_a_year(fields)
  claim on_land(covered, key).count(field => field.is_grown(year)) <= 1

  spec has_yield = any field in on_land(fields, key) { field.yields.has(year) }
  spec blanks = on_land(fields, key).count(field => field.entry(year) is :blank)
  count_on_land(
    covered,
    fields,
    key,
    field => field.is_grown(year),
    field => if has_yield {
      field.yields.has(year)
    } else {
      field.entry(year) is :blank and blanks == 1
    },
  )
}

proof fn count_on_land(
  covered: [Field],
  fields: [Field],
  key: Text,
  now: fn(Field) -> Bool,
  was: fn(Field) -> Bool,
) {
  require covered.size == fields.size and every at in 0..fields.size {
    land_key(covered[at]) == land_key(fields[at])
      and (land_key(fields[at]) != some(key) or now(covered[at]) == was(fields[at]))
  }

  claim on_land(covered, key).count(now) == on_land(fields, key).count(was)

  if fields.size > 0 {
    count_on_land(covered[..fields.size - 1], fields[..fields.size - 1], key, now, was)
  }
}

// The sum of some amount over just those of a farm's fields that are insured in a year.
pub spec fn insured_sum(fields: [Field], year: Year, amount: fn(Field) -> Int) -> Int {
  fields.sum(field => if is_insured(fields, field, year) { amount(field) } else { 0 })
}

pub proof fn cover_adds_up(covered: [Field], fields: [Field], year: Year) {
  require is_cover_of(covered, fields, year)
  claim area_of(covered, year) == insured_sum(fields, year, field => field.acres.units)
  claim crop_value(covered, year) == insured_sum(fields, year, field => field.harvest_value(year))
  claim lost(covered, year) == insured_sum(fields, year, field => max(0, -field.margin(year)))
  claim undiscounted(covered, year) == insured_sum(fields, year, field => field.full_premium())

  sums_agree(
    covered,
    fields,
    field => field.area_in(year),
    field => if is_insured(fields, field, year) { field.acres.units } else { 0 },
  )
  sums_agree(
    covered,
    fields,
    field => field.harvest_value(year),
    field => if is_insured(fields, field, year) { field.harvest_value(year) } else { 0 },
  )
  sums_agree(
    covered,
    fields,
    field => max(0, -field.margin(year)),
    field => if is_insured(fields, field, year) { max(0, -field.margin(year)) } else { 0 },
  )
  sums_agree(
    covered,
    fields,
    field => field.premium_in(year),
    field => if is_insured(fields, field, year) { field.full_premium() } else { 0 },
  )
}

proof fn sums_agree(
  covered: [Field],
  fields: [Field],
  now: fn(Field) -> Int,
  was: fn(Field) -> Int,
) {
  require covered.size == fields.size
    and every at in 0..fields.size { now(covered[at]) == was(fields[at]) }
  claim covered.sum(now) == fields.sum(was)

  if fields.size > 0 {
    sums_agree(covered[..fields.size - 1], fields[..fields.size - 1], now, was)
  }
}
