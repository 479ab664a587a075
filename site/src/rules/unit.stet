// An insurance unit: fields whose harvests are added together before a claim is paid.
import ./field { Deductible, Dollars, Field, Id, Name, Year }

pub type Percent = Decimal(1) where 0 <= it <= 100, "must be from 0 to 100"

// A unit has the id and the name of its branch, or of its field if that's insured alone.
pub data Unit { id: Id, name: Name, discount: Percent, fields: List<Field> }

// One year's reckoning. `deducted` is the part of the losses that the deductible left with the
// farmer, and `canceled` is the part of the rest that surpluses made up for.
pub data Settlement {
  losses: Dollars,
  surpluses: Dollars,
  deducted: Dollars,
  canceled: Dollars,
  payout: Dollars,
}

// What a policy owes on some fields: the amount by which they fell short, taken together, beyond
// what the deductible takes off each one's loss.
pub spec fn owed(fields: [Field], deductible: Deductible, year: Year) -> Int {
  max(0, -fields.sum(field => field.margin(year)) - withheld(fields, deductible, year))
}

// What the deductible takes off some fields' losses.
pub spec fn withheld(fields: [Field], deductible: Deductible, year: Year) -> Int {
  fields.sum(field => field.deducted(deductible, year))
}

// What the fields claim, before any surplus is set against it.
pub spec fn claimed(fields: [Field], deductible: Deductible, year: Year) -> Int {
  lost(fields, year) - withheld(fields, deductible, year)
}

// What the same fields lost in all.
pub spec fn lost(fields: [Field], year: Year) -> Int {
  fields.sum(field => max(0, -field.margin(year)))
}

// The units as they stood in one year: each has just the fields that were grown, and has some.
pub fn standing_in(units: [Unit], year: Year) -> List<Unit> {
  claim every unit in result { not unit.fields.is_empty() }
  claim every unit in result {
    every field in unit.fields { field.is_grown(year) }
  }

  units
    .map(unit => Unit { ..unit, fields: unit.fields.filter(field => field.is_grown(year)) })
    .filter(unit => not unit.fields.is_empty())
}

pub fn Unit.settle(self, deductible: Deductible, year: Year) -> Settlement {
  claim result.payout == owed(@fields, deductible, year)
  claim result.losses == lost(@fields, year)
  claim result.surpluses == @fields.sum(field => max(0, field.margin(year)))
  claim result.deducted == withheld(@fields, deductible, year)
  claim result.payout + result.canceled + result.deducted == result.losses

  // The farmer is never billed for a good year, or paid for more than was lost.
  claim 0 <= result.payout <= result.losses

  // The deductible is borne only by fields that had a loss, and at most once by each.
  claim 0 <= result.deducted <= deductible * @fields.count(field => field.margin(year) < 0)

  // A unit that fell short by no more than the deductible is paid nothing.
  claim if -@fields.sum(field => field.margin(year)) <= deductible { result.payout == 0 }

  // With no deductible, it's paid the whole amount by which its fields together fell short.
  claim if deductible == 0 {
    result.deducted == 0 and result.payout == max(0, -@fields.sum(field => field.margin(year)))
  }

  // Every canceled dollar is matched by a dollar of surplus in this same unit.
  claim 0 <= result.canceled <= result.surpluses

  var losses = 0, surpluses = 0, deducted = 0
  for field in @fields {
    margin = field.margin(year)
    if margin < 0 { losses -= margin } else { surpluses += margin }
    deducted += field.deducted(deductible, year)
  }

  claims = losses - deducted
  canceled = min(claims, surpluses)
  Settlement { losses, surpluses, deducted, canceled, payout: claims - canceled }
}

pub fn Unit.full_premium(self, year: Year) -> Dollars {
  @fields.sum(field => field.premium_in(year))
}

pub spec fn undiscounted(fields: [Field], year: Year) -> Int {
  fields.sum(field => field.premium_in(year))
}

// The premiums that a discount comes off in a year: those of the fields that have a yield, so long
// as at least two do.
pub spec fn discountable(fields: [Field], year: Year) -> Int {
  claim 0 <= result <= undiscounted(fields, year)

  if fields.count(field => field.yields.has(year)) < 2 { return 0 }
  fields.sum(field => if field.yields.has(year) { field.full_premium() } else { 0 })
}

// A blank can't lose and can't cancel, so it isn't pooled, and one yield has nothing to pool with.
pub fn Unit.pooled_premium(self, year: Year) -> Dollars {
  claim result == discountable(@fields, year)

  var yield_count = 0, premium = 0
  for field in @fields {
    if field.yields.has(year) {
      yield_count += 1
      premium += field.full_premium()
    }
  }

  if yield_count >= 2 { premium } else { 0 }
}

// What a policy charges for some fields in a year, to the nearest dollar.
pub spec fn charged(fields: [Field], discount: Percent, year: Year) -> Int {
  (undiscounted(fields, year) * 1000 - discountable(fields, year) * discount.units + 500) / 1000
}

// What a discount takes off a premium, once what's left has been rounded to the nearest dollar.
pub fn taken_off(premium: Dollars, discount: Percent) -> Dollars {
  require premium >= 0

  premium - (premium * (1000 - discount.units) + 500) / 1000
}

// A year's premium after the unit's discount.
pub fn Unit.premium(self, year: Year) -> Dollars {
  claim result == charged(@fields, @discount, year)

  // What's taken off is the discount's share of the pooled fields' premiums, within half a dollar.
  spec full = undiscounted(@fields, year)
  claim -500 <= (full - result) * 1000 - discountable(@fields, year) * @discount.units < 500

  // A discount never raises the premium, or turns it into a refund.
  claim 0 <= result <= full

  @full_premium(year) - taken_off(@pooled_premium(year), @discount)
}

// What a discount saves on some fields over the years.
pub spec fn saving(fields: [Field], discount: Percent, years: [Year]) -> Int {
  years.sum(year => undiscounted(fields, year) - charged(fields, discount, year))
}

// What a policy on some fields pays over the years, less what it charges.
pub spec fn gained(
  fields: [Field],
  discount: Percent,
  deductible: Deductible,
  years: [Year],
) -> Int {
  years.sum(year => owed(fields, deductible, year) - charged(fields, discount, year))
}

pub fn Unit.net(self, deductible: Deductible, years: [Year]) -> Dollars {
  claim result == gained(@fields, @discount, deductible, years)

  years.sum(year => @settle(deductible, year).payout - @premium(year))
}

// What some fields' harvests were worth in a year, in dollars.
pub spec fn crop_value(fields: [Field], year: Year) -> Int {
  fields.sum(field => field.harvest_value(year))
}

pub spec fn area_of(fields: [Field], year: Year) -> Int { fields.sum(field => field.area_in(year)) }

pub spec fn guaranteed(fields: [Field], year: Year) -> Int {
  fields.sum(field => field.guarantee_in(year))
}

// What insurance is for: with its payout, a unit has its crop, or its guarantee less its
// deductibles, whichever is more.
pub spec fn made_up_to(fields: [Field], deductible: Deductible, year: Year) -> Int {
  max(crop_value(fields, year), guaranteed(fields, year) - withheld(fields, deductible, year))
}

pub proof fn payout_makes_up_the_guarantee(fields: [Field], deductible: Deductible, year: Year) {
  claim crop_value(fields, year) + owed(fields, deductible, year)
    == made_up_to(fields, deductible, year)

  margins_add_up(fields, year)
}

proof fn margins_add_up(fields: [Field], year: Year) {
  claim fields.sum(field => field.margin(year))
    == crop_value(fields, year) - guaranteed(fields, year)

  if fields.size > 0 { margins_add_up(fields[..fields.size - 1], year) }
}

// Any two units pay no more together than apart, wherever they are in the outline.
pub proof fn merging_never_pays_more(a: [Field], b: [Field], deductible: Deductible, year: Year) {
  claim owed(a + b, deductible, year) <= owed(a, deductible, year) + owed(b, deductible, year)
}

pub proof fn larger_deductible_owes_no_more(
  fields: [Field],
  less: Deductible,
  more: Deductible,
  year: Year,
) {
  require less <= more
  claim owed(fields, more, year) <= owed(fields, less, year)
}

// A crop, its acres, its losses and their deductibles come to the same, however the fields are
// divided.
pub proof fn units_add_up(units: [Unit], deductible: Deductible, year: Year) {
  spec fields = units.flat_map(unit => unit.fields)
  claim units.sum(unit => crop_value(unit.fields, year)) == crop_value(fields, year)
  claim units.sum(unit => area_of(unit.fields, year)) == area_of(fields, year)
  claim units.sum(unit => lost(unit.fields, year)) == lost(fields, year)
  claim units.sum(unit => withheld(unit.fields, deductible, year))
    == withheld(fields, deductible, year)

  if units.size > 0 { units_add_up(units[..units.size - 1], deductible, year) }
}

// A unit's figures for a year are just what they'd be without its fields that have a dash.
pub proof fn dashes_add_nothing(
  fields: [Field],
  discount: Percent,
  deductible: Deductible,
  year: Year,
) {
  spec grown = fields.filter(field => field.is_grown(year))
  claim owed(fields, deductible, year) == owed(grown, deductible, year)
    and lost(fields, year) == lost(grown, year)
  claim withheld(fields, deductible, year) == withheld(grown, deductible, year)
  claim charged(fields, discount, year) == charged(grown, discount, year)
  claim crop_value(fields, year) == crop_value(grown, year)
    and area_of(fields, year) == area_of(grown, year)
}
