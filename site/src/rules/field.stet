// One insured field, and what its harvests were worth.
import json { Json }

// Each field's amounts are rounded to whole dollars once, here, so that all later sums are exact.
pub type Dollars = Int

// Acres are added up in tenths.
pub type Area = Int

pub type Id = Int
pub type Name = Text where not it.is_blank(), "can't be blank"
pub type Year = Int where 1900 <= it <= 2200, "must be a year from 1900 to 2200"

pub type Tenths = Decimal(1)

// The upper limits are far beyond any real field. They keep the products below from overflowing.
pub type Acres = Tenths where 0.1 <= it <= 100_000, "must be from 0.1 to 100,000"
pub type Yield = Tenths where 0 <= it <= 100_000, "must be from 0 to 100,000"
pub type Price = Decimal(3) where 0 <= it <= 5_000, "must be from 0 to 5,000"
pub type Rate = Decimal(2) where 0 <= it <= 10_000, "must be from 0 to 10,000"

// It comes off each field's claim. If a unit had just one, merging two units would spare the farm a
// deductible, and so could raise a payout.
pub type Deductible = Int where 0 <= it <= 1_000_000, "must be whole dollars from 0 to 1,000,000"

pub fn read_yield(text: Str) -> Yield? { Yield.of(try Tenths.read(text)) }

// What a field's record has for one year. A dash means that it wasn't grown.
pub type Entry = yielded(Yield) | dash | blank

// A spreadsheet or a phone may turn a hyphen into a longer dash.
pub fn read_entry(cell: Str) -> Entry? {
  match cell.trim() {
    "" => :blank
    "-" | "–" | "—" | "−" => :dash
    text => :yielded(try read_yield(text))
  }
}

// The guarantee and the yields are per acre, in whatever measure the price is for. The premium is
// in dollars an acre, for insuring the field alone. Fields with the same land take turns on it.
pub data Field {
  id: Id,
  name: Name,
  crop: Name,
  location: Name,
  acres: Acres,
  guarantee: Yield,
  price: Price,
  premium: Rate,
  land: Name? = none,
  yields: Map<Year, Yield> = Map(),
  dashes: Set<Year> = Set(),
}

pub Field is Json

// The fields on one piece of land tend to share a name, so their crops tell them apart.
pub fn Field.title(self) -> Text {
  if @land is none { @name } else { "{@name} ({@crop})" }
}

// A yield outranks a dash in the same year.
pub fn Field.entry(self, year: Year) -> Entry {
  if @yields.get(year) is some(amount) { return :yielded(amount) }
  if @dashes.has(year) { :dash } else { :blank }
}

pub fn Field.enter(edit self, year: Year, entry: Entry) {
  match entry {
    :yielded(amount) => @yields[year] = amount
    else => @yields.retain((other, _) => other != year)
  }

  if entry is :dash { @dashes.add(year) } else { @dashes.swap_remove(year) }
}

pub fn Field.is_grown(self, year: Year) -> Bool {
  claim result == (@entry(year) is not :dash)

  not @dashes.has(year) or @yields.has(year)
}

// Whether an amount is acres × yield × price, to the nearest dollar.
spec fn is_worth(field: Field, per_acre: Yield, amount: Int) -> Bool {
  -50_000 < amount * 100_000 - field.acres.units * per_acre.units * field.price.units <= 50_000
}

// What the whole field is worth at a given yield.
fn Field.value_at(self, per_acre: Yield) -> Dollars {
  claim is_worth(self, per_acre, result)

  (@acres.units * per_acre.units * @price.units + 50_000) / 100_000
}

pub fn Field.guaranteed_value(self) -> Dollars {
  claim is_worth(self, @guarantee, result)

  @value_at(@guarantee)
}

pub fn Field.guarantee_in(self, year: Year) -> Dollars {
  if @is_grown(year) { @guaranteed_value() } else { 0 }
}

// A blank counts as exactly the guarantee, so it neither makes a claim nor cancels one.
pub fn Field.harvest_value(self, year: Year) -> Dollars {
  claim match @entry(year) {
    :yielded(amount) => is_worth(self, amount, result)
    :blank => result == @guaranteed_value()
    :dash => result == 0
  }

  if @yields.get(year) is some(per_acre) { @value_at(per_acre) } else { @guarantee_in(year) }
}

// How far the harvest was above its guarantee. A loss is negative.
pub fn Field.margin(self, year: Year) -> Dollars {
  claim if not @yields.has(year) { result == 0 }

  // Rounding leaves it within a dollar of the exact amount.
  claim if @yields.get(year) is some(per_acre) {
    -100_000
      < result * 100_000 - @acres.units * (per_acre.units - @guarantee.units) * @price.units
      < 100_000
  }

  // A field that met its guarantee never shows a loss, and one that missed it never cancels a
  // claim.
  claim if @yields.get(year) is some(per_acre) {
    if per_acre >= @guarantee { result >= 0 } else { result <= 0 }
  }

  @harvest_value(year) - @guarantee_in(year)
}

// The part of a year's loss that the deductible leaves with the farmer.
pub fn Field.deducted(self, deductible: Deductible, year: Year) -> Dollars {
  // The field claims whatever it lost beyond the deductible, and nothing for a loss that's no
  // larger.
  claim max(0, -@margin(year)) - result == max(0, -@margin(year) - deductible)

  min(deductible, max(0, -@margin(year)))
}

// The yearly premium with no discount, to the nearest dollar.
pub fn Field.full_premium(self) -> Dollars {
  claim -500 < result * 1000 - @acres.units * @premium.units <= 500
  claim result >= 0

  (@acres.units * @premium.units + 500) / 1000
}

pub fn Field.premium_in(self, year: Year) -> Dollars {
  if @is_grown(year) { @full_premium() } else { 0 }
}

pub fn Field.area_in(self, year: Year) -> Area {
  if @is_grown(year) { @acres.units } else { 0 }
}
