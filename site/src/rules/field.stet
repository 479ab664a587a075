// One insured field, and what its harvests were worth.
import json { Json }

// Each field's amounts are rounded to whole dollars once, here, so that all later sums are exact.
pub type Dollars = Int

pub type Id = Int
pub type Name = Text where not it.is_blank(), "can't be blank"
pub type Year = Int where 1900 <= it <= 2200, "must be a year from 1900 to 2200"

pub type Tenths = Decimal(1)

// The upper limits are far beyond any real field. They keep the products below from overflowing.
pub type Acres = Tenths where 0.1 <= it <= 100_000, "must be from 0.1 to 100,000"
pub type Yield = Tenths where 0 <= it <= 100_000, "must be from 0 to 100,000"
pub type Price = Decimal(3) where 0 <= it <= 5_000, "must be from 0 to 5,000"
pub type Rate = Decimal(2) where 0 <= it <= 10_000, "must be from 0 to 10,000"

pub fn read_yield(text: Str) -> Yield? { Yield.of(try Tenths.read(text)) }

// The guarantee and the yields are per acre, in whatever measure the price is for. The premium is
// in dollars an acre, for insuring the field alone.
pub data Field {
  id: Id,
  name: Name,
  crop: Name,
  location: Name,
  acres: Acres,
  guarantee: Yield,
  price: Price,
  premium: Rate,
  yields: Map<Year, Yield> = Map(),
}

pub Field is Json

// Whether an amount is acres × yield × price, to the nearest dollar.
spec fn is_worth(field: Field, per_acre: Yield, amount: Int) -> Bool {
  -50_000 < amount * 100_000 - field.acres.units * per_acre.units * field.price.units <= 50_000
}

// What the whole field is worth at a given yield.
fn Field.value_at(self, per_acre: Yield) -> Dollars {
  claim is_worth(self, per_acre, result)

  (@acres.units * per_acre.units * @price.units + 50_000) / 100_000
}

pub fn Field.guaranteed_value(self) -> Dollars {
  claim is_worth(self, @guarantee, result)

  @value_at(@guarantee)
}

// A year with no yield on record counts as exactly the guarantee, so it neither makes a claim nor
// cancels one.
pub fn Field.harvest_value(self, year: Year) -> Dollars {
  claim if @yields.get(year) is some(harvested) {
    is_worth(self, harvested, result)
  } else {
    result == @guaranteed_value()
  }

  @value_at(@yields.get(year) else @guarantee)
}

// How far the harvest was above its guarantee. A loss is negative.
pub fn Field.margin(self, year: Year) -> Dollars {
  claim if not @yields.has(year) { result == 0 }

  // Rounding leaves it within a dollar of the exact amount.
  claim if @yields.get(year) is some(harvested) {
    -100_000
      < result * 100_000 - @acres.units * (harvested.units - @guarantee.units) * @price.units
      < 100_000
  }

  // A field that met its guarantee never shows a loss, and one that missed it never cancels a
  // claim.
  claim if @yields.get(year) is some(harvested) {
    if harvested >= @guarantee { result >= 0 } else { result <= 0 }
  }

  @harvest_value(year) - @guaranteed_value()
}

// The yearly premium with no discount, to the nearest dollar.
pub fn Field.full_premium(self) -> Dollars {
  claim -500 < result * 1000 - @acres.units * @premium.units <= 500
  claim result >= 0

  (@acres.units * @premium.units + 500) / 1000
}
