// Income per insured acre, by which years of different sizes are compared.
import ./field { Area, Dollars }

// It's kept as a fraction, so that it can be compared exactly.
pub data PerAcre { income: Dollars = 0, area: Area = 0 }

// Whether an income on an area comes to no more an acre than another does.
pub spec fn is_at_most(income: Int, area: Int, other_income: Int, other_area: Int) -> Bool {
  income * other_area <= other_income * area
}

pub fn PerAcre.is_below(self, other: PerAcre) -> Bool {
  claim if @area > 0 {
    result == not is_at_most(other.income, other.area, @income, @area)
  }

  if @area == other.area { return @income < other.income }
  i128(@income) * other.area < i128(other.income) * @area
}

// To the nearest cent, with a half going away from zero.
pub fn PerAcre.cents(self) -> Int {
  require @area > 0
  claim -@area <= 2 * (result * @area - @income * 1000) <= @area

  @income.sign() * Int((i128(@income.abs()) * 2000 + @area) / (2 * @area))
}

pub spec fn are_farmed(areas: [Area]) -> Bool {
  every area in areas { area > 0 }
}

// The position of the least income per acre. Of two that tie, it's the earlier.
pub fn poorest(incomes: [Dollars], areas: [Area]) -> Int? {
  require incomes.size == areas.size
  claim (result is none) == incomes.is_empty()
  claim if result is some(least) { 0 <= least < incomes.size }
  claim if result is some(least) and are_farmed(areas) {
    (every at in 0..incomes.size {
      is_at_most(incomes[least], areas[least], incomes[at], areas[at])
    })
      and every at in 0..least {
        not is_at_most(incomes[at], areas[at], incomes[least], areas[least])
      }
  }

  if incomes.is_empty() { return none }
  var least = 0
  for at in 1..incomes.size {
    amount = PerAcre { income: incomes[at], area: areas[at] }
    if amount.is_below(PerAcre { income: incomes[least], area: areas[least] }) { least = at }
  }

  least
}
