// Rotating farms, against a plain model that's written from the rules in README.md.
import random
import ./comparison { Comparison }
import ./editing
import ./farm { Farm }
import ./field { Acres, Entry, Id, Name, Yield }
import ./helpers { every_marking, random_outline, random_years }
import ./tradeoff { tradeoffs }

// The first two are one Land.
const spellings: List<Text> = ["NW 1", " nw1", "SE 2", "SW 3", "", ""]

// Its acres are whole, so every amount is in whole dollars. It may have two yields on a piece.
fn random_farm(seed: u32, may_clash: Bool) -> Farm {
  var farm = Farm { outline: random_outline(seed), years: random_years }, rng = random.new(seed)
  var taken = Set<(Int, Year)>()
  for id in farm.fields().map(field => field.id) {
    editing.change_field(edit farm, id, field => {
      field.land = Name.of(spellings[rng.below(spellings.size)])
      field.acres = Acres.units(500 * (1 + rng.below(4)))
      for year in random_years {
        entries: List<Entry> = [:blank, :dash, :yielded(Yield.units(250 + 50 * rng.below(8)))]
        var entry = entries[min(2, rng.below(4))]
        if entry is :yielded(_) and not taken.add((piece_of(field), year)) and not may_clash {
          entry = :blank
        }

        field.enter(year, entry)
      }
    }) catch _ {
      panic("the field is there")
    }
  }

  // A loss is a multiple of $2,500, so some are just the size of the deductible.
  farm.deductible = each(0, 1250 * (1 + rng.below(16)))
  farm
}

// A field's own id if it has no Land, or else a negative number for its Land.
fn piece_of(field: Field) -> Int {
  land = field.land else return field.id
  -max(1, spellings.find(land) else panic("it's one of the spellings"))
}

data ModelYear {
  year: Year,
  insured: List<Id> = [],
  farmed: Int = 0,
  yields: Int = 0,
  unknown: Int = 0,
  has_clash: Bool = false,
}

fn model_year(farm: Farm, year: Year) -> ModelYear {
  var model = ModelYear { year }
  for piece in Set.of(farm.fields().map(field => piece_of(field))) {
    crops = farm.fields().filter(field => piece_of(field) == piece)
    grown = crops.filter(field => field.yields.has(year))
    blanks = crops.filter(field => not field.yields.has(year) and not field.dashes.has(year))
    if grown.size + blanks.size > 0 { model.farmed += 1 }
    if grown.size > 1 { model.has_clash = true }
    if grown.size == 1 {
      model.yields += 1
      model.insured.push(grown[0].id)
    } else if blanks.size == 1 {
      model.insured.push(blanks[0].id)
    } else if blanks.size > 1 {
      model.unknown += 1
    }
  }

  model
}

fn replayed(farm: Farm) -> List<ModelYear> {
  farm.years
    .map(year => model_year(farm, year))
    .filter(model => model.yields > 0 and 2 * model.yields >= model.farmed)
}

data Figures {
  year: Year,
  acres: Int = 0,
  crop: Int = 0,
  deducted: Int = 0,
  canceled: Int = 0,
  payout: Int = 0,
  premium: Int = 0,
}

// Every field has a guarantee of 40, a price of $10 and a premium of $20.
fn figures(farm: Farm, pooled: Set<Id>, model: ModelYear) -> Figures {
  var total = Figures { year: model.year }
  for unit in farm.outline.units(pooled) {
    var acres = 0, crop = 0, claims = 0, surpluses = 0, pooled_acres = List<Int>()
    for field in unit.fields.filter(field => model.insured.has(field.id)) {
      acres += field.acres.units / 10
      worth = field.acres.units / 10 * (field.yields.get(model.year) else 40).units
      crop += worth
      loss = 40 * field.acres.units - worth
      if loss <= 0 {
        surpluses -= loss
      } else if loss <= farm.deductible {
        total.deducted += loss
      } else {
        total.deducted += farm.deductible
        claims += loss - farm.deductible
      }

      if field.yields.has(model.year) { pooled_acres.push(field.acres.units / 10) }
    }

    total.acres += acres
    total.crop += crop
    total.canceled += min(claims, surpluses)
    total.payout += max(0, claims - surpluses)
    total.premium += 20 * acres
    if pooled_acres.size >= 2 {
      total.premium -= 20 * pooled_acres.sum() * unit.discount.units / 1000
    }
  }

  total
}

// These farms are small enough for a float to order their incomes exactly.
fn per_acre(year: Figures) -> F64 {
  F64(year.crop + year.payout - year.premium) / F64(year.acres)
}

fn worst_of(years: [Figures]) -> Figures? {
  years.first_where(year => years.all(other => per_acre(year) <= per_acre(other)))
}

test "a farm is refused just if a piece of land has two yields in a year" (seed: u32) {
  farm = random_farm(seed, true)
  expect farm.passes_check() == not farm.years.any(year => model_year(farm, year).has_clash)
}

test "the years, their figures and their gaps are the model's, however the farm is marked" (
  seed: u32,
) {
  farm = random_farm(seed, false)
  farm.check()
  models = replayed(farm)
  expect farm.missing_yields() == models.sum(model => model.insured.size - model.yields)
  expect farm.unknown_crops().sum(((_, years)) => years.size) == models.sum(model => model.unknown)
  for year in farm.years {
    model = model_year(farm, year)
    expect (farm.yield_count(year), farm.farmed_count(year)) == (model.yields, model.farmed)
  }

  markings = every_marking(farm.outline)
  for marks in markings.chunks(markings.size.ceil_div(4)).map(chunk => Set.of(chunk[0])) {
    expected = models.map(model => figures(farm, marks, model))
    replay = farm.replay(marks)
    expect expected == replay.seasons.map(season => Figures {
      year: season.year,
      acres: season.area / 10,
      crop: season.harvest,
      deducted: season.deducted,
      canceled: season.canceled,
      payout: season.payout,
      premium: season.premium,
    })

    expect replay.worst()?.year == worst_of(expected)?.year
  }
}

test "the best plans are the best of the model's markings" (seed: u32) {
  set_time_limit(120s)
  farm = random_farm(seed, false)
  models = replayed(farm)
  if models.is_empty() { return }
  comparison = Comparison(farm)
  plans = every_marking(farm.outline)
    .map(marks => models.map(model => figures(farm, Set.of(marks), model)))
  expect comparison.best_return.replay.net()
    == plans.map(years => years.sum(year => year.payout - year.premium)).max()

  safest = worst_of(models.map(model => figures(farm, comparison.safest.pooled, model)))
    else panic("it has years")
  expect comparison.is_safest_sure
  expect plans.all(years => years.any(year => per_acre(year) <= per_acre(safest)))
}

test "each branch saves and cancels what the model's does" (seed: u32) {
  farm = random_farm(seed, false)
  models = replayed(farm)
  for tradeoff in tradeoffs(farm.insured(), farm.deductible, farm.replayed_years()) {
    alone = models.map(model => figures(farm, Set(), model))
    pooled = models.map(model => figures(farm, Set.of([tradeoff.id]), model))
    expect tradeoff.saved == alone.sum(year => year.premium) - pooled.sum(year => year.premium)
    expect tradeoff.canceled == alone.sum(year => year.payout) - pooled.sum(year => year.payout)
  }
}
