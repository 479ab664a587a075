// Which of a farm's years are replayed, and what's missing from those.
part of farm

// Whether some pieces of land have a yield in a year, and no more were farmed without one.
spec fn is_half_recorded(all_pieces: [List<Field>], year: Year) -> Bool {
  recorded = all_pieces.count(piece => any field in piece { field.yields.has(year) })
  farmed = all_pieces.count(piece => any field in piece { field.entry(year) is not :dash })
  recorded > 0 and recorded >= farmed - recorded
}

pub spec fn replayed_years_of(farm: Farm) -> [Year] {
  all_pieces = farm.pieces()
  farm.years.filter(year => is_half_recorded(all_pieces, year))
}

// How many fields have a yield in a year.
pub fn Farm.yield_count(self, year: Year) -> Int {
  @fields().count(field => field.yields.has(year))
}

// How many pieces of land were farmed in a year.
pub fn Farm.farmed_count(self, year: Year) -> Int {
  @pieces().count(piece => use_of(piece, year) is not :not_farmed)
}

// A blank can't lose, so a year that's mostly blank would add a premium and little else.
pub fn yields_needed(farmed_count: Int) -> Int { max(1, farmed_count.ceil_div(2)) }

pub fn Farm.replayed_years(self) -> List<Year> {
  claim identical(result, replayed_years_of(self))
  claim every year in result {
    any field in fields_of(@outline) { field.yields.has(year) }
  }

  all_pieces = @pieces()
  @years.filter(year => has_enough_yields(all_pieces, year))
}

fn has_enough_yields(all_pieces: [List<Field>], year: Year) -> Bool {
  claim result == is_half_recorded(all_pieces, year)

  var recorded = 0, farmed = 0
  for piece in all_pieces {
    use = use_of(piece, year)
    if use is :has_yield { recorded += 1 }
    if use is not :not_farmed { farmed += 1 }
  }

  recorded >= yields_needed(farmed)
}

// The years that have some yields, but too few to be replayed.
pub fn Farm.years_left_out(self) -> List<Year> {
  // No yield goes unused without its year being named.
  claim every year in @years {
    result.has(year)
      == (not replayed_years_of(self).has(year)
        and any field in fields_of(@outline) { field.yields.has(year) })
  }

  replayed = @replayed_years()
  @years.filter(year => not replayed.has(year) and @yield_count(year) > 0)
}

// How many yields are missing from the years that are replayed.
pub fn Farm.missing_yields(self) -> Int {
  years = @replayed_years()
  @insured().fields().sum(field => years.count(year => field.entry(year) is :blank))
}

// Each piece of land whose crop is unknown in some of the years that are replayed, with those
// years.
pub fn Farm.unknown_crops(self) -> List<(Name, List<Year>)> {
  years = @replayed_years()
  lands(@fields())
    .map((_, crops) => (name_of(crops), years.filter(year => use_of(crops, year) is :unknown_crop)))
    .filter(((_, unknown)) => not unknown.is_empty())
}
