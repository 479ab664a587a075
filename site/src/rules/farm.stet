// A farm as it's saved: its outline, the branches that are marked as units, its years and its
// deductible.
import json { Json }
import ./cover { as_insured, cover_adds_up, insured_sum, one_crop_is_grown }
import ./field { Deductible, Field, Id, Name, Year }
import ./land {
  find_clash, has_one_yield_a_year, lands, lone_pieces_count_as_fields, name_of, on_land, pieces,
  use_of,
}
import ./outline {
  Branch, Node, alone_costs_most, charged_under, deductible_never_raises_payout, fields_of,
  gained_under, owed_under, repeats_nothing, times_in,
}
import ./refusals { Refusal }
import ./replay { Replay, Season, has_acres, is_as_bad, left_with, returned }
import ./unit { Unit, area_of, harvested, lost, owed, units_add_up, withheld }

// These limits keep every sum in range, and the page quick.
pub const max_fields = 200
pub const max_years = 50
pub const max_depth_below_farm = 6

// New ids count on from the largest, which only a file that was edited by hand gets near this.
const max_id = 1_000_000_000_000_000_000

// A mark under a pooled branch has no effect, but is kept for when that branch is split again.
pub data Farm {
  outline: Node,
  pooled: Set<Id> = Set(),
  years: List<Year> = [],
  deductible: Deductible = 0,
}

pub Farm is Json

pub fn Farm.empty(name: Name, years: List<Year>) -> Farm {
  Farm { outline: :branch(Branch { id: 0, name }), years }
}

pub fn Farm.name(self) -> Name { @outline.name() }
pub fn Farm.fields(self) -> List<Field> { @outline.fields() }
fn Farm.pieces(self) -> List<List<Field>> { pieces(@fields()) }
pub fn Farm.insured(self) -> Node { as_insured(@outline, @years) }
pub fn Farm.units(self) -> List<Unit> { @insured().units(@pooled) }

pub fn Farm.next_id(self) -> Id {
  // Whatever is added starts switched off.
  claim if is_sound(self) {
    every id in @pooled { id < result }
  }

  (@outline.places().map(place => place.id).max() else 0) + 1
}

// Whether some pieces of land have a yield in a year, and no more were farmed without one.
spec fn is_half_recorded(all_pieces: [List<Field>], year: Year) -> Bool {
  recorded = all_pieces.count(piece => any field in piece { field.yields.has(year) })
  farmed = all_pieces.count(piece => any field in piece { field.entry(year) is not :dash })
  recorded > 0 and recorded >= farmed - recorded
}

pub spec fn replayed_years(farm: Farm) -> [Year] {
  all_pieces = farm.pieces()
  farm.years.filter(year => is_half_recorded(all_pieces, year))
}

// How many fields have a yield in a year.
pub fn Farm.yield_count(self, year: Year) -> Int {
  @fields().count(field => field.yields.has(year))
}

// How many pieces of land were farmed in a year.
pub fn Farm.farmed_count(self, year: Year) -> Int {
  @pieces().count(piece => use_of(piece, year) is not :not_farmed)
}

// A blank can't lose, so a year that's mostly blank would add a premium and little else.
pub fn yields_needed(farmed_count: Int) -> Int { max(1, farmed_count.ceil_div(2)) }

pub fn Farm.harvest_years(self) -> List<Year> {
  claim identical(result, replayed_years(self))
  claim every year in result {
    any field in fields_of(@outline) { field.yields.has(year) }
  }

  all_pieces = @pieces()
  @years.filter(year => has_enough_yields(all_pieces, year))
}

fn has_enough_yields(all_pieces: [List<Field>], year: Year) -> Bool {
  claim result == is_half_recorded(all_pieces, year)

  var recorded = 0, farmed = 0
  for piece in all_pieces {
    use = use_of(piece, year)
    if use is :harvested { recorded += 1 }
    if use is not :not_farmed { farmed += 1 }
  }

  recorded >= yields_needed(farmed)
}

// The years that have some yields, but too few to be replayed.
pub fn Farm.years_left_out(self) -> List<Year> {
  // No yield goes unused without its year being named.
  claim every year in @years {
    result.has(year)
      == (not replayed_years(self).has(year)
        and any field in fields_of(@outline) { field.yields.has(year) })
  }

  replayed = @harvest_years()
  @years.filter(year => not replayed.has(year) and @yield_count(year) > 0)
}

// Whether a replay has the right figures for a farm that's marked this way, in each of its years.
pub spec fn is_replay_of(farm: Farm, pooled: Set<Id>, replay: Replay) -> Bool {
  (outline, years) = (farm.insured(), replayed_years(farm))
  replay.seasons.size == years.size and every at, season in replay.seasons {
    season.year == years[at]
      and season.area == area_of(fields_of(outline), season.year)
      and season.harvest == harvested(fields_of(outline), season.year)
      and season.payout == owed_under(outline, pooled, farm.deductible, season.year)
      and season.deducted == withheld(fields_of(outline), farm.deductible, season.year)
      and season.canceled == lost(fields_of(outline), season.year) - season.deducted - season.payout
      and season.premium == charged_under(outline, pooled, season.year)
  }
}

// How the farm would have done if these were its marks. The verdict and every plan come from here.
pub fn Farm.replay(self, pooled: Set<Id>) -> Replay {
  claim is_replay_of(self, pooled, result) and has_acres(result)
  claim every season in result.seasons { season.payout >= 0 and season.canceled >= 0 }
  claim returned(result) == gained_under(@insured(), pooled, @deductible, replayed_years(self))

  outline = @insured()
  units = outline.units(pooled)
  prove every year: Year {
    units.sum(unit => harvested(unit.fields, year)) == harvested(fields_of(outline), year)
      and units.sum(unit => area_of(unit.fields, year)) == area_of(fields_of(outline), year)
      and units.sum(unit => lost(unit.fields, year)) == lost(fields_of(outline), year)
      and units.sum(unit => withheld(unit.fields, @deductible, year))
        == withheld(fields_of(outline), @deductible, year)
  } by {
    units_add_up(units, @deductible, year)
  }

  years = @harvest_years()

  // A year that's replayed has a yield, and so has some acres.
  prove every year in years { area_of(fields_of(outline), year) > 0 }

  Replay(units, @deductible, years)
}

pub proof fn no_land_is_insured_twice(farm: Farm, key: Text, year: Year) {
  require is_sound(farm) and farm.years.has(year)
  claim if farm.insured() returns outline {
    on_land(fields_of(outline), key).count(field => field.is_grown(year)) <= 1
  }

  if farm.insured() returns outline {
    one_crop_is_grown(fields_of(outline), fields_of(farm.outline), key, year)
  }
}

// A field that isn't insured in a year adds nothing to that year's money or acres. This is in terms
// of the fields as they were entered.
pub proof fn only_the_insured_count(farm: Farm, pooled: Set<Id>, season: Season) {
  spec fields = fields_of(farm.outline)
  spec year = season.year
  claim if farm.replay(pooled) returns replay and replay.seasons.has(season) {
    season.area == insured_sum(fields, year, field => field.acres.units)
      and season.harvest == insured_sum(fields, year, field => field.harvest_value(year))
      and season.payout + season.canceled + season.deducted
        == insured_sum(fields, year, field => max(0, -field.margin(year)))
      and season.premium <= insured_sum(fields, year, field => field.full_premium())
  }

  if farm.replay(pooled) returns replay and replay.seasons.has(season) {
    cover_adds_up(fields_of(farm.insured()), fields, year)
    alone_costs_most(farm.insured(), pooled, year)
  }
}

// With no Land and no dashes, every field is insured in every year, the half rule counts fields,
// and years rank by their whole incomes.
pub proof fn plain_farms_are_as_before(farm: Farm, pooled: Set<Id>) {
  spec fields = fields_of(farm.outline)

  require every field in fields { field.land is none and field.dashes.is_empty() }

  claim if farm.insured() returns outline { identical(outline, farm.outline) }
  claim every field in fields {
    every year: Year { field.is_grown(year) }
  }

  claim if farm.harvest_years() returns replayed {
    every year in farm.years {
      replayed.has(year)
        == (fields.size > 0 and 2 * fields.count(field => field.yields.has(year)) >= fields.size)
    }
  }

  claim if farm.replay(pooled) returns replay {
    every season in replay.seasons {
      every other in replay.seasons {
        is_as_bad(season, other) == (left_with(season) <= left_with(other))
      }
    }
  }

  if farm.pieces() returns all_pieces {
    prove every year: Year {
      is_half_recorded(all_pieces, year)
        == (fields.size > 0 and 2 * fields.count(field => field.yields.has(year)) >= fields.size)
    } by {
      lone_pieces_count_as_fields(all_pieces, fields, year)
    }
  }

  prove every year: Year {
    area_of(fields, year) == fields.sum(field => field.acres.units)
  }
}

// Raising the deductible never raises a year's payout, and never changes its premium or its losses.
pub proof fn raising_the_deductible(farm: Farm, pooled: Set<Id>, raised: Deductible) {
  require farm.deductible <= raised
  claim if farm.replay(pooled) returns before
      and Farm { ..farm, deductible: raised }.replay(pooled) returns after {
    after.seasons.size == before.seasons.size and every at, now in after.seasons {
      was = before.seasons[at]
      now.year == was.year
        and now.payout <= was.payout
        and now.premium == was.premium
        and now.payout + now.canceled + now.deducted == was.payout + was.canceled + was.deducted
    }
  }

  if farm.insured() returns outline {
    prove every year: Year {
      owed_under(outline, pooled, raised, year)
        <= owed_under(outline, pooled, farm.deductible, year)
    } by {
      deductible_never_raises_payout(outline, pooled, farm.deductible, raised, year)
    }
  }
}

// With a deductible of 0, each unit is paid all that it fell short by, and every other dollar of
// loss is canceled.
pub proof fn no_deductible_is_as_before(farm: Farm, pooled: Set<Id>) {
  require farm.deductible == 0
  claim if farm.replay(pooled) returns replay and farm.insured().units(pooled) returns units {
    every season in replay.seasons {
      season.deducted == 0
        and season.payout
          == units.sum(unit => max(0, -unit.fields.sum(field => field.margin(season.year))))
    }
  }

  if farm.insured().units(pooled) returns units {
    prove every year: Year {
      units.sum(unit => owed(unit.fields, 0, year))
        == units.sum(unit => max(0, -unit.fields.sum(field => field.margin(year))))
    } by {
      prove every unit in units { withheld(unit.fields, 0, year) == 0 }
    }
  }
}

// How many yields are missing from the years that are replayed.
pub fn Farm.missing_yields(self) -> Int {
  years = @harvest_years()
  @insured().fields().sum(field => years.count(year => field.entry(year) is :blank))
}

// Each piece of land whose crop is unknown in some of the years that are replayed, with those
// years.
pub fn Farm.unknown_crops(self) -> List<(Name, List<Year>)> {
  years = @harvest_years()
  lands(@fields())
    .map((_, crops) => (name_of(crops), years.filter(year => use_of(crops, year) is :unknown_crop)))
    .filter(((_, unknown)) => not unknown.is_empty())
}

// Whether two farms have the same fields with the same figures, with none lost or repeated.
pub spec fn has_same_fields(after: Farm, before: Farm) -> Bool {
  is_permutation(fields_of(after.outline), fields_of(before.outline))
}

// Nothing is in the outline twice, no mark is waiting for something new to take its id, no year
// is replayed twice or out of turn, and no piece of land has two yields in a year.
pub spec fn is_sound(farm: Farm) -> Bool {
  farm.outline is :branch(_)
    and repeats_nothing(farm.outline)
    and (every id in farm.pooled { times_in(farm.outline, id) > 0 })
    and fields_of(farm.outline).size <= max_fields
    and has_one_yield_a_year(fields_of(farm.outline))
    and farm.years.size <= max_years
    and every at in 1..farm.years.size { farm.years[at - 1] < farm.years[at] }
}

// Every change and every file has to pass this before the page takes it.
pub fn Farm.check(self) {
  claim if succeeds { is_sound(self) }

  places = @outline.places()
  if @outline is :field(_) {
    fail Refusal { reason: "The outline has to begin with a farm." }
  }

  ids = Set.of(places.map(place => place.id))
  if ids.size < places.size {
    fail Refusal { reason: "Something is in the outline twice." }
  }

  if @pooled.any(id => not ids.has(id)) {
    fail Refusal { reason: "Something that’s marked as a unit isn’t in the outline." }
  }

  if places.any(place => place.id > max_id) {
    fail Refusal { reason: "Something in the outline has too large an id." }
  }

  if places.count(place => not place.is_branch) > max_fields {
    fail Refusal { reason: "A farm can have up to {max_fields} fields." }
  }

  if places.any(place => place.depth > max_depth_below_farm) {
    fail Refusal { reason: "An outline can go up to {max_depth_below_farm} levels deep." }
  }

  if @years.size > max_years {
    fail Refusal { reason: "A farm can have up to {max_years} years." }
  }

  if any at in 1..@years.size { @years[at - 1] >= @years[at] } {
    fail Refusal { reason: "The years have to be in order, with none twice." }
  }

  @check_lands()
}

fn Farm.check_lands(self) {
  claim succeeds == has_one_yield_a_year(fields_of(@outline))

  clash = find_clash(@fields()) else return
  fail Refusal {
    reason: "{clash.land} can’t have two yields in {clash.year}, from {clash.first.title()} and {clash.second.title()}. A piece of land grows one crop a year.",
  }
}

// Whether every field that a farm had is still there, other than one that was to be removed.
pub spec fn loses_no_field(after: Farm, before: Farm, removed: Id?) -> Bool {
  every was in fields_of(before.outline) {
    was.id == removed or any now in fields_of(after.outline) { now.id == was.id }
  }
}

pub fn Farm.check_none_lost(self, before: Farm, removed: Id?) {
  claim succeeds == loses_no_field(self, before, removed)

  ids = Set.of(@fields().map(field => field.id))
  for field in before.fields() {
    if field.id != removed and not ids.has(field.id) {
      fail Refusal { reason: "That would have lost {field.title()}, so nothing was changed." }
    }
  }
}

pub fn Farm.passes_check(self) -> Bool {
  @check() catch _ { return false }
  true
}

pub fn Farm.to_json(self) -> Text {
  json.encode_deep(self) catch _ { panic("check limits the depth") }
}

pub fn Farm.read_file(text: Str) -> Farm {
  claim if succeeds { is_sound(result) }

  not_a_farm = Refusal { reason: "It isn’t a farm that this page saved." }
  var farm = json.try_decode<Farm>(text) else fail not_a_farm

  // A file that was edited by hand may have marks for things that aren't there.
  farm.pooled.retain_all(Set.of(farm.outline.places().map(place => place.id)))
  if farm.passes_check() { return farm }

  // Two yields on one piece of land are worth naming, since a person can mend that.
  farm.check_lands()
  fail not_a_farm
}

pub fn Farm.from_json(text: Str) -> Farm? {
  claim if result is some(farm) { is_sound(farm) }

  Farm.read_file(text) catch _ { none }
}

pub fn Farm.set_pooled(edit self, id: Id, is_pooled: Bool) {
  if is_pooled { @pooled.add(id) } else { @pooled.swap_remove(id) }
}

// Names such as "Sand Ridge" come up under several crops, so a branch's title has the branches
// above it too, as in "Wheat · Sand Ridge". A field's title is its own.
pub fn Farm.titles(self) -> Map<Id, Text> {
  var titles = Map<Id, Text>()
  titles[@outline.id()] = @name()
  for child in @outline.children() { add_titles(edit titles, child, "") }

  titles
}

fn add_titles(edit titles: Map<Id, Text>, node: Node, prefix: Str) {
  titles[node.id()] = if node is :field(field) { field.title() } else { "{prefix}{node.name()}" }
  for child in node.children() { add_titles(edit titles, child, "{prefix}{node.name()} · ") }
}
