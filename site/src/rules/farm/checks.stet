// What a farm has to be like before the page takes it, and what a change may not lose.
part of farm

// These limits keep every sum in range, and the page quick.
pub const max_fields = 200
pub const max_years = 50
pub const max_depth_below_farm = 6

// New ids count on from the largest, which only a file that was edited by hand gets near this.
const max_id = 1_000_000_000_000_000_000

// Nothing is in the outline twice, no mark is waiting for something new to take its id, no year
// is replayed twice or out of turn, and no piece of land has two yields in a year.
pub spec fn is_sound(farm: Farm) -> Bool {
  farm.outline is :branch(_)
    and repeats_nothing(farm.outline)
    and (every id in farm.pooled { times_in(farm.outline, id) > 0 })
    and fields_of(farm.outline).size <= max_fields
    and has_one_yield_a_year(fields_of(farm.outline))
    and farm.years.size <= max_years
    and every at in 1..farm.years.size { farm.years[at - 1] < farm.years[at] }
}

// Every change and every file has to pass this before the page takes it.
pub fn Farm.check(self) {
  claim if succeeds { is_sound(self) }

  places = @outline.places()
  if @outline is :field(_) {
    fail Refusal { reason: "The outline has to begin with a farm." }
  }

  ids = Set.of(places.map(place => place.id))
  if ids.size < places.size {
    fail Refusal { reason: "Something is in the outline twice." }
  }

  if @pooled.any(id => not ids.has(id)) {
    fail Refusal { reason: "Something that’s marked as a unit isn’t in the outline." }
  }

  if places.any(place => place.id > max_id) {
    fail Refusal { reason: "Something in the outline has too large an id." }
  }

  if places.count(place => not place.is_branch) > max_fields {
    fail Refusal { reason: "A farm can have up to {max_fields} fields." }
  }

  if places.any(place => place.depth > max_depth_below_farm) {
    fail Refusal { reason: "An outline can go up to {max_depth_below_farm} levels deep." }
  }

  if @years.size > max_years {
    fail Refusal { reason: "A farm can have up to {max_years} years." }
  }

  if any at in 1..@years.size { @years[at - 1] >= @years[at] } {
    fail Refusal { reason: "The years have to be in order, with none twice." }
  }

  @check_lands()
}

fn Farm.check_lands(self) {
  claim succeeds == has_one_yield_a_year(fields_of(@outline))

  clash = find_clash(@fields()) else return
  fail Refusal {
    reason: "{clash.land} can’t have two yields in {clash.year}, from {clash.first.title()} and {clash.second.title()}. A piece of land grows one crop a year.",
  }
}

// Whether every field that a farm had is still there, other than one that was to be removed.
pub spec fn loses_no_field(after: Farm, before: Farm, removed: Id?) -> Bool {
  every was in fields_of(before.outline) {
    was.id == removed or any now in fields_of(after.outline) { now.id == was.id }
  }
}

pub fn Farm.check_none_lost(self, before: Farm, removed: Id?) {
  claim succeeds == loses_no_field(self, before, removed)

  ids = Set.of(@fields().map(field => field.id))
  for field in before.fields() {
    if field.id != removed and not ids.has(field.id) {
      fail Refusal { reason: "That would have lost {field.title()}, so nothing was changed." }
    }
  }
}

pub fn Farm.passes_check(self) -> Bool {
  @check() catch _ { return false }
  true
}
