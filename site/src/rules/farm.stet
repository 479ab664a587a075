// A farm as it's saved: its outline, the branches that are marked as units, its years and its
// deductible. The files in farm/ have what's worked out from it, checked and proved.
import json { Json }
import ./cover { as_insured, cover_adds_up, insured_sum, one_crop_is_grown }
import ./field { Deductible, Field, Id, Name, Year }
import ./land {
  find_clash, has_one_yield_a_year, lands, lone_pieces_count_as_fields, name_of, on_land, pieces,
  use_of,
}
import ./outline {
  Branch, Node, alone_costs_most, charged_under, deductible_never_raises_payout, fields_of,
  gained_under, owed_under, repeats_nothing, times_in,
}
import ./refusals { Refusal }
import ./replay { Replay, Season, has_acres, is_as_bad, left_with, returned }
import ./unit { area_of, crop_value, lost, owed, units_add_up, withheld }

part farm/years, farm/replaying, farm/theorems, farm/checks, farm/saving, farm/titles

// A mark under a pooled branch has no effect, but is kept for when that branch is split again.
pub data Farm {
  outline: Node,
  pooled: Set<Id> = Set(),
  years: List<Year> = [],
  deductible: Deductible = 0,
}

pub Farm is Json

pub fn Farm.empty(name: Name, years: List<Year>) -> Farm {
  Farm { outline: :branch(Branch { id: 0, name }), years }
}

pub fn Farm.name(self) -> Name { @outline.name() }
pub fn Farm.fields(self) -> List<Field> { @outline.fields() }
fn Farm.pieces(self) -> List<List<Field>> { pieces(@fields()) }
pub fn Farm.insured(self) -> Node { as_insured(@outline, @years) }

pub fn Farm.next_id(self) -> Id {
  // Whatever is added starts switched off.
  claim if is_sound(self) {
    every id in @pooled { id < result }
  }

  (@outline.places().map(place => place.id).max() else 0) + 1
}

pub fn Farm.set_pooled(edit self, id: Id, is_pooled: Bool) {
  if is_pooled { @pooled.add(id) } else { @pooled.swap_remove(id) }
}

// Whether two farms have the same fields with the same figures, with none lost or repeated.
pub spec fn has_same_fields(after: Farm, before: Farm) -> Bool {
  is_permutation(fields_of(after.outline), fields_of(before.outline))
}
