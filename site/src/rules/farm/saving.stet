// A farm as JSON, which is how both the browser and a file keep it.
part of farm

pub fn Farm.to_json(self) -> Text {
  json.encode_deep(self) catch _ { panic("check limits the depth") }
}

pub fn Farm.read_file(text: Str) -> Farm {
  claim if succeeds { is_sound(result) }

  not_a_farm = Refusal { reason: "It isn’t a farm that this page saved." }
  var farm = json.try_decode<Farm>(text) else fail not_a_farm

  // A file that was edited by hand may have marks for things that aren't there.
  farm.pooled.retain_all(Set.of(farm.outline.places().map(place => place.id)))
  if farm.passes_check() { return farm }

  // Two yields on one piece of land are worth naming, since a person can mend that.
  farm.check_lands()
  fail not_a_farm
}

pub fn Farm.from_json(text: Str) -> Farm? {
  claim if result is some(farm) { is_sound(farm) }

  Farm.read_file(text) catch _ { none }
}
