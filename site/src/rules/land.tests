import ./helpers { plain_field }

fn field_on(land: Str, id: Int) -> Field { Field { ..plain_field(id, [30]), land: Name.of(land) } }

test "a Land is the same whatever its capitals or spacing" {
  spellings = ["NW 12", " nw  12", "NW12", "Nw\u{a0}1\t2", "NW 13", "NW-12", "", ""]
  fields = List.filled_by(spellings.size, at => field_on(spellings[at], at))
  expect lands(fields).values().map(crops => crops.map(field => field.id))
    == [[0, 1, 2, 3], [4], [5]]
}

test "a field with no Land is its own piece, though its name is another's name or Land" {
  expect find_clash([field_on("", 1), field_on("", 1), field_on("Field 1", 2)]) is none
}
