// Pieces of land, and the fields that take turns on them.
import unicode
import ./field { Field, Name, Year }

// Two Lands are the same if they differ only in capitals or spaces. A field with none has no key,
// and is a piece of land by itself.
pub fn key_of(field: Field) -> Text? {
  claim (result is none) == (field.land is none)

  spelling(try field.land)
}

fn spelling(land: Str) -> Text {
  var key = ""
  for letter in unicode.name_key(land).chars {
    if not letter.is_space() { key.push_char(letter) }
  }

  key
}

pub spec fn on_land(fields: [Field], key: Text) -> [Field] {
  fields.filter(field => key_of(field) == some(key))
}

// The fields on each piece of land that has a Land, by its key.
pub fn lands(fields: [Field]) -> Map<Text, List<Field>> {
  claim every key: Text { result.has(key) == not on_land(fields, key).is_empty() }
  claim every key, crops in result { identical(crops, on_land(fields, key)) }

  var found = Map<Text, List<Field>>()
  for field in fields {
    if key_of(field) is some(key) { found.get_or_insert(key, []).push(field) }
  }

  found
}

// A piece of land is named as its first field spells it.
pub fn name_of(crops: [Field]) -> Name {
  crops[0].land else panic("`lands` has only those with one")
}

pub spec fn has_one_yield_a_year(fields: [Field]) -> Bool {
  every key: Text {
    every year: Year {
      on_land(fields, key).count(field => field.yields.has(year)) <= 1
    }
  }
}

// Two fields that both have a yield on one piece of land in one year.
pub data Clash { land: Name, year: Year, first: Field, second: Field }

pub fn find_clash(fields: [Field]) -> Clash? {
  claim (result is none) == has_one_yield_a_year(fields)

  for _, crops in lands(fields) {
    for year in crops.flat_map(field => field.yields.keys()) {
      if crops.count(field => field.yields.has(year)) < 2 { continue }
      both = crops.filter(field => field.yields.has(year))
      return Clash { land: name_of(crops), year, first: both[0], second: both[1] }
    }
  }

  none
}

// What's known of a piece of land in a year, from the fields on it.
pub type Use = harvested | one_blank | unknown_crop | not_farmed

pub fn use_of(crops: [Field], year: Year) -> Use {
  if crops.any(field => field.yields.has(year)) { return :harvested }
  match crops.count(field => field.entry(year) is :blank) {
    0 => :not_farmed
    1 => :one_blank
    else => :unknown_crop
  }
}

// Every piece of land: each field that has no Land, and then those that share one.
pub fn pieces(fields: [Field]) -> List<List<Field>> {
  var found = List<List<Field>>()
  for field in fields {
    if field.land is none { found.push([field]) }
  }

  found + lands(fields).values()
}

// Of a farm's fields, the one that's insured on a piece of land is the one with a yield, or failing
// that its only blank.
pub spec fn is_insured(fields: [Field], field: Field, year: Year) -> Bool {
  piece = if key_of(field) is some(key) { on_land(fields, key) } else { [field] }
  if any other in piece { other.yields.has(year) } { return field.yields.has(year) }
  field.entry(year) is :blank and piece.count(other => other.entry(year) is :blank) == 1
}
