// Pieces of land, and the fields that take turns on them.
import unicode
import ./field { Field, Name, Year }

// Two Lands are the same if they differ only in capitals or spaces. A field with none has no key,
// and is a piece of land by itself.
pub fn key_of(field: Field) -> Text? {
  claim (result is none) == (field.land is none)

  spelling(try field.land)
}

fn spelling(land: Str) -> Text {
  var key = ""
  for letter in unicode.name_key(land).chars {
    if not letter.is_space() { key.push_char(letter) }
  }

  key
}

pub spec fn on_land(fields: [Field], key: Text) -> [Field] {
  fields.filter(field => key_of(field) == some(key))
}

// The fields on each piece of land that has a Land, by its key.
pub fn lands(fields: [Field]) -> Map<Text, List<Field>> {
  claim every key: Text { result.has(key) == not on_land(fields, key).is_empty() }
  claim every key, crops in result { identical(crops, on_land(fields, key)) }

  var found = Map<Text, List<Field>>()
  for field in fields {
    if key_of(field) is some(key) { found.get_or_insert(key, []).push(field) }
  }

  found
}

// A piece of land is named as its first field spells it.
pub fn name_of(crops: [Field]) -> Name {
  crops[0].land else panic("`lands` has only those with one")
}

pub spec fn has_one_yield_a_year(fields: [Field]) -> Bool {
  every key: Text {
    every year: Year {
      on_land(fields, key).count(field => field.yields.has(year)) <= 1
    }
  }
}

// Two fields that both have a yield on one piece of land in one year.
pub data Clash { land: Name, year: Year, first: Field, second: Field }

pub fn find_clash(fields: [Field]) -> Clash? {
  claim (result is none) == has_one_yield_a_year(fields)

  for _, crops in lands(fields) {
    for year in crops.flat_map(field => field.yields.keys()) {
      if crops.count(field => field.yields.has(year)) < 2 { continue }
      both = crops.filter(field => field.yields.has(year))
      return Clash { land: name_of(crops), year, first: both[0], second: both[1] }
    }
  }

  none
}
