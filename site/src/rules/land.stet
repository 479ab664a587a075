// Pieces of land, and the fields that take turns on them.
import unicode
import ./field { Field, Name, Year }

// Two Lands are the same if they differ only in capitals or spaces, so "NW 12" is "nw12". A field
// with none has no key, and is a piece of land by itself.
pub fn land_key(field: Field) -> Text? {
  claim (result is none) == (field.land is none)

  spelling(try field.land)
}

fn spelling(land: Str) -> Text {
  var key = ""
  for letter in unicode.name_key(land).chars {
    if not letter.is_space() { key.push_char(letter) }
  }

  key
}

pub spec fn on_land(fields: [Field], key: Text) -> [Field] {
  fields.filter(field => land_key(field) == some(key))
}

// The fields on each piece of land that has a Land, by its key.
pub fn lands(fields: [Field]) -> Map<Text, List<Field>> {
  claim every key: Text { result.has(key) == not on_land(fields, key).is_empty() }
  claim every key, crops in result { identical(crops, on_land(fields, key)) }

  var found = Map<Text, List<Field>>()
  for field in fields {
    if land_key(field) is some(key) { found.get_or_insert(key, []).push(field) }
  }

  found
}

// A piece of land is named as its first field spells it.
pub fn name_of(crops: [Field]) -> Name {
  crops[0].land else panic("`lands` has only those with one")
}

pub spec fn has_one_yield_a_year(fields: [Field]) -> Bool {
  every key: Text {
    every year: Year {
      on_land(fields, key).count(field => field.yields.has(year)) <= 1
    }
  }
}

// Two fields that both have a yield on one piece of land in one year.
pub data Clash { land: Name, year: Year, first: Field, second: Field }

pub fn find_clash(fields: [Field]) -> Clash? {
  claim (result is none) == has_one_yield_a_year(fields)

  for _, crops in lands(fields) {
    if clash_on(crops) is some(clash) { return clash }
  }

  none
}

fn clash_on(crops: [Field]) -> Clash? {
  claim (result is none) == every year: Year { crops.count(field => field.yields.has(year)) <= 1 }

  for at, field in crops {
    invariant every year: Year { crops[..at].count(done => done.yields.has(year)) <= 1 }

    for year, _ in field.yields {
      first = crops[..at].first_where(other => other.yields.has(year)) else continue
      return Clash { land: name_of(crops), year, first, second: field }
    }
  }

  none
}

// What's known of a piece of land in a year, from the fields on it.
pub type Use = has_yield | one_blank | unknown_crop | not_farmed

pub fn use_of(crops: [Field], year: Year) -> Use {
  claim (result is :has_yield) == any field in crops { field.yields.has(year) }
  claim (result is :not_farmed) == every field in crops { field.entry(year) is :dash }
  claim (result is :one_blank)
    == (result is not :has_yield and crops.count(field => field.entry(year) is :blank) == 1)

  if crops.any(field => field.yields.has(year)) { return :has_yield }
  match crops.count(field => field.entry(year) is :blank) {
    0 => :not_farmed
    1 => :one_blank
    else => :unknown_crop
  }
}

// The years when the land that a new field joins wasn't farmed. New land has none.
pub fn unfarmed_years(fields: [Field], added: Field, years: [Year]) -> Set<Year> {
  claim every year in years {
    result.has(year)
      == (added.land is not none
        and (any field in fields { land_key(field) == land_key(added) })
        and every field in fields {
          land_key(field) != land_key(added) or field.entry(year) is :dash
        })
  }

  key = land_key(added) else return Set()
  crops = fields.filter(field => land_key(field) == some(key))
  if crops.is_empty() { return Set() }
  Set.of(years.filter(year => use_of(crops, year) is :not_farmed))
}

// Whether each field is a piece of land by itself.
spec fn are_lone(all_pieces: [List<Field>], fields: [Field]) -> Bool {
  all_pieces.size == fields.size
    and every at, field in fields { identical(all_pieces[at], [field]) }
}

// Every piece of land: each field that has no Land, and then those that share one.
pub fn pieces(fields: [Field]) -> List<List<Field>> {
  spec own = fields.filter(field => field.land is none)
  claim result.size == own.size + lands(fields).size
  claim every at, field in own { identical(result[at], [field]) }
  claim identical(result[own.size..], lands(fields).values())
  claim if every field in fields { field.land is none } { are_lone(result, fields) }
  claim every piece in result {
    every field in piece { fields.has(field) }
  }

  var found = List<List<Field>>()
  for field in fields {
    if field.land is none { found.push([field]) }
  }

  found + lands(fields).values()
}

pub proof fn lone_pieces_count_as_fields(all_pieces: [List<Field>], fields: [Field], year: Year) {
  require are_lone(all_pieces, fields) and every field in fields { field.dashes.is_empty() }
  claim all_pieces.count(piece => any field in piece { field.yields.has(year) })
    == fields.count(field => field.yields.has(year))
  claim all_pieces.count(piece => any field in piece { field.entry(year) is not :dash })
    == fields.size

  if fields.size > 0 {
    lone_pieces_count_as_fields(all_pieces[..fields.size - 1], fields[..fields.size - 1], year)
  }
}

// Of a farm's fields, the one that's insured on a piece of land is the one with a yield, or failing
// that its only blank.
pub spec fn is_insured(fields: [Field], field: Field, year: Year) -> Bool {
  piece = if land_key(field) is some(key) { on_land(fields, key) } else { [field] }
  if any other in piece { other.yields.has(year) } { return field.yields.has(year) }
  field.entry(year) is :blank and piece.count(other => other.entry(year) is :blank) == 1
}
