// Fields and their yields as a CSV file, with a row for each field and a column for each year.
import csv
import ./details { Details }
import ./farm { Farm, is_sound }
import ./field { Entry, Field, Name, Year, read_entry }
import ./outline { Branch, Node }
import ./refusals { Refusal }

const needed_headings: List<Text> = [
  "Field", "Crop", "Location", "Acres", "Guarantee", "Price", "Premium",
]

const headings: List<Text> = needed_headings + ["Land"]

// The farm's fields aren't yet in any branches. `left_out` names the columns that have something
// in them but weren't read, since one may be a year whose heading wasn't understood.
pub data Sheet { farm: Farm, left_out: List<Text> }

pub fn read_sheet(name: Name, text: Str) -> Sheet fails Refusal {
  claim if succeeds { is_sound(result.farm) }

  sheet = read_rows(name, text) catch problem {
    match problem {
      Refusal(refusal) => fail refusal
      csv.ParseError(error) => fail Refusal { reason: "That isn't a CSV file: {error}." }
      csv.RecordError(error) => fail bad_cell(error.line, error.column, "{error.message}")
    }
  }

  sheet.farm.check()
  sheet
}

fn read_rows(name: Name, text: Str) -> Sheet {
  separator = separator_of(text)
  repaired = csv.repair(text, separator)
  var reader = csv.named_reader(repaired, separator)
  written_headings = copy reader.names
  reader.rename_columns(heading => heading.trim().lower_ascii())
  if needed_headings.first_where(heading => not reader.names.has(heading.lower_ascii()))
      is some(missing) {
    fail Refusal { reason: "The first row has no “{missing}” column." }
  }

  options = csv.RecordOptions {
    allow_missing: ["land"],
    trim_cells: true,
    unescape_formulas: true,
    decimal_mark: :point,
  }

  var children = List<Node>(), is_filled = List.filled(reader.names.size, false)
  while reader.next() {
    if reader.row.all(cell => cell.is_blank()) { continue }
    if separator == ';' { check_points(reader) }
    details = reader.decode<Details>(records: options)
    children.push(:field(with_yields(details.to_field(children.size + 1), reader)))
    for at, cell in reader.row { is_filled[at] = is_filled[at] or not cell.is_blank() }
  }

  if children.is_empty() { fail Refusal { reason: "It has headings, but no fields." } }
  var left_out = List<Text>()
  for at, heading in reader.names {
    if not is_filled[at] or is_read(heading) { continue }
    left_out.push(
      if heading.is_empty() { "column {at + 1}" } else { "“{written_headings[at].trim()}”" }
    )
  }

  years: List<Year> = reader.names.filter_map(heading => year_of(heading))
  farm = Farm { outline: :branch(Branch { id: 0, name, children }), years: years.sorted() }
  Sheet { farm, left_out }
}

// It's the one that sets the Field heading apart. Failing that, a guess helps to say what's wrong.
fn separator_of(text: Str) -> csv.Separator {
  separators: List<csv.Separator> = [',', ';', '\t', '|']
  for separator in separators {
    repaired = csv.repair(text, separator)
    reader = csv.named_reader(repaired, separator) catch _ { continue }
    if reader.names.any(heading => heading.trim().lower_ascii() == "field") { return separator }
  }

  csv.guess_separator(text)
}

fn year_of(heading: Str) -> Year? { Year.of(try heading.to_int()) }

fn is_read(heading: Str) -> Bool {
  year_of(heading) is not none or headings.any(known => known.lower_ascii() == heading)
}

// Where cells are separated by semicolons, 1.200 often means 1200.
fn check_points(reader: csv.Reader) {
  for at, heading in reader.names {
    if not is_read(heading) or heading is "field" | "crop" | "location" | "land" { continue }
    cell = reader.row[at].trim()
    (whole, some(fraction)) = cell.cut('.') else continue
    if fraction.size == 3 and whole.to_int() is some(1..=999) {
      fail bad_cell(
        reader.line,
        heading,
        "{cell} could be in thousands, so save the file with commas between its cells",
      )
    }
  }
}

fn with_yields(take field: Field, reader: csv.Reader) -> Field {
  for at, heading in reader.names {
    year = year_of(heading) else continue
    entry = read_entry(reader.row[at]) else fail bad_cell(
      reader.line,
      "{year}",
      "must be from 0 to 100,000, with one decimal at most",
    )

    field.enter(year, entry)
  }

  field
}

fn bad_cell(line: Int, column: Str, message: Str) -> Refusal {
  Refusal { reason: "Line {line}, column “{column}”: {message}." }
}

pub fn write_sheet(farm: Farm) -> Text {
  var out = csv.Writer.for_people(',', [
    :words, :words, :words, :general, :general, :general, :general, :words,
  ])
  out.write_row(headings + farm.years.map(year => "{year}"))

  // Without the byte order mark, Excel would garble any accents.
  var text = "\u{feff}{out.take_text()}"
  for field in farm.fields() {
    out.write_row([
      field.name,
      field.crop,
      field.location,
      "{field.acres}",
      "{field.guarantee}",
      "{field.price}",
      "{field.premium}",
      field.land else "",
    ])

    // The writer would put a ' before each dash, which Excel shows. No yield needs escaping.
    row = out.take_text()
    text.add(row.strip_suffix("\r\n") else panic("the writer ends a row with CR LF"))
    for year in farm.years { text.add(",{cell_of(field.entry(year))}") }
    text.add("\r\n")
  }

  text
}

fn cell_of(entry: Entry) -> Text {
  match entry {
    :yielded(amount) => "{amount}"
    :dash => "-"
    :blank => ""
  }
}
