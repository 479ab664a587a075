import ./field { read_yield }
import ./helpers { branch_of, plain_field, small_farm }

const top = "Field,Crop,Location,Acres,Guarantee,Price,Premium,2021,2020\n"

fn refusal_of(text: Str) -> Text {
  _ = read_sheet("Farm", text) catch refusal { return refusal.reason }
  "It was read."
}

test "a sheet gives its fields, with the years in order and blanks left out" {
  farm = read_sheet("Farm", "{top} Hill ,Wheat,Home,160.5,40,8.255,19.50,,31.5\n,,,,,,,,\n").farm
  expect farm.years == [2020, 2021]
  expect farm.fields() == [
    Field {
      id: 1,
      name: "Hill",
      crop: "Wheat",
      location: "Home",
      acres: 160.5,
      guarantee: 40,
      price: 8.255,
      premium: 19.5,
      yields: plain_field(1, [31.5]).yields,
    },
  ]
}

test "columns can be in any order or case, with others among them" {
  farm = read_sheet(
    "Farm",
    "2020\tnotes\tPREMIUM\tprice\tguarantee\tacres\tlocation\tcrop\t field\n30\tstony\t20\t10\t40\t100\tHome\tWheat\tField 1",
  ).farm
  expect farm.fields() == [plain_field(1, [30])]
}

test "a farm's fields read back from its sheet, even with awkward names" {
  expect read_sheet("Farm", write_sheet(small_farm())).farm.fields() == small_farm().fields()

  odd = Field { ..plain_field(1, [0]), name: `=SUM(1, "2")`, location: "12-34" }
  farm = Farm { outline: branch_of(0, "Farm", 0, [:field(odd)]), years: [2020, 2021] }
  expect read_sheet("Farm", write_sheet(farm)) == Sheet { farm, left_out: [] }
}

test "a Land is optional, and reads back from a sheet however it's spelled" {
  for land in ["North", "12-34", "=A1", "007", "-", "a,\"b\""] {
    field = Field { ..plain_field(1, [30]), land: Name.of(land) }
    outline = branch_of(0, "Farm", 0, [:field(field), :field(plain_field(2, []))])
    farm = Farm { outline, years: [2020] }
    expect read_sheet("Farm", write_sheet(farm)) == Sheet { farm, left_out: [] }
  }

  rows = "LAND,{top} 1.200 ,Hill,Oats,Home,10,40,8,19,,\n\u{a0},Flat,Oats,Home,10,40,8,19,,"
  expect read_sheet("Farm", rows.replace(",", ";")).farm.fields().map(field => field.land)
    == [some("1.200"), none]
}

test "a dash is read, and is written bare" {
  farm = read_sheet("Farm", "{top}Hill,Wheat,Home,10,40,8,19, - ,31.5\n").farm
  expect farm.fields()[0].dashes == Set.of([2021])
  expect write_sheet(farm).ends_with(",31.5,-\r\n")
  expect read_sheet("Farm", write_sheet(farm)).farm == farm
}

test "a mistake is refused with its place" {
  expect refusal_of("Field,Crop\nHill,Wheat") == "The first row has no “Location” column."
  expect refusal_of(top) == "It has headings, but no fields."
  expect refusal_of("{top}Hill,Wheat,Home,0,40,8,19,30,30")
    == "Line 2, column “acres”: must be from 0.1 to 100,000."
  expect refusal_of("{top}Hill,Wheat,Home,10,40,8,19,30,30\nFlat,Wheat,Home,10,40,8,19,-3,30")
    == "Line 3, column “2021”: must be from 0 to 100,000, with one decimal at most."
  expect refusal_of(top + "Hill,Wheat,Home,10,40,8,19,30,30\n".repeat(201))
    == "A farm can have up to 200 fields."
}

test "no text makes the reader panic" (text: Text) {
  _ = refusal_of(text)
  _ = refusal_of(top + text)
}

test "whatever its heading, a column's numbers are its year's yields, or it's said to be left out" (
  other: Text,
) {
  before = each("", " ", "+", "0", "'", "Yield ", other)
  after = each("", " ", "\u{a0}", ".0", "0", " (hail)", other)
  heading = each("{before}2019{after}", "")
  var out = csv.Writer.for_programs(',')
  out.write_row(needed_headings + [heading, "Empty"])
  out.write_row(["Hill", "Wheat", "Home", "10", "40", "8", "19", "", ""])
  out.write_row(["Flat", "Wheat", "Home", "10", "40", "8", "19", "33", " "])

  sheet = read_sheet("Farm", out.take_text())
  yields = sheet.farm.fields()[1].yields
  expect sheet.farm.years == yields.keys()
  expect yields.is_empty() or yields.get(2019) == 33
  expect yields.size + sheet.left_out.size == 1
}

test "between semicolons, a point that may mark thousands is refused in plain words" {
  why = "could be in thousands, so save the file with commas between its cells."
  expect refusal_of("{top}Hill,Lentils,Home,10,900,8,19,1.200,30".replace(",", ";"))
    == "Line 2, column “2021”: 1.200 {why}"
  expect refusal_of("{top}Hill,Lentils,Home,10,1.100,8,19,30,30".replace(",", ";"))
    == "Line 2, column “guarantee”: 1.100 {why}"
}

type Whole = Int where 0 <= it <= 2000

fn field_of(separator: Str, guarantee: Str, amount: Str) -> Field? {
  text = "{top}Hill,Wheat,Home,10,{guarantee},8,19,,{amount}".replace(",", separator)
  read_sheet("Farm", text).farm.fields().first() catch _ { none }
}

test "a cell means the same as a yield and as a guarantee, and never a thousandth of itself" (
  whole: Whole,
) {
  separator = each(",", ";", "\t")
  fraction = each("", ".", ".5", ".50", ".000", ".500", ".5000", ".25")
  cell = "{each("", "+", "0", " ")}{whole}{fraction}"
  as_yield = field_of(separator, "40", cell)?.yields.get(2020)
  expect as_yield == field_of(separator, cell, "30")?.guarantee

  if separator == ";" and cell == "{whole}{fraction}" and fraction.size == 4 and 1 <= whole <= 999 {
    expect as_yield is none
  } else if separator != ";" or fraction.size != 4 {
    expect as_yield == read_yield(cell.trim())
  }
}

test "tabs and line breaks inside a quoted heading aren't taken for separators" {
  row = "Hill,Wheat,Home,10,40,8,19,30,\n"
  sheet = read_sheet("Farm", top.replace("2020", "\"\n\t\n\ta2019\n\t\n\ta\"") + row + row)
  expect sheet.farm.years == [2021] and sheet.farm.fields().size == 2
}
