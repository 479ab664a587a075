import ./field { Field }
import ./helpers { branch_of, plain_field, small_farm }

const top = "Field,Crop,Location,Acres,Guarantee,Price,Premium,2021,2020\n"

fn refusal_of(text: Str) -> Text {
  _ = read_sheet("Farm", text) catch refusal { return refusal.reason }
  "It was read."
}

test "a sheet gives its fields, with the years in order and blanks left out" {
  farm = read_sheet("Farm", "{top} Hill ,Wheat,Home,160.5,40,8.255,19.50,,31.5\n,,,,,,,,\n")
  expect farm.years == [2020, 2021]
  expect farm.fields() == [
    Field {
      id: 1,
      name: "Hill",
      crop: "Wheat",
      location: "Home",
      acres: 160.5,
      guarantee: 40,
      price: 8.255,
      premium: 19.5,
      yields: plain_field(1, [31.5]).yields,
    },
  ]
}

test "columns can be in any order or case, with others among them" {
  farm = read_sheet(
    "Farm",
    "2020\tnotes\tPREMIUM\tprice\tguarantee\tacres\tlocation\tcrop\t field\n30\tstony\t20\t10\t40\t100\tHome\tWheat\tField 1",
  )
  expect farm.fields() == [plain_field(1, [30])]
}

test "a farm's fields read back from its sheet, even with awkward names" {
  expect read_sheet("Farm", write_sheet(small_farm())).fields() == small_farm().fields()

  odd = Field { ..plain_field(1, [0]), name: `=SUM(1, "2")`, location: "12-34" }
  farm = Farm { outline: branch_of(0, "Farm", 0, [:field(odd)]), years: [2020, 2021] }
  expect read_sheet("Farm", write_sheet(farm)) == farm
}

test "a mistake is refused with its place" {
  expect refusal_of("Field,Crop\nHill,Wheat") == "The first row has no “Location” column."
  expect refusal_of(top) == "It has headings, but no fields."
  expect refusal_of("{top}Hill,Wheat,Home,0,40,8,19,30,30")
    == "Line 2, column “acres”: must be from 0.1 to 100,000."
  expect refusal_of("{top}Hill,Wheat,Home,10,40,8,19,30,30\nFlat,Wheat,Home,10,40,8,19,-3,30")
    == "Line 3, column “2021”: must be from 0 to 100,000, with one decimal at most."
  expect refusal_of(top + "Hill,Wheat,Home,10,40,8,19,30,30\n".repeat(201))
    == "A farm can have up to 200 fields."
}

test "no text makes the reader panic" (text: Text) {
  _ = refusal_of(text)
  _ = refusal_of(top + text)
}
