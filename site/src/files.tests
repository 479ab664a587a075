import test_tabs { css, open_tab }
import ./pages {
  arrange_by_crop, berg_sheet, key_in, notices, open_farm, open_file, open_olsen, open_small_farm,
  payouts, pick, premiums, saved_farm, units_in_outline, verdict,
}
import ./rules/example { example_farm }
import ./rules/farm { Farm }
import ./rules/helpers { branch_of, small_farm }

with test_tabs

test "a saved farm opens again as it was" {
  tab = open_small_farm()
  pick(tab, "Save the farm to a file")
  pick(tab, "Open the example")
  tab.click("Replace")
  expect units_in_outline(tab) == ["Wheat", "Canola", "Barley"]

  file = tab.downloads()[0]
  expect file.name == "Small farm.json"
  open_file(tab, file.name, file.body)
  expect saved_farm(tab) == small_farm()
}

const example_before_land: Str = embed "example_before_land.json"

test "a farm that was saved before there were Lands, dashes and deductibles is as it was" {
  tab = open_small_farm()
  if each("file", "browser") == "file" {
    tab.click("Open")
    open_file(tab, "Example farm.json", example_before_land)
    tab.click("Replace")
  } else {
    tab.store(:local, "farm", example_before_land)
    tab.reload()
  }

  expect saved_farm(tab) == example_farm()
  expect verdict(tab).contains("saved $201,888 in premiums and canceled $343,604")
  expect saved_farm(tab).deductible == 0 and not tab.screen().lower_ascii().contains("deductible")
  tab.click("Compare")
  expect tab.texts(css(".winner strong")) == ["+$66,976", "$873,380"]
}

test "an exported sheet opens with its fields, and asks how to arrange them" {
  tab = open_small_farm()
  pick(tab, "Export fields and yields as CSV")
  open_file(tab, "Olsen.csv", tab.downloads()[0].body)
  tab.click("Replace")
  tab.click("Arrange fields")
  expect saved_farm(tab).name() == "Olsen" and units_in_outline(tab) == ["Wheat", "Canola"]
  expect verdict(tab).contains("saved $0 in premiums and canceled $10,000")
}

test "an exported sheet has a dash or a blank where one was entered" {
  tab = open_olsen("Yields")
  tab.click("South in 2023")
  for key in ["-", "enter", "delete", "enter"] { tab.press(key) }
  expect ["North", "South", "East"].map(name => tab.value("{name} in 2023")) == ["30", "-", ""]
  expect premiums(tab) == "$23,000" and payouts(tab) == "$35,800"
  expect tab.has_text(css(".alert"), "The replay is missing 1 yield.")

  pick(tab, "Export fields and yields as CSV")
  lines = [
    "\u{feff}Field,Crop,Location,Acres,Guarantee,Price,Premium,Land,2023,2024,2025,2026",
    "North,Wheat,Home,100.0,40.0,8.000,20.00,,30.0,39.0,45.0,25.0",
    "South,Wheat,Home,100.0,40.0,8.000,20.00,,-,42.0,34.0,40.0",
    "East,Canola,Home,100.0,30.0,15.000,30.00,,,31.0,20.0,30.0",
  ]
  expect tab.downloads()[0].body == "{lines.join("\r\n")}\r\n".bytes
}

test "a file that can't be opened says why, and changes nothing" {
  tab = open_small_farm()
  open_file(tab, "a.json", `{"outline": 3}`)
  open_file(tab, "b.csv", "Field,Acres\nHill,3")
  open_file(tab, "c.xlsx", [0x50, 0x4b, 0xff, 0xfe])
  open_file(tab, "d.csv", "x".repeat(2_000_001))
  for reason in ["that this page saved", "no “Crop” column", "isn’t UTF-8", "too large"] {
    expect tab.has_text(css(".toasts"), reason)
  }

  expect saved_farm(tab) == small_farm()
}

test "a new farm leads from its first field to its first replay" {
  tab = open_small_farm()
  pick(tab, "Start a new farm")
  tab.click("Replace")
  expect tab.is_visible("New farm has no fields yet") and tab.is_disabled("Arrange")

  tab.click("Add the first field")
  for (label, text) in [
    ("Name", "North"), ("Acres", "10"), ("Guarantee, bu/ac", "30"), ("Price, $/bu", "5"),
    ("Premium, $/ac", "7"), ("Crop", "Oats"), ("Location", "Home"),
  ] {
    tab.type(label, text)
  }

  tab.click("Save field")
  tab.click("Enter past yields")

  years = saved_farm(tab).years
  expect years.size == 10
  tab.type("North in {years[0]}", "18")
  tab.click("Replay")
  expect tab.is_visible("{years[0]}: all $600 of losses was paid")
}

test "a farm is replaced only after asking, and Undo brings it back" {
  tab = open_small_farm()
  pick(tab, "Start a new farm")
  expect tab.is_visible("Replace Small farm?")
  tab.click("Cancel")
  expect saved_farm(tab) == small_farm()

  pick(tab, "Start a new farm")
  tab.click("Replace")
  tab.click("Undo")
  expect saved_farm(tab) == small_farm()
}

test "branches and discounts are asked about, though they have no fields yet" {
  tab = open_farm(Farm { outline: branch_of(0, "Olsen", 40, [branch_of(1, "Wheat", 30, [])]) })
  pick(tab, "Open the example")
  expect tab.is_visible("Replace Olsen?")
}

test "the example is asked about once its units have been changed" {
  tab = open_tab("/")
  tab.click("Insure Wheat as one unit")
  pick(tab, "Start a new farm")
  expect tab.is_visible("Replace Example farm?")
}

test "a yes to replacing one farm doesn't replace another that a second tab has opened since" {
  tab = open_small_farm()
  pick(tab, "Open the example")
  other = Farm { ..small_farm(), outline: branch_of(0, "Olsen", 0, [small_farm().outline]) }
  tab.store(:local, "farm", other.to_json())
  tab.click("Replace")
  expect saved_farm(tab) == other
  expect tab.is_visible("Another tab has changed the farm, so it wasn’t replaced.")
}

test "the example and a new farm are replaced without asking while they're untouched" {
  tab = open_tab("/")
  pick(tab, "Start a new farm")
  expect saved_farm(tab).name() == "New farm"
  pick(tab, "Open the example")
  expect saved_farm(tab).name() == "Example farm"
}

// These figures were worked out from rotating_example.csv by a separate script.
test "the second example rotates and buys land, and is replaced without asking while it's untouched" {
  tab = open_tab("/")
  pick(tab, "Open the rotating example")
  expect verdict(tab).starts_with(
    "Over 12 harvests, pooling would have saved $122,640 in premiums and canceled $330,880"
  )
  expect tab.is_visible("Worst year’s income, 2021")
    and tab.is_visible("$319.81 an acre ($460,528)")
  expect tab.count(css("main .alert")) == 0

  pick(tab, "Open the example")
  expect saved_farm(tab).name() == "Example farm"
}

test "a sheet's column that isn't read is named" {
  tab = open_tab("/")
  sheet = "Field,Crop,Location,Acres,Guarantee,Price,Premium,2020,2021 (hail)\nHill,Oats,Home,1,40,8,19,44,3"
  open_file(tab, "Olsen.csv", sheet)
  expect saved_farm(tab).years == [2020]
  expect tab.has_text(css(".toasts"), "left out: “2021 (hail)”.")
}

test "a new branch starts switched off, though the file had a mark for its id" {
  tab = open_tab("/")
  pick(tab, "Save the farm to a file")
  var farm = Farm.from_json(tab.downloads()[0].text()) else panic("the example was saved")
  farm.pooled.add(farm.next_id())
  open_file(tab, "Edited.json", farm.to_json())
  expect units_in_outline(tab) == ["Wheat", "Canola", "Barley"]

  tab.click("Add branch")
  expect not tab.is_checked("Insure New branch as one unit")
}

test "typing that's under way as a file opens isn't saved in that farm, and the page says so" {
  tab = open_tab("/")
  tab.click("Fields")
  tab.click(css("td", text: "Home quarter"))
  is_typing = each(true, false)
  if is_typing { key_in(tab, "Olsen") }
  open_file(tab, "Berg.csv", berg_sheet)
  arrange_by_crop(tab)
  expect saved_farm(tab).fields().map(field => field.name) == ["Creek", "Hill"]
  expect tab.count(css(".field-grid input")) == 0
  expect notices(tab).contains(
    "What you were entering for Home quarter’s name wasn’t saved, since another farm was opened."
  ) == is_typing
  expect notices(tab).is_empty() == not is_typing
}
