import test_tabs { BrowserTab, css, open_tab }
import ../pages {
  arrange_by_crop, berg_sheet, enter, open_farm, open_file, open_olsen, open_sheet, open_small_farm,
  outline_row, paste_details, pick, premiums, save_crop, saved_farm, table_rows, verdict,
  worst_income, worst_year,
}
import ../rules/example { rotating_example_farm }
import ../rules/helpers { rotating_farm, sketch, small_farm }

with test_tabs

test "a new field starts with its neighbor's details, and needs a name and acres" {
  tab = open_small_farm()
  tab.click(outline_row("Canola"))
  tab.click("Add field")
  expect tab.value("Crop") == "Canola" and tab.value("Price, $/bu") == "10"
  tab.type("Acres", "0")
  tab.click("Save field")
  expect saved_farm(tab) == small_farm()

  tab.type("Name", " Bench ")
  tab.type("Acres", "50")
  tab.click("Save field")
  expect sketch(saved_farm(tab).outline)
    == "Small farm(Wheat(Hill Flat) Canola(Creek Slough Bench))"
  expect premiums(tab) == "$21,600"
}

test "a new field can have a Land, and doesn't take its neighbor's" {
  tab = open_small_farm()
  for (name, land) in [("Bench", " NW 12 "), ("Draw", " ")] {
    tab.click("Add field")
    expect tab.value("Land") == ""
    tab.type("Name", name)
    tab.type("Land", land)
    tab.click("Save field")
  }

  expect saved_farm(tab).fields()[4..].map(field => field.land) == [some("NW 12"), none]
}

fn suggestions(tab: BrowserTab) -> List<Text> {
  ["Name", "Crop", "Location", "Acres", "Price, $/bu", "Land"].map(label => tab.value(label))
}

fn dollar_figures(tab: BrowserTab) -> List<Text> {
  tab.texts(css("main :is(h2, dd, td, strong)")).filter(text => text.has('$'))
}

test "a crop that's added to the example changes no dollar figure until it has a yield" {
  set_time_limit(120s)
  tab = open_tab("/")
  tab.click("Compare")
  before = dollar_figures(tab)
  tab.click(outline_row("Home quarter"))
  tab.click("Add a crop")
  expect suggestions(tab) == ["Home quarter", "", "Sand Ridge", "320", "", "Home quarter"]
  expect tab.is_focused("Crop")
  save_crop(tab, "Canola", "30", "14.50", "29")

  farm = saved_farm(tab)
  expect farm.fields().filter_map(field => field.land) == ["Home quarter", "Home quarter"]
  expect sketch(farm.outline).contains("Canola(Sand Ridge(Gravel pit Home quarter School section)")
  expect dollar_figures(tab) == before and tab.count(css("main .alert")) == 0

  tab.click("Yields")
  tab.type("Home quarter (Wheat) in 2026", "")
  tab.type("Home quarter (Canola) in 2026", "40")
  tab.click("Replay")
  expect verdict(tab).contains("saved $202,848 in premiums and canceled $306,644")
  tab.click(css(".year .label", text: "2026"))
  units = table_rows(tab, "unit-table")
  expect units[0].starts_with("Wheat") and units[0].ends_with("| $65,340 | $9,576")
  expect units[1].starts_with("Canola") and units[1].ends_with("| $0 | $24,360")
}

test "both fields get the Land that's saved, in one step" {
  tab = open_small_farm()
  tab.click(outline_row("Hill"))
  tab.click("Add a crop")
  tab.type("Land", "NW 12")
  save_crop(tab, "Oats", "30", "14.50", "29")
  expect saved_farm(tab).fields().map(field => field.land)
    == [some("NW 12"), none, none, none, some("NW 12")]
  expect tab.texts(css("[aria-selected=true] .name")) == ["Hill (Oats)"]
  tab.click("Undo")
  expect saved_farm(tab) == small_farm()
}

test "a field's own Land is suggested, and Cancel changes nothing" {
  tab = open_farm(rotating_farm())
  tab.click("Fields")
  paste_details(tab, "East", "Land", "SE 4")
  before = saved_farm(tab)
  tab.click(outline_row("East (Wheat)"))
  tab.click("Add a crop")
  expect suggestions(tab) == ["East", "", "Home", "200", "", "SE 4"]
  tab.click("Cancel")
  expect saved_farm(tab) == before
}

test "the keys for Undo don't reach the farm behind the form" {
  tab = open_olsen("Replay")
  olsen = saved_farm(tab)
  tab.click(outline_row("North"))
  tab.click("Add a crop")
  for _ in 0..2 { tab.press_in("Cancel", "ctrl+z") }
  tab.click("Cancel")
  expect saved_farm(tab) == olsen and premiums(tab) == "$24,000"
}

test "a crop that was begun for one client isn't added to the farm that another tab opens" {
  tab = open_olsen("Replay")
  tab.click(outline_row("North"))
  tab.click("Add a crop")

  other = open_tab("/")
  other.click("Open")
  open_file(other, "Berg.csv", berg_sheet)
  other.click("Replace")
  arrange_by_crop(other)
  berg = saved_farm(other)

  if tab.is_visible("Save field") { save_crop(tab, "Oats", "90", "4", "12") }
  expect saved_farm(tab) == berg
}

// A field's cells in Yields.
fn shown_yields(tab: BrowserTab, title: Str) -> List<Text> {
  tab.click("Yields")
  saved_farm(tab).years.map(year => tab.value("{title} in {year}"))
}

test "a crop that's added to land that was bought later isn't insured before then" {
  set_time_limit(120s)
  tab = open_tab("/")
  pick(tab, "Open the rotating example")
  tab.click(outline_row("Railway (Wheat)"))
  if each("Add a crop", "Add field") == "Add a crop" {
    tab.click("Add a crop")
  } else {
    tab.click("Add field")
    tab.type("Name", "Railway")
    tab.type("Land", "railway")
  }

  save_crop(tab, "Flax", "30", "14.50", "29")
  expect premiums(tab) == "$286,160" and tab.count(css("main .alert")) == 0
  expect worst_income(tab).starts_with("$319.81 an acre")
  expect shown_yields(tab, "Railway (Flax)") == List<Text>.filled(8, "-") + List<Text>.filled(4, "")
  tab.click("Undo")
  expect saved_farm(tab) == rotating_example_farm()
}

test "a crop that's added to a field with no Land starts with its dashes, which can be changed" {
  tab = open_sheet(
    "Rotating.csv",
    """
      Field,Crop,Location,Acres,Guarantee,Price,Premium,Land,2023,2024,2025,2026
      North,Wheat,Home,100,40,8,20,North,38,,50,
      North,Canola,Home,100,30,15,30,North,,36,,20
      East,Wheat,Home,200,40,8,20,,-,-,32,38
      """,
  )
  tab.click(outline_row("East"))
  tab.click("Add a crop")
  save_crop(tab, "Canola", "30", "15", "30")
  expect shown_yields(tab, "East (Canola)") == ["-", "-", "", ""] and premiums(tab) == "$16,500"
  expect worst_year(tab)[0] == "Worst year’s income, 2023"
  expect worst_income(tab).starts_with("$300.00 an acre")

  tab.type("East (Canola) in 2023", "")
  enter(tab, "East (Canola) in 2024", "31")
  tab.reload()
  expect shown_yields(tab, "East (Canola)") == ["", "31", "", ""]
}

test "by either form and with any Land, a new field has dashes just where that land wasn't farmed" {
  set_time_limit(240s)
  tab = open_sheet(
    "Bought.csv",
    """
      Field,Crop,Location,Acres,Guarantee,Price,Premium,Land,2023,2024,2025,2026
      North,Wheat,Home,100,40,8,20,NW 12,-,-,-,30
      North,Canola,Home,100,30,15,30,NW 12,-,,-,-
      East,Wheat,Home,200,40,8,20,,-,35,32,-
      """,
  )
  (selected, button, land, expected) = each(
    ("North (Wheat)", "Add a crop", "NW 12", "-,,-,"),
    ("North (Wheat)", "Add a crop", "SE 4", ",,,"),
    ("East", "Add a crop", "East", "-,,,-"),
    ("East", "Add a crop", "nw12", "-,,,"),
    ("East", "Add a crop", "", ",,,"),
    ("East", "Add field", "nw12", "-,,-,"),
    ("East", "Add field", "East", ",,,"),
    ("East", "Add field", "", ",,,"),
  )
  tab.click(outline_row(selected))
  tab.click(button)
  tab.type("Name", "New")
  tab.type("Land", land)
  save_crop(tab, "Flax", "30", "14.50", "29")
  expect shown_yields(tab, if land.is_empty() { "New" } else { "New (Flax)" }).join(",") == expected
}
