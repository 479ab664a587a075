// A farm that rotates its crops and buys land, through the whole page.
import test_tabs { BrowserTab, css, open_tab }
import ./pages {
  arrange_by_crop, enter, field_cell, open_file, open_sheet, outline_row, paste_details, payouts,
  pick, premiums, saved_farm, table_rows, verdict, worst_year,
}
import ./rules/helpers { rotating_farm, rotating_sheet, sketch }

with test_tabs

fn open_rotating() -> BrowserTab { open_sheet("Rotating.csv", rotating_sheet) }

fn enter_yield(tab: BrowserTab, cell: Str, text: Str) {
  tab.click("Yields")
  enter(tab, cell, text)
}

// Shows a year, and returns its units' rows.
fn units_in(tab: BrowserTab, year: Int) -> List<Text> {
  tab.click("Replay")
  tab.click(css(".year .label", text: "{year}"))
  table_rows(tab, "unit-table")
}

fn alerts(tab: BrowserTab) -> List<Text> { tab.texts(css("main .alert")) }

fn expect_as_opened(tab: BrowserTab) {
  expect verdict(tab).starts_with(
    "Over 4 harvests, pooling would have saved $5,500 in premiums and canceled $18,600"
  )
  expect alerts(tab).is_empty()
  expect [2026, 2025, 2024, 2023].map(year => units_in(tab, year)) == [
    ["Wheat | $7,200 | $0 | $0 | $7,200 | $4,500", "Canola | $15,000 | $0 | $0 | $15,000 | $3,000"],
    [
      "Wheat | $12,800 | $8,000 | $8,000 | $4,800 | $4,500",
      "Canola | $0 | $4,500 | $0 | $0 | $3,000",
    ],
    ["Canola | $12,000 | $9,000 | $9,000 | $3,000 | $4,500"],
    ["Wheat | $1,600 | $16,000 | $1,600 | $0 | $3,000"],
  ]
  expect tab.texts(css(".plot .name, .signpost b")) == ["North (Wheat)", "South (Wheat)", "Wheat"]
  expect tab.is_visible("Premium, $3,000 to $7,500 a year")

  tab.click("Compare")
  expect table_rows(tab, "payout-table").last() == "As marked now | $0 | $3k | $4.8k | $22k"
  branches = table_rows(tab, "branch-table")
  expect branches[1] == "Wheat | $4,000 | $9,600 | −$5,600 | 25% | 60%"
  expect branches[3] == "Canola | $1,500 | $9,000 | −$7,500 | 25% | over 100%"
}

test "each year insures just the crop that each piece of land grew" {
  tab = open_rotating()
  expect_as_opened(tab)
  tab.click(outline_row("Wheat"))
  expect tab.is_visible("It breaks even at 60% off.")
}

test "the worst year goes by the acre, so it isn't the one in which the farm was smallest" {
  tab = open_rotating()
  expect worst_year(tab) == [
    "Worst year’s income, 2026",
    "$333.75 an acre ($133,500)",
    "Fields alone: $330.00 an acre ($132,000) in 2026",
  ]
  expect saved_farm(tab).replay(saved_farm(tab).pooled).seasons[0].income() == 75_400

  tab.click("Compare")
  expect tab.texts(css(".winner :is(strong, li)"))
    == ["+$20,600", "5 fields alone", "$333.75 an acre ($133,500)", "Wheat", "2 fields alone"]
  expect tab.has_text(css(".winners"), "in 2026. No other way of marking this outline has a better")
  expect table_rows(tab, "plan-table")[0]
    == "Every field alone | 5 | $28,000 | $48,600 | +$20,600 | $330.00 an acre ($132,000) in 2026 | Use"
  expect tab.texts(css(".plan-table td:nth-child(6) .best"))
    == List.filled(3, "$333.75 an acre ($133,500)")
}

test "it's all the same from a saved farm or an exported sheet" {
  set_time_limit(120s)
  tab = open_rotating()
  pick(tab, each("Save the farm to a file", "Export fields and yields as CSV"))
  pick(tab, "Open the example")
  tab.click("Replace")
  file = tab.downloads()[0]
  open_file(tab, file.name, file.body)
  if file.name.ends_with(".csv") { arrange_by_crop(tab) }
  expect saved_farm(tab) == rotating_farm()
  expect_as_opened(tab)
}

test "a pasted block is judged as a whole, and is undone as one" {
  tab = open_rotating()
  tab.click("Yields")
  tab.paste("North (Wheat) in 2024", "45\n-\n-\n-\n22")
  expect units_in(tab, 2024)
    == ["Wheat | $0 | $4,000 | $0 | $0 | $2,000", "Canola | $12,000 | $0 | $0 | $12,000 | $3,000"]

  tab.click("Undo")
  expect saved_farm(tab) == rotating_farm()
}

test "two blanks leave a crop unknown and uninsured, and one blank is a missing yield" {
  tab = open_rotating()
  canola = "Canola | $15,000 | $0 | $0 | $15,000 | $3,000"
  enter_yield(tab, "South (Wheat) in 2026", "")
  expect alerts(tab) == [
    "The crop is unknown for South in 2026. Land with several blanks and no yield isn’t insured that year. Enter its yield, or a dash for each crop that wasn’t grown.",
  ]
  expect units_in(tab, 2026) == ["Wheat | $3,200 | $0 | $0 | $3,200 | $4,000", canola]
  expect worst_year(tab)[..2] == ["Worst year’s income, 2026", "$340.00 an acre ($102,000)"]

  enter_yield(tab, "South (Canola) in 2026", "-")
  expect alerts(tab).map(text => text.cut('.').0) == ["The replay is missing 1 yield"]
  expect units_in(tab, 2026) == ["Wheat | $3,200 | $0 | $0 | $3,200 | $6,000", canola]
  expect worst_year(tab)[..2] == ["Worst year’s income, 2026", "$330.00 an acre ($132,000)"]
}

test "in Yields, a blank under another crop, an unknown crop and a missing yield all look different" {
  tab = open_rotating()
  enter_yield(tab, "South (Wheat) in 2026", "")
  enter_yield(tab, "East in 2026", "")
  looks = ["North (Wheat)", "South (Wheat)", "East", "North (Canola)", "South (Canola)"].map(
    name => {
      cell = `[aria-label="` + name + ` in 2026"]`
      (tab.count(css("{cell}.other-crop")), tab.attribute(css(cell), "placeholder"))
    }
  )

  expect looks == [(1, none), (0, some("?")), (0, none), (0, none), (0, some("?"))]
  expect tab.count(css(".other-crop")) == 7
}

test "a year needs yields for half of the pieces of land that were farmed" {
  tab = open_rotating()
  tab.click("Yields")
  tab.click("Add year")
  enter_yield(tab, "North (Wheat) in 2027", "50")
  expect verdict(tab).starts_with("Over 4 harvests")
  expect alerts(tab) == [
    "Left out of the replay: 2027 (only 1 yield on 3 pieces of land). A year is replayed only if it has yields for at least half of the pieces of land that were farmed.",
  ]

  enter_yield(tab, "East in 2027", "-")
  expect verdict(tab).starts_with("Over 5 harvests")
  expect alerts(tab).map(text => text.cut('.').0) == ["The crop is unknown for South in 2027"]
  expect units_in(tab, 2027) == ["Wheat | $0 | $8,000 | $0 | $0 | $2,000"]
  expect worst_year(tab)[0] == "Worst year’s income, 2026"
  expect saved_farm(tab).replay(Set()).seasons.last()?.income() == 38_000
}

const two_in_2024 = "North can’t have two yields in 2024, from North (Wheat) and North (Canola)."

test "a second yield on a piece of land is refused, whether it's typed or pasted" {
  tab = open_rotating()
  if each(true, false) {
    enter_yield(tab, "North (Wheat) in 2024", "45")
  } else {
    tab.click("Yields")
    tab.paste("North (Wheat) in 2023", "39\t45")
  }

  expect tab.has_text(css(".toasts"), two_in_2024)
  expect tab.value("North (Wheat) in 2024") == "" and saved_farm(tab) == rotating_farm()
}

test "a Land that would bring two yields together is refused" {
  tab = open_rotating()
  tab.click("Fields")
  paste_details(tab, "East", "Land", " north")
  expect tab.has_text(
    css(".toasts"),
    "North can’t have two yields in 2025, from North (Wheat) and East (Wheat).",
  )
  expect saved_farm(tab) == rotating_farm()
  expect tab.texts(css(".field-grid td:last-child")) == ["North", "South", "", "North", "South"]
}

test "a field whose Land is cleared is its own piece again, so its blanks are missing yields" {
  tab = open_rotating()
  tab.click("Fields")
  tab.click(field_cell(tab, "North", "Land"))
  tab.press("delete")
  expect saved_farm(tab).fields()[0].land is none
  expect alerts(tab).map(text => text.cut('.').0) == ["The replay is missing 4 yields"]
}

test "a space between words tells two locations apart, but not two Lands" {
  tab = open_sheet(
    "Spaces.csv",
    """
      Field,Crop,Location,Acres,Guarantee,Price,Premium,Land,2025,2026
      A,Wheat,Sand Ridge,100,40,8,20,NW 12,30,
      B,Wheat,sand ridge,100,40,8,20,,44,42
      C,Wheat,SandRidge,100,40,8,20,nw12,,35
      """,
  )
  expect sketch(saved_farm(tab).outline) == "Spaces(Wheat(Sand Ridge(A B) SandRidge(C)))"
  expect alerts(tab).is_empty() and premiums(tab) == "$6,000" and payouts(tab) == "$7,200"
  expect verdict(tab).contains("canceled $4,800 in claims")
}

test "a sheet or a saved farm with two yields on a piece of land isn't opened" {
  tab = open_rotating()
  (name, text) = each(
    ("Two.csv", rotating_sheet.replace("38,,50", "38,45,50")),
    ("Two.json", rotating_farm().to_json().replace("[2023,38.0]", "[2023,38.0],[2024,45.0]")),
  )
  open_file(tab, name, text)
  expect tab.has_text(css(".toasts"), "{name} wasn’t opened. {two_in_2024}")
  expect saved_farm(tab) == rotating_farm()
}

test "a long name keeps to its row and still shows its crop, and Land is in view in Fields" {
  tab = open_tab("/")
  tab.resize(1366, 768)
  open_file(
    tab,
    "Long.csv",
    rotating_sheet.replace("South", "Southwest of 16-34-5 by the church").replace("North", "N"),
  )
  arrange_by_crop(tab)
  tab.click("Insure Wheat as one unit")
  for (part, table) in [("Replay", ".unit-table"), ("Yields", ".yield-grid")] {
    tab.click(part)
    expect tab.count(css("{table} .crop")) > 0
    expect not tab.overflows_horizontally(css(".crop, .node .name, {table} td:first-child"))
  }

  row_height = tab.bounding_boxes(css(".tree-row"))[0].height
  expect tab.bounding_boxes(css(".node")).all(box => box.height <= row_height)

  tab.click("Fields")
  (land, panel) = (
    tab.bounding_box(css(".field-grid th:last-child")),
    tab.bounding_box(css(".panel:has(.field-grid) .note")),
  )
  expect land.x + land.width <= panel.x + panel.width + 0.5
}
