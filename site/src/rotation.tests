// A farm that rotates its crops and buys land, through the whole page.
import test_tabs { BrowserTab, css, open_tab }
import ./pages { open_file, saved_farm }
import ./rules/helpers { rotating_farm, rotating_sheet }

with test_tabs

fn arrange_by_crop(tab: BrowserTab) {
  tab.type("Discount for a whole crop, %", "25")
  tab.click("Arrange fields")
}

fn open_rotating() -> BrowserTab {
  tab = open_tab("/")
  open_file(tab, "Rotating.csv", rotating_sheet)
  arrange_by_crop(tab)
  tab
}

fn enter(tab: BrowserTab, cell: Str, text: Str) {
  tab.click("Yields")
  tab.type(cell, text)
  tab.press("enter")
}

const two_in_2024 = "North can’t have two yields in 2024, from North (Wheat) and North (Canola)."

test "a second yield on a piece of land is refused, whether it's typed or pasted" {
  tab = open_rotating()
  if each(true, false) {
    enter(tab, "North (Wheat) in 2024", "45")
  } else {
    tab.click("Yields")
    tab.paste("North (Wheat) in 2023", "39\t45")
  }

  expect tab.has_text(css(".toasts"), two_in_2024)
  expect tab.value("North (Wheat) in 2024") == "" and saved_farm(tab) == rotating_farm()
}

test "a Land that would bring two yields together is refused" {
  tab = open_rotating()
  tab.click("Fields")
  tab.click(css("td", text: "East"))
  for _ in 0..7 { tab.press("right") }
  tab.paste(css("[role=grid]"), " north")
  expect tab.has_text(
    css(".toasts"),
    "North can’t have two yields in 2025, from North (Wheat) and East (Wheat).",
  )
  expect saved_farm(tab) == rotating_farm()
  expect tab.texts(css(".field-grid td:last-child")) == ["North", "South", "", "North", "South"]
}

test "a sheet or a saved farm with two yields on a piece of land isn't opened" {
  tab = open_rotating()
  (name, text) = each(
    ("Two.csv", rotating_sheet.replace("38,,50", "38,45,50")),
    ("Two.json", rotating_farm().to_json().replace("[2023,38.0]", "[2023,38.0],[2024,45.0]")),
  )
  open_file(tab, name, text)
  expect tab.has_text(css(".toasts"), "{name} wasn’t opened. {two_in_2024}")
  expect saved_farm(tab) == rotating_farm()
}
