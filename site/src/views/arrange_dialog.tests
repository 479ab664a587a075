import test_tabs { css, open_tab }
import ../pages { open_small_farm, outline_row, saved_farm, table_rows, units_in_outline }
import ../rules/helpers { small_farm }

with test_tabs

test "arranging by location makes each location a unit, at the discount that's given" {
  tab = open_small_farm()
  tab.click("Arrange")
  tab.type("Order", "By location, then by crop")
  tab.type("Discount for a whole location, %", "10")
  tab.click("Arrange fields")
  expect table_rows(tab, "unit-table")
    == ["Home | $11,000 | $0 | $0 | $11,000 | $3,600", "River | $0 | $13,000 | $0 | $0 | $3,600"]

  tab.click("Undo")
  expect units_in_outline(tab) == ["Wheat", "Canola"]
}

test "a bad discount, or Cancel, leaves the outline alone" {
  tab = open_small_farm()
  tab.click("Arrange")
  tab.type("Discount for a whole crop, %", "101")
  tab.click("Arrange fields")
  tab.click("Cancel")
  expect saved_farm(tab) == small_farm()
}

test "each level gets its own discount" {
  tab = open_tab("/")
  tab.click("Arrange")
  tab.type("Discount for a whole crop, %", "22")
  tab.type("Discount for one crop at one location, %", "7.5")
  tab.click("Arrange fields")
  expect tab.texts(css(".is-branch small"))[..3] == ["45% off", "22% off", "7.5% off"]
}

test "a branch of one field gets the discount that was asked for, and saves nothing by it" {
  tab = open_tab("/")
  tab.click(outline_row("Stone pile"))
  tab.click("Remove field")
  tab.click("Arrange")
  tab.type("Discount for a whole crop, %", "30")
  tab.type("Discount for one crop at one location, %", "10")
  tab.click("Arrange fields")
  tab.click("Compare")
  expect table_rows(tab, "branch-table")[8] == "Barley · Sand Ridge | $0 | $0 | $0 | 10% | 0%"
}
