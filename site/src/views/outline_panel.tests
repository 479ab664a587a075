import test_tabs { css }
import ../pages { open_small_farm, outline_row, saved_farm, table_rows }
import ../rules/helpers { sketch, small_farm }

with test_tabs

test "a field that's dragged to another branch is settled with that unit" {
  tab = open_small_farm()
  tab.drag(outline_row("Creek"), outline_row("Wheat"))
  expect sketch(saved_farm(tab).outline) == "Small farm(Wheat(Hill Flat Creek) Canola(Slough))"
  expect table_rows(tab, "unit-table") == [
    "Wheat | $10,000 | $13,000 | $10,000 | $0 | $4,500",
    "Canola | $1,000 | $0 | $0 | $1,000 | $2,000",
  ]
}

test "the keys move a row too, but never out of the farm" {
  tab = open_small_farm()
  tab.click(outline_row("Hill"))
  tab.press("alt+shift+left")
  expect sketch(saved_farm(tab).outline) == "Small farm(Wheat(Flat) Hill Canola(Creek Slough))"
  tab.press("alt+shift+left")
  expect sketch(saved_farm(tab).outline) == "Small farm(Wheat(Flat) Canola(Creek Slough) Hill)"
}

test "Escape in the middle of a drag moves nothing" {
  tab = open_small_farm()
  tab.hover(outline_row("Creek"))
  tab.pointer_down()
  tab.hover(outline_row("Wheat"))
  tab.press("escape")
  tab.pointer_up()
  expect saved_farm(tab) == small_farm()
}

test "each row shows its acres or its discount" {
  expect open_small_farm().texts(css(".node small"))[..3] == ["50% off", "25% off", "100 ac"]
}
