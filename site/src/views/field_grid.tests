import test_tabs { css }
import ../pages { open_small_farm, outline_row, saved_farm }
import ../rules/helpers { small_farm }

with test_tabs

test "editing a field's guarantee keeps its yields, and changes its claims" {
  tab = open_small_farm()
  tab.click(outline_row("Hill"))
  tab.click("Edit fields")
  expect tab.texts(css(`.field-grid tr[aria-rowindex="2"] td`))
    == ["Hill", "Wheat", "Home", "100", "40", "$10.00", "$20.00", ""]

  tab.click(css("td", text: "Hill"))
  for _ in 0..4 { tab.press("right") }
  for key in ["5", "0", "enter"] { tab.press(key) }
  tab.click("Replay")
  expect tab.texts(css(".earth small"))[0] == "−$20k"
}

test "a block is pasted whole, or not at all" {
  tab = open_small_farm()
  tab.click("Fields")
  tab.click(css("td", text: "Creek"))
  tab.paste(css("[role=grid]"), "Bench\tOats\tRiver\t80\nDraw\tOats\tRiver\t0")
  expect saved_farm(tab) == small_farm()

  tab.paste(css("[role=grid]"), "Bench\tOats\tRiver\t80\nDraw\tOats\tRiver\t60.5")
  expect saved_farm(tab).fields().map(field => "{field.name} {field.acres}")
    == ["Hill 100.0", "Flat 100.0", "Bench 80.0", "Draw 60.5"]
}

test "a field that's given a Land keeps its dashes, and is named with its crop everywhere" {
  tab = open_small_farm()
  tab.click("Insure Wheat as one unit")
  tab.click("Yields")
  tab.type("Hill in 2022", "-")
  tab.click("Fields")
  expect tab.texts(css(".field-grid th")).last() == "Land"
  tab.click(css("td", text: "Hill"))
  for _ in 0..7 { tab.press("right") }
  for key in ["N", "W", "enter"] { tab.press(key) }
  expect saved_farm(tab).fields().map(field => field.land) == [some("NW"), none, none, none]

  tab.click("Yields")
  expect tab.texts(css(".yield-grid td:first-child")) == ["Hill (Wheat)", "Flat", "Creek", "Slough"]
  expect tab.value("Hill (Wheat) in 2022") == "-"
  tab.click("Replay")
  for place in [".plot .name", ".signpost b", ".unit-table td"] {
    expect tab.texts(css(place))[0] == "Hill (Wheat)"
  }

  expect tab.is_visible("Hill (Wheat) yielded 30 against a guarantee of 40: −$10,000 on 100 acres.")
  tab.click(outline_row("Hill (Wheat)"))
  tab.click("Remove field")
  expect tab.is_visible("Removed Hill (Wheat). Undo brings it back.")
}
