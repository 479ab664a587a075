import test_tabs { css }
import ../pages { open_small_farm, outline_row, saved_farm, table_rows }
import ../rules/helpers { small_farm }

with test_tabs

test "editing a field's guarantee keeps its yields, and changes its claims" {
  tab = open_small_farm()
  tab.click(outline_row("Hill"))
  tab.click("Edit fields")
  expect table_rows(tab, "field-grid")[0] == "Hill | Wheat | Home | 100 | 40 | $10.00 | $20.00"

  tab.click(css("td", text: "Hill"))
  for _ in 0..4 { tab.press("right") }
  for key in ["5", "0", "enter"] { tab.press(key) }
  tab.click("Replay")
  expect tab.texts(css(".earth small"))[0] == "−$20k"
}

test "a block is pasted whole, or not at all" {
  tab = open_small_farm()
  tab.click("Fields")
  tab.click(css("td", text: "Creek"))
  tab.paste(css("[role=grid]"), "Bench\tOats\tRiver\t80\nDraw\tOats\tRiver\t0")
  expect saved_farm(tab) == small_farm()

  tab.paste(css("[role=grid]"), "Bench\tOats\tRiver\t80\nDraw\tOats\tRiver\t60.5")
  expect saved_farm(tab).fields().map(field => "{field.name} {field.acres}")
    == ["Hill 100.0", "Flat 100.0", "Bench 80.0", "Draw 60.5"]
}
