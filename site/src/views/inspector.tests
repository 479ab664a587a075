import test_tabs { css, role }
import ../pages {
  enter, open_olsen, open_small_farm, outline_row, payouts, premiums, saved_farm, table_rows,
  verdict,
}
import ../rules/helpers { sketch, small_farm }

with test_tabs

test "at the discount that it needs, a branch breaks even" {
  tab = open_small_farm()
  tab.click("Insure Canola as one unit")
  tab.click(outline_row("Wheat"))
  expect tab.is_visible("It breaks even at 75% off.")
  enter(tab, "Discount, %", "75")
  expect verdict(tab).ends_with("The farm breaks even.")
}

test "a discount over 100 or a blank name changes nothing" {
  tab = open_small_farm()
  tab.click(outline_row("Wheat"))
  enter(tab, "Discount, %", "120")
  enter(tab, "Branch name", "  ")
  expect tab.is_visible("A branch needs a name.") and tab.value("Branch name") == "Wheat"
  expect saved_farm(tab) == small_farm()
}

test "a discount is saved or refused for its own branch, though another is clicked next" {
  tab = open_olsen("Replay")
  (text, said, wheat, total) = each(
    ("35%", "Discount, %: This isn't valid. Dismiss", "25% off", "$24,000"),
    ("35", "", "35% off", "$22,400"),
  )
  tab.click(outline_row("Wheat"))
  tab.type("Discount, %", text)
  tab.click(outline_row("Canola"))
  expect tab.texts(role(:alert)).join("") == said
  expect tab.texts(css(".node.is-unit small")) == [wheat, "25% off"] and premiums(tab) == total
}

test "a name that's typed goes to its own branch, though another is clicked next" {
  tab = open_small_farm()
  tab.click(outline_row("Wheat"))
  tab.type("Branch name", "Durum")
  tab.click(outline_row("Canola"))
  expect sketch(saved_farm(tab).outline) == "Small farm(Durum(Hill Flat) Canola(Creek Slough))"
  expect tab.value("Branch name") == "Canola"
}

test "a new branch is ready to name, and ungrouping keeps a branch's fields" {
  tab = open_small_farm()
  tab.click(outline_row("Hill"))
  tab.click("Add branch")
  expect tab.is_focused("Branch name")
  enter(tab, "Branch name", "Ridge")
  tab.click(outline_row("Wheat"))
  tab.click("Ungroup")
  expect sketch(saved_farm(tab).outline) == "Small farm(Hill Flat Ridge() Canola(Creek Slough))"

  tab.click(outline_row("Small farm"))
  expect not tab.is_visible("Ungroup")
}

test "a removed field comes back with Undo" {
  tab = open_small_farm()
  tab.click(outline_row("Hill"))
  expect tab.is_visible("Hill: Wheat at Home, guaranteed 40 bu/ac at $10.00.")
  tab.click("Remove field")
  expect tab.texts(css(".plot .name")) == ["Flat", "Creek", "Slough"]
  tab.click("Undo")
  expect saved_farm(tab) == small_farm()
}

test "a new branch's name is typed over the one that it starts with" {
  tab = open_small_farm()
  tab.click("Add branch")
  for key in ["O", "a", "t", "s", "enter"] { tab.press(key) }
  expect tab.value("Branch name") == "Oats"
}

test "a branch with one field says that its discount needs two, and has it when it gains another" {
  note = "The discount needs two fields. It’s kept until there’s another."
  tab = open_small_farm()
  tab.click(outline_row("Hill"))
  tab.click("Remove field")
  tab.click(outline_row("Wheat"))
  expect tab.is_visible(note) and tab.value("Discount, %") == "25.0"
  expect table_rows(tab, "unit-table")[0].ends_with("| $2,000")

  tab.drag(outline_row("Creek"), outline_row("Wheat"))
  tab.click(outline_row("Wheat"))
  expect not tab.is_visible(note) and table_rows(tab, "unit-table")[0].ends_with("| $3,000")
}

test "a branch's note says when it cancels nothing, or has no fields" {
  tab = open_olsen("Yields")
  for year in 2023..=2025 { enter(tab, "South in {year}", "40") }
  tab.click(outline_row("Wheat"))
  expect tab.is_visible("As one unit, it cancels no claims.")
  expect verdict(tab).contains("That’s $4,000 better") and payouts(tab) == "$35,800"

  tab.click("Add branch")
  expect tab.is_visible("Drag fields in, or add one.")
}
