import test_tabs { BrowserTab, css, wait }
import ../pages {
  arrange_by_crop, berg_sheet, field_cell, field_headings, key_in, notices, open_farm, open_file,
  open_olsen, open_small_farm, outline_row, paste_details, payouts, premiums, save_crop, saved_farm,
}
import ../rules/field { Field }
import ../rules/helpers { rotating_farm, small_farm }

with test_tabs

// Enters text in a field's cell, or in place of what's there if the cell is still open.
fn enter_detail(tab: BrowserTab, name: Str, heading: Str, text: Str) {
  if tab.count(css(".field-grid input")) > 0 {
    tab.type(css(".field-grid input"), text)
  } else {
    tab.click(field_cell(tab, name, heading))
    key_in(tab, text)
  }

  tab.press("enter")
}

test "editing a field's guarantee keeps its yields, and changes its claims" {
  tab = open_small_farm()
  tab.click(outline_row("Hill"))
  tab.click("Edit fields")
  expect tab.texts(css(`.field-grid tr[aria-rowindex="2"] td`))
    == ["Hill", "Wheat", "Home", "100", "40", "$10.00", "$20.00", ""]

  enter_detail(tab, "Hill", "Guarantee", "50")
  tab.click("Replay")
  expect tab.texts(css(".earth small"))[0] == "−$20k"
}

test "the arrow keys go along a row, whose columns are in this order" {
  tab = open_olsen("Fields")
  expect tab.texts(css(".field-grid th")) == field_headings
  tab.click(field_cell(tab, "North", "Field"))
  for _ in field_headings[1..] { tab.press("right") }
  key_in(tab, "NW", then: "enter")
  expect tab.texts(field_cell(tab, "North", "Land")) == ["NW"]
}

test "a block is pasted whole, or not at all" {
  tab = open_small_farm()
  tab.click("Fields")
  tab.click(css("td", text: "Creek"))
  tab.paste(css("[role=grid]"), "Bench\tOats\tRiver\t80\nDraw\tOats\tRiver\t0")
  expect saved_farm(tab) == small_farm()

  tab.paste(css("[role=grid]"), "Bench\tOats\tRiver\t80\nDraw\tOats\tRiver\t60.5")
  expect saved_farm(tab).fields().map(field => "{field.name} {field.acres}")
    == ["Hill 100.0", "Flat 100.0", "Bench 80.0", "Draw 60.5"]
}

test "a block that would give one Land two yields is refused, and the notice says why" {
  tab = open_olsen("Fields")
  paste_details(tab, "North", "Land", "A\nA")
  expect tab.is_visible(
    "That block was refused. A can’t have two yields in 2023, from North (Wheat) and South (Wheat). A piece of land grows one crop a year."
  )
  expect saved_farm(tab).fields().all(field => field.land is none) and payouts(tab) == "$32,600"
}

test "a field that's given a Land keeps its dashes, and is named with its crop everywhere" {
  tab = open_small_farm()
  tab.click("Insure Wheat as one unit")
  tab.click("Yields")
  tab.type("Hill in 2022", "-")
  tab.click("Fields")
  expect tab.texts(css(".field-grid th")).last() == "Land"
  enter_detail(tab, "Hill", "Land", "NW")
  expect saved_farm(tab).fields().map(field => field.land) == [some("NW"), none, none, none]

  tab.click("Yields")
  expect tab.texts(css(".yield-grid td:first-child")) == ["Hill (Wheat)", "Flat", "Creek", "Slough"]
  expect tab.value("Hill (Wheat) in 2022") == "-"
  tab.click("Replay")
  for place in [".plot .name", ".signpost b", ".unit-table td"] {
    expect tab.texts(css(place))[0] == "Hill (Wheat)"
  }

  expect tab.is_visible("Hill (Wheat) yielded 30 against a guarantee of 40: −$10,000 on 100 acres.")
  tab.click(outline_row("Hill (Wheat)"))
  tab.click("Remove field")
  expect tab.is_visible("Removed Hill (Wheat). Undo brings it back.")
}

test "a price that was refused for one client is gone from the next client's farm" {
  tab = open_olsen("Fields")
  enter_detail(tab, "North", "Price, $/bu", "$9.50")
  open_file(tab, "Berg.csv", berg_sheet)
  tab.click("Replace")
  arrange_by_crop(tab)
  berg = saved_farm(tab)
  expect tab.count(css(".field-grid input")) == 0
  expect tab.texts(field_cell(tab, "Creek", "Price, $/bu")) == ["$4.00"]

  enter_detail(tab, "Creek", "Price, $/bu", "4")
  expect saved_farm(tab) == berg and premiums(tab) == "$34,560"
}

test "correcting a refused price keeps a Land that was given since" {
  tab = open_olsen("Fields")
  enter_detail(tab, "North", "Price, $/bu", "$9.50")
  tab.click(outline_row("North"))
  tab.click("Add a crop")
  save_crop(tab, "Oats", "90", "4", "12")
  enter_detail(tab, "North", "Price, $/bu", "9.5")
  expect saved_farm(tab).fields().filter_map(field => field.land) == ["North", "North"]
  expect premiums(tab) == "$24,000" and payouts(tab) == "$35,600"
}

test "correcting a refused price doesn't bring back a change that was undone" {
  tab = open_olsen("Fields")
  enter_detail(tab, "North", "Acres", "500")
  enter_detail(tab, "North", "Price, $/bu", "$9.50")
  tab.click("Undo")
  enter_detail(tab, "North", "Price, $/bu", "9.5")
  north = saved_farm(tab).fields()[0]
  expect north.acres == 100 and north.price == 9.5
}

test "in every column, an entry changes just that detail of the field as it now is" {
  set_time_limit(240s)
  tab = open_small_farm()
  tab.click("Fields")
  paste_details(tab, "Hill", "Field", "Bench\tOats\tRiver\t80\t90\t4\t12\tNW")

  // Every detail is undone while the cell is blank, which only Land accepts.
  heading = each(field_headings)
  tab.click(field_cell(tab, "Bench", heading))
  for key in ["1", "backspace"] { tab.press(key) }
  while tab.is_enabled("Undo") { tab.click("Undo") }

  enter_detail(tab, "Hill", heading, "7")
  was = small_farm().fields()
  hill = was[0]
  expected = match heading {
    "Field" => Field { ..hill, name: "7" }
    "Crop" => Field { ..hill, crop: "7" }
    "Location" => Field { ..hill, location: "7" }
    "Acres" => Field { ..hill, acres: 7 }
    "Guarantee" => Field { ..hill, guarantee: 7 }
    "Price, $/bu" => Field { ..hill, price: 7 }
    "Premium, $/ac" => Field { ..hill, premium: 7 }
    else => Field { ..hill, land: some("7") }
  }

  expect saved_farm(tab).fields() == [expected] + was[1..]
}

test "an entry that's refused as another part is clicked is named, and a good one is saved" {
  tab = open_olsen("Fields")
  olsen = saved_farm(tab)
  for (heading, text, part, notice) in [
    ("Price, $/bu", "$9.50", "Replay", "North’s price was refused."),
    ("Acres", "1,200", "Yields", "North’s acres were refused."),
  ] {
    tab.click(field_cell(tab, "North", heading))
    key_in(tab, text)
    tab.click(part)
    expect notices(tab).contains(notice) and saved_farm(tab) == olsen
    wait(10s)
    tab.click("Fields")
  }

  tab.click(field_cell(tab, "North", "Price, $/bu"))
  key_in(tab, "9.5")
  tab.click("Replay")
  expect notices(tab).is_empty() and payouts(tab) == "$35,600"
}

type Exit =
  | part
  | cell
  | heading
  | outline
  | box
  | menu
  | background
  | tapped_cell
  | tapped_part
  | keyboard

fn leave(tab: BrowserTab, exit: Exit) {
  match exit {
    :part => tab.click("Compare")
    :cell => tab.click(css("td", text: "Creek"))
    :heading => tab.click(css("th", text: "Crop"))
    :outline => tab.click(outline_row("Flat"))
    :box => tab.click("Discount, %")
    :menu => tab.click("Farm")
    :background => tab.click(css("h1"))
    :tapped_cell => tab.tap(css("td", text: "Creek"))
    :tapped_part => tab.tap("Compare")
    :keyboard => tab.focus("Arrange")
  }
}

test "however a cell is left, its entry is saved, or else it closes and is named as refused, once" {
  set_time_limit(240s)
  tab = open_small_farm()
  exit = each(Exit.all)
  for (text, is_refused) in [("x", true), ("0", true), ("100", false), ("7", false)] {
    tab.click(outline_row("Wheat"))
    tab.click("Fields")
    tab.click(field_cell(tab, "Hill", "Acres"))
    key_in(tab, text)
    if text == "0" { tab.press("enter") }
    leave(tab, exit)
    expect notices(tab).split_text("Hill’s acres were refused.").size
      == if is_refused { 2 } else { 1 }
    expect saved_farm(tab).fields()[0].acres == if text == "7" { 7 } else { 100 }
    expect tab.count(css(".field-grid input")) == 0
    if exit is :box { expect tab.is_focused("Discount, %") }
    if exit is :menu { expect tab.is_visible("Print") }
    tab.reload()
  }
}

test "in every column, a refusal names the field and the column, whether it's typed or pasted" {
  set_time_limit(240s)
  tab = open_farm(rotating_farm())
  (heading, text, detail) = each(
    ("Field", "", "name"),
    ("Crop", "", "crop"),
    ("Location", "", "location"),
    ("Acres", "0", "acres"),
    ("Guarantee", "40.25", "guarantee"),
    ("Price, $/bu", "5001", "price"),
    ("Premium, $/ac", "$20", "premium"),
    ("Land", "South", "land"),
  )
  for way in ["typed", "pasted"] {
    tab.click("Fields")
    tab.click(field_cell(tab, "North", heading))
    if way == "typed" {
      key_in(tab, "1", then: "backspace")
      key_in(tab, text)
    } else if text.is_empty() {
      tab.press("delete")
    } else {
      tab.paste(css("[role=grid]"), text)
    }

    tab.click("Replay")
    said = notices(tab).lower_ascii()
    expect said.contains("north")
      and (said.contains(detail) or said.contains(heading.lower_ascii()))
    expect said.contains("refused") or said.contains("nothing was changed")
    expect saved_farm(tab) == rotating_farm()
    wait(10s)
    expect notices(tab).is_empty()
  }
}

// The grid words these reasons, and `repeat_refusal` knows them by how they begin.
test "a paste or Delete that the grid refuses gets a notice in the grid's words" {
  tab = open_olsen("Fields")
  if each("paste", "delete") == "paste" {
    paste_details(tab, "North", "Acres", "0")
  } else {
    tab.click(field_cell(tab, "North", "Acres"))
    tab.press("delete")
  }

  expect notices(tab).starts_with("That was refused. Nothing was")
}

test "Escape takes back a refused entry, with no notice" {
  tab = open_olsen("Fields")
  enter_detail(tab, "North", "Price, $/bu", "$9.50")
  tab.press("escape")
  tab.click("Replay")
  expect notices(tab).is_empty() and payouts(tab) == "$32,600"
}
