import test_tabs { BrowserTab, css, open_tab }
import ./pages {
  enter, notices, open_farm, open_small_farm, outline_row, saved_farm, spread_of_widths,
  units_in_outline, verdict,
}
import ./rules/example { example_farm }
import ./rules/farm { Farm }
import ./rules/helpers {
  branch_of, largest_farm, largest_rotating_farm, plain_field, rotating_farm, small_farm,
}

with test_tabs

// These figures were worked out from example.csv by a separate script.
test "a first visit shows the example, pooled by crop" {
  tab = open_tab("/")
  expect units_in_outline(tab) == ["Wheat", "Canola", "Barley"]
  expect verdict(tab)
    == "Over 12 harvests, pooling would have saved $201,888 in premiums and canceled $343,604 in claims. That’s $141,716 worse than insuring each field alone."
}

test "the totals stand beside those for fields alone" {
  tab = open_small_farm()
  expect verdict(tab)
    == "Over 3 harvests, pooling would have saved $5,400 in premiums and canceled $10,000 in claims. That’s $4,600 worse than insuring each field alone."
  expect tab.texts(css(".stats dt"))
    == ["Units", "Premiums", "Payouts", "Worst year’s income, 2021"]
  expect tab.texts(css(".stats dd")) == [
    "2", "Fields alone: 4", "$18,600", "Fields alone: $24,000", "$33,000", "Fields alone: $43,000",
    "$153,800", "Fields alone: $152,000 in 2021",
  ]
}

test "a switch splits or pools a branch, and that's saved" {
  tab = open_small_farm()
  tab.click("Insure Wheat as one unit")
  tab.reload()
  expect units_in_outline(tab) == ["Hill", "Flat", "Canola"]
  expect verdict(tab).ends_with("That’s $1,400 better than insuring each field alone.")

  tab.click("Insure Canola as one unit")
  expect verdict(tab).starts_with("Every field stands alone")
}

test "a pooled branch takes over the units under it, which come back when it's split" {
  tab = open_small_farm()
  tab.click("Insure Small farm as one unit")
  expect units_in_outline(tab) == ["Small farm"]
  expect tab.count(css("[role=switch]")) == 1

  tab.click("Insure Small farm as one unit")
  expect units_in_outline(tab) == ["Wheat", "Canola"]
}

test "changes are undone and redone, by the buttons or the keys" {
  tab = open_small_farm()
  expect tab.is_disabled("Undo") and tab.is_disabled("Redo")
  tab.click("Insure Wheat as one unit")
  tab.click("Insure Canola as one unit")
  tab.click("Undo")
  expect units_in_outline(tab) == ["Hill", "Flat", "Canola"]
  tab.press("ctrl+z")
  expect units_in_outline(tab) == ["Wheat", "Canola"] and tab.is_disabled("Undo")
  tab.press("ctrl+shift+z")
  expect units_in_outline(tab) == ["Hill", "Flat", "Canola"]
}

test "another tab's change shows here, and can't be undone from here" {
  tab = open_small_farm()
  tab.click("Insure Wheat as one unit")
  tab.store(:local, "farm", Farm { ..small_farm(), pooled: Set.of([10]) }.to_json())
  expect units_in_outline(tab) == ["Small farm"] and tab.is_disabled("Undo")
}

test "no tab is wider than a phone" {
  tab = open_farm(Farm { ..example_farm(), deductible: each(0, 1_000_000) })
  tab.resize(390, 800)
  for name in ["Replay", "Compare", "Fields", "Yields"] {
    tab.click(name)
    expect not tab.overflows_horizontally(css("html"))
  }
}

test "in every table, the years have columns of one width, however many there are" {
  set_time_limit(120s)
  (part, count) = (each("Compare", "Yields"), each(2, 12, 50))
  outline = branch_of(0, "Farm", 0, [:field(plain_field(1, List.filled(count, 30)))])
  tab = open_farm(Farm { outline, years: List.filled_by(count, at => 2020 + at) })
  tab.click(part)
  headings = if part == "Compare" {
    ".payout-table thead th:nth-child(n + 2)"
  } else {
    ".yield-grid thead th:nth-child(n + 3)"
  }

  expect tab.count(css(headings)) == count
  for width in [390, 1366, 1920] {
    tab.resize(width, 800)
    expect spread_of_widths(tab, headings) <= 1.0 and not tab.overflows_horizontally(css(headings))
  }
}

test "everything that has a tooltip can be reached by Tab" {
  tab = open_tab("/")
  tab.click(outline_row("Wheat"))
  for name in ["Replay", "Compare", "Fields", "Yields"] {
    tab.click(name)
    expect tab.count(css("[data-tip]")) > 0
    expect tab.count(css(`[data-tip]:not(button, [tabindex="0"])`)) == 0
  }
}

test "a damaged save opens the example, and isn't thrown away" {
  tab = open_small_farm()
  tab.store(:local, "farm", "\{ damaged")
  tab.reload()
  tab.click("Insure Barley as one unit")
  expect tab.stored(:local, "farm.unread") == "\{ damaged"
}

test "a save that can't be read is owned up to, and offered as a file" {
  tab = open_small_farm()
  expect not tab.is_visible("Download what was saved")
  tab.store(:local, "farm", "\{ damaged")
  tab.reload()
  expect tab.has_text(css(".alert"), "The farm that was saved in this browser can’t be read")
  tab.click("Download what was saved")
  expect tab.downloads()[0].body == "\{ damaged".bytes
}

test "the browser asks before a reload loses a yield that's being typed" {
  tab = open_small_farm()
  tab.click("Yields")
  tab.type("Hill in 2020", "7")
  tab.reload()
  expect tab.browser_messages() == ["Leave site?"]
}

type Entry =
  | yield_cell
  | field_cell
  | branch_name
  | discount
  | deductible
  | new_field
  | new_crop
  | arrangement

// Leaves something typed, which Enter would save.
fn begin(tab: BrowserTab, entry: Entry) {
  match entry {
    :yield_cell => {
      tab.click("Yields")
      tab.type("Hill in 2020", "7")
    }
    :field_cell => {
      tab.click("Fields")
      tab.click(css("td", text: "Hill"))
      tab.press("X")
    }
    :branch_name | :discount => {
      tab.click(outline_row("Wheat"))
      tab.type(if entry is :discount { "Discount, %" } else { "Branch name" }, "7")
    }
    :deductible => {
      tab.click(outline_row("Small farm"))
      tab.type("Deductible, $", "7")
    }
    :new_field => {
      tab.click("Add field")
      tab.type("Name", "North")
      tab.focus("Acres")
    }
    :new_crop => {
      tab.click(outline_row("Hill"))
      tab.click("Add a crop")
      for label in ["Crop", "Guarantee, bu/ac", "Price, $/bu", "Premium, $/ac"] {
        tab.type(label, "7")
      }
    }
    :arrangement => {
      tab.click("Arrange")
      tab.type("Discount for a whole crop, %", "7")
      tab.press("tab")
    }
  }
}

test "wherever something is typed, the browser asks before leaving just if it isn't saved" {
  set_time_limit(300s)
  (entry, ending) = (each(Entry.all), each("left", "saved", "storage is full"))
  tab = open_small_farm()
  tab.set_storage_full(ending == "storage is full")
  begin(tab, entry)
  if ending != "left" { tab.press("enter") }
  tab.reload()
  expect (saved_farm(tab) != small_farm()) == (ending == "saved")
  expect tab.browser_messages().size == if ending == "saved" { 0 } else { 1 }
}

test "whatever is half entered as another tab opens a farm isn't saved in it, and the page says so" {
  set_time_limit(300s)
  tab = open_small_farm()
  begin(tab, each(Entry.all))

  // Nothing that's on show tells this farm from the first.
  another = Farm { ..small_farm(), years: [2020, 2021, 2022, 2023] }
  tab.store(:local, "farm", another.to_json())
  expect notices(tab).contains("wasn’t saved, since another tab changed the farm.")
  if tab.count(css("input:focus")) > 0 { tab.press("enter") }
  tab.click("Compare")
  expect saved_farm(tab) == another
}

test "the keys for Undo and Redo in one text box change nothing that was entered in another" {
  set_time_limit(300s)
  (entry, box) =
    (each(Entry.yield_cell, :branch_name, :deductible), each("Discount, %", "Year to add"))
  tab = open_small_farm()
  tab.click("Yields")
  tab.click(outline_row("Wheat"))
  begin(tab, entry)
  tab.press("enter")
  entered = saved_farm(tab)
  tab.focus(box)
  for key in ["ctrl+z", "ctrl+z", "ctrl+shift+z"] {
    tab.press(key)
    expect tab.is_focused(box)
  }

  tab.click("Replay")
  expect saved_farm(tab) == entered and entered != small_farm()
}

test "Ctrl+Z in a text box still takes back its own typing" {
  tab = open_small_farm()
  begin(tab, :branch_name)
  tab.press("ctrl+z")
  expect tab.value("Branch name") == "Wheat"
}

test "random clicks and typing never break the page" {
  set_time_limit(240s)
  open_farm(each(small_farm(), rotating_farm(), Farm { ..small_farm(), deductible: 2000 }))
    .run_random_steps(150)
}

test "the largest farm is replayed and compared, with no figure cut off" {
  set_time_limit(120s)
  tab = open_farm(largest_farm())
  expect verdict(tab).starts_with("Over 50 harvests, pooling would have saved $6,000,000 in")
  expect tab.count(css(".plot")) == 200 and not tab.overflows_horizontally(css(".years"))

  tab.click("Compare")
  expect tab.has_text(css(".winners"), "too large to search in full")
  expect not tab.overflows_horizontally(css(`.plan-table tr[aria-rowindex="2"] td:has(.best)`))
}

test "the largest farm takes a deductible, which changes no premium" {
  set_time_limit(120s)
  tab = open_farm(largest_farm())
  tab.click(outline_row("Largest farm"))
  enter(tab, "Deductible, $", "5000")
  expect verdict(tab).starts_with("Over 50 harvests, pooling would have saved $6,000,000 in")
  expect tab.count(css(".year .deducted")) == 50
    and not tab.overflows_horizontally(css(".unit-table td"))

  tab.click("Compare")
  expect tab.count(css(".shares .deducted")) == 50 * tab.count(css(".payout-table tbody tr"))
}

test "the largest rotating farm is replayed and compared by the acre" {
  set_time_limit(120s)
  tab = open_farm(largest_rotating_farm(50))
  expect verdict(tab).starts_with("Over 50 harvests") and tab.count(css("main .alert")) == 0
  tab.click(css(".year:last-child"))
  expect tab.count(css(".plot")) == 50

  tab.click("Compare")
  expect tab.has_text(css(".winner:last-child strong"), " an acre")
  expect not tab.overflows_horizontally(css(`.plan-table td:nth-child(6)`))
}
