import test_tabs { BrowserTab, css }
import ../pages {
  enter, key_in, notices, open_olsen, open_small_farm, outline_row, payouts, saved_farm,
  saved_yields, table_rows, verdict,
}
import ../rules/helpers { small_farm }

with test_tabs

fn open_yields() -> BrowserTab {
  tab = open_small_farm()
  tab.click("Yields")
  tab
}

test "a typed yield is replayed, and Enter goes down to the next field" {
  tab = open_yields()
  expect tab.value("Flat in 2022") == "28" and tab.count(css("input.short")) == 7
  enter(tab, "Hill in 2020", "0")
  expect payouts(tab) == "$63,000" and tab.is_focused("Flat in 2020")
}

test "a yield that isn't a number is turned down, and the cell goes back" {
  tab = open_yields()
  tab.type("Hill in 2020", "-5")
  tab.press("tab")
  expect tab.has_text(css(".toasts"), "“-5” isn’t a yield.")
  expect tab.value("Hill in 2020") == "30" and saved_farm(tab) == small_farm()
}

test "however a refused yield is left, the page names its field and year" {
  tab = open_yields()
  tab.click("Flat in 2021")
  match each("enter", "tab", "up", "click", "paste") {
    "click" => {
      key_in(tab, "hail")
      tab.click("Replay")
    }
    "paste" => tab.paste("Hill in 2020", "1\t2\n3\thail")
    key => key_in(tab, "hail", then: key)
  }

  expect notices(tab).starts_with("Flat’s yield in 2021 was refused. “hail” isn’t a yield.")
  expect saved_farm(tab) == small_farm()
}

test "a pasted block goes down and across, as one step" {
  tab = open_yields()
  tab.paste("Creek in 2021", "1\t2.5\r\n\t4\r\n")
  expect [
    "Creek in 2020", "Creek in 2021", "Creek in 2022", "Slough in 2021", "Slough in 2022",
  ].map(cell => tab.value(cell)) == ["49", "1", "2.5", "", "4"]
  tab.click("Undo")
  expect saved_farm(tab) == small_farm() and tab.value("Creek in 2021") == "34"
}

test "a block that's too large, or has one bad cell, changes nothing" {
  tab = open_yields()
  for block in ["1\t2\t3", "1\n2\n3", "1\t2\n3\thail"] { tab.paste("Creek in 2021", block) }
  expect tab.has_text(css(".toasts"), "That doesn’t fit.")
  expect saved_farm(tab) == small_farm()
}

test "a new year is replayed once half of the fields have a yield, and can't be added twice" {
  tab = open_yields()
  tab.type("Year to add", "2019")
  tab.click("Add year")
  expect tab.is_focused("Hill in 2019")
  tab.type("Year to add", "2019")
  tab.click("Add year")
  expect tab.is_visible("2019 is already there.")
  expect saved_farm(tab).years == [2019, 2020, 2021, 2022]
  expect verdict(tab).starts_with("Over 3 harvests")

  enter(tab, "Hill in 2019", "35")
  expect verdict(tab).starts_with("Over 3 harvests")

  enter(tab, "Creek in 2019", "40")
  expect verdict(tab).starts_with("Over 4 harvests") and payouts(tab) == "$38,000"
  expect tab.has_text(css(".alert"), "The replay is missing 2 yields.")
}

test "a removed year takes its yields with it" {
  tab = open_yields()
  tab.click("Remove a year")
  tab.click("Remove 2022")
  expect payouts(tab) == "$26,000"
  tab.click("Add year")
  expect tab.value("Hill in 2022") == ""
}

test "a typed or pasted dash takes its field out of the year, and a unit with none left goes too" {
  tab = open_yields()
  tab.type("Flat in 2020", "-")
  tab.paste("Creek in 2020", "-\n–")
  tab.reload()
  tab.click("Yields")
  expect ["Flat", "Creek", "Slough"].all(name => tab.value("{name} in 2020") == "-")
  expect verdict(tab).starts_with("Over 3 harvests") and tab.count(css(".alert")) == 0

  tab.click("Replay")
  tab.click("2020: $10,000 paid, $0 canceled")
  expect tab.texts(css(".plot .name, .signpost b")) == ["Hill", "Wheat"]
  expect table_rows(tab, "unit-table") == ["Wheat | $10,000 | $0 | $0 | $10,000 | $2,000"]
}

test "a yield that just meets the guarantee isn't shaded" {
  tab = open_yields()
  enter(tab, "Hill in 2020", "40")
  expect tab.count(css("input.short")) == 6
}

test "a yield that's typed after Enter replaces the one that was there" {
  tab = open_yields()
  tab.focus("Hill in 2020")
  for key in ["enter", "3", "5", "enter"] { tab.press(key) }
  expect tab.value("Flat in 2020") == "35"
}

test "a block that's pasted into a cell that was just cleared fills that cell too" {
  tab = open_yields()
  tab.type("Hill in 2020", "")
  tab.paste("Hill in 2020", "31\t2")
  tab.press("tab")
  expect saved_yields(tab)[0] == ["31", "2", "45"]
}

test "a click on the cell that Enter moved to, and typing, replace its yield" {
  tab = open_olsen("Yields")
  tab.click("North in 2025")
  key_in(tab, "46", then: "enter")
  tab.click("South in 2025")
  key_in(tab, "36", then: "enter")
  expect tab.value("North in 2025") == "46" and tab.value("South in 2025") == "36"
  expect payouts(tab) == "$31,800"
  expect verdict(tab).contains("saved $4,000 in premiums and canceled $7,200 in claims")
}

test "after an arrow key, one digit of a yield can be changed" {
  tab = open_olsen("Yields")
  tab.click("North in 2025")
  for key in ["right", "backspace", "7", "enter"] { tab.press(key) }
  expect tab.value("North in 2025") == "47" and payouts(tab) == "$31,800"
  expect verdict(tab).contains("canceled $8,800 in claims")
}

test "in the last row, typing replaces a yield that was just refused or entered" {
  tab = open_olsen("Yields")
  tab.click("East in 2025")
  key_in(tab, "22.25", then: "enter")
  expect tab.has_text(css(".toasts"), "“22.25” isn’t a yield.")
  key_in(tab, "22.3", then: "enter")
  expect tab.value("East in 2025") == "22.3" and payouts(tab) == "$29,150"
  key_in(tab, "25", then: "enter")
  key_in(tab, "22", then: "enter")
  expect tab.value("East in 2025") == "22"
}

test "typing replaces a yield after Shift and Enter, which stay in the cell" {
  tab = open_olsen("Yields")
  tab.click("North in 2025")
  key_in(tab, each("45", "46"), then: "shift+enter")
  key_in(tab, "47", then: "tab")
  expect saved_yields(tab)[0] == ["30", "39", "47", "25"]
}

test "a paste that's refused doesn't lose the typing that it would have replaced" {
  tab = open_olsen("Yields")
  tab.click("North in 2025")
  key_in(tab, "46")
  tab.paste("North in 2025", "1\t2\t3")
  tab.press("tab")
  expect saved_yields(tab)[0] == ["30", "39", "46", "25"]
}

test "one pasted cell replaces another" {
  tab = open_olsen("Yields")
  tab.click("North in 2025")
  for cell in ["50", "48"] { tab.paste("North in 2025", cell) }
  tab.press("tab")
  expect saved_yields(tab)[0] == ["30", "39", "48", "25"]
}

test "Ctrl+Z takes back a paste, or else just the typing that isn't entered" {
  tab = open_olsen("Yields")
  tab.click("East in 2026")
  key_in(tab, "11", then: "enter")
  tab.click("North in 2023")
  tab.paste("North in 2023", "1\t2\n3\t4")
  tab.press("ctrl+z")
  with_11: List<List<Text>> = [
    ["30", "39", "45", "25"],
    ["44", "42", "34", "40"],
    ["33", "31", "20", "11"],
  ]
  expect saved_yields(tab) == with_11 and payouts(tab) == "$61,100"
  tab.press("ctrl+z")
  expect payouts(tab) == "$32,600"
  tab.press("ctrl+y")
  expect payouts(tab) == "$61,100"

  key_in(tab, "7", then: "ctrl+z")
  tab.press("tab")
  expect saved_yields(tab) == with_11 and tab.value("North in 2023") == "30"
}

test "Escape takes back what was typed" {
  tab = open_olsen("Yields")
  tab.click("North in 2024")
  key_in(tab, "12", then: "escape")
  tab.press("tab")
  expect saved_yields(tab)[0] == ["30", "39", "45", "25"]
}

test "Ctrl+Z in a branch's discount leaves the yields alone" {
  tab = open_olsen("Yields")
  tab.click("East in 2026")
  key_in(tab, "11", then: "enter")
  tab.click(outline_row("Wheat"))
  tab.press_in("Discount, %", "ctrl+z")
  tab.press("tab")
  expect saved_yields(tab)[2] == ["33", "31", "20", "11"]
}
