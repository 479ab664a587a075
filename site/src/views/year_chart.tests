import test_tabs { BrowserTab, css, open_tab, wait }
import ../pages { open_farm, open_small_farm, table_rows }
import ../rules/farm { Farm }
import ../rules/field { Field, Rate, Yield }
import ../rules/helpers { branch_of, farm_with_blanks, plain_field, small_farm }

with test_tabs

fn year_on_show(tab: BrowserTab) -> Text {
  tab.texts(css(".year[aria-pressed=true] .label")).join("")
}

fn styles(tab: BrowserTab, part: Str) -> List<Text> {
  [1, 2, 3].map(n => tab.attribute(css(".year:nth-child({n}) .{part}"), "style") else "")
}

test "each year's bar is drawn from its payout and what was canceled" {
  tab = open_small_farm()
  expect tab.texts(css(".year small")) == ["$11k", "$20k", "$12k"]
  expect styles(tab, "paid") == ["height: 30%;", "height: 100%;", "height: 35%;"]
  expect styles(tab, "canceled") == ["height: 25%;", "height: 0%;", "height: 25%;"]
  expect styles(tab, "premium") == ["bottom: 31%;", "bottom: 31%;", "bottom: 31%;"]
  expect tab.is_visible("Premium, $6,200 a year")
}

test "a deductible takes its part of each bar, which stays as tall" {
  tab = open_farm(Farm { ..small_farm(), deductible: 2000 })
  expect tab.texts(css(".year small")) == ["$11k", "$20k", "$12k"]
  expect styles(tab, "paid") == ["height: 20%;", "height: 60%;", "height: 25%;"]
  expect styles(tab, "canceled") == ["height: 20%;", "height: 0%;", "height: 25%;"]
  expect styles(tab, "deducted") == ["height: 15%;", "height: 40%;", "height: 10%;"]
  expect tab.is_visible("2020: $4,000 paid, $4,000 canceled, $3,000 deductible")
  expect tab.is_visible(css("[aria-labelledby=years-title] .of-deducted"))
  expect_amounts_clear(tab)
}

test "the costliest year shows first, and stays as the units change" {
  tab = open_small_farm()
  expect year_on_show(tab) == "2020"
  tab.click("Insure Wheat as one unit")
  expect year_on_show(tab) == "2020"
}

test "playing goes through the years once, and picking a year stops it" {
  tab = open_small_farm()
  tab.click("Play the years")
  wait(2s)
  expect year_on_show(tab) == "2021"
  wait(4s)
  expect year_on_show(tab) == "2022"

  tab.click("Play the years")
  tab.click("2021: $20,000 paid, $0 canceled")
  wait(10s)
  expect year_on_show(tab) == "2021" and tab.is_visible("Play the years")
}

test "each year has its own premium, in the chart and in the table of units" {
  tab = open_farm(farm_with_blanks())
  expect tab.texts(css(".year .label")) == ["2024", "2025"]
  expect tab.is_visible("Premium, $4,500 to $5,000 a year")
  expect tab.attribute(css(".year:first-child .premium"), "style") == "bottom: 45%;"
  expect tab.attribute(css(".year:last-child .premium"), "style") == "bottom: 50%;"

  tab.click("2024: $0 paid, $1,000 canceled")
  expect table_rows(tab, "unit-table") == ["Home | $1,000 | $10,000 | $1,000 | $0 | $4,500"]
  tab.click("2025: $9,000 paid, $1,000 canceled")
  expect table_rows(tab, "unit-table") == ["Home | $10,000 | $1,000 | $1,000 | $9,000 | $5,000"]
}

fn expect_amounts_clear(tab: BrowserTab) {
  marks = tab.bounding_boxes(css(".year :is(.premium, .paid, .canceled, .deducted)"))
  chart = tab.bounding_box(css(".years"))
  for amount in tab.bounding_boxes(css(".year small")) {
    expect amount.y >= chart.y and not marks.any(mark => mark.overlaps(amount))
  }
}

test "the premium's line is clear of the example's amounts" {
  tab = open_tab("/")
  tab.resize(1366, 768)
  expect tab.texts(css(".year:nth-child(5) small")) == ["$9.2k"]
  expect_amounts_clear(tab)
}

// The losses go up by $2,000 a year to $40,000, and the premium from nothing to more than that.
test "every amount is clear of its bar and the premium's line, wherever they fall" {
  set_time_limit(120s)
  yields = List.filled_by(20, at => Yield.units(380 - 20 * at))
  premium = Rate.units(100 * each(0, 19, 101, 200, 285, 399, 700))
  outline = branch_of(0, "Farm", 0, [:field(Field { ..plain_field(1, yields), premium })])
  tab = open_farm(Farm { outline, years: List.filled_by(20, at => 2020 + at) })
  tab.resize(1366, 768)
  expect tab.count(css(".year small")) == 20
  expect_amounts_clear(tab)
}
