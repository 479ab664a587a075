// Olsen with a deductible, through the whole page. Its margins are beside `olsen_sheet`.
import test_tabs { BrowserTab, css }
import ./pages {
  arrange_by_crop, enter, open_file, open_olsen, outline_row, payouts, pick, premiums, saved_farm,
  table_rows, verdict, worst_income,
}

with test_tabs

fn set_deductible(tab: BrowserTab, text: Str) {
  tab.click(outline_row("Olsen"))
  enter(tab, "Deductible, $", text)
}

fn open_with(deductible: Int) -> BrowserTab {
  tab = open_olsen("Replay")
  set_deductible(tab, "{deductible}")
  tab
}

// What each year's bar says of itself.
fn bars(tab: BrowserTab) -> List<Text> {
  [1, 2, 3, 4].map(nth => tab.attribute(css(".year:nth-child({nth})"), "aria-label") else "")
}

fn yearly_payouts(tab: BrowserTab) -> List<Text> { bars(tab).map(bar => bar.words().list()[1]) }

fn best_return(tab: BrowserTab) -> List<Text> {
  tab.texts(css(".winner:first-child :is(strong, li)"))
}

fn expect_figures_with_1000(tab: BrowserTab) {
  tab.click("Replay")
  expect yearly_payouts(tab) == ["$3,800", "$0", "$14,000", "$11,000"]
  expect tab.is_visible("Premium, $6,000 a year")
  expect verdict(tab).contains("saved $4,000 in premiums and canceled $7,000 in claims")
  expect tab.is_visible("Worst year’s income, 2025") and worst_income(tab) == "$101,200"
  tab.click(outline_row("Wheat"))
  expect tab.is_visible("It breaks even at 43.8% off.")

  tab.click("Compare")
  expect table_rows(tab, "branch-table")[1] == "Wheat | $4,000 | $7,000 | −$3,000 | 25% | 43.8%"
  expect best_return(tab) == ["+$7,800", "3 fields alone"]
}

test "a deductible comes off the payouts, and what's canceled is still what pooling gives up" {
  tab = open_olsen("Replay")
  expect verdict(tab).contains("saved $4,000 in premiums and canceled $8,000 in claims")
  set_deductible(tab, "1000")
  expect tab.texts(css(".verdict .deductible")) == [
    "A deductible of $1,000 comes off each field’s claim in each year, whether it’s pooled or alone.",
  ]
  expect_figures_with_1000(tab)
}

// Shows a year, and returns its heading and its first unit's row.
fn show(tab: BrowserTab, year: Int) -> List<Text> {
  tab.click(css(".year .label", text: "{year}"))
  tab.texts(css("#year-title")) + table_rows(tab, "unit-table")[..1]
}

test "a unit's losses are in three parts, and no heading gives them all to the wrong one" {
  tab = open_with(1000)
  expect tab.texts(css(".unit-table th"))
    == ["Unit", "Losses", "Surpluses", "Canceled", "Deductible", "Payout", "Premium"]
  expect [2023, 2024, 2025, 2026].flat_map(year => show(tab, year)) == [
    "2023: good land canceled $3,200 of $8,000 in losses",
    "Wheat | $8,000 | $3,200 | $3,200 | $1,000 | $3,800 | $3,000",
    "2024: all $800 of losses was within the deductible",
    "Wheat | $800 | $1,600 | $0 | $800 | $0 | $3,000",
    "2025: good land canceled $3,800 of $19,800 in losses",
    "Wheat | $4,800 | $4,000 | $3,800 | $1,000 | $0 | $3,000",
    "2026: $11,000 of $12,000 in losses was paid, after the deductible",
    "Wheat | $12,000 | $0 | $0 | $1,000 | $11,000 | $3,000",
  ]

  // Nothing is paid, but that isn't all the surplus's doing.
  set_deductible(tab, "4800")
  expect show(tab, 2023)[0] == "2023: good land canceled $3,200 of $8,000 in losses"
}

test "the Deductible column goes with the deductible, even while the units are sorted by it" {
  tab = open_with(1000)
  tab.click("Deductible")
  set_deductible(tab, "0")
  expect tab.texts(css(".unit-table th"))
    == ["Unit", "Losses", "Surpluses", "Canceled", "Payout", "Premium"]
  expect show(tab, 2026)
    == ["2026: all $12,000 of losses was paid", "Wheat | $12,000 | $0 | $0 | $12,000 | $3,000"]
}

test "a larger deductible makes pooling the better plan" {
  tab = open_with(4800)
  expect yearly_payouts(tab) == ["$0", "$0", "$10,200", "$7,200"]
  expect verdict(tab)
    .contains("saved $4,000 in premiums and canceled $3,200 in claims. That’s $800 better")
  tab.click("Compare")
  expect table_rows(tab, "branch-table")[1] == "Wheat | $4,000 | $3,200 | +$800 | 25% | 20%"
  expect best_return(tab) == ["−$6,600", "Wheat", "1 field alone"]

  for crop in ["Wheat", "Canola"] { tab.click("Insure {crop} as one unit") }
  expect payouts(tab) == "$20,600"
  expect verdict(tab).starts_with("Every field stands alone, so no claim is canceled.")
}

// South and East both have losses in 2025. With one deductible for the unit, it would be paid
// $11,000, which is more than the $10,200 that they're paid apart.
test "making the whole farm one unit spares it no deductible" {
  tab = open_with(4800)
  tab.click("Insure Olsen as one unit")
  expect yearly_payouts(tab) == ["$0", "$0", "$6,200", "$7,200"]
  expect show(tab, 2025)[1] == "Olsen | $19,800 | $4,000 | $4,000 | $9,600 | $6,200 | $7,000"
}

test "a field that wasn't grown has no part in a claim" {
  tab = open_with(1000)
  tab.click("Yields")
  tab.type("South in 2023", "-")
  tab.click("Replay")
  expect yearly_payouts(tab)[0] == "$7,000" and tab.is_visible("Premium, $5,000 to $6,000 a year")
  expect verdict(tab).contains("saved $3,000 in premiums and canceled $3,800 in claims")
}

test "a deductible with a comma is saved as another row is clicked" {
  tab = open_olsen("Replay")
  tab.click(outline_row("Olsen"))
  tab.type("Deductible, $", "1,500")
  tab.click(outline_row("Wheat"))
  expect payouts(tab) == "$27,300" and verdict(tab).contains("canceled $6,500 in claims")
}

test "anything but whole dollars up to a million is refused, and changes nothing" {
  tab = open_with(1000)
  before = saved_farm(tab)
  for text in ["-1", "12.50", "1000001", "abc", ""] {
    set_deductible(tab, text)
    tab.press("tab")
    expect saved_farm(tab) == before and tab.value("Deductible, $") == "1000"
  }
}

test "the deductible survives Arrange and a saved file, and can be undone" {
  tab = open_with(1000)
  tab.click("Arrange")
  arrange_by_crop(tab)
  pick(tab, "Save the farm to a file")
  pick(tab, "Open the example")
  tab.click("Replace")
  open_file(tab, "Olsen.json", tab.downloads()[0].body)
  expect_figures_with_1000(tab)

  set_deductible(tab, "1000000")
  expect premiums(tab) == "$24,000" and payouts(tab) == "$0"
  expect verdict(tab).contains("canceled $0 in claims")
  tab.click("Undo")
  expect tab.value("Deductible, $") == "1000"
  expect_figures_with_1000(tab)
}

test "a new farm, the examples and a sheet don't take the last farm's deductible" {
  tab = open_with(1000)
  next = each(
    "Start a new farm",
    "Open the example",
    "Open the rotating example",
    "Export fields and yields as CSV",
  )
  pick(tab, next)
  if next.ends_with("CSV") { open_file(tab, "Olsen.csv", tab.downloads()[0].body) }
  tab.click("Replace")
  expect saved_farm(tab).deductible == 0 and tab.count(css(".deductible")) == 0
}

test "only the farm's own row has a deductible" {
  tab = open_with(1000)
  tab.click(outline_row("Wheat"))
  expect tab.is_visible("Discount, %") and not tab.is_visible("Deductible, $")
}
