import test_tabs { BrowserTab, css, wait }
import ../pages { open_small_farm }

with test_tabs

fn year_on_show(tab: BrowserTab) -> Text {
  tab.texts(css(".year[aria-pressed=true] .label")).join("")
}

fn styles(tab: BrowserTab, part: Str) -> List<Text> {
  [1, 2, 3].map(n => tab.attribute(css(".year:nth-child({n}) .{part}"), "style") else "")
}

test "each year's bar is drawn from its payout and what was canceled" {
  tab = open_small_farm()
  expect tab.texts(css(".year small")) == ["$11k", "$20k", "$12k"]
  expect styles(tab, "paid") == ["height: 30%;", "height: 100%;", "height: 35%;"]
  expect styles(tab, "canceled") == ["height: 25%;", "height: 0%;", "height: 25%;"]
  expect styles(tab, "premium") == ["bottom: 31%;", "bottom: 31%;", "bottom: 31%;"]
  expect tab.is_visible("Premium, $6,200 a year")
}

test "the costliest year shows first, and stays as the units change" {
  tab = open_small_farm()
  expect year_on_show(tab) == "2020"
  tab.click("Insure Wheat as one unit")
  expect year_on_show(tab) == "2020"
}

test "playing goes through the years once, and picking a year stops it" {
  tab = open_small_farm()
  tab.click("Play the years")
  wait(2s)
  expect year_on_show(tab) == "2021"
  wait(4s)
  expect year_on_show(tab) == "2022"

  tab.click("Play the years")
  tab.click("2021: $20,000 paid, $0 canceled")
  wait(10s)
  expect year_on_show(tab) == "2021" and tab.is_visible("Play the years")
}
