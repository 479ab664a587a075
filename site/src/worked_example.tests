// The worked example in README.md, step by step.
import test_tabs { css }
import ./pages { open_olsen, payouts, premiums, table_rows, units_in_outline, verdict }

with test_tabs

test "Olsen goes from a CSV file to the verdict and the best plans" {
  tab = open_olsen("Replay")
  expect units_in_outline(tab) == ["Wheat", "Canola"]
  expect verdict(tab)
    == "Over 4 harvests, pooling would have saved $4,000 in premiums and canceled $8,000 in claims. That’s $4,000 worse than insuring each field alone."
  expect premiums(tab) == "$24,000" and payouts(tab) == "$32,600"

  tab.click(css(".year .label", text: "2023"))
  expect table_rows(tab, "unit-table")[0] == "Wheat | $8,000 | $3,200 | $3,200 | $4,800 | $3,000"

  tab.click("Compare")
  expect tab.texts(css(".winner :is(strong, li)"))
    == ["+$12,600", "3 fields alone", "$103,000", "Wheat", "1 field alone"]
  expect tab.has_text(css(".winner:last-child .note"), "in 2025.")
  expect tab.texts(css(".plan-table td:is(:first-child, :nth-child(5))"))[..8] == [
    "Every field alone", "+$12,600", "By crop and location", "+$4,600",
    "By crop and location, level 1", "+$8,600", "Whole farm", "+$100",
  ]
  expect table_rows(tab, "branch-table")[1] == "Wheat | $4,000 | $8,000 | −$4,000 | 25% | 50%"

  tab.click(css(".winner:first-child button"))
  expect verdict(tab).starts_with("Every field stands alone, so every loss is paid.")
}
