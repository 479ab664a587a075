import test_tabs { css, open_tab, role, wait }
import ../pages {
  enter, open_farm, open_small_farm, outline_row, saved_farm, spread_of_widths, table_rows, totals,
  units_in_outline, verdict,
}
import ../rules/editing
import ../rules/farm { Farm }
import ../rules/helpers { branch_of, farm_with_blanks, plain_field, small_farm }
import ../rules/outline { Node }
import ../rules/unit { Percent }

with test_tabs

test "every level is compared with the best plans and the marked one" {
  tab = open_small_farm()
  tab.click("Compare")
  expect table_rows(tab, "plan-table") == [
    "Every field alone | 4 | $24,000 | $43,000 | +$19,000 | $152,000 in 2021 | Use",
    "By crop | 2 | $18,600 | $33,000 | +$14,400 | $153,800 in 2021 | In use",
    "Whole farm | 1 | $12,000 | $24,000 | +$12,000 | $156,000 in 2021 | Use",
    "Best return | 3 | $21,600 | $42,000 | +$20,400 | $152,800 in 2021 | Use",
    "Best worst year | 1 | $12,000 | $24,000 | +$12,000 | $156,000 in 2021 | Use",
    "As marked now | 2 | $18,600 | $33,000 | +$14,400 | $153,800 in 2021 | In use",
  ]
  expect tab.texts(css(".best")) == ["$156,000", "+$20,400", "$156,000"]
  expect tab.texts(css(".winner :is(strong, li)"))
    == ["+$20,400", "Canola", "2 fields alone", "$156,000", "Small farm"]
}

test "using a plan marks the outline that way" {
  tab = open_small_farm()
  tab.click("Compare")
  tab.click(css(".winner:first-child button"))
  expect units_in_outline(tab) == ["Hill", "Flat", "Canola"]
  expect tab.texts(css(".winner:first-child .in-use")) == ["In use"]

  tab.click("Use Whole farm")
  expect units_in_outline(tab) == ["Small farm"]
}

test "each best plan says that nothing beats it, and using it gives the figure that it showed" {
  tab = open_farm(Farm { ..small_farm(), pooled: Set.of([10, 11]) })
  tab.click("Compare")
  expect tab.texts(css(".winner .note")) == [
    "Payouts less premiums, over 3 harvests. No other way of marking this outline returns more.",
    "Crop and payouts less premiums, in 2021. No other way of marking this outline has a better worst year.",
  ]

  // Wheat's mark was hidden under the farm's, and mustn't come back. $42,000 − $21,600 = $20,400.
  tab.click(css(".winner:first-child button"))
  expect saved_farm(tab).pooled == Set.of([12])
  expect totals(tab) == ["3", "$21,600", "$42,000", "$152,800"]

  tab.click(css(".winner:last-child button"))
  expect totals(tab) == ["1", "$12,000", "$24,000", "$156,000"]
}

test "each plan's payouts are shown for every year" {
  tab = open_small_farm()
  tab.click("Compare")
  expect table_rows(tab, "payout-table")[..4] == [
    "Every field alone | $11k | $20k | $12k",
    "By crop | $6k | $20k | $7k",
    "Whole farm | $0 | $20k | $4k",
    "Best return | $10k | $20k | $12k",
  ]

  // The whole farm is also the plan with the best worst year, so its bar is drawn twice.
  third_paid = `[data-tip="$4,000 paid, $8,000 canceled"] .shares > [style="width: 33.3%;"]`
  expect tab.count(css(third_paid)) == 2
}

test "a deductible has its own share of each year's losses" {
  tab = open_farm(Farm { ..small_farm(), deductible: 2000 })
  tab.click("Compare")
  expect table_rows(tab, "payout-table")[..3] == [
    "Every field alone | $8k | $12k | $10k",
    "By crop | $4k | $12k | $5k",
    "Whole farm | $0 | $12k | $2k",
  ]

  cell = `[aria-rowindex="4"] [data-tip="$2,000 paid, $8,000 canceled, $2,000 deductible"]`
  expect tab.attribute(css("{cell} .deducted"), "style") == "width: 16.7%;"
  expect tab.is_visible("Share within the deductible")

  // What was canceled shows between the other two.
  (bar, part) = (tab.bounding_box(css("{cell} .shares")), tab.bounding_box(css("{cell} .deducted")))
  expect (bar.x + bar.width - part.x - part.width).abs() < 0.5
}

test "each branch shows what it saves, what it cancels and the discount that it needs" {
  tab = open_small_farm()
  tab.click("Compare")
  expect table_rows(tab, "branch-table") == [
    "Small farm | $12,000 | $19,000 | −$7,000 | 50% | 79.2%",
    "Wheat | $3,000 | $9,000 | −$6,000 | 25% | 75%",
    "Canola | $2,400 | $1,000 | +$1,400 | 20% | 8.4%",
  ]
}

test "a branch's gauge draws its discount against the one that it needs" {
  tab = open_small_farm()
  tab.click("Compare")
  wheat = `.branch-table tr[aria-rowindex="3"]`
  expect tab.attribute(css("{wheat} .offered"), "style") == "width: 25%;"
  expect tab.attribute(css("{wheat} .needed"), "style") == "width: 75%;"
}

test "a branch that cancels more than its whole premium can't break even" {
  fields = [Node.field(plain_field(1, [30])), :field(plain_field(2, [50]))]
  tab = open_farm(Farm { outline: branch_of(0, "Home", 10, fields), years: [2020] })
  tab.click("Compare")
  expect table_rows(tab, "branch-table") == ["Home | $400 | $10,000 | −$9,600 | 10% | over 100%"]
  tab.click(outline_row("Home"))
  expect tab.is_visible("No discount covers what it cancels.")
}

test "the keys reach a plan's exact payout in a year, as the pointer does" {
  tab = open_small_farm()
  tab.click("Compare")

  // Going to the table scrolls the page, and a scroll hides any tooltip, so that has to end first.
  tab.focus(role(:region, "Payouts by year"))
  wait(1s)
  tab.press("tab")
  wait(1s)
  expect tab.texts(role(:tooltip)) == ["$11,000 paid, $0 canceled"]
}

test "a farm with thousands of empty branches is compared" {
  set_time_limit(120s)
  empty = List.filled_by(20_000, at => branch_of(at + 2, "Empty", 0, []))
  outline = branch_of(0, "Farm", 0, [Node.field(plain_field(1, [30]))] + empty)
  tab = open_farm(Farm { outline, years: [2020] })
  tab.click("Compare")
  expect tab.texts(css(".winner strong")) == ["+$8,000", "$38,000"]
  expect not tab.has_text(css(".winners"), "too large to search in full")
}

test "the outline with the most branches that hold fields is compared" {
  set_time_limit(120s)
  children = List.filled_by(200, at => {
    var node = Node.field(plain_field(at + 1, [30]))
    for level in 1..=5 {
      node = branch_of(1000 * level + at, "Branch", Percent.units(level), [node])
    }

    node
  })

  tab = open_farm(Farm { outline: branch_of(0, "Farm", 0, children), years: [2020] })
  tab.click("Compare")

  // Each field is paid $10,000 and is charged $2,000, since a branch of one field has no discount.
  expect tab.texts(css(".winner strong")) == ["+$1,600,000", "$7,600,000"]
}

test "a branch that's left with one field saves nothing, but keeps its discount" {
  tab = open_tab("/")
  tab.click(outline_row("Stone pile"))
  tab.click("Remove field")
  tab.click("Compare")
  expect table_rows(tab, "branch-table")[8] == "Barley · Sand Ridge | $0 | $0 | $0 | 10% | 0%"
  level = table_rows(tab, "plan-table")[1]
  expect level.starts_with("By crop and location | 6 | $582,624 |") and level.contains("+$55,992")

  tab.click("Undo")
  expect table_rows(tab, "branch-table")[8].starts_with("Barley · Sand Ridge | $5,760 |")
}

test "a blank pays its full premium, in the verdict, the plans and the discount that's needed" {
  tab = open_farm(farm_with_blanks())
  tab.click("Compare")
  expect verdict(tab)
    == "Over 2 harvests, pooling would have saved $2,500 in premiums and canceled $2,000 in claims. That’s $500 better than insuring each field alone."
  expect table_rows(tab, "plan-table")[..4] == [
    "Every field alone | 3 | $12,000 | $11,000 | −$1,000 | $115,000 in 2025 | Use",
    "Whole farm | 1 | $9,500 | $9,000 | −$500 | $115,000 in 2025 | In use",
    "Best return | 1 | $9,500 | $9,000 | −$500 | $115,000 in 2025 | In use",
    "Best worst year | 1 | $9,500 | $9,000 | −$500 | $115,000 in 2025 | In use",
  ]
  expect table_rows(tab, "branch-table") == ["Home | $2,500 | $2,000 | +$500 | 25% | 20%"]
}

test "the outline with the most branches that pool fields is compared" {
  set_time_limit(120s)
  children = List.filled_by(100, at => {
    var nodes = [1, 2].map(nth => Node.field(plain_field(2 * at + nth, [30])))
    for level in 1..=5 {
      nodes = [branch_of(1000 * level + at, "Branch", Percent.units(level), nodes)]
    }

    nodes[0]
  })

  tab = open_farm(Farm { outline: branch_of(0, "Farm", 0, children), years: [2020] })
  tab.click("Compare")

  // Each field is paid $10,000, and its best discount takes $10 off its $2,000.
  expect tab.texts(css(".winner strong")) == ["+$1,602,000", "$7,602,000"]
}

test "a discount of 0 rules a branch out of both best plans, but not out of the levels" {
  tab = open_tab("/")
  tab.click("Compare")
  expect tab.texts(css(".winner strong")) == ["+$66,976", "$873,380"]
  expect tab.texts(css(".winners + .note")) == [
    "Neither plan uses a branch that saves no premium. To rule out a unit that no insurer sells, set its discount to 0.",
  ]

  tab.click(outline_row("Example farm"))
  enter(tab, "Discount, %", "0")
  expect tab.texts(css(".winner:last-child :is(strong, li)"))
    == ["$864,968", "Wheat", "Canola", "Barley"]

  var farm = saved_farm(tab)
  for place in farm.outline.places().filter(place => place.is_branch) {
    editing.set_discount(edit farm, place.id, 0)
  }

  tab.store(:local, "farm", farm.to_json())
  expect tab.texts(css(".winner li")) == ["12 fields alone", "12 fields alone"]
  expect tab.texts(css(".plan-table td:nth-child(2)")) == ["12", "6", "3", "1", "12", "12", "3"]
  expect tab.texts(css(".plan-table td:nth-child(5)"))[4..6] == ["+$18,128", "+$18,128"]
}

test "the example's yearly payouts have columns of one width" {
  tab = open_tab("/")
  tab.resize(1366, 768)
  tab.click("Compare")
  expect spread_of_widths(tab, ".payout-table thead th:not(:first-child)") <= 1.0
}
