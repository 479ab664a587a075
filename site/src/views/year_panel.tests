import test_tabs { BrowserTab, css, role, wait }
import ../pages { open_farm, open_small_farm, table_rows }
import ../rules/farm { Farm }
import ../rules/field { Field }
import ../rules/helpers { branch_of, plain_field }
import ../rules/outline { Node }

with test_tabs

fn headline_of(tab: BrowserTab) -> Text { tab.texts(css("#year-title")).join("") }

test "a year's units are reckoned in the table and on their signposts" {
  tab = open_small_farm()
  expect headline_of(tab) == "2020: good land canceled $5,000 of $11,000 in losses"
  expect table_rows(tab, "unit-table") == [
    "Wheat | $10,000 | $4,000 | $4,000 | $6,000 | $3,000",
    "Canola | $1,000 | $9,000 | $1,000 | $0 | $3,200",
  ]
  expect tab.texts(css(".signpost > *"))
    == ["Wheat", "$6,000 paid", "$4,000 canceled", "Canola", "$1,000 canceled"]
  expect tab.texts(css(".earth small")) == ["−$10k", "+$4k", "+$9k", "−$1k"]
}

test "the headline follows the year and the units" {
  tab = open_small_farm()
  tab.click("Insure Small farm as one unit")
  expect headline_of(tab) == "2020: good land canceled all $11,000 of losses"
  tab.click("2021: $20,000 paid, $0 canceled")
  expect headline_of(tab) == "2021: all $20,000 of losses was paid"
}

fn area(tab: BrowserTab, selector: Str) -> F64 {
  box = tab.bounding_box(css(selector))
  box.width * box.height
}

test "areas on the screen are in proportion to dollars" {
  wide = Field { ..plain_field(1, [30]), acres: 300 }
  outline = branch_of(0, "Farm", 0, [
    :field(wide),
    :field(plain_field(2, [55])),
    :field(plain_field(3, [])),
  ])
  tab = open_farm(Farm { outline, pooled: Set.of([0]), years: [2020] })

  // A $30,000 hole is half filled by all of a $15,000 hill.
  hill = area(tab, ".plot:nth-child(2) .above .earth")
  expect (area(tab, ".plot:nth-child(1) .below .earth") / hill - 2.0).abs() < 0.05
  expect (area(tab, ".plot:nth-child(1) .below .canceled") / hill - 1.0).abs() < 0.05
  expect (area(tab, ".plot:nth-child(2) .above .canceled") / hill - 1.0).abs() < 0.05
  expect area(tab, ".plot:nth-child(1) .above .earth") == 0.0

  expect tab.attribute(css(".plot:nth-child(1)"), "aria-label")
    == "Field 1 yielded 30 against a guarantee of 40: −$30,000 on 300 acres."
  expect tab.attribute(css(".plot:nth-child(3)"), "aria-label")
    == "Field 3 has no yield for 2020, so it counts as meeting its guarantee."
}

test "the top of each hole is its deductible, in proportion to dollars" {
  wide = Field { ..plain_field(1, [30]), acres: 300 }
  fields = [Node.field(wide), :field(plain_field(2, [55])), :field(plain_field(3, [35]))]
  outline = branch_of(0, "Farm", 0, fields)
  tab = open_farm(Farm { outline, pooled: Set.of([0]), years: [2020], deductible: 7500 })
  expect tab.texts(css(".signpost > *"))
    == ["Farm", "$7,500 paid", "$15,000 canceled", "$12,500 deductible"]
  expect tab.is_visible(css("[aria-labelledby=year-title] .of-deducted"))

  // The $15,000 hill all goes into the $30,000 hole, since the $5,000 one claims nothing.
  hill = area(tab, ".plot:nth-child(2) .above .earth")
  for (nth, part, amount) in [
    (1, "deducted", 7500), (1, "canceled", 15_000), (3, "deducted", 5000), (3, "canceled", 0),
  ] {
    expect (
      area(tab, ".plot:nth-child({nth}) .below .{part}") / hill - F64(amount) / 15_000.0
    ).abs() < 0.02
  }

  expect tab.bounding_box(css(".plot:first-child .below .deducted")).y
    == tab.bounding_box(css(".plot:first-child .below .earth")).y
  expect tab.attribute(css(".plot:first-child"), "aria-label")
    == "Field 1 yielded 30 against a guarantee of 40: −$30,000 on 300 acres. The deductible leaves $7,500 of that with the farmer."
}

test "a good year has no loss to show" {
  tab = open_farm(Farm {
    outline: branch_of(0, "Farm", 0, [:field(plain_field(1, [41]))]),
    years: [2020],
  })

  expect headline_of(tab) == "2020: no field fell below its guarantee"
  expect tab.texts(css(".signpost > *")) == ["Field 1", "No loss"]
}

test "the keys reach a field's exact loss, as the pointer does" {
  tab = open_small_farm()

  // Going to the landscape scrolls the page, and a scroll hides any tooltip, so that has to end
  // first.
  tab.focus("The fields in 2020")
  wait(1s)
  tab.press("tab")
  wait(1s)
  expect tab.texts(role(:tooltip))
    == ["Hill yielded 30 against a guarantee of 40: −$10,000 on 100 acres."]
}
