import random
import test_tabs { BoundingBox, BrowserTab, css, open_tab, role, wait }
import ../pages { open_farm }
import ../rules/farm { Farm }
import ../rules/field { Acres, Field, Yield }
import ../rules/helpers { branch_of, plain_field, units_of }
import ../rules/outline { Node }
import ./words { dollars, plain, signed_dollars }

with test_tabs

const crops: List<Text> = ["Wheat", "Canola", "Barley", "Yellow peas"]
const sizes: List<Acres> = [80, 160, 320]

// A unit for each crop, with this many fields. They're of 80, 160 and 320 acres in turn.
fn prairie_farm(field_counts: [Int]) -> Farm {
  var rng = random.new(3), id = 0, branches = List<Node>()
  for at, count in field_counts {
    var fields = List<Node>()
    for nth in 0..count {
      id += 1
      fields.push(:field(Field {
        ..plain_field(id, [Yield.units(100 + rng.below(500))]),
        name: "{["NW", "NE", "SW", "SE"][id % 4]} {16 + id / 4}-34-5",
        acres: sizes[nth % 3],
      }))
    }

    branches.push(branch_of(100 + at, crops[at], 20, fields))
  }

  pooled = Set.of(branches.map(branch => branch.id()))
  Farm { outline: branch_of(0, "Prairie", 0, branches), pooled, years: [2020] }
}

fn is_inside(inner: BoundingBox, outer: BoundingBox) -> Bool {
  inner.x >= outer.x - 0.5
    and inner.x + inner.width <= outer.x + outer.width + 0.5
    and inner.y >= outer.y - 0.5
    and inner.y + inner.height <= outer.y + outer.height + 0.5
}

fn has_every_unit_in_view(tab: BrowserTab) -> Bool {
  frame = tab.bounding_box(css(".scroller"))
  tab.bounding_boxes(css(".paddock, .signpost")).all(box => is_inside(box, frame))
}

test "forty fields in four units are all in view, and each unit is named" {
  tab = open_farm(prairie_farm([10, 10, 10, 10]))
  tab.resize(1366, 768)
  expect has_every_unit_in_view(tab) and not tab.overflows_horizontally(css(".scroller, .plot"))
  expect tab.texts(css(".signpost b")) == crops
}

// Each label is whole in its own room or else out of it, and nothing spills onto a neighbor.
fn expect_nothing_cut_off(tab: BrowserTab) {
  expect not tab.overflows_horizontally(css(".plot, .signpost, .signpost > *"))
  for label in [".name", "small"] {
    names = tab.texts(css(".plot:has({label}) .name"))
    rooms = tab.bounding_boxes(css(".plot :has(> {label})"))
    for at, text in tab.bounding_boxes(css(".plot {label}")) {
      if text.overlaps(rooms[at]) {
        expect is_inside(text, rooms[at])
        expect not tab.overflows_horizontally(css(".plot[aria-label^='{names[at]}'] {label}"))
      }
    }
  }
}

test "however forty fields are shared among four units, each unit is in view with its figures" {
  set_time_limit(120s)
  counts: List<Int> = each([10, 10, 10, 10], [1, 2, 3, 34], [36, 2, 1, 1])
  farm = Farm { ..prairie_farm(counts), deductible: each(0, 2500) }
  tab = open_farm(farm)
  tab.resize(1366, 768)
  expect has_every_unit_in_view(tab) and not tab.is_visible(css(".more"))
  expect_nothing_cut_off(tab)

  signs = tab.texts(css(".signpost"))
  for at, unit in units_of(farm) {
    settlement = unit.settle(farm.deductible, 2020)
    expect signs[at].starts_with(crops[at])
    expect signs[at].contains("{dollars(settlement.payout)} paid") == (settlement.payout > 0)
    expect signs[at].contains("{dollars(settlement.canceled)} canceled")
      == (settlement.canceled > 0)
    expect signs[at].contains("{dollars(settlement.deducted)} deductible")
      == (settlement.deducted > 0)
  }
}

test "in any window, nothing is cut off, and the page says so just when there's more" {
  set_time_limit(120s)
  farm = prairie_farm([2, 4, 6, 8])
  tab = open_farm(Farm { ..farm, pooled: each(farm.pooled, Set.of([102]), Set()) })
  for width in [390, 1024, 2400] {
    tab.resize(width, 768)
    wait(1s)
    expect tab.is_visible(css(".more")) == not has_every_unit_in_view(tab)
    expect not tab.overflows_horizontally(css("html"))
    expect_nothing_cut_off(tab)
  }
}

test "among forty fields, width is still acres and area is still dollars" {
  farm = prairie_farm([1, 2, 3, 34])
  tab = open_farm(farm)
  tab.resize(1366, 768)
  wait(1s)
  (plots, earth) = (tab.bounding_boxes(css(".plot")), tab.bounding_boxes(css(".earth:has(small)")))
  fields = farm.fields()
  for at, field in fields {
    expect (plots[at].width / plots[0].width - F64(field.acres.units) / 800.0).abs() < 0.02
  }

  // A sliver's height is too near to a pixel to measure.
  margins = fields.map(field => F64(field.margin(2020).abs())).filter(margin => margin > 0.0)
  scales = List
    .filled_by(margins.size, at => at)
    .filter(at => earth[at].height > 10.0)
    .map(at => earth[at].width * earth[at].height / margins[at])
  expect scales.size > 20 and scales.all(scale => (scale / scales[0] - 1.0).abs() < 0.03)
}

test "the pointer and Tab both reach the exact figures of each of forty fields" {
  set_time_limit(120s)
  farm = prairie_farm([1, 2, 3, 34])
  tab = open_farm(farm)
  tab.resize(1366, 1400)
  tab.focus("The fields in 2020")
  stories = farm.fields().map(field => {
    "{field.name} yielded {plain(field.yields[2020])} against a guarantee of 40: "
      + "{signed_dollars(field.margin(2020))} on {plain(field.acres)} acres."
  })

  for story in stories {
    tab.press("tab")
    wait(1s)
    expect tab.texts(role(:tooltip)) == [story]
  }

  for story in stories {
    tab.hover(css(".plot[aria-label='{story}']"))
    wait(1s)
    expect tab.texts(role(:tooltip)) == [story]
  }
}

test "the example's labels all fit, and so do its fields when each stands alone" {
  tab = open_tab("/")
  tab.resize(1366, 768)
  (rooms, texts) =
    (tab.bounding_boxes(css(".plot .label")), tab.bounding_boxes(css(".plot .label > *")))
  expect texts.size == 24 and every at, text in texts { is_inside(text, rooms[at]) }

  for crop in ["Wheat", "Canola", "Barley"] { tab.click("Insure {crop} as one unit") }
  expect has_every_unit_in_view(tab)
}
