import random
import test_tabs { BoundingBox, BrowserTab, css }
import ../pages { open_farm }
import ../rules/farm { Farm }
import ../rules/field { Acres, Field, Yield }
import ../rules/helpers { branch_of, plain_field }
import ../rules/outline { Node }

with test_tabs

const crops: List<Text> = ["Wheat", "Canola", "Barley", "Yellow peas"]
const sizes: List<Acres> = [80, 160, 320]

// A unit for each crop, with this many fields. They're of 80, 160 and 320 acres in turn.
fn prairie_farm(field_counts: [Int]) -> Farm {
  var rng = random.new(3), id = 0, branches = List<Node>()
  for at, count in field_counts {
    var fields = List<Node>()
    for nth in 0..count {
      id += 1
      fields.push(:field(Field {
        ..plain_field(id, [Yield.units(100 + rng.below(500))]),
        name: "{["NW", "NE", "SW", "SE"][id % 4]} {16 + id / 4}-34-5",
        acres: sizes[nth % 3],
      }))
    }

    branches.push(branch_of(100 + at, crops[at], 20, fields))
  }

  pooled = Set.of(branches.map(branch => branch.id()))
  Farm { outline: branch_of(0, "Prairie", 0, branches), pooled, years: [2020] }
}

fn is_inside(inner: BoundingBox, outer: BoundingBox) -> Bool {
  inner.x >= outer.x - 0.5
    and inner.x + inner.width <= outer.x + outer.width + 0.5
    and inner.y >= outer.y - 0.5
    and inner.y + inner.height <= outer.y + outer.height + 0.5
}

fn has_every_unit_in_view(tab: BrowserTab) -> Bool {
  frame = tab.bounding_box(css(".scroller"))
  tab.bounding_boxes(css(".paddock, .signpost")).all(box => is_inside(box, frame))
}

test "forty fields in four units are all in view, and each unit is named" {
  tab = open_farm(prairie_farm([10, 10, 10, 10]))
  tab.resize(1366, 768)
  expect has_every_unit_in_view(tab) and not tab.overflows_horizontally(css(".scroller, .plot"))
  expect tab.texts(css(".signpost b")) == crops
}
