// The outline as it's insured, which is the one that all the money is worked out from.
//
// Whether a blank is insured depends on the other fields on its land, and they may be in any unit.
// So that's settled here first, by putting a dash in each blank that isn't.
import ./field { Field, Year }
import ./land { is_insured, key_of, lands, use_of }
import ./outline { Branch, Node, fields_of, times_in }

// For each Land's key, the years in which its blanks aren't insured.
type Idle = Map<Text, Set<Year>>

pub fn as_insured(outline: Node, years: [Year]) -> Node {
  fields = outline.fields()
  var idle: Idle = Map()
  for key, crops in lands(fields) {
    idle[key] = Set.of(years.filter(year => use_of(crops, year) is :harvested | :unknown_crop))
  }

  if idle.is_empty() { outline } else { dash_all(outline, idle) }
}

fn dash_all(node: Node, idle: Idle) -> Node {
  match node {
    :field(field) => :field(dashed(field, idle))
    :branch(branch) =>
      :branch(Branch { ..branch, children: branch.children.map(child => dash_all(child, idle)) })
  }
}

// A field's own yields outrank these dashes.
fn dashed(field: Field, idle: Idle) -> Field {
  key = key_of(field) else return field
  years = idle.get(key) else return field
  Field { ..field, dashes: field.dashes.union(years) }
}
