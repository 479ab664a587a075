// The outline as it's insured, which is the one that all the money is worked out from.
//
// Whether a blank is insured depends on the other fields on its land, and they may be in any unit.
// So that's settled here first, by putting a dash in each blank that isn't.
import ./field { Field, Id, Year }
import ./land { has_one_yield_a_year, is_insured, land_key, lands, on_land, use_of }
import ./outline { Branch, Node, fields_of, times_in }
import ./unit { area_of, crop_value, lost, undiscounted }

part proofs/cover

// For each Land's key, the years in which its blanks aren't insured.
type Idle = Map<Text, Set<Year>>

// Whether two outlines differ in nothing but their fields' dashes.
spec fn is_same_but_dashes(after: Node, before: Node) -> Bool {
  match before {
    :field(was) => after is :field(now) and identical(now, Field { ..was, dashes: now.dashes })
    :branch(was) => after is :branch(now)
      and now.id == was.id
      and now.name == was.name
      and now.discount == was.discount
      and now.children.size == was.children.size
      and every at, child in was.children { is_same_but_dashes(now.children[at], child) }
  }
}

// Whether some fields are a farm's own, with a dash in a year just where they aren't insured.
pub spec fn is_cover_of(covered: [Field], fields: [Field], year: Year) -> Bool {
  covered.size == fields.size and every at, field in fields {
    identical(covered[at], Field { ..field, dashes: covered[at].dashes })
      and covered[at].is_grown(year) == is_insured(fields, field, year)
  }
}

pub fn as_insured(outline: Node, years: [Year]) -> Node {
  claim identical(result, outline) or is_same_but_dashes(result, outline)
  claim every id: Id { times_in(result, id) == times_in(outline, id) }
  claim every year in years { is_cover_of(fields_of(result), fields_of(outline), year) }
  claim if every field in fields_of(outline) { field.land is none } { identical(result, outline) }

  fields = outline.fields()
  idle = idle_years(fields, years)
  covered = if idle.is_empty() { outline } else { dash_all(outline, idle) }
  prove every year in years { is_cover_of(fields_of(covered), fields, year) } by {
    dashes_cover(fields_of(covered), fields, idle, year)
  }

  covered
}

fn idle_years(fields: [Field], years: [Year]) -> Idle {
  claim every year in years { is_idle_in(result, fields, year) }
  claim if every field in fields { field.land is none } { result.is_empty() }

  var idle: Idle = Map()
  by_land = lands(fields)
  for key, crops in by_land {
    invariant every done: Text {
      idle.has(done) == (by_land.has(done) and not _rest.has(done))
    }

    invariant every done, found in idle {
      every year in years {
        found.has(year) == are_blanks_idle(on_land(fields, done), year)
      }
    }

    idle[key] = idle_years_on(crops, years)
  }

  idle
}

fn idle_years_on(crops: [Field], years: [Year]) -> Set<Year> {
  claim every year in years { result.has(year) == are_blanks_idle(crops, year) }

  Set.of(years.filter(year => use_of(crops, year) is :has_yield | :unknown_crop))
}

fn dash_all(node: Node, idle: Idle) -> Node {
  claim is_same_but_dashes(result, node)
  claim every id: Id { times_in(result, id) == times_in(node, id) }
  claim are_dashed(fields_of(result), fields_of(node), idle)

  match node {
    :field(field) => :field(dashed(field, idle))
    :branch(branch) => {
      var children = List<Node>()
      for at, child in branch.children {
        invariant children.size == at
        invariant are_dashed(
          children.flat_map(done => fields_of(done)),
          branch.children[..at].flat_map(done => fields_of(done)),
          idle,
        )

        children.push(dash_all(child, idle))
      }

      :branch(Branch { id: branch.id, name: branch.name, discount: branch.discount, children })
    }
  }
}

// A field's own yields outrank these dashes.
fn dashed(field: Field, idle: Idle) -> Field {
  claim is_dashed(result, field, idle)

  key = land_key(field) else return field
  years = idle.get(key) else return field
  Field { ..field, dashes: field.dashes.union(years) }
}
