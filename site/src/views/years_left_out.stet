// Says which years have too few yields to be replayed, and what a year needs.
import ../rules/farm { yields_needed }
import ../rules/field { Year }
import ../store

pub view YearsLeftOut() {
  live years = store.current.years_left_out()
  live fields = store.current.fields()

  // Then every field is a piece of land that's farmed each year, so all years need as many yields.
  live is_steady = @fields.all(field => field.land is none and field.dashes.is_empty())

  if store.replayed_years.is_empty() or not @years.is_empty() {
    <p class="alert warning">
      if not @years.is_empty() {
        "Left out of the replay: {@years.map(year => named(year, @is_steady)).join(", ")}. "
      }
      if @is_steady {
        "A year is replayed only if at least half of the farm’s fields have a yield in it, which is {yields_needed(@fields.size)} of {@fields.size}."
      } else {
        "A year is replayed only if it has yields for at least half of the pieces of land that were farmed."
      }
    </p>
  }
}

fn named(year: Year, is_steady: Bool) -> Text {
  yields = store.current.yield_count(year).with_noun("yield", "yields")
  if is_steady { return "{year} (only {yields})" }
  "{year} (only {yields} on {store.current.farmed_count(year)} pieces of land)"
}
