// Says which years have too few yields to be replayed, and what a year needs.
import ../store

pub view YearsLeftOut() {
  live years = store.current.years_left_out()
  live named = @years.map(
    year => "{year} (only {store.current.yield_count(year).with_noun("yield", "yields")})"
  )

  if store.years.is_empty() or not @years.is_empty() {
    <p class="alert warning">
      if not @years.is_empty() { "Left out of the replay: {@named.join(", ")}. " }
      "A year is replayed only if at least half of the farm’s fields have a yield in it, which is {store.current.yields_needed()} of {store.current.fields().size}."
    </p>
  }
}
