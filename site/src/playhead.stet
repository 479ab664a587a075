// The year that's on show, and playing through the years in turn.
import ./rules/field { Year }
import ./store

const time_per_year = 1.8s

// The page opens on the year that pooling cost the most, and stays there while the units change.
var chosen: Year? = store.marked.costliest()?.year

pub live year = if @chosen is some(chosen) and store.replayed_years.has(chosen) {
  some(chosen)
} else {
  store.replayed_years.last()
}

pub fn show(year: Year) {
  play.stop()
  @chosen = year
}

pub fn show_costliest() {
  play.stop()
  @chosen = store.marked.costliest()?.year
}

pub action play() {
  restart if running

  for year in copy store.replayed_years {
    @chosen = year
    await sleep(time_per_year)
  }
}
