// A bar for each year's losses, split into what was paid, what was canceled and any deductible.
import icons { Icon }
import ../playhead
import ../rules/field { Dollars }
import ../rules/replay { Season }
import ../store
import ./words { dollars, loss_parts, short_dollars }

// An amount's line of text, with a little to spare, and the premium's line, as percentages of the
// chart's height.
const amount_room = 23.0
const line_room = 2.0

pub view YearChart() {
  live seasons = store.marked.seasons

  // Pooling doesn't change a year's losses, so the bars keep their heights as units are switched.
  live top = store.alone.seasons.map(season => max(season.losses(), season.premium)).max() else 0

  <section class="panel" aria-labelledby="years-title">
    <header>
      <h2 id="years-title">"Losses, year by year"</h2>
      <ul class="legend">
        <li class="of-paid">"Paid"</li>
        <li class="of-canceled">"Canceled by a surplus"</li>
        if store.deductible > 0 { <li class="of-deducted">"Deductible"</li> }
        <li class="of-premium">"Premium, {premium_range(@seasons)} a year"</li>
      </ul>
      if playhead.play.running {
        <button class="small" on.click={playhead.play.stop()}>
          <Icon name={icons.pause}/>"Stop"
        </button>
      } else {
        <button class="small primary" on.click={playhead.play()}>
          <Icon name={icons.play}/>"Play the years"
        </button>
      }
    </header>
    <div class="years">
      for season in @seasons { <YearBar season={season} top={@top}/> }
    </div>
  </section>
}

view YearBar(season: Season, top: Dollars) {
  live summary = "{season.year}: {loss_parts(season)}"

  <button
    class="year plain"
    aria-label={@summary}
    aria-pressed={playhead.year == season.year}
    on.click={playhead.show(season.year)}
  >
    <span class="bar">
      <span class="paid" style.height="{percent(season.payout, top)}%"></span>
      <span class="canceled" style.height="{percent(season.canceled, top)}%"></span>
      if store.deductible > 0 {
        <span class="deducted" style.height="{percent(season.deducted, top)}%"></span>
      }
      if season.losses() > 0 {
        <small style.bottom="{amount_height(season, top)}%">{short_dollars(season.losses())}</small>
      }
      <span class="premium" style.bottom="{percent(season.premium, top)}%"></span>
    </span>
    <span class="label">"{season.year}"</span>
  </button>
}

// An amount sits on its bar, or on the premium's line if that would run through it.
fn amount_height(season: Season, top: Dollars) -> F64 {
  (bar, line) = (percent(season.losses(), top), percent(season.premium, top))
  if line < bar + amount_room { max(bar, line + line_room) } else { bar }
}

fn premium_range(seasons: [Season]) -> Text {
  premiums = seasons.map(season => season.premium)
  (least, most) = (premiums.min() else 0, premiums.max() else 0)
  if least == most { dollars(most) } else { "{dollars(least)} to {dollars(most)}" }
}

fn percent(part: Dollars, whole: Dollars) -> F64 {
  if whole == 0 { 0.0 } else { F64(part) * 100.0 / F64(whole) }
}
