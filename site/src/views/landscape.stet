// Draws the year that's on show as hills and holes, with a fence between units.
import browser
import icons { Icon }
import ../rules/field { Deductible, Year }
import ../rules/terrain { Frontage, Paddock, Plot, Scale, frontages }
import ../rules/unit { Unit, standing_in }
import ../store
import ./words { dollars, plain, short_dollars, signed_dollars }

pub view Landscape(year: Year) {
  live units = standing_in(store.units, year)
  live scale = Scale(store.current.fields(), store.replayed_years)
  live paddocks = @units.map(unit => Paddock(unit, store.deductible, year, @scale))
  live sky = @scale.highest / (@scale.highest + @scale.deepest)
  live shares = frontages(@units)
  live letters = letters_across(@units, @shares, store.deductible > 0)

  var frame_width = 0, land_width = 0

  if @land_width > @frame_width {
    <p class="note more">
      <Icon name={icons.move_horizontal}/>"It doesn’t all fit. Scroll sideways to see more."
    </p>
  }
  <div
    class="scroller"
    tabindex="0"
    role="group"
    aria-label="The fields in {year}"
    on.mount={ResizeObserver(_ => @frame_width = element.client_width).observe(element)}
  >
    <div
      class="landscape"
      style.--sky="{@sky}"
      style.--fields="{@units.sum(unit => unit.fields.size)}"
      style.--letters="{@letters}"
      on.mount={ResizeObserver(_ => @land_width = element.client_width).observe(element)}
    >
      <div class="paddocks">
        for at, paddock in @paddocks {
          <div class="paddock" style.width="{@shares[at].land * 100.0}%">
            for plot in paddock.plots { <PlotOfLand plot={plot} year={year}/> }
          </div>
        }
      </div>
      <FenceLines shares={@shares}/>
      <div class="signposts">
        for at, paddock in @paddocks { <Signpost paddock={paddock} share={@shares[at].sign}/> }
      </div>
    </div>
  </div>
}

// How wide the landscape has to be for every signpost to hold its amounts. No unit can lose more
// than its guarantee, so going by that keeps the land still as the years play.
fn letters_across(units: [Unit], shares: [Frontage], has_deductible: Bool) -> F64 {
  var across = 0.0
  for at, unit in units {
    most = dollars(unit.fields.sum(field => field.guaranteed_value()))
    word = if has_deductible {
      "deductible"
    } else if unit.fields.size > 1 {
      "canceled"
    } else {
      "No loss"
    }

    across = max(across, F64(max(most.size, word.size) + 1) / shares[at].sign)
  }

  across
}

// Carries each fence from the land to the edge of its signpost, which may be off to one side.
view FenceLines(shares: List<Frontage>) {
  <svg class="fence-lines" aria-hidden="true">
    for at in 1..shares.size {
      <line
        x1="{shares[..at].sum(share => share.land) * 100.0}%"
        y1="0"
        x2="{shares[..at].sum(share => share.sign) * 100.0}%"
        y2="100%"
      />
    }
  </svg>
}

view PlotOfLand(plot: Plot, year: Year) {
  live story = describe(plot, store.deductible, year)

  // Both halves are always drawn, so that a hill can sink into a hole as the years play.
  <div
    class="plot"
    role="img"
    tabindex="0"
    aria-label={@story}
    data-tip={@story}
    style.flex-grow="{plot.field.acres.units}"
  >
    <span class="label"><span class="name">{plot.field.title()}</span></span>
    <div class="above"><Earth plot={plot} is_shown={plot.margin > 0}/></div>
    <div class="below"><Earth plot={plot} is_shown={plot.margin < 0}/></div>
  </div>
}

view Earth(plot: Plot, is_shown: Bool) {
  <div
    class="earth"
    style.height="{if is_shown { (plot.reach * 100.0).round_to(1) } else { 0.0 }}%"
  >
    if store.deductible > 0 {
      <div class="deducted" style.height="{(plot.deducted * 100.0).round_to(1)}%"></div>
    }
    <div class="canceled" style.height="{(plot.canceled * 100.0).round_to(1)}%"></div>
    if is_shown {
      <span class="label">
        <small>"{if plot.margin > 0 { "+" } else { "" }}{short_dollars(plot.margin)}"</small>
      </span>
    }
  </div>
}

view Signpost(paddock: Paddock, share: F64) {
  live settlement = paddock.settlement

  <div class="signpost" style.width="{share * 100.0}%">
    <b class.is-alone={paddock.plots.size == 1}>{store.title(paddock.id)}</b>
    if @settlement.losses == 0 { <span class="muted">"No loss"</span> }
    if @settlement.payout > 0 {
      <span class="is-paid">"{dollars(@settlement.payout)} paid"</span>
    }
    if @settlement.canceled > 0 {
      <span class="is-canceled">"{dollars(@settlement.canceled)} canceled"</span>
    }
    if @settlement.deducted > 0 {
      <span class="is-deducted">"{dollars(@settlement.deducted)} deductible"</span>
    }
  </div>
}

fn describe(plot: Plot, deductible: Deductible, year: Year) -> Text {
  field = plot.field
  amount = field.yields.get(year)
    else return "{field.title()} has no yield for {year}, so it counts as meeting its guarantee."

  deducted = field.deducted(deductible, year)
  "{field.title()} yielded {plain(amount)} against a guarantee of {plain(field.guarantee)}: "
    + "{signed_dollars(plot.margin)} on {plain(field.acres)} acres."
    + if deducted > 0 {
      " The deductible leaves {dollars(deducted)} of that with the farmer."
    } else {
      ""
    }
}
