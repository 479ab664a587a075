// Draws the year that's on show as hills and holes, with a fence between units.
import ../rules/field { Year }
import ../rules/terrain { Paddock, Plot, Scale }
import ../store
import ./words { dollars, plain, short_dollars, signed_dollars }

pub view Landscape(year: Year) {
  live fields = store.current.fields()
  live scale = Scale(@fields, store.years)
  live paddocks = store.units.map(unit => Paddock(unit, year, @scale))
  live sky = @scale.highest / (@scale.highest + @scale.deepest)

  <div class="scroller" tabindex="0" role="group" aria-label="The fields in {year}">
    <div class="landscape" style.--sky="{@sky}" style.--fields="{@fields.size}">
      for paddock in @paddocks {
        <div class="paddock" style.flex-grow="{paddock.plots.sum(plot => plot.field.acres.units)}">
          <div class="plots">
            for plot in paddock.plots { <PlotOfLand plot={plot} year={year}/> }
          </div>
          <Signpost paddock={paddock}/>
        </div>
      }
    </div>
  </div>
}

view PlotOfLand(plot: Plot, year: Year) {
  live story = describe(plot, year)

  // Both halves are always drawn, so that a hill can sink into a hole as the years play.
  <div
    class="plot"
    role="img"
    tabindex="0"
    aria-label={@story}
    data-tip={@story}
    style.flex-grow="{plot.field.acres.units}"
  >
    <span class="name">{plot.field.name}</span>
    <div class="above"><Earth plot={plot} is_shown={plot.margin > 0}/></div>
    <div class="below"><Earth plot={plot} is_shown={plot.margin < 0}/></div>
  </div>
}

view Earth(plot: Plot, is_shown: Bool) {
  <div
    class="earth"
    style.height="{if is_shown { (plot.reach * 100.0).round_to(1) } else { 0.0 }}%"
  >
    <div class="canceled" style.height="{(plot.canceled * 100.0).round_to(1)}%"></div>
    if is_shown {
      <small>"{if plot.margin > 0 { "+" } else { "" }}{short_dollars(plot.margin)}"</small>
    }
  </div>
}

view Signpost(paddock: Paddock) {
  live settlement = paddock.settlement

  <div class="signpost">
    if paddock.plots.size > 1 { <b>{store.title(paddock.id)}</b> }
    if @settlement.losses == 0 { <span class="muted">"No loss"</span> }
    if @settlement.payout > 0 {
      <span class="is-paid">"{dollars(@settlement.payout)} paid"</span>
    }
    if @settlement.canceled > 0 {
      <span class="is-canceled">"{dollars(@settlement.canceled)} canceled"</span>
    }
  </div>
}

fn describe(plot: Plot, year: Year) -> Text {
  field = plot.field
  harvested = field.yields.get(year)
    else return "{field.name} has no yield for {year}, so it counts as meeting its guarantee."

  "{field.name} yielded {plain(harvested)} against a guarantee of {plain(field.guarantee)}: "
    + "{signed_dollars(plot.margin)} on {plain(field.acres)} acres."
}
