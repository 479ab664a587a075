// Each plan's payout in every year, with a bar for the share of the losses that it covered.
import fields
import extra/data_table
import ../rules/comparison { Plan }
import ../rules/field { Dollars }
import ../rules/replay { Season }
import ../store
import ./words { loss_parts, short_dollars }

data PayoutRow { position: Int, title: Text }
PayoutRow is fields.Fields

pub view PayoutTable(plans: List<Plan>) {
  live rows =
    List.filled_by(plans.size, position => PayoutRow { position, title: plans[position].title })
  live columns = [data_table.column("title", "Plan", sortable: false, width: 160)]
    + store.replayed_years.map(
      year => data_table.column("{year}", "{year}", width: 53, numeric: true, has_data: false)
    )
  live table = data_table.table(@rows, row => row.title, @columns, is_paged: false)

  <section class="panel stack" aria-labelledby="payouts-title">
    <header>
      <h2 id="payouts-title">"Payouts, year by year"</h2>
      <ul class="legend">
        <li class="of-paid">"Share of losses paid"</li>
        <li class="of-canceled">"Share canceled"</li>
        if store.deductible > 0 { <li class="of-deducted">"Share within the deductible"</li> }
      </ul>
    </header>
    <data_table.Table
      table={@table}
      label="Payouts by year"
      cards={false}
      class="payout-table pin-first"
    >
      view cell(row, column) {
        plan = plans.get(row.position) else return
        if plan.replay.seasons.first_where(season => "{season.year}" == column) is some(season) {
          <Payout season={season}/>
        } else {
          "{row.title}"
        }
      }
    </data_table.Table>
  </section>
}

view Payout(season: Season) {
  if season.losses() == 0 {
    <span class="muted" tabindex="0" data-tip="No field had a loss.">"–"</span>
  } else {
    <span class="payout" tabindex="0" data-tip={loss_parts(season)}>
      {short_dollars(season.payout)}
      <span class="shares" aria-hidden="true">
        <span style.width="{share(season.payout, season)}%"></span>
        if season.deducted > 0 {
          <span class="deducted" style.width="{share(season.deducted, season)}%"></span>
        }
      </span>
    </span>
  }
}

fn share(part: Dollars, season: Season) -> F64 {
  (F64(part) * 100.0 / F64(season.losses())).round_to(1)
}
