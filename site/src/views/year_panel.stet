// One year in full: a sentence, the landscape, and each unit's reckoning.
import fields
import extra/data_table
import ../rules/field { Dollars, Id, Year }
import ../rules/replay { Season, replay_year }
import ../rules/unit { standing_in }
import ../store
import ./landscape { Landscape }
import ./row_name { RowName }
import ./words { dollars }

data UnitRow {
  id: Id,
  title: Text,
  losses: Dollars,
  surpluses: Dollars,
  canceled: Dollars,
  deducted: Dollars,
  payout: Dollars,
  premium: Dollars,
}

UnitRow is fields.Fields

pub view YearPanel(year: Year) {
  <section class="panel stack" aria-labelledby="year-title">
    <header>
      <h2 id="year-title">{headline(replay_year(store.units, store.deductible, year))}</h2>
      <ul class="legend">
        <li class="of-ground">"Guarantee"</li>
        <li class="of-surplus">"Surplus"</li>
        <li class="of-canceled">"Canceled out"</li>
        <li class="of-paid">"Loss paid"</li>
        if store.deductible > 0 { <li class="of-deducted">"Deductible"</li> }
      </ul>
    </header>
    <Landscape year={year}/>
    <p class="note">
      "The ground is each field’s guarantee. "
      if store.deductible > 0 {
        "The top of each hole is its deductible, which nothing fills. "
      }
      "Hills fill holes, but never across a fence, and insurance pays for what’s left. Width is acres, and area is dollars. Point at a field for its name and figures."
    </p>
    <UnitTable year={year}/>
  </section>
}

view UnitTable(year: Year) {
  live rows = standing_in(store.units, year).map(unit => {
    settlement = unit.settle(store.deductible, year)
    UnitRow {
      id: unit.id,
      title: store.title(unit.id),
      losses: settlement.losses,
      surpluses: settlement.surpluses,
      canceled: settlement.canceled,
      deducted: settlement.deducted,
      payout: settlement.payout,
      premium: unit.premium(year),
    }
  })

  live columns = [
    data_table.column("title", "Unit"),
    data_table.column("losses", "Losses"),
    data_table.column("surpluses", "Surpluses"),
    data_table.column("canceled", "Canceled"),
    data_table.column("deducted", "Deductible"),
    data_table.column("payout", "Payout"),
    data_table.column("premium", "Premium"),
  ].filter(column => column.field != "deducted" or store.deductible > 0)
  live table = data_table.table(@rows, row => "{row.id}", @columns, is_paged: false)

  <data_table.Table table={@table} label="Units in {year}" class="unit-table">
    view cell(row, column) {
      match column {
        "title" => <RowName id={row.id} name={row.title}/>
        "losses" => "{dollars(row.losses)}"
        "surpluses" => "{dollars(row.surpluses)}"
        "canceled" => "{dollars(row.canceled)}"
        "deducted" => "{dollars(row.deducted)}"
        "payout" => "{dollars(row.payout)}"
        else => "{dollars(row.premium)}"
      }
    }
  </data_table.Table>
}

fn headline(season: Season) -> Text {
  (year, losses) = (season.year, dollars(season.losses()))
  if season.losses() == 0 { return "{year}: no field fell below its guarantee" }
  if season.payout == season.losses() { return "{year}: all {losses} of losses was paid" }
  if season.canceled == season.losses() {
    return "{year}: good land canceled all {losses} of losses"
  }

  if season.deducted == season.losses() {
    return "{year}: all {losses} of losses was within the deductible"
  }

  if season.canceled == 0 {
    return "{year}: {dollars(season.payout)} of {losses} in losses was paid, after the deductible"
  }

  "{year}: good land canceled {dollars(season.canceled)} of {losses} in losses"
}
