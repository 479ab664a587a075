// Each branch's discount, beside the discount that it would have needed.
import fields
import extra/data_table
import ../rules/field { Dollars, Id }
import ../rules/tradeoff { tradeoffs }
import ../rules/unit { Percent }
import ../store
import ./words { dollars, plain, signed_dollars }

data BranchRow {
  id: Id,
  title: Text,
  saved: Dollars,
  canceled: Dollars,
  gain: Dollars,
  discount: Percent,
  break_even: Percent?,
}

BranchRow is fields.Fields

pub view BranchTable() {
  live rows = tradeoffs(store.insured, store.deductible, store.replayed_years)
    .map(tradeoff => BranchRow {
      id: tradeoff.id,
      title: store.title(tradeoff.id),
      saved: tradeoff.saved,
      canceled: tradeoff.canceled,
      gain: tradeoff.gain(),
      discount: tradeoff.discount,
      break_even: tradeoff.break_even,
    })

  live columns = [
    data_table.column("title", "Branch", width: 185),
    data_table.column("saved", "Saved", width: 100),
    data_table.column("canceled", "Canceled", width: 112),
    data_table.column("gain", "Difference", width: 118),
    data_table.column("discount", "Discount", width: 108),
    data_table.column("break_even", "Needs", width: 180),
  ]
  live table = data_table.table(@rows, row => "{row.id}", @columns, is_paged: false)

  <section class="panel stack" aria-labelledby="branches-title">
    <h2 id="branches-title">"What each branch gives up"</h2>
    <p class="note">
      "The premiums saved and the claims canceled by each branch as one unit, against its fields alone. “Needs” is the discount at which it would have broken even."
    </p>
    <data_table.Table table={@table} label="Branches" class="branch-table">
      view cell(row, column) {
        match column {
          "title" => "{row.title}"
          "saved" => "{dollars(row.saved)}"
          "canceled" => "{dollars(row.canceled)}"
          "gain" => <b class.ahead={row.gain > 0} class.behind={row.gain < 0}>
            {signed_dollars(row.gain)}
          </b>
          "discount" => "{plain(row.discount)}%"
          else => <Gauge offered={row.discount} needed={row.break_even}/>
        }
      }
    </data_table.Table>
  </section>
}

// The green bar is the discount on offer, and the hatching behind it is the one that was needed.
view Gauge(offered: Percent, needed: Percent?) {
  <span class="need">
    <span class="gauge" aria-hidden="true">
      <span class="needed" style.width="{F64((needed else 100).units) / 10.0}%"></span>
      <span class="offered" style.width="{F64(offered.units) / 10.0}%"></span>
    </span>
    <span class="figure">
      if needed is some(percent) { "{plain(percent)}%" } else { "over 100%" }
    </span>
  </span>
}
