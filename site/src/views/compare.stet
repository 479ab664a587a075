// The best plans, and every level of the outline beside them.
import fields
import icons { Icon }
import extra/data_table
import ../rules/comparison { Comparison, Plan }
import ../rules/field { Dollars }
import ../store
import ./branch_table { BranchTable }
import ./payout_table { PayoutTable }
import ./words { dollars, signed_dollars }
import ./worst_income { WorstIncome }

// `worst_rank` is how many of the plans have a worse worst year.
data PlanRow {
  position: Int,
  title: Text,
  units: Int,
  premiums: Dollars,
  payouts: Dollars,
  net: Dollars,
  worst_rank: Int,
}

PlanRow is fields.Fields

pub view Compare() {
  live comparison = Comparison(store.current)
  live plans = @comparison.levels
    + [@comparison.best_return, @comparison.safest]
    + [Plan("As marked now", store.current, store.current.pooled)]

  <div class="winners">
    <Winner plan={@comparison.best_return}>
      view figure() { {signed_dollars(@comparison.best_return.replay.net())} }
      "Payouts less premiums, over {store.replayed_years.size.with_noun("harvest", "harvests")}. No other way of marking this outline returns more."
    </Winner>
    if @comparison.safest.replay.worst() is some(worst) {
      <Winner plan={@comparison.safest}>
        view figure() { <WorstIncome season={worst}/> }
        "Crop and payouts less premiums, in {worst.year}. "
        if @comparison.is_safest_sure {
          "No other way of marking this outline has a better worst year."
        } else {
          "This outline is too large to search in full, so something safer may exist."
        }
      </Winner>
    }
  </div>
  <p class="note">
    "Neither plan uses a branch that saves no premium. To rule out a unit that no insurer sells, set its discount to 0."
  </p>
  <section class="panel stack" aria-labelledby="levels-title">
    <h2 id="levels-title">"Every level of the outline"</h2>
    <PlanTable plans={@plans}/>
    <p class="note">
      "Return is payouts less premiums, and the worst year’s figure includes its crop. All this is hindsight: a few years can flatter any plan, and one drought or hailstorm can change the order."
    </p>
  </section>
  <PayoutTable plans={@plans}/>
  <BranchTable/>
}

view Winner(plan: Plan, figure: view(), children: view()) {
  live pools = plan.unit_ids.filter(id => plan.pooled.has(id))
  live alone = plan.unit_ids.size - @pools.size

  <section class="winner panel" aria-label={plan.title}>
    <header>
      <h2>{plan.title}</h2>
      <UseButton plan={plan}/>
    </header>
    <strong>figure()</strong>
    <p class="note">children()</p>
    <ul>
      for id in @pools {
        <li class="badge success"><Icon name={icons.fence}/>{store.title(id)}</li>
      }
      if @alone > 0 {
        <li class="badge">"{@alone.with_noun("field", "fields")} alone"</li>
      }
    </ul>
  </section>
}

view UseButton(plan: Plan) {
  if plan.unit_ids == store.units.map(unit => unit.id) {
    <span class="in-use"><Icon name={icons.check}/>"In use"</span>
  } else {
    <button
      class="small"
      aria-label="Use {plan.title}"
      on.click={store.change(farm => farm.pooled = plan.pooled)}
    >
      "Use"
    </button>
  }
}

view PlanTable(plans: List<Plan>) {
  live rows = List.filled_by(plans.size, position => row_of(position, plans))
  live best_net = @rows.map(row => row.net).max()
  live best_worst = @rows.map(row => row.worst_rank).max()
  live columns = [
    data_table.column("title", "Plan", width: 165),
    data_table.column("units", "Units", width: 86),
    data_table.column("premiums", "Premiums", width: 116),
    data_table.column("payouts", "Payouts", width: 104),
    data_table.column("net", "Return", width: 104),
    data_table.column("worst_rank", "Worst year", width: 160),
    data_table.actions_column("Use", width: 72),
  ]
  live table = data_table.table(@rows, row => row.title, @columns, is_paged: false)

  <data_table.Table table={@table} label="Plans" class="plan-table">
    view cell(row, column) {
      plan = plans.get(row.position) else return
      match column {
        "title" => "{row.title}"
        "units" => "{row.units}"
        "premiums" => "{dollars(row.premiums)}"
        "payouts" => "{dollars(row.payouts)}"
        "net" => <span class.best={@best_net == row.net}>{signed_dollars(row.net)}</span>
        "worst_rank" => if plan.replay.worst() is some(worst) {
          <span class.best={@best_worst == row.worst_rank}><WorstIncome season={worst}/></span>
          <small class="muted">" in {worst.year}"</small>
        }
        else => <UseButton plan={plan}/>
      }
    }
  </data_table.Table>
}

fn row_of(position: Int, plans: [Plan]) -> PlanRow {
  plan = plans[position]
  worst = plan.worst()
  PlanRow {
    position,
    title: plan.title,
    units: plan.unit_ids.size,
    premiums: plan.replay.premiums(),
    payouts: plan.replay.payouts(),
    net: plan.replay.net(),
    worst_rank: plans.count(other => other.worst().is_below(worst)),
  }
}
