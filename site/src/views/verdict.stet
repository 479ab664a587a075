// What the marked units come to over all the years, against insuring every field alone.
import ../store
import ./words { dollars }
import ./worst_income { WorstIncome }

pub view Verdict() {
  live saved = store.pooling.saved
  live canceled = store.pooling.canceled
  live lead = store.pooling.lead
  live missing = store.current.missing_yields()
  live unknown = store.current.unknown_crops()
    .map(((land, years)) => "{land} in {years.map(year => "{year}").join(", ")}")
  live harvests = store.replayed_years.size.with_noun("harvest", "harvests")

  <section class="verdict" aria-label="Verdict">
    <h2>
      if store.units.all(unit => unit.fields.size == 1) {
        "Every field stands alone, so {if store.deductible == 0 { "every loss is paid" } else { "no claim is canceled" }}. Switch on a branch to see what pooling gives up."
      } else {
        "Over {@harvests}, pooling would have saved " <b class="saving">{dollars(@saved)}</b>
        " in premiums and canceled " <b class="canceled">{dollars(@canceled)}</b> " in claims. "
        if @lead == 0 {
          "The farm breaks even."
        } else {
          "That’s "
          <b>"{dollars(@lead.abs())} {if @lead > 0 { "better" } else { "worse" }}"</b>
          " than insuring each field alone."
        }
      }
    </h2>
    if store.deductible > 0 {
      <p class="deductible">
        "A deductible of " <b>{dollars(store.deductible)}</b>
        " comes off each field’s claim in each year, whether it’s pooled or alone."
      </p>
    }
    <dl class="stats">
      <Figure title="Units" value="{store.units.size}" alone="{store.current.fields().size}"/>
      <Figure
        title="Premiums"
        value={dollars(store.marked.premiums())}
        alone={dollars(store.alone.premiums())}
      />
      <Figure
        title="Payouts"
        value={dollars(store.marked.payouts())}
        alone={dollars(store.alone.payouts())}
      />
      if store.marked.worst() is some(worst) and store.alone.worst() is some(worst_alone) {
        <div>
          <dt>"Worst year’s income, {worst.year}"</dt>
          <dd><WorstIncome season={worst}/></dd>
          <dd class="muted">
            "Fields alone: " <WorstIncome season={worst_alone}/> " in {worst_alone.year}"
          </dd>
        </div>
      }
    </dl>
    if @missing > 0 {
      <p class="alert warning">
        "The replay is missing {@missing.with_noun("yield", "yields")}. A blank counts as exactly the guarantee, so it neither makes a claim nor cancels one, and it pays its full premium."
      </p>
    }
    if not @unknown.is_empty() {
      <p class="alert warning">
        "The crop is unknown for {@unknown.join("; ")}. Land with several blanks and no yield isn’t insured that year. Enter its yield, or a dash for each crop that wasn’t grown."
      </p>
    }
  </section>
}

view Figure(title: Str, value: Str, alone: Str) {
  <div><dt>{title}</dt><dd>{value}</dd><dd class="muted">"Fields alone: {alone}"</dd></div>
}
