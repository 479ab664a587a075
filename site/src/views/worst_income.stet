// A worst year's income, which is by the acre if the farm wasn't the same size in every year.
import ../rules/replay { Season }
import ../store
import ./words { dollars, dollars_and_cents }

pub view WorstIncome(season: Season) {
  if store.marked.do_acres_differ() {
    <span>"{dollars_and_cents(season.per_acre().cents())} an acre"</span>
    " "
    <small>"({dollars(season.income())})"</small>
  } else {
    {dollars(season.income())}
  }
}
