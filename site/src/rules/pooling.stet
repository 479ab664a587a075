// What the marked units save and give up, against insuring every field alone.
import ./farm { Farm, is_replay_of, replayed_years_of }
import ./field { Dollars, Year }
import ./outline {
  alone_costs_most, alone_every_claim_is_paid, charged_under, fields_of, gained_under, owed_under,
}
import ./replay { Replay, billed, paid, returned }
import ./unit { claimed }

// `saved` is in premiums and `canceled` is in claims. `lead` is negative if pooling did worse.
pub data Pooling { marked: Replay, alone: Replay, saved: Dollars, canceled: Dollars, lead: Dollars }

pub fn Pooling.new(farm: Farm) -> Pooling {
  claim is_replay_of(farm, farm.pooled, result.marked) and is_replay_of(farm, Set(), result.alone)
  claim returned(result.marked)
    == gained_under(farm.insured(), farm.pooled, farm.deductible, replayed_years_of(farm))

  // What's canceled is just what pooling gave up, in each year and over them all.
  claim every at, season in result.marked.seasons {
    season.canceled == result.alone.seasons[at].payout - season.payout
  }

  claim result.canceled == paid(result.alone) - paid(result.marked)
  claim result.saved == billed(result.alone) - billed(result.marked)

  // The lead is the whole difference in return, so pooling has no cost that the verdict leaves out.
  claim result.lead == returned(result.marked) - returned(result.alone)

  // Pooling never pays a claim that fields alone wouldn't, or costs more in premiums.
  claim result.canceled >= 0 and result.saved >= 0

  (marked, alone) = (farm.replay(farm.pooled), farm.replay(Set()))
  spec outline = farm.insured()
  prove every year: Year {
    charged_under(outline, farm.pooled, year) <= charged_under(outline, Set(), year)
  } by {
    alone_costs_most(outline, farm.pooled, year)
  }

  prove every year: Year {
    owed_under(outline, Set(), farm.deductible, year)
      == claimed(fields_of(outline), farm.deductible, year)
  } by {
    alone_every_claim_is_paid(outline, farm.deductible, year)
  }

  (saved, canceled) = (alone.premiums() - marked.premiums(), marked.canceled())
  Pooling { marked, alone, saved, canceled, lead: saved - canceled }
}
