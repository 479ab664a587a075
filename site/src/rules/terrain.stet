// One year as a cross-section of land. The ground is the guarantee, a surplus is a hill and a loss
// is a hole. A field's width is its acres and its height is dollars an acre, so its area is
// dollars.
import ./field { Deductible, Dollars, Field, Id, Year }
import ./unit { Settlement, Unit }

// The highest hill and the deepest hole, in dollars an acre. All years share one scale.
pub data Scale { highest: F64, deepest: F64 }

// `reach` is the plot's share of the room above or below the ground, and `canceled` is the share of
// the plot that went into canceling, whether as a surplus or as a loss. `deducted` is the share of
// a loss that the deductible left with the farmer.
pub data Plot {
  key id: Id,
  field: Field,
  margin: Dollars,
  reach: F64,
  canceled: F64,
  deducted: F64,
}

// The land between two fences, which is one unit.
pub data Paddock { key id: Id, settlement: Settlement, plots: List<Plot> }

pub fn Scale.new(fields: [Field], years: [Year]) -> Scale {
  // Starting at a dollar keeps a farm that has no hills, or no holes, from dividing by zero.
  var scale = Scale { highest: 1.0, deepest: 1.0 }
  for field in fields {
    for year in years {
      height = F64(field.margin(year)) / acres(field)
      scale = Scale { highest: max(scale.highest, height), deepest: max(scale.deepest, -height) }
    }
  }

  scale
}

// Each hole has its own deductible. But a unit's payout isn't assigned to its fields, so all its
// hills give the same share of themselves, and fill the same share of what's left of each hole.
pub fn Paddock.new(unit: Unit, deductible: Deductible, year: Year, scale: Scale) -> Paddock {
  settlement = unit.settle(deductible, year)
  plots = unit.fields.map(field => {
    margin = field.margin(year)
    (room, total) = if margin < 0 {
      (scale.deepest, settlement.losses - settlement.deducted)
    } else {
      (scale.highest, settlement.surpluses)
    }

    deducted = share(field.deducted(deductible, year), margin.abs())
    canceled = (1.0 - deducted) * share(settlement.canceled, total)
    Plot {
      id: field.id,
      field,
      margin,
      reach: F64(margin.abs()) / acres(field) / room,
      canceled,
      deducted,
    }
  })

  Paddock { id: unit.id, settlement, plots }
}

// Each unit's share of the landscape's width, and its signpost's share of the row under that.
pub data Frontage { land: F64, sign: F64 }

// A signpost is as wide as its land, unless some unit has less than half of the average unit's
// acres. That one's is as wide as if it had half, so that it can be read, and the others make room.
pub fn frontages(units: [Unit]) -> List<Frontage> {
  lands = units.map(unit => unit.fields.sum(field => field.acres.units))
  signs = lands.map(land => max(2 * lands.size * land, lands.sum()))
  List.filled_by(units.size, at => Frontage {
    land: F64(lands[at]) / F64(lands.sum()),
    sign: F64(signs[at]) / F64(signs.sum()),
  })
}

fn share(part: Dollars, whole: Dollars) -> F64 {
  if whole == 0 { 0.0 } else { F64(part) / F64(whole) }
}

fn acres(field: Field) -> F64 { F64(field.acres.units) / 10.0 }
