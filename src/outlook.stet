// The shortages and the waste that the whole county can expect in the planning period.
import ./county { BatchId, County, Item, ShelfId }
import ./order { Order }
import ./plan { Plan }
import ./projection { Day, Gap, Lot, Projection, Usage, are_in_order, are_missed, has_day }
import ./rules
import ./daily { Supply }
import ./stock

// Each spell is an unbroken run of days on which the shelf can't meet its need.
pub data Shortage { shelf: ShelfId, spells: List<Gap> }

// `batch` is none for a delivery that hasn't come yet.
pub data Waste { shelf: ShelfId, batch: BatchId?, expired: Day, units: Int }

pub data Outlook { shortages: List<Shortage> = [], waste: List<Waste> = [] }

pub fn Shortage.units(self) -> Int { @spells.sum(spell => spell.units) }

pub fn Shortage.cartons(self, item: Item) -> Int {
  // They cover the shortage, and one fewer wouldn't.
  claim (result - 1) * item.units_per_carton
    < @spells.sum(spell => spell.units)
    <= result * item.units_per_carton

  @units().ceil_div(item.units_per_carton)
}

pub fn if_nothing_moves(county: County) -> Outlook { under(Plan(county)) }

// The shortage has just the units and the days that its shelf misses, if it holds these supplies.
spec fn describes(shortage: Shortage, county: County, held: [Supply]) -> Bool {
  shelf = county.shelves.get(Int(shortage.shelf)) else return false
  shortage.spells.size > 0
    and are_in_order(shortage.spells, county.period_end)
    and are_missed(shortage.spells, held, shelf.usage, county.period_end)
}

pub spec fn is_exact(shortage: Shortage, plan: Plan) -> Bool {
  rules.runs_short(plan.county, plan.transfers, shortage.shelf)
    and describes(shortage, plan.county, rules.held_by(plan.county, plan.transfers, shortage.shelf))
}

pub fn under(plan: Plan) -> Outlook {
  // **Every shortage that the transfers leave is listed,** once, and with its units and days.
  claim every at in 0..plan.county.shelves.size {
    if rules.runs_short(plan.county, plan.transfers, ShelfId(at)) {
      any shortage in result.shortages { Int(shortage.shelf) == at }
    }
  }

  claim every at in 1..result.shortages.size {
    result.shortages[at - 1].shelf < result.shortages[at].shelf
  }

  claim every shortage in result.shortages { is_exact(shortage, plan) }

  county = plan.county
  stocks = stock.after(plan)
  var expected = Outlook {}
  for shelf: ShelfId, _ in county.shelves {
    invariant every at in 0..Int(shelf) {
      if rules.runs_short(plan.county, plan.transfers, ShelfId(at)) {
        any shortage in expected.shortages { Int(shortage.shelf) == at }
      }
    }

    invariant every shortage in expected.shortages {
      Int(shortage.shelf) < shelf and is_exact(shortage, plan)
    }

    lots = stocks[shelf].lots()
    usage = county.shelves[shelf].usage
    spec held = rules.held_by(county, plan.transfers, shelf)
    proof daily.alike_fare_alike(daily.supplies_of(lots), held, usage)
    projected = projection.project(lots, usage, county.period_end)
    if shortage_of(county, shelf, projected) is some(shortage) {
      proof daily.missed_on_some_day(held, usage, county.period_end)
      expected.shortages.push(shortage)
    }

    expected.waste.append(waste_of(county, shelf, lots, projected))
  }

  expected
}

spec fn is_still_short(bought: Order, id: ShelfId) -> Bool {
  shelf = bought.decided.county.shelves.get(Int(id)) else return false
  any day in 0..bought.decided.county.period_end {
    daily.missed_on(order.held_with(bought, id), shelf.usage, day) > 0
  }
}

spec fn is_exact_after(shortage: Shortage, bought: Order) -> Bool {
  describes(shortage, bought.decided.county, order.held_with(bought, shortage.shelf))
}

pub fn shortages_after(bought: Order) -> List<Shortage> {
  // Every shortage that the order leaves is listed, once, and with its units and days.
  claim every at in 0..bought.decided.county.shelves.size {
    if is_still_short(bought, ShelfId(at)) {
      any shortage in result { Int(shortage.shelf) == at }
    }
  }

  claim every at in 1..result.size { result[at - 1].shelf < result[at].shelf }
  claim every shortage in result { is_exact_after(shortage, bought) }

  county = bought.decided.county
  var shortages = List<Shortage>()
  for shelf: ShelfId, _ in county.shelves {
    // Those found so far are exact, and are for earlier shelves, so none is listed twice.
    invariant every shortage in shortages {
      Int(shortage.shelf) < shelf and is_exact_after(shortage, bought)
    }

    projected = bought.projected(shelf, county.period_end)
    if shortage_of(county, shelf, projected) is some(shortage) { shortages.push(shortage) }
  }

  shortages
}

fn shortage_of(county: County, shelf: ShelfId, projected: Projection) -> Shortage? {
  proved require are_in_order(projected.gaps, projection.end_of_time)

  if projected.gaps.is_empty() { return none }
  Shortage { shelf, spells: spells_of(projected.gaps, county.shelves[shelf].usage) }
}

// Joins the gaps that have no day between them on which a need was met.
fn spells_of(gaps: [Gap], usage: Usage) -> List<Gap> {
  proved require are_in_order(gaps, projection.end_of_time)
  claim result.sum(gap => gap.units) == gaps.sum(gap => gap.units)
  claim result.is_empty() == gaps.is_empty()
  claim if gaps.last() is some(gap) { are_in_order(result, gap.last + 1) }
  claim every day in 0..projection.end_of_time {
    if daily.needed_on(usage, day) > 0 { has_day(result, day) == has_day(gaps, day) }
  }

  var spells = List<Gap>()
  for done, gap in gaps {
    invariant if spells.last() is some(spell) {
      are_in_order(spells, spell.last + 1) and spell.last == gaps[done - 1].last
    }

    invariant every day in 0..projection.end_of_time {
      if daily.needed_on(usage, day) > 0 { has_day(spells, day) == has_day(gaps[..done], day) }
    }

    if spells.last() is some(spell)
        and usage.needed_before(spell.last + 1) == usage.needed_before(gap.first) {
      prove every day in spell.last + 1..gap.first { daily.needed_on(usage, day) == 0 } by {
        daily.needs_add_up(usage, spell.last + 1, day)
        daily.needs_add_up(usage, day + 1, gap.first)
      }

      spells[spells.size - 1] = Gap {
        first: spell.first,
        last: gap.last,
        units: spell.units + gap.units,
      }
    } else {
      spells.push(gap)
    }
  }

  spells
}

// `lots` are those that were projected, and begin with the shelf's own batches.
fn waste_of(county: County, shelf: ShelfId, lots: [Lot], projected: Projection) -> List<Waste> {
  var waste = List<Waste>()
  for at, lot in lots {
    units = projected.unused[at]
    if units > 0 and lot.expired <= county.period_end {
      waste.push(Waste { shelf, batch: shelf.batches.get(at), expired: lot.expired, units })
    }
  }

  waste
}
