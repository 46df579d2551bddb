// The shortages and the waste that the whole county can expect in the planning period.
import ./county { BatchId, County, ShelfId }
import ./plan { Plan }
import ./projection { Day, Gap, Lot, Usage }
import ./stock

// Each spell is an unbroken run of days on which the shelf can't meet its need.
pub data Shortage { shelf: ShelfId, spells: List<Gap> }

// `batch` is none for a delivery that hasn't come yet.
pub data Waste { shelf: ShelfId, batch: BatchId?, expired: Day, units: Int }

pub data Outlook { shortages: List<Shortage> = [], waste: List<Waste> = [] }

pub fn Shortage.units(self) -> Int { @spells.sum(spell => spell.units) }

pub fn if_nothing_moves(county: County) -> Outlook { of(county, shelf => county.own_lots(shelf)) }

pub fn under(plan: Plan) -> Outlook {
  stocks = stock.after(plan)
  of(plan.county, shelf => stocks[shelf].lots())
}

// `lots_at` gives what a shelf will have, beginning with a lot for each of its own batches.
fn of(county: County, lots_at: fn(ShelfId) -> List<Lot>) -> Outlook {
  var expected = Outlook {}
  for shelf: ShelfId, _ in county.shelves {
    lots = lots_at(shelf)
    projected = projection.project(lots, shelf.usage, county.period_end)
    if not projected.gaps.is_empty() {
      expected.shortages.push(Shortage { shelf, spells: spells_of(projected.gaps, shelf.usage) })
    }

    for at, lot in lots {
      units = projected.unused[at]
      if units > 0 and lot.expired <= county.period_end {
        expected.waste.push(Waste {
          shelf,
          batch: shelf.batches.get(at),
          expired: lot.expired,
          units,
        })
      }
    }
  }

  expected
}

// Joins the gaps that have no day between them on which a need was met.
fn spells_of(gaps: [Gap], usage: Usage) -> List<Gap> {
  claim result.sum(gap => gap.units) == gaps.sum(gap => gap.units)

  var spells = List<Gap>()
  for gap in gaps {
    if spells.last() is some(spell)
        and usage.needed_before(spell.last + 1) == usage.needed_before(gap.first) {
      spells[spells.size - 1] = Gap {
        first: spell.first,
        last: gap.last,
        units: spell.units + gap.units,
      }
    } else {
      spells.push(gap)
    }
  }

  spells
}
