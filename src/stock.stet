// What each shelf has once transfers are made, and the two rules that protect it.
part proofs/stock

import ./county { BatchId, County, Shelf, ShelfId, are_linked }
import ./daily { are_alike, supplies_of }
import ./plan { Plan, Transfer, units_sent }
import ./projection { Count, Day, Lot, Usage, end_of_time, project }
import ./rules

// `staying` has a lot for each of the shelf's batches and deliveries. Cartons that will leave are
// set aside on day 0, so they're in none of them. `last_departure` is the day that the last one
// leaves.
//
// A carton leaves early if a delivery follows it by the end of the period, and otherwise late.
// `staying_or_late` is what would stay if only the early ones left.
pub type Stock {
  pub readonly shelf: ShelfId,
  pub readonly staying: List<Lot>,
  pub readonly staying_or_late: List<Lot>,
  pub readonly received: List<Lot> = [],
  pub readonly last_departure: Day? = none,
}

// This is what the transfers leave on the shelf.
pub spec fn follows(held: Stock, county: County, transfers: [Transfer]) -> Bool {
  knows_what_stays(held, county, transfers)
    and are_alike(supplies_of(held.received), rules.received_by(county, transfers, held.shelf))
    and knows_departures(held, county, transfers)
}

pub spec fn knows_what_stays(held: Stock, county: County, transfers: [Transfer]) -> Bool {
  supplies_of(held.staying) == rules.staying_at(county, transfers, held.shelf)
    and supplies_of(held.staying_or_late)
      == rules.staying_at(county, rules.early_ones(county, transfers), held.shelf)
}

pub spec fn knows_departures(held: Stock, county: County, transfers: [Transfer]) -> Bool {
  every transfer in transfers {
    if rules.is_from(county, transfer, held.shelf) {
      held.last_departure is some(day) and rules.leaves_on(county, transfer) <= day
    }
  }
}

pub fn Stock.lots(self) -> List<Lot> { @staying + @received }

pub fn Stock.receive(edit self, lot: Lot) {
  claim @received.sum(each => each.units) == (old @received).sum(each => each.units) + lot.units
  claim are_alike(supplies_of(@received), supplies_of(old @received) + supplies_of([lot]))

  // Like lots are joined, so that projecting stays quick however many cartons come.
  like = @received.find_where(other => {
    other.ready == lot.ready
      and other.expired == lot.expired
      and other.units + lot.units <= projection.max_count
  })

  if like is some(at) { @received[at].units += lot.units } else { @received.push(lot) }
}

// Sets aside a carton of one of the shelf's own batches, which leaves on the day `departure`.
pub fn Stock.give(edit self, county: County, batch: BatchId, departure: Day) {
  at = @shelf.batches.find(batch) else panic("a batch is on its own shelf")
  units = @shelf.item.units_per_carton
  @staying[at].units -= units
  if is_early(county, county.shelves[@shelf], departure) { @staying_or_late[at].units -= units }
  @note_departure(departure)
}

fn Stock.note_departure(edit self, day: Day) {
  @last_departure = max(day, @last_departure else day)
}

fn is_early(county: County, giver: Shelf, departure: Day) -> Bool {
  claim result == rules.is_restocked(giver, departure, county.period_end)

  giver.deliveries.any(delivery => departure < delivery.ready <= county.period_end)
}

// For each batch, the units that don't leave early.
fn units_staying_or_late(plan: Plan) -> List<Count> {
  claim result.size == plan.county.batches.size
  claim every at, batch in plan.county.batches {
    result[at] + units_sent(plan.county, rules.early_ones(plan.county, plan.transfers), at)
      == batch.units
  }

  county = plan.county
  var units: List<Count> = county.batches.map(batch => batch.units)
  for done, transfer in plan.transfers {
    invariant units.size == county.batches.size
    invariant every at, batch in county.batches {
      units[at] + units_sent(county, rules.early_ones(county, plan.transfers[..done]), at)
        == batch.units
    }

    if is_early(
      county,
      county.shelves[county.batches[transfer.batch].shelf],
      transfer.route.departure(county),
    ) {
      units[Int(transfer.batch)] -= transfer.units(county)
    }
  }

  units
}

// Works out every shelf from the plan alone.
pub fn after(plan: Plan) -> SideTable<ShelfId, Stock> {
  claim result.items.size == plan.county.shelves.size
  claim every at, held in result.items {
    Int(held.shelf) == at and follows(held, plan.county, plan.transfers)
  }

  county = plan.county
  units = units_staying_or_late(plan)
  var stocks = SideTable<ShelfId, Stock>()
  for id: ShelfId, shelf in county.shelves {
    staying = shelf.batches.map(batch => county.batches[batch].lot(plan.units_staying(batch)))
    staying_or_late = shelf.batches.map(batch => county.batches[batch].lot(units[Int(batch)]))
    stocks.push(Stock {
      shelf: id,
      staying: staying + shelf.deliveries,
      staying_or_late: staying_or_late + shelf.deliveries,
    })
  }

  for done, transfer in plan.transfers {
    invariant every at, held in stocks.items {
      Int(held.shelf) == at and knows_what_stays(held, county, plan.transfers)
    }

    invariant every held in stocks.items {
      are_alike(
        supplies_of(held.received),
        rules.received_by(county, plan.transfers[..done], held.shelf),
      )
    }

    invariant every held in stocks.items { knows_departures(held, county, plan.transfers[..done]) }

    batch = county.batches[transfer.batch]
    stocks[batch.shelf].note_departure(transfer.route.departure(county))

    cartons = batch.lot(transfer.units(county), transfer.route.ready(county))
    prove supplies_of([cartons]) == [rules.cartons_of(county, transfer)]
    proof if stocks.items.get(Int(transfer.to)) is some(held) {
      rules.receives_next(supplies_of(held.received), county, plan.transfers, done)
    }

    stocks[transfer.to].receive(cartons)
  }

  stocks
}

// A shelf that gives on the day `departure` has to cover itself until it's restocked or --keep
// frees it, and for good if neither happens. It always covers the whole period, or the transfer
// would only move a shortage from one facility to another.
fn covered_until(county: County, giver: Shelf, departure: Day) -> Day {
  claim result >= county.period_end
  claim every day in 0..end_of_time {
    (day < result) == rules.has_to_cover(county, giver, departure, day)
  }

  max(county.period_end, min(restocked_on(giver, departure), freed_from(county, giver)))
}

// The day of the next delivery after `departure`, or the end of time if there's none.
fn restocked_on(giver: Shelf, departure: Day) -> Day {
  claim result == end_of_time
    or giver.deliveries.any(delivery => departure < delivery.ready <= result)
  claim every delivery in giver.deliveries {
    if departure < delivery.ready { result <= delivery.ready }
  }

  later = giver.deliveries.filter(delivery => delivery.ready > departure)
  later.min_by(delivery => delivery.ready)?.ready else end_of_time
}

// The day from which --keep lets a shelf do without its stock. A delivery that's later than the
// days to keep outranks them, since no facility may give away what it needs before its next one.
fn freed_from(county: County, giver: Shelf) -> Day {
  days = county.keep else return end_of_time
  if giver.deliveries.all(delivery => delivery.ready <= days) { days } else { end_of_time }
}

pub spec fn is_never_shorter(held: Stock, county: County) -> Bool {
  departure = held.last_departure else return true
  shelf = county.shelves.get(Int(held.shelf)) else return false
  every day in 0..end_of_time {
    if rules.has_to_cover(county, shelf, departure, day) {
      otherwise = if day < county.period_end {
        rules.staying_at(county, [], held.shelf)
      } else {
        supplies_of(held.staying_or_late)
      }

      daily.missed_on(supplies_of(held.staying), shelf.usage, day)
        <= daily.missed_on(otherwise, shelf.usage, day)
    }
  }
}

pub spec fn wastes_no_more(held: Stock, county: County) -> Bool {
  shelf = county.shelves.get(Int(held.shelf)) else return held.received.is_empty()
  daily.adds_no_waste(supplies_of(held.staying), supplies_of(held.received), shelf.usage)
}

// The giver's rule: what has left causes no shortage while the shelf has to cover itself. Cartons
// that it's due to receive don't count, since their trip could be called off.
pub fn Stock.keeps_what_it_needs(self, county: County) -> Bool {
  spec own = rules.staying_at(county, [], @shelf)
  spec is_within = daily.is_part_of(supplies_of(@staying), supplies_of(@staying_or_late))
    and daily.is_part_of(supplies_of(@staying_or_late), own)
  claim if is_within { result == is_never_shorter(self, county) }

  departure = @last_departure else return true
  until = covered_until(county, county.shelves[@shelf], departure)
  usage = county.shelves[@shelf].usage
  proof if is_within {
    daily.compare_missed(
      supplies_of(@staying),
      supplies_of(@staying_or_late),
      usage,
      county.period_end,
    )
    daily.compare_missed(supplies_of(@staying_or_late), own, usage, county.period_end)
  }

  // The early cartons are replaced in the period, so only the late ones answer for the days after
  // it.
  misses_no_more(@staying_or_late, county.own_lots(@shelf), usage, county.period_end)
    and misses_no_more(@staying, @staying_or_late, usage, until)
}

// **--keep only frees stock.** `keeps_what_it_needs` accepts just what `is_never_shorter` does, and
// what that accepts without the option, it accepts with any number of days.
pub proof fn keep_only_frees(held: Stock, county: County, days: Day) {
  require county.keep is none, is_never_shorter(held, county)

  spec freed = County { ..county, keep: days }
  claim is_never_shorter(held, freed)
}

// Whether `fewer`, which is part of `more`, meets every need that `more` does before the day `end`.
fn misses_no_more(fewer: [Lot], more: [Lot], usage: Usage, end: Day) -> Bool {
  claim if daily.is_part_of(supplies_of(fewer), supplies_of(more)) {
    result == every day in 0..end {
      daily.missed_on(supplies_of(fewer), usage, day)
        <= daily.missed_on(supplies_of(more), usage, day)
    }
  }

  proof if daily.is_part_of(supplies_of(fewer), supplies_of(more)) {
    daily.compare_missed(supplies_of(fewer), supplies_of(more), usage, end)
  }

  fewer == more
    or project(fewer, usage, end).units_short() == project(more, usage, end).units_short()
}

// The receiver's rule: every unit that comes is used before it expires, and none of the shelf's own
// stock expires in its place.
pub fn Stock.uses_what_it_receives(self, county: County) -> Bool {
  claim result == wastes_no_more(self, county)

  prove supplies_of(@staying + @received) == supplies_of(@staying) + supplies_of(@received)
  proof if county.shelves.get(Int(@shelf)) is some(shelf) {
    daily.compare_wasted(
      supplies_of(@staying),
      supplies_of(@staying + @received),
      shelf.usage,
      end_of_time,
    )
  }

  @received.is_empty()
    or project(@lots(), @shelf.usage, end_of_time).unused.sum()
      == project(@staying, @shelf.usage, end_of_time).unused.sum()
}
