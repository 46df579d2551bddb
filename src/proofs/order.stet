// What one more line does to an order.
part of order

// The added cartons are a new line, or join one that goes the same way.
spec fn adds_line(before: [Line], after: [Line], added: Line) -> Bool {
  after == before + [added] or any at, line in after {
    at < before.size
      and after == before.with_item_at(at, line)
      and Line { ..before[at], cartons: added.cartons } == added
      and Line { ..line, cartons: added.cartons } == added
      and line.cartons == before[at].cartons + added.cartons
  }
}

proof fn line_takes_space(
  county: County,
  before: [List<Line>],
  after: [List<Line>],
  added: Line,
  trip: Int,
  leg: Int,
  storage: Storage,
) {
  require Int(added.to) < before.size, after.size == before.size
  require after == before.with_item_at(Int(added.to), after[Int(added.to)])
  require adds_line(before[Int(added.to)], after[Int(added.to)], added)
  claim bought_on_board(county, after, trip, leg, storage)
    == bought_on_board(county, before, trip, leg, storage)
      + places_of(county, [added], trip, leg, storage)

  prove places_of(county, after[Int(added.to)], trip, leg, storage)
    == places_of(county, before[Int(added.to)], trip, leg, storage)
      + places_of(county, [added], trip, leg, storage)
}

proof fn still_fits(
  decided: Plan,
  before: [List<Line>],
  after: [List<Line>],
  was_free: [List<Space>],
  free: [List<Space>],
  added: Line,
  kind: Storage,
) {
  require Int(added.to) < before.size, after.size == before.size, free.size == was_free.size
  require after == before.with_item_at(Int(added.to), after[Int(added.to)])
  require adds_line(before[Int(added.to)], after[Int(added.to)], added)
  require fits(decided, before, was_free), item_of_shelf(decided.county, added.to)?.storage == kind
  require every at, legs in free {
    if added.ride is some(ride) and Int(ride.trip) == at {
      free_space.takes_places(was_free[at], legs, ride, kind, added.cartons)
    } else {
      legs == was_free[at]
    }
  }

  claim fits(decided, after, free)

  county = decided.county
  prove every at, legs in free {
    every leg, space in legs {
      every storage: Storage {
        bought_on_board(county, after, at, leg, storage) + space.holding(storage)
          == bought_on_board(county, before, at, leg, storage) + was_free[at][leg].holding(storage)
      }
    }
  } by {
    line_takes_space(county, before, after, added, at, leg, storage)
  }
}

spec fn is_reserve(
  reserve: Lot,
  decided: Plan,
  prices: Map<ItemId, Price>,
  id: ShelfId,
  lines: [Line],
) -> Bool {
  county = decided.county
  shelf = county.shelves.get(Int(id)) else return false
  held = rules.held_by(county, decided.transfers, id)
  daily.is_reserve(reserve, held, brought_by(county, prices, lines), shelf.usage)
}

// The new reserve is what's left of the old one, and the added cartons. They've come by its day,
// which needs some of the last of them.
spec fn tops_up(
  decided: Plan,
  prices: Map<ItemId, Price>,
  added: Line,
  was: Lot,
  now: Lot,
) -> Bool {
  county = decided.county
  shelf = county.shelves.get(Int(added.to)) else return false
  item = item_of_shelf(county, added.to) else return false
  held = rules.held_by(county, decided.transfers, added.to)
  coming = supply_of(county, prices, added)
  used = daily.missed_before(held, shelf.usage, now.ready)
    - daily.missed_before(held, shelf.usage, was.ready)
  was.ready <= now.ready < county.period_end
    and 0 <= coming.ready <= now.ready
    and now.units == max(was.units - used, 0) + coming.units
    and now.units - daily.missed_on(held, shelf.usage, now.ready) < item.units_per_carton
}

proof fn line_comes(
  county: County,
  prices: Map<ItemId, Price>,
  before: [Line],
  after: [Line],
  added: Line,
  day: Int,
) {
  require adds_line(before, after, added)
  claim daily.come_by(brought_by(county, prices, after), day)
    == daily.come_by(brought_by(county, prices, before), day)
      + daily.come_by([supply_of(county, prices, added)], day)
}

proof fn still_needed(
  decided: Plan,
  prices: Map<ItemId, Price>,
  before: [Line],
  after: [Line],
  added: Line,
  was: Lot,
  now: Lot,
) {
  require adds_line(before, after, added), added.cartons > 0
  require every line in before { line.to == added.to and line.cartons > 0 }
  require is_reserve(was, decided, prices, added.to, before),
    tops_up(decided, prices, added, was, now)
  claim is_reserve(now, decided, prices, added.to, after)
  claim are_needed(decided, prices, added.to, after)

  county = decided.county
  usage = county.shelves[added.to].usage
  carton = item_of_shelf(county, added.to)?.units_per_carton else 0
  held = rules.held_by(county, decided.transfers, added.to)
  fewer = brought_by(county, prices, before)
  more = brought_by(county, prices, after)
  prove every day in 0..now.ready { daily.come_by(fewer, day) <= daily.come_by(more, day) } by {
    line_comes(county, prices, before, after, added, day)
  }

  line_comes(county, prices, before, after, added, now.ready)
  daily.reserve_moves_on(was, now, held, fewer, more, usage)
  daily.no_carton_is_spare(now, held, more, usage, carton, county.period_end)
}
