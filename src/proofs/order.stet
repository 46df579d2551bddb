// What one more line does to an order.
part of order

// The added cartons are a new line, or join one that goes the same way.
spec fn adds_line(before: [Line], after: [Line], added: Line) -> Bool {
  after == before + [added] or any at, line in after {
    at < before.size
      and after == before.with_item_at(at, line)
      and Line { ..before[at], cartons: added.cartons } == added
      and Line { ..line, cartons: added.cartons } == added
      and line.cartons == before[at].cartons + added.cartons
  }
}

proof fn line_takes_space(
  county: County,
  before: [List<Line>],
  after: [List<Line>],
  added: Line,
  trip: Int,
  leg: Int,
  storage: Storage,
) {
  require Int(added.to) < before.size, after.size == before.size
  require after == before.with_item_at(Int(added.to), after[Int(added.to)])
  require adds_line(before[Int(added.to)], after[Int(added.to)], added)
  claim on_board(county, after, trip, leg, storage)
    == on_board(county, before, trip, leg, storage) + places_of(county, [added], trip, leg, storage)

  prove places_of(county, after[Int(added.to)], trip, leg, storage)
    == places_of(county, before[Int(added.to)], trip, leg, storage)
      + places_of(county, [added], trip, leg, storage)
}

proof fn still_fits(
  decided: Plan,
  before: [List<Line>],
  after: [List<Line>],
  was_free: [List<Space>],
  free: [List<Space>],
  added: Line,
  kind: Storage,
) {
  require Int(added.to) < before.size, after.size == before.size, free.size == was_free.size
  require after == before.with_item_at(Int(added.to), after[Int(added.to)])
  require adds_line(before[Int(added.to)], after[Int(added.to)], added)
  require fits(decided, before, was_free), item_of(decided.county, added.to)?.storage == kind
  require every at, legs in free {
    if added.ride is some(ride) and Int(ride.trip) == at {
      plan.takes_places(was_free[at], legs, ride, kind, added.cartons)
    } else {
      legs == was_free[at]
    }
  }

  claim fits(decided, after, free)

  county = decided.county
  prove every at, legs in free {
    every leg, space in legs {
      every storage: Storage {
        on_board(county, after, at, leg, storage) + space.holding(storage)
          == on_board(county, before, at, leg, storage) + was_free[at][leg].holding(storage)
      }
    }
  } by {
    line_takes_space(county, before, after, added, at, leg, storage)
  }
}
