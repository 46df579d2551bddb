// What stock that never expires does for a shelf. It's used last, so each unit that's used meets a
// need that would have been missed.
part of daily

// None of these expires, and all have come by this day.
pub spec fn are_lasting(extra: [Supply], day: Int) -> Bool {
  every supply in extra {
    supply.units >= 0 and 0 <= supply.ready <= day and supply.expired == end_of_time
  }
}

pub spec fn come_by(extra: [Supply], day: Int) -> Int {
  extra.sum(supply => if supply.ready <= day { supply.units } else { 0 })
}

// The needs before this day that are met only because of `extra`.
pub spec fn relief(own: [Supply], extra: [Supply], usage: Usage, day: Int) -> Int {
  missed_before(own, usage, day) - missed_before(own + extra, usage, day)
}

// All of `extra` has come by the reserve's day, and only the reserve's units can still be unused.
pub spec fn is_reserve(reserve: Lot, own: [Supply], extra: [Supply], usage: Usage) -> Bool {
  0 <= reserve.ready < end_of_time
    and are_lasting(extra, reserve.ready)
    and come_by(extra, reserve.ready) - relief(own, extra, usage, reserve.ready) <= reserve.units
}

proof fn lasting_arrives(own: [Supply], extra: [Supply], day: Int, expiry: Int) {
  require are_lasting(extra, end_of_time), expiry <= end_of_time
  claim arriving(own + extra, day, expiry)
    == arriving(own, day, expiry)
      + if expiry == end_of_time { come_by(extra, day) - come_by(extra, day - 1) } else { 0 }
}

proof fn lasting_displaces_nothing(
  own: [Supply],
  extra: [Supply],
  usage: Usage,
  day: Int,
  expiry: Int,
) {
  require are_lasting(extra, end_of_time), day < end_of_time, expiry < end_of_time
  decreases day + 1
  claim on_shelf(own + extra, usage, day, expiry) == on_shelf(own, usage, day, expiry)

  if day >= 0 {
    lasting_displaces_nothing(own, extra, usage, day - 1, expiry)
    lasting_displaces_nothing(own, extra, usage, day - 1, day - 1)
  }
}

proof fn relief_on(own: [Supply], extra: [Supply], usage: Usage, day: Int) {
  require are_lasting(extra, end_of_time), 0 <= day < end_of_time
  decreases day

  spec unused = come_by(extra, day) - relief(own, extra, usage, day)
  claim unused >= 0
  claim usable_on(own + extra, usage, day, end_of_time)
    == usable_on(own, usage, day, end_of_time) + unused
  claim relief(own, extra, usage, day + 1)
    == relief(own, extra, usage, day) + min(missed_on(own, usage, day), unused)

  lasting_arrives(own, extra, day, end_of_time)
  lasting_displaces_nothing(own, extra, usage, day, day)
  if day > 0 { relief_on(own, extra, usage, day - 1) }
}

// Once all of it has come, it meets every need that would be missed, until it runs out.
proof fn relief_between(own: [Supply], extra: [Supply], usage: Usage, from: Int, to: Int) {
  require are_lasting(extra, from), 0 <= from < end_of_time, from <= to <= end_of_time
  decreases to

  spec missed = missed_before(own, usage, to) - missed_before(own, usage, from)
  claim missed >= 0
  claim relief(own, extra, usage, to)
    == min(relief(own, extra, usage, from) + missed, come_by(extra, from))

  relief_on(own, extra, usage, max(from, to - 1))
  if from < to { relief_between(own, extra, usage, from, to - 1) }
}

proof fn more_relieves_more(
  own: [Supply],
  fewer: [Supply],
  more: [Supply],
  usage: Usage,
  end: Int,
) {
  require are_lasting(fewer, end_of_time), are_lasting(more, end_of_time), end <= end_of_time
  require every day in 0..end { come_by(fewer, day) <= come_by(more, day) }
  decreases end
  claim relief(own, fewer, usage, end) <= relief(own, more, usage, end)

  if end > 0 {
    more_relieves_more(own, fewer, more, usage, end - 1)
    relief_on(own, fewer, usage, end - 1)
    relief_on(own, more, usage, end - 1)
  }
}

// The new reserve is what's left of the old one, and what has been added.
pub proof fn reserve_moves_on(
  was: Lot,
  now: Lot,
  own: [Supply],
  fewer: [Supply],
  more: [Supply],
  usage: Usage,
) {
  require is_reserve(was, own, fewer, usage), was.ready <= now.ready < end_of_time
  require are_lasting(more, now.ready)
  require every day in 0..now.ready { come_by(fewer, day) <= come_by(more, day) }
  require now.units
    == come_by(more, now.ready)
      - come_by(fewer, now.ready)
      + max(
        was.units - (missed_before(own, usage, now.ready) - missed_before(own, usage, was.ready)),
        0,
      )
  claim is_reserve(now, own, more, usage)

  relief_between(own, fewer, usage, was.ready, now.ready)
  more_relieves_more(own, fewer, more, usage, now.ready)
  prove come_by(fewer, now.ready) == come_by(fewer, was.ready)
}

// If the reserve's day leaves less than a carton unused, the rest couldn't do as much without one.
pub proof fn no_carton_is_spare(
  reserve: Lot,
  own: [Supply],
  extra: [Supply],
  usage: Usage,
  carton: Int,
  end: Int,
) {
  require is_reserve(reserve, own, extra, usage), reserve.ready < end <= end_of_time
  require reserve.units - missed_on(own, usage, reserve.ready) < carton
  require carton > 0, every supply in extra { supply.units >= carton }
  claim needs_every_carton(own, extra, usage, carton, end)

  day = reserve.ready
  relief_on(own, extra, usage, day)
  if day + 1 < end { relief_between(own, extra, usage, day + 1, end) }

  // More needs are met than all the other cartons have units for.
  prove relief(own, extra, usage, end) > come_by(extra, day) - carton
  prove every at in 0..extra.size {
    relief(own, without_units(extra, at, carton), usage, end) <= come_by(extra, day) - carton
  } by {
    relief_between(own, without_units(extra, at, carton), usage, day, end)
  }
}
