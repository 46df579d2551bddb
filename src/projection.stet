// Projects one facility's stock of one item: when it runs short, and what expires unused.
//
// Staff use whatever expires first. A need that can't be met on its day isn't made up later.
part proofs/projection

import ./daily { Supply, supplies_of }

// The largest number in any sheet. It keeps the arithmetic exact to the end of the calendar.
pub const max_count = 1_000_000_000

pub type Count = Int where 0 <= it <= max_count
pub type PositiveCount = Int where 1 <= it <= max_count

// Later than any date, however early the stock count is.
pub const end_of_time = 4_000_000

// A day, numbered from that of the stock count, which is day 0.
pub type Day = Int where -end_of_time <= it <= end_of_time

// A facility uses `units` in every `days` days.
pub data Usage { units: Count, days: PositiveCount }

// Units that can be used from the day `ready` up to, but not on, the day `expired`. What's bought
// for many days can be more than any number in a sheet.
pub data Lot { units: Size, ready: Day, expired: Day }

// Units that are needed and missing, from the day `first` to the day `last`.
pub data Gap { first: Int, last: Int, units: Int }

// `unused` has the units that are left of each lot, in the order that the lots were given.
pub data Projection { gaps: List<Gap>, unused: List<Size> }

// The units needed from day 0 up to, but not on, `day`. Part of a unit takes a whole one.
pub fn Usage.needed_before(self, day: Day) -> Int {
  claim result == daily.needed_before(self, day)

  (day * @units).ceil_div(@days)
}

// The day on which the nth unit from day 0 is needed.
fn Usage.day_of_unit(self, nth: Int) -> Int {
  claim if nth > 0 { daily.is_day_of_unit(self, result, nth) }

  (nth - 1) * @days / @units
}

fn Lot.is_usable_on(self, day: Day) -> Bool { @ready <= day < @expired }

pub fn Projection.units_short(self) -> Int { @gaps.sum(gap => gap.units) }

// The first day, from the day `from` on, on which a unit is missing.
pub fn Projection.next_shortage(self, usage: Usage, from: Day) -> Int? {
  gap = try @gaps.first_where(each => each.last >= from)
  max(gap.first, usage.day_of_unit(usage.needed_before(from) + 1))
}

// What's unused of the lots that have come by `day`, and will have expired by the day `expired_by`.
pub spec fn units_left(lots: [Lot], unused: [Size], day: Int, expired_by: Int) -> Int {
  require unused.size == lots.size

  range_list(0, lots.size).sum(i => {
    if lots[i].ready <= day and lots[i].expired <= expired_by { unused[i] } else { 0 }
  })
}

// For every date of expiry, `unused` is what the model has thrown out or still has as `day` begins.
pub spec fn is_left_on(lots: [Lot], usage: Usage, unused: [Size], day: Int) -> Bool {
  supplies = supplies_of(lots)
  unused.size == lots.size and every expiry in day..=end_of_time {
    units_left(lots, unused, day, expiry)
      == daily.wasted_by(supplies, usage, day) + daily.usable_on(supplies, usage, day, expiry)
  }
}

pub spec fn has_day(gaps: [Gap], day: Int) -> Bool {
  any gap in gaps { gap.first <= day <= gap.last }
}

// The gaps have every unit that the model misses before `end`. Of the days on which anything is
// needed, they cover just those on which something is missed.
pub spec fn are_missed(gaps: [Gap], supplies: [Supply], usage: Usage, end: Int) -> Bool {
  gaps.sum(gap => gap.units) == daily.missed_before(supplies, usage, end) and every day in 0..end {
    (daily.missed_on(supplies, usage, day) > 0)
      == (has_day(gaps, day) and daily.needed_on(usage, day) > 0)
  }
}

pub spec fn are_in_order(gaps: [Gap], end: Int) -> Bool {
  every at, gap in gaps {
    0 <= gap.first <= gap.last < end
      and gap.units > 0
      and (at == 0 or gaps[at - 1].last < gap.first)
  }
}

// Projects the days from day 0 up to, but not including, `end`. It jumps from one arrival or expiry
// to the next, so a distant `end` costs nothing.
pub fn project(lots: [Lot], usage: Usage, end: Day) -> Projection {
  require end >= 0
  claim result.unused.size == lots.size
  claim every i in 0..lots.size { result.unused[i] <= lots[i].units }

  // Each unit that's needed either comes out of a lot or is reported as missing.
  claim lots.sum(lot => lot.units) - result.unused.sum() + result.gaps.sum(gap => gap.units)
    == usage.needed_before(end)

  // Nothing is used of a lot that hasn't come, or that had expired by the time it could be opened.
  claim every i in 0..lots.size {
    if max(lots[i].ready, 0) >= min(lots[i].expired, end) { result.unused[i] == lots[i].units }
  }

  // The figures are the day-by-day model's. So stock is used only between its arrival and its
  // expiry, what expires first is used first, and a need is missed only when nothing usable is
  // left.
  claim is_left_on(lots, usage, result.unused, end)
  claim are_missed(result.gaps, supplies_of(lots), usage, end)
  claim are_in_order(result.gaps, end)
  claim if end == end_of_time {
    result.unused.sum() == daily.wasted_by(supplies_of(lots), usage, end)
  }

  var unused: List<Size> = lots.map(lot => lot.units), gaps = List<Gap>(), day: Day = 0
  while day < end {
    invariant lots.sum(lot => lot.units) - unused.sum() + gaps.sum(gap => gap.units)
      == usage.needed_before(day)
    invariant every i in 0..lots.size {
      if max(lots[i].ready, 0) >= min(lots[i].expired, day) { unused[i] == lots[i].units }
    }

    // After each jump, what's left and what was missed are as the model has them on that day.
    invariant is_left_on(lots, usage, unused, day)
    invariant are_in_order(gaps, day)
    invariant are_missed(gaps, supplies_of(lots), usage, day)

    next = next_change(lots, day, end)
    needed = usage.needed_before(next)
    spec before = unused
    missing = use_up(lots, edit unused, day, needed - usage.needed_before(day))
    proof jump(lots, usage, before, unused, day, next)
    proof daily.quiet_days(supplies_of(lots), usage, day, next)
    if missing > 0 {
      first = usage.day_of_unit(needed - missing + 1)
      last = usage.day_of_unit(needed)
      proof daily.quiet_shortage(supplies_of(lots), usage, day, next, first, last)
      gaps.push(Gap { first, last, units: missing })
    }

    day = next
  }

  Projection { gaps, unused }
}

// The first day after `day` on which a lot arrives or expires, or `end` if that's sooner.
fn next_change(lots: [Lot], day: Day, end: Day) -> Day {
  require day < end
  claim day < result <= end
  claim every lot in lots {
    not day < lot.ready < result and not day < lot.expired < result
  }

  var next = end
  for lot in lots {
    if day < lot.ready < next { next = lot.ready }
    if day < lot.expired < next { next = lot.expired }
  }

  next
}

// Whatever the date, what's usable and expires by then went toward `wanted` before anything else
// did.
spec fn were_used_in_order(
  lots: [Lot],
  before: [Size],
  after: [Size],
  day: Int,
  wanted: Int,
) -> Bool {
  require before.size == lots.size, after.size == lots.size

  every expiry in day..=end_of_time {
    units_left(lots, after, day, expiry)
      == max(units_left(lots, before, day, expiry) - wanted, units_left(lots, before, day, day))
  }
}

// Takes `wanted` units from the lots that are usable on `day`, and returns how many were missing.
fn use_up(lots: [Lot], edit unused: List<Size>, day: Day, wanted: Int) -> Int {
  require unused.size == lots.size
  proved require wanted >= 0
  claim unused.size == lots.size
  claim (old unused).sum() - unused.sum() + result == wanted
  claim every i in 0..lots.size { unused[i] <= (old unused)[i] }

  // Nothing is used before it arrives or once it has expired.
  claim every i in 0..lots.size {
    if day < lots[i].ready or day >= lots[i].expired { unused[i] == (old unused)[i] }
  }

  claim were_used_in_order(lots, old unused, unused, day, wanted)

  // Units are missing only if all that was usable wasn't enough.
  claim result == max(
    wanted
      - units_left(lots, old unused, day, end_of_time)
      + units_left(lots, old unused, day, day),
    0,
  )

  var missing = wanted
  while missing > 0 {
    invariant 0 <= missing <= wanted and unused.size == lots.size
    invariant were_used_in_order(lots, old unused, unused, day, wanted - missing)

    at = first_to_expire(lots, unused, day) else break
    used = min(missing, unused[at])
    spec before = unused
    unused[at] -= used
    proof use_first(lots, before, unused, day, at)
    missing -= used
  }

  missing
}

fn first_to_expire(lots: [Lot], unused: [Size], day: Day) -> Size? {
  require unused.size == lots.size
  claim if result is some(at) { at < lots.size and lots[at].is_usable_on(day) }
  claim every i in 0..lots.size {
    if unused[i] > 0 and lots[i].ready <= day < lots[i].expired {
      result is some(at) and lots[at].expired <= lots[i].expired
    }
  }

  var first: Size? = none
  for at, lot in lots {
    if unused[at] == 0 or not lot.is_usable_on(day) { continue }
    if first is some(other) and lots[other].expired <= lot.expired { continue }
    first = at
  }

  first
}
