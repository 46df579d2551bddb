// Projects one facility's stock of one item: when it runs short, and what expires unused.
//
// Staff use whatever expires first. A need that can't be met on its day isn't made up later.

// The largest number in any sheet. It keeps the arithmetic exact to the end of the calendar.
pub const max_count = 1_000_000_000

pub type Count = Int where 0 <= it <= max_count
pub type PositiveCount = Int where 1 <= it <= max_count

// Later than any date, however early today is.
pub const end_of_time = 4_000_000

// A day, counted from today, which is day 0.
pub type Day = Int where -end_of_time <= it <= end_of_time

// A facility uses `units` in every `days` days.
pub data Usage { units: Count, days: PositiveCount }

// Units that can be used from the day `ready` up to, but not on, the day `expired`.
pub data Lot { units: Count, ready: Day, expired: Day }

// Units that are needed and missing, from the day `first` to the day `last`.
pub data Gap { first: Int, last: Int, units: Int }

// `unused` has the units that are left of each lot, in the order that the lots were given.
pub data Projection { gaps: List<Gap>, unused: List<Count> }

// The units needed from today up to, but not on, `day`. Part of a unit takes a whole one.
pub fn Usage.needed_before(self, day: Day) -> Int { (day * @units).ceil_div(@days) }

// The day on which the nth unit from today is needed.
fn Usage.day_of_unit(self, nth: Int) -> Int { (nth - 1) * @days / @units }

fn Lot.is_usable_on(self, day: Day) -> Bool { @ready <= day < @expired }

pub fn Projection.units_short(self) -> Int { @gaps.sum(gap => gap.units) }

// The first day, from the day `from` on, on which a unit is missing.
pub fn Projection.next_shortage(self, usage: Usage, from: Day) -> Int? {
  gap = try @gaps.first_where(each => each.last >= from)
  max(gap.first, usage.day_of_unit(usage.needed_before(from) + 1))
}

// Projects the days from today up to, but not including, `end`. It jumps from one arrival or expiry
// to the next, so a distant `end` costs nothing.
pub fn project(lots: [Lot], usage: Usage, end: Day) -> Projection {
  require end >= 0
  claim result.unused.size == lots.size
  claim every i in 0..lots.size { result.unused[i] <= lots[i].units }

  // Each unit that's needed either comes out of a lot or is reported as missing.
  claim lots.sum(lot => lot.units) - result.unused.sum() + result.gaps.sum(gap => gap.units)
    == usage.needed_before(end)

  var unused: List<Count> = lots.map(lot => lot.units), gaps = List<Gap>(), day: Day = 0
  while day < end {
    invariant lots.sum(lot => lot.units) - unused.sum() + gaps.sum(gap => gap.units)
      == usage.needed_before(day)

    next = next_change(lots, day, end)
    needed = usage.needed_before(next)
    missing = use_up(lots, edit unused, day, needed - usage.needed_before(day))
    if missing > 0 {
      first = usage.day_of_unit(needed - missing + 1)
      gaps.push(Gap { first, last: usage.day_of_unit(needed), units: missing })
    }

    day = next
  }

  Projection { gaps, unused }
}

// The first day after `day` on which a lot arrives or expires, or `end` if that's sooner.
fn next_change(lots: [Lot], day: Day, end: Day) -> Day {
  require day < end
  claim day < result <= end
  claim every lot in lots {
    not day < lot.ready < result and not day < lot.expired < result
  }

  var next = end
  for lot in lots {
    if day < lot.ready < next { next = lot.ready }
    if day < lot.expired < next { next = lot.expired }
  }

  next
}

// Takes `wanted` units from the lots that are usable on `day`, and returns how many were missing.
fn use_up(lots: [Lot], edit unused: List<Count>, day: Day, wanted: Int) -> Int {
  require unused.size == lots.size
  claim unused.size == lots.size
  claim (old unused).sum() - unused.sum() + result == wanted
  claim every i in 0..lots.size { unused[i] <= (old unused)[i] }

  // Nothing is used before it arrives or once it has expired.
  claim every i in 0..lots.size {
    if day < lots[i].ready or day >= lots[i].expired { unused[i] == (old unused)[i] }
  }

  var missing = wanted
  while missing > 0 {
    at = first_to_expire(lots, unused, day) else break
    used = min(missing, unused[at])
    unused[at] -= used
    missing -= used
  }

  missing
}

fn first_to_expire(lots: [Lot], unused: [Count], day: Day) -> Size? {
  require unused.size == lots.size
  claim if result is some(at) { at < lots.size and lots[at].is_usable_on(day) }

  var first: Size? = none
  for at, lot in lots {
    if unused[at] == 0 or not lot.is_usable_on(day) { continue }
    if first is some(other) and lots[other].expired <= lot.expired { continue }
    first = at
  }

  first
}
