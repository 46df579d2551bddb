// What becomes of one shelf's stock, a day at a time. The claims about shortages and waste are
// written in these terms. None of this runs, and it calls none of the code that it judges.
part proofs/daily, proofs/bought

import ./projection { Lot, Usage, end_of_time }

// A Lot whose numbers have no limits.
pub spec data Supply { units: Int, ready: Int, expired: Int }

pub spec fn supplies_of(lots: [Lot]) -> [Supply] {
  lots.map(lot => Supply { units: lot.units, ready: lot.ready, expired: lot.expired })
}

// Part of a unit takes a whole one.
pub spec fn needed_before(usage: Usage, day: Int) -> Int {
  opaque

  (day * usage.units).ceil_div(usage.days)
}

pub spec fn needed_on(usage: Usage, day: Int) -> Int {
  claim result >= 0

  needed_before(usage, day + 1) - needed_before(usage, day)
}

// The units that reach the shelf on `day`, and will have expired by the day `expired_by`.
pub spec fn arriving(supplies: [Supply], day: Int, expired_by: Int) -> Int {
  supplies.sum(supply => {
    if max(supply.ready, 0) == day and supply.expired <= expired_by { supply.units } else { 0 }
  })
}

// The units on the shelf as `day` begins that will have expired by the day `expired_by`. The day
// before, staff threw out what had expired, and then used these ahead of any that last longer.
pub spec fn on_shelf(supplies: [Supply], usage: Usage, day: Int, expired_by: Int) -> Int {
  decreases day + 1

  if day < 0 { return 0 }
  usable =
    on_shelf(supplies, usage, day - 1, expired_by) - on_shelf(supplies, usage, day - 1, day - 1)
  max(usable - needed_on(usage, day - 1), 0) + arriving(supplies, day, expired_by)
}

// The units that are thrown out as `day` begins.
pub spec fn wasted_on(supplies: [Supply], usage: Usage, day: Int) -> Int {
  on_shelf(supplies, usage, day, day)
}

pub spec fn usable_on(supplies: [Supply], usage: Usage, day: Int, expired_by: Int) -> Int {
  on_shelf(supplies, usage, day, expired_by) - wasted_on(supplies, usage, day)
}

// A need is missed only once everything usable has gone.
pub spec fn missed_on(supplies: [Supply], usage: Usage, day: Int) -> Int {
  max(needed_on(usage, day) - usable_on(supplies, usage, day, end_of_time), 0)
}

pub spec fn missed_before(supplies: [Supply], usage: Usage, day: Int) -> Int {
  if day <= 0 { return 0 }
  missed_before(supplies, usage, day - 1) + missed_on(supplies, usage, day - 1)
}

pub spec fn wasted_by(supplies: [Supply], usage: Usage, day: Int) -> Int {
  if day < 0 { return 0 }
  wasted_by(supplies, usage, day - 1) + wasted_on(supplies, usage, day)
}

pub spec fn adds_no_waste(own: [Supply], extra: [Supply], usage: Usage) -> Bool {
  every day in 0..=end_of_time {
    wasted_on(own + extra, usage, day) <= wasted_on(own, usage, day)
  }
}

pub spec fn without_units(supplies: [Supply], at: Int, units: Int) -> [Supply] {
  require 0 <= at < supplies.size

  supplies.with_item_at(at, Supply { ..supplies[at], units: supplies[at].units - units })
}

// With any one carton of `extra` left out, more would be missed before the day `end`.
pub spec fn needs_every_carton(
  own: [Supply],
  extra: [Supply],
  usage: Usage,
  carton: Int,
  end: Int,
) -> Bool {
  every at in 0..extra.size {
    missed_before(own + extra, usage, end)
      < missed_before(own + without_units(extra, at, carton), usage, end)
  }
}
