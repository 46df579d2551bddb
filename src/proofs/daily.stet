// Facts about the day-by-day model.
part of daily

pub proof fn needs_add_up(usage: Usage, from: Int, to: Int) {
  require from <= to
  decreases to - from
  claim needed_before(usage, from) <= needed_before(usage, to)

  if from < to { needs_add_up(usage, from, to - 1) }
}

pub proof fn missed_on_some_day(supplies: [Supply], usage: Usage, end: Int) {
  require missed_before(supplies, usage, end) > 0
  decreases end
  claim any day in 0..end { missed_on(supplies, usage, day) > 0 }

  if missed_on(supplies, usage, end - 1) == 0 { missed_on_some_day(supplies, usage, end - 1) }
}

// Nothing arrives or expires between these two days.
pub spec fn is_quiet(supplies: [Supply], usage: Usage, from: Int, to: Int) -> Bool {
  0 <= from < to <= end_of_time
    and every supply in supplies { not from < supply.ready < to }
    and every expiry in from..to { usable_on(supplies, usage, from, expiry) == 0 }
    and every expiry in from..=end_of_time { usable_on(supplies, usage, from, expiry) >= 0 }
}

// The needs of quiet days can be taken in one go.
pub proof fn quiet_days(supplies: [Supply], usage: Usage, from: Int, to: Int) {
  require is_quiet(supplies, usage, from, to)
  decreases to

  spec needed = needed_before(usage, to) - needed_before(usage, from)
  claim every expiry in to..=end_of_time {
    on_shelf(supplies, usage, to, expiry)
      == max(usable_on(supplies, usage, from, expiry) - needed, 0) + arriving(supplies, to, expiry)
  }

  claim wasted_by(supplies, usage, to - 1) == wasted_by(supplies, usage, from)
  claim missed_before(supplies, usage, to) - missed_before(supplies, usage, from)
    == max(needed - usable_on(supplies, usage, from, end_of_time), 0)

  if from < to - 1 {
    quiet_days(supplies, usage, from, to - 1)
    needs_add_up(usage, from, to - 1)
  }
}

pub spec fn is_day_of_unit(usage: Usage, day: Int, nth: Int) -> Bool {
  needed_before(usage, day) < nth <= needed_before(usage, day + 1)
}

// If stock runs out on quiet days, the shelf is short from the day of the first unit that it
// doesn't have, to the day of the last that it needs.
pub proof fn quiet_shortage(
  supplies: [Supply],
  usage: Usage,
  from: Int,
  to: Int,
  first: Int,
  last: Int,
) {
  require is_quiet(supplies, usage, from, to)
  require needed_before(usage, from) + usable_on(supplies, usage, from, end_of_time)
    < needed_before(usage, to)
  require is_day_of_unit(
    usage,
    first,
    needed_before(usage, from) + usable_on(supplies, usage, from, end_of_time) + 1,
  )
  require is_day_of_unit(usage, last, needed_before(usage, to))
  claim from <= first <= last < to
  claim every day in from..to {
    (missed_on(supplies, usage, day) > 0) == (first <= day <= last and needed_on(usage, day) > 0)
  }

  if first < from { needs_add_up(usage, first + 1, from) }
  if last < first { needs_add_up(usage, last + 1, first) }
  if to <= last { needs_add_up(usage, to, last) }
  prove every day in from..to {
    (missed_on(supplies, usage, day) > 0) == (first <= day <= last and needed_on(usage, day) > 0)
  } by {
    quiet_days(supplies, usage, from, day + 1)
    if from < day { quiet_days(supplies, usage, from, day) }
    if day < first {
      needs_add_up(usage, day + 1, first)
    } else {
      needs_add_up(usage, first + 1, day + 1)
    }

    if last < day { needs_add_up(usage, last + 1, day) }
  }
}

// These differ only in the order of their lots, or in how like lots are split.
pub spec fn are_alike(a: [Supply], b: [Supply]) -> Bool {
  every day in 0..=end_of_time {
    every expiry in day..=end_of_time { arriving(a, day, expiry) == arriving(b, day, expiry) }
  }
}

proof fn alike_on(a: [Supply], b: [Supply], usage: Usage, day: Int) {
  require are_alike(a, b), 0 <= day <= end_of_time
  decreases day
  claim every expiry in day..=end_of_time {
    on_shelf(a, usage, day, expiry) == on_shelf(b, usage, day, expiry)
  }

  claim missed_before(a, usage, day) == missed_before(b, usage, day)

  if day > 0 { alike_on(a, b, usage, day - 1) }
}

pub proof fn alike_fare_alike(a: [Supply], b: [Supply], usage: Usage) {
  require are_alike(a, b)
  claim every day in 0..=end_of_time {
    missed_on(a, usage, day) == missed_on(b, usage, day)
      and missed_before(a, usage, day) == missed_before(b, usage, day)
      and wasted_on(a, usage, day) == wasted_on(b, usage, day)
  } by {
    alike_on(a, b, usage, day)
  }
}

// `more` has the same lots with at least as many units, and may have others after them.
pub spec fn is_part_of(fewer: [Supply], more: [Supply]) -> Bool {
  fewer.size <= more.size
    and every supply in more { supply.units >= 0 }
    and every at, supply in fewer {
      0 <= supply.units <= more[at].units
        and supply.ready == more[at].ready
        and supply.expired == more[at].expired
    }
}

proof fn more_arrives(fewer: [Supply], more: [Supply], day: Int, sooner: Int, later: Int) {
  require is_part_of(fewer, more), sooner <= later
  decreases more.size
  claim 0 <= arriving(fewer, day, sooner) <= arriving(more, day, sooner)
  claim 0
    <= arriving(fewer, day, later) - arriving(fewer, day, sooner)
    <= arriving(more, day, later) - arriving(more, day, sooner)

  if more.size > 0 {
    more_arrives(fewer[..min(fewer.size, more.size - 1)], more[..more.size - 1], day, sooner, later)
  }
}

// A shelf that starts with more has at least as much of what expires between any two days.
proof fn more_stays(
  fewer: [Supply],
  more: [Supply],
  usage: Usage,
  day: Int,
  sooner: Int,
  later: Int,
) {
  require is_part_of(fewer, more), day <= sooner <= later
  decreases day + 1
  claim 0
    <= on_shelf(fewer, usage, day, later) - on_shelf(fewer, usage, day, sooner)
    <= on_shelf(more, usage, day, later) - on_shelf(more, usage, day, sooner)

  if day >= 0 {
    more_arrives(fewer, more, day, sooner, later)
    more_stays(fewer, more, usage, day - 1, day - 1, sooner)
    more_stays(fewer, more, usage, day - 1, sooner, later)
  }
}

// Less stock never misses less on any day, so the totals are equal only if no day is worse.
pub proof fn compare_missed(fewer: [Supply], more: [Supply], usage: Usage, end: Int) {
  require is_part_of(fewer, more), end <= end_of_time
  decreases end
  claim every day in 0..end { missed_on(fewer, usage, day) >= missed_on(more, usage, day) }
  claim missed_before(fewer, usage, end) >= missed_before(more, usage, end)
  claim (missed_before(fewer, usage, end) == missed_before(more, usage, end))
    == every day in 0..end { missed_on(fewer, usage, day) <= missed_on(more, usage, day) }

  if end > 0 {
    compare_missed(fewer, more, usage, end - 1)
    more_stays(fewer, more, usage, end - 1, end - 1, end_of_time)
  }
}

// More stock never wastes less on any day, so the totals are equal only if no day is worse.
pub proof fn compare_wasted(fewer: [Supply], more: [Supply], usage: Usage, end: Int) {
  require is_part_of(fewer, more)
  decreases end + 1
  claim wasted_by(more, usage, end) >= wasted_by(fewer, usage, end)
  claim (wasted_by(more, usage, end) == wasted_by(fewer, usage, end))
    == every day in 0..=end { wasted_on(more, usage, day) <= wasted_on(fewer, usage, day) }

  if end >= 0 {
    compare_wasted(fewer, more, usage, end - 1)
    more_arrives(fewer, more, end, end, end)
    more_stays(fewer, more, usage, end - 1, end - 1, end)
    prove wasted_on(more, usage, end) >= wasted_on(fewer, usage, end)
  }
}

proof fn extra_goes_sooner(
  fewer: [Supply],
  own: [Supply],
  extra: [Supply],
  usage: Usage,
  day: Int,
  expiry: Int,
) {
  require is_part_of(fewer, own),
    adds_no_waste(own, extra, usage),
    day <= expiry,
    day <= end_of_time
  require every supply in extra { supply.units >= 0 }
  decreases day + 1
  claim 0
    <= on_shelf(fewer + extra, usage, day, expiry) - on_shelf(fewer, usage, day, expiry)
    <= on_shelf(own + extra, usage, day, expiry) - on_shelf(own, usage, day, expiry)

  if day >= 0 {
    extra_goes_sooner(fewer, own, extra, usage, day - 1, day - 1)
    extra_goes_sooner(fewer, own, extra, usage, day - 1, expiry)
    more_stays(fewer, own, usage, day - 1, day - 1, expiry)
    prove wasted_on(own + extra, usage, day - 1) <= wasted_on(own, usage, day - 1)
  }
}

// A shelf that uses all that it receives still does so once it has given some of its own away.
// That's why the planner needn't ask the receiver's rule of a giver.
pub proof fn giving_adds_no_waste(fewer: [Supply], own: [Supply], extra: [Supply], usage: Usage) {
  require is_part_of(fewer, own), adds_no_waste(own, extra, usage)
  require every supply in extra { supply.units >= 0 }
  claim adds_no_waste(fewer, extra, usage)

  prove every day in 0..=end_of_time {
    wasted_on(fewer + extra, usage, day) <= wasted_on(fewer, usage, day)
  } by {
    extra_goes_sooner(fewer, own, extra, usage, day, day)
  }
}

pub proof fn alike_add_no_waste(own: [Supply], a: [Supply], b: [Supply], usage: Usage) {
  require are_alike(a, b)
  claim adds_no_waste(own, a, usage) == adds_no_waste(own, b, usage)

  alike_fare_alike(own + a, own + b, usage)
}
