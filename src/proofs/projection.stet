// Why jumping from one arrival or expiry to the next gives the day-by-day figures.
part of projection

// What `use_up` leaves, if it's asked for the needs of all the days from `day` to `next`, is what
// the model has on the day `next`.
proof fn jump(lots: [Lot], usage: Usage, before: [Size], after: [Size], day: Int, next: Int) {
  require before.size == lots.size, after.size == lots.size, 0 <= day < next <= end_of_time
  require every lot in lots { not day < lot.ready < next and not day < lot.expired < next }
  require every i in 0..lots.size {
    if lots[i].ready > day { after[i] == lots[i].units }
  }

  require is_left_on(lots, usage, before, day)
  require were_used_in_order(
    lots,
    before,
    after,
    day,
    daily.needed_before(usage, next) - daily.needed_before(usage, day),
  )
  claim is_left_on(lots, usage, after, next)
  claim daily.is_quiet(supplies_of(lots), usage, day, next)

  supplies = supplies_of(lots)
  daily.quiet_days(supplies, usage, day, next)
  prove every expiry in next..=end_of_time {
    units_left(lots, after, next, expiry)
      == units_left(lots, after, day, expiry) + daily.arriving(supplies, next, expiry)
  }
}

// Units that come from the first lot to expire come out of every total that has anything usable.
proof fn use_first(lots: [Lot], before: [Size], after: [Size], day: Int, at: Int) {
  require before.size == lots.size, after.size == lots.size, 0 <= at < lots.size
  require every i in 0..lots.size { i == at or after[i] == before[i] }
  require after[at] <= before[at], lots[at].ready <= day < lots[at].expired
  require every i in 0..lots.size {
    if lots[i].ready <= day < lots[i].expired < lots[at].expired { before[i] == 0 }
  }

  claim were_used_in_order(lots, before, after, day, before[at] - after[at])
  claim units_left(lots, after, day, end_of_time)
    == units_left(lots, before, day, end_of_time) - (before[at] - after[at])

  prove every expiry in lots[at].expired..=end_of_time {
    units_left(lots, after, day, expiry)
      == units_left(lots, before, day, expiry) - (before[at] - after[at])
  }
}
