const ten_a_day = Usage { units: 10, days: 1 }

test "stock runs out partway through a day, until a delivery comes" {
  lots = [Lot { units: 25, ready: 0, expired: 99 }, Lot { units: 500, ready: 6, expired: 99 }]
  expect project(lots, ten_a_day, 10)
    == Projection { gaps: [Gap { first: 2, last: 5, units: 35 }], unused: [0, 460] }
}

test "what expires first is used first" {
  lots = [Lot { units: 100, ready: 0, expired: 50 }, Lot { units: 100, ready: 0, expired: 3 }]
  expect project(lots, ten_a_day, 10) == Projection { gaps: [], unused: [30, 70] }
}

test "the largest numbers stay exact to the end of time" {
  lots = [Lot { units: max_count, ready: 0, expired: end_of_time }]
  projected = project(lots, Usage { units: max_count, days: 1 }, end_of_time)
  expect projected.units_short() == max_count * (end_of_time - 1)
  expect project(lots, Usage { units: 1, days: max_count }, end_of_time).unused == [max_count - 1]
}

test "one lot can hold all that's ever needed" {
  lots = [Lot { units: max_count * end_of_time + 1, ready: 0, expired: end_of_time }]
  expect project(lots, Usage { units: max_count, days: 1 }, end_of_time)
    == Projection { gaps: [], unused: [1] }
}

type Few = Int where 0 <= it <= 20

test "agrees with handing out one unit at a time" (
  drawn: List<(Few, Few, Few)>,
  units: Few,
  extra_days: Few,
  end: Few,
) {
  lots = drawn.map(((size, ready, expired)) => Lot { units: size, ready, expired: expired - 2 })
  days = extra_days + 1
  var left: List<Count> = lots.map(lot => lot.units), missed_on = List<Int>(), asked = 0
  for day in 0..end {
    while asked * days < (day + 1) * units {
      asked += 1
      usable = List
        .filled_by(lots.size, i => i)
        .filter(i => left[i] > 0 and lots[i].ready <= day and day < lots[i].expired)
      if usable.min_by(i => lots[i].expired) is some(i) {
        left[i] -= 1
      } else {
        missed_on.push(day)
      }
    }
  }

  projected = project(lots, Usage { units, days }, end)
  expect projected.unused == left
  expect projected.units_short() == missed_on.size
  for from in 0..=end {
    expect projected.next_shortage(Usage { units, days }, from)
      == missed_on.first_where(day => day >= from)
  }

  for gap in projected.gaps {
    expect missed_on.has(gap.first) and missed_on.has(gap.last)
    expect gap.units == missed_on.count(day => gap.first <= day <= gap.last)
  }
}
