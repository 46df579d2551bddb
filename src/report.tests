// Plans random counties, carries out the printed notes as a driver would, and judges the result by
// the model.
import ./fixtures { county_of, today }
import ./load { Sheets }
import ./model { Fate, Moves, World, carton_sizes, facility_count }
import ./planner
import ./replay { cells_of, date, digits, follow_notes }

fn as_sheets(world: World) -> Sheets {
  var entered = Sheets {
    ..fixtures.sheets(),
    facilities: "facility,kind\nF0,hospital\nF1,clinic\nF2,clinic\nF3,clinic",
    items: "item,units_per_carton,storage\nI0,{carton_sizes[0]},ordinary\nI1,{carton_sizes[1]},chilled",
  }

  for at, rates in world.weekly_use {
    entered.usage += "F{at},I0,{rates[0]},7\nF{at},I1,{rates[1]},7\n"
  }

  for at, held in world.batches {
    entered.stock += "F{held.facility},I{held.item},B{at},{held.units},{date(held.last_day)}\n"
  }

  for due in world.deliveries {
    entered.deliveries += "F{due.facility},I{due.item},{date(due.first_day)},{due.units},{date(due.last_day)}\n"
  }

  for at, journey in world.journeys {
    for leg, space in journey.space {
      ends = "F{journey.stops[leg]},F{journey.stops[leg + 1]}"
      entered.trips += "T{at},{date(journey.day)},D{at % 3},{ends},{space[0]},{space[1]}\n"
    }
  }

  entered
}

// The rows of the table that has this title, without the names of its columns.
fn rows_under(printed: Str, title: Str) -> List<List<Text>> {
  below = printed.cut_text("\n{title}\n").1 else panic("no such table")
  below.cut_text("\n\n").0.lines()[2..].map(line => cells_of(line))
}

// The set-aside list, with a row for each carton.
fn cartons_set_aside(printed: Str) -> List<List<Text>> {
  rows_under(printed, "Set aside today, and keep sealed")
    .flat_map(row => List.filled(digits(row[1]), row[..1] + row[2..]))
}

data Outcome { item: Int, facility: Int, fate: Fate }

// In the order that the tables list them.
fn outcomes(world: World, moves: Moves) -> List<Outcome> {
  var all = List<Outcome>()
  for item in 0..carton_sizes.size {
    for facility in 0..facility_count {
      all.push(Outcome { item, facility, fate: world.fate(moves, facility, item).in_period() })
    }
  }

  all
}

// Two days of shortage are in one spell unless a need was met on a day between them.
fn spells(fate: Fate) -> Text {
  var runs = List<(Int, Int)>()
  for day in fate.missed {
    if runs.last() is some((first, last)) and not fate.met.any(other => last < other < day) {
      runs[runs.size - 1] = (first, day)
    } else {
      runs.push((day, day))
    }
  }

  runs
    .map(((first, last)) => if first == last {
      date(first)
    } else {
      "{date(first)} to {date(last)}"
    })
    .join(", ")
}

fn expected_purchases(all: [Outcome]) -> List<List<Text>> {
  all.filter(shelf => not shelf.fate.missed.is_empty()).map(shelf => [
    "I{shelf.item}",
    "F{shelf.facility}",
    "{shelf.fate.missed.size}",
    "{shelf.fate.missed.chunks(carton_sizes[shelf.item]).count()}",
    spells(shelf.fate),
  ])
}

fn expected_waste(all: [Outcome]) -> List<List<Text>> {
  all.flat_map(shelf => shelf.fate.wasted).map(goods => [
    "I{goods.item}",
    "F{goods.facility}",
    if goods.number is some(batch) { "B{batch}" } else { "(delivery)" },
    "{goods.units}",
    date(goods.last_day) + if goods.last_day < 0 { " (already expired)" } else { "" },
  ])
}

fn expected_summary(before: [Outcome], after: [Outcome]) -> List<List<Text>> {
  var rows = List<List<Text>>()
  for item in 0..carton_sizes.size {
    was = before.filter(shelf => shelf.item == item)
    now = after.filter(shelf => shelf.item == item)
    rows.push([
      "I{item}",
      "{was.sum(shelf => shelf.fate.missed.size)}",
      "{now.sum(shelf => shelf.fate.missed.size)}",
      "{was.sum(shelf => shelf.fate.units_wasted())}",
      "{now.sum(shelf => shelf.fate.units_wasted())}",
    ])
  }

  rows.filter(row => row[1..].any(cell => cell != "0"))
}

fn check_tables(world: World, moves: Moves, printed: Str, forecasted: Str) {
  (before, after) = (outcomes(world, Moves {}), outcomes(world, moves))
  expect rows_under(forecasted, "Shortages") == expected_purchases(before)
  expect rows_under(forecasted, "Expiring unused") == expected_waste(before)

  expect printed.starts_with(
    "Sharing plan for {date(0)} to {date(model.period - 1)}: {moves.given.size} carton"
  )
  expect rows_under(printed, "Units short and wasted, before and after the transfers")
    == expected_summary(before, after)
  expect rows_under(printed, "Shortages that still require a purchase") == expected_purchases(after)
  expect rows_under(printed, "Still expiring unused") == expected_waste(after)
}

fn check_plan(seed: u64) -> Text {
  world = model.draw(seed)
  entered = county_of(as_sheets(world), model.period)
  printed = whole_plan(planner.make_plan(entered))
  done = follow_notes(world, printed)
  expect cartons_set_aside(printed).sorted() == done.set_aside.sorted()

  moves = done.moves
  expect world.broken_rule(moves) == none
  check_tables(world, moves, printed, forecast(entered))

  // No single further carton could help without breaking a rule.
  loss = world.loss(moves)
  for more in world.with_one_more(moves) {
    expect world.broken_rule(more) is not none or world.loss(more) >= loss
  }

  printed
}

test "a printed plan keeps every rule, and leaves no useful carton behind" (seed: u64) {
  _ = check_plan(seed)
}

test "the model's counties often need cold space and the hospital" {
  set_time_limit(120s)
  plans = List.filled_by(1000, seed => check_plan(u64(seed)))
  expect plans.count(printed => printed.contains("COLD")) > 200
  expect plans.count(printed => printed.contains("through the hospital")) > 50
}
