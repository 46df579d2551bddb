// Plans random counties, carries out the printed notes as a driver would, and judges the result by
// the model.
import ./fixtures { county_of, today }
import ./load { Sheets }
import ./model { World, carton_sizes, facility_count }
import ./planner
import ./replay { cells_of, date, digits, follow_notes }

fn as_sheets(world: World) -> Sheets {
  var entered = Sheets {
    ..fixtures.sheets(),
    facilities: "facility,kind\nF0,hospital\nF1,clinic\nF2,clinic\nF3,clinic",
    items: "item,units_per_carton,storage\nI0,{carton_sizes[0]},ordinary\nI1,{carton_sizes[1]},chilled",
  }

  for at, rates in world.weekly_use {
    entered.usage += "F{at},I0,{rates[0]},7\nF{at},I1,{rates[1]},7\n"
  }

  for at, held in world.batches {
    entered.stock += "F{held.facility},I{held.item},B{at},{held.units},{date(held.last_day)}\n"
  }

  for due in world.deliveries {
    entered.deliveries += "F{due.facility},I{due.item},{date(due.first_day)},{due.units},{date(due.last_day)}\n"
  }

  for at, journey in world.journeys {
    for leg, space in journey.space {
      ends = "F{journey.stops[leg]},F{journey.stops[leg + 1]}"
      entered.trips += "T{at},{date(journey.day)},D{at % 3},{ends},{space[0]},{space[1]}\n"
    }
  }

  entered
}

// The rows of the table that has this title, without the names of its columns.
fn rows_under(printed: Str, title: Str) -> List<List<Text>> {
  below = printed.cut_text("\n{title}\n").1 else panic("no such table")
  below.cut_text("\n\n").0.lines()[2..].map(line => cells_of(line))
}

// The set-aside list, with a row for each carton.
fn cartons_set_aside(printed: Str) -> List<List<Text>> {
  rows_under(printed, "Set aside today, and keep sealed")
    .flat_map(row => List.filled(digits(row[1]), row[..1] + row[2..]))
}

// Adds up one column of a shelf's rows, in the table that has this title.
fn listed(printed: Str, title: Str, facility: Int, item: Int, column: Size) -> Int {
  below = printed.cut_text(title).1 else panic("no such table")
  rows = below.cut_text("\n\n").0.lines().map(line => line.words().list())
  rows
    .filter(cells => cells.get(0) == "I{item}" and cells.get(1) == "F{facility}")
    .sum(cells => digits(cells[column]))
}

fn check_plan(seed: u64) -> Text {
  world = model.draw(seed)
  printed = whole_plan(planner.make_plan(county_of(as_sheets(world), model.period)))
  done = follow_notes(world, printed)
  expect cartons_set_aside(printed).sorted() == done.set_aside.sorted()

  moves = done.moves
  expect world.broken_rule(moves) == none

  for facility in 0..facility_count {
    for item in 0..2 {
      fate = world.fate(moves, facility, item)
      expect listed(printed, "require a purchase", facility, item, 2)
        == fate.missed.count(day => day < model.period)
      expect listed(printed, "Still expiring", facility, item, 3)
        == fate.wasted.count(day => day < model.period)
    }
  }

  // No single further carton could help without breaking a rule.
  loss = world.loss(moves)
  for more in world.with_one_more(moves) {
    expect world.broken_rule(more) is not none or world.loss(more) >= loss
  }

  printed
}

test "a printed plan keeps every rule, and leaves no useful carton behind" (seed: u64) {
  _ = check_plan(seed)
}

test "the model's counties often need cold space and the hospital" {
  set_time_limit(120s)
  plans = List.filled_by(1000, seed => check_plan(u64(seed)))
  expect plans.count(printed => printed.contains("COLD")) > 200
  expect plans.count(printed => printed.contains("through the hospital")) > 50
}
