// Plans random counties, carries out the printed notes as a driver would, and judges the result by
// the model. Each name is a letter and a number, such as F2 for facility 2.
import ./fixtures { county_of, today }
import ./load { Sheets }
import ./model { Handover, Moves, World, carton_sizes, facility_count }
import ./planner

fn date(day: Int) -> Text {
  "{today.plus_days(day) else panic("the model's days are near")}"
}

fn as_sheets(world: World) -> Sheets {
  var entered = Sheets {
    ..fixtures.sheets(),
    facilities: "facility,kind\nF0,hospital\nF1,clinic\nF2,clinic\nF3,clinic",
    items: "item,units_per_carton,storage\nI0,{carton_sizes[0]},ordinary\nI1,{carton_sizes[1]},chilled",
  }

  for at, rates in world.weekly_use {
    entered.usage += "F{at},I0,{rates[0]},7\nF{at},I1,{rates[1]},7\n"
  }

  for at, held in world.batches {
    entered.stock += "F{held.facility},I{held.item},B{at},{held.units},{date(held.last_day)}\n"
  }

  for due in world.deliveries {
    entered.deliveries += "F{due.facility},I{due.item},{date(due.first_day)},{due.units},{date(due.last_day)}\n"
  }

  for at, journey in world.journeys {
    for leg, space in journey.space {
      ends = "F{journey.stops[leg]},F{journey.stops[leg + 1]}"
      entered.trips += "T{at},{date(journey.day)},D{at % 3},{ends},{space[0]},{space[1]}\n"
    }
  }

  entered
}

fn digits(word: Str) -> Int {
  word.trim_chars(name_letters).to_int() else panic("not a number")
}

const name_letters = ascii_set("FIBT:")

data Instruction { journey: Int, stop: Int, cells: List<Text> }

fn instructions(printed: Str) -> List<Instruction> {
  var found = List<Instruction>(), journey = 0, stop = 0
  for line in printed.lines() {
    cells = line.words().map(word => "{word}")
    match cells {
      ["Trip:", name] => journey = digits(name)
      ["Stop", position, _] => stop = digits(position) - 1
      ["Load" | "Unload", ..] => found.push(Instruction { journey, stop, cells })
      else => {}
    }
  }

  found
}

fn follow_notes(world: World, printed: Str) -> Moves {
  var moves = Moves {}, at_hospital = List<Handover>(), on_vehicles = List<(Int, Int)>()
  for step in instructions(printed).sorted_by(each => world.journeys[each.journey].day) {
    journey = world.journeys[step.journey]
    (cartons, batch) = (digits(step.cells[1]), digits(step.cells[4]))
    item = world.batches[batch].item
    expect 0 <= journey.day < model.period
    expect digits(step.cells[2]) == cartons * carton_sizes[item]
    expect step.cells[5] == date(world.batches[batch].last_day)
    expect (step.cells[6] == "COLD") == (item == 1)

    is_load = step.cells[0] == "Load"
    for leg in step.stop..journey.space.size {
      moves.aboard.get_or_insert((step.journey, leg, item), 0) += if is_load {
        cartons
      } else {
        -cartons
      }
    }

    carton = Handover { batch, facility: journey.stops[step.stop], day: journey.day }
    for _ in 0..cartons {
      if is_load {
        on_vehicles.push((step.journey, batch))
      } else {
        _ = on_vehicles.remove(on_vehicles.find((step.journey, batch)) else panic("not on board"))
      }

      if step.cells.has("hold") {
        expect carton.facility == 0
        at_hospital.push(carton)
      } else if step.cells.has("left") {
        expect carton.facility == 0
        waiting = at_hospital.find_where(held => held.batch == batch and held.day < carton.day)
        _ = at_hospital.remove(waiting else panic("not at the hospital"))
      } else if is_load {
        expect carton.facility == world.batches[batch].facility
        moves.given.push(carton)
      } else {
        moves.received.push(carton)
      }
    }
  }

  expect at_hospital.is_empty() and on_vehicles.is_empty()
  moves
}

// Adds up one column of a shelf's rows, in the table that has this title.
fn listed(printed: Str, title: Str, facility: Int, item: Int, column: Size) -> Int {
  below = printed.cut_text(title).1 else panic("no such table")
  rows = below.cut_text("\n\n").0.lines().map(line => line.words().list())
  rows
    .filter(cells => cells.get(0) == "I{item}" and cells.get(1) == "F{facility}")
    .sum(cells => digits(cells[column]))
}

fn check_plan(seed: u64) -> Text {
  world = model.draw(seed)
  printed = whole_plan(planner.make_plan(county_of(as_sheets(world), model.period)))
  moves = follow_notes(world, printed)
  expect world.broken_rule(moves) == none

  for facility in 0..facility_count {
    for item in 0..2 {
      fate = world.fate(moves, facility, item)
      expect listed(printed, "require a purchase", facility, item, 2)
        == fate.missed.count(day => day < model.period)
      expect listed(printed, "Still expiring", facility, item, 3)
        == fate.wasted.count(day => day < model.period)
    }
  }

  // No single further carton could help without breaking a rule.
  loss = world.loss(moves)
  for more in world.with_one_more(moves) {
    expect world.broken_rule(more) is not none or world.loss(more) >= loss
  }

  printed
}

test "a printed plan keeps every rule, and leaves no useful carton behind" (seed: u64) {
  _ = check_plan(seed)
}

test "the model's counties often need cold space and the hospital" {
  set_time_limit(120s)
  plans = List.filled_by(1000, seed => check_plan(u64(seed)))
  expect plans.count(printed => printed.contains("COLD")) > 200
  expect plans.count(printed => printed.contains("through the hospital")) > 50
}
