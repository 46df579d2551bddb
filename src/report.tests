// Plans random counties, carries out the printed notes as a driver would, and judges the result by
// the model.
import ./fixtures { county_of }
import ./load { Sheets }
import ./model { Fate, Moves, World, facility_count, no_expiry }
import ./planner
import ./projection { Day }
import ./replay { cells_of, date, digits, expiry, follow_notes }

fn as_sheets(world: World) -> Sheets {
  var entered = fixtures.sheets(facilities: [], items: [])
  for at in 0..facility_count {
    entered.facilities += "F{at},{if at == world.hospital { "hospital" } else { "clinic" }}\n"
  }

  for at, item in world.items {
    entered.items += "I{at},{item.carton_size},{item.storage.name}\n"
  }

  for rate in world.rates {
    entered.usage += "F{rate.facility},I{rate.item},{rate.units},{rate.days}\n"
  }

  for held in world.batches {
    batch = held.number else panic("a batch has a number")
    entered.stock += "F{held.facility},I{held.item},B{batch},{held.units},{expiry(held.last_day)}\n"
  }

  for due in world.deliveries {
    expires = if due.last_day == no_expiry { "" } else { date(due.last_day) }
    entered.deliveries += "F{due.facility},I{due.item},{date(due.first_day)},{due.units},{expires}\n"
  }

  for journey in world.journeys {
    for leg, space in journey.space {
      ends = "F{journey.stops[leg]},F{journey.stops[leg + 1]}"
      entered.trips += "T{journey.name},{date(journey.day)},D{journey.driver},{ends},{space[0]},{space[1]}\n"
    }
  }

  prices =
    world.terms.map((item, terms) => "I{item},{terms.price},{terms.lead_days},{terms.priority}\n")
  Sheets { ..entered, prices: "item,price,lead_days,priority\n{prices.join("")}" }
}

// The rows of the table that has this title, without the names of its columns.
fn rows_under(printed: Str, title: Str) -> List<List<Text>> {
  below = printed.cut_text("\n{title}\n").1 else panic("no such table")
  below.cut_text("\n\n").0.lines()[2..].map(line => cells_of(line))
}

// The set-aside list, with a row for each carton.
fn cartons_set_aside(printed: Str) -> List<List<Text>> {
  rows_under(printed, "Set aside today, and keep sealed")
    .flat_map(row => List.filled(digits(row[1]), row[..1] + row[2..]))
}

data Outcome { item: Int, facility: Int, fate: Fate }

// In the order that the tables list them.
fn outcomes(world: World, moves: Moves) -> List<Outcome> {
  var all = List<Outcome>()
  for item in 0..world.items.size {
    for facility in 0..facility_count {
      all.push(Outcome { item, facility, fate: world.fate(moves, facility, item).in_period() })
    }
  }

  all
}

// Two days of shortage are in one spell unless a need was met on a day between them.
fn spells(fate: Fate) -> Text {
  var runs = List<(Int, Int)>()
  for day in fate.missed {
    if runs.last() is some((first, last)) and not fate.met.any(other => last < other < day) {
      runs[runs.size - 1] = (first, day)
    } else {
      runs.push((day, day))
    }
  }

  runs
    .map(((first, last)) => if first == last {
      date(first)
    } else {
      "{date(first)} to {date(last)}"
    })
    .join(", ")
}

fn expected_purchases(world: World, all: [Outcome]) -> List<List<Text>> {
  all.filter(shelf => not shelf.fate.missed.is_empty()).map(shelf => [
    "I{shelf.item}",
    "F{shelf.facility}",
    "{shelf.fate.missed.size}",
    "{shelf.fate.missed.chunks(world.items[shelf.item].carton_size).count()}",
    spells(shelf.fate),
  ])
}

fn expected_waste(all: [Outcome]) -> List<List<Text>> {
  all.flat_map(shelf => shelf.fate.wasted).map(goods => [
    "I{goods.item}",
    "F{goods.facility}",
    if goods.number is some(batch) { "B{batch}" } else { "(delivery)" },
    "{goods.units}",
    date(goods.last_day) + if goods.last_day < 0 { " (already expired)" } else { "" },
  ])
}

fn expected_summary(world: World, before: [Outcome], after: [Outcome]) -> List<List<Text>> {
  var rows = List<List<Text>>()
  for item in 0..world.items.size {
    was = before.filter(shelf => shelf.item == item)
    now = after.filter(shelf => shelf.item == item)
    rows.push([
      "I{item}",
      "{was.sum(shelf => shelf.fate.missed.size)}",
      "{now.sum(shelf => shelf.fate.missed.size)}",
      "{was.sum(shelf => shelf.fate.units_wasted())}",
      "{now.sum(shelf => shelf.fate.units_wasted())}",
    ])
  }

  rows.filter(row => row[1..].any(cell => cell != "0"))
}

fn check_tables(world: World, moves: Moves, printed: Str, forecasted: Str) {
  (before, after) = (outcomes(world, Moves {}), outcomes(world, moves))
  expect rows_under(forecasted, "Shortages") == expected_purchases(world, before)
  expect rows_under(forecasted, "Expiring unused") == expected_waste(before)

  expect printed.starts_with(
    "Sharing plan for {date(0)} to {date(model.period - 1)}: {moves.given.size} carton"
  )
  expect rows_under(printed, "Units short and wasted, before and after the transfers")
    == expected_summary(world, before, after)
  expect rows_under(printed, "Shortages that still require a purchase")
    == expected_purchases(world, after)
  expect rows_under(printed, "Still expiring unused") == expected_waste(after)
}

// A driver who asks for their own notes gets just those that the whole plan has for them.
fn check_own_notes(world: World, decided: Plan, printed: Str, bought: Order? = none) {
  title = "Transfer note for "
  notes = printed.cut_text("\nShortages that still").0.split_text("\n{title}").list()[1..]
  driven = world.journeys.filter(journey => 0 <= journey.day < model.period)
  for name in Set.of(driven.map(journey => "D{journey.driver}")) {
    own = notes.filter(note => note.starts_with(name)).map(note => "{title}{note}")
    expect driver_notes.for_driver(decided, name, bought)
      == if own.is_empty() {
        "There's nothing to carry.\n{replay.plan_line(world, bought?.budget)}\n"
      } else {
        own.join("\n")
      }
  }
}

data Trial { world: World, moves: Moves, printed: Text }

fn days_to_keep(world: World) -> Day? { world.keep.map(days => Day(days)) }

fn check_plan(world: World) -> Trial {
  entered = county_of(as_sheets(world), model.period, days_to_keep(world))
  decided = planner.make_plan(entered)
  printed = whole_plan(decided)
  check_own_notes(world, decided, printed)

  done = follow_notes(world, printed)
  expect cartons_set_aside(printed).sorted() == done.set_aside.sorted()

  moves = done.moves
  expect world.broken_rule(moves) == none
  check_tables(world, moves, printed, forecast(entered))

  // No single further carton could help without breaking a rule.
  loss = world.loss(moves)
  for more in world.with_one_more(moves) {
    expect world.broken_rule(more) is not none or world.loss(more) >= loss
  }

  Trial { world, moves, printed }
}

test "a printed plan keeps every rule, and leaves no useful carton behind" (seed: u64) {
  _ = check_plan(model.draw(seed))
  _ = check_plan(model.draw_with_keep(seed))
}

// Expects each case in more than 50 of a thousand counties, and returns the count for each.
fn check_cases_are_common(cases_in: fn(u64) -> List<(Text, Bool)>) -> Map<Text, Int> {
  var counties_with = Map<Text, Int>()
  for seed in 0..1000 {
    for (case, is_met) in cases_in(u64(seed)) {
      counties_with.get_or_insert(case, 0) += if is_met { 1 } else { 0 }
    }
  }

  expect counties_with.entry_list().filter(entry => entry.value <= 50) == []
  counties_with
}

// The awkward cases that a carton of this plan had a part in.
fn Trial.cases(self) -> List<(Text, Bool)> {
  moved = @moves.given.map(carton => @world.batches[carton.batch])
  due_at_givers = @world.deliveries.filter(
    due => moved.any(batch => batch.facility == due.facility and batch.item == due.item)
  )
  [
    ("cold space", @printed.contains("COLD")),
    ("a change of vehicles", @printed.contains("through the hospital")),
    ("two items fill one space", @has_shared_full_space()),
    ("stock that never expires", moved.any(batch => batch.last_day == no_expiry)),
    ("a blank expiry", due_at_givers.any(due => due.last_day == no_expiry)),
    ("an overdue delivery", due_at_givers.any(due => due.first_day < 0)),
    (
      "a repeated delivery",
      due_at_givers.any(due => due_at_givers.count(other => other == due) > 1),
    ),
    (
      "one batch number from two givers",
      moved.any(batch => moved.any(other => {
        other.item == batch.item
          and other.number == batch.number
          and other.facility != batch.facility
      })),
    ),
    (
      "a missing usage row",
      moved.any(batch => {
        @world.rates.count(rate => rate.item == batch.item) < facility_count
      }),
    ),
  ]
}

fn Trial.has_shared_full_space(self) -> Bool {
  @moves.aboard.any(((journey, leg, storage), items) => {
    items.size == @world.journeys[journey].space[leg][Int(storage)] and Set.of(items).size > 1
  })
}

test "the model's counties often need cold space and the hospital, and have each awkward case" {
  set_time_limit(120s)
  plans_with = check_cases_are_common(seed => check_plan(model.draw(seed)).cases())
  expect plans_with["cold space"] > 200
}

fn expected_order(world: World, moves: Moves) -> List<List<Text>> {
  var rows = List<List<Text>>()
  for item, product in world.items {
    cartons = moves.bought.count(carton => carton.item == item)
    if cartons == 0 { continue }
    terms = world.terms[item]
    figures = [cartons, cartons * product.carton_size, terms.price, cartons * terms.price]
    rows.push(["I{item}"] + figures.map(figure => "{figure}") + [date(terms.lead_days)])
  }

  rows
}

fn expected_destinations(world: World, moves: Moves) -> List<List<Text>> {
  groups = moves.bought.group_by(carton => {
    lift = carton.lift else return (carton.item, carton.facility, 0, 0)
    (carton.item, carton.facility, world.journeys[lift.journey].day, lift.journey)
  })

  groups.keys().sorted().map(key => {
    (item, facility, _, journey) = key
    way = if facility == world.hospital { "(stays)" } else { replay.title_of(world, journey) }
    ["I{item}", "F{facility}", "{groups[key].size}", way]
  })
}

fn expected_still_short(world: World, moves: Moves) -> List<List<Text>> {
  expected_purchases(world, outcomes(world, moves)).map(row => {
    (item, facility) = (digits(row[0]), digits(row[1]))
    why: Text = if not world.terms.has(item) {
      "no price"
    } else if moves.too_dear.any(carton => carton.facility == facility and carton.item == item) {
      "budget"
    } else {
      "no way in time"
    }

    row[..4] + [why] + row[4..]
  })
}

fn check_order(world: World) -> Trial {
  loaded = load.load(as_sheets(world), fixtures.counted, model.period, days_to_keep(world))
  decided = planner.make_plan(loaded.county)
  bought = buyer.make_order(decided, loaded.prices, world.budget)
  printed = whole_plan(decided, bought)

  unpriced =
    county_of(Sheets { ..as_sheets(world), prices: none }, model.period, days_to_keep(world))
  plain = whole_plan(planner.make_plan(unpriced))
  transfers = follow_notes(world, plain).moves
  check_tables(world, transfers, printed, forecast(loaded.county))
  expect cartons_set_aside(printed) == cartons_set_aside(plain)

  check_own_notes(world, decided, printed, bought)
  carried = follow_notes(world, printed, world.budget).moves
  expect carried.given == transfers.given and carried.received == transfers.received
  expect world.broken_rule(carried) == none

  // The drivers carry just the cartons that the model buys for the clinics, on the same legs.
  moves = world.with_order(transfers)
  riding = moves.bought.filter(carton => carton.lift is not none)
  expect carried.bought.group_by(carton => carton) == riding.group_by(carton => carton)

  expect world.broken_rule(moves) == none
  expect rows_under(printed, "Order: {world.cost(moves)} of a budget of {world.budget}")
    == expected_order(world, moves)
  expect rows_under(printed, "Where the order goes") == expected_destinations(world, moves)
  expect rows_under(printed, "Still short after the order") == expected_still_short(world, moves)

  Trial { world, moves, printed }
}

test "a printed order is the model's, and keeps every rule" (seed: u64) {
  _ = check_order(model.draw(seed))
  _ = check_order(model.draw_with_keep(seed))
  _ = check_order(model.draw_scarce(seed))
}

test "a shortage that one more shilling would buy for says budget" (seed: u64) {
  world = model.draw_scarce(seed)
  loaded = load.load(as_sheets(world), fixtures.counted, model.period)
  county = loaded.county
  decided = planner.make_plan(county)
  for budget in 0..30 {
    bought = buyer.make_order(decided, loaded.prices, budget)
    richer = buyer.make_order(decided, loaded.prices, budget + 1)
    rows = still_short_table(bought).lines().map(line => cells_of(line))
    for at, shelf in county.shelves {
      if richer.lines[at].sum(line => line.cartons) <= bought.lines[at].sum(line => line.cartons) {
        continue
      }

      names = [county.items[shelf.item].name, county.facilities[shelf.facility].name]
      expect rows.filter(row => row.first_items(2) == names).map(row => row[4]) == ["budget"]
    }
  }
}

fn Trial.order_cases(self) -> List<(Text, Bool)> {
  riding = @moves.bought.filter(carton => carton.lift is not none)
  [
    ("cold space", riding.any(carton => @world.items[carton.item].storage is :chilled)),
    ("transfers too", not riding.is_empty() and not @moves.given.is_empty()),
    ("the hospital's own", @printed.contains("(stays)")),
    ("no price", @printed.contains("no price")),
    ("too little money", @printed.contains("  budget  ")),
    ("no way in time", @printed.contains("no way in time")),
    (
      "two rides on one trip",
      riding.any(carton => riding.any(other => {
        other.item == carton.item
          and other.facility == carton.facility
          and other.lift?.journey == carton.lift?.journey
          and other.lift != carton.lift
      })),
    ),
  ]
}

test "the model's orders have each awkward case" {
  set_time_limit(120s)
  _ = check_cases_are_common(seed => check_order(model.draw(seed)).order_cases())
}

test "in the model's scarce counties, a cheaper carton often takes a dear one's place" {
  set_time_limit(120s)
  _ = check_cases_are_common(seed => {
    Trial { world, moves, .. } = check_order(model.draw_scarce(seed))
    is_displaced =
      moves.too_dear.any(dear => world.next_purchase(moves, dear.facility, dear.item) is none)
    [("a dear carton loses its place", is_displaced)]
  })
}

fn Trial.keep_cases(self) -> List<(Text, Bool)> {
  days = @world.keep else panic("this county has days to keep")
  without = World { ..@world, keep: none }
  moved = @moves.given.map(carton => @world.batches[carton.batch])
  [
    ("a carton that only --keep frees", without.broken_rule(@moves) is not none),
    ("no day to keep after the period", days == model.period and not moved.is_empty()),
    (
      "a giver's delivery after the days to keep",
      @world.deliveries.any(due => {
        due.first_day > days
          and moved.any(batch => batch.facility == due.facility and batch.item == due.item)
      }),
    ),
  ]
}

test "the model's counties with days to keep have each awkward case" {
  set_time_limit(120s)
  _ = check_cases_are_common(seed => check_plan(model.draw_with_keep(seed)).keep_cases())
}
