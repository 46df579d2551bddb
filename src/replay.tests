// Carries out printed transfer notes as the drivers and the hospital's store would, knowing only
// what the notes say. Each name is a letter and a number, such as F2 for facility 2.
import ./fixtures { counted }
import ./model { Handover, Lift, Moves, Purchase, World }

pub fn date(day: Int) -> Text {
  "{counted.plus_days(day) else panic("the model's days are near")}"
}

pub fn expiry(last_day: Int) -> Text {
  if last_day == model.no_expiry { "never" } else { date(last_day) }
}

// A table's columns are at least two spaces apart.
pub fn cells_of(line: Str) -> List<Text> {
  line.split_text("  ").filter(cell => not cell.is_blank()).map(cell => "{cell.trim()}")
}

const name_letters = ascii_set("FIB:,")

pub fn digits(word: Str) -> Int {
  word.trim_chars(name_letters).to_int() else panic("not a number")
}

pub fn title_of(world: World, journey: Int) -> Text {
  "T{world.journeys[journey].name} on {date(world.journeys[journey].day)}"
}

fn journey_named(world: World, name: Str, on: Str) -> Int {
  List.filled_by(world.journeys.size, at => title_of(world, at)).find("{name} on {on}")
    else panic("no such trip")
}

data Instruction { journey: Int, stop: Int, cells: List<Text> }

const weekdays: List<Text> = [
  "Friday", "Saturday", "Sunday", "Monday", "Tuesday", "Wednesday", "Thursday",
]

pub fn plan_line(world: World, budget: Int?) -> Text {
  "Plan: {date(0)} to {date(model.period - 1)}"
    + (world.keep.map(days => ", keep {days}") else "")
    + (budget.map(amount => ", budget {amount}") else "")
}

fn instructions(world: World, printed: Str, budget: Int?) -> List<Instruction> {
  var found = List<Instruction>(), driver = "", trip = "", journey = 0, stop = 0
  lines = printed.lines()
  for at, line in lines {
    match line.words().list() {
      ["Transfer", "note", "for", name] => driver = name
      ["Trip:", name] => trip = name
      ["Date:", weekday, on] => {
        journey = journey_named(world, trip, on)
        expect 0 <= world.journeys[journey].day < model.period
        expect weekday == weekdays[world.journeys[journey].day % 7]
        expect driver == "D{world.journeys[journey].driver}"
        expect lines[at + 1] == plan_line(world, budget)
      }
      ["Stop", position, facility] => {
        stop = digits(position) - 1
        expect digits(facility) == world.journeys[journey].stops[stop]
      }
      ["Load" | "Unload", ..] => found.push(Instruction { journey, stop, cells: cells_of(line) })
      else => {}
    }
  }

  found
}

// What's printed on a carton.
data Label { item: Int, number: Int, expires: Text }

fn Label.batch_at(self, world: World, facility: Int) -> Int {
  world.batches.find_where(held => {
    held.facility == facility
      and held.item == @item
      and held.number == @number
      and expiry(held.last_day) == @expires
  }) else panic("the facility has no such batch")
}

// Where a carton is, with what its note said as it was put there.
type Place =
  | direct(journey: Int, giver: Int)
  | inward(journey: Int)
  | held(left_by: Int, until: Int)
  | onward(journey: Int)

data Carton { label: Label, receiver: Int, place: Place }

// `set_aside` has the row that each carton should have in that list, without a number of cartons.
pub data Replay {
  moves: Moves = Moves {},
  set_aside: List<List<Text>> = [],
  on_the_way: List<Carton> = [],
  relayed: List<(Label, Int, Int)> = [],  // with the giver and the receiver
  ordered: List<Purchase> = [],           // on board, with a lift that ends where it starts
}

pub fn follow_notes(world: World, printed: Str, budget: Int? = none) -> Replay {
  steps = instructions(world, printed, budget)
  for _, rows in steps.group_by(step => (step.journey, step.stop)) { check_listing(rows) }

  var done = Replay {}
  for step in steps.sorted_by(each => world.journeys[each.journey].day) {
    [action, cartons, units, item, number, expires, space, details] =
      step.cells else panic("a note's row has eight cells")
    product = world.items[digits(item)]
    expect digits(cartons) > 0 and digits(units) == digits(cartons) * product.carton_size
    expect space == if product.storage is :chilled { "COLD" } else { "ordinary" }
    expect details.contains("fridge") == (details.starts_with("hold") and space == "COLD")

    for _ in 0..digits(cartons) {
      for leg in step.stop..world.journeys[step.journey].space.size {
        edit aboard = done.moves.aboard.get_or_insert((step.journey, leg, product.storage), [])
        if action == "Load" {
          aboard.push(digits(item))
        } else {
          expect take_out(edit aboard, digits(item))
        }
      }

      if number == "(order)" {
        expect expires == "unknown"
        done.handle_ordered(world, step, digits(item), details)
        continue
      }

      label = Label { item: digits(item), number: digits(number), expires }
      if action == "Load" {
        done.load(world, step, label, details)
      } else {
        done.unload(world, step, label, details)
      }
    }
  }

  expect done.on_the_way.is_empty() and done.relayed.is_empty() and done.ordered.is_empty()
  done
}

// Bought cartons are last among a stop's unloads and loads, with one row for each item and clinic.
fn check_listing(rows: [Instruction]) {
  ranks = rows.map(row => {
    is_load = row.cells[0] == "Load"
    if row.cells[4] != "(order)" { return (is_load, false, 0, 0) }
    (is_load, true, digits(row.cells[3]), digits(row.cells[7].words().list()[1]))
  })

  ordered = ranks.filter(rank => rank.1)
  expect ranks.is_sorted() and Set.of(ordered).size == ordered.size
}

fn Replay.handle_ordered(edit self, world: World, step: Instruction, item: Int, details: Str) {
  here = world.journeys[step.journey].stops[step.stop]
  if step.cells[0] == "Load" {
    facility = digits(details.words().list()[1])
    expect here == world.hospital
    expect details == "for F{facility}, due at the hospital on {date(world.terms[item].lead_days)}"
    lift = Lift { journey: step.journey, start: step.stop, end: step.stop }
    @ordered.push(Purchase { item, facility, lift })
    return
  }

  expect details == "from F{world.hospital}"
  at = @ordered.find_where(carton => {
    carton.item == item and carton.facility == here and carton.lift?.journey == step.journey
  }) else panic("no such carton was loaded")

  carton = @ordered.remove(at)
  @moves.bought.push(Purchase {
    ..carton,
    lift: carton.lift.map(lift => Lift { ..lift, end: step.stop }),
  })
}

fn Replay.load(edit self, world: World, step: Instruction, label: Label, details: Str) {
  journey = world.journeys[step.journey]
  here = journey.stops[step.stop]
  words = details.words().list()
  receiver = digits(words[1])
  if words is ["for", _, "left", "by", trip, "on", on] {
    left_by = journey_named(world, trip, on)
    expect here == world.hospital and world.journeys[left_by].day < journey.day
    expect take_out(edit @on_the_way, Carton {
      label,
      receiver,
      place: :held(left_by, step.journey),
    })

    @on_the_way.push(Carton { label, receiver, place: :onward(step.journey) })
    return
  }

  batch = label.batch_at(world, here)
  @moves.given.push(Handover { batch, facility: here, day: journey.day })
  @set_aside.push([
    "F{here}",
    "I{label.item}",
    "B{label.number}",
    "F{receiver}",
    title_of(world, step.journey),
  ])

  if details == "for F{receiver}" {
    @on_the_way.push(Carton { label, receiver, place: :direct(step.journey, here) })
  } else {
    expect details == "for F{receiver}, through the hospital"
    @on_the_way.push(Carton { label, receiver, place: :inward(step.journey) })
    @relayed.push((label, here, receiver))
  }
}

fn Replay.unload(edit self, world: World, step: Instruction, label: Label, details: Str) {
  journey = world.journeys[step.journey]
  here = journey.stops[step.stop]
  plain_details = details.replace(" in the fridge", "")
  match plain_details.words().list() {
    ["hold", "for", name, "until", trip, "on", on] => {
      carton = Carton { label, receiver: digits(name), place: :inward(step.journey) }
      expect here == world.hospital
      expect take_out(edit @on_the_way, carton)
      @on_the_way.push(Carton {
        ..carton,
        place: :held(step.journey, journey_named(world, trip, on)),
      })
    }
    ["from", name] => {
      giver = digits(name)
      carton = Carton { label, receiver: here, place: :direct(step.journey, giver) }
      if not take_out(edit @on_the_way, carton) {
        expect take_out(edit @on_the_way, Carton { ..carton, place: :onward(step.journey) })
        expect take_out(edit @relayed, (label, giver, here))
      }

      @moves.received.push(Handover {
        batch: label.batch_at(world, giver),
        facility: here,
        day: journey.day,
      })
    }
    else => panic("an unloading has one of those details")
  }
}

// Returns false if it isn't there.
fn take_out<T: Equal>(edit things: List<T>, wanted: T) -> Bool {
  at = things.find(wanted) else return false
  _ = things.remove(at)
  true
}
