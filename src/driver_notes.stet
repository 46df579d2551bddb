// The transfer notes: what each driver loads and unloads at each stop.
import unicode
import zone
import ./county { County, TripId }
import ./layout { grid, heading, number, words }
import ./plan { Plan, Transfer }
import ./routes { Ride }
import ./rules

// The part of a transfer's way that one vehicle does.
type Stage = whole_way | to_hospital(onward: Ride) | from_hospital

data Cargo { transfer: Transfer, ride: Ride, stage: Stage }

pub data UnknownDriver { name: Text }

// A note for each trip that carries something. Each driver's are together, by date.
pub fn for_everyone(plan: Plan) -> Text {
  proved require rules.harms_nobody(plan.county, plan.transfers)

  notes(plan, _ => true)
}

pub fn for_driver(plan: Plan, name: Str) -> Text {
  proved require rules.harms_nobody(plan.county, plan.transfers)

  key = unicode.name_key(name)
  if not plan.county.trips.any(trip => unicode.name_key(trip.driver) == key) {
    fail UnknownDriver { name }
  }

  text = notes(plan, driver => unicode.name_key(driver) == key)
  if text.is_empty() {
    "There's nothing to carry.\n{plan_line(plan.county)}"
  } else {
    text.trim_start()
  }
}

fn plan_line(county: County) -> Text { "Plan: {layout.period(county)}\n" }

fn notes(plan: Plan, is_wanted: fn(Str) -> Bool) -> Text {
  // No driver is given a plan that breaks either rule, whatever code made or changed it.
  proved require rules.harms_nobody(plan.county, plan.transfers)

  cargo = cargo_by_trip(plan)
  var text = ""
  for trip in cargo.keys()
      .sorted_by(each => (unicode.name_key(plan.county.trips[each].driver), each)) {
    if is_wanted(plan.county.trips[trip].driver) { text.add(note(plan.county, trip, cargo[trip])) }
  }

  text
}

fn cargo_by_trip(plan: Plan) -> Map<TripId, List<Cargo>> {
  var all = List<Cargo>()
  for transfer in plan.transfers {
    first = transfer.route.first
    if transfer.route.onward is some(onward) {
      all.push(Cargo { transfer, ride: first, stage: :to_hospital(onward) })
      all.push(Cargo { transfer, ride: onward, stage: :from_hospital })
    } else {
      all.push(Cargo { transfer, ride: first, stage: :whole_way })
    }
  }

  all.group_by(cargo => cargo.ride.trip)
}

fn note(county: County, trip: TripId, take carried: List<Cargo>) -> Text {
  var text = heading("Transfer note for {trip.driver}")
  text.add("Trip: {trip.name}\n")
  text.add("Date: {zone.format("%A %F", county.date_of(trip.day).start_of_day())}\n")
  text.add(plan_line(county))

  carried.sort_by(cargo => (cargo.transfer.to.item, cargo.transfer.batch))
  for stop, facility in trip.stops {
    text.add("\nStop {stop + 1}: {facility.name}\n")
    text.add(stop_table(county, carried, stop))
  }

  text
}

// Unloading is listed first, since it frees the space that loading may need.
fn stop_table(county: County, carried: [Cargo], stop: Size) -> Text {
  unloaded = carried.filter(cargo => cargo.ride.alight == stop)
  loaded = carried.filter(cargo => cargo.ride.board == stop)
  rows = unloaded.map(cargo => row(county, "Unload", cargo.transfer, cargo.unloading(county)))
    + loaded.map(cargo => row(county, "Load", cargo.transfer, cargo.loading(county)))
  if rows.is_empty() { return "Nothing to load or unload.\n" }

  columns = [
    words("Action"),
    number("Cartons"),
    number("Units"),
    words("Item"),
    words("Batch"),
    words("Expires"),
    words("Space"),
    words("Details"),
  ]
  grid(columns, rows)
    + "Signed for the facility: ____________________  Driver: ____________________\n"
}

fn row(county: County, action: Str, transfer: Transfer, details: Str) -> List<Text> {
  space = match transfer.to.item.storage {
    :ordinary => "ordinary"
    :chilled => "COLD"
  }

  [
    action,
    "{transfer.cartons}",
    "{transfer.units(county)}",
    transfer.to.item.name,
    transfer.batch.number,
    layout.expiry(county, transfer.batch.expired),
    space,
    details,
  ]
}

fn Cargo.loading(self, county: County) -> Text {
  receiver = @transfer.to.facility.name
  match @stage {
    :whole_way => "for {receiver}"
    :to_hospital(_) => "for {receiver}, through the hospital"
    :from_hospital => "for {receiver}, left by {layout.trip(county, @transfer.route.first.trip)}"
  }
}

fn Cargo.unloading(self, county: County) -> Text {
  :to_hospital(onward) = @stage else return "from {@transfer.batch.shelf.facility.name}"
  hold = if @transfer.to.item.storage is :chilled { "hold in the fridge" } else { "hold" }
  "{hold} for {@transfer.to.facility.name}, until {layout.trip(county, onward.trip)}"
}
