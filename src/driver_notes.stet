// The transfer notes: what each driver loads and unloads at each stop.
import zone
import ./county { County, ShelfId, TripId }
import ./layout { grid, heading, number, words }
import ./order { Order }
import ./plan { Plan, Transfer }
import ./projection { Count, Day }
import ./routes { Ride }
import ./rules
import ./spelling

// The part of a transfer's way that one vehicle does.
type Stage = whole_way | to_hospital(onward: Ride) | from_hospital

type Source = transferred(Transfer, Stage) | ordered(due: Day)

data Cargo { to: ShelfId, cartons: Size, ride: Ride, source: Source }

pub data UnknownDriver { name: Text }

// A note for each trip that carries something. Each driver's are together, by date.
pub fn for_everyone(plan: Plan, bought: Order?) -> Text {
  proved require rules.harms_nobody(plan.county, plan.transfers)

  notes(plan, bought, _ => true)
}

pub fn for_driver(plan: Plan, name: Str, bought: Order? = none) -> Text {
  proved require rules.harms_nobody(plan.county, plan.transfers)

  key = spelling.key(name)
  if not plan.county.trips.any(trip => spelling.key(trip.driver) == key) {
    fail UnknownDriver { name }
  }

  text = notes(plan, bought, driver => spelling.key(driver) == key)
  if text.is_empty() {
    "There's nothing to carry.\n{plan_line(plan.county, bought?.budget)}"
  } else {
    text.trim_start()
  }
}

fn plan_line(county: County, budget: Count?) -> Text {
  keep = if county.keep is some(days) { ", keep {days}" } else { "" }
  ending = if budget is some(amount) { ", budget {amount}" } else { "" }
  "Plan: {layout.period(county)}{keep}{ending}\n"
}

fn notes(plan: Plan, bought: Order?, is_wanted: fn(Str) -> Bool) -> Text {
  // No driver is given a plan that breaks either rule, whatever code made or changed it.
  proved require rules.harms_nobody(plan.county, plan.transfers)

  cargo = cargo_by_trip(plan, bought)
  var text = ""
  for trip in cargo.keys().sorted_by(each => (spelling.key(plan.county.trips[each].driver), each)) {
    if is_wanted(plan.county.trips[trip].driver) {
      text.add(note(plan.county, bought?.budget, trip, cargo[trip]))
    }
  }

  text
}

fn cargo_by_trip(plan: Plan, bought: Order?) -> Map<TripId, List<Cargo>> {
  var all = List<Cargo>()
  for transfer in plan.transfers {
    first = transfer.route.first
    if transfer.route.onward is some(onward) {
      all.push(cargo_of(transfer, first, :to_hospital(onward)))
      all.push(cargo_of(transfer, onward, :from_hospital))
    } else {
      all.push(cargo_of(transfer, first, :whole_way))
    }
  }

  if bought is some(placed) { all.append(ordered_cargo(placed)) }
  all.group_by(cargo => cargo.ride.trip)
}

fn cargo_of(transfer: Transfer, ride: Ride, stage: Stage) -> Cargo {
  Cargo { to: transfer.to, cartons: transfer.cartons, ride, source: :transferred(transfer, stage) }
}

fn ordered_cargo(bought: Order) -> List<Cargo> {
  bought.all_lines().filter_map(line => {
    due = bought.prices[bought.decided.county.shelves[line.to].item].due_day()
    line.ride.map(ride => Cargo { to: line.to, cartons: line.cartons, ride, source: :ordered(due) })
  })
}

fn note(county: County, budget: Count?, trip: TripId, take carried: List<Cargo>) -> Text {
  var text = heading("Transfer note for {trip.driver}")
  text.add("Trip: {trip.name}\n")
  text.add("Date: {zone.format("%A %F", county.date_of(trip.day).start_of_day())}\n")
  text.add(plan_line(county, budget))

  carried.sort_by(cargo => cargo.listing_order(county))
  for stop, facility in trip.stops {
    text.add("\nStop {stop + 1}: {facility.name}\n")
    text.add(stop_table(county, carried, stop))
  }

  text
}

fn Cargo.listing_order(self, county: County) -> (Int, Int, Int) {
  match @source {
    :transferred(transfer, _) => (0, Int(@to.item), Int(transfer.batch))
    :ordered(_) => (1, Int(@to.item), Int(@to.facility))
  }
}

// Unloading is listed first, since it frees the space that loading may need.
fn stop_table(county: County, carried: [Cargo], stop: Size) -> Text {
  unloaded = carried.filter(cargo => cargo.ride.alight == stop)
  loaded = carried.filter(cargo => cargo.ride.board == stop)
  rows = unloaded.map(cargo => row(county, "Unload", cargo, cargo.unloading(county)))
    + loaded.map(cargo => row(county, "Load", cargo, cargo.loading(county)))
  if rows.is_empty() { return "Nothing to load or unload.\n" }

  columns = [
    words("Action"),
    number("Cartons"),
    number("Units"),
    words("Item"),
    words("Batch"),
    words("Expires"),
    words("Space"),
    words("Details"),
  ]
  grid(columns, rows)
    + "Signed for the facility: ____________________  Driver: ____________________\n"
}

fn row(county: County, action: Str, cargo: Cargo, details: Str) -> List<Text> {
  space = match cargo.to.item.storage {
    :ordinary => "ordinary"
    :chilled => "COLD"
  }

  (batch, expires) = cargo.batch_and_expiry(county)
  [
    action,
    "{cargo.cartons}",
    "{cargo.cartons * cargo.to.item.units_per_carton}",
    cargo.to.item.name,
    batch,
    expires,
    space,
    details,
  ]
}

fn Cargo.batch_and_expiry(self, county: County) -> (Text, Text) {
  match @source {
    :transferred(transfer, _) =>
      (transfer.batch.number, layout.expiry(county, transfer.batch.expired))
    :ordered(_) => ("(order)", "unknown")
  }
}

fn Cargo.loading(self, county: County) -> Text {
  receiver = @to.facility.name
  match @source {
    :transferred(_, :whole_way) => "for {receiver}"
    :transferred(_, :to_hospital(_)) => "for {receiver}, through the hospital"
    :transferred(transfer, :from_hospital) =>
      "for {receiver}, left by {layout.trip(county, transfer.route.first.trip)}"
    :ordered(due) => "for {receiver}, due at the hospital on {county.date_of(due)}"
  }
}

fn Cargo.unloading(self, county: County) -> Text {
  :transferred(transfer, stage) = @source else return "from {county.hospital.name}"
  :to_hospital(onward) = stage else return "from {transfer.batch.shelf.facility.name}"
  hold = if @to.item.storage is :chilled { "hold in the fridge" } else { "hold" }
  "{hold} for {@to.facility.name}, until {layout.trip(county, onward.trip)}"
}
