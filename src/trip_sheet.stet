// Puts the rows of trips.csv together into trips, and warns of those that look like slips.
import ./county { County, FacilityId, Space, Trip }
import ./projection { Day }
import ./sheet { Row }
import ./spelling

// A trip is the rows with one name and one date, so a weekly run can keep its name without cartons
// being left on board from one week to the next. The name is in the form that's compared.
pub data TripKey { name: Text, day: Day }

// One row of the sheet, apart from its space.
pub data Leg { line: Int, trip: TripKey, from: FacilityId, to: FacilityId, driver: Text }

// The rows so far.
pub type TripSheet {
  legs: List<Leg> = [],
  trips: Map<TripKey, Trip> = Map(),
  first_lines: Map<(TripKey, FacilityId, FacilityId), Int> = Map(),  // by trip, from and to
  has_unread_row: Bool = false,
}

pub fn TripSheet.new() -> TripSheet { TripSheet {} }

// A row that can't be read may be any trip's leg, so no later one is blamed for not joining up.
pub fn TripSheet.note_unread_row(edit self) { @has_unread_row = true }

// Adds a leg to the end of its trip. It has to start where the last one ended, with the same
// driver.
pub fn TripSheet.add(edit self, county: County, leg: Leg, row: Row) {
  @legs.push(leg)
  _ = @first_lines.get_or_insert((leg.trip, leg.from, leg.to), leg.line)
  edit trip = @trips.get_or_insert(leg.trip, Trip {
    name: row.name("trip"),
    driver: leg.driver,
    day: leg.trip.day,
    stops: [leg.from],
    spare: [],
  })

  reached = trip.stops[trip.stops.size - 1]
  trip.stops.push(leg.to)  // Even after a mistake below, the next row carries on from here.
  if leg.from != reached and not @has_unread_row {
    fail row.invalid("from", "isn't {reached.name}, where this trip's previous leg ended")
  }

  if spelling.key(leg.driver) != spelling.key(trip.driver) {
    fail row.invalid("driver", "isn't {trip.driver}, who drives this trip's first leg")
  }

  trip.spare.push(Space { ordinary: row.count("ordinary_space"), cold: row.count("cold_space") })
}

// Compares a leg with those above it, so this comes before the leg is added.
pub fn TripSheet.warn_of(self, county: County, leg: Leg, row: Row, edit warnings: List<Text>) {
  if not county.is_in_period(leg.trip.day) { return }
  if @first_lines.get((leg.trip, leg.from, leg.to)) is some(first) {
    warnings.push(row.message("this repeats line {first}, and both are driven"))
  }

  if @legs.last() is some(above) and @is_split_from(leg, above) {
    warnings.push(
      row.message("this follows on from line {above.line}, but its date makes it another trip")
    )
  }
}

// Dates count up when they're filled down a column, and then each leg of a round starts a new trip.
fn TripSheet.is_split_from(self, leg: Leg, above: Leg) -> Bool {
  starts_trip = not @trips.has(leg.trip)
  is_next_day = leg.trip.name == above.trip.name and leg.trip.day == above.trip.day + 1
  above_ends_round = above.to == @trips[above.trip].stops[0]
  starts_trip and is_next_day and leg.from == above.to and not above_ends_round
}

pub fn TripSheet.unused_trips_warning(self, county: County) -> Text? {
  first = try @legs.first_where(leg => not county.is_in_period(leg.trip.day))
  unused = @trips.count((_, trip) => not county.is_in_period(trip.day))
  "trips.csv: trips outside the period aren't used: {unused}, the first on line {first.line}"
}

// The trips in the period, by date.
pub fn TripSheet.period_trips(self, county: County) -> List<Trip> {
  @trips.values().filter(trip => county.is_in_period(trip.day)).sorted_by(trip => trip.day)
}
