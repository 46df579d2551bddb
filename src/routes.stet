// The ways that a carton can get from one facility to another on the planned trips.
import ./county { County, FacilityId, TripId }
import ./projection { Day }

// Part of a trip, between two positions in its list of stops.
pub data Ride { trip: TripId, board: Size, alight: Size }

// With an onward ride, the carton waits at the hospital between the two.
pub data Route { first: Ride, onward: Ride? = none }

pub fn Route.last(self) -> Ride { @onward else @first }

pub fn Route.departure(self, county: County) -> Day { @first.trip.day }

// The first day on which the carton can be used. A vehicle may come late, so it's the next one.
pub fn Ride.ready(self, county: County) -> Day { @trip.day + 1 }

pub fn Route.ready(self, county: County) -> Day { @last().ready(county) }

pub fn Route.joins(self, county: County, from: FacilityId, to: FacilityId) -> Bool {
  onward = @onward else return @first.joins(county, from, to)
  @first.joins(county, from, county.hospital)
    and onward.joins(county, county.hospital, to)
    and @first.trip.day < onward.trip.day
}

pub fn Ride.joins(self, county: County, from: FacilityId, to: FacilityId) -> Bool {
  @board < @alight and @trip.stops.get(@board) == from and @trip.stops.get(@alight) == to
}

fn Ride.leg_count(self) -> Int { @alight - @board }

// The rides between each two facilities, with the earliest and then the shortest first. Ties are in
// the order of trips.csv, and then of the stops.
pub type Timetable {
  county: read County,
  rides: Map<(FacilityId, FacilityId), List<Ride>>,
  legs_into: SideTable<FacilityId, List<Ride>>,  // by date
}

pub fn Timetable.new(county: County) -> Timetable {
  var rides = Map<(FacilityId, FacilityId), List<Ride>>()
  var legs_into = SideTable<FacilityId, List<Ride>>.filled(county.facilities, [])
  for trip: TripId, _ in county.trips {
    for alight in 1..trip.stops.size {
      legs_into[trip.stops[alight]].push(Ride { trip, board: alight - 1, alight })
    }

    for board, from in trip.stops {
      for alight in board + 1..trip.stops.size {
        to = trip.stops[alight]
        if to == from { break }  // Later stops are better reached by boarding here.
        rides.get_or_insert((from, to), []).push(Ride { trip, board, alight })
      }
    }
  }

  for _, edit between in rides { between.sort_by(ride => (ride.trip.day, ride.leg_count())) }

  Timetable { county, rides, legs_into }
}

// No carton can be ready at this facility before the day that's returned, wherever it comes from.
pub fn Timetable.soonest_ready(self, at: FacilityId, has_room: fn(Ride) -> Bool) -> Day? {
  first = try @legs_into[at].first_where(has_room)
  first.ready(@county)
}

// Returns the earliest direct route and the earliest through the hospital, of those that have room.
// A later one can't do better for either facility.
pub inline fn Timetable.routes(
  self,
  from: FacilityId,
  to: FacilityId,
  has_room: fn(Ride) -> Bool,
) -> List<Route> {
  var found = List<Route>()
  if @earliest(from, to, 0, has_room) is some(first) { found.push(Route { first }) }
  if @earliest(from, @county.hospital, 0, has_room) is some(first)
      and @earliest(@county.hospital, to, @county.trips[first.trip].day + 1, has_room)
        is some(onward) {
    found.push(Route { first, onward })
  }

  found
}

pub fn Timetable.earliest(
  self,
  from: FacilityId,
  to: FacilityId,
  not_before: Int,
  has_room: fn(Ride) -> Bool,
) -> Ride? {
  between = try @rides.get((from, to))
  between.first_where(ride => @county.trips[ride.trip].day >= not_before and has_room(ride))
}

// The first of the rides with room on the latest day that has one, before the day `before`.
pub fn Timetable.latest(
  self,
  from: FacilityId,
  to: FacilityId,
  before: Day,
  has_room: fn(Ride) -> Bool,
) -> Ride? {
  between = try @rides.get((from, to))
  last = try between.last_where(ride => @county.trips[ride.trip].day < before and has_room(ride))
  @earliest(from, to, @county.trips[last.trip].day, has_room)
}
