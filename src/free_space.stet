// The space on the planned trips that no carton has taken yet.
import ./county { County, Space, Storage }
import ./projection { Count, max_count }
import ./routes { Ride }

// `trips[trip][leg]` is what's left on that leg.
pub type FreeSpace { pub readonly trips: List<List<Space>> }

pub fn FreeSpace.new(county: County) -> FreeSpace {
  FreeSpace { trips: county.trips.map(trip => trip.spare) }
}

// The number of cartons that still fit on every leg of this ride.
pub fn FreeSpace.room(self, ride: Ride, storage: Storage) -> Count {
  var least: Count = max_count
  for space in @trips[Int(ride.trip)][ride.board..ride.alight] {
    // The planner asks this very often, so it stops at the first full leg.
    if space.holding(storage) == 0 { return 0 }
    least = min(least, space.holding(storage))
  }

  least
}

pub spec fn takes_places(
  before: [Space],
  after: [Space],
  ride: Ride,
  storage: Storage,
  cartons: Int,
) -> Bool {
  after.size == before.size and every leg, space in after {
    every kind: Storage {
      taken = if kind == storage and ride.board <= leg < ride.alight { cartons } else { 0 }
      space.holding(kind) == before[leg].holding(kind) - taken
    }
  }
}

pub fn FreeSpace.take_places(edit self, ride: Ride, storage: Storage, cartons: Count) {
  take_from(edit @trips[Int(ride.trip)], ride, storage, cartons)
}

fn take_from(edit legs: List<Space>, ride: Ride, storage: Storage, cartons: Count) {
  claim takes_places(old legs, legs, ride, storage, cartons)

  for leg in ride.board..ride.alight { legs[leg].holding(storage) -= cartons }
}
