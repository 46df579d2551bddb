// The space on the planned trips that no carton has taken yet.
import ./county { County, Space, Storage }
import ./projection { Count }
import ./routes { Ride }

// `trips[trip][leg]` is what's left on that leg.
pub type FreeSpace { pub readonly trips: List<List<Space>> }

pub fn FreeSpace.new(county: County) -> FreeSpace {
  FreeSpace { trips: county.trips.map(trip => trip.spare) }
}

// The number of cartons that still fit on every leg of this ride.
pub fn FreeSpace.room(self, ride: Ride, storage: Storage) -> Count {
  @along(ride).map(space => space.holding(storage)).min() else panic("a ride has a leg")
}

// Finding routes asks this very often, and would be slower if it counted the room.
pub fn FreeSpace.has_room(self, ride: Ride, storage: Storage) -> Bool {
  @along(ride).all(space => space.holding(storage) > 0)
}

fn FreeSpace.along(self, ride: Ride) -> [Space] { @trips[Int(ride.trip)][ride.board..ride.alight] }

pub spec fn takes_places(
  before: [Space],
  after: [Space],
  ride: Ride,
  storage: Storage,
  cartons: Int,
) -> Bool {
  after.size == before.size and every leg, space in after {
    every kind: Storage {
      taken = if kind == storage and ride.board <= leg < ride.alight { cartons } else { 0 }
      space.holding(kind) == before[leg].holding(kind) - taken
    }
  }
}

pub fn FreeSpace.take_places(edit self, ride: Ride, storage: Storage, cartons: Count) {
  take_from(edit @trips[Int(ride.trip)], ride, storage, cartons)
}

fn take_from(edit legs: List<Space>, ride: Ride, storage: Storage, cartons: Count) {
  claim takes_places(old legs, legs, ride, storage, cartons)

  for leg in ride.board..ride.alight { legs[leg].holding(storage) -= cartons }
}
