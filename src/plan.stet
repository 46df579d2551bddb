// The transfers that have been decided. Whatever the planner does, a Plan keeps the claims below.
import ./county { BatchId, County, FacilityId, Item, ShelfId, Storage, TripId }
import ./free_space { FreeSpace }
import ./projection { Count }
import ./routes { Ride, Route }

pub data Transfer { batch: BatchId, to: ShelfId, route: Route, cartons: Size }

pub type Plan {
  pub readonly county: read County,
  pub readonly transfers: List<Transfer>,
  staying: List<Count>,  // for each batch, the units that stay where they are
  pub readonly free: FreeSpace,
}
  claim @staying.size == @county.batches.size and @free.trips.size == @county.trips.size
  claim every at, trip in @county.trips { @free.trips[at].size == trip.spare.size }

  // **No unit is created or lost.** Each batch is what stays, plus the whole cartons that leave.
  claim every at, batch in @county.batches {
    @staying[at] + units_sent(@county, @transfers, at) == batch.units
  }

  // **Space.** On every leg, chilled cartons fit the cold space, and the rest fit the ordinary.
  claim every at, trip in @county.trips {
    every leg, spare in trip.spare {
      transferred_on_board(@county, @transfers, at, leg, :chilled) + @free.trips[at][leg].cold
        == spare.cold
    }
  }
  claim every at, trip in @county.trips {
    every leg, spare in trip.spare {
      transferred_on_board(@county, @transfers, at, leg, :ordinary) + @free.trips[at][leg].ordinary
        == spare.ordinary
    }
  }

  // **Planned trips.** Each transfer's route takes it from where its batch is to where it's going.
  claim every transfer in @transfers {
    transfer.cartons > 0
      and transfer_gets_there(@county, transfer.batch, transfer.to, transfer.route)
  }

pub spec fn item_of_batch(county: County, batch: BatchId) -> Item? {
  held = try county.batches.get(Int(batch))
  shelf = try county.shelves.get(Int(held.shelf))
  county.items.get(Int(shelf.item))
}

pub spec fn units_sent(county: County, transfers: [Transfer], batch: Int) -> Int {
  transfers.sum(transfer => {
    if Int(transfer.batch) == batch and item_of_batch(county, transfer.batch) is some(item) {
      transfer.cartons * item.units_per_carton
    } else {
      0
    }
  })
}

pub spec fn covers(ride: Ride?, trip: Int, leg: Int) -> Bool {
  ride is some(taken) and Int(taken.trip) == trip and taken.board <= leg < taken.alight
}

pub spec fn transferred_on_board(
  county: County,
  transfers: [Transfer],
  trip: Int,
  leg: Int,
  storage: Storage,
) -> Int {
  transfers.sum(transfer => {
    is_aboard = covers(transfer.route.first, trip, leg) or covers(transfer.route.onward, trip, leg)
    if is_aboard and item_of_batch(county, transfer.batch)?.storage == storage {
      transfer.cartons
    } else {
      0
    }
  })
}

pub spec fn carries(county: County, ride: Ride, from: FacilityId, to: FacilityId) -> Bool {
  trip = county.trips.get(Int(ride.trip)) else return false
  ride.board < ride.alight < trip.stops.size
    and trip.stops[ride.board] == from
    and trip.stops[ride.alight] == to
}

spec fn transfer_gets_there(county: County, batch: BatchId, to: ShelfId, route: Route) -> Bool {
  held = county.batches.get(Int(batch)) else return false
  giver = county.shelves.get(Int(held.shelf)) else return false
  taker = county.shelves.get(Int(to)) else return false
  if giver.item != taker.item { return false }
  onward = route.onward else return carries(county, route.first, giver.facility, taker.facility)
  carries(county, route.first, giver.facility, county.hospital)
    and carries(county, onward, county.hospital, taker.facility)
    and county.trips[route.first.trip].day < county.trips[onward.trip].day
}

fn is_a_way(county: County, batch: BatchId, to: ShelfId, route: Route) -> Bool {
  claim if result { transfer_gets_there(county, batch, to, route) }

  batch.shelf.item == to.item and route.joins(county, batch.shelf.facility, to.facility)
}

pub fn Transfer.units(self, county: County) -> Count {
  @cartons * @batch.shelf.item.units_per_carton
}

pub fn Plan.new(county: County) -> Plan {
  Plan {
    county,
    transfers: [],
    staying: county.batches.map(batch => batch.units),
    free: FreeSpace(county),
  }
}

pub fn Plan.carton_count(self) -> Int { @transfers.sum(transfer => transfer.cartons) }

pub fn Plan.units_staying(self, batch: BatchId) -> Count { @staying[Int(batch)] }

// The carton is a new transfer, or joins one that goes the same way.
pub spec fn adds_carton(before: [Transfer], after: [Transfer], carton: Transfer) -> Bool {
  carton.cartons == 1
    and (after == before + [carton] or any at, transfer in after {
      at < before.size
        and after == before.with_item_at(at, transfer)
        and Transfer { ..before[at], cartons: 1 } == carton
        and Transfer { ..transfer, cartons: 1 } == carton
        and transfer.cartons == before[at].cartons + 1
    })
}

// Adds one carton. The batch has to have a whole one left, and the route has to have room for it.
pub fn Plan.send_carton(edit self, batch: BatchId, to: ShelfId, route: Route) {
  claim identical(@county, old @county)
  claim adds_carton(old @transfers, @transfers, Transfer { batch, to, route, cartons: 1 })

  if not is_a_way(@county, batch, to, route) { panic("a route comes from the timetable") }

  item = @county.items[batch.shelf.item]
  @staying[Int(batch)] -= item.units_per_carton
  @free.take_places(route.first, item.storage, 1)
  if route.onward is some(ride) { @free.take_places(ride, item.storage, 1) }

  same = @transfers.find_last_where(
    sent => sent.batch == batch and sent.to == to and sent.route == route
  )
  if same is some(at) {
    @transfers[at].cartons += 1
  } else {
    @transfers.push(Transfer { batch, to, route, cartons: 1 })
  }
}
