// What a plan owes each facility, stated of the county and the transfers alone. None of this runs,
// and it calls none of the code that chooses or checks a carton.
part proofs/rules

import ./county { BatchId, County, Shelf, ShelfId, TripId, are_linked }
import ./daily { Supply, supplies_of }
import ./plan { Transfer }
import ./projection { end_of_time }

pub spec fn day_of(county: County, trip: TripId) -> Int { county.trips.get(Int(trip))?.day else 0 }

pub spec fn leaves_on(county: County, transfer: Transfer) -> Int {
  day_of(county, transfer.route.first.trip)
}

pub spec fn is_from(county: County, transfer: Transfer, shelf: ShelfId) -> Bool {
  county.batches.get(Int(transfer.batch))?.shelf == shelf
}

pub spec fn rest_of(county: County, transfers: [Transfer], id: BatchId) -> Supply {
  batch = county.batches.get(Int(id))
  Supply {
    units: (batch?.units else 0) - plan.units_sent(county, transfers, Int(id)),
    ready: 0,
    expired: batch?.expired else 0,
  }
}

// Cartons can be used from the day after their last trip.
pub spec fn cartons_of(county: County, transfer: Transfer) -> Supply {
  Supply {
    units: transfer.cartons * (plan.item_of_batch(county, transfer.batch)?.units_per_carton else 0),
    ready: day_of(county, (transfer.route.onward else transfer.route.first).trip) + 1,
    expired: county.batches.get(Int(transfer.batch))?.expired else 0,
  }
}

// A shelf's own batches, less all that will leave, and then its deliveries.
pub spec fn staying_at(county: County, transfers: [Transfer], id: ShelfId) -> [Supply] {
  shelf = county.shelves.get(Int(id)) else return []
  shelf.batches.map(batch => rest_of(county, transfers, batch)) + supplies_of(shelf.deliveries)
}

pub spec fn received_by(county: County, transfers: [Transfer], shelf: ShelfId) -> [Supply] {
  transfers.filter(transfer => transfer.to == shelf).map(transfer => cartons_of(county, transfer))
}

pub spec fn held_by(county: County, transfers: [Transfer], shelf: ShelfId) -> [Supply] {
  staying_at(county, transfers, shelf) + received_by(county, transfers, shelf)
}

pub spec fn runs_short(county: County, transfers: [Transfer], id: ShelfId) -> Bool {
  shelf = county.shelves.get(Int(id)) else return false
  any day in 0..county.period_end {
    daily.missed_on(held_by(county, transfers, id), shelf.usage, day) > 0
  }
}

// By `day`, a delivery has come since cartons left on the day `departure`.
pub spec fn is_restocked(shelf: Shelf, departure: Int, day: Int) -> Bool {
  any delivery in shelf.deliveries { departure < delivery.ready <= day }
}

// The day is after those that --keep names, and the shelf was waiting for no delivery when they
// ended.
pub spec fn is_freed(county: County, shelf: Shelf, day: Int) -> Bool {
  days = county.keep else return false
  days <= day and every delivery in shelf.deliveries { delivery.ready <= days }
}

pub spec fn has_to_cover(county: County, shelf: Shelf, departure: Int, day: Int) -> Bool {
  day < county.period_end
    or not (is_restocked(shelf, departure, day) or is_freed(county, shelf, day))
}

// A delivery to the giver follows these cartons by the end of the period, so they answer for no
// later day.
pub spec fn leaves_early(county: County, transfer: Transfer) -> Bool {
  batch = county.batches.get(Int(transfer.batch)) else return false
  giver = county.shelves.get(Int(batch.shelf)) else return false
  is_restocked(giver, leaves_on(county, transfer), county.period_end)
}

pub spec fn early_ones(county: County, transfers: [Transfer]) -> [Transfer] {
  transfers.filter(transfer => leaves_early(county, transfer))
}

// **No facility gives away what it needs.** On no day that it has to cover does it miss a unit that
// it would have had, even if every carton that it's due to receive fails to come. After the period,
// that's what it would have had once the early cartons had gone.
pub spec fn gives_only_spare(county: County, transfers: [Transfer], id: ShelfId) -> Bool {
  shelf = county.shelves.get(Int(id)) else return false
  every transfer in transfers {
    every day in 0..end_of_time {
      if is_from(county, transfer, id)
          and has_to_cover(county, shelf, leaves_on(county, transfer), day) {
        gone = if day < county.period_end { [] } else { early_ones(county, transfers) }
        daily.missed_on(staying_at(county, transfers, id), shelf.usage, day)
          <= daily.missed_on(staying_at(county, gone, id), shelf.usage, day)
      }
    }
  }
}

// The harm that the rule prevents, with no mention of early cartons. Until a delivery has followed
// something that it gave, a facility does as well as if it had given nothing. With --keep, that's
// so for the days to keep, and after them for as long as a delivery is still to come.
pub proof fn lasts_until_delivery(county: County, transfers: [Transfer], id: ShelfId, day: Int) {
  require are_linked(county.shelves, county.batches), Int(id) < county.shelves.size
  require gives_only_spare(county, transfers, id), 0 <= day < end_of_time
  require if county.keep is some(days) {
    day < days or any delivery in county.shelves[id].deliveries { day < delivery.ready }
  }

  require every transfer in transfers {
    not is_from(county, transfer, id) or every delivery in county.shelves[id].deliveries {
      not leaves_on(county, transfer) < delivery.ready <= day
    }
  }

  claim daily.missed_on(staying_at(county, transfers, id), county.shelves[id].usage, day)
    <= daily.missed_on(staying_at(county, [], id), county.shelves[id].usage, day)

  all_stays(county, transfers, id)
  all_stays(county, early_ones(county, transfers), id)
}

// Whatever the days to keep and the deliveries are, giving leaves no day of the period shorter.
pub proof fn lasts_the_period(county: County, transfers: [Transfer], id: ShelfId, day: Int) {
  require are_linked(county.shelves, county.batches), Int(id) < county.shelves.size
  require gives_only_spare(county, transfers, id), 0 <= day < county.period_end
  claim daily.missed_on(staying_at(county, transfers, id), county.shelves[id].usage, day)
    <= daily.missed_on(staying_at(county, [], id), county.shelves[id].usage, day)

  all_stays(county, transfers, id)
}

// **Cartons are used before they expire.** They add nothing to any day's waste, so nor does other
// stock expire in their place. What never expires counts as waste if it's still there at the end of
// time.
pub spec fn uses_in_time(county: County, transfers: [Transfer], id: ShelfId) -> Bool {
  shelf = county.shelves.get(Int(id)) else return false
  daily.adds_no_waste(
    staying_at(county, transfers, id),
    received_by(county, transfers, id),
    shelf.usage,
  )
}

pub spec fn harms_nobody(county: County, transfers: [Transfer]) -> Bool {
  every id: ShelfId {
    if Int(id) < county.shelves.size {
      gives_only_spare(county, transfers, id) and uses_in_time(county, transfers, id)
    }
  }
}
