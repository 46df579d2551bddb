// What the supplies officer has entered, once it has been checked and its names looked up.
import time
import ./daily
import ./rules
import ./projection { Count, Day, Lot, PositiveCount, Usage }

pub type FacilityId = index of County.facilities
pub type ItemId = index of County.items
pub type ShelfId = index of County.shelves
pub type BatchId = index of County.batches
pub type TripId = index of County.trips

pub type Storage = ordinary | chilled

// A clinic, or the hospital.
pub data Facility { name: Text }

pub data Item { name: Text, units_per_carton: PositiveCount, storage: Storage }

// The supplier's terms for an item. They're no part of a County, so they can't change a transfer.
pub data Price { per_carton: PositiveCount, lead_days: Count, priority: PositiveCount }

// The order is placed on the day of the stock count.
const order_day: Day = 0

// The day on which an item that's ordered is due at the hospital. It may be too far off to be a
// Day.
pub fn Price.due_day(self) -> Int { order_day + @lead_days }

// One item at one facility.
pub data Shelf {
  facility: FacilityId,
  item: ItemId,
  usage: Usage,
  batches: List<BatchId> = [],
  deliveries: List<Lot> = [],
}

// The part of a maker's batch that was counted on one shelf. `expired` is the day after its expiry
// date.
pub data Batch { shelf: ShelfId, number: Text, units: Count, expired: Day }

// Room on a vehicle, in cartons.
pub data Space { ordinary: Count, cold: Count }

// The part of the space that goods of this kind travel in.
pub fn Space.holding(self, storage: Storage) -> edit Count {
  match storage {
    :ordinary => @ordinary
    :chilled => @cold
  }
}

// One vehicle's journey on one day. `spare[i]` is its spare space from stop i to the next.
pub data Trip { name: Text, driver: Text, day: Day, stops: List<FacilityId>, spare: List<Space> }

// The planning period runs from the stock count up to, but not including, the day `period_end`.
pub data County {
  counted: time.Date,
  period_end: Day,
  keep: Day?,  // how many days of stock are enough, if the officer has said
  facilities: List<Facility>,
  hospital: FacilityId,
  items: List<Item> = [],
  shelves: List<Shelf> = [],
  batches: List<Batch> = [],
  trips: List<Trip> = [],  // those in the period, by date
}

// Each batch is listed once by its own shelf, and by no other.
pub spec fn are_linked(shelves: [Shelf], batches: [Batch]) -> Bool {
  every at, batch in batches {
    shelves.get(Int(batch.shelf)) is some(shelf) and any id in shelf.batches { Int(id) == at }
  }
    and every at, shelf in shelves {
      every position, id in shelf.batches {
        batches.get(Int(id)) is some(batch)
          and Int(batch.shelf) == at
          and every earlier in 0..position { shelf.batches[earlier] != id }
      }
    }
}

pub fn County.is_in_period(self, day: Day) -> Bool { 0 <= day < @period_end }

pub fn County.day_of(self, date: time.Date) -> Day { time.days_between(@counted, date) }

pub fn County.date_of(self, day: Int) -> time.Date {
  @counted.plus_days(day) else panic("a day that's shown is in the period or was read as a date")
}

// Some of a batch's units, usable from the day `ready`.
pub fn Batch.lot(self, units: Count, ready: Day = 0) -> Lot {
  Lot { units, ready, expired: @expired }
}

// What a shelf has if nothing moves: its batches, and then its deliveries.
pub fn County.own_lots(self, shelf: ShelfId) -> List<Lot> {
  claim daily.supplies_of(result) == rules.staying_at(self, [], shelf)

  shelf.batches.map(batch => @batches[batch].lot(batch.units)) + shelf.deliveries
}
