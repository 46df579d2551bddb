// Decides the order. Each carton goes to the item with the first priority, then to the earliest day
// of shortage that one can reach, and then to the first row of usage.csv.
import ./county { ItemId, Price, ShelfId }
import ./order { Order }
import ./plan { Plan }
import ./projection { Count, Day }
import ./routes { Ride, Timetable }
import ./waiting_line { WaitingLine }

// The first day of a shelf's shortage that one more carton can reach, and the ride that it takes.
data Relief { day: Day, ride: Ride? }

pub fn make_order(decided: Plan, prices: Map<ItemId, Price>, budget: Count) -> Order {
  claim identical(result.decided, decided) and identical(result.prices, prices)
  claim result.budget == budget

  county = decided.county
  timetable = Timetable(county)
  var bought = Order(decided, prices, budget)

  var waiting = WaitingLine()
  for shelf: ShelfId, _ in county.shelves {
    price = prices.get(county.shelves[shelf].item) else continue
    waiting.join(shelf, price.priority)
  }

  while waiting.next() is some(turn) {
    // Money and room only get less, so a shelf that lacks either needs no other turn.
    relief = next_relief(bought, timetable, turn.shelf) else continue
    if relief.day <= turn.day {
      // The price counts only now that this carton is next, and still has room.
      if prices[county.shelves[turn.shelf].item].per_carton > bought.unspent {
        bought.pass_over(turn.shelf)
        continue
      }

      // The shelf stays first in line until that day is covered, so its cartons go together.
      bought.buy(turn.shelf, relief.day, relief.ride)
    }

    waiting.put_back(turn, relief.day)
  }

  bought
}

pub table Obstacle | words: Str {
  no_price         | "no price"
  budget           | "budget"
  no_way           | "no way in time"
}

// Why the finished order leaves this shelf short.
pub fn obstacle(bought: Order, shelf: ShelfId) -> Obstacle {
  if not bought.prices.has(bought.decided.county.shelves[shelf].item) { return :no_price }
  if bought.passed_over.has(shelf) { :budget } else { :no_way }
}

// This takes no account of the money.
fn next_relief(bought: Order, timetable: Timetable, to: ShelfId) -> Relief? {
  county = bought.decided.county
  shelf = county.shelves[to]
  due = (try bought.prices.get(shelf.item)).due_day()
  if due >= county.period_end { return none }
  if shelf.facility == county.hospital {
    return Relief { day: try bought.next_shortage(to, due), ride: none }
  }

  storage = county.items[shelf.item].storage
  soonest = try timetable.earliest(
    county.hospital,
    shelf.facility,
    due + 1,
    ride => bought.free.has_room(ride, storage),
  )
  day = try bought.next_shortage(to, soonest.ready(county))
  latest = timetable.latest(
    county.hospital,
    shelf.facility,
    day,
    ride => bought.free.has_room(ride, storage),
  ) else panic("the soonest ride is in time")
  Relief { day, ride: latest }
}
