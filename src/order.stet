// The cartons that are bought once the transfers are decided. Whatever the buyer does, an Order
// keeps the claims below. It can only read the plan, so it never changes a transfer.
part proofs/order

import ./county { County, Item, ItemId, Price, ShelfId, Space, Storage }
import ./daily { Supply, supplies_of }
import ./free_space { FreeSpace }
import ./plan { Plan }
import ./projection { Count, Day, Lot, Projection, end_of_time, project }
import ./routes { Ride }
import ./rules
import ./stock { Stock }

// Cartons that are bought for one shelf, and go the same way. The hospital's own have no ride.
pub data Line { to: ShelfId, ride: Ride?, cartons: Count }

pub type Order {
  pub readonly decided: read Plan,
  pub readonly prices: read Map<ItemId, Price>,
  pub readonly budget: Count,
  pub readonly unspent: Int,
  pub readonly lines: List<List<Line>>,  // for each shelf
  pub readonly free: FreeSpace,
  stocks: SideTable<ShelfId, Stock>,  // what the transfers leave, without the order

  // For each shelf, the bought units that it has as the last day that was bought for begins. From
  // that day on, this one lot can stand for all its lines, which keeps buying quick.
  reserves: List<Lot>,

  // The shelves whose carton would have been bought next, but cost more than was left.
  pub readonly passed_over: Set<ShelfId> = Set(),
}
  claim @lines.size == @decided.county.shelves.size

  // **The order never costs more than the budget.**
  claim cost_of(@decided.county, @prices, @lines) + @unspent == @budget and @unspent >= 0

  // **Transfers and bought cartons together fit the space on every leg.**
  claim fits(@decided, @lines, @free.trips)

  // **Planned trips.** A clinic's cartons ride one trip from the hospital, after they're due.
  claim every at, own in @lines {
    every line in own {
      Int(line.to) == at
        and line.cartons > 0
        and purchase_gets_there(@decided.county, @prices, line.to, line.ride)
    }
  }

  // The stocks and the reserves are never out of date.
  claim @stocks.items.size == @lines.size and @reserves.size == @lines.size
  claim every at, held in @stocks.items {
    Int(held.shelf) == at and stock.follows(held, @decided.county, @decided.transfers)
  }
  claim every at, own in @lines {
    is_reserve(@reserves[at], @decided, @prices, ShelfId(at), own)
  }

  // **Every carton lessens a shortage,** whatever was bought after it.
  claim every at, own in @lines { are_needed(@decided, @prices, ShelfId(at), own) }

spec fn item_of_shelf(county: County, shelf: ShelfId) -> Item? {
  county.items.get(Int((try county.shelves.get(Int(shelf))).item))
}

spec fn price_of(county: County, prices: Map<ItemId, Price>, shelf: ShelfId) -> Price? {
  prices.get((try county.shelves.get(Int(shelf))).item)
}

// The order is placed on day 0, so an item's lead time is also the number of the day that it's due.
spec fn due_on(price: Price) -> Int { price.lead_days }

spec fn cost_of(county: County, prices: Map<ItemId, Price>, lines: [List<Line>]) -> Int {
  lines.sum(
    own => own.sum(line => line.cartons * (price_of(county, prices, line.to)?.per_carton else 0))
  )
}

spec fn places_of(county: County, lines: [Line], trip: Int, leg: Int, storage: Storage) -> Int {
  lines.sum(line => {
    is_aboard = plan.covers(line.ride, trip, leg)
    if is_aboard and item_of_shelf(county, line.to)?.storage == storage { line.cartons } else { 0 }
  })
}

spec fn bought_on_board(
  county: County,
  lines: [List<Line>],
  trip: Int,
  leg: Int,
  storage: Storage,
) -> Int {
  lines.sum(own => places_of(county, own, trip, leg, storage))
}

// Each kind of space on each leg is taken by a transfer, taken by a bought carton, or free.
spec fn fits(decided: Plan, lines: [List<Line>], free: [List<Space>]) -> Bool {
  county = decided.county
  free.size == county.trips.size
    and every at, trip in county.trips { free[at].size == trip.spare.size }
    and every at, trip in county.trips {
      every leg, spare in trip.spare {
        every storage: Storage {
          plan.transferred_on_board(county, decided.transfers, at, leg, storage)
              + bought_on_board(county, lines, at, leg, storage)
              + free[at][leg].holding(storage)
            == if storage is :chilled { spare.cold } else { spare.ordinary }
        }
      }
    }
}

spec fn purchase_gets_there(
  county: County,
  prices: Map<ItemId, Price>,
  to: ShelfId,
  ride: Ride?,
) -> Bool {
  shelf = county.shelves.get(Int(to)) else return false
  price = prices.get(shelf.item) else return false
  taken = ride else return shelf.facility == county.hospital
  plan.carries(county, taken, county.hospital, shelf.facility)
    and due_on(price) < county.trips[taken.trip].day
}

// The hospital can use its cartons on the day that they're due, and a clinic the day after their
// trip.
spec fn supply_of(county: County, prices: Map<ItemId, Price>, line: Line) -> Supply {
  Supply {
    units: line.cartons * (item_of_shelf(county, line.to)?.units_per_carton else 0),
    ready: if line.ride is some(ride) {
      rules.day_of(county, ride.trip) + 1
    } else {
      price_of(county, prices, line.to).map(price => due_on(price)) else 0
    },
    expired: end_of_time,
  }
}

spec fn brought_by(county: County, prices: Map<ItemId, Price>, lines: [Line]) -> [Supply] {
  lines.map(line => supply_of(county, prices, line))
}

// All that a shelf has, with the transfers and the order.
pub spec fn held_with(bought: Order, id: ShelfId) -> [Supply] {
  county = bought.decided.county
  own = bought.lines.get(Int(id)) else return []
  rules.held_by(county, bought.decided.transfers, id) + brought_by(county, bought.prices, own)
}

spec fn are_needed(decided: Plan, prices: Map<ItemId, Price>, id: ShelfId, lines: [Line]) -> Bool {
  county = decided.county
  shelf = county.shelves.get(Int(id)) else return false
  daily.needs_every_carton(
    rules.held_by(county, decided.transfers, id),
    brought_by(county, prices, lines),
    shelf.usage,
    item_of_shelf(county, id)?.units_per_carton else 0,
    county.period_end,
  )
}

pub fn Order.new(decided: Plan, prices: Map<ItemId, Price>, budget: Count) -> Order {
  Order {
    decided,
    prices,
    budget,
    unspent: budget,
    lines: List.filled(decided.county.shelves.size, List<Line>()),
    free: decided.free,
    stocks: stock.after(decided),
    reserves: List.filled(decided.county.shelves.size, lasting(0, 0)),
  }
}

// Bought stock is taken not to expire.
fn lasting(units: Size, ready: Day) -> Lot { Lot { units, ready, expired: end_of_time } }

pub fn Order.cost(self) -> Int {
  claim result == cost_of(@decided.county, @prices, @lines) and result <= @budget

  @budget - @unspent
}

pub fn Order.all_lines(self) -> List<Line> { @lines.flat_map(own => own) }

pub fn Line.units(self, county: County) -> Size { @cartons * @to.item.units_per_carton }

fn Line.lot(self, county: County, prices: Map<ItemId, Price>) -> Lot {
  claim supplies_of([result]) == [supply_of(county, prices, self)]

  ready = if @ride is some(ride) { ride.ready(county) } else { prices[@to.item].due_day() }
  lasting(@units(county), ready)
}

// What becomes of a shelf before the day `end`, with the transfers and the order.
pub fn Order.projected(self, shelf: ShelfId, end: Day) -> Projection {
  require Int(shelf) < @decided.county.shelves.size
  claim projection.are_in_order(result.gaps, end)
  claim projection.are_missed(
    result.gaps,
    held_with(self, shelf),
    @decided.county.shelves[shelf].usage,
    end,
  )

  county = @decided.county
  bought = @lines[Int(shelf)].map(line => line.lot(county, @prices))
  spec brought = brought_by(county, @prices, @lines[Int(shelf)])
  prove supplies_of(bought) == brought
  lots = @stocks[shelf].lots() + bought
  usage = county.shelves[shelf].usage
  prove supplies_of(lots)
    == supplies_of(@stocks[shelf].staying) + supplies_of(@stocks[shelf].received) + brought
  proof daily.alike_fare_alike(supplies_of(lots), held_with(self, shelf), usage)
  project(lots, usage, end)
}

// A shelf's first day of shortage from the day `from` on, but not before the last one bought for.
pub fn Order.next_shortage(self, shelf: ShelfId, from: Day) -> Day? {
  county = @decided.county
  (usage, reserve) = (county.shelves[shelf].usage, @reserves[Int(shelf)])
  projected = project(@stocks[shelf].lots() + [reserve], usage, county.period_end)
  try projected.next_shortage(usage, max(from, reserve.ready))
}

// The units that a shelf would miss before the day `end`, if nothing were bought.
fn Order.short_without(self, shelf: ShelfId, end: Day) -> Int {
  require Int(shelf) < @decided.county.shelves.size

  spec held = rules.held_by(@decided.county, @decided.transfers, shelf)
  claim result == daily.missed_before(held, @decided.county.shelves[shelf].usage, end)

  usage = @decided.county.shelves[shelf].usage
  lots = @stocks[shelf].lots()
  proof daily.alike_fare_alike(supplies_of(lots), held, usage)
  project(lots, usage, end).units_short()
}

// The cartons reach their shelf by this day, and don't leave the hospital until after they're due.
fn Line.is_in_time(self, county: County, price: Price, day: Day) -> Bool {
  ride = @ride else return @to.facility == county.hospital and price.due_day() <= day
  ride.joins(county, county.hospital, @to.facility) and price.due_day() < ride.trip.day < day
}

// Buys the cartons that a shelf lacks on this day, or as many of them as the money and the room
// allow, which has to be at least one. A shelf's days have to be bought for in order.
pub fn Order.buy(edit self, to: ShelfId, day: Day, ride: Ride?) {
  county = @decided.county
  item = county.items[county.shelves[to].item]
  price = @prices[county.shelves[to].item]

  reserve = @reserves[Int(to)]
  if not reserve.ready <= day < county.period_end {
    panic("the period's days are bought for in order")
  }

  // Bought units are used last, so they go just to the needs that would otherwise be missed.
  short_before = @short_without(to, day)
  left = max(reserve.units - (short_before - @short_without(to, reserve.ready)), 0)
  missing = @short_without(to, day + 1) - short_before - left

  var cartons: Count = min(missing.ceil_div(item.units_per_carton), @unspent / price.per_carton)
  if ride is some(taken) { cartons = min(cartons, @free.room(taken, item.storage)) }
  added = Line { to, ride, cartons }
  if cartons == 0 or not added.is_in_time(county, price, day) {
    panic("a carton can be bought for this day")
  }

  @reserves[Int(to)] = lasting(left + cartons * item.units_per_carton, day)
  @unspent -= cartons * price.per_carton
  if ride is some(taken) { @free.take_places(taken, item.storage, cartons) }

  add_line(edit @lines[Int(to)], added)
  proof still_fits(@decided, old @lines, @lines, old @free.trips, @free.trips, added, item.storage)
  proof still_needed(
    @decided,
    @prices,
    (old @lines)[Int(to)],
    @lines[Int(to)],
    added,
    reserve,
    @reserves[Int(to)],
  )
}

pub fn Order.pass_over(edit self, shelf: ShelfId) { _ = @passed_over.add(shelf) }

fn add_line(edit lines: List<Line>, added: Line) {
  claim adds_line(old lines, lines, added)

  same = lines.find_where(line => line.to == added.to and line.ride == added.ride)
  if same is some(at) { lines[at].cartons += added.cartons } else { lines.push(added) }
}
