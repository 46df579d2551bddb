// The cartons that are bought once the transfers are decided. Whatever the buyer does, an Order
// keeps the claims below. It can only read the plan, so it never changes a transfer.
import ./county { County, ItemId, Price, ShelfId, Space, Storage }
import ./plan { Plan, take_places }
import ./projection { Count, Day, Lot, Projection, end_of_time, project }
import ./routes { Ride }
import ./stock { Stock }

// Cartons that are bought for one shelf, and go the same way. The hospital's own have no ride.
pub data Line { to: ShelfId, ride: Ride?, cartons: Count }

pub type Order {
  pub readonly decided: read Plan,
  pub readonly prices: read Map<ItemId, Price>,
  pub readonly budget: Count,
  pub readonly unspent: Count,
  pub readonly lines: List<List<Line>>,  // for each shelf
  free: List<List<Space>>,               // for each leg of each trip, the space that's still unused
  stocks: SideTable<ShelfId, Stock>,     // what the transfers leave, without the order

  // For each shelf, the bought units that it has as the last day that was bought for begins. From
  // that day on, this one lot can stand for all its lines, which keeps buying quick.
  reserves: List<Lot>,
}

pub fn Order.new(decided: Plan, prices: Map<ItemId, Price>, budget: Count) -> Order {
  Order {
    decided,
    prices,
    budget,
    unspent: budget,
    lines: List.filled(decided.county.shelves.size, List<Line>()),
    free: decided.free,
    stocks: stock.after(decided),
    reserves: List.filled(decided.county.shelves.size, lasting(0, 0)),
  }
}

// Bought stock is taken not to expire.
fn lasting(units: Size, ready: Day) -> Lot { Lot { units, ready, expired: end_of_time } }

pub fn Order.cost(self) -> Count { @budget - @unspent }

pub fn Order.all_lines(self) -> List<Line> { @lines.flat_map(own => own) }

// The number of cartons that still fit on every leg of this ride.
pub fn Order.room(self, ride: Ride, storage: Storage) -> Count {
  @free[Int(ride.trip)][ride.board..ride.alight].map(space => space.holding(storage)).min()
    else panic("a ride has a leg")
}

pub fn Line.units(self, county: County) -> Size { @cartons * @to.item.units_per_carton }

fn Line.lot(self, county: County, prices: Map<ItemId, Price>) -> Lot {
  ready = if @ride is some(ride) { ride.ready(county) } else { prices[@to.item].lead_days }
  lasting(@units(county), ready)
}

// What becomes of a shelf before the day `end`, with the transfers and the order.
pub fn Order.projected(self, shelf: ShelfId, end: Day) -> Projection {
  county = @decided.county
  bought = @lines[Int(shelf)].map(line => line.lot(county, @prices))
  project(@stocks[shelf].lots() + bought, county.shelves[shelf].usage, end)
}

// A shelf's first day of shortage from the day `from` on, but not before the last one bought for.
pub fn Order.next_shortage(self, shelf: ShelfId, from: Day) -> Day? {
  county = @decided.county
  (usage, reserve) = (county.shelves[shelf].usage, @reserves[Int(shelf)])
  projected = project(@stocks[shelf].lots() + [reserve], usage, county.period_end)
  try projected.next_shortage(usage, max(from, reserve.ready))
}

// The units that a shelf would miss before the day `end`, if nothing were bought.
fn Order.short_without(self, shelf: ShelfId, end: Day) -> Int {
  project(@stocks[shelf].lots(), @decided.county.shelves[shelf].usage, end).units_short()
}

// The cartons reach their shelf by this day, and don't leave the hospital until after they're due.
fn Line.is_in_time(self, county: County, price: Price, day: Day) -> Bool {
  ride = @ride else return @to.facility == county.hospital and price.lead_days <= day
  ride.joins(county, county.hospital, @to.facility) and price.lead_days < ride.trip.day < day
}

// Buys the cartons that a shelf lacks on this day, or as many of them as the money and the room
// allow, which has to be at least one. A shelf's days have to be bought for in order.
pub fn Order.buy(edit self, to: ShelfId, day: Day, ride: Ride?) {
  county = @decided.county
  item = county.items[county.shelves[to].item]
  price = @prices[county.shelves[to].item]

  reserve = @reserves[Int(to)]
  if not reserve.ready <= day < county.period_end {
    panic("the period's days are bought for in order")
  }

  // Bought units are used last, so they go just to the needs that would otherwise be missed.
  short_before = @short_without(to, day)
  left = max(reserve.units - (short_before - @short_without(to, reserve.ready)), 0)
  missing = @short_without(to, day + 1) - short_before - left

  var cartons: Count = min(missing.ceil_div(item.units_per_carton), @unspent / price.per_carton)
  if ride is some(taken) { cartons = min(cartons, @room(taken, item.storage)) }
  added = Line { to, ride, cartons }
  if cartons == 0 or not added.is_in_time(county, price, day) {
    panic("a carton can be bought for this day")
  }

  @reserves[Int(to)] = lasting(left + cartons * item.units_per_carton, day)
  @unspent -= cartons * price.per_carton
  if ride is some(taken) {
    take_places(edit @free[Int(taken.trip)], taken, item.storage, cartons)
  }

  add_line(edit @lines[Int(to)], added)
}

fn add_line(edit lines: List<Line>, added: Line) {
  same = lines.find_where(line => line.to == added.to and line.ride == added.ride)
  if same is some(at) { lines[at].cartons += added.cartons } else { lines.push(added) }
}
