// The cartons that are bought once the transfers are decided. Whatever the buyer does, an Order
// keeps the claims below. It can only read the plan, so it never changes a transfer.
import ./county { County, ItemId, Price, ShelfId, Space, Storage }
import ./plan { Plan, take_places }
import ./projection { Count, Day, Lot, Projection, end_of_time, project }
import ./routes { Ride }
import ./stock { Stock }

// Cartons that are bought for one shelf, and go the same way. The hospital's own have no ride.
pub data Line { to: ShelfId, ride: Ride?, cartons: Count }

pub type Order {
  pub readonly decided: read Plan,
  pub readonly prices: read Map<ItemId, Price>,
  pub readonly budget: Count,
  pub readonly unspent: Count,
  pub readonly lines: List<List<Line>>,  // for each shelf
  free: List<List<Space>>,               // for each leg of each trip, the space that's still unused
  stocks: SideTable<ShelfId, Stock>,     // what the transfers leave, without the order
}

pub fn Order.new(decided: Plan, prices: Map<ItemId, Price>, budget: Count) -> Order {
  Order {
    decided,
    prices,
    budget,
    unspent: budget,
    lines: List.filled(decided.county.shelves.size, List<Line>()),
    free: decided.free,
    stocks: stock.after(decided),
  }
}

pub fn Order.cost(self) -> Count { @budget - @unspent }

pub fn Order.all_lines(self) -> List<Line> { @lines.flat_map(own => own) }

// The number of cartons that still fit on every leg of this ride.
pub fn Order.room(self, ride: Ride, storage: Storage) -> Count {
  @free[Int(ride.trip)][ride.board..ride.alight].map(space => space.holding(storage)).min()
    else panic("a ride has a leg")
}

pub fn Line.units(self, county: County) -> Size { @cartons * @to.item.units_per_carton }

fn Line.lot(self, county: County, prices: Map<ItemId, Price>) -> Lot {
  ready = if @ride is some(ride) { ride.ready(county) } else { prices[@to.item].lead_days }
  Lot { units: @units(county), ready, expired: end_of_time }
}

// What becomes of a shelf before the day `end`, with the transfers and the order.
pub fn Order.projected(self, shelf: ShelfId, end: Day) -> Projection {
  county = @decided.county
  bought = @lines[Int(shelf)].map(line => line.lot(county, @prices))
  project(@stocks[shelf].lots() + bought, county.shelves[shelf].usage, end)
}

// The cartons reach their shelf by this day, and don't leave the hospital until after they're due.
fn Line.is_in_time(self, county: County, price: Price, day: Day) -> Bool {
  ride = @ride else return @to.facility == county.hospital and price.lead_days <= day
  ride.joins(county, county.hospital, @to.facility) and price.lead_days < ride.trip.day < day
}

// Buys the cartons that a shelf lacks on this day, or as many of them as the money and the room
// allow, which has to be at least one. A shelf's days have to be bought for in order.
pub fn Order.buy(edit self, to: ShelfId, day: Day, ride: Ride?) {
  county = @decided.county
  item = county.items[county.shelves[to].item]
  price = @prices[county.shelves[to].item]

  missing = @projected(to, day + 1).units_short() - @projected(to, day).units_short()
  var cartons: Count = min(missing.ceil_div(item.units_per_carton), @unspent / price.per_carton)
  if ride is some(taken) { cartons = min(cartons, @room(taken, item.storage)) }
  if cartons == 0 or not county.is_in_period(day) { panic("a carton can be bought for this day") }

  added = Line { to, ride, cartons }
  if not added.is_in_time(county, price, day)
      or not @lines[Int(to)].all(line => line.is_in_time(county, price, day)) {
    panic("all of a shelf's cartons are there by the last day that's bought for")
  }

  @unspent -= cartons * price.per_carton
  if ride is some(taken) {
    take_places(edit @free[Int(taken.trip)], taken, item.storage, cartons)
  }

  add_line(edit @lines[Int(to)], added)
}

fn add_line(edit lines: List<Line>, added: Line) {
  same = lines.find_where(line => line.to == added.to and line.ride == added.ride)
  if same is some(at) { lines[at].cartons += added.cartons } else { lines.push(added) }
}
