// Builds a County from the text of the officer's sheets.
import time
import ./county {
  Batch, BatchId, County, Facility, FacilityId, Item, ItemId, Price, Shelf, ShelfId, Storage,
  are_linked,
}
import ./projection { Day, Lot, Usage, end_of_time }
import ./sheet { InvalidRow, InvalidSheet, Row }
import ./trip_sheet { Leg, TripKey, TripSheet }

// The text of each file.
pub data Sheets {
  facilities: Text,
  items: Text,
  usage: Text,
  stock: Text,
  deliveries: Text,
  trips: Text,
  prices: Text? = none,  // only with a budget
}

// The warnings are in the order that the sheets are read, and then by line.
pub data Loaded { county: County, prices: Map<ItemId, Price>, warnings: List<Text> }

// The county so far, with the indexes that later sheets look names up in.
type Loader {
  county: County,
  facility_ids: Map<Text, FacilityId>,
  item_ids: Map<Text, ItemId> = Map(),
  shelf_ids: Map<(FacilityId, ItemId), ShelfId> = Map(),
  warnings: List<Text> = [],
}
  claim are_linked(@county.shelves, @county.batches)

// Stops after the first sheet that has mistakes, since they'd cause false ones in those that
// follow.
pub fn load(sheets: Sheets, counted: time.Date, period_end: Day, keep: Day? = none) -> Loaded {
  claim if succeeds { are_linked(result.county.shelves, result.county.batches) }

  var loader = read_facilities(sheets.facilities, counted, period_end, keep)
  loader.read_items(sheets.items)
  loader.read_usage(sheets.usage)
  loader.read_stock(sheets.stock)
  loader.read_deliveries(sheets.deliveries)
  loader.read_trips(sheets.trips)
  prices = if sheets.prices is some(text) { loader.read_prices(text) } else { Map<ItemId, Price>() }
  Loaded { county: loader.county, prices, warnings: loader.warnings }
}

fn read_facilities(text: Str, counted: time.Date, period_end: Day, keep: Day?) -> Loader {
  var facilities = List<Facility>(), facility_ids = Map<Text, FacilityId>()
  var hospitals = List<FacilityId>()
  warnings = sheet.each_row("facilities.csv", text, ["facility", "kind"], (row, _) => {
    id = FacilityId(facilities.size)
    add_name(edit facility_ids, row, "facility", id)
    facilities.push(Facility { name: row.name("facility") })
    match row.key("kind") {
      "hospital" => hospitals.push(id)
      "clinic" => {}
      else => fail row.invalid("kind", "isn't hospital or clinic")
    }
  })

  [hospital] = hospitals else fail InvalidSheet {
    problems: ["facilities.csv: exactly one facility has to be of the kind hospital"],
  }

  county = County { counted, period_end, keep, facilities, hospital }
  Loader { county, facility_ids, warnings }
}

fn add_name<Id>(edit ids: Map<Text, Id>, row: Row, column: Str, take id: Id) {
  key = row.key(column)
  if ids.has(key) { fail row.invalid(column, "is listed twice") }
  ids[key] = id
}

fn Loader.read_items(edit self, text: Str) {
  columns = ["item", "units_per_carton", "storage"]
  @warnings += sheet.each_row("items.csv", text, columns, (row, _) => {
    units_per_carton = row.positive_count("units_per_carton")
    storage = Storage.from_name(row.key("storage"))
      else fail row.invalid("storage", "isn't ordinary or chilled")
    add_name(edit @item_ids, row, "item", ItemId(@county.items.size))
    @county.items.push(Item { name: row.name("item"), units_per_carton, storage })
  })
}

fn Loader.read_usage(edit self, text: Str) {
  columns = ["facility", "item", "units", "days"]
  @warnings += sheet.each_row("usage.csv", text, columns, (row, _) => {
    (facility, item) = (@facility(row), @item(row))
    if @shelf_ids.has((facility, item)) {
      fail row.invalid("item", "is listed twice for this facility")
    }

    usage = Usage { units: row.count("units"), days: row.positive_count("days") }
    @shelf_ids[(facility, item)] = ShelfId(@county.shelves.size)
    @county.shelves.push(Shelf { facility, item, usage })
  })
}

data ListedExpiry { line: Int, expired: Day }

fn Loader.read_stock(edit self, text: Str) {
  var seen = Set<(ShelfId, Text)>(), first_expiries = Map<(ItemId, Text), ListedExpiry>()
  columns = ["facility", "item", "batch", "units", "expires"]
  @warnings += sheet.each_row("stock.csv", text, columns, (row, edit warnings) => {
    shelf = @shelf(row)
    if not seen.add((shelf, row.key("batch"))) {
      fail row.invalid("batch", "is listed twice for this facility and item")
    }

    batch = Batch {
      shelf,
      number: row.name("batch"),
      units: row.count("units"),
      expired: @expired(row),
    }

    listed = ListedExpiry { line: row.line, expired: batch.expired }
    first = first_expiries.get_or_insert((shelf.item, row.key("batch")), listed)
    if listed.expired != first.expired {
      warnings.push(row.message("this batch has another expiry date on line {first.line}"))
    }

    @county.shelves[shelf].batches.push(BatchId(@county.batches.size))
    @county.batches.push(batch)
  })
}

fn Loader.read_deliveries(edit self, text: Str) {
  var first_lines = Map<(ShelfId, Lot), Int>()
  columns = ["facility", "item", "date", "units", "expires"]
  @warnings += sheet.each_row("deliveries.csv", text, columns, (row, edit warnings) => {
    shelf = @shelf(row)
    date = row.date("date")
    lot = Lot {
      units: row.positive_count("units"),
      ready: @county.day_of(date),
      expired: if row.cell("expires").is_empty() { end_of_time } else { @expired(row) },
    }

    if lot.expired <= lot.ready { fail row.invalid("expires", "is before the delivery's date") }

    // It either came, and is in the stock count, or it's late, and nobody should rely on it.
    if lot.ready < 0 {
      warnings.push(
        "the delivery of {shelf.item.name} to {shelf.facility.name} was due on {date}, and isn't counted"
      )
    } else {
      first = first_lines.get_or_insert((shelf, lot), row.line)
      if first != row.line {
        warnings.push(row.message("this repeats line {first}, and both are counted"))
      }

      @county.shelves[shelf].deliveries.push(lot)
    }
  })
}

fn Loader.read_trips(edit self, text: Str) {
  var listed = TripSheet()
  columns = ["trip", "date", "driver", "from", "to", "ordinary_space", "cold_space"]
  @warnings += sheet.each_row("trips.csv", text, columns, (row, edit warnings) => {
    leg = @leg(row) catch e {
      listed.note_unread_row()
      fail e
    }

    listed.warn_of(@county, leg, row, edit warnings)
    listed.add(@county, leg, row)
  })

  if listed.unused_trips_warning(@county) is some(warning) { @warnings.push(warning) }
  @county.trips = listed.period_trips(@county)
}

fn Loader.read_prices(edit self, text: Str) -> Map<ItemId, Price> {
  var seen = Set<ItemId>(), prices = Map<ItemId, Price>()
  columns = ["item", "price", "lead_days", "priority"]
  @warnings += sheet.each_row("prices.csv", text, columns, (row, _) => {
    item = @item(row)
    if not seen.add(item) { fail row.invalid("item", "is listed twice") }
    prices[item] = Price {
      per_carton: row.positive_count("price"),
      lead_days: row.count("lead_days"),
      priority: row.positive_count("priority"),
    }
  })

  prices
}

fn Loader.facility(self, row: Row, column: Str = "facility") -> FacilityId {
  @facility_ids.get(row.key(column)) else fail row.invalid(column, "isn't in facilities.csv")
}

fn Loader.item(self, row: Row) -> ItemId {
  @item_ids.get(row.key("item")) else fail row.invalid("item", "isn't in items.csv")
}

// A forgotten usage rate mustn't be read as zero, or all of that stock would look spare.
fn Loader.shelf(self, row: Row) -> ShelfId {
  (facility, item) = (@facility(row), @item(row))
  @shelf_ids.get((facility, item)) else fail InvalidRow {
    reason: "usage.csv has no row for {item.name} at {facility.name} (enter 0 units if it uses none)",
  }
}

fn Loader.leg(self, row: Row) -> Leg {
  day = @county.day_of(row.date("date"))
  (from, to) = (@facility(row, "from"), @facility(row, "to"))
  trip = TripKey { name: row.key("trip"), day }
  Leg { line: row.line, trip, from, to, driver: row.name("driver") }
}

fn Loader.expired(self, row: Row) -> Day {
  if row.expiry("expires") is some(date) { @county.day_of(date) + 1 } else { end_of_time }
}
