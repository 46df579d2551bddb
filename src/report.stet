// What the supplies officer reads.
import ./buyer
import ./county { County, ItemId, Price, ShelfId, TripId }
import ./driver_notes
import ./layout { Column, grid, heading, number, words }
import ./order { Line, Order }
import ./outlook { Outlook, Shortage, Waste }
import ./plan { Plan, Transfer }
import ./rules

pub fn forecast(county: County) -> Text {
  expected = outlook.if_nothing_moves(county)
  "Forecast for {layout.period(county)}, if nothing is moved\n"
    + heading("Shortages")
    + shortage_table(county, expected.shortages)
    + heading("Expiring unused")
    + waste_table(county, expected.waste)
}

pub fn whole_plan(plan: Plan, bought: Order? = none) -> Text {
  proved require rules.harms_nobody(plan.county, plan.transfers)

  // The list of purchases is made from the shortages that this plan leaves, and the list after an
  // order from those that the order leaves.
  claim any shortage_rows(_, _, after) returned _ { after is none }
  claim before shortage_rows(_, listed, after) {
    if after is some(placed) {
      listed == outlook.shortages_after(placed)
    } else {
      listed == outlook.under(plan).shortages
    }
  }

  county = plan.county
  remaining = outlook.under(plan)
  "Sharing plan for {layout.period(county)}: {plan.carton_count().with_noun("carton", "cartons")} to move\n"
    + heading("Units short and wasted, before and after the transfers")
    + summary_table(county, outlook.if_nothing_moves(county), remaining)
    + heading("Set aside today, and keep sealed")
    + set_aside_table(county, plan.transfers)
    + driver_notes.for_everyone(plan, bought)
    + heading("Shortages that still require a purchase")
    + shortage_table(county, remaining.shortages)
    + (bought.map(placed => order_sections(placed)) else "")
    + heading("Still expiring unused")
    + waste_table(county, remaining.waste)
}

// Items and facilities are listed in the order of their own sheets.
fn listing_order(county: County, shelf: ShelfId) -> (Int, Int) {
  (Int(shelf.item), Int(shelf.facility))
}

data Totals { short: Int = 0, wasted: Int = 0 }

fn totals_by_item(county: County, expected: Outlook) -> SideTable<ItemId, Totals> {
  var totals = SideTable<ItemId, Totals>.filled(county.items, Totals {})
  for shortage in expected.shortages { totals[shortage.shelf.item].short += shortage.units() }
  for lost in expected.waste { totals[lost.shelf.item].wasted += lost.units }

  totals
}

fn summary_table(county: County, unchanged: Outlook, remaining: Outlook) -> Text {
  (before, after) = (totals_by_item(county, unchanged), totals_by_item(county, remaining))
  var rows = List<List<Text>>()
  for id: ItemId, item in county.items {
    figures = [before[id].short, after[id].short, before[id].wasted, after[id].wasted]
    if figures.any(units => units > 0) { rows.push([item.name] + figures.map(units => "{units}")) }
  }

  grid(
    [
      words("Item"),
      number("Short before"),
      number("Short after"),
      number("Wasted before"),
      number("Wasted after"),
    ],
    rows,
  )
}

// Staff open whatever expires first, so they have to be told which cartons are promised elsewhere.
fn set_aside_table(county: County, transfers: [Transfer]) -> Text {
  by_giver = transfers.sorted_by(transfer => {
    (transfer.batch.shelf.facility, transfer.route.first.trip, transfer.to.item, transfer.batch)
  })

  grid(
    [
      words("Facility"),
      number("Cartons"),
      words("Item"),
      words("Batch"),
      words("For"),
      words("Leaves with"),
    ],
    by_giver.map(transfer => [
      transfer.batch.shelf.facility.name,
      "{transfer.cartons}",
      transfer.to.item.name,
      transfer.batch.number,
      transfer.to.facility.name,
      layout.trip(county, transfer.route.first.trip),
    ]),
  )
}

// After an order, the table also says why each shortage is left.
fn shortage_table(county: County, shortages: [Shortage], after: read Order? = none) -> Text {
  var columns: List<Column> = [words("Item"), words("Facility"), number("Units"), number("Cartons")]
  if after is not none { columns.push(words("Why")) }
  columns.push(words("Short on"))
  grid(columns, shortage_rows(county, shortages, after))
}

fn shortage_rows(county: County, shortages: [Shortage], after: read Order?) -> List<List<Text>> {
  claim result.size == shortages.size
  claim every shortage in shortages { result.has(shortage_row(county, shortage, after)) }

  shortages
    .sorted_by(shortage => listing_order(county, shortage.shelf))
    .map(shortage => shortage_row(county, shortage, after))
}

fn shortage_row(county: County, shortage: Shortage, after: read Order?) -> List<Text> {
  shelf = county.shelves[shortage.shelf]
  (item, facility) = (county.items[shelf.item], county.facilities[shelf.facility])
  var row: List<Text> = [item.name, facility.name, "{shortage.units()}", "{shortage.cartons(item)}"]
  if after is some(bought) { row.push(buyer.obstacle(bought, shortage.shelf).words) }
  row.push(shortage.spells.map(spell => layout.dates(county, spell.first, spell.last)).join(", "))
  row
}

fn order_sections(bought: Order) -> Text {
  county = bought.decided.county
  lines = bought.all_lines()
  heading("Order: {bought.cost()} of a budget of {bought.budget}")
    + order_table(county, bought.prices, lines)
    + heading("Where the order goes")
    + destination_table(county, lines)
    + heading("Still short after the order")
    + still_short_table(bought)
}

fn order_table(county: County, prices: Map<ItemId, Price>, lines: [Line]) -> Text {
  var cartons = Map<ItemId, Int>()
  for line in lines { cartons.get_or_insert(line.to.item, 0) += line.cartons }

  grid(
    [
      words("Item"),
      number("Cartons"),
      number("Units"),
      number("Price"),
      number("Cost"),
      words("Due"),
    ],
    cartons.keys().sorted().map(item => [
      item.name,
      "{cartons[item]}",
      "{cartons[item] * item.units_per_carton}",
      "{prices[item].per_carton}",
      "{cartons[item] * prices[item].per_carton}",
      "{county.date_of(prices[item].due_day())}",
    ]),
  )
}

fn destination_table(county: County, lines: [Line]) -> Text {
  // A trip that calls at a clinic twice can have two lines for it, which make one row.
  var cartons = Map<(ShelfId, TripId?), Int>()
  for line in lines.sorted_by(
    each => (listing_order(county, each.to), each.ride?.trip else TripId(0))
  ) {
    cartons.get_or_insert((line.to, line.ride?.trip), 0) += line.cartons
  }

  grid(
    [words("Item"), words("Facility"), number("Cartons"), words("Leaves with")],
    cartons.map(((shelf, trip), count) => [
      shelf.item.name,
      shelf.facility.name,
      "{count}",
      if trip is some(id) { layout.trip(county, id) } else { "(stays)" },
    ]),
  )
}

fn still_short_table(bought: Order) -> Text {
  shortage_table(bought.decided.county, outlook.shortages_after(bought), after: bought)
}

fn waste_table(county: County, waste: [Waste]) -> Text {
  grid(
    [words("Item"), words("Facility"), words("Batch"), number("Units"), words("Expires")],
    waste.sorted_by(lost => (listing_order(county, lost.shelf), lost.expired)).map(lost => [
      lost.shelf.item.name,
      lost.shelf.facility.name,
      if lost.batch is some(batch) { batch.number } else { "(delivery)" },
      "{lost.units}",
      layout.expiry(county, lost.expired)
        + if lost.expired <= 0 { " (already expired)" } else { "" },
    ]),
  )
}
