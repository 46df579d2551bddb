// What the supplies officer reads.
import ./county { County, ShelfId }
import ./layout { grid, heading, number, words }
import ./outlook { Shortage, Waste }

pub fn forecast(county: County) -> Text {
  expected = outlook.if_nothing_moves(county)
  "Forecast for {period(county)}, if nothing is moved\n"
    + heading("Shortages")
    + shortage_table(county, expected.shortages)
    + heading("Expiring unused")
    + waste_table(county, expected.waste)
}

fn period(county: County) -> Text { layout.dates(county, 0, county.period_end - 1) }

// Items and facilities are listed in the order of their own sheets.
fn listing_order(county: County, shelf: ShelfId) -> (Int, Int) {
  (Int(shelf.item), Int(shelf.facility))
}

fn shortage_table(county: County, shortages: [Shortage]) -> Text {
  grid(
    [words("Item"), words("Facility"), number("Units"), number("Cartons"), words("Short on")],
    shortages.sorted_by(shortage => listing_order(county, shortage.shelf)).map(shortage => [
      shortage.shelf.item.name,
      shortage.shelf.facility.name,
      "{shortage.units()}",
      "{shortage.units().ceil_div(shortage.shelf.item.units_per_carton)}",
      shortage.spells.map(spell => layout.dates(county, spell.first, spell.last)).join(", "),
    ]),
  )
}

fn waste_table(county: County, waste: [Waste]) -> Text {
  grid(
    [words("Item"), words("Facility"), words("Batch"), number("Units"), words("Expires")],
    waste.sorted_by(lost => (listing_order(county, lost.shelf), lost.expired)).map(lost => [
      lost.shelf.item.name,
      lost.shelf.facility.name,
      if lost.batch is some(batch) { batch.number } else { "(delivery)" },
      "{lost.units}",
      layout.expiry(county, lost.expired)
        + if lost.expired <= 0 { " (already expired)" } else { "" },
    ]),
  )
}
