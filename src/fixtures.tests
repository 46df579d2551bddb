// A small county for tests, which give just the rows that they care about. Day 0 is 2027-01-01.
import time
import ./county { County, FacilityId }
import ./load { Sheets }
import ./projection { Day }

pub const counted = time.Date { year: 2027, month: 1, day: 1 }

pub const hospital = FacilityId(0)
pub const ahero = FacilityId(1)
pub const bondo = FacilityId(2)
pub const chiga = FacilityId(3)

fn sheet_of(header: Str, rows: [Str]) -> Text { "{header}\n{rows.join("\n")}\n" }

pub fn sheets(
  usage: [Str] = [],
  stock: [Str] = [],
  deliveries: [Str] = [],
  trips: [Str] = [],
) -> Sheets {
  Sheets {
    facilities: "facility,kind\nHospital,hospital\nAhero,clinic\nBondo,clinic\nChiga,clinic\n",
    items: "item,units_per_carton,storage\nGloves,10,ordinary\nVaccine,10,chilled\n",
    usage: sheet_of("facility,item,units,days", usage),
    stock: sheet_of("facility,item,batch,units,expires", stock),
    deliveries: sheet_of("facility,item,date,units,expires", deliveries),
    trips: sheet_of("trip,date,driver,from,to,ordinary_space,cold_space", trips),
  }
}

pub fn with_prices(entered: Sheets, rows: [Str]) -> Sheets {
  Sheets { ..entered, prices: sheet_of("item,price,lead_days,priority", rows) }
}

pub fn county_of(entered: Sheets, days: Day = 30, keep: Day? = none) -> County {
  load.load(entered, counted, days, keep).county
}
