// A small county for tests, which give just the rows that they care about. Day 0 is 2027-01-01.
import time
import unicode
import ./county { County, FacilityId }
import ./load { Sheets }
import ./projection { Day }

pub const counted = time.Date { year: 2027, month: 1, day: 1 }

pub const hospital = FacilityId(0)
pub const ahero = FacilityId(1)
pub const bondo = FacilityId(2)
pub const chiga = FacilityId(3)

fn sheet_of(header: Str, rows: [Str]) -> Text { "{header}\n{rows.join("\n")}\n" }

pub fn sheets(
  usage: [Str] = [],
  stock: [Str] = [],
  deliveries: [Str] = [],
  trips: [Str] = [],
  facilities: [Str] = ["Hospital,hospital", "Ahero,clinic", "Bondo,clinic", "Chiga,clinic"],
  items: [Str] = ["Gloves,10,ordinary", "Vaccine,10,chilled"],
) -> Sheets {
  Sheets {
    facilities: sheet_of("facility,kind", facilities),
    items: sheet_of("item,units_per_carton,storage", items),
    usage: sheet_of("facility,item,units,days", usage),
    stock: sheet_of("facility,item,batch,units,expires", stock),
    deliveries: sheet_of("facility,item,date,units,expires", deliveries),
    trips: sheet_of("trip,date,driver,from,to,ordinary_space,cold_space", trips),
  }
}

pub fn with_prices(entered: Sheets, rows: [Str]) -> Sheets {
  Sheets { ..entered, prices: sheet_of("item,price,lead_days,priority", rows) }
}

pub fn county_of(entered: Sheets, days: Day = 30, keep: Day? = none) -> County {
  load.load(entered, counted, days, keep).county
}

const spaces = " \u{a0}\u{1680}\u{2000}\u{2003}\u{2007}\u{2009}\u{200a}\u{202f}\u{205f}\u{3000}"
const invisible = "\u{ad}\u{200b}\u{200c}\u{200d}\u{2060}\u{feff}"

// What typing or pasting can do to a name, and leave it the same name.
pub type Quirk =
  | capitals
  | other_spaces(kind: u8)
  | extra_space(place: u8, kind: u8)
  | unseen(place: u8, kind: u8)

fn pick(chars: Str, kind: u8) -> Char { chars.char_list()[Int(kind) % chars.char_count()] }

pub fn retyped(name: Str, quirks: [Quirk]) -> Text {
  var chars = name.char_list()
  for quirk in quirks {
    match quirk {
      :capitals => chars = chars.map(c => unicode.upper_char(c))
      :other_spaces(kind) => chars = chars.map(c => if c == ' ' { pick(spaces, kind) } else { c })
      :extra_space(place, kind) => {
        gaps = List
          .filled_by(chars.size + 1, at => at)
          .filter(at => at == 0 or at == chars.size or chars[at].is_space())
        chars.insert(gaps[Int(place) % gaps.size], pick(spaces, kind))
      }
      :unseen(place, kind) => chars.insert(Int(place) % (chars.size + 1), pick(invisible, kind))
    }
  }

  chars.map(c => "{c}").join("")
}
