// The pieces that the printed reports are made of.
import unicode { Align }
import ./county { County, TripId }
import ./projection { Day, end_of_time }

pub data Column { title: Str, align: Align }

pub fn words(title: Str) -> Column { Column { title, align: :left } }

pub fn number(title: Str) -> Column { Column { title, align: :right } }

pub fn heading(title: Str) -> Text { "\n{title}\n{"=".repeat(title.char_count())}\n" }

pub fn grid(columns: [Column], rows: [List<Text>]) -> Text {
  if rows.is_empty() { return "None.\n" }
  var lines: List<List<Text>> = [columns.map(column => "{column.title}")]
  lines.extend(rows)
  unicode.format_table(lines, columns.map(column => column.align))
}

// The date on the pack, which is the day before it has expired.
pub fn expiry(county: County, expired: Day) -> Text {
  if expired == end_of_time { "never" } else { "{county.date_of(expired - 1)}" }
}

pub fn dates(county: County, first: Int, last: Int) -> Text {
  start = county.date_of(first)
  if first == last { "{start}" } else { "{start} to {county.date_of(last)}" }
}

pub fn period(county: County) -> Text { dates(county, 0, county.period_end - 1) }

pub fn trip(county: County, id: TripId) -> Text { "{id.name} on {county.date_of(id.day)}" }
