import ./county { Space }
import ./fixtures {
  Quirk, ahero, bondo, chiga, county_of, hospital, retyped, sheets, counted, with_prices,
}
import ./replay

fn problems(entered: Sheets) -> List<Text> {
  _ = county_of(entered) catch e { return e.problems }
  []
}

test "stock and deliveries become lots, however their names are typed" {
  entered = sheets(
    usage: ["Ahero,Gloves,1,1"],
    stock: ["AHERO, gloves ,G1,25,2027-01-01", "Ahero,Gloves,G2,5,never"],
    deliveries: [
      "Ahero,Gloves,2026-12-31,99,",
      "Ahero,Gloves,2027-01-01,40,2027-01",
      "Ahero,Gloves,2027-01-11,50,",
    ],
  )

  loaded = load(entered, counted, 30)
  expect loaded.county.own_lots(ShelfId(0)) == [
    Lot { units: 25, ready: 0, expired: 1 },
    Lot { units: 5, ready: 0, expired: end_of_time },
    Lot { units: 40, ready: 0, expired: 31 },
    Lot { units: 50, ready: 10, expired: end_of_time },
  ]
  expect loaded.warnings
    == ["the delivery of Gloves to Ahero was due on 2026-12-31, and isn't counted"]
}

test "a county has one hospital" {
  expect problems(sheets(facilities: [each("A,clinic", "A,hospital\nB,hospital")]))
    == ["facilities.csv: exactly one facility has to be of the kind hospital"]
}

test "repeated names and unknown kinds are refused" {
  expect problems(sheets(facilities: ["A,hospital", "a,clinic", "B,depot"])) == [
    `facilities.csv line 3: facility "a" is listed twice`,
    `facilities.csv line 4: kind "depot" isn't hospital or clinic`,
  ]

  expect problems(sheets(items: ["A,1,Chilled", "A,2,chilled", "B,1,frozen", "C,1,"])) == [
    `items.csv line 3: item "A" is listed twice`,
    `items.csv line 4: storage "frozen" isn't ordinary or chilled`,
    "items.csv line 5: storage is blank",
  ]
}

test "a usage rate names a known facility and item, once" {
  usage = ["Ahero,Gloves,1,1", "Ahero,Gloves,2,1", "Aero,Gloves,1,1", "Ahero,Glove,1,1"]
  expect problems(sheets(usage)) == [
    `usage.csv line 3: item "Gloves" is listed twice for this facility`,
    `usage.csv line 4: facility "Aero" isn't in facilities.csv`,
    `usage.csv line 5: item "Glove" isn't in items.csv`,
  ]
}

test "stock needs a usage rate and an expiry, and isn't counted twice" {
  stock = [
    "Bondo,Gloves,G1,5,never",
    "Ahero,Gloves,G1,5,never",
    "Ahero,Gloves,g1,5,never",
    "Ahero,Gloves,G2,5,",
  ]
  expect problems(sheets(["Ahero,Gloves,1,1"], stock)) == [
    "stock.csv line 2: usage.csv has no row for Gloves at Bondo (enter 0 units if it uses none)",
    `stock.csv line 4: batch "g1" is listed twice for this facility and item`,
    "stock.csv line 5: expires is blank",
  ]
}

test "a delivery has to bring something usable" {
  deliveries = ["Ahero,Gloves,2027-01-05,0,", "Ahero,Gloves,2027-01-05,9,2027-01-04"]
  expect problems(sheets(usage: ["Ahero,Gloves,1,1"], deliveries: deliveries)) == [
    `deliveries.csv line 2: units "0" isn't a whole number from 1 to 1000000000`,
    `deliveries.csv line 3: expires "2027-01-04" is before the delivery's date`,
  ]
}

test "legs with one name and date are a trip, and only the period's trips are kept" {
  trips = [
    "Lab run,2027-01-30,Akinyi,Hospital,Ahero,4,1",
    "Lab run,2027-01-01,Otieno,Bondo,Chiga,9,9",
    "lab run,2027-01-30,akinyi,Ahero,Bondo,2,0",
    "Lab run,2027-01-31,Akinyi,Hospital,Ahero,4,1",
    "Lab run,2026-12-31,Akinyi,Hospital,Ahero,4,1",
  ]
  kept = county_of(sheets(trips: trips)).trips
  expect kept.map(trip => trip.day) == [0, 29]
  expect kept[0].stops == [bondo, chiga] and kept[1].stops == [hospital, ahero, bondo]
  expect kept[1].spare == [Space { ordinary: 4, cold: 1 }, Space { ordinary: 2, cold: 0 }]
}

test "a trip's legs join up, and have one driver" {
  trips = [
    "T,2027-01-05,Akinyi,Hospital,Ahero,4,1",
    "T,2027-01-05,Akinyi,Bondo,Chiga,4,1",
    "T,2027-01-05,Otieno,Chiga,Bondo,4,1",
    "T,2027-01-05,Akinyi,Bondo,Hospital,4,-1",
  ]
  expect problems(sheets(trips: trips)) == [
    `trips.csv line 3: from "Bondo" isn't Ahero, where this trip's previous leg ended`,
    `trips.csv line 4: driver "Otieno" isn't Akinyi, who drives this trip's first leg`,
    `trips.csv line 5: cold_space "-1" isn't a whole number from 0 to 1000000000`,
  ]
}

test "the leg after a mistyped one isn't blamed" {
  trips = [
    "T,2027-01-05,Akinyi,Hospital,Ahero,4,1",
    "T,2027-01-05,Akinyi,Ahero,Bond,4,1",
    "T,2027-01-05,Akinyi,Bondo,Hospital,4,1",
  ]
  expect problems(sheets(trips: trips)) == [`trips.csv line 3: to "Bond" isn't in facilities.csv`]
}

test "legs that don't join are refused below a wrong space, but not below an unread row" {
  (above, lines) = each(
    ("U,2027-01-05,Otieno,Hospital,Ahero,four,1", "3: 4:"),
    ("U,2027-01-05,,Hospital,Ahero,4,1", "3:"),
    ("U,2027-01-05,Otieno,Hospital,Ahero,4", "3:"),
  )
  trips = ["T,2027-01-05,Akinyi,Hospital,Ahero,4,1", above, "T,2027-01-05,Akinyi,Bondo,Chiga,4,1"]
  expect problems(sheets(trips: trips)).map(problem => "{problem.words().list()[2]}").join(" ")
    == lines
}

test "legs that don't join are still refused after a blank row" {
  trips = [
    "T,2027-01-05,Akinyi,Hospital,Ahero,4,1", ",,,,,,", "T,2027-01-05,Akinyi,Bondo,Chiga,4,1",
  ]
  expect problems(sheets(trips: trips))
    == [`trips.csv line 4: from "Bondo" isn't Ahero, where this trip's previous leg ended`]
}

test "a short row doesn't hide later mistakes, and a line of spaces isn't one" {
  expect problems(sheets(["Ahero,Gloves,1", "  ", "Bond,Gloves,1,1"])) == [
    "usage.csv line 2: a row has a different number of cells than the header",
    `usage.csv line 4: facility "Bond" isn't in facilities.csv`,
  ]
}

type Slip = bad_cell(u8) | cell_too_few | cell_too_many

// Spoils some of the rows, by their lines. No column accepts a cell with a tab inside it.
fn with_slips(text: Str, slips: Map<Int, Slip>) -> Text {
  var typed = ""
  for at, line in text.lines() {
    var cells = line.split(',').list()
    match slips.get(at + 1) {
      some(:bad_cell(column)) => cells[Int(column) % cells.size] = "a\tb"
      some(:cell_too_few) => cells.truncate(cells.size - 1)
      some(:cell_too_many) => cells.push("1")
      none => {}
    }

    typed.add("{cells.join(",")}\n")
  }

  typed
}

type RowLine = Int where 2 <= it <= 5

test "the rows that are reported are just those with a mistake" (drawn: List<(RowLine, Slip)>) {
  slips = Map.of(drawn, ((line, slip)) => (Int(line), slip))
  var entered = sheets(
    usage: ["Ahero,Gloves,1,1", "Bondo,Gloves,1,1", "Ahero,Vaccine,1,1", "Bondo,Vaccine,1,1"],
    stock: [
      "Ahero,Gloves,A,1,never", "Ahero,Gloves,B,1,never", "Bondo,Gloves,A,1,never",
      "Bondo,Gloves,B,1,never",
    ],
    deliveries: ["Ahero,Gloves,2027-01-05,9,"; 4],
    trips: [
      "T,2027-01-05,Akinyi,Hospital,Ahero,4,1",
      "T,2027-01-05,Akinyi,Ahero,Bondo,4,1",
      "U,2027-01-05,Otieno,Chiga,Ahero,4,1",
      "T,2027-01-05,Akinyi,Bondo,Hospital,4,1",
    ],
    items: ["Gloves,10,ordinary", "Vaccine,10,chilled", "Masks,10,ordinary", "Gauze,10,ordinary"],
  )

  edit text = match each(0..6) {
    0 => entered.facilities
    1 => entered.items
    2 => entered.usage
    3 => entered.stock
    4 => entered.deliveries
    else => entered.trips
  }

  text = with_slips(text, slips)
  expect problems(entered).map(problem => "{problem.words().list()[2]}")
    == slips.keys().sorted().map(line => "{line}:")
}

fn warnings(entered: Sheets) -> List<Text> { load(entered, counted, 30).warnings }

fn every_shelf() -> Sheets {
  var entered = sheets()
  entered.usage += ["Hospital", "Ahero", "Bondo", "Chiga"]
    .map(facility => "{facility},Gloves,1,1\n{facility},Vaccine,1,1\n")
    .join("")
  entered
}

test "each row of a batch is compared with its first, and lines are numbered as for mistakes" {
  stock = """
    facility,item,batch,units,expires,remarks
    Ahero,Vaccine,G1,5,2029-01,

    Ahero,Gloves,G1,5,2027-03,"on two
    lines"
    Bondo,gloves,g1,5,never,
    Chiga,Gloves,G1,0,never,
    Hospital,Gloves,G1,5,2027-03-31,
    """
  expect warnings(Sheets { ..every_shelf(), stock }) == [
    "stock.csv line 4: this row runs on to line 5, inside quotation marks",
    "stock.csv line 6: this batch has another expiry date on line 4",
    "stock.csv line 7: this batch has another expiry date on line 4",
  ]
}

// Ways to write a cell. Those that have the same meaning say the same thing.
table TypedItem | cell: Str | meaning: Int {
  gloves        | "Gloves"  | 0
  capitals      | "GLOVES"  | 0
  vaccine       | "Vaccine" | 1
}

table TypedName | cell: Str | meaning: Int {
  first         | "B1"      | 0
  lower_case    | " b1"     | 0
  second        | "B2"      | 1
}

table TypedExpiry | cell: Str    | meaning: Int {
  month           | "2027-03"    | 0
  end_of_month    | "2027-03-31" | 0
  day_before      | "2027-03-30" | 1
  last_date       | "9999-12-31" | 2
  lasting         | "never"      | 3
  capitals        | "NEVER"      | 3
}

type TypedFacility = hospital | ahero | bondo | chiga

data StockRow { facility: TypedFacility, item: TypedItem, batch: TypedName, expires: TypedExpiry }

fn StockRow.is_batch_of(self, other: StockRow) -> Bool {
  @item.meaning == other.item.meaning and @batch.meaning == other.batch.meaning
}

test "just the rows whose expiry isn't their batch's first get a warning" (drawn: List<StockRow>) {
  var stock = "facility,item,batch,units,expires\n"
  var rows = List<StockRow>(), expected = List<Text>()
  for row in drawn {
    // A batch that's listed twice at one facility is a mistake, and is refused.
    if rows.any(other => row.is_batch_of(other) and row.facility == other.facility) { continue }
    if rows.find_where(other => row.is_batch_of(other)) is some(first)
        and rows[first].expires.meaning != row.expires.meaning {
      expected.push(
        "stock.csv line {rows.size + 2}: this batch has another expiry date on line {first + 2}"
      )
    }

    stock += "{row.facility.name},{row.item.cell},{row.batch.cell},5,{row.expires.cell}\n"
    rows.push(row)
  }

  expect warnings(Sheets { ..every_shelf(), stock }) == expected
}

test "a repeated delivery names the earliest, however it's written, unless it's overdue" {
  var entered = every_shelf()
  entered.deliveries = """
    facility,item,date,units,expires
    Ahero,Gloves,2026-12-31,10,
    Ahero,Gloves,2027-01-01,10,
    AHERO, gloves ,2027-01-01,010,Never
    Ahero,Gloves,2026-12-31,10,
    Ahero,Gloves,2027-01-01,10,
    """
  overdue = "the delivery of Gloves to Ahero was due on 2026-12-31, and isn't counted"
  expect warnings(entered) == [
    overdue,
    "deliveries.csv line 4: this repeats line 3, and both are counted",
    overdue,
    "deliveries.csv line 6: this repeats line 3, and both are counted",
  ]
}

test "a delivery is a repeat only if all five cells agree, even after the period" {
  first = "Ahero,Gloves,2027-03-05,10,2027-04"
  shelf = "{each("Ahero", "Bondo")},{each("Gloves", "Vaccine")}"
  second = "{shelf},2027-03-0{each(5, 6)},{each(10, 11)},{each("2027-04", "2027-04-29", "")}"
  deliveries = sheets(deliveries: [first, second]).deliveries
  expect warnings(Sheets { ..every_shelf(), deliveries }).size
    == if second == first { 1 } else { 0 }
}

// A row of trips.csv, as its warnings see it. `trip` is the meaning of its trip's name.
data ListedLeg {
  line: Int,
  last_line: Int,
  trip: Int,
  day: Int,
  from: TypedFacility,
  to: TypedFacility,
}

fn ListedLeg.is_with(self, other: ListedLeg) -> Bool { @trip == other.trip and @day == other.day }

// The warnings about where a leg goes, given the rows above it.
fn leg_warnings(leg: ListedLeg, above: [ListedLeg]) -> List<Text> {
  var expected = List<Text>()
  own = above.filter(row => row.is_with(leg))
  if own.first_where(row => row.from == leg.from and row.to == leg.to) is some(first) {
    expected.push("trips.csv line {leg.line}: this repeats line {first.line}, and both are driven")
  }

  previous = above.last() else return expected
  began = above.first_where(row => row.is_with(previous))?.from
  if own.is_empty()
      and previous.trip == leg.trip
      and previous.day == leg.day - 1
      and previous.to == leg.from
      and previous.to != began {
    expected.push(
      "trips.csv line {leg.line}: this follows on from line {previous.line}, but its date makes it another trip"
    )
  }

  expected
}

// `trips` is the sheet that has these rows, and the period lasts this many days.
fn check_trip_warnings(trips: Str, rows: [ListedLeg], days: Day) {
  var expected = List<Text>()
  for at, leg in rows {
    if leg.last_line > leg.line { expected.push(runs_on("trips.csv", leg.line, leg.last_line)) }
    if 0 <= leg.day < days { expected.append(leg_warnings(leg, rows[..at])) }
  }

  outside = rows.filter(row => not 0 <= row.day < days)
  if outside.first() is some(first) {
    unused = Set.of(outside.map(row => (row.trip, row.day))).size
    expected.push(
      "trips.csv: trips outside the period aren't used: {unused}, the first on line {first.line}"
    )
  }

  loaded = load(Sheets { ..sheets(), trips }, counted, days)
  expect loaded.warnings == expected
  expect loaded.county.trips.sum(trip => trip.spare.size) == rows.size - outside.size
}

// The period is days 0 to 29.
table TripDate | cell: Str    | day: Int {
  wrong_year   | "2026-01-05" | -361
  day_before   | "2026-12-31" | -1
  first_day    | "2027-01-01" | 0
  last_day     | "2027-01-30" | 29
  day_after    | "2027-01-31" | 30
}

test "one warning counts the trips outside the period" (legs: List<(TypedName, TripDate)>) {
  var trips = "trip,date,driver,from,to,ordinary_space,cold_space\n", rows = List<ListedLeg>()
  for at, (name, date) in legs {
    trips += "{name.cell},{date.cell},Akinyi,Ahero,Ahero,4,1\n"
    line = at + 2
    rows.push(ListedLeg {
      line,
      last_line: line,
      trip: name.meaning,
      day: date.day,
      from: :ahero,
      to: :ahero,
    })
  }

  check_trip_warnings(trips, rows, days: 30)
}

// The period is days 0 to 2.
type LegDay = Int where -1 <= it <= 3

data DrawnLeg {
  trip: TypedName,
  day: LegDay,
  from: TypedFacility,
  to: TypedFacility,
  space: Few,
  is_below_blank_row: Bool,
  has_long_remark: Bool,
}

fn check_drawn_legs(drawn: [DrawnLeg]) {
  var trips = "trip,date,driver,from,to,ordinary_space,cold_space,remarks\n"
  var rows = List<ListedLeg>()
  for leg in drawn {
    // Legs that don't join up are a mistake, and are refused.
    trip = leg.trip.meaning
    from = rows.last_where(row => row.trip == trip and row.day == leg.day)?.to else leg.from
    if leg.is_below_blank_row { trips += ",,,,,,,\n" }
    line = trips.count("\n") + 1
    remark = if leg.has_long_remark { quoted("two\nlines") } else { "" }
    trips += "{leg.trip.cell},{replay.date(leg.day)},Akinyi,{from.name},{leg.to.name},{leg.space},1,{remark}\n"
    rows.push(ListedLeg {
      line,
      last_line: trips.count("\n"),
      trip,
      day: leg.day,
      from,
      to: leg.to,
    })
  }

  check_trip_warnings(trips, rows, days: 3)
}

test "just the doubtful rows of trips.csv get a warning, and all are driven" (
  drawn: List<DrawnLeg>,
) {
  check_drawn_legs(drawn)
}

// Chance alone seldom puts a row just below the leg that it follows on from.
test "a round gets those warnings wherever its dates count up" (
  start: DrawnLeg,
  steps: List<(TypedFacility, Bool)>,
  others: List<DrawnLeg>,
) {
  var round: List<DrawnLeg> = [start]
  for (to, is_next_day) in steps {
    last = round[round.size - 1]
    day = LegDay.of(last.day + if is_next_day { 1 } else { 0 }) else break
    round.push(DrawnLeg { ..last, day, from: last.to, to })
  }

  check_drawn_legs(round + others)
  check_drawn_legs(others + round)
}

test "prices are read by item, and leave the county as it is" {
  loaded = load(with_prices(sheets(), ["VACCINE,4000,0,2"]), counted, 30)
  expect loaded.prices
    == Map.of_pairs([(ItemId(1), Price { per_carton: 4000, lead_days: 0, priority: 2 })])
  expect loaded.county == county_of(sheets())
}

test "a price names a known item, once, and has its numbers in range" {
  expect problems(with_prices(sheets(), ["Gloves,0,4,1", "gloves,1200,9,1", "Tape,5,1,1"])) == [
    `prices.csv line 2: price "0" isn't a whole number from 1 to 1000000000`,
    `prices.csv line 3: item "gloves" is listed twice`,
    `prices.csv line 4: item "Tape" isn't in items.csv`,
  ]
  expect problems(with_prices(sheets(), ["Gloves,1,-1,1", "Vaccine,1,0,0"])) == [
    `prices.csv line 2: lead_days "-1" isn't a whole number from 0 to 1000000000`,
    `prices.csv line 3: priority "0" isn't a whole number from 1 to 1000000000`,
  ]
}

test "prices are read last" {
  entered = sheets(trips: ["T,2027-01-05,Akinyi,Ahero,Bond,4,1"])
  expect problems(with_prices(entered, ["Tape,5,1,1"]))
    == [`trips.csv line 2: to "Bond" isn't in facilities.csv`]
}

// Every name that refers to an earlier one is as `typed` gives it.
fn with_references(typed: fn(Str) -> Text) -> Sheets {
  (store, clinic, item) = (typed("Main store"), typed("Ahero East"), typed("Test kit"))
  Sheets {
    facilities: "facility,kind\nMain store,{typed("hospital")}\nAhero East,{typed("clinic")}\n",
    items: "item,units_per_carton,storage\nTest kit,10,{typed("chilled")}\n",
    usage: "{typed("facility")},item,units,days\n{clinic},{item},1,1\n",
    stock: "facility,item,batch,units,expires\n{clinic},{item},B1,5,never\n",
    deliveries: "facility,item,date,units,expires\n{clinic},{item},2027-01-05,9,\n",
    trips: """
      trip,date,driver,from,to,{typed("ordinary space")},cold_space
      Lab run,2027-01-05,John Otieno,{store},{clinic},4,1
      {typed("Lab run")},2027-01-05,{typed("John Otieno")},{clinic},{store},4,1
      """,
    prices: "item,price,lead_days,priority\n{item},1,1,1\n",
  }
}

test "a name means the same in every sheet, however it's typed" (quirks: List<Quirk>) {
  expect load(with_references(name => retyped(name, quirks)), counted, 30)
    == load(with_references(name => "{name}"), counted, 30)
}

test "no way of typing a name gets it listed twice" (quirks: List<Quirk>) {
  var entered = every_shelf()
  match each(0..3) {
    0 => entered.facilities += "New one,clinic\n{retyped("New one", quirks)},clinic\n"
    1 => entered.items += "New one,1,chilled\n{retyped("New one", quirks)},1,chilled\n"
    else =>
      entered.stock += "Ahero,Gloves,B 1,1,never\nAhero,Gloves,{retyped("B 1", quirks)},1,never"
  }

  expect problems(entered).map(problem => problem.contains("is listed twice")) == [true]
}

fn runs_on(file: Str, first: Int, last: Int) -> Text {
  "{file} line {first}: this row runs on to line {last}, inside quotation marks"
}

// What's typed in a row's two columns of remarks, and the lines that have nothing else, below it.
data Remarks { before: Text, after: Text, blank_lines: Few, blank_rows: List<Few> }

type Few = Int where 0 <= it <= 3

// Returns the sheet with those remarks, and a warning for each row that then takes several lines.
fn remarked(file: Str, text: Str, drawn: [Remarks], ending: Str) -> (Text, List<Text>) {
  lines = text.lines().filter(line => not line.is_empty())
  var rows: List<Text> = []
  for at, line in lines[1..] {
    remarks = drawn.get(at) else Remarks { before: "", after: "", blank_lines: 0, blank_rows: [] }
    rows.push("{quoted(remarks.before)},{line},{quoted(remarks.after)}")
    rows.grow_by(remarks.blank_lines, "")
    rows.append(remarks.blank_rows.map(breaks => "{quoted(ending.repeat(breaks))},,"))
  }

  var typed = "\"Checked{ending}by\",{lines[0]},remarks{ending}", expected = List<Text>()
  for row in rows {
    first = typed.count("\n") + 1
    typed += "{row}{ending}"
    if typed.count("\n") > first { expected.push(runs_on(file, first, typed.count("\n"))) }
  }

  (typed, expected)
}

fn quoted(cell: Str) -> Text { "\"{cell.replace(`"`, `""`)}\"" }

fn rows_in_every_sheet() -> Sheets {
  entered = sheets(
    usage: ["Ahero,Gloves,1,1", "Bondo,Gloves,1,1", "Bondo,Vaccine,1,1"],
    stock: ["Ahero,Gloves,A,1,never", "Ahero,Gloves,B,1,never", "Bondo,Gloves,A,1,never"],
    deliveries: ["Ahero,Gloves,2027-01-05,9,", "Bondo,Gloves,2027-01-05,9,"],
    trips: ["T,2027-01-05,Akinyi,Hospital,Ahero,4,1", "T,2027-01-05,Akinyi,Ahero,Bondo,4,1"],
  )
  with_prices(entered, ["Gloves,1,1,1", "Vaccine,1,1,1"])
}

test "in every sheet, just the rows that take several lines get a warning" (drawn: List<Remarks>) {
  (plain, ending) = (rows_in_every_sheet(), each("\n", "\r\n"))
  facilities = remarked("facilities.csv", plain.facilities, drawn, ending)
  items = remarked("items.csv", plain.items, drawn, ending)
  usage = remarked("usage.csv", plain.usage, drawn, ending)
  stock = remarked("stock.csv", plain.stock, drawn, ending)
  deliveries = remarked("deliveries.csv", plain.deliveries, drawn, ending)
  trips = remarked("trips.csv", plain.trips, drawn, ending)
  prices = remarked("prices.csv", plain.prices else panic("it has prices"), drawn, ending)
  entered = Sheets {
    facilities: facilities.0,
    items: items.0,
    usage: usage.0,
    stock: stock.0,
    deliveries: deliveries.0,
    trips: trips.0,
    prices: prices.0,
  }

  expect load(entered, counted, 30) == Loaded {
    ..load(plain, counted, 30),
    warnings: facilities.1 + items.1 + usage.1 + stock.1 + deliveries.1 + trips.1 + prices.1,
  }
}

test "wherever two ditto marks are, no batch goes missing without a word" {
  (first, last) = (each(1..=5), each(1..=5))
  (first_column, last_column) = (each(0..=5), each(0..=5))
  var rows = List.filled_by(5, at => "Ahero,Gloves,B{at},1,never,")
  rows[0] = "facility,item,batch,units,expires,"
  var cells = rows.map(row => row.split(',').map(cell => "{cell}"))
  cells[first - 1][first_column] = `"`
  cells[last - 1][last_column] = `"`

  stock = cells.map(row => "{row.join(",")}\n").join("")
  loaded = load(Sheets { ..every_shelf(), stock }, counted, 30) catch _ { return }
  expect loaded.county.batches.size < 4
  expect loaded.warnings == [runs_on("stock.csv", min(first, last), max(first, last))]
}

test "on one line, the warning that it runs on comes first" {
  var entered = every_shelf()
  entered.stock += "Ahero,Gloves,G1,5,never\nBondo,Gloves,G1,\"5\n\",2027-03\n"
  entered.deliveries += "Ahero,Gloves,2026-12-31,\"9\n\",\n"
  expect warnings(entered) == [
    runs_on("stock.csv", 4, 5),
    "stock.csv line 4: this batch has another expiry date on line 3",
    runs_on("deliveries.csv", 3, 4),
    "the delivery of Gloves to Ahero was due on 2026-12-31, and isn't counted",
  ]
}
