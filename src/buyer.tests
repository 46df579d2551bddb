import ./county { County }
import ./fixtures { counted, sheets, with_prices }
import ./load
import ./planner
import ./replay

fn ordered(
  budget: Count,
  prices: [Str],
  usage: [Str],
  trips: [Str] = [],
  held: [Str] = [],
) -> List<Text> {
  loaded = load.load(with_prices(sheets(usage, held, trips: trips), prices), counted, 30)
  decided = planner.make_plan(loaded.county)
  make_order(decided, loaded.prices, budget).all_lines().map(line => describe(loaded.county, line))
}

fn describe(county: County, line: order.Line) -> Text {
  way = if line.ride is some(ride) { " on {ride.trip.name} {ride.board}-{ride.alight}" } else { "" }
  "{line.cartons} {line.to.item.name} for {line.to.facility.name}{way}"
}

test "priority comes before an earlier shortage, and what's left buys cheaper items" {
  usage = ["Hospital,Gloves,1,1", "Hospital,Vaccine,1,1"]
  prices = ["Gloves,100,0,2", "Vaccine,400,5,1"]
  expect ordered(800, prices, usage) == ["2 Vaccine for Hospital"]
  expect ordered(799, prices, usage) == ["3 Gloves for Hospital", "1 Vaccine for Hospital"]
  expect ordered(99, prices, usage).is_empty()
}

test "equal priorities take turns by day, and then by the order of usage.csv" {
  expect ordered(
    3,
    ["Gloves,1,0,1", "Vaccine,1,0,1"],
    ["Hospital,Vaccine,1,1", "Hospital,Gloves,1,1"],
  ) == ["2 Vaccine for Hospital", "1 Gloves for Hospital"]
}

test "the hospital can use a carton on the day that it's due" {
  usage = ["Hospital,Gloves,1,1"]
  expect ordered(9, ["Gloves,1,29,1"], usage) == ["1 Gloves for Hospital"]
  expect ordered(9, ["Gloves,1,{each(30, 1_000_000_000)},1"], usage).is_empty()
}

test "a carton takes the latest trip with room, but none on the day that it's due" {
  trips = [
    "Due,2027-01-03,Akinyi,Hospital,Ahero,9,0",
    "Early,2027-01-04,Akinyi,Hospital,Ahero,1,9",
    "Late,2027-01-05,Akinyi,Hospital,Ahero,1,9",
  ]
  (prices, usage, held) = (["Gloves,1,2,1"], ["Ahero,Gloves,1,1"], ["Ahero,Gloves,G1,5,never"])
  expect ordered(1, prices, usage, trips, held) == ["1 Gloves for Ahero on Late 0-1"]
  expect ordered(9, prices, usage, trips, held)
    == ["1 Gloves for Ahero on Late 0-1", "1 Gloves for Ahero on Early 0-1"]
}

test "ties go to the fewest legs, then the trip that starts highest, then the earliest stop" {
  trips = [
    "Long,2027-01-05,Akinyi,Hospital,Bondo,1,0",
    "Twice,2027-01-05,Otieno,Chiga,Hospital,1,0",
    "Once,2027-01-05,Wafula,Hospital,Ahero,1,0",
    "Long,2027-01-05,Akinyi,Bondo,Ahero,1,0",
    "Twice,2027-01-05,Otieno,Hospital,Ahero,1,0",
    "Twice,2027-01-05,Otieno,Ahero,Hospital,1,0",
    "Twice,2027-01-05,Otieno,Hospital,Ahero,1,0",
  ]
  expect ordered(9, ["Gloves,1,0,1"], ["Ahero,Gloves,90,1"], trips)
    == ["Twice 1-2", "Twice 3-4", "Once 0-1", "Long 0-2"].map(way => "1 Gloves for Ahero on {way}")
}

test "a billion cartons can be bought" {
  expect ordered(
    1_000_000_000,
    ["Gloves,1,0,1"],
    ["Hospital,Gloves,1000000000,1", "Ahero,Gloves,1000000000,1"],
    ["T,2027-01-02,Akinyi,Hospital,Ahero,1000000000,0"],
  ) == ["600000000 Gloves for Hospital", "400000000 Gloves for Ahero on T 0-1"]
}

test "a trip every day for ten years is quick to buy for" {
  trips = List.filled_by(3650, day => "T,{replay.date(day)},Akinyi,Hospital,Ahero,1,0\n")
  var entered = with_prices(sheets(["Ahero,Gloves,10,1"]), ["Gloves,1,0,1"])
  entered.trips += trips.join("")
  loaded = load.load(entered, counted, 3650)
  decided = planner.make_plan(loaded.county)
  expect make_order(decided, loaded.prices, 9999).all_lines().size == 3648
}
