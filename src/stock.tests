import ./county { BatchId, TripId }
import ./fixtures { county_of, sheets }
import ./routes { Ride, Route }

// Whether Ahero may send Bondo a carton of ten from the first batch, on January 10. Each uses one
// glove a day, and the period is the first 30 days of January.
fn may_send(stock: [Str], deliveries: [Str] = [], keep: Day? = none) -> Bool {
  usage = ["Ahero,Gloves,1,1", "Bondo,Gloves,1,1"]
  trips = ["T,2027-01-10,Akinyi,Ahero,Bondo,9,9"]
  entered = county_of(sheets(usage, stock, deliveries, trips), keep: keep)
  route = Route { first: Ride { trip: TripId(0), board: 0, alight: 1 } }
  var decided = Plan(entered)
  decided.send_carton(BatchId(0), ShelfId(1), route)
  after(decided).items
    .all(held => held.keeps_what_it_needs(entered) and held.uses_what_it_receives(entered))
}

test "a giver keeps enough for the 59 days to its next delivery, past the end of the period" {
  deliveries = ["Ahero,Gloves,2027-06-01,99,", "Ahero,Gloves,2027-03-01,99,"]
  expect may_send(["Ahero,Gloves,G1,69,never"], deliveries)
  expect not may_send(["Ahero,Gloves,G1,68,never"], deliveries)
}

test "a delivery that comes by the day the carton leaves isn't the next one" {
  deliveries = ["Ahero,Gloves,2027-01-10,1,", "Ahero,Gloves,2027-03-01,99,"]
  expect may_send(["Ahero,Gloves,G1,68,never"], deliveries)
  expect not may_send(["Ahero,Gloves,G1,67,never"], deliveries)
}

test "a giver isn't left short later in the period" {
  expect may_send(["Ahero,Gloves,G1,30,never"], ["Ahero,Gloves,2027-01-12,10,"])
  expect not may_send(["Ahero,Gloves,G1,30,never"], ["Ahero,Gloves,2027-01-12,9,"])
}

test "with no delivery to come, only what would expire is spare" {
  expect may_send(["Ahero,Gloves,G1,375,2027-12-31"])
  expect not may_send(["Ahero,Gloves,G1,374,2027-12-31"])
}

test "a carton is used from the day after it comes, up to its expiry date" {
  expect may_send(["Ahero,Gloves,G1,99,2027-01-20"])
  expect not may_send(["Ahero,Gloves,G1,99,2027-01-19"])
}

test "a carton mustn't make the receiver's own stock or delivery expire" {
  spare = "Ahero,Gloves,G1,99,2027-01-20"
  expect may_send([spare, "Bondo,Gloves,G2,15,2027-01-25"])
  expect not may_send([spare, "Bondo,Gloves,G2,16,2027-01-25"])
  expect not may_send([spare], ["Bondo,Gloves,2027-01-15,500,2027-12-31"])
}

test "with no delivery to come, what outlasts the days to keep is spare" {
  keep: Day = each(30, 31, 3650)
  expect may_send(["Ahero,Gloves,G1,{keep + 10},never"], keep: keep)
  expect not may_send(["Ahero,Gloves,G1,{keep + 9},never"], keep: keep)
}

test "stock counts toward the days to keep only until it expires" {
  old_stock = "Ahero,Gloves,G2,500,2027-01-15"
  expect may_send(["Ahero,Gloves,G1,35,never", old_stock], keep: 40)
  expect not may_send(["Ahero,Gloves,G1,34,never", old_stock], keep: 40)
}

test "a delivery that comes by the day the carton leaves counts toward the days to keep" {
  deliveries = ["Ahero,Gloves,2027-01-10,20,"]
  expect may_send(["Ahero,Gloves,G1,30,never"], deliveries, keep: 40)
  expect not may_send(["Ahero,Gloves,G1,29,never"], deliveries, keep: 40)
}

test "a giver keeps enough for the 59 days to its next delivery, whatever the days to keep" {
  keep: Day = each(30, 58, 59, 60, 3650)
  deliveries = ["Ahero,Gloves,2027-03-01,1,"]
  expect may_send(["Ahero,Gloves,G1,69,never"], deliveries, keep)
  expect not may_send(["Ahero,Gloves,G1,68,never"], deliveries, keep)
}
