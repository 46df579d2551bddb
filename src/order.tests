import ./county { BatchId, TripId }
import ./fixtures { counted, sheets, with_prices }
import ./load { Loaded }
import ./routes { Route }

const hospital_gloves = ShelfId(0)
const bondo_gloves = ShelfId(2)
const bondo_vaccine = ShelfId(3)

const to_ahero = Ride { trip: TripId(0), board: 0, alight: 1 }
const to_bondo = Ride { trip: TripId(0), board: 0, alight: 2 }
const ahero_to_bondo = Ride { trip: TripId(0), board: 1, alight: 2 }

// The trip is on day 2.
fn sample() -> Loaded {
  entered = sheets(
    usage: ["Hospital,Gloves,25,1", "Ahero,Gloves,0,1", "Bondo,Gloves,90,1", "Bondo,Vaccine,90,1"],
    stock: ["Ahero,Gloves,G1,10,never"],
    trips: ["T,2027-01-03,Akinyi,Hospital,Ahero,5,1", "T,2027-01-03,Akinyi,Ahero,Bondo,4,2"],
  )
  load.load(with_prices(entered, ["Gloves,100,1,1", "Vaccine,700,1,1"]), counted, 30)
}

test "a day gets the cartons that it lacks, as far as the money goes" {
  loaded = sample()
  decided = Plan(loaded.county)
  var bought = Order(decided, loaded.prices, 450)

  bought.buy(hospital_gloves, 1, none)
  expect bought.lines[0] == [Line { to: hospital_gloves, ride: none, cartons: 3 }]

  bought.buy(hospital_gloves, 2, none)
  expect bought.lines[0] == [Line { to: hospital_gloves, ride: none, cartons: 4 }]
  expect bought.cost() == 400
  expect bought.projected(hospital_gloves, 3).units_short() == 25 + 10
}

test "bought cartons get their own kind of the space that transfers leave" {
  loaded = sample()
  var decided = Plan(loaded.county)
  decided.send_carton(BatchId(0), bondo_gloves, Route { first: ahero_to_bondo })
  var bought = Order(decided, loaded.prices, 9000)

  bought.buy(bondo_gloves, 3, to_bondo)
  bought.buy(bondo_vaccine, 3, to_bondo)
  expect bought.lines[2][0].cartons == 3 and bought.lines[3][0].cartons == 1
  expect bought.free.room(to_bondo, :ordinary) == 0 and bought.free.room(to_ahero, :ordinary) == 2
  expect bought.free.room(to_bondo, :chilled) == 0
    and bought.free.room(ahero_to_bondo, :chilled) == 1
}

test "a carton is in time if it's due, then rides from the hospital, and then is needed" {
  entered = sample().county
  price = Price { per_carton: 100, lead_days: 1, priority: 1 }
  line = Line { to: bondo_gloves, ride: to_bondo, cartons: 1 }
  expect line.is_in_time(entered, price, 3)
  expect not line.is_in_time(entered, price, 2)
  expect not line.is_in_time(entered, Price { ..price, lead_days: 2 }, 3)

  wrong_ways: List<Ride?> = [to_ahero, ahero_to_bondo, none]
  for ride in wrong_ways {
    expect not Line { ..line, ride }.is_in_time(entered, price, 3)
  }
}
