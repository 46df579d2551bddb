import ./county { TripId }
import ./fixtures { county_of, sheets }

const gloves = BatchId(0)
const vaccine = BatchId(1)
const bondo_gloves = ShelfId(2)
const bondo_vaccine = ShelfId(3)

fn sample() -> County {
  county_of(
    sheets(
      usage: ["Ahero,Gloves,0,1", "Ahero,Vaccine,0,1", "Bondo,Gloves,9,1", "Bondo,Vaccine,9,1"],
      stock: ["Ahero,Gloves,G1,25,never", "Ahero,Vaccine,V1,10,never"],
      trips: [
        "In,2027-01-02,Akinyi,Ahero,Chiga,2,1",
        "In,2027-01-02,Akinyi,Chiga,Hospital,3,1",
        "SameDay,2027-01-02,Otieno,Hospital,Bondo,3,1",
        "Out,2027-01-03,Otieno,Hospital,Chiga,3,2",
        "Out,2027-01-03,Otieno,Chiga,Bondo,3,2",
      ],
    )
  )
}

fn ride(trip: Int, board: Size, alight: Size) -> Ride { Ride { trip: TripId(trip), board, alight } }

test "cartons come out of their batch, and take their own kind of space on each leg" {
  entered = sample()
  route = Route { first: ride(0, 0, 2), onward: ride(2, 0, 2) }
  var decided = Plan(entered)
  for _ in 0..2 { decided.send_carton(gloves, bondo_gloves, route) }

  expect decided.transfers == [Transfer { batch: gloves, to: bondo_gloves, route, cartons: 2 }]
  expect decided.units_staying(gloves) == 5 and decided.transfers[0].units(entered) == 20
  expect decided.free.room(route.first, :ordinary) == 0
  expect decided.free.room(ride(0, 1, 2), :ordinary) == 1
  expect decided.free.room(route.first, :chilled) == 1
  expect not decided.free.has_room(route.first, :ordinary)
  expect decided.free.has_room(ride(0, 1, 2), :ordinary)
    and decided.free.has_room(route.first, :chilled)

  decided.send_carton(vaccine, bondo_vaccine, route)
  expect not decided.free.has_room(route.first, :chilled)
  expect decided.free.has_room(ride(2, 0, 2), :chilled)
}

test "a route that doesn't get there isn't a way" {
  route = each(
    Route { first: ride(0, 0, 2) },                         // ends at the hospital
    Route { first: ride(2, 0, 2) },                         // starts there
    Route { first: ride(0, 0, 1), onward: ride(2, 1, 2) },  // changes at a clinic
    Route { first: ride(0, 0, 2), onward: ride(1, 0, 1) },  // changes on the same day
  )
  expect not is_a_way(sample(), gloves, bondo_gloves, route)
}

test "gloves can't be sent as vaccine" {
  route = Route { first: ride(0, 0, 2), onward: ride(2, 0, 2) }
  expect not is_a_way(sample(), gloves, bondo_vaccine, route)
}
