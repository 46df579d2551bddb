import ./fixtures { ahero, bondo, chiga, county_of, hospital, sheets }

// Describes each route as its trips and their stops. The trip called `full` has no room.
fn ways(from: FacilityId, to: FacilityId, full: Str = "") -> List<Text> {
  trips = [
    "In,2027-01-02,Akinyi,Ahero,Chiga,1,1",
    "In,2027-01-02,Akinyi,Chiga,Ahero,1,1",
    "In,2027-01-02,Akinyi,Ahero,Hospital,1,1",
    "SameDay,2027-01-02,Otieno,Hospital,Bondo,1,1",
    "Direct,2027-01-09,Otieno,Ahero,Bondo,1,1",
    "Later,2027-01-05,Otieno,Hospital,Bondo,1,1",
    "NextDay,2027-01-03,Otieno,Hospital,Bondo,1,1",
  ]
  entered = county_of(sheets(trips: trips))
  Timetable(entered).routes(from, to, ride => entered.trips[ride.trip].name != full).map(route => {
    describe(entered, route.first)
      + (route.onward.map(ride => ", {describe(entered, ride)}") else "")
  })
}

fn describe(county: County, ride: Ride) -> Text { "{ride.trip.name} {ride.board}-{ride.alight}" }

test "a carton changes vehicles at the hospital, on a later day" {
  expect ways(ahero, bondo) == ["Direct 0-1", "In 2-3, NextDay 0-1"]
}

test "a full vehicle is passed over" {
  expect ways(chiga, bondo, full: "NextDay") == ["In 1-3, Later 0-1"]
  expect ways(chiga, bondo, full: "In").is_empty()
}

test "the hospital's own cartons ride one vehicle, and never backward" {
  expect ways(hospital, bondo) == ["SameDay 0-1"]
  expect ways(ahero, hospital) == ["In 2-3"]
  expect ways(hospital, ahero).is_empty()
}
