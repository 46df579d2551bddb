import ./fixtures { county_of, sheets }

fn planned(
  usage: [Str],
  held: [Str],
  trips: [Str],
  deliveries: [Str] = [],
  keep: Day? = none,
) -> List<Text> {
  entered = county_of(sheets(usage, held, deliveries, trips), keep: keep)
  make_plan(entered).transfers.map(transfer => describe(entered, transfer))
}

fn describe(county: County, transfer: plan.Transfer) -> Text {
  onward = if transfer.route.onward is some(ride) { " and {ride.trip.name}" } else { "" }
  "{transfer.cartons} of {transfer.batch.number} to {transfer.to.facility.name}"
    + " on {transfer.route.first.trip.name}{onward}"
}

test "a clinic gets only the cartons that it can use before they expire" {
  expect planned(
    ["Ahero,Gloves,1,1", "Bondo,Gloves,2,1"],
    ["Ahero,Gloves,G1,500,2027-01-20"],
    ["T,2027-01-03,Akinyi,Ahero,Bondo,9,0"],
  ) == ["3 of G1 to Bondo on T"]
}

test "chilled cartons stay behind when the cold space is full" {
  usage = ["Ahero,Vaccine,0,1", "Bondo,Vaccine,9,1"]
  held = ["Ahero,Vaccine,V1,500,2027-06"]
  expect planned(usage, held, ["T,2027-01-03,Akinyi,Ahero,Bondo,9,0"]).is_empty()
  expect planned(usage, held, ["T,2027-01-03,Akinyi,Ahero,Bondo,9,2"]) == ["2 of V1 to Bondo on T"]
}

test "cartons pass through the hospital only until a direct trip can take over" {
  trips = [
    "In,2027-01-02,Akinyi,Ahero,Hospital,9,0",
    "Out,2027-01-05,Otieno,Hospital,Bondo,9,0",
    "Direct,2027-01-15,Otieno,Ahero,Bondo,9,0",
  ]
  expect planned(["Ahero,Gloves,0,1", "Bondo,Gloves,1,1"], ["Ahero,Gloves,G1,500,never"], trips)
    == ["1 of G1 to Bondo on In and Out", "2 of G1 to Bondo on Direct"]
}

const round = ["T,2027-01-02,Akinyi,Ahero,Bondo,4,0", "T,2027-01-02,Akinyi,Bondo,Chiga,4,0"]

test "clinics with nothing share scarce space, and one that still has stock waits" {
  usage = ["Ahero,Gloves,0,1", "Bondo,Gloves,5,1", "Chiga,Gloves,5,1"]
  spare = "Ahero,Gloves,G1,500,never"
  expect planned(usage, [spare], round) == ["2 of G1 to Bondo on T", "2 of G1 to Chiga on T"]
  expect planned(usage, [spare, "Bondo,Gloves,G2,60,never"], round) == ["4 of G1 to Chiga on T"]
}

test "stock that would be wasted goes before stock that will keep" {
  held = [
    "Ahero,Gloves,Fresh,500,never", "Ahero,Gloves,Old,25,2027-01-30",
    "Ahero,Gloves,Expired,50,2026-12",
  ]
  expect planned(["Ahero,Gloves,0,1", "Bondo,Gloves,1,1"], held, round)
    == ["2 of Old to Bondo on T", "1 of Fresh to Bondo on T"]
}

test "a clinic gives what's about to expire, and receives for the shortage that follows" {
  expect planned(
    ["Ahero,Gloves,0,1", "Bondo,Gloves,1,1", "Chiga,Gloves,5,1"],
    ["Ahero,Gloves,Fresh,500,never", "Bondo,Gloves,Old,50,2027-01-10"],
    round,
    deliveries: ["Chiga,Gloves,2027-01-11,500,"],
  ) == ["4 of Old to Chiga on T", "2 of Fresh to Bondo on T"]
}

test "cartons about to expire go to a clinic that isn't short, but fresh ones stay" {
  held = [
    "Ahero,Gloves,Old,30,2027-01-25", "Ahero,Gloves,Fresh,90,never", "Bondo,Gloves,Own,90,never",
  ]
  expect planned(["Ahero,Gloves,0,1", "Bondo,Gloves,1,1"], held, round)
    == ["2 of Old to Bondo on T"]
}

test "a shortage gets space before a carton that would only be saved from waste" {
  usage = ["Ahero,Gloves,0,1", "Bondo,Gloves,3,1", "Chiga,Gloves,1,1"]
  held = ["Ahero,Gloves,Old,90,2027-01-30", "Bondo,Gloves,Own,90,never"]
  expect planned(usage, held, round) == ["2 of Old to Chiga on T", "2 of Old to Bondo on T"]
}

test "two items that are short on one day take the last place in the order of usage.csv" {
  (first, second) = each(("Gloves", "Masks"), ("Masks", "Gloves"))
  entered = county_of(
    sheets(
      usage: ["Ahero,Gloves,0,1", "Ahero,Masks,0,1", "Bondo,{first},1,1", "Bondo,{second},1,1"],
      stock: ["Ahero,Gloves,B1,500,never", "Ahero,Masks,B1,500,never"],
      trips: ["T,2027-01-02,Akinyi,Ahero,Bondo,1,9"],
      items: ["Gloves,10,ordinary", "Masks,50,ordinary"],
    )
  )

  sent = make_plan(entered).transfers
  expect sent.size == 1 and sent[0].cartons == 1
  expect entered.items[entered.shelves[sent[0].to].item].name == first
}

test "a clinic doesn't give its own stock on the strength of a carton that's coming" {
  // Bondo has just enough until its delivery, and only Bondo can reach Chiga.
  expect planned(
    ["Ahero,Gloves,0,1", "Bondo,Gloves,1,1", "Chiga,Gloves,1,1"],
    ["Ahero,Gloves,Old,10,2027-01-20", "Bondo,Gloves,Own,30,never"],
    ["In,2027-01-02,Akinyi,Ahero,Bondo,9,0", "On,2027-01-05,Otieno,Bondo,Chiga,9,0"],
    deliveries: ["Bondo,Gloves,2027-01-31,500,"],
  ) == ["1 of Old to Bondo on In"]
}

test "a clinic gives fresh stock before its last delivery, and what would expire after it" {
  // Chiga can be reached on the 11th. Bondo runs short before that, or after it.
  bondo_has = each(5, 20)
  expect planned(
    ["Ahero,Gloves,1,1", "Bondo,Gloves,1,1", "Chiga,Gloves,50,1"],
    [
      "Ahero,Gloves,Old,61,2027-01-11",
      "Ahero,Gloves,Fresh,10,never",
      "Bondo,Gloves,Own,{bondo_has},never",
    ],
    ["Early,2027-01-02,Akinyi,Ahero,Bondo,9,0", "Late,2027-01-10,Otieno,Ahero,Chiga,9,0"],
    deliveries: ["Ahero,Gloves,2027-01-05,100,"],
  ).sorted() == ["1 of Fresh to Bondo on Early", "5 of Old to Chiga on Late"]
}

test "an early carton can't leave a clinic needing one that goes after its last delivery" {
  // Ahero will use 60 gloves by their expiry, and its delivery brings 30 of those.
  (units, cartons) = each((49, 1), (50, 2))
  bondo_has = each(3, 6)  // So either clinic may be the first that can be helped.
  expect planned(
    ["Ahero,Gloves,1,1", "Bondo,Gloves,1,3", "Chiga,Gloves,1,3"],
    ["Ahero,Gloves,G1,{units},2027-03-01", "Bondo,Gloves,Own,{bondo_has},2027-01"],
    ["Early,2027-01-02,Akinyi,Ahero,Bondo,1,0", "Late,2027-01-10,Otieno,Ahero,Chiga,1,0"],
    deliveries: ["Ahero,Gloves,2027-01-05,30,2027-03-01"],
  ).size == cartons
}

test "a carton that's coming doesn't count toward the days to keep" {
  // Bondo has one carton more than it keeps, and only Bondo can reach Chiga.
  expect planned(
    ["Ahero,Gloves,0,1", "Bondo,Gloves,1,1", "Chiga,Gloves,1,1"],
    ["Ahero,Gloves,Old,10,2027-01-20", "Bondo,Gloves,Own,50,never"],
    ["In,2027-01-02,Akinyi,Ahero,Bondo,9,0", "On,2027-01-05,Otieno,Bondo,Chiga,9,0"],
    keep: 40,
  ).sorted() == ["1 of Old to Bondo on In", "1 of Own to Chiga on On"]
}

test "stock that outlasts the days to keep goes after what would be wasted, and only as needed" {
  held = ["Ahero,Gloves,Fresh,500,never", "Ahero,Gloves,Old,50,2027-01-30"]
  expect planned(["Ahero,Gloves,1,1", "Bondo,Gloves,1,1"], held, round, keep: 30)
    == ["2 of Old to Bondo on T", "1 of Fresh to Bondo on T"]
}
