// The counties that tests of several subjects run the command on, and notes that they print.
import /src/fixtures { sheets }
import /src/load { Sheets }

// Ahero has gloves and vaccine about to expire, while Bondo and Chiga have none.
pub fn uneven_county() -> Sheets {
  sheets(
    usage: ["Ahero,Gloves,1,1", "Ahero,Vaccine,0,1", "Chiga,Vaccine,7,7", "Bondo,Gloves,2,1"],
    stock: [
      "Ahero,Gloves,G1,67,2027-01-20",
      "Ahero,Gloves,G2,10,never",
      "Ahero,Vaccine,V0,10,2026-12",
      "Ahero,Vaccine,V1,30,2027-01-30",
    ],
    deliveries: ["Bondo,Gloves,2027-01-21,10,"],
    trips: [
      "Lab run,2027-01-04,Otieno,Hospital,Ahero,9,9",
      "Lab run,2027-01-04,Otieno,Ahero,Bondo,9,9",
      "Lab run,2027-01-04,Otieno,Bondo,Hospital,9,9",
      "Outreach,2027-01-06,Akinyi,Hospital,Chiga,0,9",
      "Ambulance,2027-01-07,Wafula,Chiga,Hospital,1,0",
    ],
  )
}

// Two cartons go from Ahero to Kombewa, and wait at the hospital from January 11 to 13.
pub fn relay_county(deliveries: [Str] = []) -> Sheets {
  sheets(
    usage: ["Ahero,Gloves,1,1", "Kombewa,Gloves,2,1"],
    stock: ["Ahero,Gloves,GL-1,40,2027-01-27"],
    deliveries: deliveries,
    trips: [
      "Lab run,2027-01-11,Otieno,Ahero,Hospital,4,0",
      "Vaccine run,2027-01-13,Akinyi,Hospital,Kombewa,3,2",
    ],
    facilities: ["Hospital,hospital", "Ahero,clinic", "Kombewa,clinic"],
  )
}

// Oxytocin goes from Ahero to Kombewa, and waits in the hospital's fridge.
pub fn chilled_relay_county() -> Sheets {
  sheets(
    usage: ["Ahero,Oxytocin,0,1", "Kombewa,Oxytocin,1,1"],
    stock: ["Ahero,Oxytocin,OX-1,20,2027-01-27"],
    trips: [
      "Lab run,2027-01-11,Otieno,Ahero,County Hospital,4,4",
      "Vaccine run,2027-01-13,Akinyi,County Hospital,Kombewa,3,3",
    ],
    facilities: ["County Hospital,hospital", "Ahero,clinic", "Kombewa,clinic"],
    items: ["Oxytocin,5,chilled"],
  )
}

pub const onward_note = """
  Transfer note for Akinyi
  ========================
  Trip: Vaccine run
  Date: Wednesday 2027-01-13
  Plan: 2027-01-08 to 2027-01-27

  Stop 1: Hospital
  Action  Cartons  Units  Item    Batch  Expires     Space     Details
  Load          2     20  Gloves  GL-1   2027-01-27  ordinary  for Kombewa, left by Lab run on 2027-01-11
  Signed for the facility: ____________________  Driver: ____________________

  Stop 2: Kombewa
  Action  Cartons  Units  Item    Batch  Expires     Space     Details
  Unload        2     20  Gloves  GL-1   2027-01-27  ordinary  from Ahero
  Signed for the facility: ____________________  Driver: ____________________

  """

const example_files: [(Str, Str)] = embed "../../example/"

fn example_sheet(file: Str) -> Text {
  found = example_files.first_where(((name, _)) => name == file) else panic("the example has it")
  found.1
}

pub fn example() -> Sheets {
  Sheets {
    facilities: example_sheet("facilities.csv"),
    items: example_sheet("items.csv"),
    usage: example_sheet("usage.csv"),
    stock: example_sheet("stock.csv"),
    deliveries: example_sheet("deliveries.csv"),
    trips: example_sheet("trips.csv"),
  }
}

pub const example_command = "county --counted 2027-01-08"

pub const example_vaccine_note = """
  Transfer note for Akinyi
  ========================
  Trip: Vaccine run
  Date: Wednesday 2027-01-13
  Plan: 2027-01-08 to 2027-04-07

  Stop 1: County Hospital
  Action  Cartons  Units  Item      Batch    Expires     Space     Details
  Load          1    500  Gloves    GL-2611  2029-10-31  ordinary  for Kombewa
  Load          2   1000  Gloves    GL-2403  2027-02-28  ordinary  for Kombewa, left by Lab run on 2027-01-11
  Load          2    100  Oxytocin  OX-114   2027-03-31  COLD      for Kombewa
  Signed for the facility: ____________________  Driver: ____________________

  Stop 2: Kombewa
  Action  Cartons  Units  Item      Batch    Expires     Space     Details
  Unload        1    500  Gloves    GL-2611  2029-10-31  ordinary  from County Hospital
  Unload        2   1000  Gloves    GL-2403  2027-02-28  ordinary  from Ahero
  Unload        2    100  Oxytocin  OX-114   2027-03-31  COLD      from County Hospital
  Signed for the facility: ____________________  Driver: ____________________

  Stop 3: County Hospital
  Nothing to load or unload.

  """
