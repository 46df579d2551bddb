// The stock that --keep frees, and the stock that it leaves alone.
import server/scenarios { CommandResult, run_command }
import /src/fixtures { sheets, with_prices }
import /src/load { Sheets }
import ./machine { twenty_day_command, with_sheets }

// Ahero would use all its gloves in the end, and Kombewa has none.
fn well_stocked_county(
  stock: [Str] = ["Ahero,Gloves,GL-1,500,2029-10-31"],
  deliveries: [Str] = [],
) -> Sheets {
  sheets(
    usage: ["Ahero,Gloves,10,1", "Kombewa,Gloves,20,1"],
    stock: stock,
    deliveries: deliveries,
    trips: [
      "Lab run,2027-01-11,Akinyi,County Hospital,Ahero,6,0",
      "Lab run,2027-01-11,Akinyi,Ahero,Kombewa,6,0",
    ],
    facilities: ["County Hospital,hospital", "Ahero,clinic", "Kombewa,clinic"],
    items: ["Gloves,100,ordinary"],
  )
}

// Akinyi's note, if she takes only these cartons of Ahero's gloves to Kombewa.
fn note_keeping(days: Int, cartons: Int) -> Text {
  """
    Transfer note for Akinyi
    ========================
    Trip: Lab run
    Date: Monday 2027-01-11
    Plan: 2027-01-08 to 2027-01-27, keep {days}

    Stop 1: County Hospital
    Nothing to load or unload.

    Stop 2: Ahero
    Action  Cartons  Units  Item    Batch  Expires     Space     Details
    Load          {cartons}    {cartons * 100}  Gloves  GL-1   2029-10-31  ordinary  for Kombewa
    Signed for the facility: ____________________  Driver: ____________________

    Stop 3: Kombewa
    Action  Cartons  Units  Item    Batch  Expires     Space     Details
    Unload        {cartons}    {cartons * 100}  Gloves  GL-1   2029-10-31  ordinary  from Ahero
    Signed for the facility: ____________________  Driver: ____________________

    """
}

test "--keep is whole days from --days to 3650, and isn't for a forecast" with scenarios {
  with_sheets(well_stocked_county(), () => {
    for right in ["1 --days 1", "20 --days 20", "90", "3650", "3650 --days 3650"] {
      expect run_command("county --counted 2027-01-08 --keep {right}").exit_code == 0
    }

    for wrong in [
      "19 --days 20",
      "89",
      "3651",
      "3651 --days 3651",
      "3650 --days 9999999999",
      "0",
      "-1",
      "90.5",
      "lots",
      "",
      "30 --days 20 --forecast",
    ] {
      ran = run_command("county --counted 2027-01-08 --keep {wrong}")
      expect ran.exit_code == 2 and ran.stdout.is_empty() and ran.stderr.contains("--keep")
    }
  })
}

test "--keep frees what a clinic would use only after that many days" with scenarios {
  stdout = """
    Sharing plan for 2027-01-08 to 2027-01-27: 2 cartons to move

    Units short and wasted, before and after the transfers
    ======================================================
    Item    Short before  Short after  Wasted before  Wasted after
    Gloves           400          200              0             0

    Set aside today, and keep sealed
    ================================
    Facility  Cartons  Item    Batch  For      Leaves with
    Ahero           2  Gloves  GL-1   Kombewa  Lab run on 2027-01-11

    {note_keeping(30, cartons: 2)}
    Shortages that still require a purchase
    =======================================
    Item    Facility  Units  Cartons  Short on
    Gloves  Kombewa     200        2  2027-01-08 to 2027-01-11, 2027-01-22 to 2027-01-27

    Still expiring unused
    =====================
    None.

    """
  with_sheets(well_stocked_county(), () => {
    expect run_command(twenty_day_command).stdout.contains(": 0 cartons to move")
    expect run_command("{twenty_day_command} --keep 30") == CommandResult { stdout }
    expect run_command("{twenty_day_command} --keep 31 --driver Akinyi")
      == CommandResult { stdout: note_keeping(31, cartons: 1) }
  })
}

test "--keep shares a fresh batch beside one that's about to expire" with scenarios {
  stock = ["Ahero,Gloves,GL-1,300,2029-10-31", "Ahero,Gloves,GL-2,400,2027-01-22"]
  stdout = """
    Sharing plan for 2027-01-08 to 2027-01-27: 3 cartons to move

    Units short and wasted, before and after the transfers
    ======================================================
    Item    Short before  Short after  Wasted before  Wasted after
    Gloves           400          100            250            50

    Set aside today, and keep sealed
    ================================
    Facility  Cartons  Item    Batch  For      Leaves with
    Ahero           1  Gloves  GL-1   Kombewa  Lab run on 2027-01-11
    Ahero           2  Gloves  GL-2   Kombewa  Lab run on 2027-01-11

    Transfer note for Akinyi
    ========================
    Trip: Lab run
    Date: Monday 2027-01-11
    Plan: 2027-01-08 to 2027-01-27, keep 30

    Stop 1: County Hospital
    Nothing to load or unload.

    Stop 2: Ahero
    Action  Cartons  Units  Item    Batch  Expires     Space     Details
    Load          1    100  Gloves  GL-1   2029-10-31  ordinary  for Kombewa
    Load          2    200  Gloves  GL-2   2027-01-22  ordinary  for Kombewa
    Signed for the facility: ____________________  Driver: ____________________

    Stop 3: Kombewa
    Action  Cartons  Units  Item    Batch  Expires     Space     Details
    Unload        1    100  Gloves  GL-1   2029-10-31  ordinary  from Ahero
    Unload        2    200  Gloves  GL-2   2027-01-22  ordinary  from Ahero
    Signed for the facility: ____________________  Driver: ____________________

    Shortages that still require a purchase
    =======================================
    Item    Facility  Units  Cartons  Short on
    Gloves  Kombewa     100        1  2027-01-08 to 2027-01-11, 2027-01-27

    Still expiring unused
    =====================
    Item    Facility  Batch  Units  Expires
    Gloves  Ahero     GL-2      50  2027-01-22

    """
  with_sheets(well_stocked_county(stock), () => {
    expect run_command("{twenty_day_command} --keep 30") == CommandResult { stdout }
  })
}

test "--keep doesn't hold back what a delivery makes spare" with scenarios {
  with_sheets(well_stocked_county(deliveries: ["Ahero,Gloves,2027-02-02,100,"]), () => {
    expect run_command("{twenty_day_command} --keep 60 --driver Akinyi")
      == CommandResult { stdout: note_keeping(60, cartons: 2) }
  })
}

test "--keep doesn't free what a clinic needs in the 40 days to its next delivery" with scenarios {
  with_sheets(well_stocked_county(deliveries: ["Ahero,Gloves,2027-02-17,100,"]), () => {
    expect run_command("{twenty_day_command} --keep 30 --driver Akinyi")
      == CommandResult { stdout: note_keeping(30, cartons: 1) }
  })
}

test "a later delivery outranks --keep on a trip that starts at the giver, too" with scenarios {
  entered = sheets(
    usage: ["Ahero,Gloves,10,1", "Kombewa,Gloves,20,1"],
    stock: ["Ahero,Gloves,GL-1,500,never"],
    deliveries: ["Ahero,Gloves,2027-02-17,100,"],
    trips: ["Lab run,2027-01-11,Akinyi,Ahero,Kombewa,6,0"],
    facilities: ["County Hospital,hospital", "Ahero,clinic", "Kombewa,clinic"],
    items: ["Gloves,100,ordinary"],
  )
  stdout = """
    Transfer note for Akinyi
    ========================
    Trip: Lab run
    Date: Monday 2027-01-11
    Plan: 2027-01-08 to 2027-01-27, keep 30

    Stop 1: Ahero
    Action  Cartons  Units  Item    Batch  Expires  Space     Details
    Load          1    100  Gloves  GL-1   never    ordinary  for Kombewa
    Signed for the facility: ____________________  Driver: ____________________

    Stop 2: Kombewa
    Action  Cartons  Units  Item    Batch  Expires  Space     Details
    Unload        1    100  Gloves  GL-1   never    ordinary  from Ahero
    Signed for the facility: ____________________  Driver: ____________________

    """
  with_sheets(entered, () => {
    expect run_command("{twenty_day_command} --keep 30 --driver Akinyi") == CommandResult { stdout }
  })
}

test "what --keep frees stays where it is if nobody is short" with scenarios {
  var entered = well_stocked_county()
  entered.stock += "Kombewa,Gloves,GL-1,400,2029-10-31\n"
  with_sheets(entered, () => {
    expect run_command("{twenty_day_command} --keep 20 --driver Akinyi") == CommandResult {
      stdout: "There's nothing to carry.\nPlan: 2027-01-08 to 2027-01-27, keep 20\n",
    }
  })
}

test "--keep frees the hospital's stock too, and the order is for what's left" with scenarios {
  entered = sheets(
    usage: ["County Hospital,Oxytocin,5,1", "Kombewa,Oxytocin,10,1"],
    stock: ["County Hospital,Oxytocin,OX-1,300,2029-10-31"],
    trips: ["Vaccine run,2027-01-11,Akinyi,County Hospital,Kombewa,6,3"],
    facilities: ["County Hospital,hospital", "Ahero,clinic", "Kombewa,clinic"],
    items: ["Oxytocin,50,chilled"],
  )
  stdout = """
    Sharing plan for 2027-01-08 to 2027-01-27: 2 cartons to move

    Units short and wasted, before and after the transfers
    ======================================================
    Item      Short before  Short after  Wasted before  Wasted after
    Oxytocin           200          100              0             0

    Set aside today, and keep sealed
    ================================
    Facility         Cartons  Item      Batch  For      Leaves with
    County Hospital        2  Oxytocin  OX-1   Kombewa  Vaccine run on 2027-01-11

    Transfer note for Akinyi
    ========================
    Trip: Vaccine run
    Date: Monday 2027-01-11
    Plan: 2027-01-08 to 2027-01-27, keep 40, budget 20000

    Stop 1: County Hospital
    Action  Cartons  Units  Item      Batch    Expires     Space  Details
    Load          2    100  Oxytocin  OX-1     2029-10-31  COLD   for Kombewa
    Load          1     50  Oxytocin  (order)  unknown     COLD   for Kombewa, due at the hospital on 2027-01-10
    Signed for the facility: ____________________  Driver: ____________________

    Stop 2: Kombewa
    Action  Cartons  Units  Item      Batch    Expires     Space  Details
    Unload        2    100  Oxytocin  OX-1     2029-10-31  COLD   from County Hospital
    Unload        1     50  Oxytocin  (order)  unknown     COLD   from County Hospital
    Signed for the facility: ____________________  Driver: ____________________

    Shortages that still require a purchase
    =======================================
    Item      Facility  Units  Cartons  Short on
    Oxytocin  Kombewa     100        2  2027-01-08 to 2027-01-11, 2027-01-22 to 2027-01-27

    Order: 3500 of a budget of 20000
    ================================
    Item      Cartons  Units  Price  Cost  Due
    Oxytocin        1     50   3500  3500  2027-01-10

    Where the order goes
    ====================
    Item      Facility  Cartons  Leaves with
    Oxytocin  Kombewa         1  Vaccine run on 2027-01-11

    Still short after the order
    ===========================
    Item      Facility  Units  Cartons  Why             Short on
    Oxytocin  Kombewa      50        1  no way in time  2027-01-08 to 2027-01-11, 2027-01-27

    Still expiring unused
    =====================
    None.

    """
  with_sheets(with_prices(entered, ["Oxytocin,3500,2,1"]), () => {
    expect run_command("{twenty_day_command} --keep 40 --budget 20000") == CommandResult { stdout }
  })
}
