// The command's main job: the plan, the drivers' notes and the forecast. The folder scenes has a
// file for each of its other subjects.
import server/scenarios { CommandResult, run_command }
import ./fixtures { sheets }
import ./scenes/counties { chilled_relay_county, onward_note, relay_county, uneven_county }
import ./scenes/machine { refusal, twenty_day_command, with_sheets }

test "the forecast shows shortages and waste" with scenarios {
  stdout = """
    Forecast for 2027-01-01 to 2027-01-30, if nothing is moved

    Shortages
    =========
    Item     Facility  Units  Cartons  Short on
    Gloves   Bondo        50        5  2027-01-01 to 2027-01-20, 2027-01-26 to 2027-01-30
    Vaccine  Chiga        30        3  2027-01-01 to 2027-01-30

    Expiring unused
    ===============
    Item     Facility  Batch  Units  Expires
    Gloves   Ahero     G1        47  2027-01-20
    Vaccine  Ahero     V0        10  2026-12-31 (already expired)
    Vaccine  Ahero     V1        30  2027-01-30

    """
  with_sheets(uneven_county(), () => {
    expect run_command("county --counted 2027-01-01 --days 30 --forecast")
      == CommandResult { stdout }
  })
}

const otienos_note = """
  Transfer note for Otieno
  ========================
  Trip: Lab run
  Date: Monday 2027-01-04
  Plan: 2027-01-01 to 2027-01-30

  Stop 1: Hospital
  Nothing to load or unload.

  Stop 2: Ahero
  Action  Cartons  Units  Item     Batch  Expires     Space     Details
  Load          3     30  Gloves   G1     2027-01-20  ordinary  for Bondo
  Load          2     20  Vaccine  V1     2027-01-30  COLD      for Chiga, through the hospital
  Signed for the facility: ____________________  Driver: ____________________

  Stop 3: Bondo
  Action  Cartons  Units  Item    Batch  Expires     Space     Details
  Unload        3     30  Gloves  G1     2027-01-20  ordinary  from Ahero
  Signed for the facility: ____________________  Driver: ____________________

  Stop 4: Hospital
  Action  Cartons  Units  Item     Batch  Expires     Space  Details
  Unload        2     20  Vaccine  V1     2027-01-30  COLD   hold in the fridge for Chiga, until Outreach on 2027-01-06
  Signed for the facility: ____________________  Driver: ____________________

  """

const akinyis_note = """
  Transfer note for Akinyi
  ========================
  Trip: Outreach
  Date: Wednesday 2027-01-06
  Plan: 2027-01-01 to 2027-01-30

  Stop 1: Hospital
  Action  Cartons  Units  Item     Batch  Expires     Space  Details
  Load          2     20  Vaccine  V1     2027-01-30  COLD   for Chiga, left by Lab run on 2027-01-04
  Signed for the facility: ____________________  Driver: ____________________

  Stop 2: Chiga
  Action  Cartons  Units  Item     Batch  Expires     Space  Details
  Unload        2     20  Vaccine  V1     2027-01-30  COLD   from Ahero
  Signed for the facility: ____________________  Driver: ____________________

  """

test "each driver gets their own notes" with scenarios {
  with_sheets(uneven_county(), () => {
    command = "county --counted 2027-01-01 --days 30 --driver"
    expect run_command("{command} otieno") == CommandResult { stdout: otienos_note }
    expect run_command("{command} Akinyi") == CommandResult { stdout: akinyis_note }
    expect run_command("{command} Wafula")
      == CommandResult { stdout: "There's nothing to carry.\nPlan: 2027-01-01 to 2027-01-30\n" }
    expect run_command("{command} Otino") == refusal(2, `"Otino" drives no trip in this period`)
  })
}

test "the whole plan has every driver's notes, and what's left to buy" with scenarios {
  opening = """
    Sharing plan for 2027-01-01 to 2027-01-30: 5 cartons to move

    Units short and wasted, before and after the transfers
    ======================================================
    Item     Short before  Short after  Wasted before  Wasted after
    Gloves             50           20             47            17
    Vaccine            30           10             40            20

    Set aside today, and keep sealed
    ================================
    Facility  Cartons  Item     Batch  For    Leaves with
    Ahero           3  Gloves   G1     Bondo  Lab run on 2027-01-04
    Ahero           2  Vaccine  V1     Chiga  Lab run on 2027-01-04

    """
  closing = """
    Shortages that still require a purchase
    =======================================
    Item     Facility  Units  Cartons  Short on
    Gloves   Bondo        20        2  2027-01-01 to 2027-01-04, 2027-01-20, 2027-01-26 to 2027-01-30
    Vaccine  Chiga        10        1  2027-01-01 to 2027-01-06, 2027-01-27 to 2027-01-30

    Still expiring unused
    =====================
    Item     Facility  Batch  Units  Expires
    Gloves   Ahero     G1        17  2027-01-20
    Vaccine  Ahero     V0        10  2026-12-31 (already expired)
    Vaccine  Ahero     V1        10  2027-01-30

    """
  with_sheets(uneven_county(), () => {
    expect run_command("county --counted 2027-01-01 --days 30")
      == CommandResult { stdout: "{opening}\n{akinyis_note}\n{otienos_note}\n{closing}" }
  })
}

test "the period is 90 days from the count, unless it's given" with scenarios {
  with_sheets(sheets(), () => {
    expect run_command("county --counted 2027-01-08").stdout.contains("2027-01-08 to 2027-04-07")
  })
}

test "a note is the same whatever day it's printed on" with scenarios {
  days = each(-400, 0, 5, 400)
  with_sheets(uneven_county(), () => {
    scenarios.move_clock(24h * days)
    expect run_command("county --counted 2027-01-01 --days 30 --driver Akinyi")
      == CommandResult { stdout: akinyis_note }
  })
}

test "a driver's note has the cartons that wait at the hospital, and names its plan"
    with scenarios {
  with_sheets(relay_county(), () => {
    expect run_command("{twenty_day_command} --driver Akinyi")
      == CommandResult { stdout: onward_note }
  })
}

// Some spreadsheets save CSV with a byte-order mark, semicolons and CR LF.
fn resaved(text: Str) -> Text { "\u{feff}{text.replace(",", ";").replace("\n", "\r\n")}" }

test "chilled cartons wait in the fridge, in sheets that are saved with semicolons" with scenarios {
  typed = chilled_relay_county()
  entered = Sheets {
    facilities: resaved(typed.facilities),
    items: resaved(typed.items),
    usage: resaved(typed.usage),
    stock: resaved(typed.stock),
    deliveries: resaved(typed.deliveries),
    trips: resaved(typed.trips),
  }

  stdout = """
    Transfer note for Otieno
    ========================
    Trip: Lab run
    Date: Monday 2027-01-11
    Plan: 2027-01-08 to 2027-01-27

    Stop 1: Ahero
    Action  Cartons  Units  Item      Batch  Expires     Space  Details
    Load          2     10  Oxytocin  OX-1   2027-01-27  COLD   for Kombewa, through the hospital
    Signed for the facility: ____________________  Driver: ____________________

    Stop 2: County Hospital
    Action  Cartons  Units  Item      Batch  Expires     Space  Details
    Unload        2     10  Oxytocin  OX-1   2027-01-27  COLD   hold in the fridge for Kombewa, until Vaccine run on 2027-01-13
    Signed for the facility: ____________________  Driver: ____________________

    """
  with_sheets(entered, () => {
    expect run_command("{twenty_day_command} --driver Otieno") == CommandResult { stdout }
  })
}

test "fresh stock leaves before the last delivery, and what would expire after it" with scenarios {
  entered = sheets(
    usage: ["Ahero,Gloves,1,1", "Kombewa,Gloves,1,1", "Muhoroni,Gloves,50,1"],
    stock: [
      "Ahero,Gloves,GL-1,61,2027-01-18", "Ahero,Gloves,GL-2,10,never",
      "Kombewa,Gloves,GL-3,5,never",
    ],
    deliveries: ["Ahero,Gloves,2027-01-12,100,"],
    trips: [
      "Lab run,2027-01-09,Otieno,Ahero,Kombewa,9,0",
      "Outreach,2027-01-17,Akinyi,Ahero,Muhoroni,9,0",
    ],
    facilities: ["County Hospital,hospital", "Ahero,clinic", "Kombewa,clinic", "Muhoroni,clinic"],
    items: ["Gloves,10,ordinary"],
  )
  stdout = """
    Sharing plan for 2027-01-08 to 2027-01-27: 6 cartons to move

    Units short and wasted, before and after the transfers
    ======================================================
    Item    Short before  Short after  Wasted before  Wasted after
    Gloves          1015          955             50             0

    Set aside today, and keep sealed
    ================================
    Facility  Cartons  Item    Batch  For       Leaves with
    Ahero           1  Gloves  GL-2   Kombewa   Lab run on 2027-01-09
    Ahero           5  Gloves  GL-1   Muhoroni  Outreach on 2027-01-17

    Transfer note for Akinyi
    ========================
    Trip: Outreach
    Date: Sunday 2027-01-17
    Plan: 2027-01-08 to 2027-01-27

    Stop 1: Ahero
    Action  Cartons  Units  Item    Batch  Expires     Space     Details
    Load          5     50  Gloves  GL-1   2027-01-18  ordinary  for Muhoroni
    Signed for the facility: ____________________  Driver: ____________________

    Stop 2: Muhoroni
    Action  Cartons  Units  Item    Batch  Expires     Space     Details
    Unload        5     50  Gloves  GL-1   2027-01-18  ordinary  from Ahero
    Signed for the facility: ____________________  Driver: ____________________

    Transfer note for Otieno
    ========================
    Trip: Lab run
    Date: Saturday 2027-01-09
    Plan: 2027-01-08 to 2027-01-27

    Stop 1: Ahero
    Action  Cartons  Units  Item    Batch  Expires  Space     Details
    Load          1     10  Gloves  GL-2   never    ordinary  for Kombewa
    Signed for the facility: ____________________  Driver: ____________________

    Stop 2: Kombewa
    Action  Cartons  Units  Item    Batch  Expires  Space     Details
    Unload        1     10  Gloves  GL-2   never    ordinary  from Ahero
    Signed for the facility: ____________________  Driver: ____________________

    Shortages that still require a purchase
    =======================================
    Item    Facility  Units  Cartons  Short on
    Gloves  Kombewa       5        1  2027-01-23 to 2027-01-27
    Gloves  Muhoroni    950       95  2027-01-08 to 2027-01-17, 2027-01-19 to 2027-01-27

    Still expiring unused
    =====================
    None.

    """
  with_sheets(entered, () => {
    expect run_command(twenty_day_command) == CommandResult { stdout }
  })
}

test "the ends of the calendar and the largest counts can be planned" with scenarios {
  entered = sheets(
    usage: ["Ahero,Gloves,1,1000000000", "Bondo,Gloves,1000000000,1"],
    stock: ["Ahero,Gloves,G1,1000000000,9999-12-31", "Ahero,Gloves,G2,1000000000,0000-01-01"],
    deliveries: ["Bondo,Gloves,9999-12-31,1000000000,"],
    trips: ["T,0000-01-01,Akinyi,Ahero,Bondo,2,0", "T,9999-12-31,Akinyi,Ahero,Bondo,1000000000,0"],
  )
  with_sheets(entered, () => {
    expect run_command("county --counted 0000-01-01 --days 3652425").stdout
      .starts_with("Sharing plan for 0000-01-01 to 9999-12-31: 2 cartons to move")
    expect run_command("county --counted 9999-12-31 --days 1").stdout
      .starts_with("Sharing plan for 9999-12-31: 0 cartons to move")
  })
}
