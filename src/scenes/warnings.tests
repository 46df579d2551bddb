// Likely slips in the sheets, which get a warning and leave the report as it is.
import server/scenarios { CommandResult, run_command }
import /src/fixtures { sheets }
import /src/load { Sheets }
import ./counties {
  example, example_command, example_vaccine_note, onward_note, relay_county, uneven_county,
}
import ./machine { refusal, twenty_day_command, warned, with_sheets }

fn county_with_every_slip() -> Sheets {
  var entered = uneven_county()
  entered.stock += "Bondo,Gloves,G1,0,2028-01-20\n"
  entered.deliveries += "Bondo,Gloves,2027-01-21,10,\nBondo,Gloves,2026-01-21,10,\n"
  entered.trips += "Outreach,2026-01-06,Akinyi,Hospital,Chiga,0,9\n"
  entered
}

test "every kind of run gives the warnings, by sheet and then by line" with scenarios {
  kind = each("", " --driver Akinyi", " --driver Wafula", " --forecast")
  with_sheets(county_with_every_slip(), () => {
    ran = run_command("county --counted 2027-01-01{kind}")
    expect ran.exit_code == 0
    expect ran.stderr.lines() == [
      "clinic-share: warning: stock.csv line 6: this batch has another expiry date on line 2",
      "clinic-share: warning: deliveries.csv line 3: this repeats line 2, and both are counted",
      "clinic-share: warning: the delivery of Gloves to Bondo was due on 2026-01-21, and isn't counted",
      "clinic-share: warning: trips.csv: trips outside the period aren't used: 1, the first on line 7",
    ]
  })
}

test "a mistake in the last sheet is listed without any warning" with scenarios {
  var entered = county_with_every_slip()
  entered.trips += "Outreach,2026-01-06,Akinyi,Chiga,Aero,0,9\n"
  with_sheets(entered, () => {
    expect run_command("county --counted 2027-01-01")
      == refusal(1, `trips.csv line 8: to "Aero" isn't in facilities.csv`)
  })
}

test "a row that ditto marks swallow is a warning, and is read as a remark" with scenarios {
  var stock = ""
  for at, line in example().stock.lines() {
    remark = match at + 1 {
      1 => "remarks"
      3 => "checked"
      4 | 5 => `"`
      else => ""
    }

    stock += "{line},{remark}\n"
  }

  stdout = """
    Forecast for 2027-01-08 to 2027-04-07, if nothing is moved

    Shortages
    =========
    Item          Facility  Units  Cartons  Short on
    Gloves        Ahero       400        1  2027-02-27 to 2027-04-07
    Gloves        Kombewa    1560        4  2027-01-08 to 2027-02-28
    Gloves        Muhoroni   1600        4  2027-01-18 to 2027-04-07
    Malaria test  Ahero       820        9  2027-01-16 to 2027-04-07
    Oxytocin      Kombewa     125        3  2027-01-14 to 2027-04-07

    Expiring unused
    ===============
    Item          Facility         Batch    Units  Expires
    Malaria test  Muhoroni         MT-0712    616  2027-03-15
    Oxytocin      County Hospital  OX-114     285  2027-03-31

    """
  with_sheets(Sheets { ..example(), stock }, () => {
    expect run_command("{example_command} --forecast")
      == warned(stdout, "stock.csv line 4: this row runs on to line 5, inside quotation marks")
  })
}

test "a header that swallows a row is a warning" with scenarios {
  var entered = sheets(
    usage: ["Ahero,Gloves,1,1"],
    facilities: ["County Hospital,hospital", "Ahero,clinic", "Kombewa,clinic"],
    items: ["Gloves,10,ordinary"],
  )
  entered.stock = """
    facility,item,batch,units,expires,"
    Ahero,Gloves,GL-1,40,never,"
    Ahero,Gloves,GL-2,5,never,

    """
  stdout = """
    Forecast for 2027-01-08 to 2027-01-27, if nothing is moved

    Shortages
    =========
    Item    Facility  Units  Cartons  Short on
    Gloves  Ahero        15        2  2027-01-13 to 2027-01-27

    Expiring unused
    ===============
    None.

    """
  with_sheets(entered, () => {
    expect run_command("{twenty_day_command} --forecast")
      == warned(stdout, "stock.csv line 1: this row runs on to line 2, inside quotation marks")
  })
}

test "a batch with two expiry dates is a warning, and both are believed" with scenarios {
  var entered = relay_county()
  entered.stock += "Kombewa,Gloves,gl-1,6,2028-01-27\n"
  stdout = """
    Forecast for 2027-01-08 to 2027-01-27, if nothing is moved

    Shortages
    =========
    Item    Facility  Units  Cartons  Short on
    Gloves  Kombewa      34        4  2027-01-11 to 2027-01-27

    Expiring unused
    ===============
    Item    Facility  Batch  Units  Expires
    Gloves  Ahero     GL-1      20  2027-01-27

    """
  with_sheets(entered, () => {
    expect run_command("{twenty_day_command} --forecast")
      == warned(stdout, "stock.csv line 3: this batch has another expiry date on line 2")
  })
}

test "an overdue delivery is a warning" with scenarios {
  with_sheets(uneven_county(), () => {
    ran = run_command("county --counted 2027-01-22")
    expect ran.exit_code == 0
    expect ran.stderr
      == "clinic-share: warning: the delivery of Gloves to Bondo was due on 2027-01-21, and isn't counted\n"
        + "clinic-share: warning: trips.csv: trips outside the period aren't used: 3, the first on line 2\n"
  })
}

test "the forecast leaves out an overdue delivery, and lists one that expires" with scenarios {
  entered = sheets(
    usage: ["Ahero,Gloves,1,1"],
    stock: ["Ahero,Gloves,GL-0,7,2026-12-31"],
    deliveries: ["Ahero,Gloves,2027-01-07,50,", "Ahero,Gloves,2027-01-18,30,2027-01-22"],
    facilities: ["County Hospital,hospital", "Ahero,clinic", "Kombewa,clinic"],
    items: ["Gloves,10,ordinary"],
  )
  stdout = """
    Forecast for 2027-01-08 to 2027-01-27, if nothing is moved

    Shortages
    =========
    Item    Facility  Units  Cartons  Short on
    Gloves  Ahero        15        2  2027-01-08 to 2027-01-17, 2027-01-23 to 2027-01-27

    Expiring unused
    ===============
    Item    Facility  Batch       Units  Expires
    Gloves  Ahero     GL-0            7  2026-12-31 (already expired)
    Gloves  Ahero     (delivery)     25  2027-01-22

    """
  with_sheets(entered, () => {
    expect run_command("{twenty_day_command} --forecast")
      == warned(stdout, "the delivery of Gloves to Ahero was due on 2027-01-07, and isn't counted")
  })
}

test "a repeated delivery is a warning, and both are counted" with scenarios {
  deliveries = ["Kombewa,Gloves,2027-01-18,10,2027-03", "kombewa,gloves,2027-01-18,10,2027-03-31"]
  stdout = """
    Forecast for 2027-01-08 to 2027-01-27, if nothing is moved

    Shortages
    =========
    Item    Facility  Units  Cartons  Short on
    Gloves  Kombewa      20        2  2027-01-08 to 2027-01-17

    Expiring unused
    ===============
    Item    Facility  Batch  Units  Expires
    Gloves  Ahero     GL-1      20  2027-01-27

    """
  with_sheets(relay_county(deliveries), () => {
    expect run_command("{twenty_day_command} --forecast")
      == warned(stdout, "deliveries.csv line 3: this repeats line 2, and both are counted")
  })
}

test "trips that are pasted twice are a warning, and both laps are driven" with scenarios {
  var entered = example()
  entered.trips += example().trips.cut('\n').1 else panic("there are rows below the header")
  second_lap = """

    Stop 4: Kombewa
    Nothing to load or unload.

    Stop 5: County Hospital
    Nothing to load or unload.

    """
  warnings = List.filled_by(
    7,
    at => "trips.csv line {at + 9}: this repeats line {at + 2}, and both are driven",
  )
  with_sheets(entered, () => {
    expect run_command("{example_command} --driver Akinyi") == CommandResult {
      stdout: example_vaccine_note + second_lap,
      stderr: warnings.map(warning => "clinic-share: warning: {warning}\n").join(""),
    }
  })
}

test "dates that count up are a warning, and make three trips" with scenarios {
  var entered = example()
  entered.trips = entered.trips
    .replace("11,Otieno,Ahero", "12,Otieno,Ahero")
    .replace("11,Otieno,Muhoroni", "13,Otieno,Muhoroni")
  stdout = """
    Transfer note for Akinyi
    ========================
    Trip: Vaccine run
    Date: Wednesday 2027-01-13
    Plan: 2027-01-08 to 2027-04-07

    Stop 1: County Hospital
    Action  Cartons  Units  Item      Batch    Expires     Space     Details
    Load          2   1000  Gloves    GL-2611  2029-10-31  ordinary  for Kombewa
    Load          2    100  Oxytocin  OX-114   2027-03-31  COLD      for Kombewa
    Signed for the facility: ____________________  Driver: ____________________

    Stop 2: Kombewa
    Action  Cartons  Units  Item      Batch    Expires     Space     Details
    Unload        2   1000  Gloves    GL-2611  2029-10-31  ordinary  from County Hospital
    Unload        2    100  Oxytocin  OX-114   2027-03-31  COLD      from County Hospital
    Signed for the facility: ____________________  Driver: ____________________

    Stop 3: County Hospital
    Nothing to load or unload.

    """
  stderr = """
    clinic-share: warning: trips.csv line 3: this follows on from line 2, but its date makes it another trip
    clinic-share: warning: trips.csv line 4: this follows on from line 3, but its date makes it another trip

    """
  with_sheets(entered, () => {
    expect run_command("{example_command} --driver Akinyi") == CommandResult { stdout, stderr }
  })
}

test "trips outside the period are a warning, and carry nothing" with scenarios {
  var entered = relay_county()
  entered.trips += """
    Lab run,2027-01-28,Otieno,Hospital,Ahero,4,0
    Lab run,2027-01-28,Otieno,Ahero,Hospital,4,0
    Outreach,2026-01-09,Otieno,Ahero,Kombewa,4,0
    """
  stdout = """
    Sharing plan for 2027-01-08 to 2027-01-27: 2 cartons to move

    Units short and wasted, before and after the transfers
    ======================================================
    Item    Short before  Short after  Wasted before  Wasted after
    Gloves            40           20             20             0

    Set aside today, and keep sealed
    ================================
    Facility  Cartons  Item    Batch  For      Leaves with
    Ahero           2  Gloves  GL-1   Kombewa  Lab run on 2027-01-11

    {onward_note}
    Transfer note for Otieno
    ========================
    Trip: Lab run
    Date: Monday 2027-01-11
    Plan: 2027-01-08 to 2027-01-27

    Stop 1: Ahero
    Action  Cartons  Units  Item    Batch  Expires     Space     Details
    Load          2     20  Gloves  GL-1   2027-01-27  ordinary  for Kombewa, through the hospital
    Signed for the facility: ____________________  Driver: ____________________

    Stop 2: Hospital
    Action  Cartons  Units  Item    Batch  Expires     Space     Details
    Unload        2     20  Gloves  GL-1   2027-01-27  ordinary  hold for Kombewa, until Vaccine run on 2027-01-13
    Signed for the facility: ____________________  Driver: ____________________

    Shortages that still require a purchase
    =======================================
    Item    Facility  Units  Cartons  Short on
    Gloves  Kombewa      20        2  2027-01-08 to 2027-01-13, 2027-01-24 to 2027-01-27

    Still expiring unused
    =====================
    None.

    """
  with_sheets(entered, () => {
    expect run_command(twenty_day_command)
      == warned(stdout, "trips.csv: trips outside the period aren't used: 2, the first on line 4")
  })
}
