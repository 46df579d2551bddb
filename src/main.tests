// The command's main job: the plan, the drivers' notes and the forecast. The folder scenes has a
// file for each of its other subjects.
import server/scenarios { CommandResult, run_command }
import ./fixtures { sheets }
import ./scenes/counties {
  example, example_command, example_vaccine_note, onward_note, relay_county, uneven_county,
}
import ./scenes/machine { refusal, twenty_day_command, with_sheets }

test "the forecast shows shortages and waste" with scenarios {
  stdout = """
    Forecast for 2027-01-01 to 2027-01-30, if nothing is moved

    Shortages
    =========
    Item     Facility  Units  Cartons  Short on
    Gloves   Bondo        50        5  2027-01-01 to 2027-01-20, 2027-01-26 to 2027-01-30
    Vaccine  Chiga        30        3  2027-01-01 to 2027-01-30

    Expiring unused
    ===============
    Item     Facility  Batch  Units  Expires
    Gloves   Ahero     G1        47  2027-01-20
    Vaccine  Ahero     V0        10  2026-12-31 (already expired)
    Vaccine  Ahero     V1        30  2027-01-30

    """
  with_sheets(uneven_county(), () => {
    expect run_command("county --counted 2027-01-01 --days 30 --forecast")
      == CommandResult { stdout }
  })
}

const otienos_note = """
  Transfer note for Otieno
  ========================
  Trip: Lab run
  Date: Monday 2027-01-04
  Plan: 2027-01-01 to 2027-01-30

  Stop 1: Hospital
  Nothing to load or unload.

  Stop 2: Ahero
  Action  Cartons  Units  Item     Batch  Expires     Space     Details
  Load          3     30  Gloves   G1     2027-01-20  ordinary  for Bondo
  Load          2     20  Vaccine  V1     2027-01-30  COLD      for Chiga, through the hospital
  Signed for the facility: ____________________  Driver: ____________________

  Stop 3: Bondo
  Action  Cartons  Units  Item    Batch  Expires     Space     Details
  Unload        3     30  Gloves  G1     2027-01-20  ordinary  from Ahero
  Signed for the facility: ____________________  Driver: ____________________

  Stop 4: Hospital
  Action  Cartons  Units  Item     Batch  Expires     Space  Details
  Unload        2     20  Vaccine  V1     2027-01-30  COLD   hold in the fridge for Chiga, until Outreach on 2027-01-06
  Signed for the facility: ____________________  Driver: ____________________

  """

const akinyis_note = """
  Transfer note for Akinyi
  ========================
  Trip: Outreach
  Date: Wednesday 2027-01-06
  Plan: 2027-01-01 to 2027-01-30

  Stop 1: Hospital
  Action  Cartons  Units  Item     Batch  Expires     Space  Details
  Load          2     20  Vaccine  V1     2027-01-30  COLD   for Chiga, left by Lab run on 2027-01-04
  Signed for the facility: ____________________  Driver: ____________________

  Stop 2: Chiga
  Action  Cartons  Units  Item     Batch  Expires     Space  Details
  Unload        2     20  Vaccine  V1     2027-01-30  COLD   from Ahero
  Signed for the facility: ____________________  Driver: ____________________

  """

test "each driver gets their own notes" with scenarios {
  with_sheets(uneven_county(), () => {
    command = "county --counted 2027-01-01 --days 30 --driver"
    expect run_command("{command} otieno") == CommandResult { stdout: otienos_note }
    expect run_command("{command} Akinyi") == CommandResult { stdout: akinyis_note }
    expect run_command("{command} Wafula")
      == CommandResult { stdout: "There's nothing to carry.\nPlan: 2027-01-01 to 2027-01-30\n" }
    expect run_command("{command} Otino") == refusal(2, `"Otino" drives no trip in this period`)
  })
}

test "the whole plan has every driver's notes, and what's left to buy" with scenarios {
  opening = """
    Sharing plan for 2027-01-01 to 2027-01-30: 5 cartons to move

    Units short and wasted, before and after the transfers
    ======================================================
    Item     Short before  Short after  Wasted before  Wasted after
    Gloves             50           20             47            17
    Vaccine            30           10             40            20

    Set aside today, and keep sealed
    ================================
    Facility  Cartons  Item     Batch  For    Leaves with
    Ahero           3  Gloves   G1     Bondo  Lab run on 2027-01-04
    Ahero           2  Vaccine  V1     Chiga  Lab run on 2027-01-04

    """
  closing = """
    Shortages that still require a purchase
    =======================================
    Item     Facility  Units  Cartons  Short on
    Gloves   Bondo        20        2  2027-01-01 to 2027-01-04, 2027-01-20, 2027-01-26 to 2027-01-30
    Vaccine  Chiga        10        1  2027-01-01 to 2027-01-06, 2027-01-27 to 2027-01-30

    Still expiring unused
    =====================
    Item     Facility  Batch  Units  Expires
    Gloves   Ahero     G1        17  2027-01-20
    Vaccine  Ahero     V0        10  2026-12-31 (already expired)
    Vaccine  Ahero     V1        10  2027-01-30

    """
  with_sheets(uneven_county(), () => {
    expect run_command("county --counted 2027-01-01 --days 30")
      == CommandResult { stdout: "{opening}\n{akinyis_note}\n{otienos_note}\n{closing}" }
  })
}

test "the period is 90 days from the count, unless it's given" with scenarios {
  with_sheets(sheets(), () => {
    expect run_command("county --counted 2027-01-08").stdout.contains("2027-01-08 to 2027-04-07")
  })
}

test "a note is the same whatever day it's printed on" with scenarios {
  days = each(-400, 0, 5, 400)
  with_sheets(uneven_county(), () => {
    scenarios.move_clock(24h * days)
    expect run_command("county --counted 2027-01-01 --days 30 --driver Akinyi")
      == CommandResult { stdout: akinyis_note }
  })
}

// A plan that began on the day of Akinyi's trip wouldn't know of the cartons that wait for her.
test "nothing is printed without the date of the stock count" with scenarios {
  kind = each("", " --driver Akinyi", " --forecast")
  with_sheets(uneven_county(), () => {
    expect run_command("county{kind}") == refusal(2, "--counted is needed (see --help)")
  })
}

test "the day of printing can't be given as --today" with scenarios {
  counted = each("", " --counted 2027-01-01")
  with_sheets(uneven_county(), () => {
    expect run_command("county{counted} --today 2027-01-06 --driver Akinyi")
      == refusal(2, "unknown option --today (see --help)")
  })
}

test "a driver's note has the cartons that wait at the hospital, and names its plan"
    with scenarios {
  with_sheets(relay_county(), () => {
    expect run_command("{twenty_day_command} --driver Akinyi")
      == CommandResult { stdout: onward_note }
  })
}

test "a mistake prints no report" with scenarios {
  with_sheets(sheets(usage: ["Aero,Gloves,1,1"]), () => {
    expect run_command("county --counted 2027-01-01")
      == refusal(1, `usage.csv line 2: facility "Aero" isn't in facilities.csv`)
    expect run_command("x --counted 2027-01-01")
      == refusal(2, "x/facilities.csv: no such file or folder")
    expect run_command("county --counted 2027-01-01 --days 9999999999")
      == refusal(2, "--days goes past the end of the calendar")
    expect run_command("county --counted 2027-01-01 --forecast --driver Otieno").exit_code == 2
    expect run_command("county --counted 2027-01-01 --days 0").exit_code == 2
  })
}

test "what a message quotes can't break its line or hide the rest" with scenarios {
  with_sheets(sheets(usage: ["Ahero,Gloves,\"1\n\u{1b}[8m\",1"]), () => {
    expect run_command("county --counted 2027-01-01") == refusal(
      1,
      "usage.csv line 2: units \"1\u{fffd}\u{fffd}[8m\" isn't a whole number from 0 to 1000000000",
    )
  })
}

test "the ends of the calendar and the largest counts can be planned" with scenarios {
  entered = sheets(
    usage: ["Ahero,Gloves,1,1000000000", "Bondo,Gloves,1000000000,1"],
    stock: ["Ahero,Gloves,G1,1000000000,9999-12-31", "Ahero,Gloves,G2,1000000000,0000-01-01"],
    deliveries: ["Bondo,Gloves,9999-12-31,1000000000,"],
    trips: ["T,0000-01-01,Akinyi,Ahero,Bondo,2,0", "T,9999-12-31,Akinyi,Ahero,Bondo,1000000000,0"],
  )
  with_sheets(entered, () => {
    expect run_command("county --counted 0000-01-01 --days 3652425").stdout
      .starts_with("Sharing plan for 0000-01-01 to 9999-12-31: 2 cartons to move")
    expect run_command("county --counted 9999-12-31 --days 1").stdout
      .starts_with("Sharing plan for 9999-12-31: 0 cartons to move")
  })
}

fn damaged(text: Str, position: u16, new_byte: u8?) -> Text {
  var bytes = copy text.bytes
  at = Int(position) % bytes.size
  if new_byte is some(byte) { bytes[at] = byte } else { bytes.truncate(at) }
  bytes.utf8_lossy()
}

test "a damaged sheet is planned for, or refused with a reason" (position: u16, new_byte: u8?) {
  whole = uneven_county()
  versions = [
    Sheets { ..whole, facilities: damaged(whole.facilities, position, new_byte) },
    Sheets { ..whole, items: damaged(whole.items, position, new_byte) },
    Sheets { ..whole, usage: damaged(whole.usage, position, new_byte) },
    Sheets { ..whole, stock: damaged(whole.stock, position, new_byte) },
    Sheets { ..whole, deliveries: damaged(whole.deliveries, position, new_byte) },
    Sheets { ..whole, trips: damaged(whole.trips, position, new_byte) },
  ]
  for entered in versions {
    loaded = fixtures.county_of(entered) catch e {
      expect e.problems[0].contains(".csv")
      continue
    }

    expect report.whole_plan(planner.make_plan(loaded)).contains("require a purchase")
  }
}

test "a no-break space in a driver's name doesn't lose a note" with scenarios {
  var entered = example()
  entered.trips =
    entered.trips.replace("11,Otieno", "11,John Otieno").replace("18,Otieno", "18,John\u{a0}Otieno")
  with_sheets(entered, () => {
    plan = run_command(example_command).stdout
    (_, some(below)) = plan.cut_text("Transfer note for John Otieno\n") else panic("he has a note")
    stdout = "Transfer note for John Otieno\n{below.cut_text("\nShortages that still").0}"
    expect stdout.contains("Transfer note for John\u{a0}Otieno\n")
    expect stdout.contains("for Ahero, left by Lab run on 2027-01-11")
    expect run_command("{example_command} --driver 'John Otieno'") == CommandResult { stdout }
  })
}

test "odd spaces and invisible characters don't make another name" with scenarios {
  var entered = example()
  entered.stock = entered.stock
    .replace("County Hospital,Oxytocin", "county\u{a0}Hospital,Oxy\u{ad}tocin")
    .replace("Muhoroni,Malaria test", "Muhoroni,Malaria  test")
  entered.trips = entered.trips.replace(
    "Vaccine run,2027-01-13,Akinyi,Kombewa",
    "Vaccine \u{200b} run,2027-01-13,Akin\u{2060}yi,Kombewa",
  )
  with_sheets(entered, () => {
    expect run_command("{example_command} --driver '\u{200b} akinyi'")
      == CommandResult { stdout: example_vaccine_note }
  })
}

test "an invisible character doesn't get a batch counted twice" with scenarios {
  var entered = example()
  entered.stock += "Ahero,Gloves,GL-2403\u{200b},4200,2027-02-28\n"
  with_sheets(entered, () => {
    expect run_command("{example_command} --forecast") == refusal(
      1,
      "stock.csv line 12: batch \"GL-2403\u{200b}\" is listed twice for this facility and item",
    )
  })
}
