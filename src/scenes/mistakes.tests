// Wrong options, missing files and mistakes in a sheet, which print no report.
import server/scenarios { run_command }
import /src/fixtures { sheets }
import /src/load { Sheets }
import /src/planner
import /src/report
import ./counties { chilled_relay_county, uneven_county }
import ./machine { refusal, twenty_day_command, with_sheets }

// A plan that began on the day of Akinyi's trip wouldn't know of the cartons that wait for her.
test "nothing is printed without the date of the stock count" with scenarios {
  kind = each("", " --driver Akinyi", " --forecast")
  with_sheets(uneven_county(), () => {
    expect run_command("county{kind}") == refusal(2, "--counted is needed (see --help)")
  })
}

test "the day of printing can't be given as --today" with scenarios {
  counted = each("", " --counted 2027-01-01")
  with_sheets(uneven_county(), () => {
    expect run_command("county{counted} --today 2027-01-06 --driver Akinyi")
      == refusal(2, "unknown option --today (see --help)")
  })
}

test "a mistake prints no report" with scenarios {
  with_sheets(sheets(usage: ["Aero,Gloves,1,1"]), () => {
    expect run_command("county --counted 2027-01-01")
      == refusal(1, `usage.csv line 2: facility "Aero" isn't in facilities.csv`)
    expect run_command("x --counted 2027-01-01")
      == refusal(2, "x/facilities.csv: no such file or folder")
    expect run_command("county --counted 2027-01-01 --days 9999999999")
      == refusal(2, "--days goes past the end of the calendar")
    expect run_command("county --counted 2027-01-01 --forecast --driver Otieno").exit_code == 2
    expect run_command("county --counted 2027-01-01 --days 0").exit_code == 2
  })
}

test "a driver who has no trip is refused" with scenarios {
  with_sheets(chilled_relay_county(), () => {
    expect run_command("{twenty_day_command} --driver Wafula")
      == refusal(2, `"Wafula" drives no trip in this period`)
  })
}

test "a blank row doesn't excuse legs that don't join up" with scenarios {
  entered = sheets(
    usage: ["Ahero,Oxytocin,0,1", "Kombewa,Oxytocin,1,1"],
    stock: ["Ahero,Oxytocin,OX-1,20,2027-01-27"],
    trips: [
      "Lab run,2027-01-11,Otieno,County Hospital,Ahero,4,0",
      ",,,,,,",
      "Lab run,2027-01-11,Otieno,Kombewa,County Hospital,4,0",
    ],
    facilities: ["County Hospital,hospital", "Ahero,clinic", "Kombewa,clinic"],
    items: ["Oxytocin,5,chilled"],
  )
  with_sheets(entered, () => {
    expect run_command(twenty_day_command) == refusal(
      1,
      `trips.csv line 4: from "Kombewa" isn't Ahero, where this trip's previous leg ended`,
    )
  })
}

test "what a message quotes can't break its line or hide the rest" with scenarios {
  with_sheets(sheets(usage: ["Ahero,Gloves,\"1\n\u{1b}[8m\",1"]), () => {
    expect run_command("county --counted 2027-01-01") == refusal(
      1,
      "usage.csv line 2: units \"1\u{fffd}\u{fffd}[8m\" isn't a whole number from 0 to 1000000000",
    )
  })
}

fn damaged(text: Str, position: u16, new_byte: u8?) -> Text {
  var bytes = copy text.bytes
  at = Int(position) % bytes.size
  if new_byte is some(byte) { bytes[at] = byte } else { bytes.truncate(at) }
  bytes.utf8_lossy()
}

test "a damaged sheet is planned for, or refused with a reason" (position: u16, new_byte: u8?) {
  whole = uneven_county()
  versions = [
    Sheets { ..whole, facilities: damaged(whole.facilities, position, new_byte) },
    Sheets { ..whole, items: damaged(whole.items, position, new_byte) },
    Sheets { ..whole, usage: damaged(whole.usage, position, new_byte) },
    Sheets { ..whole, stock: damaged(whole.stock, position, new_byte) },
    Sheets { ..whole, deliveries: damaged(whole.deliveries, position, new_byte) },
    Sheets { ..whole, trips: damaged(whole.trips, position, new_byte) },
  ]
  for entered in versions {
    loaded = fixtures.county_of(entered) catch e {
      expect e.problems[0].contains(".csv")
      continue
    }

    expect report.whole_plan(planner.make_plan(loaded)).contains("require a purchase")
  }
}
