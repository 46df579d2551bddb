// Names that look alike are the same name, in the sheets and with --driver.
import server/scenarios { CommandResult, run_command }
import ./counties { example, example_command, example_vaccine_note }
import ./machine { refusal, with_sheets }

test "a no-break space in a driver's name doesn't lose a note" with scenarios {
  var entered = example()
  entered.trips =
    entered.trips.replace("11,Otieno", "11,John Otieno").replace("18,Otieno", "18,John\u{a0}Otieno")
  with_sheets(entered, () => {
    plan = run_command(example_command).stdout
    (_, some(below)) = plan.cut_text("Transfer note for John Otieno\n") else panic("he has a note")
    stdout = "Transfer note for John Otieno\n{below.cut_text("\nShortages that still").0}"
    expect stdout.contains("Transfer note for John\u{a0}Otieno\n")
    expect stdout.contains("for Ahero, left by Lab run on 2027-01-11")
    expect run_command("{example_command} --driver 'John Otieno'") == CommandResult { stdout }
  })
}

test "odd spaces and invisible characters don't make another name" with scenarios {
  var entered = example()
  entered.stock = entered.stock
    .replace("County Hospital,Oxytocin", "county\u{a0}Hospital,Oxy\u{ad}tocin")
    .replace("Muhoroni,Malaria test", "Muhoroni,Malaria  test")
  entered.trips = entered.trips.replace(
    "Vaccine run,2027-01-13,Akinyi,Kombewa",
    "Vaccine \u{200b} run,2027-01-13,Akin\u{2060}yi,Kombewa",
  )
  with_sheets(entered, () => {
    expect run_command("{example_command} --driver '\u{200b} akinyi'")
      == CommandResult { stdout: example_vaccine_note }
  })
}

test "an invisible character doesn't get a batch counted twice" with scenarios {
  var entered = example()
  entered.stock += "Ahero,Gloves,GL-2403\u{200b},4200,2027-02-28\n"
  with_sheets(entered, () => {
    expect run_command("{example_command} --forecast") == refusal(
      1,
      "stock.csv line 12: batch \"GL-2403\u{200b}\" is listed twice for this facility and item",
    )
  })
}
