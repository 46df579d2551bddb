// What --budget reads, and the order that it adds to the plan.
import server/scenarios { CommandResult, run_command }
import /src/fixtures { sheets, with_prices }
import /src/load { Sheets }
import ./counties { relay_county }
import ./machine { refusal, twenty_day_command, warned, with_sheets }

fn priced_county(usage: [Str], stock: [Str], trips: [Str], prices: [Str]) -> Sheets {
  facilities = ["Hospital,hospital", "Ahero,clinic", "Kombewa,clinic"]
  items = ["Gloves,10,ordinary", "Oxytocin,5,chilled", "Gauze,10,ordinary"]
  with_prices(sheets(usage, stock, trips: trips, facilities: facilities, items: items), prices)
}

// Nobody has gloves to spare, and there's a choice of trips for those that are bought.
fn county_short_of_gloves(prices: [Str] = ["Gloves,1500,4,1"]) -> Sheets {
  priced_county(
    ["Hospital,Gloves,1,2", "Ahero,Gloves,1,1", "Kombewa,Gloves,1,1"],
    ["Ahero,Gloves,GL-1,12,2027-04-18"],
    [
      "Lab run,2027-01-12,Otieno,Hospital,Kombewa,5,0",
      "Lab run,2027-01-15,Otieno,Hospital,Ahero,5,0",
      "Lab run,2027-01-15,Otieno,Ahero,Kombewa,1,4",
      "Outreach,2027-01-19,Akinyi,Hospital,Ahero,5,0",
      "Outreach,2027-01-20,Akinyi,Hospital,Ahero,5,0",
    ],
    prices,
  )
}

// Ahero is short of test kits and gloves, and its one trip has one place.
fn county_with_one_place(gloves_priority: Int, stock: [Str] = []) -> Sheets {
  entered = sheets(
    usage: ["Ahero,Test kits,1,1", "Ahero,Gloves,1,1"],
    stock: stock,
    trips: ["Lab run,2027-01-11,Otieno,Hospital,Ahero,1,0"],
    items: ["Gloves,100,ordinary", "Test kits,100,ordinary"],
  )
  with_prices(entered, ["Test kits,6000,1,1", "Gloves,1000,1,{gloves_priority}"])
}

// The three sections that this budget adds to the plan.
fn printed_order(budget: Int) -> Text {
  ran = run_command("{twenty_day_command} --budget {budget}")
  expect ran.exit_code == 0 and ran.stderr.is_empty()
  below = ran.stdout.cut_text("\n\nOrder: ").1 else panic("there's an order")
  "Order: {below.cut_text("\nStill expiring unused").0}"
}

test "a budget is whole shillings up to a billion, and isn't for a forecast" with scenarios {
  with_sheets(county_short_of_gloves(), () => {
    expect run_command("{twenty_day_command} --budget 1000000000").exit_code == 0
    for wrong in ["-1", "1000000001", "2.5", "1,000", "lots", "5000 --forecast"] {
      ran = run_command("{twenty_day_command} --budget {wrong}")
      expect ran.exit_code == 2 and ran.stdout.is_empty() and ran.stderr.contains("--budget")
    }
  })
}

test "a budget needs prices.csv" with scenarios {
  with_sheets(relay_county(), () => {
    expect run_command("{twenty_day_command} --budget 0")
      == refusal(2, "county/prices.csv: no such file or folder")
  })
}

test "prices.csv isn't read without a budget" with scenarios {
  with_sheets(Sheets { ..county_short_of_gloves(), prices: "item,price\nTape,free\n" }, () => {
    expect run_command("{twenty_day_command} --driver Akinyi")
      == CommandResult { stdout: "There's nothing to carry.\nPlan: 2027-01-08 to 2027-01-27\n" }
  })
}

test "a mistake in prices.csv is listed without any warning" with scenarios {
  var entered = county_short_of_gloves(["Gloves,1500,4,1", "gloves,1200,9,1"])
  entered.trips += each("", "Outreach,2026-01-09,Otieno,Ahero,Kombewa,4,0")
  with_sheets(entered, () => {
    expect run_command("{twenty_day_command} --budget 5000")
      == refusal(1, `prices.csv line 3: item "gloves" is listed twice`)
  })
}

test "a budget adds an order to the plan, in the space that the transfers leave" with scenarios {
  entered = priced_county(
    [
      "Hospital,Gloves,1,1", "Ahero,Gloves,1,1", "Kombewa,Gloves,4,1", "Kombewa,Oxytocin,1,2",
      "Ahero,Gauze,1,1",
    ],
    ["Ahero,Gloves,GL-1,40,2027-01-27", "Hospital,Gloves,GL-2,15,never"],
    [
      "Lab run,2027-01-11,Otieno,Ahero,Hospital,4,0",
      "Vaccine run,2027-01-13,Akinyi,Hospital,Kombewa,3,1",
    ],
    ["Gloves,1500,4,1", "Oxytocin,4000,2,1"],
  )
  stdout = """
    Sharing plan for 2027-01-08 to 2027-01-27: 2 cartons to move

    Units short and wasted, before and after the transfers
    ======================================================
    Item      Short before  Short after  Wasted before  Wasted after
    Gloves              85           65             20             0
    Oxytocin            10           10              0             0
    Gauze               20           20              0             0

    Set aside today, and keep sealed
    ================================
    Facility  Cartons  Item    Batch  For      Leaves with
    Ahero           2  Gloves  GL-1   Kombewa  Lab run on 2027-01-11

    Transfer note for Akinyi
    ========================
    Trip: Vaccine run
    Date: Wednesday 2027-01-13
    Plan: 2027-01-08 to 2027-01-27, budget 20000

    Stop 1: Hospital
    Action  Cartons  Units  Item      Batch    Expires     Space     Details
    Load          2     20  Gloves    GL-1     2027-01-27  ordinary  for Kombewa, left by Lab run on 2027-01-11
    Load          1     10  Gloves    (order)  unknown     ordinary  for Kombewa, due at the hospital on 2027-01-12
    Load          1      5  Oxytocin  (order)  unknown     COLD      for Kombewa, due at the hospital on 2027-01-10
    Signed for the facility: ____________________  Driver: ____________________

    Stop 2: Kombewa
    Action  Cartons  Units  Item      Batch    Expires     Space     Details
    Unload        2     20  Gloves    GL-1     2027-01-27  ordinary  from Ahero
    Unload        1     10  Gloves    (order)  unknown     ordinary  from Hospital
    Unload        1      5  Oxytocin  (order)  unknown     COLD      from Hospital
    Signed for the facility: ____________________  Driver: ____________________

    Transfer note for Otieno
    ========================
    Trip: Lab run
    Date: Monday 2027-01-11
    Plan: 2027-01-08 to 2027-01-27, budget 20000

    Stop 1: Ahero
    Action  Cartons  Units  Item    Batch  Expires     Space     Details
    Load          2     20  Gloves  GL-1   2027-01-27  ordinary  for Kombewa, through the hospital
    Signed for the facility: ____________________  Driver: ____________________

    Stop 2: Hospital
    Action  Cartons  Units  Item    Batch  Expires     Space     Details
    Unload        2     20  Gloves  GL-1   2027-01-27  ordinary  hold for Kombewa, until Vaccine run on 2027-01-13
    Signed for the facility: ____________________  Driver: ____________________

    Shortages that still require a purchase
    =======================================
    Item      Facility  Units  Cartons  Short on
    Gloves    Hospital      5        1  2027-01-23 to 2027-01-27
    Gloves    Kombewa      60        6  2027-01-08 to 2027-01-13, 2027-01-19 to 2027-01-27
    Oxytocin  Kombewa      10        2  2027-01-08 to 2027-01-26
    Gauze     Ahero        20        2  2027-01-08 to 2027-01-27

    Order: 7000 of a budget of 20000
    ================================
    Item      Cartons  Units  Price  Cost  Due
    Gloves          2     20   1500  3000  2027-01-12
    Oxytocin        1      5   4000  4000  2027-01-10

    Where the order goes
    ====================
    Item      Facility  Cartons  Leaves with
    Gloves    Hospital        1  (stays)
    Gloves    Kombewa         1  Vaccine run on 2027-01-13
    Oxytocin  Kombewa         1  Vaccine run on 2027-01-13

    Still short after the order
    ===========================
    Item      Facility  Units  Cartons  Why             Short on
    Gloves    Kombewa      50        5  no way in time  2027-01-08 to 2027-01-13, 2027-01-21 to 2027-01-27
    Oxytocin  Kombewa       5        1  no way in time  2027-01-08 to 2027-01-12, 2027-01-24 to 2027-01-26
    Gauze     Ahero        20        2  no price        2027-01-08 to 2027-01-27

    Still expiring unused
    =====================
    None.

    """
  with_sheets(entered, () => {
    expect run_command("{twenty_day_command} --budget 20000") == CommandResult { stdout }
  })
}

test "a trip that carries only bought cartons gets a note, which names the budget" with scenarios {
  stdout = """
    Transfer note for Akinyi
    ========================
    Trip: Outreach
    Date: Tuesday 2027-01-19
    Plan: 2027-01-08 to 2027-01-27, budget 50000

    Stop 1: Hospital
    Action  Cartons  Units  Item    Batch    Expires  Space     Details
    Load          1     10  Gloves  (order)  unknown  ordinary  for Ahero, due at the hospital on 2027-01-12
    Signed for the facility: ____________________  Driver: ____________________

    Stop 2: Ahero
    Action  Cartons  Units  Item    Batch    Expires  Space     Details
    Unload        1     10  Gloves  (order)  unknown  ordinary  from Hospital
    Signed for the facility: ____________________  Driver: ____________________

    """
  with_sheets(county_short_of_gloves(), () => {
    expect run_command("{twenty_day_command} --budget 50000 --driver Akinyi")
      == CommandResult { stdout }
    expect run_command("{twenty_day_command} --budget 0 --driver Akinyi") == CommandResult {
      stdout: "There's nothing to carry.\nPlan: 2027-01-08 to 2027-01-27, budget 0\n",
    }
  })
}

test "two calls at a clinic have a row each in the note, and one in the order" with scenarios {
  entered = sheets(
    usage: ["Ahero,Gloves,1,1"],
    trips: [
      "Shuttle,2027-01-11,Otieno,County Hospital,Ahero,1,0",
      "Shuttle,2027-01-11,Otieno,Ahero,County Hospital,1,0",
      "Shuttle,2027-01-11,Otieno,County Hospital,Ahero,1,0",
    ],
    facilities: ["County Hospital,hospital", "Ahero,clinic", "Kombewa,clinic"],
    items: ["Gloves,10,ordinary"],
  )
  stdout = """
    Sharing plan for 2027-01-08 to 2027-01-27: 0 cartons to move

    Units short and wasted, before and after the transfers
    ======================================================
    Item    Short before  Short after  Wasted before  Wasted after
    Gloves            20           20              0             0

    Set aside today, and keep sealed
    ================================
    None.

    Transfer note for Otieno
    ========================
    Trip: Shuttle
    Date: Monday 2027-01-11
    Plan: 2027-01-08 to 2027-01-27, budget 9000

    Stop 1: County Hospital
    Action  Cartons  Units  Item    Batch    Expires  Space     Details
    Load          1     10  Gloves  (order)  unknown  ordinary  for Ahero, due at the hospital on 2027-01-10
    Signed for the facility: ____________________  Driver: ____________________

    Stop 2: Ahero
    Action  Cartons  Units  Item    Batch    Expires  Space     Details
    Unload        1     10  Gloves  (order)  unknown  ordinary  from County Hospital
    Signed for the facility: ____________________  Driver: ____________________

    Stop 3: County Hospital
    Action  Cartons  Units  Item    Batch    Expires  Space     Details
    Load          1     10  Gloves  (order)  unknown  ordinary  for Ahero, due at the hospital on 2027-01-10
    Signed for the facility: ____________________  Driver: ____________________

    Stop 4: Ahero
    Action  Cartons  Units  Item    Batch    Expires  Space     Details
    Unload        1     10  Gloves  (order)  unknown  ordinary  from County Hospital
    Signed for the facility: ____________________  Driver: ____________________

    Shortages that still require a purchase
    =======================================
    Item    Facility  Units  Cartons  Short on
    Gloves  Ahero        20        2  2027-01-08 to 2027-01-27

    Order: 3000 of a budget of 9000
    ===============================
    Item    Cartons  Units  Price  Cost  Due
    Gloves        2     20   1500  3000  2027-01-10

    Where the order goes
    ====================
    Item    Facility  Cartons  Leaves with
    Gloves  Ahero           2  Shuttle on 2027-01-11

    Still short after the order
    ===========================
    Item    Facility  Units  Cartons  Why             Short on
    Gloves  Ahero         4        1  no way in time  2027-01-08 to 2027-01-11

    Still expiring unused
    =====================
    None.

    """
  with_sheets(with_prices(entered, ["Gloves,1500,2,1"]), () => {
    expect run_command("{twenty_day_command} --budget 9000")
      == warned(stdout, "trips.csv line 4: this repeats line 2, and both are driven")
  })
}

test "each bought carton leaves with the latest trip that's in time" with scenarios {
  sections = """
    Order: 4500 of a budget of 50000
    ================================
    Item    Cartons  Units  Price  Cost  Due
    Gloves        3     30   1500  4500  2027-01-12

    Where the order goes
    ====================
    Item    Facility  Cartons  Leaves with
    Gloves  Hospital        1  (stays)
    Gloves  Ahero           1  Outreach on 2027-01-19
    Gloves  Kombewa         1  Lab run on 2027-01-15

    Still short after the order
    ===========================
    Item    Facility  Units  Cartons  Why             Short on
    Gloves  Hospital      2        1  no way in time  2027-01-08 to 2027-01-10
    Gloves  Kombewa      10        1  no way in time  2027-01-08 to 2027-01-15, 2027-01-26 to 2027-01-27

    """
  with_sheets(county_short_of_gloves(), () => { expect printed_order(50000) == sections })
}

test "a tight budget goes by priority, and then to what it can still afford" with scenarios {
  entered = priced_county(
    ["Hospital,Gauze,1,1", "Ahero,Gloves,1,1", "Kombewa,Gloves,1,1", "Kombewa,Oxytocin,1,1"],
    ["Kombewa,Oxytocin,OX-1,10,2027-04-18"],
    [
      "Vaccine run,2027-01-10,Akinyi,Hospital,Kombewa,6,3",
      "Vaccine run,2027-01-10,Akinyi,Kombewa,Ahero,6,3",
    ],
    ["Gloves,1500,1,2", "Oxytocin,4000,1,1", "Gauze,300,0,3"],
  )
  sections = """
    Order: 5800 of a budget of 5800
    ===============================
    Item      Cartons  Units  Price  Cost  Due
    Gloves          1     10   1500  1500  2027-01-09
    Oxytocin        1      5   4000  4000  2027-01-09
    Gauze           1     10    300   300  2027-01-08

    Where the order goes
    ====================
    Item      Facility  Cartons  Leaves with
    Gloves    Ahero           1  Vaccine run on 2027-01-10
    Oxytocin  Kombewa         1  Vaccine run on 2027-01-10
    Gauze     Hospital        1  (stays)

    Still short after the order
    ===========================
    Item      Facility  Units  Cartons  Why     Short on
    Gloves    Ahero        10        1  budget  2027-01-08 to 2027-01-10, 2027-01-21 to 2027-01-27
    Gloves    Kombewa      20        2  budget  2027-01-08 to 2027-01-27
    Oxytocin  Kombewa       5        1  budget  2027-01-23 to 2027-01-27
    Gauze     Hospital     10        1  budget  2027-01-18 to 2027-01-27

    """
  with_sheets(entered, () => { expect printed_order(5800) == sections })
}

test "a budget of 0 buys nothing, and shows what money could reach" with scenarios {
  sections = """
    Order: 0 of a budget of 0
    =========================
    None.

    Where the order goes
    ====================
    None.

    Still short after the order
    ===========================
    Item    Facility  Units  Cartons  Why     Short on
    Gloves  Hospital     10        1  budget  2027-01-08 to 2027-01-26
    Gloves  Ahero         8        1  budget  2027-01-20 to 2027-01-27
    Gloves  Kombewa      20        2  budget  2027-01-08 to 2027-01-27

    """
  with_sheets(county_short_of_gloves(), () => { expect printed_order(0) == sections })
}

const order_of_gloves = """
  Order: 1000 of a budget of 5999
  ===============================
  Item    Cartons  Units  Price  Cost  Due
  Gloves        1    100   1000  1000  2027-01-09

  Where the order goes
  ====================
  Item    Facility  Cartons  Leaves with
  Gloves  Ahero           1  Lab run on 2027-01-11

  """

test "a carton that cost too much says budget, though a cheaper one took its place" with scenarios {
  sections = """
    {order_of_gloves}
    Still short after the order
    ===========================
    Item       Facility  Units  Cartons  Why             Short on
    Gloves     Ahero         4        1  no way in time  2027-01-08 to 2027-01-11
    Test kits  Ahero        20        1  budget          2027-01-08 to 2027-01-27

    """
  with_sheets(county_with_one_place(gloves_priority: 2), () => {
    expect printed_order(6000).contains("Test kits  Ahero           1  Lab run on 2027-01-11")
    expect printed_order(5999) == sections
  })
}

test "a carton whose place went before its turn has no way, whatever it cost" with scenarios {
  sections = """
    {order_of_gloves}
    Still short after the order
    ===========================
    Item       Facility  Units  Cartons  Why             Short on
    Gloves     Ahero         4        1  no way in time  2027-01-08 to 2027-01-11
    Test kits  Ahero        10        1  no way in time  2027-01-18 to 2027-01-27

    """
  entered = county_with_one_place(gloves_priority: 1, stock: ["Ahero,Test kits,TK-1,10,never"])
  with_sheets(entered, () => { expect printed_order(5999) == sections })
}
