// clinic-share FOLDER
//
// Reads the officer's sheets and prints the report. No other module uses the files.
import cli
import io
import printf
import time
import ./buyer
import ./county { County, ItemId, Price, are_linked }
import ./driver_notes { UnknownDriver }
import ./load { Sheets }
import ./order { Order }
import ./plan { Plan }
import ./planner
import ./projection { Count }
import ./report
import ./sheet { InvalidSheet }

// Moves spare medical supplies among a county's clinics, on trips that are already planned.
// To print a note again later, give the same sheets, --counted, --days, --keep and --budget.
data Options {
  folder: cli.File,    // the folder that holds the CSV sheets
  counted: time.Date,  // the date of the stock count, which is the plan's first day
  days: Days = 90,     // how many days to plan for
  keep: DaysToKeep?,   // with no delivery to come, N days of stock are enough: --days or more
  budget: Count?,      // order what's still short, for at most this many shillings, by prices.csv
  driver: Text?,       // print only this driver's transfer notes
  forecast: Bool,      // print only the shortages and waste to expect if nothing is moved
}
  where driver is none or not forecast, "give either --driver or --forecast",
    budget is none or not forecast, "give either --budget or --forecast",
    keep is none or not forecast, "give either --keep or --forecast",
    days <= (keep else days), "--keep can't be less than --days, which is 90 unless it's given"

type Days = Int where it >= 1
type DaysToKeep = Int where 1 <= it <= 3650

Options is cli.Cli { folder as "FOLDER", driver as "--driver NAME" }

fn read_sheets(folder: Path, has_budget: Bool) -> Sheets {
  Sheets {
    facilities: io.read_text("{folder}/facilities.csv"),
    items: io.read_text("{folder}/items.csv"),
    usage: io.read_text("{folder}/usage.csv"),
    stock: io.read_text("{folder}/stock.csv"),
    deliveries: io.read_text("{folder}/deliveries.csv"),
    trips: io.read_text("{folder}/trips.csv"),
    prices: if has_budget { io.read_text("{folder}/prices.csv") } else { none },
  }
}

fn run(options: Options) {
  // What's printed comes from the county, the prices and the options alone, whatever the warnings
  // are.
  claim if succeeds {
    any load.load(_, _, _, _) returned loaded {
      io.printed() == chosen_report(loaded.county, loaded.prices, options).bytes
    }
  }

  if options.counted.plus_days(options.days - 1) is none { fail PeriodTooLong {} }
  entered = read_sheets(options.folder.path(), options.budget is not none)
  loaded = load.load(entered, options.counted, options.days, options.keep)
  for warning in loaded.warnings { complain("warning: {warning}") }
  text = chosen_report(loaded.county, loaded.prices, options)
  io.with_stdout(add => add(text))
}

spec fn is_order_for(
  bought: Order?,
  decided: Plan,
  prices: Map<ItemId, Price>,
  options: Options,
) -> Bool {
  placed = bought else return options.budget is none
  identical(placed.decided, decided)
    and identical(placed.prices, prices)
    and options.budget == placed.budget
}

fn chosen_report(county: County, prices: Map<ItemId, Price>, options: Options) -> Text {
  proved require are_linked(county.shelves, county.batches)

  // **A budget never changes a transfer.** The plan that's printed comes from the county alone, and
  // the order is the one for that plan, these prices and this budget.
  claim before report.whole_plan(printed, ordered) {
    identical(printed, planner.make_plan(county))
      and is_order_for(ordered, printed, prices, options)
  }

  claim before driver_notes.for_driver(printed, _, ordered) {
    identical(printed, planner.make_plan(county))
      and is_order_for(ordered, printed, prices, options)
  }

  if options.forecast { return report.forecast(county) }
  plan = planner.make_plan(county)
  bought = options.budget.map(budget => buyer.make_order(plan, prices, budget))
  if options.driver is some(name) {
    driver_notes.for_driver(plan, name, bought)
  } else {
    report.whole_plan(plan, bought)
  }
}

data PeriodTooLong {}

// A message may quote a cell, which can hold anything.
fn complain(message: Str) {
  io.print_error("clinic-share: {printf.replace_control_chars(message)}")
}

// A note has to be the same whatever day it's printed on, so nothing is read but the command line
// and the text of files. That leaves out the clock, the time zone, a file's date and chance.
fn main() -> u8 uses settings, files.read, Stdout, Stderr, Console, Log, Exit.quit {
  claim never uses settings except [cli.read]
  claim never uses files except [io.read_text]

  options = cli.read<Options>("clinic-share") catch e { return cli.report(e) }
  run(options) catch failure {
    match failure {
      InvalidSheet(invalid) => {
        for problem in invalid.problems { complain(problem) }
        return 1
      }
      PeriodTooLong(_) => complain("--days goes past the end of the calendar")
      UnknownDriver(driver) => complain("\"{driver.name}\" drives no trip in this period")
      io.Error(e) => complain(e.unquoted())
    }

    return 2
  }

  0
}
