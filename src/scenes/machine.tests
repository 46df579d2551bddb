// Runs the real main on a simulated machine, for main.tests and the tests in this folder.
import server/scenarios { CommandResult, write_file }
import /src/load { Sheets }
import /src/main

pub fn with_sheets(entered: Sheets, scene: fn()) {
  scenarios.run(main.main, autostart: false, () => {
    write_file("county/facilities.csv", entered.facilities)
    write_file("county/items.csv", entered.items)
    write_file("county/usage.csv", entered.usage)
    write_file("county/stock.csv", entered.stock)
    write_file("county/deliveries.csv", entered.deliveries)
    write_file("county/trips.csv", entered.trips)
    if entered.prices is some(text) { write_file("county/prices.csv", text) }
    scene()
  })
}

pub fn refusal(exit_code: u8, message: Str) -> CommandResult {
  CommandResult { exit_code, stderr: "clinic-share: {message}\n" }
}

pub fn warned(stdout: Str, warning: Str) -> CommandResult {
  CommandResult { stdout, stderr: "clinic-share: warning: {warning}\n" }
}

pub const twenty_day_command = "county --counted 2027-01-08 --days 20"
