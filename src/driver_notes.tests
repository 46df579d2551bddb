import ./fixtures { Quirk, county_of, retyped, sheets }
import ./planner
import ./replay

// Names that are alike, but aren't the same.
table Driver | typed: Str {
  spaced     | "John Otieno"
  joined     | "JohnOtieno"
  hyphened   | "John-Otieno"
  accented   | "John Otie\u{301}no"
  longer     | "John Otieno Ouma"
}

type Roster = List<(Driver, List<Quirk>)> where it.size <= 20

test "a driver gets all their own notes and no others, however the name is typed" (
  roster: Roster,
  quirks: List<Quirk>,
) {
  // Each trip takes a carton to Bondo.
  var entered = sheets(["Ahero,Gloves,0,1", "Bondo,Gloves,10,1"], ["Ahero,Gloves,G1,900,never"])
  for day, (driver, typing) in roster {
    entered.trips += "T{day},{replay.date(day)},{retyped(driver.typed, typing)},Ahero,Bondo,1,0\n"
  }

  decided = planner.make_plan(county_of(entered))
  for asking in Driver.all {
    own = List.filled_by(roster.size, day => day).filter(day => roster[day].0 == asking)
    name = retyped(asking.typed, quirks)
    if own.is_empty() {
      expect for_driver(decided, name) fails UnknownDriver { .. }
    } else {
      printed = for_driver(decided, name)
      expect printed.lines().filter_map(line => line.strip_prefix("Trip: T")?.to_int()) == own
    }
  }
}
