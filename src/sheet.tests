import ./fixtures { Quirk, retyped }

fn read_packs(text: Str) -> List<Text> {
  var packs = List<Text>()
  _ = each_row("packs.csv", text, ["item_name", "units", "expires"], (row, _) => {
    expiry = if row.expiry("expires") is some(date) { "{date}" } else { "-" }
    packs.push("{row.name("item_name")} {row.positive_count("units")} {expiry}")
  }) catch e {
    return e.problems
  }

  packs
}

test "a sheet is read as a spreadsheet saves it" {
  text = "\u{feff}Units; Item Name ;Remarks;EXPIRES\r\n 5 ;Gloves, large;;2028-02\r\n;;;\r\n"
  expect read_packs(text + "7;Gauze;damp;Never\r\n") == ["Gloves, large 5 2028-02-29", "Gauze 7 -"]
}

test "every bad row is reported, with its line" {
  text = """
    item_name,units,expires
    ,1,never
    a,0,never
    a,1000000001,never
    a,1,03/04/2027
    a\tb,1,never
    a,"1
    """
  expect read_packs(text) == [
    "packs.csv line 2: item_name is blank",
    `packs.csv line 3: units "0" isn't a whole number from 1 to 1000000000`,
    `packs.csv line 4: units "1000000001" isn't a whole number from 1 to 1000000000`,
    `packs.csv line 5: expires "03/04/2027" isn't a date such as 2027-03-31, a month such as 2027-03, or "never"`,
    "packs.csv line 6: item_name \"a\tb\" has a line break or another control character",
    "packs.csv line 7: a quote isn't closed",
  ]
}

test "missing columns are named" {
  expect read_packs("units,expires\n") == ["packs.csv: there's no item_name column"]
  expect read_packs("").size == 3
}

test "a column that's read can't be there twice" {
  expect read_packs("item_name,units,expires,Units\nGauze,7,never,8\n")
    == ["packs.csv: there's more than one units column"]
}

test "other columns may share a heading" {
  others = each("Remarks,Remarks", "Checked by,checked by", " , ")
  expect read_packs("item_name,units,expires,{others}\nGauze,7,never,a,b\n") == ["Gauze 7 -"]
}

test "punctuation in another column isn't taken for the separator" {
  expect read_packs("item_name,units,expires,Store (A;B;C;D;E)\nGauze,7,never,A;B\n")
    == ["Gauze 7 -"]
  expect read_packs(",;\"\n,a\";item_name;units;expires;\"\n,a\"\n;;Gauze;7;never;\n")
    == ["Gauze 7 -"]
}

data OtherColumn { position: u8, heading: Text, cell: Text, is_repeated: Bool }

test "no other column changes what's read" (others: List<OtherColumn>) {
  var columns: List<(Text, Text)> = [("item_name", "Gauze"), ("units", "7"), ("expires", "never")]
  for other in others {
    column = ("Other {other.heading}", other.cell)
    columns.insert(Int(other.position) % (columns.size + 1), column)
    if other.is_repeated { columns.push(column) }
  }

  var saved = csv.Writer.for_programs(each(',', ';', '\t', '|'))
  saved.write_row(columns.map(column => column.0))
  saved.write_row(columns.map(column => column.1))
  expect read_packs(saved.take_text()) == ["Gauze 7 -"]
}

test "a name with nothing to see is blank, and so is a row of them" (quirks: List<Quirk>) {
  nothing = retyped("", quirks)
  expect read_packs("item_name,units,expires\n{nothing},,{nothing}\n{nothing},7,never\n")
    == ["packs.csv line 3: item_name is blank"]
}

test "a control character in a name is refused, even one that's a kind of space" {
  control = each("\t", "\n", "\u{b}", "\u{85}", "\u{2028}", "\u{200e}")
  name = each("a{control}b", "a {control}\u{200b} b", "a{control}\u{200b}")
  expect read_packs("item_name,units,expires\n\"{name}\",7,never\n")
    == ["packs.csv line 2: item_name \"{name}\" has a line break or another control character"]
}
