// Reads a CSV sheet as a spreadsheet saves it, and words its mistakes for the person who typed it.
import csv
import time
import unicode
import ./projection { Count, PositiveCount, max_count }
import ./spelling

// Each problem is a whole message, such as `stock.csv line 3: units is blank`.
pub data InvalidSheet { problems: List<Text> }

pub data InvalidRow { reason: Text }

pub type Row { file: Str, pub readonly line: Int, names: [Text], cells: [Text] }

// Passes each row to `handle`. A bad row doesn't stop the rest, so that one run shows them all.
// Only broken CSV does, such as a stray quote. Returns the warnings by line, with those that
// `handle` adds.
pub fn each_row(
  file: Str,
  text: Str,
  columns: [Str],
  handle: fn(Row, edit List<Text>) fails InvalidRow,
) -> List<Text> {
  var problems = List<Text>(), warnings = List<Text>()
  {
    separator = separator_of(text, columns)
    var reader = csv.reader(text, separator)
    names = read_header(edit reader, file, columns)
    if may_hold_a_row(reader.row, separator) { warn_if_runs_on(edit warnings, file, reader) }

    while reader.next() {
      warn_if_runs_on(edit warnings, file, reader)
      if reader.row.all(cell => spelling.is_blank(cell)) { continue }
      row = Row { file, line: reader.line, names, cells: reader.row }
      handle(row, edit warnings) catch e { problems.push(row.message(e.reason)) }
    }
  } catch csv.ParseError(e) {
    problems.push(at_line(file, e.line, "{e.kind.message()}"))
  }

  if not problems.is_empty() { fail InvalidSheet { problems } }
  warnings
}

// Returns the headings, once it has found each of these columns among them just once.
fn read_header(edit reader: csv.Reader, file: Str, columns: [Str]) -> List<Text> {
  names = read_headings(edit reader)
  var problems = List<Text>()
  for column in columns {
    match names.count(name => name == column) {
      0 => problems.push("{file}: there's no {column} column")
      1 => {}
      else => problems.push("{file}: there's more than one {column} column")
    }
  }

  if not problems.is_empty() { fail InvalidSheet { problems } }
  names
}

// A heading may be wrapped, but one that holds a whole row's separators may have swallowed a row.
fn may_hold_a_row(headings: [Text], separator: csv.Separator) -> Bool {
  headings.any(heading => heading.bytes.count(c => c == separator) >= headings.size - 1)
}

// A remark may have several lines, but two ditto marks also make one cell of all between them.
fn warn_if_runs_on(edit warnings: List<Text>, file: Str, reader: csv.Reader) {
  last = reader.line + reader.row.sum(cell => cell.count("\n"))
  if last > reader.line {
    warnings.push(
      at_line(file, reader.line, "this row runs on to line {last}, inside quotation marks")
    )
  }
}

fn at_line(file: Str, line: Int, text: Str) -> Text { "{file} line {line}: {text}" }

const separators: List<csv.Separator> = [',', ';', '\t', '|']

// It's the one that finds the most of these columns, whatever punctuation the others hold.
fn separator_of(text: Str, columns: [Str]) -> csv.Separator {
  separators.min_by(separator => {
    var reader = csv.reader(text, separator)
    names = read_headings(edit reader) catch _ { [] }  // Quotes look misplaced to a wrong one.
    columns.count(column => not names.has(column))
  }) else panic("there are separators")
}

fn read_headings(edit reader: csv.Reader) -> List<Text> {
  if not reader.next() { return [] }
  reader.row.map(name => spelling.key(name).replace(" ", "_"))
}

// With too few cells or too many, any of them may be under the wrong heading, so none can be read.
pub inline fn Row.cell(self, column: Str) -> Str {
  if @cells.size != @names.size {
    fail InvalidRow { reason: "a row has a different number of cells than the header" }
  }

  at = @names.find(column) else panic("each_row was told of every column that's read")
  unicode.trim(@cells[at])
}

// A mistake or a warning, with the place where the officer will find this row.
pub fn Row.message(self, text: Str) -> Text { at_line(@file, @line, text) }

// The failure for a cell, as in `units "ten" isn't a whole number`.
pub fn Row.invalid(self, column: Str, complaint: Str) -> InvalidRow {
  cell = @cell(column)
  if cell.is_empty() { return blank(column) }
  InvalidRow { reason: "{column} \"{cell}\" {complaint}" }
}

fn blank(column: Str) -> InvalidRow { InvalidRow { reason: "{column} is blank" } }

// A cell that isn't blank, and is safe to print on one line.
pub fn Row.name(self, column: Str) -> Text {
  cell = @cell(column)
  if spelling.is_blank(cell) { fail blank(column) }
  if cell.chars.any(c => c.is_unsafe_to_print()) {
    fail @invalid(column, "has a line break or another control character")
  }

  cell
}

// A name in the form that's compared, so that "Ahero" and "AHERO" are one clinic.
pub fn Row.key(self, column: Str) -> Text { spelling.key(@name(column)) }

pub fn Row.count(self, column: Str) -> Count { @count_from(0, column) }

pub fn Row.positive_count(self, column: Str) -> PositiveCount { @count_from(1, column) }

fn Row.count_from(self, least: Count, column: Str) -> Count {
  if @cell(column).to_int() is some(number) and least <= number <= max_count { return number }
  fail @invalid(column, "isn't a whole number from {least} to {max_count}")
}

// Only the year-first form is read, since 03/04/2027 could be in either of two months.
pub fn Row.date(self, column: Str) -> time.Date {
  time.Date.parse(@cell(column)) else fail @invalid(column, "isn't a date such as 2027-03-31")
}

// The last date on which goods may be used, or none if they don't expire. Many packs give only a
// month, which means its last day.
pub fn Row.expiry(self, column: Str) -> time.Date? {
  cell = @cell(column)
  if cell.equals_no_case_ascii("never") { return none }
  if time.YearMonth.parse(cell) is some(month) { return month.last_day() }
  if time.Date.parse(cell) is some(date) { return date }
  fail @invalid(column, "isn't a date such as 2027-03-31, a month such as 2027-03, or \"never\"")
}
