// Reads a trail from CSV with the columns month, openings and applicants.
import csv
import time { YearMonth }
import ./sheet
import ./trail { Measure, Reading, Trail }

// These are far beyond any real count or rate, and keep the arithmetic from overflowing.
const smallest_amount = 1e-6
const largest_amount = 1e15

pub type Problem =
  | not_csv(csv.ParseError)
  | no_column(name: Text)
  | repeated_column(name: Text)
  | bad_month(line: Int)
  | bad_amount(line: Int, measure: Measure)
  | repeated_month(line: Int, month: YearMonth, first_line: Int)
  | no_months

pub fn Problem.message(self) -> Text {
  match self {
    :not_csv(error) => "{error}"
    :no_column(name) => "the header has no column called {name}"
    :repeated_column(name) => "the header has more than one column called {name}"
    :bad_month(line) => "line {line}: the month must look like 2024-03 or 2024-03-01"
    :bad_amount(line, measure) =>
      "line {line}: {measure.name} must be blank, 0, or a plain number from 0.000001 to 1e15"
    :repeated_month(line, month, first_line) =>
      "line {line}: {month} is already on line {first_line}"
    :no_months => "no month has both openings and applicants"
  }
}

// A row with a blank figure is a missing month, just as if the row weren't there.
pub fn read_trail(text: Str) -> Trail fails Problem {
  spec end = sheet.cells(text).size
  claim if succeeds { sheet.are_read(result.readings, text, end) }

  // A file is refused only for a mistake in it, and no row's mistake is let through.
  claim if sheet.is_well_formed(text) {
    succeeds
      == ((every row in 1..end { sheet.is_valid_row(text, row) })
        and any row in 1..end { sheet.has_figures(text, row) })
  }

  readings = read_rows(text) catch csv.ParseError(error) { fail Problem.not_csv(error) }
  if readings.is_empty() { fail Problem.no_months }
  Trail.of(readings) else panic("repeated months were refused")
}

// Returns the headings too. The library's named reader would refuse any two that are the same.
fn read_header(text: Str) -> (csv.Reader, List<Text>) {
  claim if succeeds {
    sheet.is_past(result.0, text, 0) and sheet.are_headings(result.1, text)
  }

  claim if succeeds { sheet.has_columns(text) }
  claim if sheet.is_well_formed(text) { never fails }

  var rows = csv.reader(text, ',')
  if not rows.next() { fail Problem.no_column("month") }
  names: List<Text> = rows.row.map(name => name.trim().lower_ascii())
  prove rows.row.size == sheet.cells(text)[0].size
    and every i in 0..rows.row.size { rows.row[i] == sheet.cells(text)[0][i] }
  prove sheet.are_headings(names, text)
  for name in ["month", "openings", "applicants"] {
    count = names.count(each => each == name)
    prove (count == 1) == sheet.has_once(text, name)
    if count == 0 { fail Problem.no_column(name) }
    if count > 1 { fail Problem.repeated_column(name) }
  }

  (rows, names)
}

fn read_rows(text: Str) -> List<Reading> {
  spec end = sheet.cells(text).size
  claim if succeeds { sheet.are_read(result, text, end) }
  claim if sheet.is_well_formed(text) {
    succeeds == every row in 1..end { sheet.is_valid_row(text, row) }
  }

  claim if succeeds { trail.has_no_repeated_month(result) }

  (reader, names) = read_header(text)
  var rows = reader
  var readings = List<Reading>(), lines = Map<YearMonth, Int>()
  spec var row = 0  // This is how many rows have been read.
  while rows.next() {
    invariant sheet.is_past(rows, text, row)
    invariant sheet.are_read(readings, text, row + 1)
    invariant every done in 1..row + 1 { sheet.is_valid_row(text, done) }
    invariant every month: YearMonth {
      lines.has(month) == any done in 1..row + 1 {
        not sheet.is_blank(text, done) and sheet.month_in(sheet.cell(text, done, "month")) == month
      }
    }

    invariant every reading in readings { lines.has(reading.month) }
    invariant trail.has_no_repeated_month(readings)

    spec row += 1
    prove sheet.is_past(rows, text, row)
    prove rows.row.size == sheet.cells(text)[row].size
      and every i in 0..rows.row.size { rows.row[i] == sheet.cells(text)[row][i] }
    if rows.row.size != names.size {
      fail csv.ParseError { line: rows.line, kind: :wrong_cell_count }
    }

    prove rows.row.all(each => each.is_blank()) == sheet.is_blank(text, row)
    prove cell(rows, names, "month") == sheet.cell(text, row, "month")
    prove cell(rows, names, "applicants") == sheet.cell(text, row, "applicants")
    prove cell(rows, names, "openings") == sheet.cell(text, row, "openings")
    if rows.row.all(each => each.is_blank()) { continue }
    month = parse_month(cell(rows, names, "month")) else fail Problem.bad_month(rows.line)
    if lines.get(month) is some(first_line) {
      fail Problem.repeated_month(rows.line, month, first_line)
    }

    lines[month] = rows.line
    amounts = (read_amount(rows, names, :applicants), read_amount(rows, names, :openings))
    if amounts is (some(applicants), some(openings)) {
      prove sheet.says(text, row, Reading { month, applicants, openings })
      readings.push(Reading { month, applicants, openings })
    }
  }

  readings
}

fn cell(rows: csv.Reader, names: [Text], column: Str) -> Text {
  position = names.find_where(name => name == column) else panic("the header was checked")
  rows.row[position].trim()
}

// Spreadsheets tend to turn a month into a date, so any date stands for its month.
pub fn parse_month(text: Str) -> YearMonth? {
  claim result == sheet.month_in(text)

  if time.Date.read(text) is some(date) { return YearMonth { year: date.year, month: date.month } }
  YearMonth.parse(text)
}

// Returns none for a blank cell.
fn read_amount(rows: csv.Reader, names: [Text], measure: Measure) -> F64? {
  spec written = cell(rows, names, measure.name)
  claim succeeds == (written == "" or sheet.figure_in(written) is not none)
  claim if succeeds { (result is none) == (written == "") }
  claim if succeeds and written != "" { identical(result, sheet.figure_in(written)) }

  text = cell(rows, names, measure.name)
  if text.is_empty() { return none }
  amount = text.to_float() else fail Problem.bad_amount(rows.line, measure)
  if amount == 0.0 { return 0.0 }  // This drops the sign of "-0".
  if not (smallest_amount <= amount <= largest_amount) {
    fail Problem.bad_amount(rows.line, measure)
  }

  amount
}
