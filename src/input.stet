// Reads a trail from CSV with the columns month, openings and applicants.
import csv
import time { YearMonth }
import ./trail { Measure, Reading, Trail }

// These are far beyond any real count or rate, and keep the arithmetic from overflowing.
const smallest_amount = 1e-6
const largest_amount = 1e15

pub type Problem =
  | not_csv(csv.ParseError)
  | no_column(name: Text)
  | bad_month(line: Int)
  | bad_amount(line: Int, measure: Measure)
  | repeated_month(line: Int, month: YearMonth, first_line: Int)
  | no_months

pub fn Problem.message(self) -> Text {
  match self {
    :not_csv(error) => "{error}"
    :no_column(name) => "the header has no column called {name}"
    :bad_month(line) => "line {line}: the month must look like 2024-03 or 2024-03-01"
    :bad_amount(line, measure) =>
      "line {line}: {measure.name} must be blank, 0, or a plain number from 0.000001 to 1e15"
    :repeated_month(line, month, first_line) =>
      "line {line}: {month} is already on line {first_line}"
    :no_months => "no month has both openings and applicants"
  }
}

// A row with a blank figure is a missing month, just as if the row weren't there.
pub fn read_trail(text: Str) -> Trail fails Problem {
  readings = read_rows(text) catch csv.ParseError(error) { fail Problem.not_csv(error) }
  if readings.is_empty() { fail Problem.no_months }
  Trail.of(readings) else panic("repeated months were refused")
}

fn read_rows(text: Str) -> List<Reading> {
  var rows = csv.named_reader(text, ',')
  rows.rename_columns(name => name.trim().lower_ascii())
  for name in ["month", "openings", "applicants"] {
    if not rows.names.has(name) { fail Problem.no_column(name) }
  }

  var readings = List<Reading>(), lines = Map<YearMonth, Int>()
  while rows.next() {
    if rows.row.all(each => each.is_blank()) { continue }
    month = parse_month(cell(rows, "month")) else fail Problem.bad_month(rows.line)
    if lines.get(month) is some(first_line) {
      fail Problem.repeated_month(rows.line, month, first_line)
    }

    lines[month] = rows.line
    amounts = (read_amount(rows, :applicants), read_amount(rows, :openings))
    if amounts is (some(applicants), some(openings)) {
      readings.push(Reading { month, applicants, openings })
    }
  }

  readings
}

fn cell(rows: csv.Reader, column: Str) -> Text {
  (rows.get(column) else panic("the header was checked")).trim()
}

// Spreadsheets tend to turn a month into a date, so any date stands for its month.
fn parse_month(text: Str) -> YearMonth? {
  if time.Date.read(text) is some(date) { return YearMonth { year: date.year, month: date.month } }
  YearMonth.parse(text)
}

// Returns none for a blank cell.
fn read_amount(rows: csv.Reader, measure: Measure) -> F64? {
  text = cell(rows, measure.name)
  if text.is_empty() { return none }
  amount = text.to_float() else fail Problem.bad_amount(rows.line, measure)
  if amount == 0.0 { return 0.0 }  // This drops the sign of "-0".
  if not (smallest_amount <= amount <= largest_amount) {
    fail Problem.bad_amount(rows.line, measure)
  }

  amount
}
