// Reads a market's history from CSV with the columns month, openings and applicants.
import csv
import time { YearMonth }
import ./market { Column, key_of }
import ./sheet
import ./totals { Part, Shortfall }
import ./trail { Measure, Reading, Trail }

// These are far beyond any real count or rate, and keep the arithmetic from overflowing.
const smallest_amount = 1e-6
const largest_amount = 1e15

pub type Problem =
  | not_csv(csv.ParseError)
  | no_column(name: Text)
  | repeated_column(name: Text)
  | no_value(column: Text, value: Text)
  | bad_month(line: Int)
  | bad_amount(line: Int, measure: Measure)
  | repeated_month(line: Int, month: YearMonth, first_line: Int, part: Text)
  | total_among_parts(value: Text)
  | too_large(month: YearMonth, measure: Measure)

pub fn Problem.message(self) -> Text {
  match self {
    :not_csv(error) => "{error}"
    :no_column(name) => "the header has no column called {name}"
    :repeated_column(name) => "the header has more than one column called {name}"
    :no_value(column, value) => "no row has the {column} \"{value}\""
    :bad_month(line) => "line {line}: the month must look like 2024-03 or 2024-03-01"
    :bad_amount(line, measure) =>
      "line {line}: {measure.name} must be blank, 0, or a plain number from 0.000001 to 1e15"
    :repeated_month(line, month, first_line, part) => {
      whose = if part.is_empty() { "" } else { " for {part}" }
      "line {line}: {month} is already on line {first_line}{whose}"
    }
    :total_among_parts(value) =>
      "{value} would be added to its own parts: choose it or them with --only"
    :too_large(month, measure) => "the total of {measure.name} for {month} is above 1e15"
  }
}

// `trail` has the totals, and is none if no month has one. `columns` are the market's, in the
// file's order.
pub data History { trail: Trail?, shortfalls: List<Shortfall>, columns: List<Column> }

spec fn History.readings(self) -> [Reading] {
  if @trail is some(trail) { trail.readings } else { [] }
}

// A row's values in the market's columns, which say what part it's in. With no such columns, the
// whole file is one part.
pub type Key = List<Text>

// The file's first row. `headings` are as it spells them, without surrounding spaces, and `keys`
// are what they're matched by.
data Header { headings: List<Text>, keys: List<Text> }

// All that the file lists for one part. `values` has words such as `region "South"` for each of the
// market's columns, as the part's first row spells them. `lines` says where each month is listed,
// even one with a blank figure.
pub data Listing { part: Part, values: List<Text>, lines: Map<YearMonth, Int> = Map() }

// A row with a blank figure is a missing month, just as if the row weren't there.
pub fn read_history(text: Str, market: [Column]) -> History fails Problem {
  spec end = sheet.cells(text).size

  // The months are the totals of the file's parts.
  claim if succeeds {
    any listings: Map<Key, Listing> {
      sheet.are_parts(listings, text, market, end)
        and totals.are_totals(result.readings(), sheet.parts_in(listings))
        and totals.are_shortfalls(result.shortfalls, sheet.parts_in(listings))
    }
  }

  // A lost row can't look like a crash.
  claim if succeeds {
    every reading in result.readings() { sheet.is_complete(text, market, reading.month) }
  }

  // A row that's called a total is never added to its own parts, unless it was chosen.
  claim if succeeds { not sheet.has_total_among_parts(text, market) }

  // There's no trail just when no month has both figures, for the whole market.
  claim if succeeds {
    (result.trail is not none) == sheet.has_full_month(text, market)
  }

  // With no options, the months are the very rows of the file.
  claim if succeeds and market.size == 0 { sheet.are_read(result.readings(), text, end) }

  // A file is refused only for a mistake in it, and no row's mistake is let through.
  claim if sheet.is_well_formed(text) and sheet.has_market(text, market) {
    (succeeds or fails :too_large(_, _))
      == (sheet.has_values(text, market)
        and not sheet.has_total_among_parts(text, market)
        and every row in 1..end { sheet.is_valid_row(text, market, row) })
  }

  claim if market.size == 0 { never fails :too_large(_, _) }

  (listings, header) = read_parts(text, market) catch csv.ParseError(error) {
    fail Problem.not_csv(error)
  }

  proof sheet.no_columns_make_one_part(listings, text, market)
  parts = listings.map((_, listing) => listing.part)
  added = totals.add_up(parts) catch e { fail Problem.too_large(e.month, e.measure) }
  columns = market.sorted_by(column => header.position_of(column.key()))
  history = History { trail: Trail.of(added.readings), shortfalls: added.shortfalls, columns }

  // A month with a total is one that the file has in full, and any such month gives a trail.
  proof sheet.totals_are_complete(history.readings(), listings, text, market)
  proof sheet.full_month_has_total(history.readings(), listings, text, market)
  proof sheet.one_part_is_read(history.readings(), listings, text, market)
  history
}

// The library's named reader would refuse any two headings that are the same.
fn read_header(text: Str, market: [Column]) -> (csv.Reader, Header) {
  claim if succeeds {
    sheet.is_past(result.0, text, 0) and sheet.are_heading_keys(result.1.keys, text)
  }

  claim never fails Problem.too_large(_, _)
  claim if succeeds { sheet.has_columns(text) and sheet.has_market(text, market) }
  claim if sheet.is_well_formed(text) and sheet.has_market(text, market) { never fails }

  var rows = csv.reader(text, ',')
  if not rows.next() { fail Problem.no_column("month") }
  headings: List<Text> = rows.row.map(heading => heading.trim())
  keys: List<Text> = rows.row.map(heading => heading.trim().lower_ascii())
  prove rows.row.size == sheet.cells(text)[0].size
    and every i in 0..rows.row.size { rows.row[i] == sheet.cells(text)[0][i] }
  prove every key: Text {
    (keys.count(each => each == key) == 1) == sheet.has_once(text, key)
  } by {
    sheet.heading_is_counted(keys, text, key)
  }

  for name in ["month", "openings", "applicants"] { check_column(keys, name, name) }
  for position, column in market {
    invariant sheet.has_market(text, market[..position])

    check_column(keys, column.key(), column.name)
  }

  (rows, Header { headings, keys })
}

fn check_column(keys: [Text], key: Str, spelling: Str) {
  claim succeeds == (keys.count(each => each == key) == 1)

  count = keys.count(each => each == key)
  if count == 0 { fail Problem.no_column(spelling) }
  if count > 1 { fail Problem.repeated_column(spelling) }
}

// Sorts the rows that are kept into their parts, in the order of each part's first row.
fn read_parts(text: Str, market: [Column]) -> (Map<Key, Listing>, Header) {
  spec end = sheet.cells(text).size
  claim if succeeds { sheet.are_parts(result.0, text, market, end) }
  claim if succeeds { not sheet.has_total_among_parts(text, market) }
  claim never fails Problem.too_large(_, _)
  claim if sheet.is_well_formed(text) and sheet.has_market(text, market) {
    succeeds
      == (sheet.has_values(text, market)
        and not sheet.has_total_among_parts(text, market)
        and every row in 1..end { sheet.is_valid_row(text, market, row) })
  }

  (reader, header) = read_header(text, market)
  var rows = reader, listings = Map<Key, Listing>()
  var seen = Set<Key>()  // This has the rows that are left out too.
  spec var row = 0       // This is how many rows have been read.
  while rows.next() {
    invariant sheet.is_past(rows, text, row)
    invariant sheet.are_parts(listings, text, market, row + 1)
    invariant sheet.are_listed(listings, text, market, row + 1)
    invariant sheet.are_seen(seen, text, market, row + 1)
    invariant every done in 1..row + 1 { sheet.is_valid_row(text, market, done) }

    spec row += 1
    prove sheet.is_past(rows, text, row)
    prove sheet.is_row(rows.row, text, row)
    if rows.row.size != header.keys.size {
      fail csv.ParseError { line: rows.line, kind: :wrong_cell_count }
    }

    prove rows.row.all(each => each.is_blank()) == sheet.is_blank(text, row)
    if rows.row.all(each => each.is_blank()) {
      proof sheet.row_is_left_out(listings, text, market, row)
      continue
    }

    key: Key = market.map(column => cell(rows, header, column.key()).lower_ascii())
    prove every i in 0..market.size { key[i] == sheet.value(text, row, market[i]) } by {
      cell_is_read(rows, header, text, row, market[i].key())
    }

    prove sheet.has_key(text, market, row, key)
    spec seen_before = seen
    seen.add(key)
    proof sheet.key_is_seen(seen_before, seen, text, market, row, key)
    proof sheet.key_decides(text, market, row, key)
    if is_kept(key, market) {
      add_row(edit listings, key, rows, header, market, text, proof_only(row))
    } else {
      proof sheet.row_is_left_out(listings, text, market, row)
    }
  }

  proof sheet.values_are_seen(seen, text, market)
  check_values(seen, market)
  proof sheet.totals_are_seen(listings, text, market)
  check_totals(listings, market)
  (listings, header)
}

// Adds the reader's current row to its part, unless it has a mistake or its month is already there.
// `text` and `row` are only there for the claims.
fn add_row(
  edit listings: Map<Key, Listing>,
  key: Key,
  rows: csv.Reader,
  header: Header,
  market: [Column],
  text: Str,
  row: ProofOnly<Int>,
) {
  proved require row >= 1
    and sheet.is_row(rows.row, text, row)
    and sheet.is_in_part(text, market, row, key)
  proved require sheet.are_heading_keys(header.keys, text) and rows.row.size == header.keys.size
  proved require sheet.are_parts(listings, text, market, row)
    and sheet.are_listed(listings, text, market, row)
  claim succeeds == sheet.is_valid_row(text, market, row)
  claim never fails Problem.too_large(_, _)
  claim if succeeds {
    sheet.are_parts(listings, text, market, row + 1)
      and sheet.are_listed(listings, text, market, row + 1)
  }

  proof cell_is_read(rows, header, text, row, "month")
  proof cell_is_read(rows, header, text, row, "applicants")
  proof cell_is_read(rows, header, text, row, "openings")
  proof sheet.validity(listings, text, market, row, key)
  edit listing = listings.get_or_insert_by(key, () => Listing.start(header, rows.row, market))
  month = parse_month(cell(rows, header, "month")) else fail Problem.bad_month(rows.line)
  if listing.lines.get(month) is some(first_line) {
    fail Problem.repeated_month(rows.line, month, first_line, listing.part.name)
  }

  listing.lines[month] = rows.line
  amounts = (read_amount(rows, header, :applicants), read_amount(rows, header, :openings))
  if amounts is (some(applicants), some(openings)) {
    prove sheet.says(text, row, Reading { month, applicants, openings })
    listing.part.readings[month] = Reading { month, applicants, openings }
  }

  proof sheet.row_is_listed(old listings, listings, text, market, row, key, month)
  proof sheet.month_is_new(old listings, text, market, row, key, month)
  proof sheet.row_is_added(old listings, listings, text, market, row, key, month)
}

// A part is named by words such as `sector "Care", region "South"`, in the file's own order.
fn Listing.start(header: Header, row: [Text], market: [Column]) -> Listing {
  positions = market.map(column => header.position_of(column.key()))
  name = positions.sorted().map(position => header.describe(row, position)).join(", ")
  Listing { part: Part { name }, values: positions.map(position => header.describe(row, position)) }
}

proof fn cell_is_read(rows: csv.Reader, header: Header, text: Str, row: Int, column: Str) {
  require sheet.is_row(rows.row, text, row), sheet.are_heading_keys(header.keys, text)
  require rows.row.size == header.keys.size
  claim if cell(rows, header, column) returns written { written == sheet.cell(text, row, column) }
}

fn is_kept(key: Key, market: [Column]) -> Bool {
  claim if key.size == market.size {
    result == every i in 0..market.size { market[i].keeps(key[i]) }
  }

  for index, column in market {
    if not column.keeps(key[index]) { return false }
  }

  true
}

// A mistyped value would otherwise just be left out of the totals.
fn check_values(seen: Set<Key>, market: [Column]) {
  claim succeeds == every i in 0..market.size { sheet.are_among(market[i], seen, i) }
  claim succeeds or fails Problem.no_value(_, _)

  for index, column in market {
    for wanted, spelling in column.values {
      if not seen.any(key => key[index] == wanted) { fail Problem.no_value(column.name, spelling) }
    }
  }
}

// Only these names are recognized. A value's key is in lower case, with no surrounding spaces.
fn is_name_for_total(value_key: Str) -> Bool {
  value_key is "total" | "subtotal" | "grand total" | "all"
}

// An export's own totals would otherwise count their parts twice. A column with chosen values keeps
// no others, so any total in it was asked for.
fn check_totals(listings: Map<Key, Listing>, market: [Column]) {
  claim succeeds
    == every i in 0..market.size { not sheet.mixes_total(market[i], listings.keys(), i) }
  claim succeeds or fails Problem.total_among_parts(_)

  keys = listings.keys()
  for index, column in market {
    if not column.values.is_empty() { continue }
    total = keys.first_where(key => is_name_for_total(key[index])) else continue
    if keys.any(key => key[index] != total[index]) {
      fail Problem.total_among_parts(listings[total].values[index])
    }
  }
}

fn Header.describe(self, row: [Text], position: Int) -> Text {
  "{@headings[position]} \"{row[position].trim()}\""
}

fn Header.position_of(self, column: Str) -> Int {
  @keys.find_where(key => key == column) else panic("the header was checked")
}

fn cell(rows: csv.Reader, header: Header, column: Str) -> Text {
  rows.row[header.position_of(column)].trim()
}

// Spreadsheets tend to turn a month into a date, so any date stands for its month.
pub fn parse_month(text: Str) -> YearMonth? {
  claim result == sheet.month_in(text)

  if time.Date.read(text) is some(date) { return YearMonth { year: date.year, month: date.month } }
  YearMonth.parse(text)
}

// Returns none for a blank cell.
fn read_amount(rows: csv.Reader, header: Header, measure: Measure) -> F64? {
  spec written = cell(rows, header, measure.name)
  claim succeeds == (written == "" or sheet.figure_in(written) is not none)
  claim succeeds or fails Problem.bad_amount(_, _)
  claim if succeeds { (result is none) == (written == "") }
  claim if succeeds and written != "" { identical(result, sheet.figure_in(written)) }

  text = cell(rows, header, measure.name)
  if text.is_empty() { return none }
  amount = text.to_float() else fail Problem.bad_amount(rows.line, measure)
  if amount == 0.0 { return 0.0 }  // This drops the sign of "-0".
  if not (smallest_amount <= amount <= largest_amount) {
    fail Problem.bad_amount(rows.line, measure)
  }

  amount
}
