// What a CSV file says, for the claims of input.stet. None of this is ever run.
import csv
import time { YearMonth }
import ./trail { Reading }

// The file's cells, as the csv library defines them. Row 0 is the header.
pub spec fn cells(text: Str) -> List<List<List<u8>>> {
  csv.table_of(csv.without_bom(text, true), ',')
}

// A heading's case, and the spaces around a heading or a cell, don't matter.
pub spec fn cell(text: Str, row: Int, column: Str) -> [u8] {
  opaque

  position = header(text).find_where(name => name.trim().lower_ascii() == column) else return []
  ((cells(text).get(row) else []).get(position) else []).trim()
}

pub spec fn is_blank(text: Str, row: Int) -> Bool {
  opaque

  every each in cells(text).get(row) else [] {
    every c in utf8_chars(each) { is_blank_char(c) }
  }
}

// A month is written as 2024-03, or as any date in it.
pub spec fn month_in(written: [u8]) -> YearMonth? {
  opaque

  if written.size > 10 { return none }
  date = time.Date.parse(written) else return YearMonth.parse(written)
  YearMonth { year: date.year, month: date.month }
}

pub spec fn figure_in(written: [u8]) -> F64? {
  opaque

  if written.size > 1 << 48 { return none }  // No text is that long.
  number = try written.to_float()
  if number == 0.0 { 0.0 } else if 1e-6 <= number <= 1e15 { number } else { none }
}

pub spec fn says(text: Str, row: Int, reading: Reading) -> Bool {
  opaque

  month_in(cell(text, row, "month")) == reading.month
    and identical(figure_in(cell(text, row, "applicants")), some(reading.applicants))
    and identical(figure_in(cell(text, row, "openings")), some(reading.openings))
}

pub spec fn has_figures(text: Str, row: Int) -> Bool {
  not is_blank(text, row)
    and cell(text, row, "applicants") != ""
    and cell(text, row, "openings") != ""
}

// No reading is made up, and no row before `end` is lost unless it lacks a figure.
pub spec fn are_read(readings: [Reading], text: Str, end: Int) -> Bool {
  (every reading in readings {
    any row in 1..end { has_figures(text, row) and says(text, row, reading) }
  })
    and every row in 1..end {
      if has_figures(text, row) {
        any reading in readings { says(text, row, reading) }
      }
    }
}

spec fn header(text: Str) -> List<List<u8>> { cells(text).first() else [] }

pub spec fn has_once(text: Str, column: Str) -> Bool {
  header(text).count(name => name.trim().lower_ascii() == column) == 1
}

pub spec fn has_columns(text: Str) -> Bool {
  has_once(text, "month") and has_once(text, "applicants") and has_once(text, "openings")
}

// It's CSV with rows of one length, that has each of the three columns once.
pub spec fn is_well_formed(text: Str) -> Bool {
  csv.is_table(csv.without_bom(text, true), ',', Size.largest())
    and (every row in cells(text) { row.size == header(text).size })
    and has_columns(text)
}

// A row is blank, or has a month that no earlier row has, and figures that are blank or in range.
pub spec fn is_valid_row(text: Str, row: Int) -> Bool {
  opaque

  month = month_in(cell(text, row, "month"))
  (applicants, openings) = (cell(text, row, "applicants"), cell(text, row, "openings"))
  is_blank(text, row)
    or (month is not none
      and (applicants == "" or figure_in(applicants) is not none)
      and (openings == "" or figure_in(openings) is not none)
      and every earlier in 1..row {
        is_blank(text, earlier) or month_in(cell(text, earlier, "month")) != month
      })
}

pub spec fn are_headings(names: [Text], text: Str) -> Bool {
  names.size == header(text).size
    and every i in 0..names.size { names[i] == header(text)[i].trim().lower_ascii() }
}

// The reader has yet to read the rows after `row`.
pub spec fn is_past(rows: csv.Reader, text: Str, row: Int) -> Bool {
  0 <= row < cells(text).size
    and rows.separator_byte() == ','
    and rows.names.size == 0
    and rows.max_cells == Size.largest()
    and not rows.has_failed()
    and not rows.is_exact()
    and csv.table_of(rows.remaining(), ',') == cells(text)[row + 1..]
    and if is_well_formed(text) { csv.is_table(rows.remaining(), ',', rows.max_cells) }
}
