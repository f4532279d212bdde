// What a CSV file says, for the claims of input.stet. None of this is ever run.
part proofs/sheet

import csv
import time { YearMonth }
import ./input { Key, Listing }
import ./market { Column }
import ./totals { Part }
import ./trail { Reading }

// The file's cells, as the csv library defines them. Row 0 is the header.
pub spec fn cells(text: Str) -> List<List<List<u8>>> {
  csv.table_of(csv.without_bom(text, true), ',')
}

// A heading's case, and the spaces around a heading or a cell, don't matter.
pub spec fn cell(text: Str, row: Int, column: Str) -> [u8] {
  opaque

  position = header(text).find_where(name => name.trim().lower_ascii() == column) else return []
  ((cells(text).get(row) else []).get(position) else []).trim()
}

pub spec fn is_blank(text: Str, row: Int) -> Bool {
  opaque

  every each in cells(text).get(row) else [] {
    every c in utf8_chars(each) { is_blank_char(c) }
  }
}

// A month is written as 2024-03, or as any date in it.
pub spec fn month_in(written: [u8]) -> YearMonth? {
  opaque

  if written.size > 10 { return none }
  date = time.Date.parse(written) else return YearMonth.parse(written)
  YearMonth { year: date.year, month: date.month }
}

pub spec fn figure_in(written: [u8]) -> F64? {
  opaque

  if written.size > 1 << 48 { return none }  // No text is that long.
  number = try written.to_float()
  if number == 0.0 { 0.0 } else if 1e-6 <= number <= 1e15 { number } else { none }
}

pub spec fn says(text: Str, row: Int, reading: Reading) -> Bool {
  opaque

  month_in(cell(text, row, "month")) == reading.month
    and identical(figure_in(cell(text, row, "applicants")), some(reading.applicants))
    and identical(figure_in(cell(text, row, "openings")), some(reading.openings))
}

pub spec fn has_figures(text: Str, row: Int) -> Bool {
  not is_blank(text, row)
    and cell(text, row, "applicants") != ""
    and cell(text, row, "openings") != ""
}

// No reading is made up, and no row before `end` is lost unless it lacks a figure.
pub spec fn are_read(readings: [Reading], text: Str, end: Int) -> Bool {
  (every reading in readings {
    any row in 1..end { has_figures(text, row) and says(text, row, reading) }
  })
    and every row in 1..end {
      if has_figures(text, row) {
        any reading in readings { says(text, row, reading) }
      }
    }
}

pub spec fn month_of(text: Str, row: Int) -> YearMonth? { month_in(cell(text, row, "month")) }

// The case of a value doesn't matter either.
pub spec fn value(text: Str, row: Int, column: Column) -> [u8] {
  cell(text, row, column.key()).lower_ascii()
}

pub spec fn is_kept(text: Str, market: [Column], row: Int) -> Bool {
  opaque

  not is_blank(text, row) and every column in market {
    column.values.size == 0 or any wanted, _ in column.values { wanted == value(text, row, column) }
  }
}

// Each chosen value is in some row, whether or not that row is kept.
pub spec fn has_values(text: Str, market: [Column]) -> Bool {
  every column in market {
    every wanted, _ in column.values {
      any row in 1..cells(text).size {
        not is_blank(text, row) and wanted == value(text, row, column)
      }
    }
  }
}

pub spec fn means_total(name: [u8]) -> Bool {
  name == "total" or name == "subtotal" or name == "grand total" or name == "all"
}

// A column with no chosen value has a kept row that's called a total, and one called something
// else.
pub spec fn has_total_among_parts(text: Str, market: [Column]) -> Bool {
  opaque

  any column in market {
    column.values.size == 0 and any row in 1..cells(text).size {
      is_kept(text, market, row)
        and means_total(value(text, row, column))
        and any other in 1..cells(text).size {
          is_kept(text, market, other) and value(text, other, column) != value(text, row, column)
        }
    }
  }
}

pub spec fn has_key(text: Str, market: [Column], row: Int, key: Key) -> Bool {
  opaque

  key.size == market.size and every i in 0..market.size { key[i] == value(text, row, market[i]) }
}

pub spec fn is_in_part(text: Str, market: [Column], row: Int, key: Key) -> Bool {
  is_kept(text, market, row) and has_key(text, market, row, key)
}

pub spec fn share_a_part(text: Str, market: [Column], row: Int, other: Int) -> Bool {
  opaque

  every column in market { value(text, row, column) == value(text, other, column) }
}

// The part has rows before `end`, and just the figures that they have.
pub spec fn is_part(part: Part, key: Key, text: Str, market: [Column], end: Int) -> Bool {
  opaque

  (any row in 1..end { is_in_part(text, market, row, key) })
    and (every month, reading in part.readings {
      reading.month == month and any row in 1..end {
        is_in_part(text, market, row, key) and has_figures(text, row) and says(text, row, reading)
      }
    })
    and every row in 1..end {
      if is_in_part(text, market, row, key) and has_figures(text, row) {
        any _, reading in part.readings { says(text, row, reading) }
      }
    }
}

// These are all the parts that the kept rows before `end` have.
pub spec fn are_parts(listings: Map<Key, Listing>, text: Str, market: [Column], end: Int) -> Bool {
  opaque

  (every key, listing in listings { is_part(listing.part, key, text, market, end) })
    and every row in 1..end {
      if is_kept(text, market, row) {
        any key, _ in listings { has_key(text, market, row, key) }
      }
    }
}

pub spec fn parts_in(listings: Map<Key, Listing>) -> [Part] {
  listings.values().map(listing => listing.part)
}

// Each kept row's part has a row with both figures for this month.
pub spec fn is_complete(text: Str, market: [Column], month: YearMonth) -> Bool {
  opaque

  every row in 1..cells(text).size {
    if is_kept(text, market, row) {
      any other in 1..cells(text).size {
        share_a_part(text, market, row, other)
          and has_figures(text, other)
          and month_of(text, other) == month
      }
    }
  }
}

// Some kept row has both figures, and so does every other part for that row's month.
pub spec fn has_full_month(text: Str, market: [Column]) -> Bool {
  opaque

  any row in 1..cells(text).size {
    is_kept(text, market, row)
      and has_figures(text, row)
      and month_of(text, row) is some(month)
      and is_complete(text, market, month)
  }
}

spec fn header(text: Str) -> List<List<u8>> { cells(text).first() else [] }

pub spec fn has_once(text: Str, column: Str) -> Bool {
  header(text).count(name => name.trim().lower_ascii() == column) == 1
}

pub spec fn has_columns(text: Str) -> Bool {
  has_once(text, "month") and has_once(text, "applicants") and has_once(text, "openings")
}

pub spec fn has_market(text: Str, market: [Column]) -> Bool {
  every column in market { has_once(text, column.key()) }
}

// It's CSV with rows of one length, that has each of the three columns once.
pub spec fn is_well_formed(text: Str) -> Bool {
  csv.is_table(csv.without_bom(text, true), ',', Size.largest())
    and (every row in cells(text) { row.size == header(text).size })
    and has_columns(text)
}

// A row is left out, or has a month that's new to its part, and figures that are blank or in range.
pub spec fn is_valid_row(text: Str, market: [Column], row: Int) -> Bool {
  opaque

  month = month_of(text, row)
  (applicants, openings) = (cell(text, row, "applicants"), cell(text, row, "openings"))
  not is_kept(text, market, row)
    or (month is not none
      and (applicants == "" or figure_in(applicants) is not none)
      and (openings == "" or figure_in(openings) is not none)
      and every earlier in 1..row {
        if is_kept(text, market, earlier) and share_a_part(text, market, row, earlier) {
          month_of(text, earlier) != month
        }
      })
}

pub spec fn are_heading_keys(keys: [Text], text: Str) -> Bool {
  keys.size == header(text).size
    and every i in 0..keys.size { keys[i] == header(text)[i].trim().lower_ascii() }
}

pub spec fn is_row(written: [Text], text: Str, row: Int) -> Bool {
  0 <= row < cells(text).size
    and written.size == cells(text)[row].size
    and every i in 0..written.size { written[i] == cells(text)[row][i] }
}

// The reader has yet to read the rows after `row`.
pub spec fn is_past(rows: csv.Reader, text: Str, row: Int) -> Bool {
  0 <= row < cells(text).size
    and rows.separator_byte() == ','
    and rows.names.size == 0
    and rows.max_cells == Size.largest()
    and not rows.has_failed()
    and not rows.is_exact()
    and csv.table_of(rows.remaining(), ',') == cells(text)[row + 1..]
    and if is_well_formed(text) { csv.is_table(rows.remaining(), ',', rows.max_cells) }
}
