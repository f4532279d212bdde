// How each row that input.stet reads keeps its maps true to the file.
part of sheet

pub proof fn heading_is_counted(keys: [Text], text: Str, key: Str) {
  require are_heading_keys(keys, text)
  claim (keys.count(each => each == key) == 1) == has_once(text, key)
}

pub proof fn key_decides(text: Str, market: [Column], row: Int, key: Key) {
  require has_key(text, market, row, key), not is_blank(text, row)
  claim key.size == market.size
  claim is_kept(text, market, row) == every i in 0..market.size { market[i].keeps(key[i]) }
}

pub proof fn one_key(text: Str, market: [Column], row: Int, key: Key, other: Key) {
  claim if has_key(text, market, row, key) and has_key(text, market, row, other) { key == other }
}

// The set has the key of each row before `end` that isn't blank, and no other.
pub spec fn are_seen(seen: Set<Key>, text: Str, market: [Column], end: Int) -> Bool {
  opaque

  (every key in seen {
    any row in 1..end { not is_blank(text, row) and has_key(text, market, row, key) }
  })
    and every row in 1..end {
      is_blank(text, row) or any key in seen { has_key(text, market, row, key) }
    }
}

pub proof fn key_is_seen(
  before: Set<Key>,
  after: Set<Key>,
  text: Str,
  market: [Column],
  row: Int,
  key: Key,
) {
  require row >= 1, are_seen(before, text, market, row)
  require not is_blank(text, row), has_key(text, market, row, key)
  require every other: Key { after.has(other) == (other == key or before.has(other)) }
  claim are_seen(after, text, market, row + 1)
}

pub spec fn are_among(column: Column, seen: Set<Key>, position: Int) -> Bool {
  every wanted, _ in column.values {
    any key in seen { key.get(position) == wanted }
  }
}

pub proof fn values_are_seen(seen: Set<Key>, text: Str, market: [Column]) {
  require are_seen(seen, text, market, cells(text).size)
  claim has_values(text, market) == every i in 0..market.size { are_among(market[i], seen, i) }
}

pub spec fn mixes_total(column: Column, keys: [Key], position: Int) -> Bool {
  column.values.size == 0 and any key in keys {
    key.get(position) is some(name)
      and means_total(name)
      and any other in keys { other.get(position) != key.get(position) }
  }
}

pub proof fn totals_are_seen(listings: Map<Key, Listing>, text: Str, market: [Column]) {
  require are_parts(listings, text, market, cells(text).size)
  claim has_total_among_parts(text, market)
    == any i in 0..market.size { mixes_total(market[i], listings.keys(), i) }
}

pub spec fn has_line(listings: Map<Key, Listing>, key: Key, month: YearMonth) -> Bool {
  listings.get(key) is some(listing) and listing.lines.has(month)
}

// There's a line for the part and month of each kept row before `end`, and for no others.
pub spec fn are_listed(listings: Map<Key, Listing>, text: Str, market: [Column], end: Int) -> Bool {
  opaque

  every key: Key {
    every month: YearMonth {
      has_line(listings, key, month) == any row in 1..end {
        is_in_part(text, market, row, key) and month_of(text, row) == month
      }
    }
  }
}

pub proof fn validity(
  listings: Map<Key, Listing>,
  text: Str,
  market: [Column],
  row: Int,
  key: Key,
) {
  require are_listed(listings, text, market, row), is_in_part(text, market, row, key)

  spec applicants = cell(text, row, "applicants")
  spec openings = cell(text, row, "openings")
  claim is_valid_row(text, market, row)
    == (month_of(text, row) is some(month)
      and not has_line(listings, key, month)
      and (applicants == "" or figure_in(applicants) is not none)
      and (openings == "" or figure_in(openings) is not none))

  prove every other in 1..row {
    share_a_part(text, market, row, other) == has_key(text, market, other, key)
  }
}

pub proof fn row_is_listed(
  before: Map<Key, Listing>,
  after: Map<Key, Listing>,
  text: Str,
  market: [Column],
  row: Int,
  key: Key,
  month: YearMonth,
) {
  require row >= 1, are_listed(before, text, market, row)
  require is_in_part(text, market, row, key), month_of(text, row) == month
  require every other: Key {
    every each: YearMonth {
      has_line(after, other, each)
        == ((other == key and each == month) or has_line(before, other, each))
    }
  }

  claim are_listed(after, text, market, row + 1)
}

proof fn part_is_untouched(part: Part, key: Key, text: Str, market: [Column], row: Int) {
  require is_part(part, key, text, market, row), not is_in_part(text, market, row, key)
  claim is_part(part, key, text, market, row + 1)
}

pub proof fn row_is_left_out(listings: Map<Key, Listing>, text: Str, market: [Column], row: Int) {
  require are_parts(listings, text, market, row), are_listed(listings, text, market, row)
  require not is_kept(text, market, row)
  claim are_parts(listings, text, market, row + 1)
  claim are_listed(listings, text, market, row + 1)
  claim is_valid_row(text, market, row)
}

pub proof fn month_is_new(
  listings: Map<Key, Listing>,
  text: Str,
  market: [Column],
  row: Int,
  key: Key,
  month: YearMonth,
) {
  require are_parts(listings, text, market, row), are_listed(listings, text, market, row)
  require not has_line(listings, key, month)
  claim if listings.get(key) is some(listing) { not listing.part.readings.has(month) }
}

// The part has what it had, which is nothing if it's new, and the row's figures if it has both.
pub spec fn has_gained(before: Part?, after: Part, text: Str, row: Int, month: YearMonth) -> Bool {
  (every other: YearMonth {
    other == month
      or if before is some(part) {
        identical(after.readings.get(other), part.readings.get(other))
      } else {
        not after.readings.has(other)
      }
  })
    and (if before is some(part) { not part.readings.has(month) })
    and after.readings.has(month) == has_figures(text, row)
    and if after.readings.get(month) is some(reading) {
      reading.month == month and says(text, row, reading)
    }
}

proof fn part_is_started(
  part: Part,
  key: Key,
  text: Str,
  market: [Column],
  row: Int,
  month: YearMonth,
) {
  require row >= 1, is_in_part(text, market, row, key), has_gained(none, part, text, row, month)
  require every earlier in 1..row { not is_in_part(text, market, earlier, key) }
  claim is_part(part, key, text, market, row + 1)
}

proof fn part_is_continued(
  before: Part,
  after: Part,
  key: Key,
  text: Str,
  market: [Column],
  row: Int,
  month: YearMonth,
) {
  require row >= 1, is_in_part(text, market, row, key), has_gained(before, after, text, row, month)
  require is_part(before, key, text, market, row)
  claim is_part(after, key, text, market, row + 1)
}

pub proof fn row_is_added(
  before: Map<Key, Listing>,
  after: Map<Key, Listing>,
  text: Str,
  market: [Column],
  row: Int,
  key: Key,
  month: YearMonth,
) {
  require row >= 1, are_parts(before, text, market, row), is_in_part(text, market, row, key)
  require every other: Key {
    other == key or identical(after.get(other), before.get(other))
  }

  require after.has(key), has_gained(before.get(key)?.part, after[key].part, text, row, month)
  claim are_parts(after, text, market, row + 1)

  if before.get(key) is some(listing) {
    part_is_continued(listing.part, after[key].part, key, text, market, row, month)
  } else {
    prove every earlier in 1..row { not is_in_part(text, market, earlier, key) } by {
      prove every other, _ in before {
        not (has_key(text, market, earlier, key) and has_key(text, market, earlier, other))
      } by {
        one_key(text, market, earlier, key, other)
      }
    }

    part_is_started(after[key].part, key, text, market, row, month)
  }

  prove every other, listing in before {
    if other != key { is_part(listing.part, other, text, market, row + 1) }
  } by {
    one_key(text, market, row, key, other)
    part_is_untouched(listing.part, other, text, market, row)
  }
}

proof fn month_is_complete(
  listings: Map<Key, Listing>,
  text: Str,
  market: [Column],
  month: YearMonth,
) {
  require are_parts(listings, text, market, cells(text).size),
    totals.all_have(parts_in(listings), month)
  claim is_complete(text, market, month)

  prove every key, listing in listings {
    any other in 1..cells(text).size {
      has_key(text, market, other, key)
        and has_figures(text, other)
        and month_of(text, other) == month
    }
  } by {
    prove listing.part.readings.has(month)
    prove is_part(listing.part, key, text, market, cells(text).size)
  }

  prove every row in 1..cells(text).size {
    every other in 1..cells(text).size {
      every key, _ in listings {
        if has_key(text, market, row, key) and has_key(text, market, other, key) {
          share_a_part(text, market, row, other)
        }
      }
    }
  }
}

pub proof fn totals_are_complete(
  readings: [Reading],
  listings: Map<Key, Listing>,
  text: Str,
  market: [Column],
) {
  require are_parts(listings, text, market, cells(text).size),
    totals.are_totals(readings, parts_in(listings))
  claim every reading in readings { is_complete(text, market, reading.month) } by {
    month_is_complete(listings, text, market, reading.month)
  }
}

proof fn part_has_month(part: Part, key: Key, text: Str, market: [Column], month: YearMonth) {
  require is_part(part, key, text, market, cells(text).size), is_complete(text, market, month)
  claim part.readings.has(month)

  prove every row in 1..cells(text).size {
    every other in 1..cells(text).size {
      if is_in_part(text, market, row, key)
          and share_a_part(text, market, row, other)
          and has_figures(text, other) {
        is_in_part(text, market, other, key)
      }
    }
  }
}

pub proof fn full_month_has_total(
  readings: [Reading],
  listings: Map<Key, Listing>,
  text: Str,
  market: [Column],
) {
  require are_parts(listings, text, market, cells(text).size),
    totals.are_totals(readings, parts_in(listings))
  claim (readings.size > 0) == has_full_month(text, market)

  if readings.size > 0 {
    spec month = readings[0].month
    month_is_complete(listings, text, market, month)
    prove any key, listing in listings { listing.part.readings.has(month) }
    prove any row in 1..cells(text).size {
      is_kept(text, market, row) and has_figures(text, row) and month_of(text, row) == month
    }
  } else {
    prove every row in 1..cells(text).size {
      if is_kept(text, market, row) and month_of(text, row) is some(month) {
        not is_complete(text, market, month)
      }
    } by {
      if month_of(text, row) is some(month) and is_complete(text, market, month) {
        prove every key, listing in listings { listing.part.readings.has(month) } by {
          part_has_month(listing.part, key, text, market, month)
        }
      }
    }
  }
}

pub proof fn no_columns_make_one_part(listings: Map<Key, Listing>, text: Str, market: [Column]) {
  require are_parts(listings, text, market, cells(text).size)
  claim if market.size == 0 { listings.size <= 1 }

  if market.size == 0 and listings.size > 1 {
    prove every key, _ in listings { key.size == 0 }
  }
}

pub proof fn one_part_is_read(
  readings: [Reading],
  listings: Map<Key, Listing>,
  text: Str,
  market: [Column],
) {
  require are_parts(listings, text, market, cells(text).size),
    totals.are_totals(readings, parts_in(listings))
  claim if market.size == 0 { are_read(readings, text, cells(text).size) }

  no_columns_make_one_part(listings, text, market)
  if market.size == 0 {
    prove every row in 1..cells(text).size { is_kept(text, market, row) == not is_blank(text, row) }
    if listings.size == 1 {
      only_part_is_read(
        readings,
        listings.values()[0].part,
        listings.keys()[0],
        parts_in(listings),
        text,
        market,
      )
    }
  }
}

proof fn only_part_is_read(
  readings: [Reading],
  part: Part,
  key: Key,
  parts: [Part],
  text: Str,
  market: [Column],
) {
  require market.size == 0, parts.size == 1, identical(parts[0], part)
  require is_part(part, key, text, market, cells(text).size), totals.are_totals(readings, parts)
  claim are_read(readings, text, cells(text).size)

  prove every row in 1..cells(text).size {
    is_in_part(text, market, row, key) == not is_blank(text, row)
  }

  prove every reading in readings { identical(part.readings.get(reading.month), some(reading)) }
  prove every month, own in part.readings {
    any reading in readings { identical(reading, own) }
  } by {
    prove totals.some_have(parts, month) and totals.all_have(parts, month)
  }
}
