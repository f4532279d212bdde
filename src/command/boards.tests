// Made-up boards that the command's tests share.
import time { YearMonth }
import ../samples

pub const board: Str = embed "../../examples/board.csv"

// `offset` counts months from Jan 2019, and a figure that's none is left blank.
pub data Row { offset: Int, openings: Int?, applicants: Int? }

pub fn Row.month(self) -> YearMonth { samples.month_at(19 * 12 + @offset) }

pub fn row_at(offset: Int, openings: Int) -> Row {
  Row { offset, openings, applicants: 5000 + 10 * offset }
}

// `figures` has openings and applicants for each month from January of `year` on.
pub fn rows_from(year: Int, figures: Str) -> List<Row> {
  pairs = figures.words().list()
  List.filled_by(pairs.size, index => {
    (openings, applicants) = pairs[index].cut(',')
    Row {
      offset: 12 * (year - 2019) + index,
      openings: openings.to_int(),
      applicants: applicants?.to_int(),
    }
  })
}

// Openings are 1,000 until Mar 2020, and 600 from then on.
pub fn fall(count: Int) -> List<Row> {
  List.filled_by(count, offset => row_at(offset, if offset < 15 { 1000 } else { 600 }))
}

// The same fall, with Januaries a fifth high and Decembers a fifth low.
pub fn seasonal_fall(count: Int) -> List<Row> {
  fifths = [6, 5, 5, 5, 5, 5, 5, 5, 5, 5, 5, 4]
  fall(count)
    .map(row => Row { ..row, openings: row.openings.map(n => n / 5 * fifths[row.offset % 12]) })
}

pub fn with_blank(take rows: List<Row>, offset: Int) -> List<Row> {
  rows[offset].openings = none
  rows
}

pub type Offset = Int where 0 <= it < 48
pub type Flaw = no_row | blank_openings | blank_applicants | zero_openings | zero_applicants
pub type Flaws = List<(Offset, Flaw)> where it.size <= 6

pub fn with_flaws(take rows: List<Row>, flaws: Flaws) -> List<Row> {
  for (offset, flaw) in flaws {
    index = rows.find_where(row => row.offset == offset) else continue
    match flaw {
      :no_row => _ = rows.remove(index)
      :blank_openings => rows[index].openings = none
      :blank_applicants => rows[index].applicants = none
      :zero_openings => rows[index].openings = 0
      :zero_applicants => rows[index].applicants = 0
    }
  }

  rows
}

pub const steady_year = """
  1000,7500 1050,6600 1100,6300 1100,6000 1050,6000 1000,6000
  950,5700 1000,5700 1050,6300 1000,6000 900,5400 800,4500

  """

pub const wide_circle = """
  1681,10830 1407,11187 1420,11539 1440,11883 1465,12214 1497,12531
  1534,12830 1576,13109 1622,13364 1673,13594 1728,13796 1428,13968
  2214,14110 1906,14221 1969,14298 2031,14343 2094,14356 2155,14335
  2215,14283 2272,14201 2327,14089 2378,13949 2424,13784 1973,13595
  3004,13386 2535,13159 2560,12918 2580,12664 2593,12402 2599,12135
  2599,11865 2593,11598 2580,11336 2560,11082 2535,10841 2003,10614
  2960,10405 2424,10216 2378,10051 2327,9911 2272,9799 2215,9717
  2155,9665 2094,9644 2031,9657 1969,9702 1906,9779 1476,9890
  2142,10032 1728,10204 1673,10406 1622,10636 1576,10891 1534,11170
  1497,11469 1465,11786 1440,12117 1420,12461 1407,12813 1121,13170
  """

pub const crowded_tangle = """
  5219,37677 5221,33484 5499,31821 5427,29707 5283,30289 4989,30460
  4859,29545 4951,29053 5229,31310 5064,28802 4679,25980 3853,22669
  5240,38477 5260,33733 5434,31707 5342,30541 5201,30093 5001,30411
  4869,30083 4983,29756 5063,30418 5064,29094 4560,26640 3864,22695
  5173,37144 5258,32965 5434,31576 5477,29953 5206,30149 4963,30491
  4842,29894 4921,29321 5141,30945 5144,29311 4577,26634 3862,22118
  5249,36725 5271,33137 5476,31875 5301,30453 5229,29668 5012,30620
  4848,29880 4920,29213 5147,30345 5010,29140 4601,26716 3874,22565
  """
