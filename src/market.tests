// Compares what's read from made-up exports with a plain model, which works in whole cents.
import random
import ./input
import ./samples { month_at, reading_at }
import ./trail { Reading }

type Sector = care | nursing | retail
type Region = north | south
type Offset = Int where 0 <= it < 4

data Row { offset: Offset, sector: Sector, region: Region, cents: Int?, is_garbled: Bool = false }

type Flaw = lost | blank | repeated | garbled | part_lost | part_blank
type Flaws = List<(Offset, Sector, Region, Flaw)> where it.size <= 4

// Returns a row for each month, sector and region, but for the flaws, in a random order.
fn export_with(flaws: Flaws, edit rng: random.Rng) -> List<Row> {
  var rows = List<Row>()
  for offset in 0..4 {
    for sector in Sector.all {
      for region in Region.all {
        rows.push(Row { offset, sector, region, cents: rng.below(500) })
      }
    }
  }

  for (offset, sector, region, flaw) in flaws {
    rows = rows.flat_map(row => {
      is_hit = (row.sector, row.region) == (sector, region)
        and (row.offset == offset or flaw is :part_lost | :part_blank)
      if is_hit { spoiled(row, flaw) } else { [row] }
    })
  }

  rng.shuffle(edit rows)
  rows
}

fn spoiled(row: Row, flaw: Flaw) -> List<Row> {
  match flaw {
    :lost | :part_lost => []
    :blank | :part_blank => [Row { ..row, cents: none }]
    :repeated => [row, row]
    :garbled => [Row { ..row, is_garbled: true }]
  }
}

fn spelled(word: Str, edit rng: random.Rng) -> Text {
  if rng.chance(0.5) { word } else { " {word.upper_ascii()} " }
}

fn text_of(rows: [Row], edit rng: random.Rng) -> Text {
  var text = "region,month,openings,sector,applicants\n"
  for row in rows {
    (region, sector) = (spelled(row.region.name, edit rng), spelled(row.sector.name, edit rng))
    figure = row.cents.map(cents => "{cents / 100}.{(cents % 100).zero_pad(2)}") else ""
    openings = if row.is_garbled { "n/a" } else { figure }
    text.add("{region},{month_at(row.offset)},{openings},{sector},1\n")
  }

  text
}

// Both columns are named. One with no chosen values is summed, and the other may be too.
data Wish { sectors: List<Sector>, region: Region?, sums_both: Bool }

fn Wish.choices(self, edit rng: random.Rng) -> List<Choice> {
  var pairs: List<(Text, Text)> = @sectors.map(sector => ("sector", "{sector.name}"))
  if @region is some(region) { pairs.push(("region", region.name)) }
  var choices: List<Choice> =
    pairs.map(((name, value)) => :only((spelled(name, edit rng), spelled(value, edit rng))))
  if @sums_both or @sectors.is_empty() { choices.push(:sum("Sector")) }
  if @sums_both or @region is none { choices.push(:sum("Region")) }
  rng.shuffle(edit choices)
  choices
}

fn Wish.keeps(self, row: Row) -> Bool {
  (@sectors.is_empty() or @sectors.has(row.sector)) and (@region is none or @region == row.region)
}

fn is_refused(rows: [Row], wish: Wish) -> Bool {
  kept = rows.filter(row => wish.keeps(row))
  wish.sectors.any(sector => not rows.any(row => row.sector == sector))
    or (wish.region is some(region) and not rows.any(row => row.region == region))
    or kept.any(row => row.is_garbled)
    or Set.of(kept.map(row => (row.offset, row.sector, row.region))).size < kept.size
}

test "totals, missing months and refusals agree with a plain model" (
  flaws: Flaws,
  wish: Wish,
  seed: u32,
) {
  var rng = random.new(seed)
  rows = export_with(flaws, edit rng)
  history = input.read_history(
    text_of(rows, edit rng),
    columns_of(wish.choices(edit rng)),
  ) catch _ {
    expect is_refused(rows, wish)
    return
  }

  expect not is_refused(rows, wish)
  kept = rows.filter(row => wish.keeps(row))
  parts = Set.of(kept.map(row => (row.sector, row.region)))
  var readings = List<Reading>()
  for offset in 0..4 {
    full = kept.filter(row => row.offset == offset and row.cents is not none)
    if 0 < full.size == parts.size {
      cents = full.filter_map(row => row.cents).sum()
      readings.push(reading_at(offset, F64(parts.size), F64.from_decimal(cents, -2)))
    }

    named = history.shortfalls.filter(each => each.month == month_at(offset))
    expect named.size == Int(0 < full.size < parts.size)
    for shortfall in named {
      expect parts.any(((sector, region)) => {
        shortfall.part.lower_ascii() == "region \"{region.name}\", sector \"{sector.name}\""
          and not full.any(row => (row.sector, row.region) == (sector, region))
      })
    }
  }

  expect (history.trail?.readings else []) == readings
}
