// When the command removes the season, and what the chart says about it.
import server/scenarios { run_command }
import ../main { with_tool }
import ../trail { month_text }
import ./boards {
  Flaws, Row, board, fall, row_at, rows_from, seasonal_fall, wide_circle, with_blank, with_flaws,
}
import ./runs { adjusted, left_raw, printed_chart, rough, saved_chart, too_many_zeros, too_short }

test "the chart says whether the season was removed" with scenarios {
  with_tool(() => {
    expect run_command("", input: board).stdout.contains(". Seasonally adjusted.</text>")
    expect run_command("in").stdout
      .contains("adjusted: that needs each calendar month three times.")

    raw = printed_chart("--raw", input: board)
    expect raw.svg.contains(". Not seasonally adjusted.</text>")
    expect raw.svg.contains("Jan 2014: 12,574 openings, 63,867 applicants")
  })
}

fn dots_as_reported(rows: [Row]) -> List<Text> {
  rows.filter_map(row => {
    (openings, applicants) = ((try row.openings).with_commas(), (try row.applicants).with_commas())
    "{month_text(row.month())}: {openings} openings, {applicants} applicants"
  })
}

fn openings_in(hover_texts: [Text]) -> List<Text> {
  hover_texts.map(text => "{text.cut_text(" openings").0}")
}

test "a fall in the second of two years isn't drawn as a boom in the first" with scenarios {
  with_tool(() => {
    (options, words) = each(("", too_short), ("--raw", left_raw))
    image = saved_chart(fall(24), options)
    expect image.dots == dots_as_reported(fall(24))
    expect image.season_words() == words
    expect image.has_label("Jan 2019", "most openings (tied)")
    expect image.has_label("Apr 2020", "fewest openings (tied)")
  })
}

test "part of each year isn't adjusted as if it were all of it" with scenarios {
  with_tool(() => {
    rows =
      [0, 12, 24].flat_map(at => [row_at(at, 1000), row_at(at + 1, 1100), row_at(at + 2, 1300)])
    image = saved_chart(rows)
    expect image.dots == dots_as_reported(rows)
    expect image.season_words() == too_short
  })
}

test "one month short of three years is drawn as reported" with scenarios {
  with_tool(() => {
    rows = each(seasonal_fall(35), with_blank(seasonal_fall(36), 18))
    image = saved_chart(rows)
    expect image.dots == dots_as_reported(rows)
    expect image.season_words() == too_short
  })
}

test "with each calendar month three times, the season goes and the fall stays" with scenarios {
  with_tool(() => {
    (rows, wanted) = each(
      (seasonal_fall(36), fall(36)),
      (with_blank(seasonal_fall(37), 12), with_blank(fall(37), 12)),
    )
    image = saved_chart(rows)
    expect openings_in(image.dots) == openings_in(dots_as_reported(wanted))
    expect image.season_words() == adjusted
    expect image.has_label("Jan 2019", "most openings (tied)")
    expect image.has_label("Apr 2020", "fewest openings (tied)")
  })
}

// The same rows for a board that began a year earlier, so that it has gained more applicants.
fn older(rows: [Row]) -> List<Row> {
  rows.map(row => Row { ..row, applicants: row.applicants.map(n => n + 120) })
}

fn after_a_year_of_zeros(rows: [Row]) -> List<Row> {
  older(List.filled_by(12, month => row_at(month - 12, 0)) + rows)
}

test "a year of zeros doesn't turn a later fall into a boom" with scenarios {
  with_tool(() => {
    rows = after_a_year_of_zeros(fall(24))
    image = saved_chart(rows)
    expect image.dots == dots_as_reported(rows)
    expect image.season_words() == too_many_zeros
    expect image.has_label("Jan 2019", "most openings (tied)")
    expect not image.svg.contains("rough")
  })
}

test "in just three years, one zero leaves both measures as reported" with scenarios {
  with_tool(() => {
    var rows = older(seasonal_fall(36))
    rows[18].applicants = 0
    image = saved_chart(rows)
    expect image.dots == dots_as_reported(rows)
    expect image.season_words() == too_many_zeros
    expect not image.svg.contains("rough")
  })
}

test "three years after a year of zeros are adjusted, and the zeros stay" with scenarios {
  with_tool(() => {
    image = saved_chart(after_a_year_of_zeros(seasonal_fall(36)))
    expect openings_in(image.dots) == openings_in(dots_as_reported(after_a_year_of_zeros(fall(36))))
    expect image.season_words() == adjusted
    expect image.notes() == rough
  })
}

test "a fall after the first of just three years comes with a warning" with scenarios {
  with_tool(() => {
    var rows = older(seasonal_fall(36))
    (rows[12].openings, rows[13].openings, rows[14].openings) = (720, 600, 600)
    image = saved_chart(rows)
    expect image.season_words() == adjusted
    expect image.notes() == rough
  })
}

test "five full years need no warning" with scenarios {
  with_tool(() => {
    image = saved_chart(rows_from(2019, wide_circle))
    expect image.season_words() == adjusted and image.dots.size == 60
    expect image.notes().starts_with("Loop: May 2019 to Aug 2023, ")
    expect not image.svg.contains("rough")
  })
}

// Returns how often the rarest calendar month has both of its figures at `least` or more.
fn full_years(rows: [Row], least: Int) -> Int {
  var counts = [0; 12]
  for row in rows {
    (some(openings), some(applicants)) = (row.openings, row.applicants) else continue
    if openings >= least and applicants >= least { counts[row.offset % 12] += 1 }
  }

  counts.min() else panic("there are twelve")
}

// The histories are close to three years long, so that one flaw often decides the matter.
test "a chart is adjusted just if each calendar month counts three times, or else is as reported" (
  flaws: Flaws,
) with scenarios {
  with_tool(() => {
    rows = with_flaws(seasonal_fall(each(35, 36, 42, 48)), flaws)
    image = saved_chart(rows)
    if full_years(rows, least: 1) >= 3 {
      expect image.season_words() == adjusted
    } else {
      is_long_enough = full_years(rows, least: 0) >= 3
      expect image.season_words() == if is_long_enough { too_many_zeros } else { too_short }
      expect image.dots == dots_as_reported(rows)
    }

    raw = saved_chart(rows, "--raw")
    expect raw.season_words() == left_raw
    expect raw.dots == dots_as_reported(rows)
  })
}

test "the last note is a warning just if the chart is adjusted from under five full years" (
  flaws: Flaws,
) with scenarios {
  with_tool(() => {
    rows = with_flaws(seasonal_fall(each(36, 59, 60, 72)), flaws)
    image = saved_chart(rows)
    is_rough = 3 <= full_years(rows, least: 1) < 5
    expect image.notes().ends_with(rough) == is_rough and image.svg.contains("rough") == is_rough
    expect not saved_chart(rows, "--raw").svg.contains("rough")
  })
}
