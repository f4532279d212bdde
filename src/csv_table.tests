import ./samples { reading_at, through, trail_of }

fn rows_of(series: Series) -> List<Text> { render(series).lines()[1..].map(line => "{line}") }

test "a missing month has only its date, and no openings have no ratio" {
  trail = trail_of([reading_at(288, 8040.0, 1250.0), reading_at(290, 7925.0, 0.0)])
  expect render(Series.of(trail, keeps_season: false)) == """
    month,openings,applicants,applicants_per_opening,adjusted
    2024-01,1250,8040,6.432,no
    2024-02,,,,
    2024-03,0,7925,,no

    """
}

test "the ratio is taken before rounding, and no number has a comma or an exponent" {
  trail = through([(10.004, 1.0006), (1e15, 1e-6), (1e-6, 1e15), (0.0, 5.0), (0.0, 0.0)])
  expect rows_of(Series.of(trail, keeps_season: true)) == [
    "2000-01,1.001,10,9.998,no",
    "2000-02,0.000001,1000000000000000,1000000000000000000000,no",
    "2000-03,1000000000000000,0.000001,0.000000000000000000001,no",
    "2000-04,5,0,0,no",
    "2000-05,0,0,,no",
  ]
}

test "the last column says whether the figures are adjusted, and whether that's rough" {
  (months, openings, keeps_season, ending) = each(
    (60, 2.0, false, "2,6,3,yes"),
    (59, 2.0, false, "2,6,3,rough"),
    (35, 2.0, false, "2,6,3,no"),
    (60, 2.0, true, "2,6,3,no"),
    (60, 0.0, false, "0,6,,no"),
  )
  series = Series.of(through(List.filled(months, (6.0, openings))), keeps_season)
  expect rows_of(series) == series.plotted.readings.map(reading => "{reading.month},{ending}")
}
