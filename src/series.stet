// The months that are shown, and their figures.
import ./averages { Smoothed, Window }
import ./grid { Grid }
import ./seasons { times_listed, times_without_zero }
import ./trail { Period, Reading, Trail }

pub type Season = removed(is_rough: Bool) | kept | too_little_history | too_many_zeros

// `monthly` has each month's own figures, once any season is removed and before any averaging.
// If the plotted figures are averages, `windows` has what each was made from, which may include
// months before the period.
pub type Series {
  pub readonly reported: Trail,
  pub readonly monthly: Trail,
  pub readonly plotted: Trail,
  pub readonly season: Season,
  windows: List<Window>?,
}
  claim @monthly.has_same_months_as(@reported) and @plotted.has_same_months_as(@reported)

  // No figure is changed unless the season or the averaging says so.
  claim if @season is not :removed(_) { identical(@monthly, @reported) }
  claim if @windows is none { identical(@plotted, @monthly) }

pub fn Series.is_averaged(self) -> Bool { @windows is not none }

pub fn Series.of(reported: Trail, keeps_season: Bool, is_averaged: Bool = false) -> Series {
  claim identical(result.reported, reported) and result.is_averaged() == is_averaged
  claim if is_averaged { averages.are_averages(result.plotted, result.monthly) }

  // The season is removed just when it's wanted, and each calendar month counts three times.
  claim (result.season is :kept) == keeps_season
  claim (result.season is :removed(_))
    == (not keeps_season and every month in 1..=12 { times_without_zero(reported, month) >= 3 })

  claim if result.season is :removed(is_rough) {
    is_rough == any month in 1..=12 { times_without_zero(reported, month) < 5 }
  }

  // Zeros are blamed only if the history would be long enough with them.
  claim (result.season is :too_little_history)
    == (not keeps_season and any month in 1..=12 { times_listed(reported, month) < 3 })

  (monthly, season) = without_season(reported, keeps_season)
  if not is_averaged {
    return Series { reported, monthly, plotted: monthly, season, windows: none }
  }

  Smoothed { averages: plotted, windows } = averages.smooth(monthly)
  Series { reported, monthly, plotted, season, windows }
}

// Returns where the plotted months are, before their averages are rounded.
pub fn Series.grid(self) -> Grid {
  windows = @windows else return Grid.of(@plotted.readings.map(reading => [reading]))
  Grid.of(windows.map(window => window.readings))
}

fn without_season(reported: Trail, keeps_season: Bool) -> (Trail, Season) {
  if keeps_season { return (reported, :kept) }
  if not seasons.is_long_enough(reported) { return (reported, :too_little_history) }
  adjusted = seasons.adjust(reported) else return (reported, :too_many_zeros)
  (adjusted, :removed(is_rough: seasons.is_rough(reported)))
}

// Returns none if no month is in the period. The season and the averages still come from the whole
// history.
pub fn Series.within(take self, period: Period) -> Series? {
  claim (result is not none) == @plotted.readings.any(reading => period.has(reading.month))

  // A period only leaves months out. It changes no figure, nor what's said of them.
  claim if result is some(part) {
    identical(part.plotted.readings, @plotted.readings.filter(each => period.has(each.month)))
      and identical(part.monthly.readings, @monthly.readings.filter(each => period.has(each.month)))
      and identical(
        part.reported.readings,
        @reported.readings.filter(each => period.has(each.month)),
      )
      and part.season == @season
      and part.is_averaged() == @is_averaged()
  }

  proof same_months_are_kept(@plotted.readings, @reported.readings, period)
  proof same_months_are_kept(@monthly.readings, @reported.readings, period)

  // The windows are cut in place, since copying each one is slow for a long history.
  var windows = take @windows
  if edit windows is some(all) { all.retain(window => period.has(window.month)) }
  Series {
    reported: try @reported.within(period),
    monthly: try @monthly.within(period),
    plotted: try @plotted.within(period),
    season: @season,
    windows,
  }
}

proof fn same_months_are_kept(a: [Reading], b: [Reading], period: Period) {
  require a.size == b.size, every i in 0..a.size { a[i].month == b[i].month }

  spec kept_a = a.filter(each => period.has(each.month))
  spec kept_b = b.filter(each => period.has(each.month))
  claim kept_a.size == kept_b.size
    and every i in 0..kept_a.size { kept_a[i].month == kept_b[i].month }

  if a.size > 0 {
    same_months_are_kept(a[..a.size - 1], b[..b.size - 1], period)
  }
}
