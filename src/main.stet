// trail [FILE] [-o FILE] [--title TEXT] [--raw] [--smooth] [--only COLUMN=VALUE]...
//   [--sum COLUMN]... [--from MONTH] [--to MONTH] [--table]
import cli
import io
import system
import time { YearMonth }
import ./chart
import ./csv_table
import ./input
import ./market { Choice }
import ./series { Series }
import ./sheet
import ./svg
import ./totals { Shortfall }
import ./trail { Period }

// An option's month is written as one in the file is.
data Month { value: YearMonth }

Month is Shown {
  fn text(self) -> Text { "{@value}" }
}

Month is FromText {
  misfit = "must look like 2024-03 or 2024-03-01"
  fn read(text: Str) -> Month? { Month { value: try input.parse_month(text.trim()) } }
}

// Draws monthly job openings against applicants as an SVG, with the months joined in order.
data Options {
  file: cli.FileOrDash?,  // CSV with the columns month, openings and applicants (default: stdin)
  out: cli.FileOrDash?,  // where to save the SVG or the table (default: stdout)
  title: Text = "Jobs and applicants",  // the chart's heading
  raw: Bool,  // keep the seasonal swing, as for figures that are already adjusted
  smooth: Bool,  // plot each month at its average with the two months before it
  choices: List<Choice>,
  from: Month?,    // the first month to show, such as 2025-01
  to: Month?,      // the last month to show
  as_table: Bool,  // write the plotted figures as CSV, in place of the SVG
}
  where not (from is some(first) and to is some(last) and first.value > last.value),
    "--from is after --to",
    not market.columns_of(choices).any(column => column.is_reserved()),
    "rows can't be chosen or summed by month, openings or applicants"

Options is cli.Cli {
  file as "FILE",
  out as "-o --out",
  title as "--title TEXT",
  from as "--from MONTH",
  to as "--to MONTH",
  as_table as "--table"
}

fn Options.period(self) -> Period { Period { from: @from?.value, to: @to?.value } }

type Failure { exit_code: u8, message: Text }

// With no `source` the input is standard input, which may be redirected from a file.
fn is_input(path: Path, source: Path?) -> Bool {
  if source is some(named) { return io.is_same_file(named, path) }
  :ok(redirected) = system.Stdin.stat_file() else return false
  io.stat(path) is some(file) and file.is_same_file(redirected)
}

fn read_text(options: Options) -> Text {
  source = options.file?.path()
  if options.out?.path() is some(out) and is_input(out, source) {
    fail Failure { exit_code: 2, message: "--out would overwrite the input" }
  }

  // Other columns may be in any encoding. Bytes that aren't UTF-8 are escaped as they are in an
  // option, since replacing them could make two parts seem to be one.
  system.decode_file_name(io.reader_or_stdin(source).read_all())
}

fn report_shortfalls(shortfalls: [Shortfall], period: Period) {
  for Shortfall { month, part } in shortfalls {
    if not period.has(month) { continue }
    Log.line("trail: {month} has no total, as {system.unquoted_line(part)} lacks a figure")
  }
}

fn run(options: Options) {
  // Each stage is given just what the one before it made, so their claims are about the same chart.
  claim before input.read_history(text, columns) {
    columns == market.columns_of(options.choices) and read_text returned text
  }

  claim before Series.of(reported, keeps_season, is_averaged) {
    keeps_season == options.raw
      and is_averaged == options.smooth
      and any input.read_history(_, _) returned read { identical(read.trail, some(reported)) }
  }

  claim before Series.within(whole, period) {
    period == options.period() and any Series.of(_, _) returned made { identical(made, whole) }
  }

  claim before chart.lay_out(shown) {
    any Series.within(_, _) returned some(part) { identical(part, shown) }
  }

  claim before csv_table.render(shown) {
    any Series.within(_, _) returned some(part) { identical(part, shown) }
  }

  claim before svg.render(drawn, _, _) {
    any chart.lay_out(_) returned laid_out { identical(laid_out, drawn) }
  }

  // A file in which no month has both figures is refused as a mistake in the data, and nothing is
  // written.
  spec chosen = market.columns_of(options.choices)
  claim every read_text(_) returned text {
    if not sheet.has_full_month(text, chosen) {
      fails Failure { exit_code: 1, .. } and io.save_or_print never called
    }
  }

  // Any other file that's read goes on to be drawn.
  claim after input.read_history(text, _) returned _ {
    if sheet.has_full_month(text, chosen) { Series.of called }
  }

  text = read_text(options) catch io.Error(e) { fail Failure { exit_code: 2, message: "{e}" } }
  columns = market.columns_of(options.choices)
  history = input.read_history(text, columns) catch e {
    fail Failure { exit_code: 1, message: e.message() }
  }

  // These come first, since they may be why there's no month to show.
  report_shortfalls(history.shortfalls, options.period())
  trail = history.trail else {
    whose = if columns.is_empty() { "" } else { " for the whole market" }
    fail Failure { exit_code: 1, message: "no month has both openings and applicants{whose}" }
  }

  series = Series.of(trail, keeps_season: options.raw, is_averaged: options.smooth)
  shown = series.within(options.period()) else fail Failure {
    exit_code: 1,
    message: "no month in that period has both openings and applicants",
  }

  (noun, output) = if options.as_table {
    ("table", csv_table.render(shown))
  } else {
    ("chart", svg.render(chart.lay_out(shown), options.title, history.columns))
  }

  io.save_or_print(options.out?.path(), add => add(output)) catch e {
    fail Failure { exit_code: 3, message: "can't write the {noun}: {e}" }
  }
}

fn main() -> u8 {
  claim if run failed Failure { exit_code: 1, .. } { result == 1 }

  options = cli.read<Options>("trail") catch e { return cli.report(e) }
  run(options) catch failure {
    return io.report(failure.exit_code, "trail: {system.unquoted_line(failure.message)}")
  }

  0
}
