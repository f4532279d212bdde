// How the command's tests run it, and the answers that they look for.
import time { YearMonth }
import server/scenarios { CommandResult, read_file, run_command, write_file }
import ../picture { Picture }
import ../trail { month_text }
import ./boards { Row }

pub fn write_board(rows: [Row]) {
  var text = "month,openings,applicants\n"
  for row in rows {
    cells = [row.openings, row.applicants].map(figure => figure.map(n => "{n}") else "")
    text.add("{row.month()},{cells.join(",")}\n")
  }

  write_file("board.csv", text)
}

pub fn read_chart() -> Picture {
  Picture.of(read_file("chart.svg") else panic("the chart was saved"))
}

// Writes these rows to board.csv, and draws them.
pub fn saved_chart(rows: [Row], options: Str = "") -> Picture {
  write_board(rows)
  expect run_command("{options} board.csv -o chart.svg") == CommandResult { exit_code: 0 }
  read_chart()
}

pub fn printed_chart(options: Str, input: Str = "") -> Picture {
  Picture.of(run_command(options, input).stdout)
}

// Runs the tool on an export with these rows.
pub fn run_on(rows: Str, options: Str) -> CommandResult {
  write_file("export.csv", "{rows}\n")
  run_command("export.csv {options}")
}

pub fn refusal(exit_code: u8, message: Str) -> CommandResult {
  CommandResult { exit_code, stderr: "trail: {message}\n" }
}

pub fn shortfall(month: Str, part: Str) -> Text {
  "trail: {month} has no total, as {part} lacks a figure\n"
}

pub const table_header = "month,openings,applicants,applicants_per_opening,adjusted\n"

pub fn table_of(rows: [Str]) -> Text { table_header + rows.map(row => "{row}\n").join("") }

// Returns the hover text that each month with figures in a table should have.
pub fn dots_in_table(text: Str) -> List<Text> {
  text.lines()[1..].filter_map(line => {
    [date, openings, applicants, _, _] = line.split(',').list() else panic("it has five cells")
    if openings == "" { return none }
    month = month_text(YearMonth.parse(date) else panic("it's a month"))
    "{month}: {openings.with_commas()} openings, {applicants.with_commas()} applicants"
  })
}

pub const adjusted = "Seasonally adjusted."
pub const too_short = "Not seasonally adjusted: that needs each calendar month three times."

pub const too_many_zeros =
  "Not seasonally adjusted: that needs each calendar month three times without a zero."

pub const left_raw = "Not seasonally adjusted."
pub const rough = "The seasonal adjustment is rough, as it rests on fewer than five full years."
