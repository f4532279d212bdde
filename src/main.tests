// These tests run the real main on a simulated machine. Those on one subject, such as seasons or
// exports, are in command/.
import server/scenarios { CommandResult, read_file, run_command, start_command, write_file }
import ./samples
import ./command/boards { Flaws, board, crowded_tangle, rows_from, seasonal_fall, with_flaws }
import ./command/runs {
  adjusted, dots_in_table, printed_chart, refusal, rough, saved_chart, table_of,
}

const months = "month,openings,applicants\n2024-04,30,5\n2024-01,10,9\n2024-02,20,8\n2024-05,25,2\n"

pub fn with_tool(scene: fn()) {
  scenarios.run(main, autostart: false, files: [("in", months)], scene)
}

test "the chart is the same from a file or a pipe, printed or saved" with scenarios {
  with_tool(() => {
    image = run_command("in").stdout
    expect image.starts_with("<svg ") and image.ends_with("</svg>\n")
    expect run_command("", input: months).stdout == image
    expect run_command("in -o out.svg").stdout == ""
    expect read_file("out.svg") == image
  })
}

test "a missing month is left out of the line, and named" with scenarios {
  with_tool(() => {
    image = printed_chart("in")
    expect image.svg.count(`class="month"`) == 4 and image.svg.count(`class="line"`) == 2
    expect image.svg.contains("where months are missing: Mar 2024.")
  })
}

test "a crowded inset dates its earliest dot" with scenarios {
  with_tool(() => {
    image = saved_chart(rows_from(2015, crowded_tangle))
    expect image.inset_dates == ["Jun 2015"] and not image.svg.contains("The inset shows")
    expect image.season_words() == adjusted and image.notes().ends_with(rough)
  })
}

const dotless_tangle = """
  101,660 98,637 99,630 98,618 100,585 92,635
  98,617 91,604 93,626 86,603 84,562 74,479
  101,763 86,696 97,687 95,679 95,650 93,677
  84,645 96,630 101,656 92,604 86,563 79,500
  """

test "an inset with no dot is dated by a note" with scenarios {
  with_tool(() => {
    image = saved_chart(rows_from(2015, dotless_tangle))
    expect image.inset_dates is some([])
    expect image.svg.contains(">The inset shows lines from May 2015 to Oct 2016.</text>")
  })
}

test "the table goes where the chart would" with scenarios {
  with_tool(() => {
    printed = run_command("in --table").stdout
    expect printed.lines()[1..4] == ["2024-01,10,9,0.9,no", "2024-02,20,8,0.4,no", "2024-03,,,,"]
    expect run_command("in --table -o out.csv") == CommandResult { exit_code: 0 }
    expect read_file("out.csv") == printed
    expect run_command("in --table -o in") == refusal(2, "--out would overwrite the input")
    expect run_command("in --table -o ./in") == refusal(2, "--out would overwrite the input")
    expect read_file("in") == months
    expect run_command("in --table -o no/out.csv").stderr.contains("can't write the table")
  })
}

test "a spreadsheet's own CSV is read, with its dates, blanks and other columns" with scenarios {
  with_tool(() => {
    lines = [
      "\u{feff}Applicants,% change, Month ,OPENINGS,% change",
      `7925,"-1,4",2024-03-31, 1310 ,4.8`,
      ",,,,",
      "8040,,2024-01-01,1250,",
      "8100,0.7,2024-02-29,,",
    ]
    write_file("sheet.csv", lines.join("\r\n") + "\r\n")
    expect run_command("sheet.csv --table") == CommandResult {
      stdout: table_of(["2024-01,1250,8040,6.432,no", "2024-02,,,,", "2024-03,1310,7925,6.05,no"]),
    }
  })
}

test "the table has the chart's months and figures" (flaws: Flaws) with scenarios {
  with_tool(() => {
    options = each("", "--raw")
    image = saved_chart(with_flaws(seasonal_fall(48), flaws), options)
    expect dots_in_table(run_command("{options} board.csv --table").stdout) == image.dots
  })
}

test "the first, last and extreme months are written on the chart" with scenarios {
  with_tool(() => {
    image = printed_chart("in")
    for (month, role) in [
      ("Jan 2024", "first month"),
      ("Jan 2024", "fewest openings"),
      ("Jan 2024", "most applicants"),
      ("Apr 2024", "most openings"),
      ("May 2024", "last month"),
      ("May 2024", "fewest applicants"),
    ] {
      expect image.has_label(month, role)
    }
  })
}

test "a title can't add markup" with scenarios {
  with_tool(() => {
    expect run_command("in --title R&D<b>").stdout.contains(">R&amp;D&lt;b&gt;</text>")
  })
}

test "each failure has its exit code, and leaves the files alone" with scenarios {
  with_tool(() => {
    expect run_command("-o in", input: "a\n") == refusal(1, "the header has no column called month")
    expect run_command("-o in", input: "month,openings,applicants\n")
      == refusal(1, "no month has both openings and applicants")
    expect run_command("x") == refusal(2, "\"x\": no such file or folder")
    expect run_command("in -o ./in") == refusal(2, "--out would overwrite the input")
    expect run_command("in -o no/out.svg").exit_code == 3
    expect read_file("in") == months
  })
}

test "damaged input is drawn or refused" (position: u16, new_byte: u8?) {
  var damaged = copy months.bytes
  index = Int(position) % damaged.size
  if new_byte is some(byte) { damaged[index] = byte } else { damaged.truncate(index) }
  history = input.read_history(system.decode_file_name(damaged), []) catch _ { return }
  trail = history.trail else return
  image = svg.render(chart.lay_out(Series.of(trail, keeps_season: false)), "")
  expect not image.contains("NaN") and not image.contains("Infinity")
}

table Amount     | text: Str {
  blank          | ""
  zero           | "0"
  smallest       | "0.000001"
  one            | "1"
  nearly_one     | "1.0000000003"
  nearly_largest | "999999999999999"
  largest        | "1e15"
}

test "figures of any allowed size are drawn" (
  rows: List<(Amount, Amount)>,
  keeps_season: Bool,
  is_averaged: Bool,
) {
  var text = "month,openings,applicants\n"
  (copies, most) = each((3, 40), (12, 72))  // The longer is often enough to adjust, despite blanks.
  for index, (openings, applicants) in List.filled(copies, rows).join([]).first_items(most) {
    text.add("{samples.month_at(index)},{openings.text},{applicants.text}\n")
  }

  trail = input.read_history(text, []).trail else return
  image = svg.render(chart.lay_out(Series.of(trail, keeps_season, is_averaged)), "")
  expect not image.contains("NaN") and not image.contains("Infinity")
  expect image.contains(">first month<") and image.contains(">last month<")
}

test "a reader that goes away ends the tool with 141" with scenarios {
  with_tool(() => {
    process = start_command("in")
    process.close_output()
    expect process.wait_for_exit(1m) == 141
  })
}
