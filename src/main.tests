// These tests run the real main on a simulated machine.
import server/scenarios { CommandResult, read_file, run_command, start_command }
import ./samples

const months = "month,openings,applicants\n2024-04,30,5\n2024-01,10,9\n2024-02,20,8\n2024-05,25,2\n"
const board: Str = embed "../examples/board.csv"

fn with_tool(scene: fn()) {
  scenarios.run(main, autostart: false, files: [("in", months)], scene)
}

fn refusal(exit_code: u8, message: Str) -> CommandResult {
  CommandResult { exit_code, stderr: "trail: {message}\n" }
}

test "the chart is the same from a file or a pipe, printed or saved" with scenarios {
  with_tool(() => {
    image = run_command("in").stdout
    expect image.starts_with("<svg ") and image.ends_with("</svg>\n")
    expect run_command("", input: months).stdout == image
    expect run_command("in -o out.svg").stdout == ""
    expect read_file("out.svg") == image
  })
}

test "a missing month is left out of the line, and named" with scenarios {
  with_tool(() => {
    image = run_command("in").stdout
    expect image.count(`class="month"`) == 4 and image.count(`class="line"`) == 2
    expect image.contains("where months are missing: Mar 2024.")
  })
}

test "the chart says whether the season was removed" with scenarios {
  with_tool(() => {
    expect run_command("", input: board).stdout.contains(". Seasonally adjusted.</text>")
    expect run_command("in").stdout.contains("adjusted: that needs each calendar month twice.")

    raw = run_command("--raw", input: board).stdout
    expect raw.contains(". Not seasonally adjusted.</text>")
    expect raw.contains("Jan 2014: 12,574 openings, 63,867 applicants")
  })
}

test "a crossing cuts the earlier line in two" with scenarios {
  with_tool(() => {
    rows = "month,openings,applicants\n2024-01,0,0\n2024-02,4,4\n2024-03,4,0\n2024-04,0,4\n"
    image = run_command("", input: rows).stdout
    expect image.count(`class="line"`) == 4 and image.contains("crosses itself once")
    expect image.count(`class="loop"`) == 0 and image.contains("No loop stands out")
  })
}

test "the first, last and extreme months are written on the chart" with scenarios {
  with_tool(() => {
    labels = run_command("in").stdout.lines().filter(line => line.contains(`class="label"`))
    for (month, role) in [
      ("Jan 2024", "first month"),
      ("Jan 2024", "fewest openings"),
      ("Jan 2024", "most applicants"),
      ("Apr 2024", "most openings"),
      ("May 2024", "last month"),
      ("May 2024", "fewest applicants"),
    ] {
      expect labels.any(line => line.contains(">{month}<") and line.contains(">{role}<"))
    }
  })
}

test "the example's one large loop is shaded, labeled and described" with scenarios {
  with_tool(() => {
    image = run_command("", input: board).stdout
    expect image.count(`class="loop"`) == 1 and image.contains(">Loop</text>")
    expect image.contains(">Loop: May 2020 to Apr 2025, counterclockwise, about")
  })
}

test "a title can't add markup" with scenarios {
  with_tool(() => {
    expect run_command("in --title R&D<b>").stdout.contains(">R&amp;D&lt;b&gt;</text>")
  })
}

test "each failure has its exit code, and leaves the files alone" with scenarios {
  with_tool(() => {
    expect run_command("-o in", input: "a\n") == refusal(1, "the header has no column called month")
    expect run_command("x") == refusal(2, "\"x\": no such file or folder")
    expect run_command("in -o ./in") == refusal(2, "--out would overwrite the input")
    expect run_command("in -o no/out.svg").exit_code == 3
    expect read_file("in") == months
  })
}

test "damaged input is drawn or refused" (position: u16, new_byte: u8?) {
  var damaged = copy months.bytes
  index = Int(position) % damaged.size
  if new_byte is some(byte) { damaged[index] = byte } else { damaged.truncate(index) }
  trail = input.read_trail(damaged.utf8_lossy()) catch _ { return }
  image = svg.render(chart.lay_out(trail, keeps_season: false), "")
  expect not image.contains("NaN") and not image.contains("Infinity")
}

table Amount     | text: Str {
  blank          | ""
  zero           | "0"
  smallest       | "0.000001"
  one            | "1"
  nearly_one     | "1.0000000003"
  nearly_largest | "999999999999999"
  largest        | "1e15"
}

test "figures of any allowed size are drawn" (rows: List<(Amount, Amount)>, keeps_season: Bool) {
  var text = "month,openings,applicants\n"
  for index, (openings, applicants) in (rows + rows + rows).first_items(40) {
    text.add("{samples.month_at(index)},{openings.text},{applicants.text}\n")
  }

  trail = input.read_trail(text) catch :no_months { return }
  image = svg.render(chart.lay_out(trail, keeps_season), "")
  expect not image.contains("NaN") and not image.contains("Infinity")
  expect image.contains(">first month<") and image.contains(">last month<")
}

test "a reader that goes away ends the tool with 141" with scenarios {
  with_tool(() => {
    process = start_command("in")
    process.close_output()
    expect process.wait_for_exit(1m) == 141
  })
}
