// These tests run the real main on a simulated machine. Those on one subject, such as seasons or
// exports, are in command/.
import server/scenarios { CommandResult, read_file, run_command, start_command }
import ./samples
import ./command/boards {
  Flaws, board, crowded_tangle, rows_from, seasonal_fall, steady_year, wide_circle, with_flaws,
}
import ./command/runs {
  adjusted, dots_in_table, printed_chart, read_chart, refusal, rough, run_on, saved_chart,
  shortfall, table_header, table_of, too_short, write_board,
}

const months = "month,openings,applicants\n2024-04,30,5\n2024-01,10,9\n2024-02,20,8\n2024-05,25,2\n"

pub fn with_tool(scene: fn()) {
  scenarios.run(main, autostart: false, files: [("in", months)], scene)
}

test "the chart is the same from a file or a pipe, printed or saved" with scenarios {
  with_tool(() => {
    image = run_command("in").stdout
    expect image.starts_with("<svg ") and image.ends_with("</svg>\n")
    expect run_command("", input: months).stdout == image
    expect run_command("in -o out.svg").stdout == ""
    expect read_file("out.svg") == image
  })
}

test "a missing month is left out of the line, and named" with scenarios {
  with_tool(() => {
    image = printed_chart("in")
    expect image.svg.count(`class="month"`) == 4 and image.svg.count(`class="line"`) == 2
    expect image.svg.contains("where months are missing: Mar 2024.")
  })
}

test "the noise isn't blamed for a loop that a missing month breaks" with scenarios {
  with_tool(() => {
    image = saved_chart(rows_from(2019, wide_circle).filter(row => row.offset != 29))
    expect image.season_words() == adjusted
    expect image.notes()
      == [
        "The trail crosses itself once, with later months bridging over earlier ones.",
        "No unbroken loop stands out from the month-to-month noise.",
        "The line breaks at hollow dots, where months are missing: Jun 2021.",
        "No loop is called out across a break.",
        rough,
      ].join(" ")
  })
}

test "a crowded inset dates its earliest dot" with scenarios {
  with_tool(() => {
    image = saved_chart(rows_from(2015, crowded_tangle))
    expect image.inset_dates == ["Jun 2015"] and not image.svg.contains("The inset shows")
    expect image.season_words() == adjusted and image.notes().ends_with(rough)
  })
}

const dotless_tangle = """
  101,660 98,637 99,630 98,618 100,585 92,635
  98,617 91,604 93,626 86,603 84,562 74,479
  101,763 86,696 97,687 95,679 95,650 93,677
  84,645 96,630 101,656 92,604 86,563 79,500
  """

test "an inset with no dot is dated by a note" with scenarios {
  with_tool(() => {
    image = saved_chart(rows_from(2015, dotless_tangle))
    expect image.inset_dates is some([])
    expect image.svg.contains(">The inset shows lines from May 2015 to Oct 2016.</text>")
  })
}

test "the table goes where the chart would" with scenarios {
  with_tool(() => {
    printed = run_command("in --table").stdout
    expect printed.lines()[1..4] == ["2024-01,10,9,0.9,no", "2024-02,20,8,0.4,no", "2024-03,,,,"]
    expect run_command("in --table -o out.csv") == CommandResult { exit_code: 0 }
    expect read_file("out.csv") == printed
    expect run_command("in --table -o in") == refusal(2, "--out would overwrite the input")
    expect run_command("in --table -o no/out.csv").stderr.contains("can't write the table")
  })
}

test "the table has the chart's months and figures" (flaws: Flaws) with scenarios {
  with_tool(() => {
    options = each("", "--raw")
    image = saved_chart(with_flaws(seasonal_fall(48), flaws), options)
    expect dots_in_table(run_command("{options} board.csv --table").stdout) == image.dots
  })
}

const small_market = """
  month,openings,applicants
  2024-03,60,30
  2024-01,10,60
  2024-05,30,100
  2024-02,20,90
  2024-04,10,180
  """

test "the table has three-month averages, and the ratio of those" with scenarios {
  with_tool(() => {
    expect run_on(small_market, "--smooth --table") == CommandResult {
      stdout: table_of([
        "2024-01,10,60,6,no",
        "2024-02,15,75,5,no",
        "2024-03,30,60,2,no",
        "2024-04,30,100,3.333,no",
        "2024-05,33.33,103.3,3.1,no",
      ]),
    }
  })
}

test "the subtitle, the labels and the hover text follow the averages" with scenarios {
  with_tool(() => {
    expect run_on(small_market, "--smooth -o chart.svg") == CommandResult { exit_code: 0 }
    image = read_chart()
    expect image.subtitle == "Each dot is a three-month average, Jan 2024 to May 2024. {too_short}"
    expect image.has_label("May 2024", each("last month", "most openings", "most applicants"))
    expect image.dots.last() == "May 2024: 33.33 openings, 103.3 applicants"
  })
}

test "an average is over the months that remain, and a missing month stays missing" with scenarios {
  with_tool(() => {
    rows = """
      month,openings,applicants
      2023-11,40,200
      2023-12,60,400
      2024-01,900,
      2024-02,20,100
      2024-03,30,300
      2024-06,70,140
      """
    expect run_command("--smooth --table", input: rows) == CommandResult {
      stdout: table_of([
        "2023-11,40,200,5,no",
        "2023-12,50,300,6,no",
        "2024-01,,,,",
        "2024-02,40,250,6.25,no",
        "2024-03,25,200,8,no",
        "2024-04,,,,",
        "2024-05,,,,",
        "2024-06,70,140,2,no",
      ]),
    }
  })
}

test "a zero is averaged like any other figure" with scenarios {
  with_tool(() => {
    write_board(rows_from(2024, "0,12 0,0 6,18 0,3 0,6 0,0"))
    expect run_command("board.csv --smooth --table") == CommandResult {
      stdout: table_of([
        "2024-01,0,12,,no",
        "2024-02,0,6,,no",
        "2024-03,2,10,5,no",
        "2024-04,2,7,3.5,no",
        "2024-05,2,9,4.5,no",
        "2024-06,0,3,,no",
      ]),
    }
  })
}

test "totals are averaged, so a month with no total adds nothing" with scenarios {
  with_tool(() => {
    rows = """
      month,region,openings,applicants
      2024-01,North,10,50
      2024-01,South,20,70
      2024-02,North,500,900
      2024-03,North,20,100
      2024-03,South,30,180
      2024-04,North,30,60
      2024-04,South,40,80
      2024-05,North,10,80
      2024-05,South,20,100
      """
    expect run_on(rows, "--sum region --smooth --table") == CommandResult {
      stdout: table_of([
        "2024-01,30,120,4,no",
        "2024-02,,,,",
        "2024-03,40,200,5,no",
        "2024-04,60,210,3.5,no",
        "2024-05,50,200,4,no",
      ]),
      stderr: shortfall("2024-02", `region "South"`),
    }
  })
}

// From May, openings are three tenths lower than in a steady year, and applicants half as high
// again.
const changed_year = """
  1000,7500 1050,6600 1100,6300 1100,6000 735,9000 700,9000
  665,8550 700,8550 735,9450 700,9000 630,8100 560,6750
  """

test "the season is removed before the averages are taken, unless it's kept" with scenarios {
  with_tool(() => {
    rows = rows_from(2022, steady_year.repeat(2) + changed_year)
    write_board(rows)
    lines = rows[..28].map(row => "{row.month()},1000,6000,6,rough\n").join("")
      + "2024-05,900,7000,7.778,rough\n2024-06,800,8000,10,rough\n"
      + rows[30..].map(row => "{row.month()},700,9000,12.86,rough\n").join("")
    expect run_command("board.csv --smooth --table")
      == CommandResult { stdout: table_header + lines }
    expect run_command("board.csv --smooth --raw --to 2022-04 --table") == CommandResult {
      stdout: table_of([
        "2022-01,1000,7500,7.5,no",
        "2022-02,1025,7050,6.878,no",
        "2022-03,1050,6800,6.476,no",
        "2022-04,1083,6300,5.815,no",
      ]),
    }
  })
}

test "averaging doesn't make a month out of two halves" with scenarios {
  with_tool(() => {
    expect run_command("--smooth", input: "month,openings,applicants\n2024-01,10,\n2024-02,,90\n")
      == refusal(1, "no month has both openings and applicants")
  })
}

test "a period's first months are averaged with those before it" with scenarios {
  with_tool(() => {
    expect run_on(small_market, "--smooth --from 2024-03 --to 2024-04 --table").stdout
      == table_of(["2024-03,30,60,2,no", "2024-04,30,100,3.333,no"])
  })
}

test "averaging changes no month, nor what's said of the season, and the table agrees" (
  flaws: Flaws,
) with scenarios {
  with_tool(() => {
    rows = with_flaws(seasonal_fall(each(36, 60)), flaws)
    options = each("", "--raw --from 2020-02")
    (plain, calm) = (saved_chart(rows, options), saved_chart(rows, "{options} --smooth"))
    expect calm.dots.map(dot => dot.cut(':').0) == plain.dots.map(dot => dot.cut(':').0)
    expect calm.subtitle == plain.subtitle.replace("is a month", "is a three-month average")
    expect calm.notes().ends_with(rough) == plain.notes().ends_with(rough)
    expect dots_in_table(run_command("{options} board.csv --smooth --table").stdout) == calm.dots
  })
}

test "a crossing cuts the earlier line in two" with scenarios {
  with_tool(() => {
    rows = "month,openings,applicants\n2024-01,0,0\n2024-02,4,4\n2024-03,4,0\n2024-04,0,4\n"
    image = printed_chart("", input: rows)
    expect image.svg.count(`class="line"`) == 4 and image.svg.contains("crosses itself once")
    expect image.svg.count(`class="loop"`) == 0 and image.svg.contains("No loop stands out")
  })
}

test "averages that rise along a straight line are one unbroken line" with scenarios {
  with_tool(() => {
    image = saved_chart(rows_from(2024, "19,133 24,168 32,224 41,287 50,350 53,371"), "--smooth")
    expect image.notes() == "" and image.svg.count(`class="line"`) == 5
  })
}

test "decimals that rise along a straight line are one unbroken line" with scenarios {
  with_tool(() => {
    rows = """
      month,openings,applicants
      2024-01,3.2,9.6
      2024-02,3.6,10.8
      2024-03,3.7,11.1
      2024-04,3.8,11.4
      2024-05,4.1,12.3
      """
    image = printed_chart("", input: rows)
    expect image.notes() == "" and image.svg.count(`class="line"`) == 4
  })
}

const ends_on_its_line = """
  57,144 59,150 61,156 62,159 63,162 64,165
  66,159 67,156 68,153 67,150 66,147 65,144
  64,147 62,153 61,156 60,159
  """

test "averages that end exactly on their own line close a loop" with scenarios {
  with_tool(() => {
    image = saved_chart(rows_from(2024, ends_on_its_line), "--smooth")
    expect image.loops() == ["Loop: May 2024 to Mar 2025"]
    expect image.notes().contains("crosses itself once")
  })
}

test "the first, last and extreme months are written on the chart" with scenarios {
  with_tool(() => {
    image = printed_chart("in")
    for (month, role) in [
      ("Jan 2024", "first month"),
      ("Jan 2024", "fewest openings"),
      ("Jan 2024", "most applicants"),
      ("Apr 2024", "most openings"),
      ("May 2024", "last month"),
      ("May 2024", "fewest applicants"),
    ] {
      expect image.has_label(month, role)
    }
  })
}

test "the example's one large loop is shaded, labeled and described" with scenarios {
  with_tool(() => {
    image = printed_chart("", input: board)
    expect image.svg.count(`class="loop"`) == 1 and image.svg.contains(">Loop</text>")
    expect image.svg.contains(">Loop: May 2020 to Apr 2025, counterclockwise, about")
  })
}

const one_trip = """
  102,493 101,499 98,491 99,509 101,502 100,491
  70,550 60,750 100,850 130,700 102,508 100,493
  101,501 98,502 101,499 101,494 99,500 98,492
  102,497 100,506 99,507 102,507 98,502 99,504
  """

test "a trip that jitter closes several times is one loop" with scenarios {
  with_tool(() => {
    image = saved_chart(rows_from(2024, one_trip))
    expect image.loops() == ["Loop: Mar 2024 to Nov 2024"] and image.svg.count(`class="loop"`) == 1
  })
}

const two_trips = """
  1020,5110 1001,4943 984,5002 985,4893 1003,5010 1008,4932
  1000,4995 978,5041 1005,5182 1003,4989 1019,5015 1014,4973
  1003,5077 1010,5010 1107,5202 1218,5686 1254,6353 1216,6896
  1136,7214 994,7444 901,7322 791,6939 747,6106 795,5591
  884,5067 993,5095 1022,4903 980,4997 1011,5012 1005,4926
  1009,5084 993,4894 989,5057 974,4993 985,4990 996,5001
  1023,5032 1020,4989 993,5028 958,4997 1002,4908 1007,4958
  964,4984 985,4961 998,5095 1002,4998 1006,4866 1019,4920
  1007,4916 985,4970 1157,5222 1206,5601 1229,6247 1206,6950
  1102,7296 987,7420 884,7346 790,6999 763,6123 790,5478
  874,5318 997,4972 1003,5001 1000,4944 1016,5067 997,5024
  1010,5078 1006,5052 996,4920 993,5077 1015,5011 992,5023
  """

test "two trips are two loops, each dated by its shortest closing" with scenarios {
  with_tool(() => {
    expect saved_chart(rows_from(2018, two_trips), "--raw").loops()
      == ["Loop 1: Feb 2019 to Apr 2020", "Loop 2: Mar 2022 to Jan 2023"]
  })
}

const nested_loops = """
  909,6852 948,6918 990,6948 1032,6941 1072,6896 1110,6815
  1145,6702 1174,6562 1198,6398 1215,6219 1225,6030 1227,5839
  1223,5654 1212,5480 1194,5325 1172,5193 1146,5089 1116,5016
  1086,4975 1055,4967 1026,4991 999,5044 976,5122 958,5221
  945,5334 937,5457 936,5581 940,5701 950,5811 964,5904
  982,5978 1003,6027 1025,6049 1048,6043 1070,6010 1090,5951
  1107,5869 1119,5768 1127,5654 1129,5531 1125,5407 1115,5288
  1100,5179 1080,5088 1055,5020 1027,4978 997,4967 966,4987
  936,5041 908,5127 883,5242 863,5384 848,5548 839,5727
  837,5915 843,6106 856,6292 875,6466 901,6621 933,6751
  969,6852 1008,6918 1050,6948 1092,6941 1132,6896 1170,6815
  1205,6702 1234,6562
  """

test "a five-year loop is called out, as well as the two-year one inside it" with scenarios {
  with_tool(() => {
    expect saved_chart(rows_from(2019, nested_loops), "--raw").loops()
      == ["Loop 1: May 2019 to Feb 2024", "Loop 2: Sep 2020 to Sep 2022"]
  })
}

test "a title can't add markup" with scenarios {
  with_tool(() => {
    expect run_command("in --title R&D<b>").stdout.contains(">R&amp;D&lt;b&gt;</text>")
  })
}

test "each failure has its exit code, and leaves the files alone" with scenarios {
  with_tool(() => {
    expect run_command("-o in", input: "a\n") == refusal(1, "the header has no column called month")
    expect run_command("-o in", input: "month,openings,applicants\n")
      == refusal(1, "no month has both openings and applicants")
    expect run_command("x") == refusal(2, "\"x\": no such file or folder")
    expect run_command("in -o ./in") == refusal(2, "--out would overwrite the input")
    expect run_command("in -o no/out.svg").exit_code == 3
    expect read_file("in") == months
  })
}

test "damaged input is drawn or refused" (position: u16, new_byte: u8?) {
  var damaged = copy months.bytes
  index = Int(position) % damaged.size
  if new_byte is some(byte) { damaged[index] = byte } else { damaged.truncate(index) }
  history = input.read_history(system.decode_file_name(damaged), []) catch _ { return }
  trail = history.trail else return
  image = svg.render(chart.lay_out(Series.of(trail, keeps_season: false)), "")
  expect not image.contains("NaN") and not image.contains("Infinity")
}

table Amount     | text: Str {
  blank          | ""
  zero           | "0"
  smallest       | "0.000001"
  one            | "1"
  nearly_one     | "1.0000000003"
  nearly_largest | "999999999999999"
  largest        | "1e15"
}

test "figures of any allowed size are drawn" (
  rows: List<(Amount, Amount)>,
  keeps_season: Bool,
  is_averaged: Bool,
) {
  var text = "month,openings,applicants\n"
  (copies, most) = each((3, 40), (12, 72))  // The longer is often enough to adjust, despite blanks.
  for index, (openings, applicants) in List.filled(copies, rows).join([]).first_items(most) {
    text.add("{samples.month_at(index)},{openings.text},{applicants.text}\n")
  }

  trail = input.read_history(text, []).trail else return
  image = svg.render(chart.lay_out(Series.of(trail, keeps_season, is_averaged)), "")
  expect not image.contains("NaN") and not image.contains("Infinity")
  expect image.contains(">first month<") and image.contains(">last month<")
}

test "a reader that goes away ends the tool with 141" with scenarios {
  with_tool(() => {
    process = start_command("in")
    process.close_output()
    expect process.wait_for_exit(1m) == 141
  })
}
