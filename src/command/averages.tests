// How --smooth averages each month with the two before it.
import server/scenarios { CommandResult, run_command }
import ../main { with_tool }
import ./boards { Flaws, board, rows_from, seasonal_fall, steady_year, with_flaws }
import ./runs {
  dots_in_table, read_chart, refusal, rough, run_on, saved_chart, shortfall, table_header, table_of,
  too_short, write_board,
}

const small_market = """
  month,openings,applicants
  2024-03,60,30
  2024-01,10,60
  2024-05,30,100
  2024-02,20,90
  2024-04,10,180
  """

test "the table has three-month averages, and the ratio of those" with scenarios {
  with_tool(() => {
    expect run_on(small_market, "--smooth --table") == CommandResult {
      stdout: table_of([
        "2024-01,10,60,6,no",
        "2024-02,15,75,5,no",
        "2024-03,30,60,2,no",
        "2024-04,30,100,3.333,no",
        "2024-05,33.33,103.3,3.1,no",
      ]),
    }
  })
}

test "the subtitle, the labels and the hover text follow the averages" with scenarios {
  with_tool(() => {
    expect run_on(small_market, "--smooth -o chart.svg") == CommandResult { exit_code: 0 }
    image = read_chart()
    expect image.subtitle == "Each dot is a three-month average, Jan 2024 to May 2024. {too_short}"
    expect image.has_label("May 2024", each("last month", "most openings", "most applicants"))
    expect image.dots.last() == "May 2024: 33.33 openings, 103.3 applicants"
  })
}

test "an average is over the months that remain, and a missing month stays missing" with scenarios {
  with_tool(() => {
    rows = """
      month,openings,applicants
      2023-11,40,200
      2023-12,60,400
      2024-01,900,
      2024-02,20,100
      2024-03,30,300
      2024-06,70,140
      """
    expect run_command("--smooth --table", input: rows) == CommandResult {
      stdout: table_of([
        "2023-11,40,200,5,no",
        "2023-12,50,300,6,no",
        "2024-01,,,,",
        "2024-02,40,250,6.25,no",
        "2024-03,25,200,8,no",
        "2024-04,,,,",
        "2024-05,,,,",
        "2024-06,70,140,2,no",
      ]),
    }
  })
}

test "a zero is averaged like any other figure" with scenarios {
  with_tool(() => {
    write_board(rows_from(2024, "0,12 0,0 6,18 0,3 0,6 0,0"))
    expect run_command("board.csv --smooth --table") == CommandResult {
      stdout: table_of([
        "2024-01,0,12,,no",
        "2024-02,0,6,,no",
        "2024-03,2,10,5,no",
        "2024-04,2,7,3.5,no",
        "2024-05,2,9,4.5,no",
        "2024-06,0,3,,no",
      ]),
    }
  })
}

test "totals are averaged, so a month with no total adds nothing" with scenarios {
  with_tool(() => {
    rows = """
      month,region,openings,applicants
      2024-01,North,10,50
      2024-01,South,20,70
      2024-02,North,500,900
      2024-03,North,20,100
      2024-03,South,30,180
      2024-04,North,30,60
      2024-04,South,40,80
      2024-05,North,10,80
      2024-05,South,20,100
      """
    expect run_on(rows, "--sum region --smooth --table") == CommandResult {
      stdout: table_of([
        "2024-01,30,120,4,no",
        "2024-02,,,,",
        "2024-03,40,200,5,no",
        "2024-04,60,210,3.5,no",
        "2024-05,50,200,4,no",
      ]),
      stderr: shortfall("2024-02", `region "South"`),
    }
  })
}

test "decimals as small as any figure are added up and then averaged exactly" with scenarios {
  with_tool(() => {
    rows = """
      month,region,openings,applicants
      2024-01,North,0.1,0.000001
      2024-01,South,0.2,0.000002
      2024-02,North,0.35,0.000006
      2024-02,South,0.25,0
      2024-03,North,0.899,0.0000105
      2024-03,South,1e-3,0.0000015
      """
    expect run_on(rows, "--sum region --smooth --table") == CommandResult {
      stdout: table_of([
        "2024-01,0.3,0.000003,0.00001,no",
        "2024-02,0.45,0.0000045,0.00001,no",
        "2024-03,0.6,0.000007,0.00001167,no",
      ]),
    }
  })
}

// From May, openings are three tenths lower than in a steady year, and applicants half as high
// again.
const changed_year = """
  1000,7500 1050,6600 1100,6300 1100,6000 735,9000 700,9000
  665,8550 700,8550 735,9450 700,9000 630,8100 560,6750
  """

test "the season is removed before the averages are taken, unless it's kept" with scenarios {
  with_tool(() => {
    rows = rows_from(2022, steady_year.repeat(2) + changed_year)
    write_board(rows)
    lines = rows[..28].map(row => "{row.month()},1000,6000,6,rough\n").join("")
      + "2024-05,900,7000,7.778,rough\n2024-06,800,8000,10,rough\n"
      + rows[30..].map(row => "{row.month()},700,9000,12.86,rough\n").join("")
    expect run_command("board.csv --smooth --table")
      == CommandResult { stdout: table_header + lines }
    expect run_command("board.csv --smooth --raw --to 2022-04 --table") == CommandResult {
      stdout: table_of([
        "2022-01,1000,7500,7.5,no",
        "2022-02,1025,7050,6.878,no",
        "2022-03,1050,6800,6.476,no",
        "2022-04,1083,6300,5.815,no",
      ]),
    }
  })
}

test "averaging doesn't make a month out of two halves" with scenarios {
  with_tool(() => {
    expect run_command("--smooth", input: "month,openings,applicants\n2024-01,10,\n2024-02,,90\n")
      == refusal(1, "no month has both openings and applicants")
  })
}

test "a period's first months are averaged with those before it" with scenarios {
  with_tool(() => {
    expect run_on(small_market, "--smooth --from 2024-03 --to 2024-04 --table").stdout
      == table_of(["2024-03,30,60,2,no", "2024-04,30,100,3.333,no"])
  })
}

test "averaging changes no month, nor what's said of the season, and the table agrees" (
  flaws: Flaws,
) with scenarios {
  with_tool(() => {
    rows = with_flaws(seasonal_fall(each(36, 60)), flaws)
    options = each("", "--raw --from 2020-02")
    (plain, calm) = (saved_chart(rows, options), saved_chart(rows, "{options} --smooth"))
    expect calm.dots.map(dot => dot.cut(':').0) == plain.dots.map(dot => dot.cut(':').0)
    expect calm.subtitle == plain.subtitle.replace("is a month", "is a three-month average")
    expect calm.notes().ends_with(rough) == plain.notes().ends_with(rough)
    expect dots_in_table(run_command("{options} board.csv --smooth --table").stdout) == calm.dots
  })
}
