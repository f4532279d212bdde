// How --from and --to cut out a period.
import server/scenarios { CommandResult, run_command }
import ../main { with_tool }
import ../picture { Picture }
import ../trail { month_text }
import ./boards {
  Flaws, Offset, board, crowded_tangle, row_at, rows_from, seasonal_fall, steady_year, wide_circle,
  with_blank, with_flaws,
}
import ./runs {
  dots_in_table, printed_chart, refusal, rough, run_on, saved_chart, table_of, write_board,
}

test "a short period is adjusted by the whole history, and may reach beyond it" with scenarios {
  with_tool(() => {
    write_board(rows_from(2019, steady_year.repeat(3)))
    expect run_command("board.csv --from 2021-11 --to 2030-01 --table") == CommandResult {
      stdout: table_of(["2021-11,1000,6000,6,rough", "2021-12,1000,6000,6,rough"]),
    }

    expect run_command("board.csv --to 2019-01-15 --table").stdout
      == table_of(["2019-01,1000,6000,6,rough"])
  })
}

test "the example's last December doesn't have the fewest applicants of its last two years"
    with scenarios {
  with_tool(() => {
    image = printed_chart("--from 2025-01 --to 2026-12", input: board)
    expect image.svg.contains(">Each dot is a month, Jan 2025 to Dec 2026. Seasonally adjusted.<")
    expect image.has_label("Jan 2025", "first month") and image.has_label("Dec 2026", "last month")
    expect not image.has_label("Dec 2026", "fewest applicants")
  })
}

test "a period's chart and table have just its months, with their figures and season unchanged" (
  flaws: Flaws,
  start: Offset,
  length: Offset,
) with scenarios {
  with_tool(() => {
    rows = with_flaws(seasonal_fall(each(36, 60)), flaws)
    whole = saved_chart(rows)
    (from, to) = (row_at(start - 2, 0).month(), row_at(start - 2 + length, 0).month())
    names = from.through(to).map(month_text)
    wanted = whole.dots.filter(dot => names.has(dot.cut(':').0))
    options = "board.csv --from {from} --to {to}"
    (drawn, listed) = (run_command(options), run_command("{options} --table"))
    if wanted.is_empty() {
      expect drawn == refusal(1, "no month in that period has both openings and applicants")
      expect listed == drawn
    } else {
      image = Picture.of(drawn.stdout)
      expect image.dots == wanted and dots_in_table(listed.stdout) == wanted
      expect image.season_words() == whole.season_words()
      expect image.notes().ends_with(rough) == whole.notes().ends_with(rough)
    }
  })
}

test "apart from the season, a period is drawn as if the file had no other month" (
  start: Offset,
  length: Offset,
) with scenarios {
  with_tool(() => {
    rows = with_blank(rows_from(2019, each(wide_circle, crowded_tangle)), 3)
    (from, to) = (rows[start].month(), row_at(start + length + 1, 0).month())
    expect saved_chart(rows, "--raw --from {from} --to {to}").svg
      == saved_chart(rows.filter(row => from <= row.month() <= to), "--raw").svg
  })
}

test "a bad month in an option, or a period that runs backward, is refused" with scenarios {
  with_tool(() => {
    (options, message) = each(
      ("--from 2021-03 --to 2021-02", "--from is after --to"),
      ("--from 2021-13", "--from must look like 2024-03 or 2024-03-01"),
      ("--to 2021", "--to must look like 2024-03 or 2024-03-01"),
    )
    result = run_command("in {options} --table")
    expect (result.exit_code, result.stdout) == (2, "") and result.stderr.contains(message)
  })
}

test "a bad figure is refused even outside the period" with scenarios {
  with_tool(() => {
    rows = """
      month,openings,applicants
      2024-01,980,7600
      2024-02,"1,250",8040
      2024-03,1310,7925
      """
    expect run_on(rows, "--from 2024-03 --table")
      == refusal(1, "line 3: openings must be blank, 0, or a plain number from 0.000001 to 1e15")
  })
}
