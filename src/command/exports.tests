// How --only and --sum make one market out of an export.
import server/scenarios { CommandResult, read_file, run_command }
import ../main { with_tool }
import ../picture { Picture }
import ./boards { rows_from, steady_year }
import ./runs { printed_chart, read_chart, refusal, rough, run_on, shortfall, table_of }

test "the season is removed from the totals, and not from each part" with scenarios {
  with_tool(() => {
    // The South never changes. From Apr 2021, the total's openings are two fifths lower.
    var text = "month,region,openings,applicants"
    for row in rows_from(2019, steady_year.repeat(5)) {
      (some(usual), some(applicants)) = (row.openings, row.applicants) else panic("it has figures")
      openings = if row.offset < 27 { usual } else { usual * 3 / 5 }
      text.add("\n{row.month()},North,{openings - 100},{applicants - 1500}")
      text.add("\n{row.month()},South,100,1500")
    }

    expect run_on(text, "--sum region --from 2020-12 --to 2021-05 --table") == CommandResult {
      stdout: table_of([
        "2020-12,1000,6000,6,yes",
        "2021-01,1000,6000,6,yes",
        "2021-02,1000,6000,6,yes",
        "2021-03,1000,6000,6,yes",
        "2021-04,600,6000,10,yes",
        "2021-05,600,6000,10,yes",
      ]),
    }
  })
}

const two_regions = """
  month,region,openings,applicants
  2024-01,North,1,2
  2024-01,South,3,4
  2024-02,North,5,6
  2024-02,South,7,8
  """

test "a part that's listed twice in a month is refused, even blank or outside the period"
    with scenarios {
  with_tool(() => {
    again = each("2024-01-15,north,1,2", "2024-01, NORTH,,")
    expect run_on("{two_regions}\n{again}", "--sum region --from 2024-02 --table")
      == refusal(1, `line 6: 2024-01 is already on line 2 for region "North"`)
  })
}

test "a column that can't be summed, or a total that's too large, is refused" with scenarios {
  with_tool(() => {
    expect run_on(two_regions, "--sum Town") == refusal(1, "the header has no column called Town")
    expect run_on("month,area,openings,applicants, Area", "--sum area")
      == refusal(1, "the header has more than one column called area")
    expect run_on(
      "{two_regions}\n2024-03,North,1,1e15\n2024-03,South,1,1",
      "--sum region --to 2024-02",
    ) == refusal(1, "the total of applicants for 2024-03 is above 1e15")
    for column in ["month", "' Openings '", "APPLICANTS"] {
      result = run_on(two_regions, "--sum {column}")
      expect (result.exit_code, result.stdout) == (2, "")
      expect result.stderr.contains("can't be chosen or summed by month, openings or applicants")
    }
  })
}

test "a total of 1e15 is allowed, but not a millionth more, even outside the period"
    with scenarios {
  with_tool(() => {
    rows = """
      month,region,openings,applicants
      2024-01,North,1,999999999999999.9
      2024-01,South,1,0.1
      2024-02,North,1,1e15
      2024-02,South,1,0.000001
      """
    expect run_on(rows, "--sum region --to 2024-01 --table")
      == refusal(1, "the total of applicants for 2024-02 is above 1e15")
  })
}

test "each month of the period that only some parts have is reported, with one that lacks it"
    with scenarios {
  with_tool(() => {
    rows = """
      month,Region,openings,applicants
      2023-12,North,1,1
      2024-01,North,1,2
      2024-01,South,3,4
      2024-02,North,5,
      2024-02,South,7,8
      2024-03,North,,
      2024-04,North,1,1
      2024-04,South,1,1
      2024-05,North,1,1
      """
    listed = table_of(["2024-01,4,6,1.5,no", "2024-02,,,,", "2024-03,,,,", "2024-04,2,2,1,no"])
    (north, south) = (`Region "North"`, `Region "South"`)
    expect run_on(rows, "--sum region --table") == CommandResult {
      stdout: listed,
      stderr: shortfall("2023-12", south)
        + shortfall("2024-02", north)
        + shortfall("2024-05", south),
    }

    expect run_on(rows, "--sum region --from 2024-01 --to 2024-04 --table")
      == CommandResult { stdout: listed, stderr: shortfall("2024-02", north) }
  })
}

test "a part with no figures at all is named, on one line, before the run fails" with scenarios {
  with_tool(() => {
    result = run_on("{two_regions}\n,,,\n2024-01,\"Far\nWest\",,", "--sum region --to 2024-01")
    expect (result.exit_code, result.stdout) == (1, "")
    expect result.stderr
      == shortfall("2024-01", `region "Far\x0aWest"`)
        + "trail: no month has both openings and applicants for the whole market\n"
  })
}

test "rows are chosen whatever their case and spaces, and the others aren't checked"
    with scenarios {
  with_tool(() => {
    rows = """
      month,Sector,region,openings,applicants
      2024-02,Nursing,South,50,410
      2024-01,Nursing,North,800,5000
      2024-01,Retail,North,n/a,9000
      2024-03,Nursing,North,0,7000
      2024-01, NURSING ,south,450,3040
      2024-02,Nursing,North,250,590
      soon,Retail,South,5,5
      2024-03,Nursing,South,0,925
      """
    choice = each("sector=nursing", "' SECTOR = Nursing '")
    expect run_on(rows, "--only {choice} --sum region --table") == CommandResult {
      stdout: table_of([
        "2024-01,1250,8040,6.432,no", "2024-02,300,1000,3.333,no", "2024-03,0,7925,,no",
      ]),
    }
  })
}

const late_nursing = """
  month,sector,region,openings,applicants
  2024-01,Care,North,10,100
  2024-02,Care,North,20,100
  2024-02,Nursing,North,5,60
  2024-02,Nursing,South,999,999
  2024-03,Care,North,30,100
  2024-04,Care,North,40,100
  2024-04,Nursing,North,7,
  2024-05,Care,North,50,100
  2024-05,Nursing,North,0,0
  2024-06,Care,North,60.5,100
  2024-06,Nursing,North,9.5,100
  2024-06,Retail,North,999,999
  2024-07,Care,North,70,100
  """

test "a column's chosen values are added up, and one that's chosen twice counts once"
    with scenarios {
  with_tool(() => {
    options = "--only sector=care --only region=North --only sector=nursing --only sector=CARE"
    lacking = ["2024-01", "2024-03", "2024-04", "2024-07"]
    expect run_on(late_nursing, "{options} --table") == CommandResult {
      stdout: table_of([
        "2024-02,25,160,6.4,no",
        "2024-03,,,,",
        "2024-04,,,,",
        "2024-05,50,100,2,no",
        "2024-06,70,200,2.857,no",
      ]),
      stderr: lacking.map(month => shortfall(month, `sector "Nursing", region "North"`)).join(""),
    }
  })
}

test "a value may be blank, or have an equals sign" with scenarios {
  with_tool(() => {
    rows = "month,pay,openings,applicants\n2024-01,>=20,1,2\n2024-01, ,3,6\n2024-01,low,5,5"
    expect run_on(rows, "--only pay=>=20 --table").stdout == table_of(["2024-01,1,2,2,no"])
    expect run_on(rows, "--only pay= --table").stdout == table_of(["2024-01,3,6,2,no"])
  })
}

test "a choice that can't be met is refused, and nothing is written" with scenarios {
  with_tool(() => {
    (options, message) = each(
      ("--only sector=Care --only sector=Nursng --sum region", `no row has the sector "Nursng"`),
      ("--only sector=North", `no row has the sector "North"`),
      ("--only town=Leeds", "the header has no column called town"),
      ("--only sector=Nursing", `line 5: 2024-02 is already on line 4 for sector "Nursing"`),
      (
        "--only sector=Retail --only region=South",
        "no month has both openings and applicants for the whole market",
      ),
    )
    expect run_on(late_nursing, "{options} --table") == refusal(1, message)
    expect run_on(late_nursing, "{options} -o out.svg") == refusal(1, message)
    expect read_file("out.svg") is none
  })
}

const with_totals = """
  month,sector,region,openings,applicants
  2024-01,Care,North,10,50
  2024-01,Care,South,20,70
  2024-01,Care,Total,30,120
  2024-01,Nursing,North,4,30
  2024-01,Nursing,South,6,50
  2024-01,Nursing,Total,10,80
  2024-02,Care,North,12,60
  2024-02,Care,South,18,90
  2024-02,Care,Total,30,150
  2024-02,Nursing,North,8,40
  2024-02,Nursing,South,12,110
  2024-02,Nursing,Total,20,150
  """

fn mixed_total(value: Str) -> CommandResult {
  refusal(1, "{value} would be added to its own parts: choose it or them with --only")
}

test "an export's own totals aren't added to their parts, and nothing is written" with scenarios {
  with_tool(() => {
    output = each("--table", "-o out.svg")
    expect run_on(with_totals, "--sum sector --sum region {output}")
      == mixed_total(`region "Total"`)
    expect read_file("out.svg") is none
  })
}

test "each name for a total is refused beside any other value, and named as the file spells it"
    with scenarios {
  with_tool(() => {
    name = each("Total", "SUBTOTAL", "Grand total", "all")
    other = each("2024-01,North,1,2", "2024-02,,1,2", "2024-01,North,,")
    rows = "month, Region ,openings,applicants\n{other}\n2024-01, {name} ,3,4\n2024-02,ALL,3,4"
    expect run_on(rows, "--sum region --from 2024-02") == mixed_total("Region \"{name}\"")
  })
}

test "of two names for a total, the first is named, even with no figures and outside the period"
    with scenarios {
  with_tool(() => {
    rows = """
      month,sector,region,openings,applicants
      2024-02,Care,North,10,50
      2024-01,Care, SubTotal ,,
      2024-02,Care,ALL,10,50
      """
    expect run_on(rows, "--sum sector --sum region --from 2024-02 --table")
      == mixed_total(`region "SubTotal"`)
  })
}

test "a total in a row that's left out doesn't stop the others from being added up" with scenarios {
  with_tool(() => {
    rows = """
      month,pay,region,openings,applicants
      2024-01,>=20,Totals,10,40
      2024-01, ,All regions,6,20
      2024-01,low,Total,99,99
      2024-02,,all regions,5,30
      2024-02,>=20,TOTALS,15,60
      """
    expect run_on(rows, "--only pay=>=20 --only pay= --sum region --table")
      == CommandResult { stdout: table_of(["2024-01,16,60,3.75,no", "2024-02,20,90,4.5,no"]) }
  })
}

test "a total is accepted alone, when it's chosen or left out, or under another name"
    with scenarios {
  with_tool(() => {
    (care, nursing, options, sum) = each(
      ("Total", " TOTAL", "", "3,6"),
      ("Total", "North", "--only region=total --only region=north", "3,6"),
      ("Total", "North", "--only region=north", "2,4"),
      ("Total", "North", "--only sector=care", "1,2"),
      ("Totals", "All regions", "", "3,6"),
    )
    rows = "month,sector,region,openings,applicants\n2024-01,Care,{care},1,2\n2024-01,Nursing,{nursing},2,4"
    expect run_on(rows, "--sum sector --sum region {options} --table")
      == CommandResult { stdout: table_of(["2024-01,{sum},2,no"]) }
  })
}

test "a total that --only chooses is used" with scenarios {
  with_tool(() => {
    expect run_on(with_totals, "--sum sector --sum region --only region=total --table")
      == CommandResult { stdout: table_of(["2024-01,40,200,5,no", "2024-02,50,300,6,no"]) }
  })
}

test "--only needs an equals sign, and a column that isn't plotted" with scenarios {
  with_tool(() => {
    result = run_on(late_nursing, "--only {each("sector", "Month=2024-01", "openings=5")}")
    expect (result.exit_code, result.stdout) == (2, "")
  })
}

test "parts whose names differ only in bytes that aren't UTF-8 are still two parts" with scenarios {
  with_tool(() => {
    rows = concat([
      "month,region,openings,applicants\n2024-01,M",
      [0xf6],
      "lln,1,2\n2024-02,M",
      [0xfc],
      "lln,3,4\n",
    ])
    result = run_command("--sum region --table", input: rows)
    expect (result.exit_code, result.stdout) == (1, "")
    expect result.stderr.starts_with(shortfall("2024-01", `region "M\x{fc}lln"`))
  })
}

const sample_export: Str = embed "../../examples/export.csv"

test "the sample export's chart of one market's last year says what it shows" with scenarios {
  with_tool(() => {
    options = "--sum region --only sector=Care --only sector=Nursing --from 2022-01 -o chart.svg"
    expect run_command(options, input: sample_export)
      == CommandResult { stderr: shortfall("2022-09", `sector "Care", region "South"`) }
    image = read_chart()
    expect image.subtitle
      == "For sector Care + Nursing, every region. Each dot is a month, Jan 2022 to Dec 2022. Seasonally adjusted."
    expect image.has_label("Jan 2022", "first month") and image.has_label("Dec 2022", "last month")
    expect image.notes().contains("months are missing: Sep 2022.")
      and image.notes().ends_with(rough)
  })
}

test "the subtitle has columns in the file's order and values in mine, as I first typed them"
    with scenarios {
  with_tool(() => {
    (options, words) = each(
      ("--sum Region --sum sector --sum REGION", "every sector, every Region"),
      ("--only region=north --only ' Sector = CARE '", "Sector CARE, region north"),
      (
        "--sum SECTOR --only sector=nursing --only sector=Care --only Sector=NURSING --sum region",
        "SECTOR nursing + Care, every region",
      ),
      ("--only Region=South --sum region --only sector=Care", "sector Care, Region South"),
    )
    image = printed_chart(options, input: sample_export)
    expect image.subtitle.starts_with("For {words}. Each dot is a month, Jan 2019 to Dec 2022. ")
  })
}

test "a chosen value can't add markup, and a blank one is named" with scenarios {
  with_tool(() => {
    rows = "month,sector,openings,applicants\n2024-01,R&D<b>,1,2\n2024-01,,3,4"
    image = Picture.of(run_on(rows, "--only 'sector=R&D<b>' --only sector=").stdout)
    expect image.subtitle.starts_with("For sector R&amp;D&lt;b&gt; + (blank). Each dot")
  })
}
