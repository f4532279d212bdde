import ./samples { Move, reading_at, walk }

const header = "month,openings,applicants\n"

fn read_trail(text: Str) -> Trail { read_history(text, []).trail else panic("it has a month") }

fn problem_with(text: Str) -> Text {
  _ = read_history(text, []) catch problem { return problem.message() }
  "accepted"
}

test "columns are found by name, and rows may be in any order" {
  text = "\u{feff}Applicants,note, Month ,OPENINGS\r\n7.5,\"a, b\",2000-02-29, 0\r\n,,,\r\n5,,2000-01,9\r\n"
  expect read_trail(text).readings == [reading_at(0, 5.0, 9.0), reading_at(1, 7.5, 0.0)]
}

test "other columns may share a heading" {
  text = "month,openings,% change,applicants,% change\n2000-01,9,1.5,5,-2\n"
  expect read_trail(text).readings == [reading_at(0, 5.0, 9.0)]
}

test "a blank figure makes its month missing" {
  trail = read_trail("{header}2000-01,1,2\n2000-02,,2\n2000-03,1,\n2000-04,3,4\n")
  expect trail.readings == [reading_at(0, 2.0, 1.0), reading_at(3, 4.0, 3.0)]
}

test "a trail that's written out reads back the same" (moves: List<Move>) {
  trail = walk(moves)
  rows = trail.readings.map(each => "{each.month},{each.openings},{each.applicants}\n")
  expect read_trail(header + rows.join("")).readings == trail.readings
}

test "a figure that isn't a count is refused" {
  figure = each("-1", "many", "nan", "inf", "1e16", "1e-7", "\"1,200\"")
  expect read_trail("{header}2000-01,1,2\n2000-02,1,{figure}\n") fails :bad_amount(3, :applicants)
}

test "each mistake is explained" {
  expect problem_with("month,openings\n") == "the header has no column called applicants"
  expect problem_with("") == "the header has no column called month"
  expect read_history(header, []).trail is none
  expect problem_with("{header}2000-13,1,2\n")
    == "line 2: the month must look like 2024-03 or 2024-03-01"
  expect problem_with("{header}2000-01,,\n2000-02,1,2\n2000-01-15,1,2\n")
    == "line 4: 2000-01 is already on line 2"
  expect read_trail("{header}2000-01,1\n") fails :not_csv(_)
  expect problem_with("{header}2000-01,1,200,5\n")
    == "a row has a different number of cells than the header, on line 2"
  expect problem_with("month,openings,applicants, Month\n2000-01,1,2,2000-02\n")
    == "the header has more than one column called month"
}
