// Which columns divide the rows into parts.
import cli

pub type Choice =
  | sum(Text)  // add up each month's rows across this column

pub Choice is cli.Cli { sum as "--sum COLUMN" }

// A column that an option names, as it was first typed.
pub data Column { name: Text }

// Headings and values match if they have the same key.
pub fn key_of(text: Str) -> Text { text.trim().lower_ascii() }

pub fn Column.key(self) -> Text { key_of(@name) }

// These are what's plotted, so they can't also say which rows to plot.
pub fn Column.is_reserved(self) -> Bool { @key() is "month" | "openings" | "applicants" }

// Returns each column once, in the order in which they were first named.
pub fn columns_of(choices: [Choice]) -> List<Column> {
  var columns = Map<Text, Column>()
  for choice in choices {
    :sum(name) = choice
    _ = columns.get_or_insert(key_of(name), Column { name: name.trim() })
  }

  columns.values()
}
