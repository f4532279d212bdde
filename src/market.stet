// Which rows are kept, and which columns divide them into parts.
import cli

pub type Choice =
  // keep the rows that have this value, or any other that's given for the column
  | only((Text, Text))
  | sum(Text)  // add up each month's rows across this column

pub Choice is cli.Cli { only as "--only COLUMN=VALUE", sum as "--sum COLUMN" }

// A column that an option names, and its chosen values by their keys, all as they were first typed.
// With no values, every one is kept.
pub data Column { name: Text, values: Map<Text, Text> = Map() }

// Headings and values match if they have the same key.
pub fn key_of(text: Str) -> Text { text.trim().lower_ascii() }

pub fn Column.key(self) -> Text { key_of(@name) }

pub fn Column.keeps(self, value_key: Str) -> Bool { @values.is_empty() or @values.has(value_key) }

// These are what's plotted, so they can't also say which rows to plot.
pub fn Column.is_reserved(self) -> Bool { @key() is "month" | "openings" | "applicants" }

// Returns each column once, in the order in which they were first named.
pub fn columns_of(choices: [Choice]) -> List<Column> {
  var columns = Map<Text, Column>()
  for choice in choices {
    name = match choice {
      :only((name, _)) | :sum(name) => name
    }

    edit column = columns.get_or_insert(key_of(name), Column { name: name.trim() })
    if choice is :only((_, value)) { _ = column.values.get_or_insert(key_of(value), value.trim()) }
  }

  columns.values()
}
