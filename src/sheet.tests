import random

fn due_dates(text: Str) -> List<Text> {
  var found = List<Text>()
  Sheet { name: "due.csv", text }.each_row(["who", "due"], row => {
    found.push("{row.filled("who")} {row.date("due")}")
  })

  found
}

fn complaint(text: Str) -> Text {
  _ = due_dates(text) catch e { return "{e.line}: {e.message}" }
  "none"
}

test "a spreadsheet's export is read as it comes" {
  text = each(
    "who,due\nAnn,2027-01-07",
    "\u{feff}Due;Note; WHO \r\n2027-01-07;a, b, c, d; Ann \r\n\r\n",
    "who\tdue\n\"Ann\"\t2027-01-07\n",
  )
  expect due_dates(text) == ["Ann 2027-01-07"]
}

test "other columns are ignored, whatever they're called" {
  text = each(
    "who,note,due,Note\nAnn,,2027-01-07,",
    "who;due;Seen (day, month, year, UTC)\nAnn;2027-01-07;",
  )
  expect due_dates(text) == ["Ann 2027-01-07"]
}

test "a header is found after a blank line, and inside no-break spaces" {
  text = each("\r\nwho;due\r\nAnn;2027-01-07", "who,due\u{a0}\nAnn,2027-01-07")
  expect due_dates(text) == ["Ann 2027-01-07"]
}

test "no other column, separator or spacing changes what's read" (seed: u64) {
  var rng = random.new(seed)
  separator = each(",", ";", "\t", "|")
  spaces = ["", " ", "\u{a0}"]
  var columns: List<(Text, Text)> = [("Who{spaces[rng.below(3)]}", "Ann"), ("due", "2027-01-07")]
  others = ["", "note", "Note", "a,b,c,d", "a;b;c;d", "a|b|c|d", "who else", "two\nlines"]
  for _ in 0..rng.below(5) { columns.push((others[rng.below(8)], others[rng.below(8)])) }
  rng.shuffle(edit columns)

  lines = [columns.map(column => column.0), columns.map(column => column.1)].map(cells => {
    cells.map(cell => quoted_if_needed(cell, separator)).join(separator)
  })

  expect due_dates("\n".repeat(rng.below(2)) + lines.join("\n")) == ["Ann 2027-01-07"]
}

fn quoted_if_needed(cell: Str, separator: Str) -> Text {
  if cell.contains(separator) or cell.contains("\n") { "\"{cell}\"" } else { cell }
}

test "a column that's read can't be there twice" {
  expect complaint("who,due,WHO\nAnn,2027-01-07,Bob") == "1: two columns have the same name"
}

test "a mistake is reported with its line" {
  expect complaint(each("", "name,due\n")) == `1: the header has no column "who"`
  expect complaint("who,due\n\n ,2027-01-07") == `3: the column "who" is blank`
  expect complaint("who,due\nAnn,2027-02-30") == `2: "2027-02-30" isn't a date such as 2027-03-31`
  expect complaint("who,due\n\"Ann,2027-01-07") == "2: a quote isn't closed"
}

test "an unquoted comma is refused, and doesn't cut a cell short" {
  expect complaint("due,who\n2027-01-07,Ann, Jr.")
    == "2: a row has a different number of cells than the header"
}
