// Reads the rows of a CSV file, and says where a mistake is.
import csv
import time { Date }
import unicode

pub data Sheet { name: Text, text: Text }
pub data BadInput { file: Text, line: Int, message: Text }
pub type Row { file: Str, reader: read csv.Reader }

// The header has to name each of `columns`, in any case and order, and may name others.
pub fn Sheet.each_row(self, columns: [Str], handle: fn(Row) fails BadInput) {
  {
    var reader = csv.named_reader(@text, csv.guess_separator(@text.cut('\n').0))
    reader.rename_columns(name => name.trim().lower_ascii())
    if columns.first_where(column => not reader.names.has(column)) is some(column) {
      fail BadInput { file: @name, line: 1, message: "the header has no column \"{column}\"" }
    }

    while reader.next() { handle(Row { file: @name, reader }) }
  } catch csv.ParseError(e) {
    fail BadInput { file: @name, line: e.line, message: "{e.kind.message()}" }
  }
}

pub fn Row.mistake(self, message: Str) -> BadInput {
  BadInput { file: @file, line: @reader.line, message }
}

// The cell exactly as it was written. A column that the file leaves out is empty.
pub fn Row.original(self, column: Str) -> Str { @reader.get(column) else "" }

pub fn Row.trimmed(self, column: Str) -> Str { unicode.trim(@original(column)) }

pub fn Row.filled(self, column: Str) -> Str {
  cell = @trimmed(column)
  if cell.is_empty() { fail @mistake("the column \"{column}\" is blank") }
  cell
}

pub fn Row.date(self, column: Str) -> Date {
  cell = @filled(column)
  Date.parse(cell) else fail @mistake("\"{cell}\" isn't a date such as 2027-03-31")
}
