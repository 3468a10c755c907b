// Reads the rows of a CSV file, and says where a mistake is.
import csv
import time { Date }
import unicode

pub data Sheet { name: Text, text: Text }
pub data BadInput { file: Text, line: Int, message: Text }
pub type Row { file: Str, header: [Text], reader: read csv.Reader }

const separators: List<csv.Separator> = [',', ';', '\t', '|']

// The header has to name each of `columns` once, in any case and order, and may name each of
// `optional` once. Its other names are ignored.
pub fn Sheet.each_row(self, columns: [Str], optional: [Str] = [], handle: fn(Row) fails BadInput) {
  {
    var reader = csv.reader(@text, @separator(columns))
    header = read_header(edit reader)
    first = Row { file: @name, header, reader }
    if columns.first_where(column => not header.has(column)) is some(column) {
      fail first.mistake("the header has no column \"{column}\"")
    }

    if (columns + optional).any(column => header.count(name => name == column) > 1) {
      fail first.mistake("{csv.ErrorKind.duplicate_column.message()}")
    }

    while reader.next() {
      row = Row { file: @name, header, reader }
      if reader.row.size != header.size {
        fail row.mistake("{csv.ErrorKind.wrong_cell_count.message()}")
      }

      handle(row)
    }
  } catch csv.ParseError(e) {
    fail BadInput { file: @name, line: e.line, message: "{e.kind.message()}" }
  }
}

// The separator that gives the header those columns. If none does, a guess words the complaint.
fn Sheet.separator(self, columns: [Str]) -> csv.Separator {
  for separator in separators {
    var reader = csv.reader(@text, separator)
    header = read_header(edit reader) catch csv.ParseError(_) { continue }
    if columns.all(column => header.has(column)) { return separator }
  }

  csv.guess_separator(@text)
}

fn read_header(edit reader: csv.Reader) -> List<Text> {
  if not reader.next() { return [] }
  reader.row.map(name => unicode.trim(name).lower_ascii())
}

pub fn Row.mistake(self, message: Str) -> BadInput {
  BadInput { file: @file, line: @reader.line, message }
}

// The cell exactly as it was written. A column that the file leaves out is empty.
pub fn Row.original(self, column: Str) -> Str {
  if @header.find(column) is some(at) { @reader.row[at] } else { "" }
}

pub fn Row.trimmed(self, column: Str) -> Str { unicode.trim(@original(column)) }

pub fn Row.filled(self, column: Str) -> Str {
  cell = @trimmed(column)
  if cell.is_empty() { fail @mistake("the column \"{column}\" is blank") }
  cell
}

pub fn Row.date(self, column: Str) -> Date {
  cell = @filled(column)
  Date.parse(cell) else fail @mistake("\"{cell}\" isn't a date such as 2027-03-31")
}
