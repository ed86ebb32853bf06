// Reads the CSV files that people keep, and says where a mistake is.
import csv
import unicode

pub data Sheet { name: Text, text: Text }
pub data Location { file: Text, line: Int }
pub data Mistake { location: Location, message: Text }

pub fn Location.text(self) -> Text { "{@file}:{@line}" }
pub fn Location.mistake(self, message: Str) -> Mistake { Mistake { location: self, message } }
pub fn Mistake.text(self) -> Text { "{@location.text()}: {@message}" }

pub type Row { pub readonly location: Location, reader: read csv.Reader }

pub fn Row.mistake(self, message: Str) -> Mistake { @location.mistake(message) }

pub fn Row.cell(self, column: Str) -> Str {
  unicode.trim(@reader.get(column) else panic("the column is one that each_row checked for"))
}

// The cell in a column that the sheet needn't have, unless it's blank.
pub fn Row.optional(self, column: Str) -> Str? {
  cell = unicode.trim(try @reader.get(column))
  if cell.is_empty() { none } else { cell }
}

pub fn Row.required(self, column: Str) -> Str {
  cell = @cell(column)
  if cell.is_empty() { fail @mistake("'{column}' is blank") }
  cell
}

// Visits the rows that aren't blank. The header must have these columns, and may have others.
pub fn Sheet.each_row(self, columns: [Str], visit: fn(Row) fails Mistake) fails Mistake {
  @read_rows(columns, visit) catch csv.ParseError(e) {
    fail Location { file: @name, line: e.line }.mistake("{e.kind.message()}")
  }
}

fn Sheet.read_rows(self, columns: [Str], visit: fn(Row) fails Mistake) {
  var reader = csv.named_reader(@text, csv.guess_separator(@text))
  reader.rename_columns(name => unicode.trim(name).lower_ascii())
  for column in columns {
    if not reader.names.any(name => name == column) {
      fail Location { file: @name, line: reader.line }.mistake(
        "the header has no '{column}' column"
      )
    }
  }

  while reader.next() {
    if reader.row.all(cell => cell.is_blank()) { continue }
    visit(Row { location: Location { file: @name, line: reader.line }, reader })
  }
}
