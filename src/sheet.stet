// Reads the CSV files that people keep, and says where a mistake is.
import csv
import unicode

pub data Sheet { name: Text, text: Text }
pub data Location { file: Text, line: Int }
pub data Mistake { location: Location, message: Text }

pub fn Location.text(self) -> Text { "{@file}:{@line}" }
pub fn Location.mistake(self, message: Str) -> Mistake { Mistake { location: self, message } }
pub fn Mistake.text(self) -> Text { "{@location.text()}: {@message}" }

pub type Row { pub readonly location: Location, reader: read csv.Reader }

pub fn Row.mistake(self, message: Str) -> Mistake { @location.mistake(message) }

pub fn Row.cell(self, column: Str) -> Str {
  unicode.trim(@reader.get(column) else panic("the column is one that each_row checked for"))
}

// The cell in a column that the sheet needn't have, unless it's blank.
pub fn Row.optional(self, column: Str) -> Str? {
  cell = unicode.trim(try @reader.get(column))
  if cell.is_empty() { none } else { cell }
}

pub fn Row.required(self, column: Str) -> Str {
  cell = @cell(column)
  if cell.is_empty() { fail @mistake("'{column}' is blank") }
  cell
}

// Visits the rows that aren't blank in these columns. The header must have the required ones.
// What's in any other column is ignored.
pub fn Sheet.each_row(self, required: [Str], optional: [Str], visit: fn(Row) fails Mistake)
    fails Mistake {
  @read_rows(required, optional, visit) catch csv.ParseError(e) {
    fail Location { file: @name, line: e.line }.mistake("{e.kind.message()}")
  }
}

fn Sheet.read_rows(self, required: [Str], optional: [Str], visit: fn(Row) fails Mistake) {
  var reader = csv.named_reader(@text, @separator(required))
  reader.rename_columns(column_name)
  for column in required {
    if not reader.names.any(name => name == column) {
      fail Location { file: @name, line: reader.line }.mistake(
        "the header has no '{column}' column"
      )
    }
  }

  columns = required + optional
  while reader.next() {
    if columns.all(column => (reader.get(column) else "").is_blank()) { continue }
    visit(Row { location: Location { file: @name, line: reader.line }, reader })
  }
}

fn column_name(heading: Str) -> Text { unicode.trim(heading).lower_ascii() }

const separators: [csv.Separator] = [',', ';', '\t', '|']

// The one that gives the header the most of these columns. Other rows have no say, since their
// remarks may hold anything.
fn Sheet.separator(self, columns: [Str]) -> csv.Separator {
  best = separators.max_by(separator => @count_columns(columns, separator))
  best else panic("there are some to choose from")
}

// It's -1 if the header can't be read with that separator.
fn Sheet.count_columns(self, columns: [Str], separator: csv.Separator) -> Int {
  var reader = csv.reader(@text, separator)
  _ = reader.next() catch _ { return -1 }
  names = reader.row.map(heading => column_name(heading))
  columns.count(column => names.any(name => name == column))
}
