// The slow model's rules for rows that have the same time.
import ./ledger { Row }

// A row at a line of one of the books.
pub data Written { row: Row, book: Int, line: Int }

// Whether the first row takes from or empties a site that the other uses at that time.
fn order_matters(taker: Row, other: Row) -> Bool {
  taker.minute == other.minute and taker.from is not none and [other.from, other.to].has(taker.from)
}

pub fn Written.clashes_with(self, other: Written) -> Bool {
  @book != other.book and order_matters(@row, other.row)
}

// The same, for two rows of a book that runs newest first.
pub fn Written.clashes_within_book(self, other: Written) -> Bool {
  @book == other.book and @line != other.line and order_matters(@row, other.row)
}

pub fn Written.copies(self, other: Written) -> Bool {
  @book != other.book and @row.action == "receive" and @row.line() == other.row.line()
}
