// The slow model's rules for rows that have the same time.
import ./ledger { Row }

// A row at a line of one of three books.
pub data Written { row: Row, book: Int, line: Int }

// Whether this row takes from or empties a site that the other, in another book, uses at that time.
pub fn Written.clashes_with(self, other: Written) -> Bool {
  @book != other.book
    and @row.minute == other.row.minute
    and @row.from is not none
    and [other.row.from, other.row.to].has(@row.from)
}

pub fn Written.copies(self, other: Written) -> Bool {
  @book != other.book and @row.action == "receive" and @row.line() == other.row.line()
}
