// Deals drawn rows out to the files that the program reads.
import random
import ./ledger { Row, book_of }
import ./ties { Written }

// Deals the rows out to three books, and jumbles each. Only rows of one minute keep their order,
// which the books have to give by their own order and that of their lines. None is left newest
// first, since it could be refused.
pub fn deal(rows: [Row], seed: u64) -> List<Text> {
  var rng = random.new(seed), minutes = List<List<Row>>()
  for same_minute in rows.chunks_by(row => row.minute) { minutes.push(copy same_minute) }
  rng.shuffle(edit minutes)

  var books = List.filled(3, List<Row>())
  for same_minute in minutes {
    var book = 0
    for row in same_minute {
      book += rng.below(books.size - book)
      books[book].push(row)
    }
  }

  books.map(book => {
    is_newest_first = book.map(row => -row.minute).is_sorted()
    book_of(if is_newest_first { book.sorted_by(row => row.minute) } else { book })
  })
}

// Deals the rows out to three books, or one each, with new times that are the same wherever that
// causes no clash. One row is let off, so some deals have a clash.
pub fn crowd(rows: [Row], seed: u64, has_book_per_row: Bool = false) -> List<Written> {
  var rng = random.new(seed), dealt = List<Written>(), minute = 0
  let_off = rng.below(rows.size)
  for at, row in rows {
    book = if has_book_per_row { at } else { rng.below(3) }
    line = 2 + dealt.count(each => each.book == book)
    tied = Written { row: Row { ..row, minute }, book, line }
    if at != let_off and dealt.any(each => each.clashes_with(tied) or tied.clashes_with(each)) {
      minute += 1
    }

    dealt.push(Written { ..tied, row: Row { ..row, minute } })
  }

  dealt
}
