// Deals drawn rows out to the files that the program reads.
import random
import ./ledger { Row, book_of }
import ./ties { Written }

// Deals the rows out to three books, and jumbles each. Only rows of one minute keep their order,
// which the books have to give by their own order and that of their lines. None is left newest
// first, since it could be refused.
pub fn deal(rows: [Row], seed: u64) -> List<Text> {
  var rng = random.new(seed), minutes = List<List<Row>>()
  for same_minute in rows.chunks_by(row => row.minute) { minutes.push(copy same_minute) }
  rng.shuffle(edit minutes)

  var books = List.filled(3, List<Row>())
  for same_minute in minutes {
    var book = 0
    for row in same_minute {
      book += rng.below(books.size - book)
      books[book].push(row)
    }
  }

  books.map(book => {
    is_newest_first = book.map(row => -row.minute).is_sorted()
    book_of(if is_newest_first { book.sorted_by(row => row.minute) } else { book })
  })
}

// Deals the rows out to three books, with as many as it can at each time.
pub fn crowd_three_books(rows: [Row], seed: u64) -> List<Written> {
  var rng = random.new(seed), dealt = List<Written>()
  let_off = rng.below(rows.size)
  for row in rows {
    book = rng.below(3)
    dealt.push(Written { row, book, line: 2 + dealt.count(each => each.book == book) })
  }

  crowd(dealt, let_off, (taker, other) => taker.clashes_with(other))
}

// The same for one book, which has the last row at the top. They're returned oldest first.
pub fn crowd_newest_first(rows: [Row], seed: u64) -> List<Written> {
  var rng = random.new(seed)
  listed =
    List.filled_by(rows.size, at => Written { row: rows[at], book: 0, line: rows.size + 1 - at })
  crowd(listed, rng.below(rows.size), (taker, other) => taker.clashes_within_book(other))
}

// Gives the rows new times, which are the same wherever that causes no clash. The one at `let_off`
// may clash, so that some books are refused.
fn crowd(rows: [Written], let_off: Int, clash: fn(Written, Written) -> Bool) -> List<Written> {
  var crowded = List<Written>(), minute = 0
  for at, written in rows {
    tied = Written { ..written, row: Row { ..written.row, minute } }
    if at != let_off and crowded.any(each => clash(each, tied) or clash(tied, each)) { minute += 1 }
    crowded.push(Written { ..written, row: Row { ..written.row, minute } })
  }

  crowded
}
