// A small factory for the other modules' tests.
import ./books { Entry }
import ./places { Places }
import ./sheet { Sheet }

pub const note = "place,kind\nheap,mixed\nshelf,oldest-first\nknit,machine\ndye,machine\n"
pub const header = "time,action,from,to,grams,batch,certified_grams\n"
pub const picking_header = "time,action,from,to,grams,batch,certified_grams,from_batch\n"

pub fn all_places() -> Places {
  places.read(Sheet { name: "note", text: note }) catch e { panic("{e.text()}") }
}

// A book of rows that are given without their times. They're a minute apart, from line 2.
pub fn book(rows: [Str], first_line: Str = header) -> Text {
  var text: Text = first_line
  for at, row in rows { text.add("2026-03-02 08:{at.zero_pad(2)},{row}\n") }
  text
}

pub fn entries(rows: [Str]) -> List<Entry> {
  books.read([Sheet { name: "book", text: book(rows) }], all_places())
}

// The same, for rows that end with a `from_batch` cell.
pub fn picking_entries(rows: [Str]) -> List<Entry> {
  books.read([Sheet { name: "book", text: book(rows, picking_header) }], all_places())
}
