// A small factory for the other modules' tests, and the one way that they read and follow books.
import ./ancestry { Ancestry }
import ./books { Entry }
import ./places { Places }
import ./sheet { Sheet }

pub const note = "place,kind\nheap,mixed\nshelf,oldest-first\nknit,machine\ndye,machine\n"
pub const header = "time,action,from,to,grams,batch,certified_grams\n"
pub const picking_header = "time,action,from,to,grams,batch,certified_grams,from_batch\n"

pub fn all_places(note_text: Str = note) -> Places {
  places.read(Sheet { name: "note", text: note_text }) catch e { panic("{e.text()}") }
}

// A book of rows that are given without their times. They're a minute apart, from line 2.
pub fn book(rows: [Str], first_line: Str = header) -> Text {
  var text: Text = first_line
  for at, row in rows { text.add("2026-03-02 08:{at.zero_pad(2)},{row}\n") }
  text
}

// A book that's alone is called book, and several are called b0, b1 and so on.
pub fn read_books(texts: [Text], note_text: Str = note) -> List<Entry> {
  sheets = List.filled_by(texts.size, at => {
    Sheet { name: if texts.size == 1 { "book" } else { "b{at}" }, text: texts[at] }
  })

  books.read(sheets, all_places(note_text))
}

// Books of these rows, which all have one name, so that only their positions tell them apart.
pub fn read_namesakes(texts: [Str]) -> List<Entry> {
  sheets = texts.map(text => Sheet { name: "book", text: header + text })
  books.read(sheets, all_places()) catch e { panic("{e.text()}") }
}

pub fn follow_books(texts: [Text], note_text: Str = note) -> Ancestry {
  ancestry.follow(all_places(note_text).all, read_books(texts, note_text))
}

// The entries of one book, whose rows are given as they are for `book`.
pub fn entries(rows: [Str], first_line: Str = header) -> List<Entry> {
  read_books([book(rows, first_line)])
}
