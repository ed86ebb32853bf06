// The command: it reads the files, has the books followed, and prints the report.
import cli
import io
import system
import ./ancestry { Ancestry }
import ./books
import ./clashes
import ./copies
import ./json_report
import ./places
import ./sheet { Mistake, Sheet }
import ./text_report

// Links each batch in a factory's stock books to its parents, and finds the least and the most
// certified cotton that each shipment could contain.
data Options {
  note: cli.File,  // CSV with the columns place and kind (mixed, oldest-first or machine)
  // CSV with the columns time, action, from, to, grams, batch and certified_grams.
  // It may also have from_batch, to say that all of a row's grams were of that batch
  books: BookFiles,
  json: Bool,      // write JSON, for a traceability service
  in_order: Bool,  // of rows with the same time, those of the book that's named first come first
}

type BookFiles = List<cli.File> where it.size > 0

Options is cli.Cli { note as "PLACES", books as "BOOK" }

fn read_sheet(file: cli.File) -> Sheet {
  Sheet { name: file.text(), text: io.read_text(file.path()) }
}

data RepeatedBook { name: Text }

// A file is known by its device and inode, whatever it's called.
fn refuse_repeats(files: [cli.File]) {
  var seen = Set<(Int, Int)>()
  for file in files {
    stat = io.stat(file.path()) else continue  // Reading it will say what's wrong.
    if not seen.add((stat.device, stat.inode)) { fail RepeatedBook { name: file.text() } }
  }
}

fn follow_books(options: Options) -> Ancestry {
  // Rows that clash are only followed if the user vouches for the order of the books.
  claim if succeeds and not options.in_order { clashes.are_absent(result.entries, :between_books) }
  claim if succeeds {
    clashes.are_absent(result.entries, :within_books(clashes.newest_first_books(result.entries)))
  }

  claim if succeeds { copies.are_absent(result.entries) }

  note = places.read(read_sheet(options.note))
  refuse_repeats(options.books)
  entries = books.read(options.books.map(read_sheet), note)

  // These come first, since the wrong order could make a bin look overdrawn. The one that
  // --in-order lifts is last, so that its advice never just leads to another of them.
  copies.refuse(entries)
  newest_first = clashes.newest_first_books(entries)

  // With no such book, the check would go through all the rows and could find nothing.
  if not newest_first.is_empty() {
    clashes.refuse(note.all, entries, :within_books(newest_first))
  }

  if not options.in_order { clashes.refuse(note.all, entries, :between_books) }
  ancestry.follow(note.all, entries)
}

fn report_error(exit_code: u8, message: Str) -> u8 {
  io.report(exit_code, "lot-ancestry: {system.unquoted_line(message)}")
}

fn main() -> u8 {
  // Nothing is reported from books that couldn't be followed.
  claim before io.with_stdout(_) { follow_books returned _ }

  options = cli.read<Options>("lot-ancestry") catch e { return cli.report(e) }
  followed = follow_books(options) catch e {
    return match e {
      Mistake(mistake) => report_error(1, mistake.text())
      RepeatedBook(book) => report_error(2, "the book {book.name} is given twice")
      io.Error(reason) => report_error(2, "{reason}")
    }
  }

  io.with_stdout(add => {
    if options.json { json_report.write(followed, add) } else { text_report.write(followed, add) }
  }) catch e {
    return report_error(3, "the output is incomplete: {e}")
  }

  0
}
