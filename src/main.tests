// Runs the real main on a simulated machine. The tests of the command line are here, and those of
// each rule are in command/, which shares these helpers.
import json
import server/scenarios { CommandResult, run_command }
import ./factory { header }
import ./findings { Contents }

// Runs the command on a machine that has the file `note` and these books, each a name and a text.
pub fn run_books(note: Str, named_books: [(Text, Text)], arguments: Str) -> CommandResult {
  files = [("note", note.bytes)] + named_books.map(book => (book.0[..], book.1.bytes))
  var result = CommandResult {}
  scenarios.run(main, autostart: false, files: files, () => result = run_command(arguments))
  result
}

// The same for one book, which is called `book`.
pub fn run_book(note: Str, book: Str, options: Str = "") -> CommandResult {
  run_books(note, [("book", book)], "note book {options}")
}

// Names these books b0, b1 and so on.
pub fn numbered(texts: [Text]) -> List<(Text, Text)> {
  List.filled_by(texts.size, at => ("b{at}", texts[at]))
}

pub fn note_of(places: Str) -> Text { "place,kind\n{places}\n" }

pub fn refused(exit_code: u8, message: Str) -> CommandResult {
  CommandResult { exit_code, stderr: "lot-ancestry: {message}\n" }
}

// The shipments' part of a text report.
pub fn shipments_in(report: Str) -> Text {
  (report.cut_text("SHIPMENTS").1 else "").cut_text("MACHINE RUNS").0.trim()
}

// The certified range, the parents and the origins, each with its least weight.
pub fn summary(contents: Contents) -> Text {
  range = contents.certified_grams
  lists = [contents.parents, contents.origins].map(links => {
    links.map(link => "{link.batch}={link.least_grams}").join(" ")
  })

  "{range.least}..{range.most}, {lists.join(", ")}"
}

// Each batch that the factory made and each shipment, with its summary.
pub fn summaries(note: Str, book: Str) -> List<Text> {
  report = json.parse(run_book(note, book, "--json").stdout)
  made =
    report.at("batches").decode<List<findings.Batch>>().filter(each => each.made_in is not none)
  shipments = report.at("shipments").decode<List<findings.Shipment>>()
  made.map(each => "{each.name}: {summary(each.contents)}")
    + shipments.map(each => "{each.name}: {summary(each.contents)}")
}

test "a mistake in the books gives its line, and no report" with scenarios {
  book = factory.book(["receive,,heap,5,A,", "ship,heap,S,6,,"])
  expect run_book(factory.note, book) == refused(1, "book:3: 6 g leaves 'heap', which holds 5 g")
  expect run_books(factory.note, [("book", book)], "book note")
    == refused(1, "book:1: the header has no 'place' column")
}

fn run_on_empty_books(arguments: Str) -> CommandResult {
  run_books(factory.note, [("book", header), ("other", header)], arguments)
}

test "a wrong command line exits with 2" with scenarios {
  expect run_on_empty_books("note x") == refused(2, "\"x\": no such file or folder")
  expect run_on_empty_books("note book ./book") == refused(2, "the book ./book is given twice")
  expect run_on_empty_books("note book other book") == refused(2, "the book book is given twice")
  expect run_on_empty_books("note").exit_code == 2
}
