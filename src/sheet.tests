type Piece = comma | semicolon | tab | bar | line_feed | carriage_return | quote | word | headings

table text_of(piece: Piece) -> Str {
  :comma           => ","
  :semicolon       => ";"
  :tab             => "\t"
  :bar             => "|"
  :line_feed       => "\n"
  :carriage_return => "\r"
  :quote           => "\"\""
  :word            => "Unit 2"
  :headings        => "\nplace,kind\nplace;kind\n"
}

fn quoted(remark: [Piece]) -> Text { "\"{remark.map(piece => text_of(piece)).join("")}\"" }

// The cells of each row that's visited, or why the sheet is refused.
fn cells_of(text: Str) -> Text {
  var cells = List<Text>()
  Sheet { name: "note", text }.each_row(["place", "kind"], [], row => {
    cells.push("{row.cell("place")}={row.cell("kind")}")
  }) catch e {
    return e.text()
  }

  cells.join(" ")
}

test "what a well-quoted remark says never changes what's read" (remarks: [List<Piece>; 4]) {
  (separator, column) = (each(",", ";", "\t", "|"), each(0..3))
  rows: List<List<Text>> = [["place", "kind"], ["a", "mixed"], ["b", "machine"], ["", ""]]
  var text = ""
  for at, row in rows[..each(2..=4)] {
    var cells = copy row
    cells.insert(column, quoted(remarks[at]))
    text.add("{cells.join(separator)}\n")
  }

  expect cells_of(text) == if text.contains("machine") { "a=mixed b=machine" } else { "a=mixed" }
}

test "a header's own fault is named, whatever separates its cells" {
  separator = each(",", ";", "\t", "|")
  expect cells_of("\"place\"{separator}\"type\"") == "note:1: the header has no 'kind' column"
  expect cells_of("\"site\"{separator}\"type\"") == "note:1: the header has no 'place' column"
  expect cells_of("place{separator}kind{separator}Kind") == cells_of("place,kind,kind")
}
