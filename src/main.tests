// These tests run the real main on a simulated machine.
import json
import server/scenarios { CommandResult, run_command, write_file }
import ./factory
import ./findings

fn with_book(rows: [Str], scene: fn()) {
  files = [("note", factory.note), ("book", factory.book(rows)[..])]
  scenarios.run(main, autostart: false, files: files.map(x => (x.0, x.1.bytes)), scene)
}

fn refused(exit_code: u8, message: Str) -> CommandResult {
  CommandResult { exit_code, stderr: "lot-ancestry: {message}\n" }
}

test "a mistake in the books gives its line, and no report" with scenarios {
  with_book(["receive,,heap,5,A,", "ship,heap,S,6,,"], () => {
    expect run_command("note book") == refused(1, "book:3: 6 g leaves 'heap', which holds 5 g")
    expect run_command("book note") == refused(1, "book:1: the header has no 'place' column")
  })
}

test "a wrong command line exits with 2" with scenarios {
  with_book([], () => {
    expect run_command("note x") == refused(2, "\"x\": no such file or folder")
    expect run_command("note book ./book") == refused(2, "the book ./book is given twice")
    expect run_command("note").exit_code == 2
  })
}

test "percentages are rounded outward" with scenarios {
  with_book(["receive,,heap,4,A,2", "ship,heap,S,3,,"], () => {
    expect run_command("note book").stdout.contains("3 g, of which 1 to 2 g (33.3% to 66.7%) is")
  })
}

test "a name can't forge a line of the report" with scenarios {
  with_book(["receive,,heap,4,\"A\nB\u{1b}[0m\",", "ship,heap,S,3,,"], () => {
    report = run_command("note book").stdout
    expect report.count("A\u{fffd}B\u{fffd}[0m") == 2
  })
}

test "the JSON report has one record on each line" with scenarios {
  rows: List<Str> = [
    "receive,,heap,4,\"A\"\"\",3", "move,heap,knit,4,,", "make,knit,shelf,3,F,", "ship,shelf,S,2,,",
  ]
  with_book(rows, () => {
    report = run_command("note book --json").stdout
    expect json.parse(report).at("batches").item(0).at("name").text() == "A\""
    expect report.lines()[5]
      == [
        `{"name":"S","time":"2026-03-02 08:03:00","returned_grams":0,"contents":{"grams":2,`,
        `"certified_grams":{"least":1,"most":2},`,
        `"parents":[{"batch":"F","certainty":"certain","least_grams":2}],`,
        `"origins":[{"batch":"A\"","certainty":"certain","least_grams":2}]}}`,
      ].join("")
  })
}

test "a book with no rows gives empty lists" with scenarios {
  with_book([], () => {
    report = json.parse(run_command("note book --json").stdout)
    expect report.at("batches").decode<List<findings.Batch>>().is_empty()
    expect report.at("bins").decode<List<findings.Bin>>().map(bin => bin.in_grams) == [0, 0]
  })
}

const valid_rows: [Str] = [
  "receive,,shelf,60,A,50",
  "receive,,shelf,40,B,",
  "move,shelf,dye,70,,",
  "make,dye,heap,65,F,",
  "waste,dye,,7,,",
  "empty,dye,,,,",
  "ship,heap,S,30,,",
  "return,S,heap,5,,",
  "return,shelf,supplier,30,,",
]

test "a damaged book is reported or refused, and never crashes the program" {
  valid = factory.book(valid_rows)
  replacement = each("", "0", "9", "-", ",", "\"", "\n", "A")
  for at in 0..valid.size {
    book = Sheet { name: "book", text: "{valid[..at]}{replacement}{valid[at + 1..]}" }
    note = factory.all_places()
    followed = ancestry.follow(note.all, books.read([book], note)) catch e {
      expect 1 <= e.location.line <= valid_rows.size + 2
      continue
    }

    var printed = List<u8>()
    text_report.write(followed, bytes => printed.extend(bytes))
    expect printed.contains("BINS")
  }
}
