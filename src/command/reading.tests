// Books as people and spreadsheets write them, and damaged ones.
import json
import server/scenarios
import ../factory { header }
import ../findings
import ../main { run_book, run_books }
import ../text_report

test "headings, words and separators may be as a spreadsheet saves them" with scenarios {
  book = [
    "Remarks\tTime\tAction\tFrom\tTo\tGrams\tBatch\tCertified_Grams\r\n",
    "\t2026-03-01 14:30\tShip\tstore\tOrder-1\t150\t\t\r\n",
    "Checked, all in order\t\t\t\t\t\t\t\r\n",
    "\t2026-03-01T08:00:00\tReceive\t\t store \t300\tY\t200\r\n",
  ].join("")
  expect run_book("Kind|Place\r\nMixed|store\r\n", book).stdout == """
    BATCHES

    Y, received 2026-03-01 08:00:00
      300 g, of which 200 g (66.6%) is certified

    SHIPMENTS

    Order-1, shipped 2026-03-01 14:30:00
      150 g, of which 50 to 150 g (33.3% to 100.0%) is certified
      parent  Y  certain, at least 150 g

    MACHINE RUNS, in grams

    machine  started  in  out  waste  discrepancy

    BINS, in grams

    bin     in  out  waste  discrepancy  on hand
    store  300  150      0            0      150

    """
}

test "a remark of several lines may hold another separator" with scenarios {
  book = """
    time;action;from;to;grams;batch;certified_grams;remarks
    2026-03-01;receive;;heap;100;Y;100;"Spinning mill, Unit 2
    14 Mill Road, Avinashi
    Tiruppur, India"
    """
  result = run_book(factory.note, book)
  expect result.stderr == ""
  expect result.stdout.contains("100 g, of which 100 g (100.0%) is certified")
}

test "a lot that came a moment after a batch was made isn't its parent" with scenarios {
  named_books: List<(Text, Text)> = [
    ("book", factory.book(["receive,,heap,100,A,100"])),
    ("store", "{header}2026-03-03 08:00:00.000900,receive,,heap,100,B,\n"),
    ("mill", "{header}2026-03-03 08:00:00.000100,make,heap,shelf,100,F,\n"),
  ]
  report = json.parse(run_books(factory.note, named_books, "note book store mill --json").stdout)
  made = report.at("batches").decode<List<findings.Batch>>().filter(batch => batch.name == "F")
  expect made[0].contents.parents.map(link => link.batch) == ["A"]
}

const valid_rows: [Str] = [
  "receive,,shelf,60,A,50",
  "receive,,shelf,40,B,",
  "move,shelf,dye,70,,",
  "make,dye,heap,65,F,",
  "waste,dye,,7,,",
  "empty,dye,,,,",
  "ship,heap,S,30,,",
  "return,S,heap,5,,",
  "return,shelf,supplier,30,,",
]

test "a damaged book is reported or refused, and never crashes the program" {
  valid = factory.book(valid_rows)
  replacement = each("", "0", "9", "-", ",", "\"", "\n", "A")
  for at in 0..valid.size {
    book = "{valid[..at]}{replacement}{valid[at + 1..]}"
    followed = factory.follow_books([book]) catch e {
      expect 1 <= e.location.line <= valid_rows.size + 2
      continue
    }

    var printed = List<u8>()
    text_report.write(followed, bytes => printed.extend(bytes))
    expect printed.contains("BINS")
  }
}
