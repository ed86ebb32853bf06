// These tests run the real main on a simulated machine.
import json
import random
import server/scenarios { CommandResult, run_command }
import ./factory { header, picking_header }
import ./findings { Contents }
import ./model
import ./slips

// Runs the command on a machine that has the file `note` and these books, each a name and a text.
fn run_books(note: Str, named_books: [(Text, Text)], arguments: Str) -> CommandResult {
  files = [("note", note.bytes)] + named_books.map(book => (book.0[..], book.1.bytes))
  var result = CommandResult {}
  scenarios.run(main, autostart: false, files: files, () => result = run_command(arguments))
  result
}

// The same for one book, which is called `book`.
fn run_book(note: Str, book: Str, options: Str = "") -> CommandResult {
  run_books(note, [("book", book)], "note book {options}")
}

fn note_of(places: Str) -> Text { "place,kind\n{places}\n" }

fn refused(exit_code: u8, message: Str) -> CommandResult {
  CommandResult { exit_code, stderr: "lot-ancestry: {message}\n" }
}

test "a mistake in the books gives its line, and no report" with scenarios {
  book = factory.book(["receive,,heap,5,A,", "ship,heap,S,6,,"])
  expect run_book(factory.note, book) == refused(1, "book:3: 6 g leaves 'heap', which holds 5 g")
  expect run_books(factory.note, [("book", book)], "book note")
    == refused(1, "book:1: the header has no 'place' column")
}

fn run_on_empty_books(arguments: Str) -> CommandResult {
  run_books(factory.note, [("book", header), ("other", header)], arguments)
}

test "a wrong command line exits with 2" with scenarios {
  expect run_on_empty_books("note x") == refused(2, "\"x\": no such file or folder")
  expect run_on_empty_books("note book ./book") == refused(2, "the book ./book is given twice")
  expect run_on_empty_books("note book other book") == refused(2, "the book book is given twice")
  expect run_on_empty_books("note").exit_code == 2
}

test "percentages are rounded outward" with scenarios {
  book = factory.book(["receive,,heap,4,A,2", "ship,heap,S,3,,"])
  expect run_book(factory.note, book).stdout.contains("3 g, of which 1 to 2 g (33.3% to 66.7%) is")
}

test "the text report says how much came back, if any did" with scenarios {
  book =
    factory.book(["receive,,heap,4,A,", "ship,heap,S,2,,", "ship,heap,T,2,,", "return,S,heap,1,,"])
  lines = run_book(factory.note, book).stdout.lines().map(line => "{line}")
  expect lines.has("S, shipped 2026-03-02 08:01:00 (1 g of it came back)")
  expect lines.has("T, shipped 2026-03-02 08:02:00")
}

test "a name can't forge a line of the report" with scenarios {
  book = factory.book(["receive,,heap,4,\"A\nB\u{1b}[0m\",", "ship,heap,S,3,,"])
  expect run_book(factory.note, book).stdout.count("A\u{fffd}B\u{fffd}[0m") == 2
}

test "the JSON report has one record on each line" with scenarios {
  book = factory.book([
    "receive,,heap,4,\"A\"\"\",3", "move,heap,knit,4,,", "make,knit,shelf,3,F,", "ship,shelf,S,2,,",
  ])
  report = run_book(factory.note, book, "--json").stdout
  expect json.parse(report).at("batches").item(0).at("name").text() == "A\""
  expect report.lines()[5]
    == [
      `{"name":"S","time":"2026-03-02 08:03:00","returned_grams":0,"contents":{"grams":2,`,
      `"certified_grams":{"least":1,"most":2},`,
      `"parents":[{"batch":"F","certainty":"certain","least_grams":2}],`,
      `"origins":[{"batch":"A\"","certainty":"certain","least_grams":2}]}}`,
    ].join("")
}

test "a book with no rows gives empty lists" with scenarios {
  report = json.parse(run_book(factory.note, header, "--json").stdout)
  expect report.at("batches").decode<List<findings.Batch>>().is_empty()
  expect report.at("bins").decode<List<findings.Bin>>().map(bin => bin.in_grams) == [0, 0]
}

// Names these books b0, b1 and so on.
fn numbered(texts: [Text]) -> List<(Text, Text)> {
  List.filled_by(texts.size, at => ("b{at}", texts[at]))
}

// What's printed for three of the model's books, and the findings that it should show.
fn report_of_drawn_books(seed: u64, option: Str) -> (Text, Ancestry) {
  texts = model.deal(model.random_rows(seed, :everything, 28), seed)
  followed = factory.follow_books(texts, model.note) catch e { panic("{e.text()}") }
  result = run_books(model.note, numbered(texts), "note b0 b1 b2 --in-order {option}")
  expect result.exit_code == 0 and result.stderr == ""
  (result.stdout, followed)
}

test "the JSON report of several books reads back as their findings" (seed: u64) with scenarios {
  (printed, followed) = report_of_drawn_books(seed, "--json")
  var batches = List<findings.Batch>(), shipments = List<findings.Shipment>()
  findings.each_batch(followed, batch => batches.push(batch))
  findings.each_shipment(followed, shipment => shipments.push(shipment))

  report = json.parse(printed)
  expect report.at("batches").decode<List<findings.Batch>>() == batches
  expect report.at("shipments").decode<List<findings.Shipment>>() == shipments
  expect report.at("runs").decode<List<findings.Run>>() == findings.runs(followed)
  expect report.at("bins").decode<List<findings.Bin>>() == findings.bins(followed)
}

// The lines below a batch's or a shipment's title, with no percentages.
fn expected_lines(contents: Contents) -> List<Text> {
  range = contents.certified_grams
  certified = if range.least == range.most {
    "{range.most}"
  } else {
    "{range.least} to {range.most}"
  }

  var lines: List<Text> = ["{contents.grams} g, of which {certified} g"]
  for (relation, links) in [("parent", contents.parents), ("origin", contents.origins)] {
    for link in links {
      verdict = if link.least_grams == 0 {
        "possible"
      } else {
        "certain, at least {link.least_grams} g"
      }

      lines.push("{relation} {link.batch} {verdict}")
    }

    if contents.origins == contents.parents { break }
  }

  lines
}

test "the text report of several books has their findings" (seed: u64) with scenarios {
  (printed, followed) = report_of_drawn_books(seed, "")
  var expected: List<Text> = ["BATCHES"]
  findings.each_batch(followed, batch => {
    how = if batch.made_in is some(place) { "made in {place}" } else { "received" }
    expected.push("{batch.name}, {how} {batch.time}")
    expected.append(expected_lines(batch.contents))
  })

  expected.push("SHIPMENTS")
  findings.each_shipment(followed, shipment => {
    expected.push("{shipment.name}, shipped {shipment.time}")
    expected.append(expected_lines(shipment.contents))
  })

  expected.append(["MACHINE RUNS, in grams", "machine started in out waste discrepancy"])
  for run in findings.runs(followed) {
    weights = "{run.in_grams} {run.out_grams} {run.waste_grams} {run.discrepancy_grams}"
    remark = if run.is_open { " may still be inside" } else { "" }
    expected.push("{run.machine} {run.started} {weights}{remark}")
  }

  expected.append(["BINS, in grams", "bin in out waste discrepancy on hand"])
  for bin in findings.bins(followed) {
    weights = "{bin.in_grams} {bin.out_grams} {bin.waste_grams} {bin.discrepancy_grams}"
    expected.push("{bin.name} {weights} {bin.on_hand_grams}")
  }

  // What's in parentheses is tested by examples.
  lines = printed.lines().map(line => line.cut('(').0.words().list().join(" "))
  expect lines.filter(line => line != "") == expected
}

const valid_rows: [Str] = [
  "receive,,shelf,60,A,50",
  "receive,,shelf,40,B,",
  "move,shelf,dye,70,,",
  "make,dye,heap,65,F,",
  "waste,dye,,7,,",
  "empty,dye,,,,",
  "ship,heap,S,30,,",
  "return,S,heap,5,,",
  "return,shelf,supplier,30,,",
]

test "a damaged book is reported or refused, and never crashes the program" {
  valid = factory.book(valid_rows)
  replacement = each("", "0", "9", "-", ",", "\"", "\n", "A")
  for at in 0..valid.size {
    book = "{valid[..at]}{replacement}{valid[at + 1..]}"
    followed = factory.follow_books([book]) catch e {
      expect 1 <= e.location.line <= valid_rows.size + 2
      continue
    }

    var printed = List<u8>()
    text_report.write(followed, bytes => printed.extend(bytes))
    expect printed.contains("BINS")
  }
}

test "a lot that came a moment after a batch was made isn't its parent" with scenarios {
  named_books: List<(Text, Text)> = [
    ("book", factory.book(["receive,,heap,100,A,100"])),
    ("store", "{header}2026-03-03 08:00:00.000900,receive,,heap,100,B,\n"),
    ("mill", "{header}2026-03-03 08:00:00.000100,make,heap,shelf,100,F,\n"),
  ]
  report = json.parse(run_books(factory.note, named_books, "note book store mill --json").stdout)
  made = report.at("batches").decode<List<findings.Batch>>().filter(batch => batch.name == "F")
  expect made[0].contents.parents.map(link => link.batch) == ["A"]
}

// The shipments' part of a text report.
fn shipments_in(report: Str) -> Text {
  (report.cut_text("SHIPMENTS").1 else "").cut_text("MACHINE RUNS").0.trim()
}

test "what's missing from an oldest-first bin may be its oldest lot" with scenarios {
  book = header + """
    2026-03-02,receive,,store,100,A,100
    2026-03-03,receive,,store,100,B,
    2026-03-04,ship,store,S1,100,,
    2026-03-05,empty,store,,,,
    """
  expect shipments_in(run_book(note_of("store,oldest-first"), book).stdout) == """
    S1, shipped 2026-03-04 00:00:00
      100 g, of which 0 to 100 g (0.0% to 100.0%) is certified
      parent  A  possible
      parent  B  possible
    """
}

test "a small loss stays small, and in its own stretch" with scenarios {
  book = header + """
    2026-03-01,receive,,store,50,P,50
    2026-03-02,receive,,store,50,Q,
    2026-03-03,ship,store,S0,50,,
    2026-03-03,ship,store,S1,50,,
    2026-03-04,receive,,store,1000,A,1000
    2026-03-05,receive,,store,1000,B,
    2026-03-06,receive,,store,1000,C,1000
    2026-03-07,ship,store,S2,1000,,
    2026-03-08,ship,store,S3,1000,,
    2026-03-09,ship,store,S4,990,,
    2026-03-10,empty,store,,,,
    2026-03-11,receive,,store,100,D,100
    2026-03-12,receive,,store,100,E,
    2026-03-13,ship,store,S5,100,,
    """
  expect shipments_in(run_book(note_of("store,oldest-first"), book).stdout) == """
    S0, shipped 2026-03-03 00:00:00
      50 g, of which 50 g (100.0%) is certified
      parent  P  certain, at least 50 g

    S1, shipped 2026-03-03 00:00:00
      50 g, of which 0 g (0.0%) is certified
      parent  Q  certain, at least 50 g

    S2, shipped 2026-03-07 00:00:00
      1,000 g, of which 990 to 1,000 g (99.0% to 100.0%) is certified
      parent  A  certain, at least 990 g
      parent  B  possible

    S3, shipped 2026-03-08 00:00:00
      1,000 g, of which 0 to 20 g (0.0% to 2.0%) is certified
      parent  A  possible
      parent  B  certain, at least 980 g
      parent  C  possible

    S4, shipped 2026-03-09 00:00:00
      990 g, of which 980 to 990 g (98.9% to 100.0%) is certified
      parent  A  possible
      parent  B  possible
      parent  C  certain, at least 980 g

    S5, shipped 2026-03-13 00:00:00
      100 g, of which 100 g (100.0%) is certified
      parent  D  certain, at least 100 g
    """
}

test "what goes back to the supplier from an oldest-first bin may be its newest lot"
    with scenarios {
  book = header + """
    2026-03-02,receive,,store,100,A,
    2026-03-03,receive,,store,100,B,100
    2026-03-04,return,store,supplier,100,,
    2026-03-05,ship,store,S1,100,,
    """
  expect shipments_in(run_book(note_of("store,oldest-first"), book).stdout) == """
    S1, shipped 2026-03-05 00:00:00
      100 g, of which 0 to 100 g (0.0% to 100.0%) is certified
      parent  A  possible
      parent  B  possible
    """
}

test "what stays behind after waste is equally old, and goes before later loads" with scenarios {
  book = header + """
    2026-03-02,receive,,store,100,A,100
    2026-03-03,receive,,store,100,B,
    2026-03-04,waste,store,,10,,
    2026-03-05,receive,,store,100,C,100
    2026-03-06,ship,store,S1,100,,
    2026-03-07,ship,store,S2,90,,
    2026-03-08,ship,store,S3,100,,
    """
  expect shipments_in(run_book(note_of("store,oldest-first"), book).stdout) == """
    S1, shipped 2026-03-06 00:00:00
      100 g, of which 0 to 100 g (0.0% to 100.0%) is certified
      parent  A  possible
      parent  B  possible

    S2, shipped 2026-03-07 00:00:00
      90 g, of which 0 to 90 g (0.0% to 100.0%) is certified
      parent  A  possible
      parent  B  possible

    S3, shipped 2026-03-08 00:00:00
      100 g, of which 100 g (100.0%) is certified
      parent  C  certain, at least 100 g
    """
}

// The certified range, the parents and the origins, each with its least weight.
fn summary(contents: Contents) -> Text {
  range = contents.certified_grams
  lists = [contents.parents, contents.origins].map(links => {
    links.map(link => "{link.batch}={link.least_grams}").join(" ")
  })

  "{range.least}..{range.most}, {lists.join(", ")}"
}

test "a loss and a return between bins both reach the shipments" with scenarios {
  note = note_of("store,oldest-first\nrack,oldest-first\nknit,machine")
  book = header + """
    2026-03-02,receive,,store,100,A,100
    2026-03-03,receive,,store,100,B,
    2026-03-04,move,store,knit,100,,
    2026-03-05,make,knit,rack,100,F,
    2026-03-06,receive,,rack,100,G,
    2026-03-07,return,rack,store,30,,
    2026-03-08,ship,rack,S1,170,,
    2026-03-09,ship,store,S2,100,,
    2026-03-10,ship,store,S3,25,,
    2026-03-11,empty,store,,,,
    """
  report = json.parse(run_book(note, book, "--json").stdout)
  batches = report.at("batches").decode<List<findings.Batch>>()
  expect summary(batches[2].contents) == "95..100, A=95 B=0, A=95 B=0"

  shipments = report.at("shipments").decode<List<findings.Shipment>>()
  expect shipments.map(shipment => summary(shipment.contents)) == [
    "65..100, F=70 G=70, A=65 B=0 G=70",
    "0..10, A=0 B=90 F=0 G=0, A=0 B=90 G=0",
    "0..25, A=0 B=0 F=0 G=0, A=0 B=0 G=0",
  ]

  expect report.at("bins").decode<List<findings.Bin>>().map(bin => bin.discrepancy_grams) == [5, 0]
}

// A sales book that takes from a store on the day that the mill's book fills it.
const sales = "2026-03-03,ship,store,S1,100,,"
const mill = "2026-03-02,receive,,store,100,A,100\n2026-03-03,receive,,store,100,B,"
const sales_and_mill: List<(Text, Text)> = [("sales", header + sales), ("mill", header + mill)]

fn clash(first: Str, name: Str, second: Str) -> CommandResult {
  advice = "To say which came first, give times of day or use --in-order"
  refused(1, "{first}: '{name}' is used at the same time at {second}. {advice}")
}

test "two books that fill and take from a bin at the same time are refused" with scenarios {
  arguments = each("note sales mill", "note mill sales")
  expect run_books(note_of("store,mixed"), sales_and_mill, arguments)
    == clash("sales:2", "store", "mill:3")
}

test "a clash is named even if one order would overdraw the bin" with scenarios {
  note = note_of("store,mixed")
  both: List<(Text, Text)> = [
    ("sales", header + sales),
    ("mill", header + "2026-03-03,receive,,store,100,B,"),
  ]
  expect run_books(note, both, "note sales mill") == clash("sales:2", "store", "mill:2")
  expect run_books(note, both, "note sales mill --in-order")
    == refused(1, "sales:2: 100 g leaves 'store', which holds 0 g")
}

test "with --in-order, the book that's named first comes first" with scenarios {
  note = note_of("store,mixed")
  expect shipments_in(run_books(note, sales_and_mill, "note sales mill --in-order").stdout) == """
    S1, shipped 2026-03-03 00:00:00
      100 g, of which 100 g (100.0%) is certified
      parent  A  certain, at least 100 g
    """
  mill_first = run_books(note, sales_and_mill, "note mill sales --in-order")
  expect mill_first.stdout.contains("0 to 100 g (0.0% to 100.0%)")
}

test "two books may both fill a bin at the same time" with scenarios {
  both = numbered([
    header + "2026-03-02,receive,,store,100,A,100\n2026-03-04,ship,store,S2,50,,",
    header + "2026-03-02,receive,,store,100,B,\n2026-03-03,ship,store,S1,150,,",
  ])
  expect shipments_in(run_books(note_of("store,oldest-first"), both, "note b0 b1").stdout) == """
    S1, shipped 2026-03-03 00:00:00
      150 g, of which 50 to 100 g (33.3% to 66.7%) is certified
      parent  A  certain, at least 50 g
      parent  B  certain, at least 50 g

    S2, shipped 2026-03-04 00:00:00
      50 g, of which 0 to 50 g (0.0% to 100.0%) is certified
      parent  A  possible
      parent  B  possible
    """
}

fn in_order_of_name(contents: Contents) -> Contents {
  Contents {
    ..contents,
    parents: contents.parents.sorted_by(link => link.batch),
    origins: contents.origins.sorted_by(link => link.batch),
  }
}

// Every record of a JSON report, whatever order it's listed in.
fn records_in(printed: Str) -> Set<Text> {
  report = json.parse(printed)
  var records = Set<Text>()
  for batch in report.at("batches").decode<List<findings.Batch>>() {
    records.add("{findings.Batch { ..batch, contents: in_order_of_name(batch.contents) }}")
  }

  for shipment in report.at("shipments").decode<List<findings.Shipment>>() {
    contents = in_order_of_name(shipment.contents)
    records.add("{findings.Shipment { ..shipment, contents }}")
  }

  records.add("{report.at("runs").decode<List<findings.Run>>()}")
  records.add("{report.at("bins").decode<List<findings.Bin>>()}")
  records
}

test "books are refused for a clash or a copy, or else their order changes nothing" (seed: u64)
    with scenarios {
  set_time_limit(120s)
  rows = match each(0..3) {
    0 => model.random_rows(seed, each(model.Layout.all), 20)
    1 => slips.each_book().draw(seed, 20)
    else => slips.each_book().draw_deliveries(seed, 20)
  }

  dealt = model.crowd(rows, seed)
  clashing = dealt.flat_map(taker => dealt.filter(other => taker.clashes_with(other)).map(other => {
    site = model.site_name(taker.row.from)
    clash("b{taker.book}:{taker.line}", site, "b{other.book}:{other.line}")
  }))

  repeated = dealt.flat_map(first => dealt.filter(other => first.copies(other)).map(other => {
    copied("b{first.book}:{first.line}", first.row.batch, "b{other.book}:{other.line}")
  }))

  refusals = if repeated.is_empty() { clashing } else { repeated }
  files = numbered(List.filled_by(3, book => {
    model.book_of(dealt.filter(each => each.book == book).map(each => each.row))
  }))

  orders = ["b0 b1 b2", "b2 b1 b0", "b1 b0 b2"]
  results = orders.map(order => run_books(model.note, files, "note {order} --json"))
  for result in results {
    if refusals.is_empty() {
      expect result.exit_code == 0
      expect records_in(result.stdout) == records_in(results[0].stdout)
    } else {
      expect refusals.has(result)
    }
  }
}

// Each batch that the factory made and each shipment, with its summary.
fn summaries(note: Str, book: Str) -> List<Text> {
  report = json.parse(run_book(note, book, "--json").stdout)
  made =
    report.at("batches").decode<List<findings.Batch>>().filter(each => each.made_in is not none)
  shipments = report.at("shipments").decode<List<findings.Shipment>>()
  made.map(each => "{each.name}: {summary(each.contents)}")
    + shipments.map(each => "{each.name}: {summary(each.contents)}")
}

test "slips keep an organic order from a mixed store all certified" with scenarios {
  book = picking_header + """
    2026-03-01,receive,,store,1000,Y-organic,1000,
    2026-03-02,receive,,store,1000,Y-plain,,
    2026-03-03,move,store,knitter,600,,,Y-organic
    2026-03-04,make,knitter,goods,560,F-1,,
    2026-03-05,return,knitter,store,30,,,Y-organic
    2026-03-06,empty,knitter,,,,,
    2026-03-07,move,store,knitter,500,,,
    2026-03-08,make,knitter,goods,500,F-2,,
    2026-03-09,ship,goods,Order-1,500,,,F-1
    2026-03-10,ship,store,Order-2,430,,,Y-organic
    2026-03-11,ship,goods,Order-3,500,,,
    """
  expect run_book(note_of("store,mixed\nknitter,machine\ngoods,mixed"), book) == CommandResult {
    stdout: """
      BATCHES

      Y-organic, received 2026-03-01 00:00:00
        1,000 g, of which 1,000 g (100.0%) is certified

      Y-plain, received 2026-03-02 00:00:00
        1,000 g, of which 0 g (0.0%) is certified

      F-1, made in knitter 2026-03-04 00:00:00
        560 g, of which 560 g (100.0%) is certified
        parent  Y-organic  certain, at least 560 g

      F-2, made in knitter 2026-03-08 00:00:00
        500 g, of which 0 g (0.0%) is certified
        parent  Y-plain  certain, at least 500 g

      SHIPMENTS

      Order-1, shipped 2026-03-09 00:00:00
        500 g, of which 500 g (100.0%) is certified
        parent  F-1        certain, at least 500 g
        origin  Y-organic  certain, at least 500 g

      Order-2, shipped 2026-03-10 00:00:00
        430 g, of which 430 g (100.0%) is certified
        parent  Y-organic  certain, at least 430 g

      Order-3, shipped 2026-03-11 00:00:00
        500 g, of which 0 to 60 g (0.0% to 12.0%) is certified
        parent  F-1        possible
        parent  F-2        certain, at least 440 g
        origin  Y-organic  possible
        origin  Y-plain    certain, at least 440 g

      MACHINE RUNS, in grams

      machine  started               in  out  waste  discrepancy
      knitter  2026-03-03 00:00:00  600  590      0           10
      knitter  2026-03-07 00:00:00  500  500      0            0

      BINS, in grams

      bin       in    out  waste  discrepancy  on hand
      store  2,030  1,530      0            0      500
      goods  1,060  1,000      0            0       60

      """,
  }
}

test "a pick narrows earlier rows, and may be any grams of its batch" with scenarios {
  book = picking_header + """
    2026-03-01,receive,,store,100,A,100,
    2026-03-02,receive,,store,100,B,,
    2026-03-03,make,store,goods,100,F,,
    2026-03-04,make,store,goods,60,G,,A
    2026-03-05,ship,goods,S1,70,,,F
    2026-03-06,ship,goods,S2,80,,,
    """
  expect summaries(note_of("store,mixed\ngoods,mixed"), book) == [
    "F: 0..40, A=0 B=60, A=0 B=60",
    "G: 60..60, A=60, A=60",
    "S1: 0..40, F=70, A=0 B=30",
    "S2: 50..80, F=20 G=50, A=50 B=0",
  ]
}

test "an oldest-first bin gives the oldest of what isn't held" with scenarios {
  book = picking_header + """
    2026-03-01,receive,,store,100,A,100,
    2026-03-02,receive,,store,100,B,,
    2026-03-03,receive,,store,100,C,100,
    2026-03-04,return,store,supplier,10,,,C
    2026-03-05,ship,store,S1,120,,,
    2026-03-06,ship,store,S2,50,,,A
    2026-03-07,ship,store,S3,40,,,
    """
  report = run_book(note_of("store,oldest-first"), book).stdout
  expect shipments_in(report) == """
    S1, shipped 2026-03-05 00:00:00
      120 g, of which 50 g (41.6%) is certified
      parent  A  certain, at least 50 g
      parent  B  certain, at least 70 g

    S2, shipped 2026-03-06 00:00:00
      50 g, of which 50 g (100.0%) is certified
      parent  A  certain, at least 50 g

    S3, shipped 2026-03-07 00:00:00
      40 g, of which 10 g (25.0%) is certified
      parent  B  certain, at least 30 g
      parent  C  certain, at least 10 g
    """
}

test "a pick may be of a returned load or the first, and what's missing isn't held" with scenarios {
  book = picking_header + """
    2026-03-01,receive,,store,100,A,100,
    2026-03-02,receive,,store,100,B,,
    2026-03-03,move,store,rack,40,,,A
    2026-03-04,return,rack,store,40,,,A
    2026-03-05,ship,store,S1,50,,,
    2026-03-06,ship,store,S2,50,,,A
    2026-03-07,ship,store,S3,90,,,
    2026-03-08,empty,store,,,,,
    """
  report = run_book(note_of("store,oldest-first\nrack,mixed"), book).stdout
  expect shipments_in(report) == """
    S1, shipped 2026-03-05 00:00:00
      50 g, of which 0 to 50 g (0.0% to 100.0%) is certified
      parent  A  possible
      parent  B  possible

    S2, shipped 2026-03-06 00:00:00
      50 g, of which 50 g (100.0%) is certified
      parent  A  certain, at least 50 g

    S3, shipped 2026-03-07 00:00:00
      90 g, of which 0 to 50 g (0.0% to 55.6%) is certified
      parent  A  possible
      parent  B  certain, at least 40 g
    """
  expect report.contains("store  240  230      0           10        0")
}

test "a machine's gain is never in a pick" with scenarios {
  book = picking_header + """
    2026-03-01,receive,,knitter,120,Y,120,
    2026-03-02,make,knitter,store,117,F,,
    2026-03-03,return,knitter,store,5,,,Y
    2026-03-04,empty,knitter,,,,,
    2026-03-05,ship,store,S1,100,,,
    2026-03-06,ship,store,S2,5,,,Y
    """
  report = run_book(note_of("store,mixed\nknitter,machine"), book).stdout
  expect shipments_in(report) == """
    S1, shipped 2026-03-05 00:00:00
      100 g, of which 98 to 100 g (98.0% to 100.0%) is certified
      parent  F  certain, at least 100 g
      origin  Y  certain, at least 98 g

    S2, shipped 2026-03-06 00:00:00
      5 g, of which 5 g (100.0%) is certified
      parent  Y  certain, at least 5 g
    """
  expect report.contains("117 g, of which 115 g (98.2%) is certified")
  expect report.contains("knitter  2026-03-01 00:00:00  120  122      0           -2")
}

test "grams that were moved on a blank row can't be picked" with scenarios {
  book = picking_header + """
    2026-03-01,receive,,store,100,A,100,
    2026-03-02,move,store,rack,60,,,
    2026-03-03,ship,rack,S,10,,,A
    """
  expect run_book(note_of("store,mixed\nrack,mixed"), book)
    == refused(1, "book:4: 10 g of 'A' is picked from 'rack', where 0 g of it could be picked")
}

test "a row that needs held grams is refused, with the line of their pick" with scenarios {
  book = picking_header + """
    2026-03-01,receive,,store,100,A,100,
    2026-03-02,ship,store,S1,60,,,
    2026-03-03,receive,,store,100,B,,
    2026-03-04,ship,store,S2,50,,,A
    """
  taking = "60 g leaves 'store', where 50 g isn't held"
  expect run_book(note_of("store,mixed"), book)
    == refused(1, "book:3: {taking}. The rest is held for later picks, such as book:5")
}

test "goods that come back from a shipment can't pick" with scenarios {
  book = picking_header + """
    2026-03-01,receive,,store,100,A,100,
    2026-03-02,ship,store,S,60,,,A
    2026-03-03,return,S,store,10,,,A
    """
  expect run_book(note_of("store,mixed"), book)
    == refused(1, "book:4: 'from_batch' has to be blank, since 'S' isn't a bin or a machine")
}

test "a slip that labels a newer load frees the older one for earlier rows" with scenarios {
  (label, expected) = each(("", "S1: 0..0, B=10, B=10"), ("A", "S1: 0..10, A=0 B=0, A=0 B=0"))
  book = picking_header + """
    2026-03-01,receive,,rack,20,A,20,
    2026-03-02,move,rack,store,10,,,A
    2026-03-03,receive,,store,10,B,,
    2026-03-04,ship,store,S1,10,,,
    2026-03-05,move,rack,store,10,,,{label}
    2026-03-06,ship,store,S2,10,,,A
    """
  expect summaries(note_of("store,mixed\nrack,mixed"), book) == [expected, "S2: 10..10, A=10, A=10"]
}

test "a loss reaches back past a time when the bin had only held grams" with scenarios {
  book = picking_header + """
    2026-03-01,receive,,store,100,A,100,
    2026-03-02,receive,,store,110,B,,
    2026-03-03,ship,store,S1,100,,,
    2026-03-04,waste,store,,100,,,
    2026-03-05,receive,,store,5,C,,
    2026-03-06,waste,store,,10,,,B
    2026-03-07,empty,store,,,,,
    """
  expect summaries(note_of("store,oldest-first"), book) == ["S1: 95..100, A=95 B=0, A=95 B=0"]
}

test "a lot of two deliveries is listed once, with their totals" with scenarios {
  book = header + """
    2026-03-01,receive,,store,600,Y,600
    2026-03-02,receive,,store,400,Y,300
    2026-03-03,ship,store,Order-1,500,,
    """
  expect run_book(note_of("store,mixed"), book) == CommandResult {
    stdout: """
      BATCHES

      Y, received 2026-03-01 00:00:00 (first of 2 deliveries)
        1,000 g, of which 900 g (90.0%) is certified

      SHIPMENTS

      Order-1, shipped 2026-03-03 00:00:00
        500 g, of which 400 to 500 g (80.0% to 100.0%) is certified
        parent  Y  certain, at least 500 g

      MACHINE RUNS, in grams

      machine  started  in  out  waste  discrepancy

      BINS, in grams

      bin       in  out  waste  discrepancy  on hand
      store  1,000  500      0            0      500

      """,
  }
}

test "the JSON report has a lot of two deliveries once, with no new field" with scenarios {
  book = header + """
    2026-03-01,receive,,store,100,Y,100
    2026-03-02,receive,,store,50,P,
    2026-03-03,receive,,store,100,Y,100
    2026-03-04,ship,store,Order-1,120,,
    """
  links = [
    `[{"batch":"Y","certainty":"certain","least_grams":70},`,
    `{"batch":"P","certainty":"possible","least_grams":0}]`,
  ].join("")
  expect run_book(note_of("store,mixed"), book, "--json").stdout.replace("\n", "")
    == [
      `{"batches":[{"name":"Y","time":"2026-03-01 00:00:00","contents":{"grams":200,`,
      `"certified_grams":{"least":200,"most":200},"parents":[],"origins":[]}},`,
      `{"name":"P","time":"2026-03-02 00:00:00","contents":{"grams":50,`,
      `"certified_grams":{"least":0,"most":0},"parents":[],"origins":[]}}],`,
      `"shipments":[{"name":"Order-1","time":"2026-03-04 00:00:00","returned_grams":0,`,
      `"contents":{"grams":120,"certified_grams":{"least":70,"most":120},`,
      `"parents":`,
      links,
      `,"origins":`,
      links,
      `}}],"runs":[],`,
      `"bins":[{"name":"store","in_grams":250,"out_grams":120,"waste_grams":0,`,
      `"discrepancy_grams":0,"on_hand_grams":130}]}`,
    ].join("")
}

test "each delivery takes its own turn in an oldest-first bin" with scenarios {
  book = header + """
    2026-03-01,receive,,rack,100,Y,100
    2026-03-02,receive,,rack,100,P,
    2026-03-03,receive,,rack,100,Y,100
    2026-03-04,ship,rack,Order-1,130,,
    2026-03-05,ship,rack,Order-2,110,,
    """
  expect shipments_in(run_book(note_of("rack,oldest-first"), book).stdout) == """
    Order-1, shipped 2026-03-04 00:00:00
      130 g, of which 100 g (76.9%) is certified
      parent  Y  certain, at least 100 g
      parent  P  certain, at least 30 g

    Order-2, shipped 2026-03-05 00:00:00
      110 g, of which 40 g (36.3%) is certified
      parent  Y  certain, at least 40 g
      parent  P  certain, at least 70 g
    """
}

test "deliveries may be in any book, and go into any place" with scenarios {
  note = note_of("store,mixed\nknitter,machine\ngoods,mixed")
  yard = header + "2026-03-01,receive,,store,500,Y,500"
  mill_book = header + """
    2026-03-02,receive,,knitter,300,Y,300
    2026-03-03,receive,,knitter,200,P,
    2026-03-03,receive,,store,100,Y,100
    2026-03-04,move,store,knitter,600,,
    2026-03-05,make,knitter,goods,1000,F,
    2026-03-05,waste,knitter,,100,,
    2026-03-06,ship,goods,Order-1,900,,
    """
  expect run_books(note, [("yard", yard), ("mill", mill_book)], "note mill yard").stdout == """
    BATCHES

    Y, received 2026-03-01 00:00:00 (first of 3 deliveries)
      900 g, of which 900 g (100.0%) is certified

    P, received 2026-03-03 00:00:00
      200 g, of which 0 g (0.0%) is certified

    F, made in knitter 2026-03-05 00:00:00
      1,000 g, of which 800 to 900 g (80.0% to 90.0%) is certified
      parent  Y  certain, at least 800 g
      parent  P  certain, at least 100 g

    SHIPMENTS

    Order-1, shipped 2026-03-06 00:00:00
      900 g, of which 700 to 900 g (77.7% to 100.0%) is certified
      parent  F  certain, at least 900 g
      origin  Y  certain, at least 700 g
      origin  P  possible

    MACHINE RUNS, in grams

    machine  started                 in    out  waste  discrepancy
    knitter  2026-03-02 00:00:00  1,100  1,000    100            0

    BINS, in grams

    bin       in  out  waste  discrepancy  on hand
    store    600  600      0            0        0
    goods  1,000  900      0            0      100

    """
}

test "one pick may draw on several deliveries" with scenarios {
  book = picking_header + """
    2026-03-01,receive,,store,100,Y,100,
    2026-03-02,receive,,store,100,P,,
    2026-03-03,receive,,store,100,Y,100,
    2026-03-04,ship,store,Order-1,120,,,
    2026-03-05,ship,store,Order-2,150,,,Y
    """
  expect shipments_in(run_book(note_of("store,mixed"), book).stdout) == """
    Order-1, shipped 2026-03-04 00:00:00
      120 g, of which 20 to 50 g (16.6% to 41.7%) is certified
      parent  Y  certain, at least 20 g
      parent  P  certain, at least 70 g

    Order-2, shipped 2026-03-05 00:00:00
      150 g, of which 150 g (100.0%) is certified
      parent  Y  certain, at least 150 g
    """
}

test "a pick of more than all the deliveries is refused" with scenarios {
  book = picking_header + """
    2026-03-01,receive,,store,100,Y,100,
    2026-03-02,receive,,store,100,P,,
    2026-03-03,receive,,store,100,Y,100,
    2026-03-04,ship,store,Order-1,201,,,Y
    """
  expect run_book(note_of("store,mixed"), book)
    == refused(1, "book:5: 201 g of 'Y' is picked from 'store', where 200 g of it could be picked")
}

test "a batch that's made can't share a name with deliveries" with scenarios {
  made_last = header + """
    2026-03-01,receive,,knitter,100,Y,100
    2026-03-02,receive,,knitter,100,Y,100
    2026-03-03,make,knitter,store,200,Y,
    """
  expect run_book(note_of("knitter,machine\nstore,mixed"), made_last)
    == refused(1, "book:4: the batch 'Y' was already named at book:2")

  made_first = header + """
    2026-03-01,receive,,knitter,100,Y,100
    2026-03-02,make,knitter,store,100,F,
    2026-03-03,receive,,store,100,F,100
    """
  expect run_book(note_of("knitter,machine\nstore,mixed"), made_first)
    == refused(1, "book:4: the batch 'F' was already named at book:3")
}

fn uneven_pick(line: Int, lot: Str) -> CommandResult {
  reason = "'{lot}' is picked, but its deliveries aren't all wholly certified or all uncertified"
  refused(1, "book:{line}: {reason}. The deliveries need a name each")
}

test "a pick of a lot whose deliveries aren't certified alike is refused" with scenarios {
  book = picking_header + """
    2026-03-01,receive,,store,100,Y,,
    2026-03-02,receive,,store,100,Y,100,
    2026-03-03,ship,store,Order-1,100,,,Y
    """
  expect run_book(note_of("store,mixed"), book, each("", "--in-order")) == uneven_pick(4, "Y")
}

test "the earliest such pick is named, whenever and wherever the deliveries came" with scenarios {
  book = picking_header + """
    2026-03-01,receive,,store,100,Y,50,
    2026-03-02,ship,store,Order-1,30,,,
    2026-03-03,ship,store,Order-2,30,,,Y
    2026-03-04,ship,store,Order-3,30,,,Y
    2026-03-05,receive,,yard,100,Y,50,
    """
  expect run_book(note_of("store,mixed\nyard,mixed"), book, "--in-order") == uneven_pick(4, "Y")
}

test "a lot is uneven if any delivery differs, but one delivery may be partly certified"
    with scenarios {
  (first, second) = each((100, 0), (0, 30), (100, 29), (1, 0))
  book = picking_header + """
    2026-03-01,receive,,store,100,Y,{first},
    2026-03-02,receive,,store,30,Y,{second},
    2026-03-02,receive,,store,30,P,10,
    2026-03-03,ship,store,S1,10,,,P
    2026-03-03,move,store,rack,80,,,Y
    2026-03-04,ship,rack,S2,40,,,Y
    """
  expect run_book(note_of("store,mixed\nrack,mixed"), book) == uneven_pick(6, "Y")
}

test "a pick from an oldest-first bin may have been of the older delivery" with scenarios {
  book = picking_header + """
    2026-03-01,receive,,rack,100,Y,100,
    2026-03-02,receive,,rack,100,P,,
    2026-03-03,receive,,rack,100,Y,100,
    2026-03-04,ship,rack,Order-1,100,,,Y
    2026-03-05,ship,rack,Order-2,100,,,
    """
  expect summaries(note_of("rack,oldest-first"), book)
    == ["Order-1: 100..100, Y=100, Y=100", "Order-2: 0..100, Y=0 P=0, Y=0 P=0"]
}

test "stock from before or after a pick's loads keeps its turn" with scenarios {
  book = picking_header + """
    2026-03-01,receive,,rack,50,Old,,
    2026-03-02,receive,,rack,100,Y,100,
    2026-03-03,receive,,rack,60,P,,
    2026-03-04,receive,,rack,100,Y,100,
    2026-03-05,receive,,rack,80,New,40,
    2026-03-06,ship,rack,Order-1,120,,,Y
    2026-03-07,receive,,rack,100,Y,100,
    2026-03-08,ship,rack,Order-2,140,,,
    2026-03-09,ship,rack,Order-3,100,,,
    2026-03-10,ship,rack,Order-4,20,,,New
    2026-03-11,ship,rack,Order-5,60,,,
    """
  expect summaries(note_of("rack,oldest-first"), book) == [
    "Order-1: 120..120, Y=120, Y=120",
    "Order-2: 30..80, Old=50 Y=30 P=10, Old=50 Y=30 P=10",
    "Order-3: 10..90, Y=0 P=0 New=50, Y=0 P=0 New=50",
    "Order-4: 0..20, New=20, New=20",
    "Order-5: 50..60, Y=50 New=10, Y=50 New=10",
  ]
}

test "spans join if they share a time, and otherwise keep their turns" with scenarios {
  (day, expected) = each(("02", "S3: 0..10, A=0 B=0, A=0 B=0"), ("03", "S3: 10..10, A=10, A=10"))
  book = picking_header + """
    2026-03-01,receive,,rack,10,A,10,
    2026-03-02,receive,,rack,10,A,10,
    2026-03-{day},receive,,rack,10,B,,
    2026-03-04,receive,,rack,10,B,,
    2026-03-05,ship,rack,S1,5,,,A
    2026-03-06,ship,rack,S2,5,,,B
    2026-03-07,ship,rack,S3,10,,,
    """
  expect summaries(note_of("rack,oldest-first"), book)[2] == expected
}

test "what waste leaves behind during a span is as old as the rest of it" with scenarios {
  book = picking_header + """
    2026-03-01,receive,,rack,21,Old,,
    2026-03-02,receive,,rack,10,Y,10,
    2026-03-03,waste,rack,,1,,,
    2026-03-04,receive,,rack,10,Y,10,
    2026-03-04,receive,,rack,10,P,,
    2026-03-05,ship,rack,S1,20,,,Y
    2026-03-06,ship,rack,S2,10,,,
    """
  expect summaries(note_of("rack,oldest-first"), book)[1] == "S2: 0..0, Old=0 P=0, Old=0 P=0"
}

fn newest_first(first: Str, name: Str, second: Str) -> CommandResult {
  reason = "the book seems to run newest first. List its rows oldest first"
  refused(1, "{first}: '{name}' is used at the same time at {second}, and {reason}")
}

test "a newest-first book is refused if the order of two rows of one time matters" with scenarios {
  book = header + """
    2026-03-02,ship,store,Order-1,100,,
    2026-03-02,receive,,store,100,P,
    2026-03-01,receive,,store,100,Y,100
    """
  expect run_book(note_of("store,mixed"), book, each("", "--in-order"))
    == newest_first("book:2", "store", "book:3")
}

test "a newest-first book is followed if its rows of one time only put in" with scenarios {
  book = header + """
    2026-03-03,ship,store,Order-1,250,,
    2026-03-02,receive,,store,100,Y,100
    2026-03-02,receive,,store,100,Y,100
    2026-03-01,receive,,store,100,P,
    """
  expect summaries(note_of("store,mixed"), book) == ["Order-1: 150..200, P=50 Y=150, P=50 Y=150"]
}

test "listed newest first, a book gives the same report or is refused" (seed: u64) with scenarios {
  set_time_limit(120s)
  dealt = model.crowd(slips.each_book().draw_deliveries(seed, 20), seed, has_book_per_row: true)
  if dealt.all(each => each.row.minute == 0) { return }
  refusals = dealt.flat_map(taker => dealt.filter(other => taker.clashes_with(other)).map(other => {
    (first, second) = (dealt.size + 1 - taker.book, dealt.size + 1 - other.book)
    newest_first("book:{first}", model.site_name(taker.row.from), "book:{second}")
  }))

  rows = dealt.map(each => each.row)
  result = run_book(model.note, model.book_of(rows.reversed()), "--json")
  if refusals.is_empty() {
    oldest_first = run_book(model.note, model.book_of(rows), "--json")
    expect records_in(result.stdout) == records_in(oldest_first.stdout)
  } else {
    expect refusals.has(result)
  }
}

fn copied(first: Str, lot: Str, second: Str) -> CommandResult {
  advice = "Record each delivery in one book only"
  refused(1, "{second}: the same delivery of '{lot}' is also received at {first}. {advice}")
}

test "a copy of a goods-in book is refused, however its row is written" with scenarios {
  again = each("14:30:00,receive,,rack,100,Y,100", "14:30:00.00,Receive,, rack,0100,\"Y\",+100")
  files: List<(Text, Text)> = [
    ("goods-in", "{header}2026-03-01 14:30,receive,,rack,100,Y,100"),
    ("again", "{header}2026-03-01 {again}"),
    ("book", "{header}2026-03-02,receive,,rack,200,P,\n2026-03-03,ship,rack,Order-1,200,,"),
  ]
  arguments = "note goods-in again book {each("", "--in-order")}"
  expect run_books(note_of("rack,oldest-first"), files, arguments)
    == copied("goods-in:2", "Y", "again:2")
}

test "a second export that overlaps the first in any delivery is refused" (seed: u64)
    with scenarios {
  var rng = random.new(seed)
  rows = slips.each_book().draw_deliveries(seed, 20)
  start = rng.below(rows.size)
  repeated = rows[start..start + 1 + rng.below(rows.size - start)]
  if not repeated.any(row => row.action == "receive") { return }
  again = repeated.filter(row => row.action == "receive" or rng.below(4) == 0)
  exports = numbered([model.book_of(rows), model.book_of(again)])
  expect run_books(model.note, exports, "note b0").exit_code == 0

  result = run_books(model.note, exports, "note {each("b0 b1", "b1 b0 --in-order")}")
  expect result.exit_code == 1 and result.stdout == ""
  expect result.stderr.contains("the same delivery")
}

test "a remark of several lines may hold another separator" with scenarios {
  book = """
    time;action;from;to;grams;batch;certified_grams;remarks
    2026-03-01;receive;;heap;100;Y;100;"Spinning mill, Unit 2
    14 Mill Road, Avinashi
    Tiruppur, India"
    """
  result = run_book(factory.note, book)
  expect result.stderr == ""
  expect result.stdout.contains("100 g, of which 100 g (100.0%) is certified")
}
