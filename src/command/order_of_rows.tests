// Books whose rows are in no known order, or that record the same delivery.
import json
import random
import server/scenarios { CommandResult }
import ../factory { header }
import ../findings { Contents }
import ../main { note_of, numbered, refused, run_book, run_books, shipments_in, summaries }
import ../model/dealing
import ../model/drawing
import ../model/ledger

// A sales book that takes from a store on the day that the mill's book fills it.
const sales = "2026-03-03,ship,store,S1,100,,"
const mill = "2026-03-02,receive,,store,100,A,100\n2026-03-03,receive,,store,100,B,"
const sales_and_mill: List<(Text, Text)> = [("sales", header + sales), ("mill", header + mill)]

fn clash(first: Str, name: Str, second: Str) -> CommandResult {
  advice = "To say which came first, give times of day or use --in-order"
  refused(1, "{first}: '{name}' is used at the same time at {second}. {advice}")
}

test "two books that fill and take from a bin at the same time are refused" with scenarios {
  arguments = each("note sales mill", "note mill sales")
  expect run_books(note_of("store,mixed"), sales_and_mill, arguments)
    == clash("sales:2", "store", "mill:3")
}

test "a clash is named even if one order would overdraw the bin" with scenarios {
  note = note_of("store,mixed")
  both: List<(Text, Text)> = [
    ("sales", header + sales),
    ("mill", header + "2026-03-03,receive,,store,100,B,"),
  ]
  expect run_books(note, both, "note sales mill") == clash("sales:2", "store", "mill:2")
  expect run_books(note, both, "note sales mill --in-order")
    == refused(1, "sales:2: 100 g leaves 'store', which holds 0 g")
}

test "with --in-order, the book that's named first comes first" with scenarios {
  note = note_of("store,mixed")
  expect shipments_in(run_books(note, sales_and_mill, "note sales mill --in-order").stdout) == """
    S1, shipped 2026-03-03 00:00:00
      100 g, of which 100 g (100.0%) is certified
      parent  A  certain, at least 100 g
    """
  mill_first = run_books(note, sales_and_mill, "note mill sales --in-order")
  expect mill_first.stdout.contains("0 to 100 g (0.0% to 100.0%)")
}

test "two books may both fill a bin at the same time" with scenarios {
  both = numbered([
    header + "2026-03-02,receive,,store,100,A,100\n2026-03-04,ship,store,S2,50,,",
    header + "2026-03-02,receive,,store,100,B,\n2026-03-03,ship,store,S1,150,,",
  ])
  expect shipments_in(run_books(note_of("store,oldest-first"), both, "note b0 b1").stdout) == """
    S1, shipped 2026-03-03 00:00:00
      150 g, of which 50 to 100 g (33.3% to 66.7%) is certified
      parent  A  certain, at least 50 g
      parent  B  certain, at least 50 g

    S2, shipped 2026-03-04 00:00:00
      50 g, of which 0 to 50 g (0.0% to 100.0%) is certified
      parent  A  possible
      parent  B  possible
    """
}

fn copied(first: Str, lot: Str, second: Str) -> CommandResult {
  advice = "Record each delivery in one book only"
  refused(1, "{second}: the same delivery of '{lot}' is also received at {first}. {advice}")
}

test "a copy of a goods-in book is refused, however its row is written" with scenarios {
  again = each("14:30:00,receive,,rack,100,Y,100", "14:30:00.00,Receive,, rack,0100,\"Y\",+100")
  files: List<(Text, Text)> = [
    ("goods-in", "{header}2026-03-01 14:30,receive,,rack,100,Y,100"),
    ("again", "{header}2026-03-01 {again}"),
    ("book", "{header}2026-03-02,receive,,rack,200,P,\n2026-03-03,ship,rack,Order-1,200,,"),
  ]
  arguments = "note goods-in again book {each("", "--in-order")}"
  expect run_books(note_of("rack,oldest-first"), files, arguments)
    == copied("goods-in:2", "Y", "again:2")
}

test "a copy is named before a newest-first book or a clash" with scenarios {
  book = header + """
    2026-03-03,receive,,store,100,Y,100
    2026-03-02,ship,store,Order-1,50,,
    2026-03-02,receive,,store,100,P,
    """
  yard = header + """
    2026-03-02,waste,store,,5,,
    2026-03-03,receive,,store,100,Y,100
    """
  expect run_books(note_of("store,mixed"), [("book", book), ("yard", yard)], "note book yard")
    == copied("book:2", "Y", "yard:3")
}

test "a second export that overlaps the first in any delivery is refused" (seed: u64)
    with scenarios {
  var rng = random.new(seed)
  rows = drawing.each_book().draw_deliveries(seed, 20)
  start = rng.below(rows.size)
  repeated = rows[start..start + 1 + rng.below(rows.size - start)]
  if not repeated.any(row => row.action == "receive") { return }
  again = repeated.filter(row => row.action == "receive" or rng.below(4) == 0)
  exports = numbered([ledger.book_of(rows), ledger.book_of(again)])
  expect run_books(ledger.note, exports, "note b0").exit_code == 0

  result = run_books(ledger.note, exports, "note {each("b0 b1", "b1 b0 --in-order")}")
  expect result.exit_code == 1 and result.stdout == ""
  expect result.stderr.contains("the same delivery")
}

fn in_order_of_name(contents: Contents) -> Contents {
  Contents {
    ..contents,
    parents: contents.parents.sorted_by(link => link.batch),
    origins: contents.origins.sorted_by(link => link.batch),
  }
}

// Every record of a JSON report, whatever order it's listed in.
fn records_in(printed: Str) -> Set<Text> {
  report = json.parse(printed)
  var records = Set<Text>()
  for batch in report.at("batches").decode<List<findings.Batch>>() {
    records.add("{findings.Batch { ..batch, contents: in_order_of_name(batch.contents) }}")
  }

  for shipment in report.at("shipments").decode<List<findings.Shipment>>() {
    contents = in_order_of_name(shipment.contents)
    records.add("{findings.Shipment { ..shipment, contents }}")
  }

  records.add("{report.at("runs").decode<List<findings.Run>>()}")
  records.add("{report.at("bins").decode<List<findings.Bin>>()}")
  records
}

test "books are refused for a clash or a copy, or else their order changes nothing" (seed: u64)
    with scenarios {
  set_time_limit(120s)
  rows = match each(0..3) {
    0 => drawing.random_rows(seed, each(drawing.Layout.all), 20)
    1 => drawing.each_book().draw(seed, 20)
    else => drawing.each_book().draw_deliveries(seed, 20)
  }

  dealt = dealing.crowd_three_books(rows, seed)
  clashing = dealt.flat_map(taker => dealt.filter(other => taker.clashes_with(other)).map(other => {
    site = ledger.site_name(taker.row.from)
    clash("b{taker.book}:{taker.line}", site, "b{other.book}:{other.line}")
  }))

  repeated = dealt.flat_map(first => dealt.filter(other => first.copies(other)).map(other => {
    copied("b{first.book}:{first.line}", first.row.batch, "b{other.book}:{other.line}")
  }))

  refusals = if repeated.is_empty() { clashing } else { repeated }
  files = numbered(List.filled_by(3, book => {
    ledger.book_of(dealt.filter(each => each.book == book).map(each => each.row))
  }))

  orders = ["b0 b1 b2", "b2 b1 b0", "b1 b0 b2"]
  results = orders.map(order => run_books(ledger.note, files, "note {order} --json"))
  for result in results {
    if refusals.is_empty() {
      expect result.exit_code == 0
      expect records_in(result.stdout) == records_in(results[0].stdout)
    } else {
      expect refusals.has(result)
    }
  }
}

fn newest_first(first: Str, name: Str, second: Str) -> CommandResult {
  reason = "the book seems to run newest first. List its rows oldest first"
  refused(1, "{first}: '{name}' is used at the same time at {second}, and {reason}")
}

test "a newest-first book is refused if the order of two rows of one time matters" with scenarios {
  book = header + """
    2026-03-02,ship,store,Order-1,100,,
    2026-03-02,receive,,store,100,P,
    2026-03-01,receive,,store,100,Y,100
    """
  expect run_book(note_of("store,mixed"), book, each("", "--in-order"))
    == newest_first("book:2", "store", "book:3")
}

test "a newest-first book is followed if its rows of one time only put in" with scenarios {
  book = header + """
    2026-03-03,ship,store,Order-1,250,,
    2026-03-02,receive,,store,100,Y,100
    2026-03-02,receive,,store,100,Y,100
    2026-03-01,receive,,store,100,P,
    """
  expect summaries(note_of("store,mixed"), book) == ["Order-1: 150..200, P=50 Y=150, P=50 Y=150"]
}

test "listed newest first, a book gives the same report or is refused" (seed: u64) with scenarios {
  set_time_limit(120s)
  listed = dealing.crowd_newest_first(drawing.each_book().draw_deliveries(seed, 20), seed)
  if listed.all(each => each.row.minute == 0) { return }
  refusals = listed.flat_map(taker => {
    site = ledger.site_name(taker.row.from)
    others = listed.filter(other => taker.clashes_within_book(other))
    others.map(other => newest_first("book:{taker.line}", site, "book:{other.line}"))
  })

  rows = listed.map(each => each.row)
  result = run_book(ledger.note, ledger.book_of(rows.reversed()), "--json")
  if refusals.is_empty() {
    oldest_first = run_book(ledger.note, ledger.book_of(rows), "--json")
    expect records_in(result.stdout) == records_in(oldest_first.stdout)
  } else {
    expect refusals.has(result)
  }
}
