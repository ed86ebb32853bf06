// What the text and the JSON reports say, and how they say it.
import json
import server/scenarios
import ../ancestry { Ancestry }
import ../factory { header }
import ../findings { Contents }
import ../main { numbered, run_book, run_books }
import ../model/dealing
import ../model/drawing
import ../model/ledger

test "percentages are rounded outward" with scenarios {
  book = factory.book(["receive,,heap,4,A,2", "ship,heap,S,3,,"])
  expect run_book(factory.note, book).stdout.contains("3 g, of which 1 to 2 g (33.3% to 66.7%) is")
}

test "the text report says how much came back, if any did" with scenarios {
  book =
    factory.book(["receive,,heap,4,A,", "ship,heap,S,2,,", "ship,heap,T,2,,", "return,S,heap,1,,"])
  lines = run_book(factory.note, book).stdout.lines().map(line => "{line}")
  expect lines.has("S, shipped 2026-03-02 08:01:00 (1 g of it came back)")
  expect lines.has("T, shipped 2026-03-02 08:02:00")
}

test "a name can't forge a line of the report" with scenarios {
  book = factory.book(["receive,,heap,4,\"A\nB\u{1b}[0m\",", "ship,heap,S,3,,"])
  expect run_book(factory.note, book).stdout.count("A\u{fffd}B\u{fffd}[0m") == 2
}

test "the JSON report has one record on each line" with scenarios {
  book = factory.book([
    "receive,,heap,4,\"A\"\"\",3", "move,heap,knit,4,,", "make,knit,shelf,3,F,", "ship,shelf,S,2,,",
  ])
  report = run_book(factory.note, book, "--json").stdout
  expect json.parse(report).at("batches").item(0).at("name").text() == "A\""
  expect report.lines()[5]
    == [
      `{"name":"S","time":"2026-03-02 08:03:00","returned_grams":0,"contents":{"grams":2,`,
      `"certified_grams":{"least":1,"most":2},`,
      `"parents":[{"batch":"F","certainty":"certain","least_grams":2}],`,
      `"origins":[{"batch":"A\"","certainty":"certain","least_grams":2}]}}`,
    ].join("")
}

test "a book with no rows gives empty lists" with scenarios {
  report = json.parse(run_book(factory.note, header, "--json").stdout)
  expect report.at("batches").decode<List<findings.Batch>>().is_empty()
  expect report.at("bins").decode<List<findings.Bin>>().map(bin => bin.in_grams) == [0, 0]
}

// What's printed for three of the model's books, and the findings that it should show.
fn report_of_drawn_books(seed: u64, option: Str) -> (Text, Ancestry) {
  texts = dealing.deal(drawing.random_rows(seed, :everything, 28), seed)
  followed = factory.follow_books(texts, ledger.note) catch e { panic("{e.text()}") }
  result = run_books(ledger.note, numbered(texts), "note b0 b1 b2 --in-order {option}")
  expect result.exit_code == 0 and result.stderr == ""
  (result.stdout, followed)
}

test "the JSON report of several books reads back as their findings" (seed: u64) with scenarios {
  (printed, followed) = report_of_drawn_books(seed, "--json")
  var batches = List<findings.Batch>(), shipments = List<findings.Shipment>()
  findings.each_batch(followed, batch => batches.push(batch))
  findings.each_shipment(followed, shipment => shipments.push(shipment))

  report = json.parse(printed)
  expect report.at("batches").decode<List<findings.Batch>>() == batches
  expect report.at("shipments").decode<List<findings.Shipment>>() == shipments
  expect report.at("runs").decode<List<findings.Run>>() == findings.runs(followed)
  expect report.at("bins").decode<List<findings.Bin>>() == findings.bins(followed)
}

// The lines below a batch's or a shipment's title, with no percentages.
fn expected_lines(contents: Contents) -> List<Text> {
  range = contents.certified_grams
  certified = if range.least == range.most {
    "{range.most}"
  } else {
    "{range.least} to {range.most}"
  }

  var lines: List<Text> = ["{contents.grams} g, of which {certified} g"]
  for (relation, links) in [("parent", contents.parents), ("origin", contents.origins)] {
    for link in links {
      verdict = if link.least_grams == 0 {
        "possible"
      } else {
        "certain, at least {link.least_grams} g"
      }

      lines.push("{relation} {link.batch} {verdict}")
    }

    if contents.origins == contents.parents { break }
  }

  lines
}

test "the text report of several books has their findings" (seed: u64) with scenarios {
  (printed, followed) = report_of_drawn_books(seed, "")
  var expected: List<Text> = ["BATCHES"]
  findings.each_batch(followed, batch => {
    how = if batch.made_in is some(place) { "made in {place}" } else { "received" }
    expected.push("{batch.name}, {how} {batch.time}")
    expected.append(expected_lines(batch.contents))
  })

  expected.push("SHIPMENTS")
  findings.each_shipment(followed, shipment => {
    expected.push("{shipment.name}, shipped {shipment.time}")
    expected.append(expected_lines(shipment.contents))
  })

  expected.append(["MACHINE RUNS, in grams", "machine started in out waste discrepancy"])
  for run in findings.runs(followed) {
    weights = "{run.in_grams} {run.out_grams} {run.waste_grams} {run.discrepancy_grams}"
    remark = if run.is_open { " may still be inside" } else { "" }
    expected.push("{run.machine} {run.started} {weights}{remark}")
  }

  expected.append(["BINS, in grams", "bin in out waste discrepancy on hand"])
  for bin in findings.bins(followed) {
    weights = "{bin.in_grams} {bin.out_grams} {bin.waste_grams} {bin.discrepancy_grams}"
    expected.push("{bin.name} {weights} {bin.on_hand_grams}")
  }

  // What's in parentheses is tested by examples.
  lines = printed.lines().map(line => line.cut('(').0.words().list().join(" "))
  expect lines.filter(line => line != "") == expected
}
