// Losses, waste and returns in oldest-first bins.
import json
import server/scenarios
import ../factory { header }
import ../findings
import ../main { note_of, run_book, shipments_in, summary }

test "what's missing from an oldest-first bin may be its oldest lot" with scenarios {
  book = header + """
    2026-03-02,receive,,store,100,A,100
    2026-03-03,receive,,store,100,B,
    2026-03-04,ship,store,S1,100,,
    2026-03-05,empty,store,,,,
    """
  expect shipments_in(run_book(note_of("store,oldest-first"), book).stdout) == """
    S1, shipped 2026-03-04 00:00:00
      100 g, of which 0 to 100 g (0.0% to 100.0%) is certified
      parent  A  possible
      parent  B  possible
    """
}

test "a small loss stays small, and in its own stretch" with scenarios {
  book = header + """
    2026-03-01,receive,,store,50,P,50
    2026-03-02,receive,,store,50,Q,
    2026-03-03,ship,store,S0,50,,
    2026-03-03,ship,store,S1,50,,
    2026-03-04,receive,,store,1000,A,1000
    2026-03-05,receive,,store,1000,B,
    2026-03-06,receive,,store,1000,C,1000
    2026-03-07,ship,store,S2,1000,,
    2026-03-08,ship,store,S3,1000,,
    2026-03-09,ship,store,S4,990,,
    2026-03-10,empty,store,,,,
    2026-03-11,receive,,store,100,D,100
    2026-03-12,receive,,store,100,E,
    2026-03-13,ship,store,S5,100,,
    """
  expect shipments_in(run_book(note_of("store,oldest-first"), book).stdout) == """
    S0, shipped 2026-03-03 00:00:00
      50 g, of which 50 g (100.0%) is certified
      parent  P  certain, at least 50 g

    S1, shipped 2026-03-03 00:00:00
      50 g, of which 0 g (0.0%) is certified
      parent  Q  certain, at least 50 g

    S2, shipped 2026-03-07 00:00:00
      1,000 g, of which 990 to 1,000 g (99.0% to 100.0%) is certified
      parent  A  certain, at least 990 g
      parent  B  possible

    S3, shipped 2026-03-08 00:00:00
      1,000 g, of which 0 to 20 g (0.0% to 2.0%) is certified
      parent  A  possible
      parent  B  certain, at least 980 g
      parent  C  possible

    S4, shipped 2026-03-09 00:00:00
      990 g, of which 980 to 990 g (98.9% to 100.0%) is certified
      parent  A  possible
      parent  B  possible
      parent  C  certain, at least 980 g

    S5, shipped 2026-03-13 00:00:00
      100 g, of which 100 g (100.0%) is certified
      parent  D  certain, at least 100 g
    """
}

test "what goes back to the supplier from an oldest-first bin may be its newest lot"
    with scenarios {
  book = header + """
    2026-03-02,receive,,store,100,A,
    2026-03-03,receive,,store,100,B,100
    2026-03-04,return,store,supplier,100,,
    2026-03-05,ship,store,S1,100,,
    """
  expect shipments_in(run_book(note_of("store,oldest-first"), book).stdout) == """
    S1, shipped 2026-03-05 00:00:00
      100 g, of which 0 to 100 g (0.0% to 100.0%) is certified
      parent  A  possible
      parent  B  possible
    """
}

test "what stays behind after waste is equally old, and goes before later loads" with scenarios {
  book = header + """
    2026-03-02,receive,,store,100,A,100
    2026-03-03,receive,,store,100,B,
    2026-03-04,waste,store,,10,,
    2026-03-05,receive,,store,100,C,100
    2026-03-06,ship,store,S1,100,,
    2026-03-07,ship,store,S2,90,,
    2026-03-08,ship,store,S3,100,,
    """
  expect shipments_in(run_book(note_of("store,oldest-first"), book).stdout) == """
    S1, shipped 2026-03-06 00:00:00
      100 g, of which 0 to 100 g (0.0% to 100.0%) is certified
      parent  A  possible
      parent  B  possible

    S2, shipped 2026-03-07 00:00:00
      90 g, of which 0 to 90 g (0.0% to 100.0%) is certified
      parent  A  possible
      parent  B  possible

    S3, shipped 2026-03-08 00:00:00
      100 g, of which 100 g (100.0%) is certified
      parent  C  certain, at least 100 g
    """
}

test "a loss and a return between bins both reach the shipments" with scenarios {
  note = note_of("store,oldest-first\nrack,oldest-first\nknit,machine")
  book = header + """
    2026-03-02,receive,,store,100,A,100
    2026-03-03,receive,,store,100,B,
    2026-03-04,move,store,knit,100,,
    2026-03-05,make,knit,rack,100,F,
    2026-03-06,receive,,rack,100,G,
    2026-03-07,return,rack,store,30,,
    2026-03-08,ship,rack,S1,170,,
    2026-03-09,ship,store,S2,100,,
    2026-03-10,ship,store,S3,25,,
    2026-03-11,empty,store,,,,
    """
  report = json.parse(run_book(note, book, "--json").stdout)
  batches = report.at("batches").decode<List<findings.Batch>>()
  expect summary(batches[2].contents) == "95..100, A=95 B=0, A=95 B=0"

  shipments = report.at("shipments").decode<List<findings.Shipment>>()
  expect shipments.map(shipment => summary(shipment.contents)) == [
    "65..100, F=70 G=70, A=65 B=0 G=70",
    "0..10, A=0 B=90 F=0 G=0, A=0 B=90 G=0",
    "0..25, A=0 B=0 F=0 G=0, A=0 B=0 G=0",
  ]

  expect report.at("bins").decode<List<findings.Bin>>().map(bin => bin.discrepancy_grams) == [5, 0]
}
