// Rows that say which batch they took, and the grams that are held for them.
import server/scenarios { CommandResult }
import ../factory { picking_header }
import ../main { note_of, refused, run_book, shipments_in, summaries }

test "slips keep an organic order from a mixed store all certified" with scenarios {
  book = picking_header + """
    2026-03-01,receive,,store,1000,Y-organic,1000,
    2026-03-02,receive,,store,1000,Y-plain,,
    2026-03-03,move,store,knitter,600,,,Y-organic
    2026-03-04,make,knitter,goods,560,F-1,,
    2026-03-05,return,knitter,store,30,,,Y-organic
    2026-03-06,empty,knitter,,,,,
    2026-03-07,move,store,knitter,500,,,
    2026-03-08,make,knitter,goods,500,F-2,,
    2026-03-09,ship,goods,Order-1,500,,,F-1
    2026-03-10,ship,store,Order-2,430,,,Y-organic
    2026-03-11,ship,goods,Order-3,500,,,
    """
  expect run_book(note_of("store,mixed\nknitter,machine\ngoods,mixed"), book) == CommandResult {
    stdout: """
      BATCHES

      Y-organic, received 2026-03-01 00:00:00
        1,000 g, of which 1,000 g (100.0%) is certified

      Y-plain, received 2026-03-02 00:00:00
        1,000 g, of which 0 g (0.0%) is certified

      F-1, made in knitter 2026-03-04 00:00:00
        560 g, of which 560 g (100.0%) is certified
        parent  Y-organic  certain, at least 560 g

      F-2, made in knitter 2026-03-08 00:00:00
        500 g, of which 0 g (0.0%) is certified
        parent  Y-plain  certain, at least 500 g

      SHIPMENTS

      Order-1, shipped 2026-03-09 00:00:00
        500 g, of which 500 g (100.0%) is certified
        parent  F-1        certain, at least 500 g
        origin  Y-organic  certain, at least 500 g

      Order-2, shipped 2026-03-10 00:00:00
        430 g, of which 430 g (100.0%) is certified
        parent  Y-organic  certain, at least 430 g

      Order-3, shipped 2026-03-11 00:00:00
        500 g, of which 0 to 60 g (0.0% to 12.0%) is certified
        parent  F-1        possible
        parent  F-2        certain, at least 440 g
        origin  Y-organic  possible
        origin  Y-plain    certain, at least 440 g

      MACHINE RUNS, in grams

      machine  started               in  out  waste  discrepancy
      knitter  2026-03-03 00:00:00  600  590      0           10
      knitter  2026-03-07 00:00:00  500  500      0            0

      BINS, in grams

      bin       in    out  waste  discrepancy  on hand
      store  2,030  1,530      0            0      500
      goods  1,060  1,000      0            0       60

      """,
  }
}

test "a pick narrows earlier rows, and may be any grams of its batch" with scenarios {
  book = picking_header + """
    2026-03-01,receive,,store,100,A,100,
    2026-03-02,receive,,store,100,B,,
    2026-03-03,make,store,goods,100,F,,
    2026-03-04,make,store,goods,60,G,,A
    2026-03-05,ship,goods,S1,70,,,F
    2026-03-06,ship,goods,S2,80,,,
    """
  expect summaries(note_of("store,mixed\ngoods,mixed"), book) == [
    "F: 0..40, A=0 B=60, A=0 B=60",
    "G: 60..60, A=60, A=60",
    "S1: 0..40, F=70, A=0 B=30",
    "S2: 50..80, F=20 G=50, A=50 B=0",
  ]
}

test "an oldest-first bin gives the oldest of what isn't held" with scenarios {
  book = picking_header + """
    2026-03-01,receive,,store,100,A,100,
    2026-03-02,receive,,store,100,B,,
    2026-03-03,receive,,store,100,C,100,
    2026-03-04,return,store,supplier,10,,,C
    2026-03-05,ship,store,S1,120,,,
    2026-03-06,ship,store,S2,50,,,A
    2026-03-07,ship,store,S3,40,,,
    """
  report = run_book(note_of("store,oldest-first"), book).stdout
  expect shipments_in(report) == """
    S1, shipped 2026-03-05 00:00:00
      120 g, of which 50 g (41.6%) is certified
      parent  A  certain, at least 50 g
      parent  B  certain, at least 70 g

    S2, shipped 2026-03-06 00:00:00
      50 g, of which 50 g (100.0%) is certified
      parent  A  certain, at least 50 g

    S3, shipped 2026-03-07 00:00:00
      40 g, of which 10 g (25.0%) is certified
      parent  B  certain, at least 30 g
      parent  C  certain, at least 10 g
    """
}

test "a machine's gain is never in a pick" with scenarios {
  book = picking_header + """
    2026-03-01,receive,,knitter,120,Y,120,
    2026-03-02,make,knitter,store,117,F,,
    2026-03-03,return,knitter,store,5,,,Y
    2026-03-04,empty,knitter,,,,,
    2026-03-05,ship,store,S1,100,,,
    2026-03-06,ship,store,S2,5,,,Y
    """
  report = run_book(note_of("store,mixed\nknitter,machine"), book).stdout
  expect shipments_in(report) == """
    S1, shipped 2026-03-05 00:00:00
      100 g, of which 98 to 100 g (98.0% to 100.0%) is certified
      parent  F  certain, at least 100 g
      origin  Y  certain, at least 98 g

    S2, shipped 2026-03-06 00:00:00
      5 g, of which 5 g (100.0%) is certified
      parent  Y  certain, at least 5 g
    """
  expect report.contains("117 g, of which 115 g (98.2%) is certified")
  expect report.contains("knitter  2026-03-01 00:00:00  120  122      0           -2")
}

test "a slip that labels a newer load frees the older one for earlier rows" with scenarios {
  (label, expected) = each(("", "S1: 0..0, B=10, B=10"), ("A", "S1: 0..10, A=0 B=0, A=0 B=0"))
  book = picking_header + """
    2026-03-01,receive,,rack,20,A,20,
    2026-03-02,move,rack,store,10,,,A
    2026-03-03,receive,,store,10,B,,
    2026-03-04,ship,store,S1,10,,,
    2026-03-05,move,rack,store,10,,,{label}
    2026-03-06,ship,store,S2,10,,,A
    """
  expect summaries(note_of("store,mixed\nrack,mixed"), book) == [expected, "S2: 10..10, A=10, A=10"]
}

test "a loss reaches back past a time when the bin had only held grams" with scenarios {
  book = picking_header + """
    2026-03-01,receive,,store,100,A,100,
    2026-03-02,receive,,store,110,B,,
    2026-03-03,ship,store,S1,100,,,
    2026-03-04,waste,store,,100,,,
    2026-03-05,receive,,store,5,C,,
    2026-03-06,waste,store,,10,,,B
    2026-03-07,empty,store,,,,,
    """
  expect summaries(note_of("store,oldest-first"), book) == ["S1: 95..100, A=95 B=0, A=95 B=0"]
}

test "grams that were moved on a blank row can't be picked" with scenarios {
  book = picking_header + """
    2026-03-01,receive,,store,100,A,100,
    2026-03-02,move,store,rack,60,,,
    2026-03-03,ship,rack,S,10,,,A
    """
  expect run_book(note_of("store,mixed\nrack,mixed"), book)
    == refused(1, "book:4: 10 g of 'A' is picked from 'rack', where 0 g of it could be picked")
}

test "a row that needs held grams is refused, with the line of their pick" with scenarios {
  book = picking_header + """
    2026-03-01,receive,,store,100,A,100,
    2026-03-02,ship,store,S1,60,,,
    2026-03-03,receive,,store,100,B,,
    2026-03-04,ship,store,S2,50,,,A
    """
  taking = "60 g leaves 'store', where 50 g isn't held"
  expect run_book(note_of("store,mixed"), book)
    == refused(1, "book:3: {taking}. The rest is held for later picks, such as book:5")
}

test "a row that overdraws a bin is refused for that, whatever is picked later" with scenarios {
  book = picking_header + """
    2026-03-01,receive,,store,100,A,100,
    2026-03-02,ship,store,Order-1,101,,,
    2026-03-03,ship,store,Order-2,50,,,A
    """
  expect run_book(note_of("store,mixed"), book)
    == refused(1, "book:3: 101 g leaves 'store', which holds 100 g")
}

test "a row that takes from an unloaded machine is named before an overdrawn bin, but not a pick"
    with scenarios {
  unloaded = "book:3: 5 g leaves 'knitter', which hasn't been loaded"
  too_much = "book:4: 101 g of 'A' is picked from 'store', where 100 g of it could be picked"
  (grams, slip, expected) = each((10, "", unloaded), (101, "", unloaded), (101, "A", too_much))
  book = picking_header + """
    2026-03-01,receive,,store,100,A,100,
    2026-03-02,waste,knitter,,5,,,
    2026-03-03,ship,store,Order-1,{grams},,,{slip}
    2026-03-04,ship,store,Order-2,50,,,A
    """
  expect run_book(note_of("store,mixed\nknitter,machine"), book) == refused(1, expected)
}

test "goods that come back from a shipment can't pick" with scenarios {
  book = picking_header + """
    2026-03-01,receive,,store,100,A,100,
    2026-03-02,ship,store,S,60,,,A
    2026-03-03,return,S,store,10,,,A
    """
  expect run_book(note_of("store,mixed"), book)
    == refused(1, "book:4: 'from_batch' has to be blank, since 'S' isn't a bin or a machine")
}
