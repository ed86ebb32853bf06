// Lots that come in several deliveries.
import server/scenarios { CommandResult }
import ../factory { header, picking_header }
import ../main { note_of, refused, run_book, run_books, shipments_in, summaries }

test "a lot of two deliveries is listed once, with their totals" with scenarios {
  book = header + """
    2026-03-01,receive,,store,600,Y,600
    2026-03-02,receive,,store,400,Y,300
    2026-03-03,ship,store,Order-1,500,,
    """
  expect run_book(note_of("store,mixed"), book) == CommandResult {
    stdout: """
      BATCHES

      Y, received 2026-03-01 00:00:00 (first of 2 deliveries)
        1,000 g, of which 900 g (90.0%) is certified

      SHIPMENTS

      Order-1, shipped 2026-03-03 00:00:00
        500 g, of which 400 to 500 g (80.0% to 100.0%) is certified
        parent  Y  certain, at least 500 g

      MACHINE RUNS, in grams

      machine  started  in  out  waste  discrepancy

      BINS, in grams

      bin       in  out  waste  discrepancy  on hand
      store  1,000  500      0            0      500

      """,
  }
}

test "the JSON report has a lot of two deliveries once, with no new field" with scenarios {
  book = header + """
    2026-03-01,receive,,store,100,Y,100
    2026-03-02,receive,,store,50,P,
    2026-03-03,receive,,store,100,Y,100
    2026-03-04,ship,store,Order-1,120,,
    """
  links = [
    `[{"batch":"Y","certainty":"certain","least_grams":70},`,
    `{"batch":"P","certainty":"possible","least_grams":0}]`,
  ].join("")
  expect run_book(note_of("store,mixed"), book, "--json").stdout.replace("\n", "")
    == [
      `{"batches":[{"name":"Y","time":"2026-03-01 00:00:00","contents":{"grams":200,`,
      `"certified_grams":{"least":200,"most":200},"parents":[],"origins":[]}},`,
      `{"name":"P","time":"2026-03-02 00:00:00","contents":{"grams":50,`,
      `"certified_grams":{"least":0,"most":0},"parents":[],"origins":[]}}],`,
      `"shipments":[{"name":"Order-1","time":"2026-03-04 00:00:00","returned_grams":0,`,
      `"contents":{"grams":120,"certified_grams":{"least":70,"most":120},`,
      `"parents":`,
      links,
      `,"origins":`,
      links,
      `}}],"runs":[],`,
      `"bins":[{"name":"store","in_grams":250,"out_grams":120,"waste_grams":0,`,
      `"discrepancy_grams":0,"on_hand_grams":130}]}`,
    ].join("")
}

test "each delivery takes its own turn in an oldest-first bin" with scenarios {
  book = header + """
    2026-03-01,receive,,rack,100,Y,100
    2026-03-02,receive,,rack,100,P,
    2026-03-03,receive,,rack,100,Y,100
    2026-03-04,ship,rack,Order-1,130,,
    2026-03-05,ship,rack,Order-2,110,,
    """
  expect shipments_in(run_book(note_of("rack,oldest-first"), book).stdout) == """
    Order-1, shipped 2026-03-04 00:00:00
      130 g, of which 100 g (76.9%) is certified
      parent  Y  certain, at least 100 g
      parent  P  certain, at least 30 g

    Order-2, shipped 2026-03-05 00:00:00
      110 g, of which 40 g (36.3%) is certified
      parent  Y  certain, at least 40 g
      parent  P  certain, at least 70 g
    """
}

test "deliveries may be in any book, and go into any place" with scenarios {
  note = note_of("store,mixed\nknitter,machine\ngoods,mixed")
  yard = header + "2026-03-01,receive,,store,500,Y,500"
  mill_book = header + """
    2026-03-02,receive,,knitter,300,Y,300
    2026-03-03,receive,,knitter,200,P,
    2026-03-03,receive,,store,100,Y,100
    2026-03-04,move,store,knitter,600,,
    2026-03-05,make,knitter,goods,1000,F,
    2026-03-05,waste,knitter,,100,,
    2026-03-06,ship,goods,Order-1,900,,
    """
  expect run_books(note, [("yard", yard), ("mill", mill_book)], "note mill yard").stdout == """
    BATCHES

    Y, received 2026-03-01 00:00:00 (first of 3 deliveries)
      900 g, of which 900 g (100.0%) is certified

    P, received 2026-03-03 00:00:00
      200 g, of which 0 g (0.0%) is certified

    F, made in knitter 2026-03-05 00:00:00
      1,000 g, of which 800 to 900 g (80.0% to 90.0%) is certified
      parent  Y  certain, at least 800 g
      parent  P  certain, at least 100 g

    SHIPMENTS

    Order-1, shipped 2026-03-06 00:00:00
      900 g, of which 700 to 900 g (77.7% to 100.0%) is certified
      parent  F  certain, at least 900 g
      origin  Y  certain, at least 700 g
      origin  P  possible

    MACHINE RUNS, in grams

    machine  started                 in    out  waste  discrepancy
    knitter  2026-03-02 00:00:00  1,100  1,000    100            0

    BINS, in grams

    bin       in  out  waste  discrepancy  on hand
    store    600  600      0            0        0
    goods  1,000  900      0            0      100

    """
}

test "a batch has none of a delivery that was cleared out, or that came later" with scenarios {
  book = header + """
    2026-03-01,receive,,store,100,Y,100
    2026-03-02,empty,store,,,,
    2026-03-03,receive,,store,60,Y,10
    2026-03-03,receive,,store,40,P,
    2026-03-04,make,store,goods,100,F,
    2026-03-05,receive,,store,100,Y,100
    2026-03-06,ship,goods,Order-1,40,,
    """
  note = note_of("store,mixed\ngoods,mixed")
  expect summaries(note, book)
    == ["F: 10..10, Y=60 P=40, Y=60 P=40", "Order-1: 0..10, F=40, Y=0 P=0"]

  report = run_book(note, book, "--json").stdout
  expect report.contains(`"grams":260,"certified_grams":{"least":210,"most":210}`)
  expect report.contains(
    `"out_grams":100,"waste_grams":0,"discrepancy_grams":100,"on_hand_grams":100`
  )
}

test "one pick may draw on several deliveries" with scenarios {
  book = picking_header + """
    2026-03-01,receive,,store,100,Y,100,
    2026-03-02,receive,,store,100,P,,
    2026-03-03,receive,,store,100,Y,100,
    2026-03-04,ship,store,Order-1,120,,,
    2026-03-05,ship,store,Order-2,150,,,Y
    """
  expect shipments_in(run_book(note_of("store,mixed"), book).stdout) == """
    Order-1, shipped 2026-03-04 00:00:00
      120 g, of which 20 to 50 g (16.6% to 41.7%) is certified
      parent  Y  certain, at least 20 g
      parent  P  certain, at least 70 g

    Order-2, shipped 2026-03-05 00:00:00
      150 g, of which 150 g (100.0%) is certified
      parent  Y  certain, at least 150 g
    """
}

test "a pick of more than all the deliveries is refused" with scenarios {
  book = picking_header + """
    2026-03-01,receive,,store,100,Y,100,
    2026-03-02,receive,,store,100,P,,
    2026-03-03,receive,,store,100,Y,100,
    2026-03-04,ship,store,Order-1,201,,,Y
    """
  expect run_book(note_of("store,mixed"), book)
    == refused(1, "book:5: 201 g of 'Y' is picked from 'store', where 200 g of it could be picked")
}

test "a batch that's made can't share a name with deliveries" with scenarios {
  made_last = header + """
    2026-03-01,receive,,knitter,100,Y,100
    2026-03-02,receive,,knitter,100,Y,100
    2026-03-03,make,knitter,store,200,Y,
    """
  expect run_book(note_of("knitter,machine\nstore,mixed"), made_last)
    == refused(1, "book:4: the batch 'Y' was already named at book:2")

  made_first = header + """
    2026-03-01,receive,,knitter,100,Y,100
    2026-03-02,make,knitter,store,100,F,
    2026-03-03,receive,,store,100,F,100
    """
  expect run_book(note_of("knitter,machine\nstore,mixed"), made_first)
    == refused(1, "book:4: the batch 'F' was already named at book:3")
}

fn uneven_pick(line: Int, lot: Str) -> CommandResult {
  reason = "'{lot}' is picked, but its deliveries aren't all wholly certified or all uncertified"
  refused(1, "book:{line}: {reason}. The deliveries need a name each")
}

test "a pick of a lot whose deliveries aren't certified alike is refused" with scenarios {
  book = picking_header + """
    2026-03-01,receive,,store,100,Y,,
    2026-03-02,receive,,store,100,Y,100,
    2026-03-03,ship,store,Order-1,100,,,Y
    """
  expect run_book(note_of("store,mixed"), book, each("", "--in-order")) == uneven_pick(4, "Y")
}

test "the earliest such pick is named, whenever and wherever the deliveries came" with scenarios {
  book = picking_header + """
    2026-03-01,receive,,store,100,Y,50,
    2026-03-02,ship,store,Order-1,30,,,
    2026-03-03,ship,store,Order-2,30,,,Y
    2026-03-04,ship,store,Order-3,30,,,Y
    2026-03-05,receive,,yard,100,Y,50,
    """
  expect run_book(note_of("store,mixed\nyard,mixed"), book, "--in-order") == uneven_pick(4, "Y")
}

test "a lot is uneven if any delivery differs, but one delivery may be partly certified"
    with scenarios {
  (first, second) = each((100, 0), (0, 30), (100, 29), (1, 0))
  book = picking_header + """
    2026-03-01,receive,,store,100,Y,{first},
    2026-03-02,receive,,store,30,Y,{second},
    2026-03-02,receive,,store,30,P,10,
    2026-03-03,ship,store,S1,10,,,P
    2026-03-03,move,store,rack,80,,,Y
    2026-03-04,ship,rack,S2,40,,,Y
    """
  expect run_book(note_of("store,mixed\nrack,mixed"), book) == uneven_pick(6, "Y")
}
