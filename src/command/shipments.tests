// What shipments are made of, and what comes back from them.
import server/scenarios
import ../factory { header }
import ../main { note_of, run_book, shipments_in }

test "a shipment is all its rows, and any part of it may come back and go out again"
    with scenarios {
  book = header + """
    2026-03-01,receive,,rack,100,A,100
    2026-03-02,receive,,rack,50,B,
    2026-03-03,ship,rack,Order-1,100,,
    2026-03-04,ship,rack,Order-1,20,,
    2026-03-05,return,Order-1,rack,50,,
    2026-03-06,ship,rack,Order-2,70,,
    """
  expect run_book(note_of("rack,oldest-first"), book).stdout == """
    BATCHES

    A, received 2026-03-01 00:00:00
      100 g, of which 100 g (100.0%) is certified

    B, received 2026-03-02 00:00:00
      50 g, of which 0 g (0.0%) is certified

    SHIPMENTS

    Order-1, shipped 2026-03-04 00:00:00 (50 g of it came back)
      120 g, of which 100 g (83.3%) is certified
      parent  A  certain, at least 100 g
      parent  B  certain, at least 20 g

    Order-2, shipped 2026-03-06 00:00:00
      70 g, of which 20 to 40 g (28.5% to 57.2%) is certified
      parent  A  certain, at least 20 g
      parent  B  certain, at least 30 g

    MACHINE RUNS, in grams

    machine  started  in  out  waste  discrepancy

    BINS, in grams

    bin    in  out  waste  discrepancy  on hand
    rack  200  190      0            0       10

    """
}

test "a shipment may have any of a mixed bin's many small lots" with scenarios {
  samples = List.filled_by(70, at => "S-{at + 1}")
  var book = header + "2026-03-01,receive,,store,1000,Y,1000\n"
  for sample in samples { book.add("2026-03-02,receive,,store,10,{sample},\n") }
  book.add("2026-03-03,ship,store,Order-1,900,,\n")

  expected = """
    Order-1, shipped 2026-03-03 00:00:00
      900 g, of which 200 to 900 g (22.2% to 100.0%) is certified
      parent  Y     certain, at least 200 g
    """
  possible = samples.map(sample => "\n  parent  {sample.pad_end(4)}  possible")
  expect shipments_in(run_book(note_of("store,mixed"), book).stdout) == expected + possible.join("")
}
