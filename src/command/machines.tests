// Where a machine's runs end, and what they pass on.
import server/scenarios
import ../factory { header }
import ../main { note_of, run_book }

test "a machine's run goes on when it's loaded, unless it has given out all that went in"
    with scenarios {
  book = header + """
    2026-03-01,receive,,knitter,100,A,
    2026-03-02,make,knitter,goods,100,F-1,
    2026-03-03,receive,,knitter,100,B,100
    2026-03-04,make,knitter,goods,90,F-2,
    2026-03-05,receive,,knitter,100,C,
    2026-03-06,make,knitter,goods,95,F-3,
    """
  expect run_book(note_of("knitter,machine\ngoods,oldest-first"), book).stdout == """
    BATCHES

    A, received 2026-03-01 00:00:00
      100 g, of which 0 g (0.0%) is certified

    F-1, made in knitter 2026-03-02 00:00:00
      100 g, of which 0 g (0.0%) is certified
      parent  A  certain, at least 100 g

    B, received 2026-03-03 00:00:00
      100 g, of which 100 g (100.0%) is certified

    F-2, made in knitter 2026-03-04 00:00:00
      90 g, of which 90 g (100.0%) is certified
      parent  B  certain, at least 90 g

    C, received 2026-03-05 00:00:00
      100 g, of which 0 g (0.0%) is certified

    F-3, made in knitter 2026-03-06 00:00:00
      95 g, of which 0 to 10 g (0.0% to 10.6%) is certified
      parent  B  possible
      parent  C  certain, at least 85 g

    SHIPMENTS

    MACHINE RUNS, in grams

    machine  started               in  out  waste  discrepancy
    knitter  2026-03-01 00:00:00  100  100      0            0
    knitter  2026-03-03 00:00:00  200  185      0           15  may still be inside

    BINS, in grams

    bin     in  out  waste  discrepancy  on hand
    goods  285    0      0            0      285

    """
}
