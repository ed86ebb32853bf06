// Picks from an oldest-first bin that may have been of any of several loads.
import server/scenarios
import ../factory { picking_header }
import ../main { note_of, run_book, shipments_in, summaries }

test "a pick may be of a returned load or the first, and what's missing isn't held" with scenarios {
  book = picking_header + """
    2026-03-01,receive,,store,100,A,100,
    2026-03-02,receive,,store,100,B,,
    2026-03-03,move,store,rack,40,,,A
    2026-03-04,return,rack,store,40,,,A
    2026-03-05,ship,store,S1,50,,,
    2026-03-06,ship,store,S2,50,,,A
    2026-03-07,ship,store,S3,90,,,
    2026-03-08,empty,store,,,,,
    """
  report = run_book(note_of("store,oldest-first\nrack,mixed"), book).stdout
  expect shipments_in(report) == """
    S1, shipped 2026-03-05 00:00:00
      50 g, of which 0 to 50 g (0.0% to 100.0%) is certified
      parent  A  possible
      parent  B  possible

    S2, shipped 2026-03-06 00:00:00
      50 g, of which 50 g (100.0%) is certified
      parent  A  certain, at least 50 g

    S3, shipped 2026-03-07 00:00:00
      90 g, of which 0 to 50 g (0.0% to 55.6%) is certified
      parent  A  possible
      parent  B  certain, at least 40 g
    """
  expect report.contains("store  240  230      0           10        0")
}

test "a pick from an oldest-first bin may have been of the older delivery" with scenarios {
  book = picking_header + """
    2026-03-01,receive,,rack,100,Y,100,
    2026-03-02,receive,,rack,100,P,,
    2026-03-03,receive,,rack,100,Y,100,
    2026-03-04,ship,rack,Order-1,100,,,Y
    2026-03-05,ship,rack,Order-2,100,,,
    """
  expect summaries(note_of("rack,oldest-first"), book)
    == ["Order-1: 100..100, Y=100, Y=100", "Order-2: 0..100, Y=0 P=0, Y=0 P=0"]
}

test "stock from before or after a pick's loads keeps its turn" with scenarios {
  book = picking_header + """
    2026-03-01,receive,,rack,50,Old,,
    2026-03-02,receive,,rack,100,Y,100,
    2026-03-03,receive,,rack,60,P,,
    2026-03-04,receive,,rack,100,Y,100,
    2026-03-05,receive,,rack,80,New,40,
    2026-03-06,ship,rack,Order-1,120,,,Y
    2026-03-07,receive,,rack,100,Y,100,
    2026-03-08,ship,rack,Order-2,140,,,
    2026-03-09,ship,rack,Order-3,100,,,
    2026-03-10,ship,rack,Order-4,20,,,New
    2026-03-11,ship,rack,Order-5,60,,,
    """
  expect summaries(note_of("rack,oldest-first"), book) == [
    "Order-1: 120..120, Y=120, Y=120",
    "Order-2: 30..80, Old=50 Y=30 P=10, Old=50 Y=30 P=10",
    "Order-3: 10..90, Y=0 P=0 New=50, Y=0 P=0 New=50",
    "Order-4: 0..20, New=20, New=20",
    "Order-5: 50..60, Y=50 New=10, Y=50 New=10",
  ]
}

test "spans join if they share a time, and otherwise keep their turns" with scenarios {
  (day, expected) = each(("02", "S3: 0..10, A=0 B=0, A=0 B=0"), ("03", "S3: 10..10, A=10, A=10"))
  book = picking_header + """
    2026-03-01,receive,,rack,10,A,10,
    2026-03-02,receive,,rack,10,A,10,
    2026-03-{day},receive,,rack,10,B,,
    2026-03-04,receive,,rack,10,B,,
    2026-03-05,ship,rack,S1,5,,,A
    2026-03-06,ship,rack,S2,5,,,B
    2026-03-07,ship,rack,S3,10,,,
    """
  expect summaries(note_of("rack,oldest-first"), book)[2] == expected
}

test "what waste leaves behind during a span is as old as the rest of it" with scenarios {
  book = picking_header + """
    2026-03-01,receive,,rack,21,Old,,
    2026-03-02,receive,,rack,10,Y,10,
    2026-03-03,waste,rack,,1,,,
    2026-03-04,receive,,rack,10,Y,10,
    2026-03-04,receive,,rack,10,P,,
    2026-03-05,ship,rack,S1,20,,,Y
    2026-03-06,ship,rack,S2,10,,,
    """
  expect summaries(note_of("rack,oldest-first"), book)[1] == "S2: 0..0, Old=0 P=0, Old=0 P=0"
}
