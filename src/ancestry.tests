import ./factory
import ./tracer { Tracer }

// Shipment S's certified range and the least that it has of each lot, or why the rows are refused.
// The shelf starts with 100 g of the certified lot A, and behind it 100 g of the plain lot B.
fn shipped(rows: [Str]) -> Text {
  var all_rows: List<Str> = ["receive,,shelf,100,A,100", "receive,,shelf,100,B,"]
  all_rows.extend(rows)
  ancestry = factory.follow_books([factory.book(all_rows)]) catch e { return e.text() }
  shipment = ancestry.shipments.get("S") else panic("the rows ship S")
  var tracer = Tracer.new(ancestry.history)
  certified = tracer.certified(shipment.parcel)
  var text = "{certified.least}..{certified.most}"
  for share in tracer.shares(shipment.parcel, :origins) {
    text.add(" {ancestry.history.parcels[share.source].batch_name() else "gain"}={share.least}")
  }

  text
}

test "an oldest-first bin gives exact shares, and a mixed one gives ranges" {
  expect shipped(["ship,shelf,S,130,,"]) == "100..100 A=100 B=30"
  expect shipped(["move,shelf,heap,200,,", "ship,heap,S,130,,"]) == "30..100 A=30 B=30"
}

test "waste may have been any of the blend" {
  expect shipped([
    "move,shelf,knit,105,,", "make,knit,heap,95,F,", "waste,knit,,10,,", "ship,heap,S,95,,",
  ]) == "90..95 A=90 B=0"
}

test "a return goes to the back of an oldest-first bin" {
  expect shipped(["move,shelf,knit,100,,", "return,knit,shelf,40,,", "ship,shelf,S,110,,"])
    == "10..10 A=10 B=100"
}

test "what's returned to a supplier is gone" {
  expect shipped(["return,shelf,supplier,30,,", "ship,shelf,S,170,,"]) == "70..100 A=70 B=70"
  expect shipped(["move,shelf,heap,100,,", "return,heap,supplier,100,,", "ship,shelf,S,50,,"])
    == "0..0 B=50"
}

test "waste or a return to anywhere may be any of an oldest-first bin, but a move is its oldest" {
  row = each("waste,shelf,,100,,", "return,shelf,supplier,100,,", "return,shelf,knit,100,,")
  expect shipped([row, "ship,shelf,S,50,,"]) == "0..50 A=0 B=0"
  expect shipped(["move,shelf,knit,100,,", "ship,shelf,S,50,,"]) == "0..0 B=50"
}

test "a customer's return may be any part of the shipment" {
  expect shipped([
    "ship,shelf,R,100,,", "ship,shelf,R,20,,", "return,R,heap,50,,", "ship,heap,S,50,,",
  ]) == "30..50 A=30 B=0"
}

test "a lot that arrives after a batch is made isn't in it" {
  expect shipped([
    "move,shelf,knit,100,,", "make,knit,heap,50,F,", "move,shelf,knit,100,,", "ship,heap,S,50,,",
  ]) == "50..50 A=50"
}

test "an emptied bin passes nothing on, but one gram left in it does" {
  before: List<Str> = ["move,shelf,heap,100,,", "waste,heap,,99,,"]
  after: List<Str> = ["move,shelf,heap,100,,", "ship,heap,S,50,,"]
  expect shipped(before + [each("empty,heap,,,,", "waste,heap,,1,,")] + after) == "0..0 B=50"
  expect shipped(before + after) == "0..1 A=0 B=49"
}

test "a gain isn't certified, and may be in the first batch of its run" {
  expect shipped([
    "move,shelf,dye,100,,", "make,dye,heap,52,F,", "ship,heap,S,52,,", "make,dye,heap,52,G,",
  ]) == "48..52 A=48 gain=0"
}

test "a lot's least weight is of the whole lot, though no one delivery need be there" {
  expect shipped(["move,shelf,heap,150,,", "receive,,heap,100,A,70", "ship,heap,S,90,,"])
    == "10..90 A=40 B=0"
}

test "a delivery has its own certified cotton, and none of an earlier or a later one's" {
  expect shipped(["ship,shelf,S,50,,", "receive,,shelf,100,A,"]) == "50..50 A=50"
  expect shipped(["receive,,heap,100,A,", "ship,heap,S,50,,"]) == "0..0 A=50"
}

test "a lot is linked in its first delivery's position, even if that one isn't there" {
  expect shipped(["receive,,shelf,100,A,", "move,shelf,heap,100,,", "ship,shelf,S,130,,"])
    == "0..0 A=30 B=100"
}

test "only a receive row may repeat a name, and only a lot's" {
  expect shipped(["make,shelf,heap,5,A,"]) == "book:4: the batch 'A' was already named at book:2"
  expect shipped(["receive,,heap,5,A,", "make,shelf,heap,5,A,"])
    == "book:5: the batch 'A' was already named at book:2"

  next = each("make,shelf,heap,5,F,", "receive,,heap,5,F,")
  expect shipped(["make,shelf,heap,5,F,", next, each("receive,,heap,5,F,", "ship,heap,S,1,,")])
    == "book:5: the batch 'F' was already named at book:4"
}

expect shipped(["return,S,heap,5,,", "ship,shelf,S,5,,"])
  == "book:4: 'S' is neither a place nor an earlier shipment"

expect shipped(["ship,shelf,S,9,,", "return,S,heap,5,,", "return,S,heap,5,,"])
  == "book:6: 5 g comes back from 'S', of which 4 g is out"

expect shipped(["ship,shelf,S,9,,", "return,S,heap,5,,", "ship,heap,S,5,,"])
  == "book:6: part of 'S' has come back, so this needs a new shipment"
