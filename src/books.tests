import random
import ./factory

fn event_of(row: Str) -> Event { factory.entries([row])[0].event }

fn moved(take from: From, take to: To, take batch: Text? = none) -> Event {
  :moved(Movement { from, to, grams: 5, batch })
}

fn returned(take from: From, take to: To) -> Event {
  :moved(Movement { from, to, grams: 5, batch: none, is_return: true })
}

expect event_of("receive,,heap,5,A,3") == moved(:supplier(3), :place(0), "A")
expect event_of("Receive,, heap ,5,A,") == moved(:supplier(0), :place(0), "A")
expect event_of("move,heap,knit,5,,") == moved(:place(0), :place(2))
expect event_of("make,knit,shelf,5,F,") == moved(:place(2), :place(1), "F")
expect event_of("waste,knit,,5,,") == moved(:place(2), :waste)
expect event_of("return,knit,heap,5,,") == returned(:place(2), :place(0))
expect event_of("return,heap,supplier,5,,") == returned(:place(0), :supplier)
expect event_of("return,S,heap,5,,") == returned(:shipment("S"), :place(0))
expect event_of("ship,shelf,S,5,,") == moved(:place(1), :shipment("S"))
expect event_of("empty,dye,,,,") == :emptied(3)

// The rows' locations in the order that they're followed, or why the books are refused.
fn order_of(texts: [Str]) -> Text {
  entries = factory.read_books(texts.map(text => factory.header + text)) catch e { return e.text() }
  entries.map(entry => entry.location.text()).join(" ")
}

test "books are merged by time, and ties keep their order" {
  first =
    "9999-12-31,empty,heap,,,,\n2026-03-02 09:00,empty,heap,,,,\n2026-03-02 09:00,empty,dye,,,,"
  second = "2026-03-02T09:00:00,empty,heap,,,,\n2026-03-02 08:59:59,empty,heap,,,,"
  expect order_of([first, second]) == "b1:3 b0:3 b0:4 b1:2 b0:2"
  expect order_of(["", ""]) == ""
}

const ticks_per_second = 1_000_000_000_000

// One of the ways to write the time that's this many ticks into March 2026.
fn write_time(edit rng: random.Rng, ticks: Int) -> Text {
  seconds = ticks / ticks_per_second
  var text = "2026-03-{(1 + seconds / 86_400).zero_pad(2)}{[" ", "T"][rng.below(2)]}"
  text.add("{(seconds / 3600 % 24).zero_pad(2)}:{(seconds / 60 % 60).zero_pad(2)}")
  text.add(":{(seconds % 60).zero_pad(2)}.{(ticks % ticks_per_second).zero_pad(12)}")
  while text.ends_with("0") and rng.below(8) > 0 { _ = text.pop() }
  if not text.ends_with(".") { return text }
  if rng.below(2) == 0 { text.trim_suffix(".").trim_suffix(":00") } else { text.trim_suffix(".") }
}

test "rows are in order of their times, however close and however written" (seed: u64) {
  var rng = random.new(seed)
  step = 10.pow(each(0..=17))
  first = rng.below(86_400 * ticks_per_second) / step
  times = List.filled_by(8, _ => (first + rng.below(12)) * step)
  rows = times.map(ticks => "{write_time(edit rng, ticks)},empty,heap,,,,")

  expected = List.filled_by(rows.size, at => at).sorted_by(at => (times[at], at))
  expect order_of([rows.join("\n")]) == expected.map(at => "book:{at + 2}").join(" ")
}

test "a day without times comes between the days around it" {
  first = "2026-03-04 00:00,empty,heap,,,,\n2026-03-03,empty,heap,,,,"
  expect order_of([first, "2026-03-02 23:59:59,empty,heap,,,,"]) == "b1:2 b0:3 b0:2"
}

test "a row that can't be placed in time is refused" {
  expect order_of(["2026-03-02,empty,heap,,,,", "2026-03-02 09:00,empty,heap,,,,"])
    == "b1:2: only some rows of 2026-03-02 have a time of day, so their order is unknown"
  text = each("2026-02-30", "2/3/2026", "2026-03-02 24:00", "2026-03-02T09:00:00+06:00")
  expect order_of(["{text},empty,heap,,,,"])
    == "book:2: the time '{text}' isn't like 2026-03-02 or 2026-03-02 14:30"
}

fn refusal(rows: [Str]) -> Text {
  _ = factory.entries(rows) catch e { return e.message }
  "accepted"
}

test "a weight is a whole number of grams" {
  text = each("0", "-5", "1.500", "5 kg", "99999999999999999999")
  expect refusal(["waste,heap,,{text},,"])
    == "the weight '{text}' isn't a whole number of grams above 0"
}

test "a lot can't have more certified cotton than it weighs" {
  text = each("6", "-1", "50%")
  expect refusal(["receive,,heap,5,A,{text}"])
    == "the certified weight '{text}' isn't a whole number of grams from 0 to 5"
}

expect refusal(["receive,,heap,9223372036854775807,A,", "receive,,heap,1,B,"])
  == "the books' weights add up to more than can be counted"

expect refusal(["sell,heap,S,5,,"])
  == "the action 'sell' isn't one of receive, move, make, waste, return, ship, empty"

expect refusal(["move,heap,loom,5,,"]) == "'loom' isn't in the note of places"
expect refusal(["move,heap,heap,5,,"]) == "'from' and 'to' are the same"
expect refusal(["make,knit,heap,5,,"]) == "'batch' is blank"
expect refusal(["return,heap,,5,,"]) == "'to' is blank"
expect refusal(["ship,heap,shelf,5,,"]) == "'shelf' is a place, so it can't name a shipment"

expect refusal(["make,knit,heap,5,F,5"])
  == "'certified_grams' has to be blank when the action is make"

expect refusal(["empty,heap,,5,,"]) == "'grams' has to be blank when the action is empty"

expect refusal(["ship,heap,supplier,5,,"]) == "'supplier' is a place, so it can't name a shipment"
expect refusal(["return,S,supplier,5,,"]) == "'supplier' isn't in the note of places"

test "every cell that an action has no use for is refused" {
  row = each(
    "receive,,heap,5,A,3",
    "move,heap,knit,5,,",
    "make,knit,heap,5,F,",
    "waste,heap,,5,,",
    "return,knit,heap,5,,",
    "ship,heap,S,5,,",
    "empty,heap,,,,",
  )
  expect refusal([row]) == "accepted"

  cells = row.split(',').list()
  for at, column in ["from", "to", "grams", "batch", "certified_grams"] {
    if cells[at + 1] != "" { continue }
    var filled = copy cells
    filled[at + 1] = "1"
    expect refusal([filled.join(",")]) == "'{column}' has to be blank when the action is {cells[0]}"
  }
}

// Spreadsheets, web pages and Chinese or Japanese keyboards leave such spaces.
test "a space of any kind around a cell is no part of it" {
  space = each(" ", "\t", "\u{a0}", "\u{202f}", "\u{3000}")
  expect event_of("ship,shelf,S{space},5,,") == moved(:place(1), :shipment("S"))
  expect event_of("make,knit,shelf,5,{space}F,{space}") == moved(:place(2), :place(1), "F")
  expect refusal(["make,knit,heap,5,{space},"]) == "'batch' is blank"
  expect refusal(["ship,heap,shelf{space},5,,"])
    == "'shelf' is a place, so it can't name a shipment"
}

// The batch that a row picks, or why it's refused.
fn pick_of(row: Str) -> Text {
  entries = factory.entries([row], factory.picking_header) catch e { return e.text() }
  if entries[0].event is :moved(movement) { movement.from_batch else "nothing" } else { "nothing" }
}

test "any row that takes from a place may pick" {
  row = each(
    "move,heap,knit,5,,",
    "make,knit,heap,5,F,",
    "waste,heap,,5,,",
    "return,knit,heap,5,,",
    "return,shelf,supplier,5,,",
    "ship,heap,S,5,,",
  )
  expect pick_of("{row}, A\u{a0}") == "A"
  expect pick_of("{row},\u{3000}") == "nothing"
}

test "no other row may pick" {
  expect pick_of("receive,,heap,5,A,,A")
    == "book:2: 'from_batch' has to be blank when the action is receive"
  expect pick_of("empty,heap,,,,,A")
    == "book:2: 'from_batch' has to be blank when the action is empty"
  expect pick_of("return,S,heap,5,,,A")
    == "book:2: 'from_batch' has to be blank, since 'S' isn't a bin or a machine"
  expect pick_of(each("receive,,heap,5,A,,", "empty,heap,,,,, ", "return,S,heap,5,,,")) == "nothing"
}

test "a row with nothing but a pick isn't blank" {
  text = "{factory.picking_header},,,,,,,A"
  expect factory.read_books([text]) fails Mistake { message: "'time' is blank", .. }
}
