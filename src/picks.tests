import random
import ./factory
import ./model/drawing
import ./model/ledger { Row }
import ./model/slips

// The line of each load that's picked from and the grams that are held, or why that's refused.
// These rows begin at line 2.
fn held(rows: [Str]) -> Text {
  entries = factory.entries(rows, factory.picking_header) catch e { return e.text() }
  found = effects(factory.all_places().all, entries).holds catch e { return e.text() }
  found.keys().sorted().map(row => "{row + 2}={found[row].grams}").join(" ")
}

fn too_much(line: Int, grams: Int, batch: Str, place: Str, could: Int) -> Text {
  pick = "{grams} g of '{batch}' is picked from '{place}'"
  "book:{line}: {pick}, where {could} g of it could be picked"
}

fn too_little(line: Int, grams: Int, place: Str, not_held: Int, pick: Int) -> Text {
  taking = "{grams} g leaves '{place}', where {not_held} g isn't held"
  "book:{line}: {taking}. The rest is held for later picks, such as book:{pick}"
}

test "a pick takes from the newest earlier loads, of what isn't yet picked" {
  rows: List<Str> = [
    "receive,,shelf,100,A,,", "move,shelf,heap,30,,,A", "move,shelf,heap,20,,,A",
    "ship,heap,S,15,,,A",
  ]
  expect held(rows) == "2=50 4=15"
  expect held(rows + ["waste,heap,,15,,,A"]) == "2=50 3=10 4=20"
  expect held(rows + ["return,shelf,heap,40,,,A", "waste,heap,,41,,,A"]) == "2=90 4=16 6=40"
  expect held(rows + ["waste,heap,,36,,,A"]) == too_much(6, 36, "A", "heap", 35)
}

test "a load has one label at most" {
  lot: List<Str> = ["receive,,shelf,100,A,,"]
  made = lot + ["make,shelf,heap,60,F,,A"]
  expect held(made + ["ship,heap,S,5,,,F"]) == "2=60 3=5"
  expect held(made + ["ship,heap,S,5,,,A"]) == too_much(4, 5, "A", "heap", 0)
  expect held(lot + ["move,shelf,heap,60,,,", "ship,heap,S,5,,,A"])
    == too_much(4, 5, "A", "heap", 0)
  expect held(lot + ["ship,shelf,S,60,,,A", "return,S,heap,9,,,", "ship,heap,T,5,,,A"])
    == too_much(5, 5, "A", "heap", 0)
  expect held(lot + ["ship,shelf,S,5,,,a"]) == too_much(3, 5, "a", "shelf", 0)
}

test "labels don't outlast the emptying of a place" {
  place = each("heap", "shelf", "knit")
  emptying = each("empty,{place},,,,,", "waste,{place},,10,,,")
  expect held([
    "receive,,{place},10,A,,",
    emptying,
    "receive,,{place},10,B,,",
    "waste,{place},,1,,,A",
  ]) == too_much(5, 1, "A", place, 0)
}

test "a row that doesn't pick can't have what's held, nor what comes in later" {
  place = each("heap", "shelf", "knit")
  rows = [
    "receive,,{place},100,A,,",
    "waste,{place},,10,,,A",
    "waste,{place},,41,,,",
    "receive,,{place},100,B,,",
    "waste,{place},,5,,,B",
  ]
  before = rows.map(row => row[..])
  expect held(before + ["waste,{place},,49,,,A"]) == "2=59 5=5"
  expect held(before + ["waste,{place},,50,,,A"]) == too_little(4, 41, place, 40, 7)
}

test "the pick that's named is one from the same place" {
  expect held([
    "receive,,heap,10,A,,", "move,heap,shelf,5,,,A", "waste,heap,,1,,,", "ship,shelf,S,5,,,A",
    "receive,,heap,10,B,,", "ship,heap,S,5,,,A",
  ]) == too_little(4, 1, "heap", 0, 7)
}

test "a machine's gain can't be picked, and is there for other rows from the start of its run" {
  rows: List<Str> = ["receive,,dye,100,A,,", "make,dye,heap,100,F,,"]
  expect held(rows + ["return,dye,heap,100,,,A"]) == "2=100"
  expect held(rows + ["return,dye,heap,101,,,A"]) == too_much(4, 101, "A", "dye", 100)

  reloaded: List<Str> = [
    "receive,,dye,100,A,,", "make,dye,heap,60,F,,", "receive,,dye,100,B,,", "waste,dye,,50,,,A",
  ]
  expect held(reloaded + ["make,dye,heap,100,G,,"]) == "2=50"
  expect held(reloaded + ["make,dye,heap,99,G,,"]) == too_little(3, 60, "dye", 59, 5)
}

test "a pick that overdraws its place is refused by the rules for picks" {
  lot: List<Str> = ["receive,,heap,100,A,,"]
  expect held(lot + ["ship,heap,S,101,,,A"]) == too_much(3, 101, "A", "heap", 100)
  expect held(lot + ["ship,knit,S,1,,,A"]) == too_much(3, 1, "A", "knit", 0)
  expect held(lot + ["ship,heap,S,60,,,", "ship,heap,T,50,,,A"]) == too_little(3, 60, "heap", 50, 4)
}

test "any other row that overdraws a bin is refused as the balancing would" {
  expect held(["receive,,heap,100,A,,", "ship,heap,S,101,,,", "ship,heap,T,50,,,A"])
    == "book:3: 101 g leaves 'heap', which holds 100 g"
}

// The line of the first row is 2.
fn refusal_of(rows: [Row]) -> Text? {
  entries = factory.read_books([ledger.book_of(rows)], ledger.note) catch e { return e.text() }
  _ = effects(factory.all_places(ledger.note).all, entries) catch e { return e.text() }
  none
}

test "one more pick is refused just when the model says, and for its reason" (seed: u64) {
  set_time_limit(120s)
  book = drawing.each_book()
  valid = if each(true, false) { book.draw(seed, 24) } else { book.draw_deliveries(seed, 24) }
  var rng = random.new(seed)
  for added, row in valid {
    if not slips.can_pick(row) or row.from_batch != "" { continue }
    batch = rng.choice(valid.filter(other => other.batch != ""))?.batch else continue
    rows = drawing.with_pick(valid, added, batch)
    refusal = refusal_of(rows)
    place = ledger.site_name(row.from)
    match slips.fault_in(rows) {
      none => expect refusal is none
      some(:picks_too_much(at, could)) =>
        expect refusal == too_much(at + 2, rows[at].grams, batch, place, could)
      some(:needs_held_grams(at, not_held, picks)) => expect picks.any(
        pick => refusal == too_little(at + 2, rows[at].grams, place, not_held, pick + 2)
      )
    }
  }
}

test "the model's books pick by every action, from every place, and from several loads" {
  drawn = drawing.all_books().flat_map(book => List.filled_by(10, seed => book.draw(u64(seed), 16)))
  picking = drawn.join([]).filter(row => row.from_batch != "")
  expect Set.of(picking.map(row => row.action)).size == 5
  expect Set.of(picking.map(row => row.from)).size == 6
  expect drawn.any(rows => {
    picks_by_load = slips.held_for(rows)
    picks_by_load.join([]).any(pick => picks_by_load.count(picks => picks.has(pick)) > 1)
  })
}

test "the model's books have picks that draw on several deliveries" {
  expect List
    .filled_by(10, seed => drawing.Book.trucks.draw_deliveries(u64(seed), 16))
    .any(rows => {
      picks_by_load = slips.held_for(rows)
      deliveries = List.filled_by(rows.size, at => at).filter(at => rows[at].action == "receive")
      picks_by_load.join([]).any(pick => deliveries.count(at => picks_by_load[at].has(pick)) > 1)
    })
}
