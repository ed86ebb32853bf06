// The slow model's rules for picks, a gram at a time. They're for rows that balance.
import random
import ./model { Layout, Row, is_shipment, nowhere, weight }

pub fn label_of(row: Row) -> Text {
  if row.action is "receive" | "make" { row.batch } else { row.from_batch }
}

// The positions of the loads into the place that this row takes from, since it last held nothing.
fn loads_before(rows: [Row], at: Int) -> List<Int> {
  var loads = List<Int>()
  for earlier, row in rows[..at] {
    if row.to != rows[at].from { continue }
    if weight(rows[..earlier], row.to) == 0 { loads.clear() }
    loads.push(earlier)
  }

  loads
}

// For each row, the position of the pick that each held gram of its load is for. A gram that can't
// be found is left out.
pub fn held_for(rows: [Row]) -> List<List<Int>> { hold(rows, loads => loads.last()) }

// Some way that the picks could really have been met, from any loads with their labels.
pub fn really_held_for(rows: [Row], edit rng: random.Rng) -> List<List<Int>> {
  for _ in 0..3 {
    held = hold(rows, loads => rng.choice(loads))
    if fault_with(rows, held) is none { return held }
  }

  held_for(rows)
}

fn hold(rows: [Row], choose: fn([Int]) -> Int?) -> List<List<Int>> {
  var held = List.filled(rows.size, List<Int>())
  for at, row in rows {
    if row.from_batch == "" { continue }
    labeled = loads_before(rows, at).filter(load => label_of(rows[load]) == row.from_batch)
    for _ in 0..row.grams {
      chosen = choose(labeled.filter(load => held[load].size < rows[load].grams)) else break
      held[chosen].push(at)
    }
  }

  held
}

// The earliest minute that this one is as old as, in an oldest-first bin. Each pick from the bin
// has a span, from the first to the last of the loads that it could have been of.
pub fn age_of(rows: [Row], bin: Int, minute: Int) -> Int {
  for at, row in rows {
    if row.from != bin or row.from_batch == "" { continue }
    labeled = loads_before(rows, at).filter(load => label_of(rows[load]) == row.from_batch)
    (first, last) = (rows[labeled[0]].minute, rows[labeled[labeled.size - 1]].minute)
    if first < minute <= last { return age_of(rows, bin, first) }
  }

  minute
}

pub type Fault =
  | picks_too_much(at: Int, could: Int)
  | needs_held_grams(at: Int, not_held: Int, picks: List<Int>)

pub fn fault_in(rows: [Row]) -> Fault? { fault_with(rows, held_for(rows)) }

fn fault_with(rows: [Row], held: [List<Int>]) -> Fault? {
  for at, row in rows {
    found = held.sum(picks => picks.count(pick => pick == at))
    if row.from_batch != "" and found < row.grams { return :picks_too_much(at, found) }
  }

  for at, row in rows {
    if row.from == nowhere or row.from_batch != "" { continue }
    picks = held[..at].join([]).filter(pick => pick > at and rows[pick].from == row.from)
    not_held = weight(rows[..at], row.from) - picks.size
    if row.grams > not_held { return :needs_held_grams(at, not_held, picks) }
  }

  none
}

// Whether the lot has several deliveries, and they're neither all wholly certified nor all plain.
pub fn is_uneven(rows: [Row], lot: Str) -> Bool {
  deliveries = rows.filter(row => row.action == "receive" and row.batch == lot)
  deliveries.size > 1
    and not deliveries.all(row => row.certified == row.grams)
    and not deliveries.all(row => row.certified == 0)
}

pub fn can_pick(row: Row) -> Bool {
  row.from != nowhere and not is_shipment(row.from) and row.action != "empty"
}

pub fn with_pick(rows: [Row], at: Int, batch: Str) -> List<Row> {
  var changed = copy rows
  changed[at].from_batch = batch
  changed
}

// Has most of the rows pick that can, so that labels often get through several moves.
fn fill_in(rows: [Row], seed: u64) -> List<Row> {
  var rng = random.new(~seed), filled = copy rows
  for at, row in rows {
    if not can_pick(row) or rng.below(4) == 0 { continue }
    batch = label_of(filled[rng.choice(loads_before(rows, at)) else continue])
    changed = with_pick(filled, at, batch)
    if not is_uneven(rows, batch) and fault_in(changed) is none { filled = changed }
  }

  filled
}

// Two lots go back and forth between two bins, which are then found empty. Few of the other books
// have several loads with one label in a place.
fn shuttle_rows(seed: u64, count: Int) -> List<Row> {
  var rng = random.new(seed), rows = List<Row>(), minute = 0
  bins = [[0, 1], [0, 2], [2, 3]][rng.below(3)]
  while rows.size < count {
    side = rng.below(2)
    row = Row {
      minute,
      action: "move",
      from: bins[side],
      to: bins[1 - side],
      grams: 1 + rng.below(3),
    }

    batch = "B{rows.size}"
    if rows.size >= 2 and row.grams > weight(rows, row.from) { continue }
    rows.push(match rng.below(12) {
      _ if rows.size < 2 => Row {
        ..row,
        action: "receive",
        from: nowhere,
        grams: 5,
        batch,
        certified: rng.below(6),
      }
      0 => Row { ..row, action: "make", batch }
      1 => Row { ..row, action: "return" }
      2..=4 if rows.size > count / 2 and row.grams < weight(rows, row.from) => Row {
        ..row,
        action: "ship",
        to: 6 + rng.below(2),
      }
      else => row
    })

    minute += rng.below(3)
  }

  rows + bins.map(from => Row { minute, action: "empty", from, grams: 0 })[..rng.below(3)]
}

// Small loads keep coming into two bins, often at the same time, and are moved on or shipped. Few
// of the other books have enough of them for a pick to draw on several deliveries.
fn truck_rows(seed: u64, count: Int) -> List<Row> {
  var rng = random.new(seed), rows = List<Row>(), minute = 0
  bins = [[0, 1], [0, 2], [2, 3]][rng.below(3)]
  for at in 0..count {
    side = rng.below(2)
    (from, to, grams) = (bins[side], bins[1 - side], 1 + rng.below(3))
    rows.push(
      if grams >= weight(rows, from) or rng.below(5) == 0 {
        certified = rng.below(grams + 1)
        Row { minute, action: "receive", to: from, grams, batch: "B{at}", certified }
      } else {
        match rng.below(6) {
          0 => Row { minute, action: "make", from, to, grams, batch: "B{at}" }
          1..=2 => Row { minute, action: "ship", from, to: 6 + rng.below(2), grams }
          else => Row { minute, action: "move", from, to, grams }
        }
      }
    )

    minute += rng.below(2)
  }

  rows
}

pub type Book = any_rows(Layout) | stocktake | shuttle | trucks

pub fn all_books() -> List<Book> {
  Layout.all.map(layout => Book.any_rows(layout)) + [:stocktake, :shuttle, :trucks]
}

// About `count` rows, which don't pick or share a name.
pub fn Book.plain_rows(self, seed: u64, count: Int) -> List<Row> {
  match self {
    :any_rows(layout) => model.random_rows(seed, layout, count)
    :stocktake => model.stocktake_rows(seed, count * 3 / 4)
    :shuttle => shuttle_rows(seed, count * 3 / 4)
    :trucks => truck_rows(seed, count * 3 / 4)
  }
}

// The same, but many of them pick.
pub fn Book.draw(self, seed: u64, count: Int) -> List<Row> {
  fill_in(@plain_rows(seed, count), seed)
}

// The same, with lots that come in several deliveries. A quarter of these books have no picks.
pub fn Book.draw_deliveries(self, seed: u64, count: Int) -> List<Row> {
  rows = model.share_names(@plain_rows(seed, count), seed)
  if seed % 4 == 3 { rows } else { fill_in(rows, seed) }
}

pub fn each_book() -> Book { all_books()[each(0..all_books().size)] }
