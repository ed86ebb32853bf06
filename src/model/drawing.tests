// Draws small random books that can be followed.
import random
import ./ledger { Row, Site, is_machine, is_shipment, shipments, weight }
import ./slips

// The places that a book uses. The fewer they are, the more often material meets itself again.
pub table Layout    | places: [Site] {
  one_bin_of_each   | [:heap, :shelf, :knit, :dye]
  mixed_bins        | [:heap, :pile]
  oldest_first_bins | [:shelf, :rack]
  everything        | [:heap, :pile, :shelf, :rack, :knit, :dye]
}

fn propose_row(
  edit rng: random.Rng,
  layout: Layout,
  minute: Int,
  batch: Str,
  weights: Map<Site, Int>,
) -> Row? {
  from = try rng.choice(layout.places + shipments)
  to = try rng.choice(layout.places)
  grams = 1 + rng.below(4)
  if rng.below(7) == 0 {
    return Row { minute, action: "receive", to, grams, batch, certified: rng.below(grams + 1) }
  }

  if from == to or (grams > weights[from] and not is_machine(from)) { return none }
  if is_shipment(from) { return Row { minute, action: "return", from, to, grams } }
  match rng.below(13) {
    0 => Row { minute, action: "empty", from, grams: 0 }
    1 => Row { minute, action: "waste", from, grams }
    2 => Row { minute, action: "return", from, grams }
    3..=5 => Row { minute, action: "move", from, to, grams }
    6..=9 => Row { minute, action: "make", from, to, grams, batch }
    10 => Row { minute, action: "return", from, to, grams }
    else => Row { minute, action: "ship", from, to: try rng.choice(shipments), grams }
  }
}

pub fn random_rows(seed: u64, layout: Layout, count: Int) -> List<Row> {
  var rng = random.new(seed), rows = List<Row>(), minute = 0
  var weights = Map.of(Site.all, site => (site, 0))
  var run_starts = Map<Site, Int>(), came_back = Set<Site>()
  while rows.size < count {
    var row = propose_row(edit rng, layout, minute, "B{rows.size}", weights) else continue
    if row.to is some(to) and came_back.has(to) { continue }
    if row.from is some(from) {
      if is_machine(from) {
        start = run_starts.get(from) else continue
        gain = max(row.grams - weights[from], 0)
        if gain > 1 { continue }
        rows[start].hidden_gain += gain
        weights[from] += gain
      }

      if is_shipment(from) { came_back.add(from) }
      weights[from] -= row.grams
      if row.action == "empty" {
        weights[from] = 0
        _ = run_starts.swap_remove(from)
      }
    }

    if row.to is some(to) {
      row.starts_run = is_machine(to) and weights[to] == 0
      if row.starts_run { run_starts[to] = rows.size }
      weights[to] += row.grams
    }

    rows.push(row)
    minute += rng.below(3)
  }

  rows
}

// A book of one oldest-first bin, which takes in several lots, ships most of them and is then found
// empty. Few of the other books have so many ages in one bin, or so small a loss.
pub fn stocktake_rows(seed: u64, count: Int) -> List<Row> {
  var rng = random.new(seed), rows = List<Row>(), minute = 0
  for at in 0..count {
    in_stock = weight(rows, :shelf)
    grams = 1 + rng.below(3)
    rows.push(
      if at >= count * 2 / 3 and 0 < in_stock <= 3 {
        Row { minute, action: "empty", from: :shelf, grams: 0 }
      } else if grams > in_stock or (at < count / 2 and rng.below(3) > 0) {
        certified = rng.below(grams + 1)
        Row { minute, action: "receive", to: :shelf, grams, batch: "B{at}", certified }
      } else if rng.below(6) == 0 {
        Row { minute, action: ["waste", "return"][rng.below(2)], from: :shelf, grams }
      } else if rng.below(2) == 0 {
        Row { minute, action: "make", from: :shelf, to: :heap, grams, batch: "B{at}" }
      } else {
        Row { minute, action: "ship", from: :shelf, to: draw_shipment(edit rng), grams }
      }
    )

    minute += rng.below(3)
  }

  rows
}

const pairs_of_bins: [[Site; 2]] = [[:heap, :pile], [:heap, :shelf], [:shelf, :rack]]

fn draw_shipment(edit rng: random.Rng) -> Site { shipments[rng.below(shipments.size)] }

// Two lots go back and forth between two bins, which are then found empty. Few of the other books
// have several loads with one label in a place.
fn shuttle_rows(seed: u64, count: Int) -> List<Row> {
  var rng = random.new(seed), rows = List<Row>(), minute = 0
  bins = pairs_of_bins[rng.below(pairs_of_bins.size)]
  while rows.size < count {
    side = rng.below(2)
    row = Row {
      minute,
      action: "move",
      from: bins[side],
      to: bins[1 - side],
      grams: 1 + rng.below(3),
    }

    batch = "B{rows.size}"
    if rows.size >= 2 and row.grams > weight(rows, bins[side]) { continue }
    rows.push(match rng.below(12) {
      _ if rows.size < 2 => Row {
        ..row,
        action: "receive",
        from: none,
        grams: 5,
        batch,
        certified: rng.below(6),
      }
      0 => Row { ..row, action: "make", batch }
      1 => Row { ..row, action: "return" }
      2..=4 if rows.size > count / 2 and row.grams < weight(rows, bins[side]) => Row {
        ..row,
        action: "ship",
        to: draw_shipment(edit rng),
      }
      else => row
    })

    minute += rng.below(3)
  }

  rows + bins.map(from => Row { minute, action: "empty", from, grams: 0 })[..rng.below(3)]
}

// Small loads keep coming into two bins, often at the same time, and are moved on or shipped. Few
// of the other books have enough of them for a pick to draw on several deliveries.
fn truck_rows(seed: u64, count: Int) -> List<Row> {
  var rng = random.new(seed), rows = List<Row>(), minute = 0
  bins = pairs_of_bins[rng.below(pairs_of_bins.size)]
  for at in 0..count {
    side = rng.below(2)
    (from, to, grams) = (bins[side], bins[1 - side], 1 + rng.below(3))
    rows.push(
      if grams >= weight(rows, from) or rng.below(5) == 0 {
        certified = rng.below(grams + 1)
        Row { minute, action: "receive", to: from, grams, batch: "B{at}", certified }
      } else {
        match rng.below(6) {
          0 => Row { minute, action: "make", from, to, grams, batch: "B{at}" }
          1..=2 => Row { minute, action: "ship", from, to: draw_shipment(edit rng), grams }
          else => Row { minute, action: "move", from, to, grams }
        }
      }
    )

    minute += rng.below(2)
  }

  rows
}

// Makes most of the receive rows deliveries of two lots. In some books, all of one is certified and
// none of the other.
pub fn share_names(rows: [Row], seed: u64) -> List<Row> {
  var rng = random.new(seed +% 1), shared = copy rows
  is_uniform = rng.below(2) == 0
  for edit row in shared {
    if row.action != "receive" or rng.below(6) == 0 { continue }
    row.batch = if rng.below(3) > 0 { "Y" } else { "P" }
    if is_uniform {
      row.certified = if row.batch == "Y" { row.grams } else { 0 }
    }
  }

  shared
}

pub fn with_pick(rows: [Row], at: Int, batch: Str) -> List<Row> {
  var changed = copy rows
  changed[at].from_batch = batch
  changed
}

// Has most of the rows pick that can, so that labels often get through several moves.
fn fill_in(rows: [Row], seed: u64) -> List<Row> {
  var rng = random.new(~seed), filled = copy rows
  for at, row in rows {
    if not slips.can_pick(row) or rng.below(4) == 0 { continue }
    batch = slips.label_of(filled[rng.choice(slips.loads_before(rows, at)) else continue])
    changed = with_pick(filled, at, batch)
    if not slips.is_uneven(rows, batch) and slips.fault_in(changed) is none { filled = changed }
  }

  filled
}

pub type Book = any_rows(Layout) | stocktake | shuttle | trucks

pub fn all_books() -> List<Book> {
  Layout.all.map(layout => Book.any_rows(layout)) + [:stocktake, :shuttle, :trucks]
}

// About `count` rows, which don't pick or share a name.
pub fn Book.plain_rows(self, seed: u64, count: Int) -> List<Row> {
  match self {
    :any_rows(layout) => random_rows(seed, layout, count)
    :stocktake => stocktake_rows(seed, count * 3 / 4)
    :shuttle => shuttle_rows(seed, count * 3 / 4)
    :trucks => truck_rows(seed, count * 3 / 4)
  }
}

// The same, but many of them pick.
pub fn Book.draw(self, seed: u64, count: Int) -> List<Row> {
  fill_in(@plain_rows(seed, count), seed)
}

// The same, with lots that come in several deliveries. A quarter of these books have no picks.
pub fn Book.draw_deliveries(self, seed: u64, count: Int) -> List<Row> {
  rows = share_names(@plain_rows(seed, count), seed)
  if seed % 4 == 3 { rows } else { fill_in(rows, seed) }
}

pub fn each_book() -> Book { all_books()[each(0..all_books().size)] }
