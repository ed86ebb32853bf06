// A slow model of the spec, which shares no code with the program. It makes up a small stock book,
// and keeps every world that the book allows: every way that each single gram could have gone.
import random
import ./factory
import ./slips

// A gram that a machine gained has "" for its lot and its batch. `held_for` is the position of
// the row that picks it from where it lies.
pub data Gram {
  lot: Text,
  batch: Text,
  is_certified: Bool,
  arrived: Int = 0,
  held_for: Int = nobody,
}

Gram is Ordered

// The grams in each of `sites`, and those that the current row has picked up.
data World { held: List<List<Gram>>, load: List<Gram> = [] }

pub const sites: [Str] = ["heap", "pile", "shelf", "rack", "knit", "dye", "S", "T"]
const heap = 0
const shelf = 2
const shipments: [Int] = [6, 7]
pub const nowhere = -1
pub const nobody = -1
pub fn is_oldest_first(site: Int) -> Bool { site is 2 | 3 }
pub fn is_machine(site: Int) -> Bool { site is 4 | 5 }
pub fn is_shipment(site: Int) -> Bool { shipments.has(site) }

pub const note = """
  place,kind
  heap,mixed
  pile,mixed
  shelf,oldest-first
  rack,oldest-first
  knit,machine
  dye,machine
  """

// The places that a book uses. The fewer they are, the more often material meets itself again.
pub table Layout    | places: [Int] {
  one_bin_of_each   | [0, 2, 4, 5]
  mixed_bins        | [0, 1]
  oldest_first_bins | [2, 3]
  everything        | [0, 1, 2, 3, 4, 5]
}

pub data Row {
  minute: Int,
  action: Text,
  from: Int = nowhere,
  to: Int = nowhere,
  grams: Int,
  batch: Text = "",
  certified: Int = 0,
  from_batch: Text = "",
  hidden_gain: Int = 0,  // what slips into a machine with this load, unrecorded
  starts_run: Bool = false,
}

fn propose_row(
  edit rng: random.Rng,
  layout: Layout,
  minute: Int,
  batch: Str,
  weights: [Int],
) -> Row? {
  from = try rng.choice(layout.places + shipments)
  to = try rng.choice(layout.places)
  grams = 1 + rng.below(4)
  if rng.below(7) == 0 {
    return Row { minute, action: "receive", to, grams, batch, certified: rng.below(grams + 1) }
  }

  if from == to or (grams > weights[from] and not is_machine(from)) { return none }
  if is_shipment(from) { return Row { minute, action: "return", from, to, grams } }
  match rng.below(13) {
    0 => Row { minute, action: "empty", from, grams: 0 }
    1 => Row { minute, action: "waste", from, grams }
    2 => Row { minute, action: "return", from, grams }
    3..=5 => Row { minute, action: "move", from, to, grams }
    6..=9 => Row { minute, action: "make", from, to, grams, batch }
    10 => Row { minute, action: "return", from, to, grams }
    else => Row { minute, action: "ship", from, to: try rng.choice(shipments), grams }
  }
}

pub fn random_rows(seed: u64, layout: Layout, count: Int) -> List<Row> {
  var rng = random.new(seed), rows = List<Row>(), minute = 0
  var weights = List.filled(sites.size, 0), run_starts = Map<Int, Int>(), came_back = Set<Int>()
  while rows.size < count {
    var row = propose_row(edit rng, layout, minute, "B{rows.size}", weights) else continue
    if came_back.has(row.to) { continue }
    if is_machine(row.from) {
      start = run_starts.get(row.from) else continue
      gain = max(row.grams - weights[row.from], 0)
      if gain > 1 { continue }
      rows[start].hidden_gain += gain
      weights[row.from] += gain
    }

    if is_shipment(row.from) { came_back.add(row.from) }
    row.starts_run = is_machine(row.to) and weights[row.to] == 0
    if row.starts_run { run_starts[row.to] = rows.size }
    if row.from != nowhere { weights[row.from] -= row.grams }
    if row.to != nowhere { weights[row.to] += row.grams }
    if row.action == "empty" {
      weights[row.from] = 0
      _ = run_starts.swap_remove(row.from)
    }

    rows.push(row)
    minute += rng.below(3)
  }

  rows
}

// A book of one oldest-first bin, which takes in several lots, ships most of them and is then found
// empty. Few of the other books have so many ages in one bin, or so small a loss.
pub fn stocktake_rows(seed: u64, count: Int) -> List<Row> {
  var rng = random.new(seed), rows = List<Row>(), minute = 0
  for at in 0..count {
    held = weight(rows, shelf)
    grams = 1 + rng.below(3)
    rows.push(
      if at >= count * 2 / 3 and 0 < held <= 3 {
        Row { minute, action: "empty", from: shelf, grams: 0 }
      } else if grams > held or (at < count / 2 and rng.below(3) > 0) {
        certified = rng.below(grams + 1)
        Row { minute, action: "receive", to: shelf, grams, batch: "B{at}", certified }
      } else if rng.below(6) == 0 {
        Row { minute, action: ["waste", "return"][rng.below(2)], from: shelf, grams }
      } else if rng.below(2) == 0 {
        Row { minute, action: "make", from: shelf, to: heap, grams, batch: "B{at}" }
      } else {
        Row { minute, action: "ship", from: shelf, to: shipments[rng.below(2)], grams }
      }
    )

    minute += rng.below(3)
  }

  rows
}

// Makes most of the receive rows deliveries of two lots. In some books, all of one is certified and
// none of the other.
pub fn share_names(rows: [Row], seed: u64) -> List<Row> {
  var rng = random.new(seed +% 1), shared = copy rows
  is_uniform = rng.below(2) == 0
  for edit row in shared {
    if row.action != "receive" or rng.below(6) == 0 { continue }
    row.batch = if rng.below(3) > 0 { "Y" } else { "P" }
    if is_uniform {
      row.certified = if row.batch == "Y" { row.grams } else { 0 }
    }
  }

  shared
}

// The first row of each batch.
pub fn naming_rows(rows: [Row]) -> List<Row> {
  var seen = Set<Text>()
  rows.filter(row => row.batch != "" and seen.add(row.batch))
}

pub fn site_name(site: Int) -> Str {
  if site == nowhere { "" } else { sites[site] }
}

pub fn Row.is_waste_or_return(self) -> Bool { @action is "waste" | "return" }

pub fn Row.time(self) -> Text { "2026-03-02 08:{@minute.zero_pad(2)}:00" }

pub fn Row.line(self) -> Text {
  to = if @action == "return" and @to == nowhere { "supplier" } else { site_name(@to) }
  grams = if @action == "empty" { "" } else { "{@grams}" }
  certified = if @action == "receive" { "{@certified}" } else { "" }
  "{@time()},{@action},{site_name(@from)},{to},{grams},{@batch},{certified},{@from_batch}\n"
}

pub fn book_of(rows: [Row]) -> Text {
  factory.picking_header + rows.map(row => row.line()).join("")
}

// The grams that are really in a site after these rows.
pub fn weight(rows: [Row], site: Int) -> Int {
  since = rows.find_last_where(row => row.action == "empty" and row.from == site) else 0
  rows[since..].sum(row => {
    if row.to == site {
      row.grams + row.hidden_gain
    } else if row.from == site {
      -row.grams
    } else {
      0
    }
  })
}

// Deals the rows out to three books, and jumbles each. Only rows of one minute keep their order,
// which the books have to give by their own order and that of their lines. None is left newest
// first, since it could be refused.
pub fn deal(rows: [Row], seed: u64) -> List<Text> {
  var rng = random.new(seed), minutes = List<List<Row>>()
  for same_minute in rows.chunks_by(row => row.minute) { minutes.push(copy same_minute) }
  rng.shuffle(edit minutes)

  var books = List.filled(3, List<Row>())
  for same_minute in minutes {
    var book = 0
    for row in same_minute {
      book += rng.below(books.size - book)
      books[book].push(row)
    }
  }

  books.map(book => {
    is_newest_first = book.map(row => -row.minute).is_sorted()
    book_of(if is_newest_first { book.sorted_by(row => row.minute) } else { book })
  })
}

// A row at a line of one of three books.
pub data Written { row: Row, book: Int, line: Int }

// Whether this row takes from or empties a site that the other, in another book, uses at that time.
pub fn Written.clashes_with(self, other: Written) -> Bool {
  @book != other.book
    and @row.minute == other.row.minute
    and @row.from != nowhere
    and [other.row.from, other.row.to].has(@row.from)
}

pub fn Written.copies(self, other: Written) -> Bool {
  @book != other.book and @row.action == "receive" and @row.line() == other.row.line()
}

// Deals the rows out to three books, or one each, with new times that are the same wherever that
// causes no clash. One row is let off, so some deals have a clash.
pub fn crowd(rows: [Row], seed: u64, has_book_per_row: Bool = false) -> List<Written> {
  var rng = random.new(seed), dealt = List<Written>(), minute = 0
  let_off = rng.below(rows.size)
  for at, row in rows {
    book = if has_book_per_row { at } else { rng.below(3) }
    line = 2 + dealt.count(each => each.book == book)
    tied = Written { row: Row { ..row, minute }, book, line }
    if at != let_off and dealt.any(each => each.clashes_with(tied) or tied.clashes_with(each)) {
      minute += 1
    }

    dealt.push(Written { ..tied, row: Row { ..row, minute } })
  }

  dealt
}

// What the bin that this row takes from is next found to lack, unless it runs out before that.
fn found_missing(rows: [Row], at: Int) -> Int {
  site = rows[at].from
  for later in at..rows.size {
    left = weight(rows[..later], site)
    if left == 0 or (rows[later].action == "empty" and rows[later].from == site) { return left }
  }

  0
}

// W grams are among the oldest W + L just if they leave no more than L older ones behind.
fn pick_up_one_gram(worlds: Set<World>, site: Int, may_pass_over: Int) -> Set<World> {
  var next = Set<World>()
  for world in worlds {
    for at, gram in world.held[site] {
      if gram.held_for != nobody { continue }
      older =
        world.held[site].count(other => other.held_for == nobody and other.arrived < gram.arrived)
      if is_oldest_first(site) and older > may_pass_over { continue }

      var changed = world
      changed.load.push(changed.held[site].remove(at))
      changed.load.sort()
      next.add(changed)
    }
  }

  next
}

fn pick_up_held_grams(world: World, site: Int, pick: Int) -> World {
  var held = world.held
  load = held[site].filter(gram => gram.held_for == pick)
  held[site].retain(gram => gram.held_for != pick)
  World { held, load: load.map(gram => Gram { ..gram, held_for: nobody }).sorted() }
}

// Any gram of the load may be the one that's held.
fn hold_one_gram(worlds: Set<World>, pick: Int) -> Set<World> {
  var next = Set<World>()
  for world in worlds {
    for at, gram in world.load {
      if gram.held_for != nobody { continue }
      var changed = world
      changed.load[at].held_for = pick
      changed.load.sort()
      next.add(changed)
    }
  }

  next
}

pub fn Row.lot(self) -> List<Gram> {
  List.filled_by(@grams, at => Gram { lot: @batch, batch: @batch, is_certified: at < @certified })
}

// For each batch and shipment, what it's made of in each world. It's none if there are too many.
pub fn possible_contents(rows: [Row], max_worlds: Int) -> Map<Text, List<List<Gram>>>? {
  var worlds = Set.of([World { held: List.filled(sites.size, List<Gram>()) }])
  var contents = Map<Text, List<List<Gram>>>()
  held_for = slips.held_for(rows)
  for at, row in rows {
    if row.action == "receive" {
      worlds = Set.of(worlds.map(world => World { ..world, load: row.lot() }))
    } else if row.from_batch != "" {
      worlds = Set.of(worlds.map(world => pick_up_held_grams(world, row.from, at)))
    } else {
      may_pass_over = if row.is_waste_or_return() {
        Int.max_value()
      } else {
        found_missing(rows, at)
      }

      for _ in 0..row.grams { worlds = pick_up_one_gram(worlds, row.from, may_pass_over) }
    }

    if worlds.size > max_worlds { return none }
    if row.action == "make" { contents[row.batch] = worlds.map(world => world.load) }
    for pick in held_for[at] { worlds = hold_one_gram(worlds, pick) }
    ages = (slips.age_of(rows, row.from, row.minute), slips.age_of(rows, row.to, row.minute))
    worlds = Set.of(worlds.map(world => put_down(world, row, ages.0, ages.1)))
    if row.action == "ship" {
      contents[sites[row.to]] = worlds.map(world => world.held[row.to])
    }
  }

  contents
}

fn put_down(world: World, row: Row, age_left_behind: Int, age_of_load: Int) -> World {
  var held = world.held
  if row.action == "empty" { held[row.from].clear() }
  if row.is_waste_or_return() and row.from_batch == "" and is_oldest_first(row.from) {
    held[row.from] = held[row.from].map(gram => Gram { ..gram, arrived: age_left_behind }).sorted()
  }

  if row.to == nowhere { return World { held } }
  for gram in world.load {
    batch = if row.action == "make" { row.batch } else { gram.batch }
    held[row.to].push(Gram {
      ..gram,
      batch,
      arrived: if is_oldest_first(row.to) { age_of_load } else { 0 },
    })
  }

  held[row.to].grow_by(row.hidden_gain, Gram { lot: "", batch: "", is_certified: false })
  held[row.to].sort()
  World { held }
}
