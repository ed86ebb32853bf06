// A slow model of the spec, which shares no code with the program. It keeps every world that a
// small book allows: every way that each single gram could have gone.
import ./ledger { Row, Site, is_oldest_first, weight }
import ./slips

pub const nobody = -1

// A gram that a machine gained has "" for its lot and its batch. `held_for` is the position of
// the row that picks it from where it lies.
pub data Gram {
  lot: Text,
  batch: Text,
  is_certified: Bool,
  arrived: Int = 0,
  held_for: Int = nobody,
}

Gram is Ordered

// The grams in each site, in the order of `Site.all`, and those that the current row has picked up.
data World { stocks: List<List<Gram>>, load: List<Gram> = [] }

fn World.stock(self, site: Site) -> edit List<Gram> { @stocks[Int(site)] }

// The first row of each batch.
pub fn naming_rows(rows: [Row]) -> List<Row> {
  var seen = Set<Text>()
  rows.filter(row => row.batch != "" and seen.add(row.batch))
}

// What the bin that this row takes from is next found to lack, unless it runs out before that.
fn found_missing(rows: [Row], at: Int, site: Site) -> Int {
  for later in at..rows.size {
    left = weight(rows[..later], site)
    if left == 0 or (rows[later].action == "empty" and rows[later].from == site) { return left }
  }

  0
}

// W grams are among the oldest W + L just if they leave no more than L older ones behind.
fn pick_up_one_gram(worlds: Set<World>, site: Site, may_pass_over: Int) -> Set<World> {
  var next = Set<World>()
  for world in worlds {
    for at, gram in world.stock(site) {
      if gram.held_for != nobody { continue }
      older =
        world.stock(site).count(other => other.held_for == nobody and other.arrived < gram.arrived)
      if is_oldest_first(site) and older > may_pass_over { continue }

      var changed = world
      changed.load.push(changed.stock(site).remove(at))
      changed.load.sort()
      next.add(changed)
    }
  }

  next
}

fn pick_up_held_grams(world: World, site: Site, pick: Int) -> World {
  var changed = world
  load = world.stock(site).filter(gram => gram.held_for == pick)
  changed.stock(site).retain(gram => gram.held_for != pick)
  changed.load = load.map(gram => Gram { ..gram, held_for: nobody }).sorted()
  changed
}

fn pick_up(take worlds: Set<World>, rows: [Row], at: Int) -> Set<World> {
  row = rows[at]
  from =
    row.from else return Set.of(worlds.map(world => World { ..world, load: grams_received(row) }))
  if row.from_batch != "" {
    return Set.of(worlds.map(world => pick_up_held_grams(world, from, at)))
  }

  may_pass_over = if row.is_waste_or_return() {
    Int.max_value()
  } else {
    found_missing(rows, at, from)
  }

  var next = worlds
  for _ in 0..row.grams { next = pick_up_one_gram(next, from, may_pass_over) }
  next
}

// Any gram of the load may be the one that's held.
fn hold_one_gram(worlds: Set<World>, pick: Int) -> Set<World> {
  var next = Set<World>()
  for world in worlds {
    for at, gram in world.load {
      if gram.held_for != nobody { continue }
      var changed = world
      changed.load[at].held_for = pick
      changed.load.sort()
      next.add(changed)
    }
  }

  next
}

pub fn grams_received(row: Row) -> List<Gram> {
  List.filled_by(row.grams, at => Gram {
    lot: row.batch,
    batch: row.batch,
    is_certified: at < row.certified,
  })
}

// For each batch and shipment, what it's made of in each world. It's none if there are too many.
pub fn possible_contents(rows: [Row], max_worlds: Int) -> Map<Text, List<List<Gram>>>? {
  var worlds = Set.of([World { stocks: List.filled(Site.all.size, List<Gram>()) }])
  var contents = Map<Text, List<List<Gram>>>()
  held_for = slips.held_for(rows)
  for at, row in rows {
    worlds = pick_up(worlds, rows, at)
    if worlds.size > max_worlds { return none }
    if row.action == "make" { contents[row.batch] = worlds.map(world => world.load) }
    for pick in held_for[at] { worlds = hold_one_gram(worlds, pick) }
    age_left_behind = row.from.map(site => slips.age_of(rows, site, row.minute)) else row.minute
    age_of_load = row.to.map(site => slips.age_of(rows, site, row.minute)) else row.minute
    worlds = Set.of(worlds.map(world => put_down(world, row, age_left_behind, age_of_load)))
    if row.action == "ship" and row.to is some(shipment) {
      contents[shipment.word] = worlds.map(world => world.stock(shipment))
    }
  }

  contents
}

fn put_down(world: World, row: Row, age_left_behind: Int, age_of_load: Int) -> World {
  var changed = World { stocks: world.stocks }
  if row.from is some(from) {
    edit left = changed.stock(from)
    if row.action == "empty" { left.clear() }
    if row.is_waste_or_return() and row.from_batch == "" and is_oldest_first(from) {
      left = left.map(gram => Gram { ..gram, arrived: age_left_behind }).sorted()
    }
  }

  to = row.to else return changed
  edit stock = changed.stock(to)
  for gram in world.load {
    batch = if row.action == "make" { row.batch } else { gram.batch }
    stock.push(Gram { ..gram, batch, arrived: if is_oldest_first(to) { age_of_load } else { 0 } })
  }

  stock.grow_by(row.hidden_gain, Gram { lot: "", batch: "", is_certified: false })
  stock.sort()
  changed
}
