import random
import ./factory
import ./model/dealing
import ./model/drawing { Layout }
import ./model/ledger { Row, Site }
import ./model/reality
import ./model/slips
import ./model/worlds { Gram, naming_rows, possible_contents }
import ./sheet { Location, Mistake }

fn follow(rows: [Row], seed: u64, note: Str = ledger.note) -> Ancestry {
  factory.follow_books(dealing.deal(rows, seed), note)
}

// A source is possible if it's there in some world, and certain if it's there in all of them.
fn expected_links(rows: [Row], worlds: [List<Gram>], source: fn(Gram) -> Text) -> List<Link> {
  naming_rows(rows).filter_map(row => {
    counts = worlds.map(grams => grams.count(gram => source(gram) == row.batch))
    if counts.all(count => count == 0) { return none }
    certainty: Certainty = if counts.has(0) { :possible } else { :certain }
    Link { batch: row.batch, certainty, least_grams: try counts.min() }
  })
}

fn expected_contents(rows: [Row], worlds: [List<Gram>]) -> Contents {
  certified = worlds.map(grams => grams.count(gram => gram.is_certified)).sorted()
  Contents {
    grams: worlds[0].size,
    certified_grams: Range { least: certified[0], most: certified[certified.size - 1] },
    parents: expected_links(rows, worlds, gram => gram.batch),
    origins: expected_links(rows, worlds, gram => gram.lot),
  }
}

// What's reported of each shipment, and of each batch that the factory made.
fn reported_contents(rows: [Row], seed: u64, note: Str = ledger.note) -> Map<Text, Contents> {
  followed = follow(rows, seed, note)
  var found = Map<Text, Contents>()
  each_batch(followed, batch => if batch.made_in is not none { found[batch.name] = batch.contents })
  each_shipment(followed, shipment => found[shipment.name] = shipment.contents)
  found
}

// A book, with what each batch and shipment is made of in each world that it allows.
data Case { rows: List<Row>, possible: Map<Text, List<List<Gram>>> }

// A few books allow a great many worlds, so this draws until the model can list them all. `draw` is
// told how many books have been too large.
fn first_small_enough(draw: fn(Int) -> List<Row>) -> Case {
  var retries = 0
  loop {
    rows = draw(retries)
    if possible_contents(rows, 300) is some(possible) { return Case { rows, possible } }
    retries += 1
  }
}

fn expect_as_modeled(seed: u64, draw: fn(Int) -> List<Row>) {
  case = first_small_enough(draw)
  expected = case.possible.map((name, worlds) => (name, expected_contents(case.rows, worlds)))
  expect reported_contents(case.rows, seed) == Map.of_pairs(expected)
}

fn shortened_rows(seed: u64, layout: Layout, retries: Int) -> List<Row> {
  drawing.random_rows(seed, layout, 18 - 3 * retries)
}

test "links and ranges are just what trying every gram's every path gives" (seed: u64) {
  set_time_limit(120s)
  layout = each(Layout.all)
  expect_as_modeled(seed, retries => shortened_rows(seed, layout, retries))
}

// A shorter book would lose its stocktake, so one that's too large gives way to the next seed's.
test "a stocktake widens links and ranges by just what trying every path gives" (seed: u64) {
  set_time_limit(120s)
  expect_as_modeled(seed, retries => drawing.stocktake_rows(seed +% u64(retries), 10))
}

test "picks narrow links and ranges to just what trying every path gives" (seed: u64) {
  set_time_limit(120s)
  book = drawing.each_book()
  expect_as_modeled(seed, retries => book.draw(seed +% u64(retries), 16))
}

test "deliveries give just the links and ranges that trying every path does" (seed: u64) {
  set_time_limit(120s)
  book = drawing.each_book()
  expect_as_modeled(seed, retries => book.draw_deliveries(seed +% u64(retries), 16))
}

test "a lot is listed once, as of its first delivery, with the totals of them all" (seed: u64) {
  rows = drawing.share_names(drawing.each_book().plain_rows(seed, 28), seed)
  followed = follow(rows, seed)
  var listed = List<(Text, Text)>()
  each_batch(followed, batch => {
    listed.push((batch.name, batch.time))
    own = rows.filter(row => row.batch == batch.name)
    expect batch.contents.grams == own.sum(row => row.grams)
    expect (followed.split_lots.get(batch.name)?.deliveries else 1) == own.size
    if batch.made_in is none {
      certified = own.sum(row => row.certified)
      expect batch.contents.certified_grams == Range { least: certified, most: certified }
      expect batch.contents.parents.is_empty() and batch.contents.origins.is_empty()
    }
  })

  expect listed == naming_rows(rows).map(row => (row.batch, row.time()))
}

test "sharing a name changes no machine run and no bin's balance" (seed: u64) {
  rows = drawing.each_book().plain_rows(seed, 28)
  (shared, apart) = (follow(drawing.share_names(rows, seed), seed), follow(rows, seed))
  expect runs(shared) == runs(apart)
  expect bins(shared) == bins(apart)
}

// Whether every source of these grams has a link, and none has less than its link promises.
fn are_true_of(links: [Link], grams: [Gram], source: fn(Gram) -> Text) -> Bool {
  grams.all(gram => source(gram) == "" or links.any(link => link.batch == source(gram)))
    and links.all(link => grams.count(gram => source(gram) == link.batch) >= link.least_grams)
}

fn expect_true_of(reported: Map<Text, Contents>, outcome: reality.Outcome) {
  for name, grams in outcome.contents {
    contents = reported[name]
    range = contents.certified_grams
    expect range.least <= grams.count(gram => gram.is_certified) <= range.most
    expect are_true_of(contents.parents, grams, gram => gram.batch)
    expect are_true_of(contents.origins, grams, gram => gram.lot)
  }
}

test "whatever really became of the grams, what's reported is true" (seed: u64) {
  set_time_limit(120s)
  rows = match each(0..4) {
    0 => drawing.stocktake_rows(seed, 24)
    1 => drawing.random_rows(seed, each(Layout.all), 40)
    2 => drawing.each_book().draw(seed, 32)
    else => drawing.each_book().draw_deliveries(seed, 32)
  }

  reported = reported_contents(rows, seed)
  var rng = random.new(seed)
  for _ in 0..5 {
    expect_true_of(reported, reality.act_out(rows, false, edit rng))
  }
}

test "honest slips are never refused, and what's reported from them is true" (seed: u64) {
  var rng = random.new(seed)
  outcome = reality.act_out(without_picks(drawing.each_book().draw(seed, 32)), true, edit rng)
  expect_true_of(reported_contents(outcome.rows, seed), outcome)
}

// A slip can't say which delivery was picked, so they have to be certified alike.
test "honest slips for deliveries are never refused, and give true figures" (seed: u64) {
  var rng = random.new(seed)
  rows = drawing.share_names(drawing.each_book().plain_rows(seed, 32), seed).map(row => {
    Row { ..row, certified: if row.batch == "Y" { row.grams } else { 0 } }
  })

  outcome = reality.act_out(rows, true, edit rng)
  expect_true_of(reported_contents(outcome.rows, seed), outcome)
}

test "honest slips are refused just if they pick an uneven lot, or give true figures" (seed: u64) {
  var rng = random.new(seed)
  rows = drawing.share_names(drawing.each_book().plain_rows(seed, 32), seed)
  outcome = reality.act_out(rows, true, edit rng)
  uneven = outcome.rows.first_where(row => slips.is_uneven(rows, row.from_batch))?.from_batch
  reported = reported_contents(outcome.rows, seed) catch e {
    expect uneven is some(lot) and e.message.starts_with("'{lot}' is picked, but its deliveries")
    return
  }

  expect uneven is none
  expect_true_of(reported, outcome)
}

fn without_picks(rows: [Row]) -> List<Row> { rows.map(row => Row { ..row, from_batch: "" }) }

test "picks change no machine run and no bin's balance" (seed: u64) {
  rows = drawing.each_book().draw(seed, 28)
  (picked, blank) = (follow(rows, seed), follow(without_picks(rows), seed))
  expect runs(picked) == runs(blank)
  expect bins(picked) == bins(blank)
}

fn are_no_wider(links: [Link], others: [Link]) -> Bool {
  links.all(link => others.any(other => other.batch == link.batch))
    and others.all(
      other => other.least_grams
        <= (links.first_where(link => link.batch == other.batch)?.least_grams else 0)
    )
}

fn expect_no_wider(reported: Map<Text, Contents>, blanker: Map<Text, Contents>) {
  for name, contents in reported {
    other = blanker[name]
    expect other.certified_grams.least <= contents.certified_grams.least
    expect contents.certified_grams.most <= other.certified_grams.most
    expect are_no_wider(contents.parents, other.parents)
    expect are_no_wider(contents.origins, other.origins)
  }
}

test "with no oldest-first bin, picks widen no range and add no link" (seed: u64) {
  set_time_limit(120s)
  book = drawing.each_book()
  rows = if each(true, false) { book.draw(seed, 24) } else { book.draw_deliveries(seed, 24) }
  note = ledger.note.replace("oldest-first", "mixed")
  reported = reported_contents(rows, seed, note)
  expect_no_wider(reported, reported_contents(without_picks(rows), seed, note))

  // Nor does any one of them, unless it labels a load that's picked from.
  held_for = slips.held_for(rows)
  for at, row in rows {
    if row.from_batch == "" or (row.action != "make" and not held_for[at].is_empty()) { continue }
    expect_no_wider(reported, reported_contents(drawing.with_pick(rows, at, ""), seed, note))
  }
}

test "no batch descends from a later row" (seed: u64) {
  layout = each(Layout.all)
  rows = drawing.random_rows(seed, layout, 28)
  order = rows.map(row => row.batch)
  each_batch(follow(rows, seed), batch => {
    earlier = order[..order.find(batch.name) else panic("a row names it")]
    expect (batch.contents.parents + batch.contents.origins).all(link => earlier.has(link.batch))
  })
}

test "times, where batches were made and what came back are the book's own" (seed: u64) {
  rows = drawing.random_rows(seed, each(Layout.all), 28)
  followed = follow(rows, seed)
  var batches = List<(Text, Text, Text)>()
  each_batch(followed, batch => batches.push((batch.name, batch.time, batch.made_in else "")))
  naming = rows.filter(row => row.batch != "")
  expect batches == naming.map(row => (row.batch, row.time(), "{ledger.site_name(row.from)}"))

  each_shipment(followed, shipment => {
    last = rows.last_where(row => ledger.site_name(row.to) == shipment.name)
    returns = rows.filter(row => ledger.site_name(row.from) == shipment.name)
    expect last?.time() == shipment.time
    expect shipment.returned_grams == returns.sum(row => row.grams)
  })
}

// The grams in, out and wasted at one place, by the rows.
fn recorded(rows: [Row], place: Str) -> (Int, Int, Int) {
  leaving = rows.filter(row => ledger.site_name(row.from) == place)
  (
    rows.filter(row => ledger.site_name(row.to) == place).sum(row => row.grams),
    leaving.filter(row => row.action != "waste").sum(row => row.grams),
    leaving.filter(row => row.action == "waste").sum(row => row.grams),
  )
}

test "the reported balances are the book's own weights" (seed: u64) {
  layout = each(Layout.all)
  rows = drawing.random_rows(seed, layout, 28)
  followed = follow(rows, seed)
  for machine in ["knit", "dye"] {
    own = runs(followed).filter(run => run.machine == machine)
    expect (
      own.sum(run => run.in_grams),
      own.sum(run => run.out_grams),
      own.sum(run => run.waste_grams),
    ) == recorded(rows, machine)
  }

  expect bins(followed).map(bin => bin.name) == ["heap", "pile", "shelf", "rack"]
  for bin in bins(followed) {
    expect (bin.in_grams, bin.out_grams, bin.waste_grams) == recorded(rows, bin.name)
    expect bin.in_grams
      == bin.out_grams + bin.waste_grams + bin.discrepancy_grams + bin.on_hand_grams
    expect bin.discrepancy_grams >= 0 and bin.on_hand_grams >= 0
    site = Site.from_name(bin.name) else panic("it's in the note")
    expect bin.on_hand_grams == ledger.weight(rows, site)
  }
}

// The run that these rows begin with. They're all of one machine's rows, up to its next run.
fn expected_run(rows: [Row], machine: Site) -> Run {
  (in_grams, out_grams, waste_grams) = recorded(rows, ledger.site_name(machine))
  emptied = rows.find_where(row => row.action == "empty")
  left_over = ledger.weight(rows[..emptied else rows.size], machine)

  // An `empty` row only ends a run that still had something in it.
  last = if emptied is some(at) {
    if left_over > 0 { at } else { at - 1 }
  } else {
    rows.size - 1
  }

  Run {
    machine: ledger.site_name(machine),
    started: rows[0].time(),
    ended: rows[last].time(),
    in_grams,
    out_grams,
    waste_grams,
    discrepancy_grams: left_over - rows[0].hidden_gain,
    is_open: emptied is none and left_over > 0,
  }
}

test "runs begin and end where the model's do, and show its losses and gains" (seed: u64) {
  rows = drawing.random_rows(seed, each(Layout.one_bin_of_each, :everything), 28)
  var expected = List<Run>()
  for machine in Site.all {
    own = rows.filter(row => row.from == machine or row.to == machine)
    starts =
      List.filled_by(own.size, at => at).filter(at => own[at].starts_run and own[at].to == machine)
    for number, start in starts {
      expected.push(expected_run(own[start..starts.get(number + 1) else own.size], machine))
    }
  }

  expect runs(follow(rows, seed)) == expected
}

// One gram too many for a bin or a shipment, or one from a machine that isn't loaded.
fn impossible_row(rows: [Row], from: Site) -> Row? {
  minute = rows.last()?.minute else 0
  if ledger.is_machine(from) {
    latest = rows.last_where(row => row.from == from or row.to == from)
    if latest is some(row) and row.action != "empty" { return none }
  }

  grams = ledger.weight(rows, from) + 1
  Row { minute, action: "return", from, to: if from is :heap { :pile } else { :heap }, grams }
}

test "a row that takes what isn't there is refused, with its own file and line" (seed: u64) {
  rows = drawing.random_rows(seed, :everything, Int(seed % 28))
  wrong = impossible_row(rows, each(Site.all)) else return
  texts = dealing.deal(rows, seed) + ["{factory.picking_header}\n{wrong.line()}"]
  expect factory.follow_books(texts, ledger.note) fails Mistake {
    location: Location { file: "b3", line: 3 },
    ..,
  }
}

test "the model's books move material between bins of every kind" {
  var routes = Set<(Str, Str)>()
  for seed in 0..10 {
    for layout in Layout.all {
      case = first_small_enough(retries => shortened_rows(u64(seed), layout, retries))
      for row in case.rows {
        routes.add((ledger.site_name(row.from), ledger.site_name(row.to)))
      }
    }
  }

  expect routes.has_all(Set.of([
    ("heap", "pile"),
    ("shelf", "rack"),
    ("heap", "shelf"),
    ("shelf", "heap"),
  ]))
}
