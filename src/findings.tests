import ./books
import ./model { Gram, Layout, Row }
import ./places
import ./sheet { Sheet }

fn follow(rows: [Row], seed: u64) -> Ancestry {
  note = places.read(Sheet { name: "note", text: model.note })
  sheets = model.deal(rows, seed).map(text => Sheet { name: "book", text })
  ancestry.follow(note.all, books.read(sheets, note))
}

// A source is possible if it's there in some world, and certain if it's there in all of them.
fn expected_links(rows: [Row], worlds: [List<Gram>], source: fn(Gram) -> Text) -> List<Link> {
  rows.filter_map(row => {
    counts = worlds.map(grams => grams.count(gram => source(gram) == row.batch))
    if row.batch == "" or counts.all(count => count == 0) { return none }
    certainty: Certainty = if counts.has(0) { :possible } else { :certain }
    Link { batch: row.batch, certainty, least_grams: try counts.min() }
  })
}

fn expected_contents(rows: [Row], worlds: [List<Gram>]) -> Contents {
  certified = worlds.map(grams => grams.count(gram => gram.is_certified)).sorted()
  Contents {
    grams: worlds[0].size,
    certified_grams: Range { least: certified[0], most: certified[certified.size - 1] },
    parents: expected_links(rows, worlds, gram => gram.batch),
    origins: expected_links(rows, worlds, gram => gram.lot),
  }
}

// A few books allow a great many worlds, so those are shortened until the model can list them all.
fn small_enough_case(
  seed: u64,
  layout: Layout,
  row_count: Int,
) -> (List<Row>, Map<Text, List<List<Gram>>>) {
  rows = model.random_rows(seed, layout, row_count)
  possible =
    model.possible_contents(rows, 300) else return small_enough_case(seed, layout, row_count - 3)
  (rows, possible)
}

test "links and ranges are just what trying every gram's every path gives" (seed: u64) {
  layout = each(Layout.all)
  (rows, possible) = small_enough_case(seed, layout, 18)
  followed = follow(rows, seed)
  var found = Map<Text, Contents>()
  each_batch(followed, batch => if batch.made_in is not none { found[batch.name] = batch.contents })
  each_shipment(followed, shipment => found[shipment.name] = shipment.contents)

  expected = possible.map((name, worlds) => (name, expected_contents(rows, worlds)))
  expect found == Map.of_pairs(expected)
}

test "no batch descends from a later row" (seed: u64) {
  layout = each(Layout.all)
  rows = model.random_rows(seed, layout, 28)
  order = rows.map(row => row.batch)
  each_batch(follow(rows, seed), batch => {
    earlier = order[..order.find(batch.name) else panic("a row names it")]
    expect (batch.contents.parents + batch.contents.origins).all(link => earlier.has(link.batch))
  })
}

// The grams in, out and wasted at one place, by the rows.
fn recorded(rows: [Row], place: Str) -> (Int, Int, Int) {
  leaving = rows.filter(row => model.site_name(row.from) == place)
  (
    rows.filter(row => model.site_name(row.to) == place).sum(row => row.grams),
    leaving.filter(row => row.action != "waste").sum(row => row.grams),
    leaving.filter(row => row.action == "waste").sum(row => row.grams),
  )
}

test "the reported balances are the book's own weights" (seed: u64) {
  layout = each(Layout.all)
  rows = model.random_rows(seed, layout, 28)
  followed = follow(rows, seed)
  for machine in ["knit", "dye"] {
    own = runs(followed).filter(run => run.machine == machine)
    expect (
      own.sum(run => run.in_grams),
      own.sum(run => run.out_grams),
      own.sum(run => run.waste_grams),
    ) == recorded(rows, machine)
  }

  expect bins(followed).map(bin => bin.name) == ["heap", "pile", "shelf", "rack"]
  for bin in bins(followed) {
    expect (bin.in_grams, bin.out_grams, bin.waste_grams) == recorded(rows, bin.name)
    expect bin.in_grams
      == bin.out_grams + bin.waste_grams + bin.discrepancy_grams + bin.on_hand_grams
    expect bin.discrepancy_grams >= 0 and bin.on_hand_grams >= 0
  }
}

test "the model's books move material between bins of every kind" {
  var routes = Set<(Str, Str)>()
  for seed in 0..10 {
    for layout in Layout.all {
      (rows, _) = small_enough_case(u64(seed), layout, 18)
      for row in rows {
        routes.add((model.site_name(row.from), model.site_name(row.to)))
      }
    }
  }

  expect routes.has_all(Set.of([
    ("heap", "pile"),
    ("shelf", "rack"),
    ("heap", "shelf"),
    ("shelf", "heap"),
  ]))
}
