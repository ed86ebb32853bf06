// Acts out one way that a book's rows could really have happened, gram by gram. It knows none of
// the program's rules for oldest-first bins. Workers use the oldest grams that are really there,
// but any gram may be wasted or returned, or vanish unseen. They leave alone the grams that will be
// picked, which may be of any load with the right label.
import random
import ./ledger { Row, Site, is_oldest_first, is_shipment }
import ./slips
import ./worlds { Gram, grams_received, nobody }

// A gram, with the name that it could be picked by.
data Labeled { gram: Gram, label: Text }

fn Labeled.is_held(self) -> Bool { @gram.held_for != nobody }

// How many of a site's grams can vanish before these rows, and leave enough for them. None can
// unless one of the rows finds it empty.
fn can_vanish(rows: [Row], held_for: [List<Int>], site: Site, not_held: Int) -> Int {
  var left = not_held, least = not_held
  for at, row in rows {
    if row.from == site and row.action == "empty" { return least }
    if row.from == site and row.from_batch == "" { left -= row.grams }
    if row.to == site { left += row.grams - held_for[at].size }
    least = min(least, left)
  }

  0
}

// Takes a gram that's held for that row, or for nobody.
fn take_one(
  edit grams: List<Labeled>,
  held_for: Int,
  is_by_age: Bool,
  edit rng: random.Rng,
) -> Labeled {
  allowed = List.filled_by(grams.size, at => at).filter(at => grams[at].gram.held_for == held_for)
  grams.remove(allowed[if is_by_age { 0 } else { rng.below(allowed.size) }])
}

fn pick_up(
  row: Row,
  at: Int,
  edit stock: Map<Site, List<Labeled>>,
  edit rng: random.Rng,
) -> List<Labeled> {
  var load = List<Labeled>()
  if row.from is some(from) {
    held_for = if row.from_batch == "" { nobody } else { at }
    is_by_age = is_oldest_first(from) and not row.is_waste_or_return()
    for _ in 0..row.grams {
      load.push(take_one(edit stock[from], held_for, is_by_age, edit rng))
    }
  } else {
    load = grams_received(row).map(gram => Labeled { gram, label: "" })
  }

  rng.shuffle(edit load)
  load
}

// `contents` is what each shipment, and each batch that the factory made, turned out to be made of.
pub data Outcome { rows: List<Row>, contents: Map<Text, List<Gram>> }

// With `writes_slips`, a load that happens to have one label is often booked as a pick. Nothing is
// held for such a pick, so it owes nothing to those rules.
pub fn act_out(rows: [Row], writes_slips: Bool, edit rng: random.Rng) -> Outcome {
  var stock = Map.of(Site.all, site => (site, List<Labeled>()))
  var outcome = Outcome { rows: copy rows, contents: Map() }
  held_for = slips.really_held_for(rows, edit rng)
  for at, row in rows {
    for site in Site.all {
      while can_vanish(
        rows[at..],
        held_for[at..],
        site,
        stock[site].count(each => not each.is_held()),
      ) > 0 and rng.below(3) == 0 {
        _ = take_one(edit stock[site], nobody, false, edit rng)
      }
    }

    load = pick_up(row, at, edit stock, edit rng)
    if writes_slips
        and slips.can_pick(row)
        and rng.below(4) > 0
        and load.all(each => each.label == load[0].label) {
      outcome.rows[at].from_batch = load[0].label
    }

    if row.action == "empty" and row.from is some(from) { stock[from].clear() }
    if row.action == "make" { outcome.contents[row.batch] = load.map(each => each.gram) }
    to = row.to else continue
    for number, each in load {
      batch = if row.action == "make" { row.batch } else { each.gram.batch }
      gram = Gram { ..each.gram, batch, held_for: held_for[at].get(number) else nobody }
      stock[to].push(Labeled { gram, label: slips.label_of(outcome.rows[at]) })
    }

    gain = Labeled { gram: Gram { lot: "", batch: "", is_certified: false }, label: "" }
    stock[to].grow_by(row.hidden_gain, gain)
    if is_shipment(to) { outcome.contents[to.word] = stock[to].map(each => each.gram) }
  }

  outcome
}
