// Acts out one way that a book's rows could really have happened, gram by gram. It knows none of
// the program's rules for oldest-first bins. Workers use the oldest grams that are really there,
// but any gram may be wasted or returned, or vanish unseen.
import random
import ./model { Gram, Row, is_oldest_first, is_shipment, nowhere, sites }

// How many of a site's grams can vanish before these rows, and leave enough for them. None can
// unless one of the rows finds it empty.
fn can_vanish(rows: [Row], site: Int, held: Int) -> Int {
  var left = held, least = held
  for row in rows {
    if row.from == site and row.action == "empty" { return least }
    if row.from == site { left -= row.grams }
    if row.to == site { left += row.grams }
    least = min(least, left)
  }

  0
}

fn take_any(edit grams: List<Gram>, edit rng: random.Rng) -> Gram {
  grams.remove(rng.below(grams.size))
}

fn pick_up(row: Row, edit held: List<List<Gram>>, edit rng: random.Rng) -> List<Gram> {
  var load = List<Gram>()
  for at in 0..row.grams {
    load.push(
      if row.from == nowhere {
        Gram { lot: row.batch, batch: row.batch, is_certified: at < row.certified }
      } else if is_oldest_first(row.from) and not row.is_waste_or_return() {
        held[row.from].remove(0)
      } else {
        take_any(edit held[row.from], edit rng)
      }
    )
  }

  rng.shuffle(edit load)
  load
}

// What each shipment, and each batch that the factory made, turned out to be made of.
pub fn true_contents(rows: [Row], edit rng: random.Rng) -> Map<Text, List<Gram>> {
  var held = List.filled(sites.size, List<Gram>()), contents = Map<Text, List<Gram>>()
  for at, row in rows {
    for site in 0..sites.size {
      while can_vanish(rows[at..], site, held[site].size) > 0 and rng.below(3) == 0 {
        _ = take_any(edit held[site], edit rng)
      }
    }

    load = pick_up(row, edit held, edit rng)
    if row.action == "empty" { held[row.from].clear() }
    if row.action == "make" { contents[row.batch] = load }
    if row.to == nowhere { continue }
    for gram in load {
      held[row.to].push(if row.action == "make" { Gram { ..gram, batch: row.batch } } else { gram })
    }

    held[row.to].grow_by(row.hidden_gain, Gram { lot: "", batch: "", is_certified: false })
    if is_shipment(row.to) { contents[sites[row.to]] = held[row.to] }
  }

  contents
}
