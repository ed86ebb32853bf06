// The slow model's rules for picks, a gram at a time. They're for rows that balance.
import random
import ./ledger { Row, Site, is_shipment, weight }

pub fn label_of(row: Row) -> Text {
  if row.action is "receive" | "make" { row.batch } else { row.from_batch }
}

// The positions of the loads into the place that this row takes from, since it last held nothing.
pub fn loads_before(rows: [Row], at: Int) -> List<Int> {
  var loads = List<Int>()
  place = rows[at].from else return loads
  for earlier, row in rows[..at] {
    if row.to != place { continue }
    if weight(rows[..earlier], place) == 0 { loads.clear() }
    loads.push(earlier)
  }

  loads
}

// For each row, the position of the pick that each held gram of its load is for. A gram that can't
// be found is left out.
pub fn held_for(rows: [Row]) -> List<List<Int>> { hold(rows, loads => loads.last()) }

// Some way that the picks could really have been met, from any loads with their labels.
pub fn really_held_for(rows: [Row], edit rng: random.Rng) -> List<List<Int>> {
  for _ in 0..3 {
    held = hold(rows, loads => rng.choice(loads))
    if fault_with(rows, held) is none { return held }
  }

  held_for(rows)
}

fn hold(rows: [Row], choose: fn([Int]) -> Int?) -> List<List<Int>> {
  var held = List.filled(rows.size, List<Int>())
  for at, row in rows {
    if row.from_batch == "" { continue }
    labeled = loads_before(rows, at).filter(load => label_of(rows[load]) == row.from_batch)
    for _ in 0..row.grams {
      chosen = choose(labeled.filter(load => held[load].size < rows[load].grams)) else break
      held[chosen].push(at)
    }
  }

  held
}

// The earliest minute that this one is as old as, in an oldest-first bin. Each pick from the bin
// has a span, from the first to the last of the loads that it could have been of.
pub fn age_of(rows: [Row], bin: Site, minute: Int) -> Int {
  for at, row in rows {
    if row.from != bin or row.from_batch == "" { continue }
    labeled = loads_before(rows, at).filter(load => label_of(rows[load]) == row.from_batch)
    (first, last) = (rows[labeled[0]].minute, rows[labeled[labeled.size - 1]].minute)
    if first < minute <= last { return age_of(rows, bin, first) }
  }

  minute
}

pub type Fault =
  | picks_too_much(at: Int, could: Int)
  | needs_held_grams(at: Int, not_held: Int, picks: List<Int>)

pub fn fault_in(rows: [Row]) -> Fault? { fault_with(rows, held_for(rows)) }

fn fault_with(rows: [Row], held: [List<Int>]) -> Fault? {
  for at, row in rows {
    found = held.sum(picks => picks.count(pick => pick == at))
    if row.from_batch != "" and found < row.grams { return :picks_too_much(at, found) }
  }

  for at, row in rows {
    from = row.from else continue
    if row.from_batch != "" { continue }
    picks = held[..at].join([]).filter(pick => pick > at and rows[pick].from == from)
    not_held = weight(rows[..at], from) - picks.size
    if row.grams > not_held { return :needs_held_grams(at, not_held, picks) }
  }

  none
}

// Whether the lot has several deliveries, and they're neither all wholly certified nor all plain.
pub fn is_uneven(rows: [Row], lot: Str) -> Bool {
  deliveries = rows.filter(row => row.action == "receive" and row.batch == lot)
  deliveries.size > 1
    and not deliveries.all(row => row.certified == row.grams)
    and not deliveries.all(row => row.certified == 0)
}

pub fn can_pick(row: Row) -> Bool {
  row.from is not none and not is_shipment(row.from) and row.action != "empty"
}
