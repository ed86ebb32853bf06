// Adds up the lots that come in several deliveries, and refuses picks that can't tell them apart.
import ./books { Delivery, Entry }
import ./parcels { Grams }
import ./sheet { Mistake }

// `first_row` is the position of its first delivery. The weights are the totals of them all.
pub data Lot { first_row: Size, deliveries: Int, grams: Grams, certified: Int }

// A lot that has only had this one delivery.
pub fn Lot.new(row: Size, delivery: Delivery) -> Lot {
  Lot { first_row: row, deliveries: 1, grams: delivery.grams, certified: delivery.certified }
}

// Whether all of it is certified or none is, so that it's no matter which delivery a gram came in.
pub fn Lot.is_uniform(self) -> Bool { @certified == 0 or @certified == @grams }

// A lot is split if it comes in several deliveries. Most aren't, and their one row says all.
pub type SplitLots = Map<Text, Lot>

pub spec fn delivered_grams(entries: [Entry], name: Text) -> Int {
  entries.sum(entry => if entry.delivers(name) { entry.grams() } else { 0 })
}

pub spec fn delivered_certified(entries: [Entry], name: Text) -> Int {
  entries.sum(entry => if entry.delivers(name) { entry.certified() } else { 0 })
}

// Whether this is what the rows that deliver that name add up to.
pub spec fn Lot.is_total_of(self, entries: [Entry], name: Text) -> Bool {
  @first_row < entries.size
    and entries[@first_row].delivers(name)
    and (every at in 0..@first_row { not entries[at].delivers(name) })
    and @deliveries == entries.count(entry => entry.delivers(name))
    and @grams == delivered_grams(entries, name)
    and @certified == delivered_certified(entries, name)
    and 0 <= @certified <= @grams
}

// Whether these are just the lots that several rows deliver.
pub spec fn agree(split_lots: SplitLots, entries: [Entry]) -> Bool {
  every name: Text {
    if split_lots.get(name) is some(lot) {
      lot.deliveries > 1 and lot.is_total_of(entries, name)
    } else {
      entries.count(entry => entry.delivers(name)) <= 1
    }
  }
}

// Whether that name's first delivery is at this row, and is all that there is unless it's in
// `split_lots`.
spec fn starts_at(split_lots: SplitLots, entries: [Entry], name: Text, first_row: Size?) -> Bool {
  at = first_row
    else return not split_lots.has(name) and every entry in entries { not entry.delivers(name) }

  at < entries.size
    and entries[at].delivers(name)
    and (every earlier in 0..at { not entries[earlier].delivers(name) })
    and (split_lots.has(name)
      or (entries.count(entry => entry.delivers(name)) == 1
        and delivered_grams(entries, name) == entries[at].grams()
        and delivered_certified(entries, name) == entries[at].certified()))
}

pub fn find_split(entries: [Entry]) -> SplitLots {
  proved require every entry in entries { entry.event.is_plausible() }

  claim agree(result, entries)

  var first_rows = Map<Str, Size>(), split_lots = SplitLots()
  for at, entry in entries {
    invariant agree(split_lots, entries[..at])
    invariant every each: Text {
      starts_at(split_lots, entries[..at], each, first_rows.get(each))
    }

    delivery = entry.delivery() else continue
    first_row = first_rows.get_or_insert(delivery.lot, at)
    if first_row == at { continue }
    first = entries[first_row].delivery() else panic("that row is a delivery")
    edit lot = split_lots.get_or_insert(delivery.lot, Lot.new(first_row, first))
    lot.deliveries += 1
    lot.grams += delivery.grams
    lot.certified += delivery.certified
  }

  split_lots
}

// Whether this row picks a lot of several deliveries, which is only partly certified.
pub spec fn is_uneven_pick(entries: [Entry], entry: Entry) -> Bool {
  entry.event is :moved(row)
    and row.from_batch is some(name)
    and entries.count(each => each.delivers(name)) > 1
    and 0 < delivered_certified(entries, name) < delivered_grams(entries, name)
}

// A slip can't say which delivery was picked, so it mustn't matter.
pub fn refuse_uneven_picks(split_lots: SplitLots, entries: [Entry]) {
  proved require agree(split_lots, entries)

  claim succeeds == every entry in entries { not is_uneven_pick(entries, entry) }
  claim if fails Mistake(mistake) {
    any at, entry in entries {
      mistake.location == entry.location
        and is_uneven_pick(entries, entry)
        and every earlier in entries[..at] { not is_uneven_pick(entries, earlier) }
    }
  }

  for entry in entries {
    :moved(row) = entry.event else continue
    name = row.from_batch else continue
    if split_lots.get(name) is some(lot) and not lot.is_uniform() {
      reason =
        "'{name}' is picked, but its deliveries aren't all wholly certified or all uncertified"
      fail entry.location.mistake("{reason}. The deliveries need a name each")
    }
  }
}
