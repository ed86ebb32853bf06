// Refuses a delivery that two books both record, which would otherwise be counted twice.
import ./books { Entry, To }

// Whether different books receive the same weights of one lot, at one place and time.
spec fn are_copies(first: Entry, second: Entry) -> Bool {
  first.book != second.book
    and first.time == second.time
    and first.fraction == second.fraction
    and first.event is :moved(one)
    and second.event is :moved(other)
    and one.from is :supplier(certified)
    and other.from == :supplier(certified)
    and one.to == other.to
    and one.batch is some(lot)
    and other.batch == lot
    and one.grams == other.grams
}

pub spec fn are_absent(entries: [Entry]) -> Bool {
  every first in entries {
    every second in entries { not are_copies(first, second) }
  }
}

data Delivery { time: Moment, fraction: Text, to: To, lot: Text, grams: Int, certified: Int }

fn delivery_of(entry: Entry) -> Delivery? {
  :moved(row) = entry.event else return none
  :supplier(certified) = row.from else return none
  Delivery {
    time: entry.time,
    fraction: entry.fraction,
    to: row.to,
    lot: try row.batch,
    grams: row.grams,
    certified,
  }
}

pub fn refuse(entries: [Entry]) {
  claim succeeds == are_absent(entries)

  if entries.all(entry => entry.book == entries[0].book) { return }
  var first_rows = Map<Delivery, Size>()
  for at, entry in entries {
    invariant every delivery, row in first_rows {
      row < at and delivery_of(entries[row]) == delivery
    }

    invariant every earlier in entries[..at] {
      if delivery_of(earlier) is some(delivery) {
        first_rows.get(delivery) is some(row) and entries[row].book == earlier.book
      }
    }

    delivery = delivery_of(entry) else continue
    first = entries[first_rows.get_or_insert(delivery, at)]
    if first.book != entry.book {
      reason = "the same delivery of '{delivery.lot}' is also received at {first.location.text()}"
      fail entry.location.mistake("{reason}. Record each delivery in one book only")
    }
  }
}
