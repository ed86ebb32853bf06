// Refuses a delivery that two books both record, which would otherwise be counted twice.
import ./books { Delivery, Entry }

// Whether different books receive the same weights of one lot, at one place and time.
spec fn are_copies(first: Entry, second: Entry) -> Bool {
  first.book != second.book
    and first.time == second.time
    and first.fraction == second.fraction
    and first.event is :moved(one)
    and second.event is :moved(other)
    and one.from is :supplier(certified)
    and other.from == :supplier(certified)
    and one.to == other.to
    and one.batch is some(lot)
    and other.batch == lot
    and one.grams == other.grams
}

pub spec fn are_absent(entries: [Entry]) -> Bool {
  every first in entries {
    every second in entries { not are_copies(first, second) }
  }
}

// All that a row has in common with its copy.
data Receipt { time: Moment, fraction: Str, delivery: Delivery }

fn receipt_of(entry: Entry) -> Receipt? {
  Receipt { time: entry.time, fraction: entry.fraction, delivery: try entry.delivery() }
}

pub fn refuse(entries: [Entry]) {
  claim succeeds == are_absent(entries)

  // A lone book can have no copies, so it's spared the time and memory of a table of its receipts.
  if entries.all(entry => entry.book == entries[0].book) { return }

  var first_rows = Map<Receipt, Size>()
  for at, entry in entries {
    invariant every receipt, row in first_rows { row < at and receipt_of(entries[row]) == receipt }

    invariant every earlier in entries[..at] {
      if receipt_of(earlier) is some(receipt) {
        first_rows.get(receipt) is some(row) and entries[row].book == earlier.book
      }
    }

    receipt = receipt_of(entry) else continue
    first = entries[first_rows.get_or_insert(receipt, at)]
    if first.book != entry.book {
      lot = receipt.delivery.lot
      reason = "the same delivery of '{lot}' is also received at {first.location.text()}"
      fail entry.location.mistake("{reason}. Record each delivery in one book only")
    }
  }
}
