// Adds up the lots that come in several deliveries.
import ./books { Entry }
import ./parcels { Grams }

// `first_row` is the position of its first delivery. The weights are the totals of them all.
pub data Lot { first_row: Size, deliveries: Int, grams: Grams, certified: Int }

// Whether all of it is certified or none is, so that it's no matter which delivery a gram came in.
pub fn Lot.is_uniform(self) -> Bool { @certified == 0 or @certified == @grams }

pub type Lots = Map<Text, Lot>

pub fn with_several_deliveries(entries: [Entry]) -> Lots {
  var first_rows = Map<Str, Size>(), lots = Lots()
  for at, entry in entries {
    (name, delivery) = delivery_at(entry, at) else continue
    first_row = first_rows.get_or_insert(name, at)
    if first_row == at { continue }
    (_, first) = delivery_at(entries[first_row], first_row) else panic("that row is a delivery")
    edit lot = lots.get_or_insert(name, first)
    lot.deliveries += 1
    lot.grams += delivery.grams
    lot.certified += delivery.certified
  }

  lots
}

// The name of the lot that this row receives, and that lot as it would be with no other row.
fn delivery_at(entry: Entry, at: Size) -> (Str, Lot)? {
  :moved(row) = entry.event else return none
  :supplier(certified) = row.from else return none
  (try row.batch, Lot { first_row: at, deliveries: 1, grams: row.grams, certified })
}
