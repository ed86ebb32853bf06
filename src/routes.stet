// Where the books alone allow each batch's material to be. Nothing here runs: it's what the links
// are proved against, so it knows nothing of parcels or layers.
import ./balances
import ./books { Entry, From, To }
import ./places { Place }

// Whether the last of these rows leaves a place empty: it's found so, or it's a bin with no gram
// left.
pub spec fn leave_empty(places: [Place], entries: [Entry], site: To) -> Bool {
  :place(id) = site else return false
  (entries.last() is some(entry) and entry.event == :emptied(id))
    or (places.get(id) is some(place)
      and place.kind is not :machine
      and balances.in_stock(entries, id) == 0)
}

// Whether a place or a shipment may hold some of a batch after these rows.
pub spec fn may_hold(places: [Place], entries: [Entry], site: To, batch: Text) -> Bool {
  decreases (entries.size, 0)

  entry = entries.last() else return false
  if leave_empty(places, entries, site) { return false }
  earlier = entries[..entries.size - 1]
  may_hold(places, earlier, site, batch)
    or (entry.goes_to(site) and may_move(places, earlier, entry, batch))
}

// Whether a row, which follows the earlier ones, may move some of a batch.
pub spec fn may_move(places: [Place], earlier: [Entry], entry: Entry, batch: Text) -> Bool {
  decreases (earlier.size, 1)

  :moved(row) = entry.event else return false
  entry.names(batch) or match row.from {
    :supplier(_) => false
    :place(id) => may_hold(places, earlier, :place(id), batch)
      and if row.from_batch is some(picked) {
        may_be_in(places, earlier, picked, batch)
      } else {
        true
      }
    :shipment(name) => may_hold(places, earlier, :shipment(name), batch)
  }
}

// Whether these rows name a batch that is the source, or may have some of it.
pub spec fn may_be_in(places: [Place], entries: [Entry], name: Text, source: Text) -> Bool {
  decreases (entries.size, 0)

  any at in 0..entries.size {
    entries[at].names(name) and may_move(places, entries[..at], entries[at], source)
  }
}

// An emptied place passes none of its earlier origins on. Whatever it may hold later was brought in
// by a row since then.
pub proof fn emptied_place_starts_afresh(
  places: [Place],
  entries: [Entry],
  site: To,
  count: Int,
  batch: Text,
) {
  require 0 <= count <= entries.size and leave_empty(places, entries[..count], site)
  require may_hold(places, entries, site, batch)

  claim any at in count..entries.size {
    entries[at].goes_to(site) and may_move(places, entries[..at], entries[at], batch)
  }

  if count < entries.size and may_hold(places, entries[..entries.size - 1], site, batch) {
    emptied_place_starts_afresh(places, entries[..entries.size - 1], site, count, batch)
  }
}

// No material is anywhere before the row that names it.
pub proof fn batch_is_named_first(places: [Place], entries: [Entry], batch: Text) {
  claim every site: To {
    if may_hold(places, entries, site, batch) {
      any entry in entries { entry.names(batch) }
    }
  }

  if entries.size > 0 {
    batch_is_named_first(places, entries[..entries.size - 1], batch)
  }
}
