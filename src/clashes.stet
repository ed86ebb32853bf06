// Refuses books whose meaning would depend on which of them is named first.
import ./books { Entry, Event }
import ./places { Place, PlaceId }
import ./sheet { Mistake }

type Site = place(PlaceId) | shipment(Text)

// The place or the shipment that a row takes from or empties.
fn source(event: Event) -> Site? {
  match event {
    :emptied(id) => :place(id)
    :moved(row) => match row.from {
      :place(id) => :place(id)
      :shipment(name) => :shipment(name)
      :supplier(_) => none
    }
  }
}

fn destination(event: Event) -> Site? {
  :moved(row) = event else return none
  match row.to {
    :place(id) => :place(id)
    :shipment(name) => :shipment(name)
    :waste | :supplier => none
  }
}

pub fn refuse(places: [Place], entries: [Entry]) {
  var start = 0
  for at, entry in entries {
    if entries.get(at + 1) is some(next) and next.has_time_of(entry) { continue }
    rows = entries[start..at + 1]
    if rows.any(row => row.book != entry.book) { refuse_among(places, rows) }
    start = at + 1
  }
}

// These rows all have the same time. One taker for each site is enough to compare them with: of two
// rows in different books, at least one isn't in that taker's.
fn refuse_among(places: [Place], rows: [Entry]) {
  var takers = Map<Site, Size>()
  for at, row in rows {
    if source(row.event) is some(site) { takers[site] = at }
  }

  for row in rows {
    for used in [source(row.event), destination(row.event)] {
      site = used else continue
      taker = rows[takers.get(site) else continue]
      if taker.book != row.book { fail clash(places, site, taker, row) }
    }
  }
}

fn clash(places: [Place], site: Site, taker: Entry, other: Entry) -> Mistake {
  name = match site {
    :place(id) => places[id].name
    :shipment(shipment) => shipment
  }

  advice = "To say which came first, give times of day or use --in-order"
  taker.location.mistake("'{name}' is used at the same time at {other.location.text()}. {advice}")
}
