// Refuses books whose meaning would depend on which of them is named first.
import ./books { Entry, Event }
import ./places { Place, PlaceId }
import ./sheet { Mistake }

type Site = place(PlaceId) | shipment(Text)

spec fn takes_from(entry: Entry, site: Site) -> Bool {
  match site {
    :place(id) =>
      entry.event == :emptied(id) or (entry.event is :moved(row) and row.from == :place(id))
    :shipment(name) => entry.event is :moved(row) and row.from == :shipment(name)
  }
}

spec fn puts_into(entry: Entry, site: Site) -> Bool {
  match site {
    :place(id) => entry.goes_to(:place(id))
    :shipment(name) => entry.goes_to(:shipment(name))
  }
}

// Whether one row takes from or empties a site that another book's row uses at the same time.
spec fn clash_at(site: Site, taker: Entry, other: Entry) -> Bool {
  taker.book != other.book
    and taker.time == other.time
    and taker.fraction == other.fraction
    and takes_from(taker, site)
    and (takes_from(other, site) or puts_into(other, site))
}

pub spec fn are_absent(entries: [Entry]) -> Bool {
  every taker in entries {
    every other in entries {
      every site: Site { not clash_at(site, taker, other) }
    }
  }
}

// The place or the shipment that a row takes from or empties.
fn source(event: Event) -> Site? {
  match event {
    :emptied(id) => :place(id)
    :moved(row) => match row.from {
      :place(id) => :place(id)
      :shipment(name) => :shipment(name)
      :supplier(_) => none
    }
  }
}

fn destination(event: Event) -> Site? {
  :moved(row) = event else return none
  match row.to {
    :place(id) => :place(id)
    :shipment(name) => :shipment(name)
    :waste | :supplier => none
  }
}

pub fn refuse(places: [Place], entries: [Entry]) {
  proved require books.are_in_order(entries)

  claim succeeds == are_absent(entries)

  var start = 0
  for at, entry in entries {
    invariant start <= at and are_absent(entries[..start])
    invariant every i in start..at { at < entries.size and entries[i].has_time_of(entries[at]) }
    invariant every i in 0..start {
      every j in start..entries.size { not entries[i].has_time_of(entries[j]) }
    }

    if entries.get(at + 1) is some(next) and next.has_time_of(entry) { continue }
    rows = entries[start..at + 1]
    if rows.any(row => row.book != entry.book) { refuse_among(places, rows) }
    start = at + 1
  }
}

// These rows all have the same time. One taker for each site is enough to compare them with: of two
// rows in different books, at least one isn't in that taker's.
fn refuse_among(places: [Place], rows: [Entry]) {
  proved require every row in rows { row.has_time_of(rows[0]) }

  claim succeeds == are_absent(rows)

  var takers = Map<Site, Size>()
  for at, row in rows {
    invariant every site, taker in takers { taker < at and takes_from(rows[taker], site) }
    invariant every earlier in rows[..at] {
      every site: Site {
        if takes_from(earlier, site) { takers.has(site) }
      }
    }

    if source(row.event) is some(site) { takers[site] = at }
  }

  for row in rows {
    for used in [source(row.event), destination(row.event)] {
      site = used else continue
      taker = rows[takers.get(site) else continue]
      if taker.book != row.book { fail clash(places, site, taker, row) }
    }
  }
}

fn clash(places: [Place], site: Site, taker: Entry, other: Entry) -> Mistake {
  name = match site {
    :place(id) => places[id].name
    :shipment(shipment) => shipment
  }

  advice = "To say which came first, give times of day or use --in-order"
  taker.location.mistake("'{name}' is used at the same time at {other.location.text()}. {advice}")
}
