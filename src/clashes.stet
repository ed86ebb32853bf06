// Refuses books whose meaning would depend on an order of rows that isn't known.
import ./books { Entry, Event }
import ./places { Place, PlaceId }
import ./sheet { Mistake }

type Site = place(PlaceId) | shipment(Text)

// Which rows of one time are in no known order: those of different books, or those within each of
// these books, which seem to run newest first.
pub type Doubt = between_books | within_books(Set<Size>)

spec fn Doubt.covers(self, first: Entry, second: Entry) -> Bool {
  match self {
    :between_books => first.book != second.book
    :within_books(doubted) => first.book == second.book
      and doubted.has(first.book)
      and first.location.line != second.location.line
  }
}

// Two rows are in doubt just if they're in the same group, and on different sides.
type Group = all_books | book(Size)
type Side = book(Size) | line(Int)

fn Doubt.group(self, entry: Entry) -> Group? {
  match self {
    :between_books => :all_books
    :within_books(doubted) => if doubted.has(entry.book) { :book(entry.book) } else { none }
  }
}

fn Doubt.side(self, entry: Entry) -> Side {
  match self {
    :between_books => :book(entry.book)
    :within_books(_) => :line(entry.location.line)
  }
}

// The books whose times fall at least once, and never rise. The entries are in order of time.
pub fn newest_first_books(entries: [Entry]) -> Set<Size> {
  var by_line = List.filled_by(entries.size, at => at)
  by_line.sort_by_int(at => entries[at].location.line)

  // Each row is compared with the one above it in its book, and the top row with itself.
  var row_above = Map<Size, Size>(), falling = Set<Size>(), rising = Set<Size>()
  for at in by_line {
    book = entries[at].book
    edit above = row_above.get_or_insert(book, at)
    if not entries[at].has_time_of(entries[above]) {
      is_earlier = at < above
      if is_earlier { falling.add(book) } else { rising.add(book) }
    }

    above = at
  }

  falling.difference(rising)
}

spec fn takes_from(entry: Entry, site: Site) -> Bool {
  match site {
    :place(id) =>
      entry.event == :emptied(id) or (entry.event is :moved(row) and row.from == :place(id))
    :shipment(name) => entry.event is :moved(row) and row.from == :shipment(name)
  }
}

spec fn puts_into(entry: Entry, site: Site) -> Bool {
  match site {
    :place(id) => entry.goes_to(:place(id))
    :shipment(name) => entry.goes_to(:shipment(name))
  }
}

// Whether one row takes from or empties a site that another uses at the same time, and their order
// is in doubt.
spec fn clash_at(site: Site, taker: Entry, other: Entry, doubt: Doubt) -> Bool {
  doubt.covers(taker, other)
    and taker.time == other.time
    and taker.fraction == other.fraction
    and takes_from(taker, site)
    and (takes_from(other, site) or puts_into(other, site))
}

pub spec fn are_absent(entries: [Entry], doubt: Doubt) -> Bool {
  every taker in entries {
    every other in entries {
      every site: Site { not clash_at(site, taker, other, doubt) }
    }
  }
}

// The place or the shipment that a row takes from or empties.
fn source(event: Event) -> Site? {
  match event {
    :emptied(id) => :place(id)
    :moved(row) => match row.from {
      :place(id) => :place(id)
      :shipment(name) => :shipment(name)
      :supplier(_) => none
    }
  }
}

fn destination(event: Event) -> Site? {
  :moved(row) = event else return none
  match row.to {
    :place(id) => :place(id)
    :shipment(name) => :shipment(name)
    :waste | :supplier => none
  }
}

pub fn refuse(places: [Place], entries: [Entry], doubt: Doubt) {
  proved require books.are_in_order(entries)

  claim succeeds == are_absent(entries, doubt)

  var start = 0
  for at, entry in entries {
    invariant start <= at and are_absent(entries[..start], doubt)
    invariant every i in start..at { at < entries.size and entries[i].has_time_of(entries[at]) }
    invariant every i in 0..start {
      every j in start..entries.size { not entries[i].has_time_of(entries[j]) }
    }

    if entries.get(at + 1) is some(next) and next.has_time_of(entry) { continue }
    rows = entries[start..at + 1]

    // Rows that are all on one side can't clash. Most times have only such rows, and are spared a
    // table.
    if rows.any(row => doubt.side(row) != doubt.side(entry)) { refuse_among(places, rows, doubt) }
    start = at + 1
  }
}

// These rows all have the same time. One taker for each group and site is enough to compare them
// with: of two rows on different sides, at least one isn't on that taker's.
fn refuse_among(places: [Place], rows: [Entry], doubt: Doubt) {
  proved require every row in rows { row.has_time_of(rows[0]) }

  claim succeeds == are_absent(rows, doubt)

  var takers = Map<(Group, Site), Size>()
  for at, row in rows {
    invariant every key, taker in takers {
      taker < at and doubt.group(rows[taker]) == key.0 and takes_from(rows[taker], key.1)
    }

    invariant every earlier in rows[..at] {
      every site: Site {
        if takes_from(earlier, site) and doubt.group(earlier) is some(group) {
          takers.has((group, site))
        }
      }
    }

    group = doubt.group(row) else continue
    if source(row.event) is some(site) { takers[(group, site)] = at }
  }

  for at, row in rows {
    invariant every earlier in rows[..at] {
      every site: Site {
        if (takes_from(earlier, site) or puts_into(earlier, site))
            and doubt.group(earlier) is some(group)
            and takers.get((group, site)) is some(taker) {
          doubt.side(rows[taker]) == doubt.side(earlier)
        }
      }
    }

    group = doubt.group(row) else continue
    for used in [source(row.event), destination(row.event)] {
      site = used else continue
      taker = rows[takers.get((group, site)) else continue]
      if doubt.side(taker) != doubt.side(row) { fail clash(places, site, taker, row, doubt) }
    }
  }
}

fn clash(places: [Place], site: Site, taker: Entry, other: Entry, doubt: Doubt) -> Mistake {
  name = match site {
    :place(id) => places[id].name
    :shipment(shipment) => shipment
  }

  advice = match doubt {
    :between_books => ". To say which came first, give times of day or use --in-order"
    :within_books(_) => ", and the book seems to run newest first. List its rows oldest first"
  }

  taker.location.mistake("'{name}' is used at the same time at {other.location.text()}{advice}")
}
