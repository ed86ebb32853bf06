// The note that lists the bins and the machines.
import ./sheet { Sheet }
import ./stock { Order }

pub table Kind | word: Str      | order: Order {
  mixed        | "mixed"        | :mixed
  oldest_first | "oldest-first" | :oldest_first
  machine      | "machine"      | :mixed
}

pub data Place { name: Text, kind: Kind }

// A position in `Places.all`.
pub type PlaceId = Size

pub type Places { pub readonly all: List<Place>, ids: Map<Text, PlaceId> }

// Where a stock book returns material that leaves the factory.
pub const supplier = "supplier"

pub fn Places.find(self, name: Str) -> PlaceId? { @ids.get(name) }

pub fn read(note: Sheet) -> Places {
  var places = Places { all: [], ids: Map() }
  note.each_row(["place", "kind"], [], row => {
    name = row.required("place")
    if name == supplier { fail row.mistake("a place can't be called '{supplier}'") }
    if places.ids.has(name) { fail row.mistake("'{name}' is listed twice") }

    word = row.required("kind")
    kind = Kind.all.first_where(each => word.equals_no_case_ascii(each.word))
      else fail row.mistake("the kind '{word}' isn't mixed, oldest-first or machine")
    places.ids[name] = places.all.size
    places.all.push(Place { name, kind })
  })

  places
}
