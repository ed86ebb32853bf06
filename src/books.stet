// Reads stock books, and merges their rows into one list in order of time.
import time
import ./parcels { Grams }
import ./places { PlaceId, Places, supplier }
import ./sheet { Location, Mistake, Row, Sheet }

pub type From = supplier(certified: Int) | place(PlaceId) | shipment(Text)
pub type To = place(PlaceId) | shipment(Text) | waste | supplier

// `batch` names what's moved, if it becomes a batch by this row. `from_batch` is the batch that all
// its grams were of, if the row picks.
pub data Movement {
  from: From,
  to: To,
  grams: Grams,
  batch: Text?,
  from_batch: Text? = none,
  is_return: Bool = false,
}

pub fn Movement.picks(self) -> Bool { @from_batch is not none }

// Whether it takes picked grams to another place as the batch that they were.
pub fn Movement.keeps_label(self) -> Bool { @picks() and @batch is none and @to is :place(_) }

// The name by which what this row puts into a place can be picked there.
pub fn Movement.label(self) -> Str? { @batch else @from_batch }

// Nobody chooses what's wasted or returned by its age, even in an oldest-first bin.
pub fn Movement.may_take_any(self) -> Bool { @is_return or @to is :waste }

pub type Event = moved(Movement) | emptied(PlaceId)

// `time` stops at the millisecond. `fraction` has all the digits after the seconds' point, with no
// zeros at the end, so that it sorts as its number does. `book` is its book's position among those
// that were given.
pub data Entry { book: Size, location: Location, time: Moment, fraction: Text, event: Event }

pub fn Entry.has_time_of(self, other: Entry) -> Bool {
  @time == other.time and @fraction == other.fraction
}

// What one `receive` row brings of a lot.
pub data Delivery { lot: Str, to: To, grams: Grams, certified: Int }

pub fn Entry.delivery(self) -> Delivery? {
  :moved(row) = @event else return none
  :supplier(certified) = row.from else return none
  Delivery { lot: try row.batch, to: row.to, grams: row.grams, certified }
}

pub spec fn Entry.is_no_later_than(self, other: Entry) -> Bool {
  @time < other.time or (@time == other.time and @fraction <= other.fraction)
}

pub spec fn Entry.names(self, batch: Text) -> Bool { @event is :moved(row) and row.batch == batch }

pub spec fn Entry.delivers(self, lot: Text) -> Bool {
  @event is :moved(row) and row.batch == lot and row.from is :supplier(_)
}

pub spec fn Entry.goes_to(self, site: To) -> Bool { @event is :moved(row) and row.to == site }

pub spec fn Entry.grams(self) -> Int {
  if @event is :moved(row) { row.grams } else { 0 }
}

pub spec fn Entry.certified(self) -> Int {
  if @event is :moved(row) and row.from is :supplier(certified) { certified } else { 0 }
}

// Whether what's received goes into a place, with no more certified cotton than it weighs, and
// nothing is picked from a shipment.
pub spec fn Movement.is_plausible(self) -> Bool {
  match @from {
    :supplier(certified) => 0 <= certified <= @grams and @to is :place(_)
    :place(_) => true
    :shipment(_) => @from_batch is none
  }
}

pub spec fn Event.is_plausible(self) -> Bool {
  if self is :moved(row) { row.is_plausible() } else { true }
}

pub spec fn are_in_order(entries: [Entry]) -> Bool {
  every later in 0..entries.size {
    every earlier in 0..later { entries[earlier].is_no_later_than(entries[later]) }
  }
}

// A book's header may leave out a column that isn't required.
table Column      | is_required: Bool {
  time            | true
  action          | true
  from            | true
  to              | true
  grams           | true
  batch           | true
  certified_grams | true
  from_batch      | false
}

type Action = receive | move | make | waste | return_ | ship | empty

fn Action.word(self) -> Str {
  if self is :return_ { "return" } else { @name }
}

fn Action.uses(self, column: Column) -> Bool {
  column is :time | :action or match self {
    :receive => column is :to | :grams | :batch | :certified_grams
    :move | :return_ | :ship => column is :from | :to | :grams | :from_batch
    :make => column is :from | :to | :grams | :batch | :from_batch
    :waste => column is :from | :grams | :from_batch
    :empty => column is :from
  }
}

// Rows with the same time stay in the order that they were given in.
pub fn read(books: [Sheet], places: Places) -> List<Entry> {
  claim if succeeds { are_in_order(result) }
  claim if succeeds {
    every entry in result { entry.event.is_plausible() }
  }

  required = Column.all.filter(column => column.is_required).map(column => column.name)
  optional = Column.all.filter(column => not column.is_required).map(column => column.name)
  var entries = List<Entry>(), is_day_timed = Map<time.Date, Bool>(), total_grams = 0
  for book, sheet in books {
    sheet.each_row(required, optional, row => {
      invariant every entry in entries { entry.event.is_plausible() }

      Stamp { date, time_of_day, fraction } = read_time(row)
      is_timed = time_of_day is not none
      if is_day_timed.get_or_insert(date, is_timed) != is_timed {
        fail row.mistake("only some rows of {date} have a time of day, so their order is unknown")
      }

      // No later sum is more than this one, so none of them can overflow.
      event = read_event(row, places)
      if event is :moved(movement) {
        total_grams = total_grams.checked_add(movement.grams)
          else fail row.mistake("the books' weights add up to more than can be counted")
      }

      moment = if time_of_day is some(clock) { date.at(clock) } else { date.start_of_day() }
      entries.push(Entry { book, location: row.location, time: moment, fraction, event })
    })
  }

  entries.sort_by(entry => (entry.time, entry.fraction[..]))
  entries
}

// What a row's `time` cell says. `fraction` is as in `Entry`.
data Stamp { date: time.Date, time_of_day: time.TimeOfDay? = none, fraction: Str = "" }

fn read_time(row: Row) -> Stamp {
  text = row.required("time")
  parse_time(text)
    else fail row.mistake("the time '{text}' isn't like 2026-03-02 or 2026-03-02 14:30")
}

fn parse_time(text: Str) -> Stamp? {
  (day, rest) = if text.has('T') { text.cut('T') } else { text.cut(' ') }
  date = try time.Date.parse(day)
  clock = rest else return Stamp { date }
  fraction = (clock.cut('.').1 else "").trim_end_chars("0")
  Stamp { date, time_of_day: try time.TimeOfDay.parse(clock), fraction }
}

fn read_event(row: Row, places: Places) -> Event {
  claim if succeeds { result.is_plausible() }

  action = read_action(row)
  from: From = match action {
    :empty => return :emptied(read_place(row, "from", places))
    :receive => :supplier(read_certified(row))
    :return_ if places.find(row.cell("from")) is none => :shipment(row.required("from"))
    :move | :make | :waste | :return_ | :ship => :place(read_place(row, "from", places))
  }

  to: To = match action {
    :waste => :waste
    :ship => :shipment(read_shipment(row, places))
    :return_ if row.cell("to") == supplier and from is :place(_) => :supplier
    else => :place(read_place(row, "to", places))
  }

  if from is :place(id) and to == :place(id) { fail row.mistake("'from' and 'to' are the same") }
  batch: Text? = if action.uses(:batch) { row.required("batch") } else { none }
  :moved(Movement {
    from,
    to,
    grams: read_grams(row),
    batch,
    from_batch: read_pick(row, from),
    is_return: action is :return_,
  })
}

// A cell that the action has no use for is refused, since its writer would expect it to count.
fn read_action(row: Row) -> Action {
  word = row.required("action")
  action = Action.all.first_where(each => word.equals_no_case_ascii(each.word())) else {
    known = Action.all.map(each => each.word()).join(", ")
    fail row.mistake("the action '{word}' isn't one of {known}")
  }

  for column in Column.all {
    if not action.uses(column) and row.optional(column.name) is not none {
      fail row.mistake("'{column.name}' has to be blank when the action is {action.word()}")
    }
  }

  action
}

fn read_pick(row: Row, from: From) -> Text? {
  batch = try row.optional("from_batch")
  if from is :shipment(name) {
    fail row.mistake("'from_batch' has to be blank, since '{name}' isn't a bin or a machine")
  }

  batch
}

fn read_place(row: Row, column: Str, places: Places) -> PlaceId {
  name = row.required(column)
  places.find(name) else fail row.mistake("'{name}' isn't in the note of places")
}

fn read_shipment(row: Row, places: Places) -> Text {
  name = row.required("to")
  if name == supplier or places.find(name) is not none {
    fail row.mistake("'{name}' is a place, so it can't name a shipment")
  }

  name
}

fn read_grams(row: Row) -> Grams {
  text = row.required("grams")
  if text.to_int() is some(grams) and grams >= 1 { return grams }
  fail row.mistake("the weight '{text}' isn't a whole number of grams above 0")
}

fn read_certified(row: Row) -> Int {
  text = row.cell("certified_grams")
  if text.is_empty() { return 0 }
  grams = read_grams(row)
  if text.to_int() is some(certified) and 0 <= certified <= grams { return certified }
  fail row.mistake("the certified weight '{text}' isn't a whole number of grams from 0 to {grams}")
}
