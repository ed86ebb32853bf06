// Follows the material through the books, row by row, and builds its history.
import ./balances { Account }
import ./books { Entry, Movement }
import ./parcels { Grams, History, Label, ParcelId, Part }
import ./places { Place }
import ./sheet { Location }
import ./stock { Stock }

// `made_in` is none for a lot that came from a supplier.
pub data Batch { parcel: ParcelId, made_in: Text?, location: Location }

// Its parcel is all that was shipped, including what came back later.
pub data Shipment { parcel: ParcelId, grams: Grams, returned: Int = 0 }

pub type Ancestry {
  pub readonly history: History,
  pub readonly batches: Map<Text, Batch>,
  pub readonly shipments: Map<Text, Shipment>,
  pub readonly accounts: List<Account>,
  pub readonly entries: ProofOnly<List<Entry>>,  // the rows that were followed
}
  claim balances.agree(@accounts, @entries)

// The factory, partway through the books.
type Factory {
  history: History = History.new(),
  batches: Map<Text, Batch> = Map(),
  shipments: Map<Text, Shipment> = Map(),
  stocks: List<Stock>,
}

// The entries have to be in order of time, as `books.read` leaves them.
pub fn follow(places: [Place], entries: [Entry]) -> Ancestry {
  claim if succeeds { result.entries == entries }
  claim if succeeds { result.accounts.map(account => account.place) == places }

  accounts = balances.balance(places, entries)
  gains = gains_by_first_entry(accounts)
  var factory = Factory { stocks: places.map(place => Stock.new(place.kind.order)) }
  for position, entry in entries {
    match entry.event {
      :emptied(place) => factory.stocks[place].clear()
      :moved(movement) => {
        load = factory.pick_up(entry, movement)
        factory.record_batch(places, entry, movement, load)
        factory.put_down(entry, movement, load, gains.get(position))
      }
    }
  }

  Factory { history, batches, shipments, .. } = take factory
  Ancestry { history, batches, shipments, accounts, entries: proof_only(entries) }
}

// A gain only shows at the end of a run, but may be in anything that the run gave out. So it goes
// in with the run's first load. Adding it to the last batch would overstate what the others must
// hold.
fn gains_by_first_entry(accounts: [Account]) -> Map<Int, Grams> {
  var gains = Map<Int, Grams>()
  for account in accounts {
    for run in account.runs {
      if run.discrepancy < 0 { gains[run.first_entry] = -run.discrepancy }
    }
  }

  gains
}

fn Factory.pick_up(edit self, entry: Entry, movement: Movement) -> Part {
  parts: List<Part> = match movement.from {
    :supplier(certified) => {
      name = movement.batch else panic("a lot that's received has a name")
      return @history.introduce(:lot(name, certified), entry.time, movement.grams)
    }
    :place(place) => @stocks[place].draw(movement.grams)
    :shipment(name) => [@take_back(entry, name, movement.grams)]
  }

  label: Label = if movement.batch is some(name) { :made(name) } else { :unnamed }

  // allow(slow-guard): each part is looked at once.
  @history.combine(label, entry.time, parts)
}

fn Factory.take_back(edit self, entry: Entry, name: Str, grams: Grams) -> Part {
  edit shipment = @shipments.get(name)
    else fail entry.location.mistake("'{name}' is neither a place nor an earlier shipment")
  still_out = shipment.grams - shipment.returned
  if grams > still_out {
    fail entry.location.mistake("{grams} g comes back from '{name}', of which {still_out} g is out")
  }

  shipment.returned += grams
  Part { parcel: shipment.parcel, grams }
}

fn Factory.record_batch(edit self, places: [Place], entry: Entry, movement: Movement, load: Part) {
  name = movement.batch else return
  if @batches.get(name) is some(earlier) {
    fail entry.location.mistake("the batch '{name}' was already named at {earlier.location.text()}")
  }

  made_in: Text? = if movement.from is :place(place) { places[place].name } else { none }
  @batches[name] = Batch { parcel: load.parcel, made_in, location: entry.location }
}

fn Factory.put_down(edit self, entry: Entry, movement: Movement, load: Part, gain: Grams?) {
  match movement.to {
    :place(place) => {
      @stocks[place].add(edit @history, load)
      if gain is some(grams) {
        gained = @history.introduce(:gain, entry.time, grams)
        @stocks[place].add(edit @history, gained)
      }
    }
    :shipment(name) => @ship(entry, name, load)
    :waste | :supplier => {}
  }
}

fn Factory.ship(edit self, entry: Entry, name: Str, load: Part) {
  var whole = load
  if @shipments.get(name) is some(earlier) {
    // What came back could go out again, and the shipment would then count the same grams twice.
    if earlier.returned > 0 {
      fail entry.location.mistake("part of '{name}' has come back, so this needs a new shipment")
    }

    so_far = Part { parcel: earlier.parcel, grams: earlier.grams }

    // allow(slow-guard): it looks at two parts.
    whole = @history.combine(:unnamed, entry.time, [so_far, load])
  }

  @shipments[name] = Shipment { parcel: whole.parcel, grams: whole.grams }
}
