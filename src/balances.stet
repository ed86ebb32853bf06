// Adds up the weights that enter and leave each place.
import ./books { Entry, Event }
import ./parcels { Grams }
import ./places { Place, PlaceId }
import ./sheet { Mistake }

// One use of a place. It begins with a load into the empty place, and lasts until the place is
// recorded as empty, or is loaded again after giving out all that went in.
pub type Run {
  pub readonly first_entry: Size,
  pub readonly started: Moment,
  pub readonly ended: Moment,  // the time of its latest row
  pub readonly grams_in: Int = 0,
  pub readonly grams_out: Int = 0,
  pub readonly waste: Int = 0,
  pub readonly discrepancy: Int = 0,  // below 0 if more came out than went in
  is_emptied: Bool = false,
}
  claim @grams_in == @grams_out + @waste + @discrepancy

pub fn Run.new(first_entry: Size, time: Moment) -> Run {
  Run { first_entry, started: time, ended: time }
}

// Whether its discrepancy is material that's still there, as far as the books know. If so, the
// place's next load joins this run, and otherwise it begins another.
pub fn Run.is_open(self) -> Bool { not @is_emptied and @discrepancy > 0 }

pub fn Run.on_hand(self) -> Int {
  if @is_open() { @discrepancy } else { 0 }
}

// How much more came out than went in.
pub fn Run.gain(self) -> Int { max(-@discrepancy, 0) }

pub fn Run.load(edit self, time: Moment, grams: Grams) {
  self = Run { ..self, ended: time, grams_in: @grams_in + grams, discrepancy: @discrepancy + grams }
}

pub fn Run.unload(edit self, time: Moment, grams: Grams, is_waste: Bool) {
  self = Run {
    ..self,
    ended: time,
    grams_out: if is_waste { @grams_out } else { @grams_out + grams },
    waste: if is_waste { @waste + grams } else { @waste },
    discrepancy: @discrepancy - grams,
  }
}

pub type Account { pub readonly place: Place, pub readonly runs: List<Run> = [] }
  // Only a machine can gain weight.
  claim @place.kind is :machine or every run in @runs { run.discrepancy >= 0 }

pub fn Account.on_hand(self) -> Int { @runs.last()?.on_hand() else 0 }

// What's found to be missing at the end of the run that this row takes from.
pub fn Account.loss_after(self, position: Size) -> Int {
  claim result >= 0

  begun = @runs.partition_point(run => run.first_entry < position)
  run = @runs.get(begun - 1) else panic("a row only takes from a place that's been loaded")
  if run.is_emptied and run.discrepancy > 0 { run.discrepancy } else { 0 }
}

pub spec fn Account.first_entries(self) -> [Size] { @runs.map(run => run.first_entry) }

spec fn Account.is_loaded(self) -> Bool { @runs.last() is some(run) and not run.is_emptied }

spec fn Account.can_give(self, grams: Int) -> Bool {
  if @place.kind is :machine { @is_loaded() } else { grams <= @on_hand() }
}

pub spec fn Account.total_in(self) -> Int { @runs.sum(run => run.grams_in) }
pub spec fn Account.total_out(self) -> Int { @runs.sum(run => run.grams_out) }
pub spec fn Account.total_waste(self) -> Int { @runs.sum(run => run.waste) }

fn Account.load(edit self, position: Size, time: Moment, grams: Grams) {
  claim @place == old @place and @on_hand() == old @on_hand() + grams and @is_loaded()
  claim every first in @first_entries() { first == position or (old @first_entries()).has(first) }
  claim @total_in() == old @total_in() + grams
  claim @total_out() == old @total_out() and @total_waste() == old @total_waste()

  if @on_hand() == 0 { @runs.push(Run.new(position, time)) }
  @runs[@runs.size - 1].load(time, grams)
}

// A machine may give out more than it was given, as a dye bath does, but a bin may not.
fn Account.unload(edit self, entry: Entry, grams: Grams, is_waste: Bool) {
  claim @place == old @place and @first_entries() == old @first_entries()
  claim succeeds == (old self).can_give(grams)
  claim if fails Mistake(mistake) { mistake.location == entry.location }
  claim if succeeds {
    @is_loaded() and (@place.kind is :machine or @on_hand() == old @on_hand() - grams)
  }

  claim if succeeds {
    @total_in() == old @total_in()
      and @total_out() == old @total_out() + (if is_waste { 0 } else { grams })
      and @total_waste() == old @total_waste() + (if is_waste { grams } else { 0 })
  }

  if @place.kind is not :machine and grams > @on_hand() {
    fail entry.location.mistake("{grams} g leaves '{@place.name}', which holds {@on_hand()} g")
  }

  if @runs.is_empty() or @runs[@runs.size - 1].is_emptied {
    fail entry.location.mistake("{grams} g leaves '{@place.name}', which hasn't been loaded")
  }

  @runs[@runs.size - 1].unload(entry.time, grams, is_waste)
}

fn Account.empty(edit self, time: Moment) {
  claim @place == old @place and @on_hand() == 0
  claim not @is_loaded() and @first_entries() == old @first_entries()
  claim @total_in() == old @total_in()
  claim @total_out() == old @total_out() and @total_waste() == old @total_waste()

  edit run = @runs.last() else return
  run = Run { ..run, ended: if run.is_open() { time } else { run.ended }, is_emptied: true }
}

// What one row of the books says about one place.
pub spec fn recorded_in(event: Event, place: Int) -> Int {
  if event is :moved(row) and row.to is :place(to) and to == place { row.grams } else { 0 }
}

pub spec fn recorded_out(event: Event, place: Int) -> Int {
  if event is :moved(row) and row.from is :place(from) and from == place and row.to is not :waste {
    row.grams
  } else {
    0
  }
}

pub spec fn recorded_waste(event: Event, place: Int) -> Int {
  if event is :moved(row) and row.from is :place(from) and from == place and row.to is :waste {
    row.grams
  } else {
    0
  }
}

// What a bin holds after these rows: all that came in since it was found empty, less all that left.
pub spec fn in_stock(entries: [Entry], bin: Int) -> Int {
  entry = entries.last() else return 0
  if entry.event is :emptied(place) and place == bin { return 0 }
  in_stock(entries[..entries.size - 1], bin) + recorded_change(entry.event, bin)
}

pub spec fn recorded_change(event: Event, place: Int) -> Int {
  recorded_in(event, place) - recorded_out(event, place) - recorded_waste(event, place)
}

// Whether anything has gone into a machine since it was last found empty.
spec fn is_loaded(entries: [Entry], machine: Int) -> Bool {
  entry = entries.last() else return false
  if entry.event is :emptied(place) and place == machine { return false }
  recorded_in(entry.event, machine) > 0 or is_loaded(entries[..entries.size - 1], machine)
}

// Whether this row takes from a place what the earlier rows haven't put there.
spec fn overdraws(places: [Place], earlier: [Entry], entry: Entry) -> Bool {
  :moved(row) = entry.event else return false
  :place(from) = row.from else return false
  if places.get(from)?.kind == :machine {
    not is_loaded(earlier, from)
  } else {
    row.grams > in_stock(earlier, from)
  }
}

pub spec fn agree(accounts: [Account], entries: [Entry]) -> Bool {
  every place, account in accounts {
    account.total_in() == entries.sum(entry => recorded_in(entry.event, place))
      and account.total_out() == entries.sum(entry => recorded_out(entry.event, place))
      and account.total_waste() == entries.sum(entry => recorded_waste(entry.event, place))
      and (account.place.kind is :machine or account.on_hand() == in_stock(entries, place))
  }
}

pub spec fn runs_begin_with_loads(accounts: [Account], entries: [Entry]) -> Bool {
  every place, account in accounts {
    every first in account.first_entries() {
      entries.get(first) is some(entry) and recorded_in(entry.event, place) > 0
    }
  }
}

fn post(edit accounts: List<Account>, position: Size, entry: Entry) {
  claim accounts.size == old accounts.size
  claim every place, account in accounts { account.place == (old accounts)[place].place }
  claim every place, account in accounts {
    every first in account.first_entries() {
      (old accounts)[place].first_entries().has(first)
        or (first == position and recorded_in(entry.event, place) > 0)
    }
  }

  claim fails
    == (entry.event is :moved(row)
      and row.from is :place(from)
      and not ((old accounts).get(from) is some(account) and account.can_give(row.grams)))
  claim if fails Mistake(mistake) { mistake.location == entry.location }
  claim if succeeds {
    every place, account in accounts {
      account.is_loaded()
        == (entry.event != :emptied(place)
          and (recorded_in(entry.event, place) > 0 or (old accounts)[place].is_loaded()))
    }
  }

  claim if succeeds {
    every place, account in accounts {
      account.place.kind is :machine
        or account.on_hand()
          == if entry.event is :emptied(emptied) and emptied == place {
            0
          } else {
            (old accounts)[place].on_hand() + recorded_change(entry.event, place)
          }
    }
  }

  claim if succeeds {
    every place, account in accounts {
      account.total_in() == (old accounts)[place].total_in() + recorded_in(entry.event, place)
        and account.total_out()
          == (old accounts)[place].total_out() + recorded_out(entry.event, place)
        and account.total_waste()
          == (old accounts)[place].total_waste() + recorded_waste(entry.event, place)
    }
  }

  match entry.event {
    :emptied(place) => accounts[place].empty(entry.time)
    :moved(movement) => {
      if movement.from is :place(from) {
        accounts[from].unload(entry, movement.grams, movement.to is :waste)
      }

      if movement.to is :place(to) { accounts[to].load(position, entry.time, movement.grams) }
    }
  }
}

// An account for each place, in the same order.
pub fn balance(places: [Place], entries: [Entry]) -> List<Account> {
  // Every gram that the books record is counted once, at its own place and under its own heading.
  claim if succeeds { result.size == places.size and agree(result, entries) }
  claim if succeeds {
    every place, account in result { account.place == places[place] }
  }

  claim if succeeds { runs_begin_with_loads(result, entries) }

  // Books are refused just when a row takes what isn't there, and the mistake names such a row.
  claim if succeeds {
    every at, entry in entries { not overdraws(places, entries[..at], entry) }
  }

  claim if fails Mistake(mistake) {
    any at, entry in entries {
      overdraws(places, entries[..at], entry) and mistake.location == entry.location
    }
  }

  // So no bin ever holds less than nothing.
  claim if succeeds {
    every count in 0..=entries.size {
      every bin, place in places {
        place.kind is :machine or in_stock(entries[..count], bin) >= 0
      }
    }
  }

  var accounts = places.map(place => Account { place })
  for position, entry in entries {
    invariant accounts.size == places.size and agree(accounts, entries[..position])
    invariant every place, account in accounts {
      account.is_loaded() == is_loaded(entries[..position], place)
    }

    invariant runs_begin_with_loads(accounts, entries)

    post(edit accounts, position, entry)
  }

  accounts
}
