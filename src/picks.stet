// Works out which grams are held for the rows that pick, and which ages the picks leave in doubt.
// It refuses picks that can't be met, and an overdrawn bin, after which none can be judged.
import ./balances { Run }
import ./books { Entry, Movement }
import ./parcels { Grams }
import ./places { Place, PlaceId }
import ./sheet { Mistake }

// What later rows pick of one load, and the position of the last of them.
pub data Hold { grams: Grams, last_pick: Size }

// Both tables are by the position of the row that put a load in.
//
// A pick from an oldest-first bin may have been of any load with its label, so all that came in
// from the first of them to the last is equally old. `span_starts` has the time at which such a
// span began, for each load that came later in it.
pub data Effects { holds: Map<Size, Hold> = Map(), span_starts: Map<Size, Moment> = Map() }

pub fn Effects.held_of(self, load: Size) -> Int { @holds.get(load)?.grams else 0 }

// `row` is the position of the entry that put it in.
data Load { row: Size, unpicked: Grams }

// The times of the first and the last load with one label, and those that can still be picked,
// oldest first.
data Labeled { first: Moment, last: Moment, loads: List<Load> = [] }

// One run of a bin or a machine, with what the picks need to know of it. No label outlasts it.
type Stretch {
  run: Run,
  rows: List<Size> = [],
  labeled: Map<Text, Labeled> = Map(),
  span_ends: Map<Moment, Moment> = Map(),  // by their starts
}

type Plan {
  places: [Place],
  entries: [Entry],
  stretches: List<Stretch?>,  // each place's latest, until it's settled
  effects: Effects = Effects {},
}

// This follows the runs as it goes, since a pick may be at fault in books that don't balance.
pub fn effects(places: [Place], entries: [Entry]) -> Effects {
  if not entries.any(entry => entry.event is :moved(row) and row.picks()) { return Effects {} }

  var plan = Plan { places, entries, stretches: List.filled(places.size, none) }
  for at, entry in entries {
    match entry.event {
      :emptied(place) => plan.settle(place)
      :moved(row) => {
        if row.from is :place(place) { plan.take_out(place, at, row) }
        if row.to is :place(place) { plan.put_in(place, at, row) }
      }
    }
  }

  for place in 0..places.size { plan.settle(place) }
  plan.effects
}

fn Plan.is_bin(self, place: PlaceId) -> Bool { @places[place].kind is not :machine }

fn Plan.on_hand(self, place: PlaceId) -> Int { @stretches[place]?.run.on_hand() else 0 }

fn Plan.put_in(edit self, place: PlaceId, at: Size, row: Movement) {
  now = @entries[at].time
  if @on_hand(place) == 0 {
    @settle(place)
    @stretches[place] = Stretch { run: Run.new(at, now) }
  }

  edit stretch = @stretches[place] else panic("the place has an open run, or has just begun one")
  stretch.rows.push(at)
  stretch.run.load(now, row.grams)
  if row.label() is some(label) {
    edit labeled = stretch.labeled.get_or_insert(label, Labeled { first: now, last: now })
    labeled.last = now
    labeled.loads.push(Load { row: at, unpicked: row.grams })
  }
}

fn Plan.take_out(edit self, place: PlaceId, at: Size, row: Movement) {
  if row.from_batch is some(batch) {
    @pick(place, at, batch, row.grams)
  } else if @is_bin(place) and row.grams > @on_hand(place) {
    // Later picks may only look wrong because of this row.
    fail @overdraft()
  }

  // A machine that isn't loaded has nothing that's held, so taking from it affects no pick.
  edit stretch = @stretches[place] else return
  stretch.rows.push(at)
  stretch.run.unload(@entries[at].time, row.grams, row.to is :waste)

  // A machine may yet give out a gain, but a bin's run is over with its last gram.
  if not stretch.run.is_open() and @is_bin(place) { @settle(place) }
}

// Holds these grams in the newest loads that have the label.
fn Plan.pick(edit self, place: PlaceId, at: Size, batch: Str, grams: Grams) {
  edit stretch = @stretches[place] else fail @too_much(place, at, batch, 0)
  edit labeled = stretch.labeled.get(batch) else fail @too_much(place, at, batch, 0)
  var wanted: Int = grams
  while wanted > 0 {
    newest = labeled.loads.pop() else fail @too_much(place, at, batch, grams - wanted)
    taken = min(wanted, newest.unpicked)
    if taken < newest.unpicked {
      labeled.loads.push(Load { ..newest, unpicked: newest.unpicked - taken })
    }

    held = @effects.held_of(newest.row) + taken
    @effects.holds[newest.row] = Hold { grams: held, last_pick: at }
    wanted -= taken
  }

  if @places[place].kind is :oldest_first { stretch.add_span(batch) }
}

fn Stretch.add_span(edit self, batch: Str) {
  labeled = @labeled.get(batch) else panic("it has just been picked")
  if labeled.first == labeled.last { return }
  edit end = @span_ends.get_or_insert(labeled.first, labeled.last)
  end = max(end, labeled.last)
}

fn Plan.row_at(self, at: Size) -> read Movement {
  :moved(row) = @entries[at].event else panic("a stretch only has rows that move something")
  row
}

// Closes the place's stretch, and does the two jobs that have to wait until all its picks are
// known.
fn Plan.settle(edit self, place: PlaceId) {
  stretch = @stretches[place].take() else return
  @refuse_shortage(place, stretch)
  @join_spans(place, stretch)
}

// The rows that don't pick have to make do with what isn't held.
fn Plan.refuse_shortage(self, place: PlaceId, stretch: Stretch) {
  var not_held = if @is_bin(place) { 0 } else { stretch.run.gain() }
  for at in stretch.rows {
    row = @row_at(at)
    if row.to == :place(place) {
      not_held += row.grams - @effects.held_of(at)
    } else if not row.picks() {
      if row.grams > not_held { fail @shortage(place, stretch, at, row.grams, not_held) }
      not_held -= row.grams
    }
  }
}

// Spans that share a time are one.
fn Plan.join_spans(edit self, place: PlaceId, stretch: Stretch) {
  if stretch.span_ends.is_empty() { return }
  var start = stretch.run.started, end = start
  for at in stretch.rows {
    now = @entries[at].time
    if now > end { start = now }
    end = max(end, stretch.span_ends.get(now) else now)
    if start < now and @row_at(at).to == :place(place) { @effects.span_starts[at] = start }
  }
}

// The balancing names the first row that takes what isn't there, which may be an earlier one.
fn Plan.overdraft(self) -> Mistake {
  _ = balances.balance(@places, @entries) catch e { return e }
  panic("the balancing refuses books that overdraw a bin")
}

fn Plan.too_much(self, place: PlaceId, at: Size, batch: Str, could: Int) -> Mistake {
  pick = "{@row_at(at).grams} g of '{batch}' is picked from '{@places[place].name}'"
  @entries[at].location.mistake("{pick}, where {could} g of it could be picked")
}

fn Plan.shortage(
  self,
  place: PlaceId,
  stretch: Stretch,
  at: Size,
  grams: Grams,
  not_held: Int,
) -> Mistake {
  loads = stretch.rows.filter(load => load < at and @row_at(load).to == :place(place))
  picks = loads.filter_map(load => @effects.holds.get(load)?.last_pick)
  later = picks.filter(pick => pick > at).min() else panic("what the row lacks is there, but held")
  taking = "{grams} g leaves '{@places[place].name}', where {not_held} g isn't held"
  @entries[at].location.mistake(
    "{taking}. The rest is held for later picks, such as {@entries[later].location.text()}"
  )
}
