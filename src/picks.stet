// Works out which grams are held for the rows that pick, and which ages the picks leave in doubt.
// It refuses picks that can't be met.
import ./books { Entry, Movement }
import ./parcels { Grams }
import ./places { Place, PlaceId }
import ./sheet { Mistake }

// What later rows pick of one load, and the position of the last of them.
pub data Hold { grams: Grams, last_pick: Size }

// The hold on each load that's picked from, by the position of the row that put it in.
pub type Holds = Map<Size, Hold>

// A pick from an oldest-first bin may have been of any load with its label, so all that came in
// from the first of them to the last is equally old. `span_starts` has the time at which such a
// span began, by the position of each row that puts in later in it.
pub data Effects { holds: Holds = Map(), span_starts: Map<Size, Moment> = Map() }

fn held_of(holds: Holds, load: Size) -> Int { holds.get(load)?.grams else 0 }

// `row` is the position of the entry that put it in.
data Load { row: Size, unpicked: Grams }

// The times of the first and the last load with one label, and those that can still be picked,
// oldest first.
data Labeled { first: Moment, last: Moment, loads: List<Load> = [] }

// The rows of a bin since it was last empty, or of a machine's run. No label outlasts it.
type Stretch {
  rows: List<Size> = [],
  balance: Int = 0,  // below 0 if more came out than went in
  labeled: Map<Text, Labeled> = Map(),
  span_ends: Map<Moment, Moment> = Map(),  // by their starts
}

type Plan {
  places: [Place],
  entries: [Entry],
  stretches: List<Stretch>,  // each place's latest
  holds: Holds = Map(),
  span_starts: Map<Size, Moment> = Map(),
}

// The answer is only complete for books that balance.
pub fn effects(places: [Place], entries: [Entry]) -> Effects {
  if not entries.any(entry => entry.event is :moved(row) and row.picks()) { return Effects {} }

  var plan = Plan { places, entries, stretches: places.map(_ => Stretch {}) }
  for at, entry in entries {
    match entry.event {
      :emptied(place) => plan.end_stretch(place)
      :moved(row) => {
        // The balancing refuses this row. Later picks may only look wrong because of it.
        if not row.picks() and plan.overdraws_bin(row) { return Effects {} }
        if row.from is :place(place) { plan.take_out(place, at, row) }
        if row.to is :place(place) { plan.put_in(place, at, row) }
      }
    }
  }

  for place in 0..places.size { plan.end_stretch(place) }
  Effects { holds: plan.holds, span_starts: plan.span_starts }
}

fn Plan.is_bin(self, place: PlaceId) -> Bool { @places[place].kind is not :machine }

fn Plan.overdraws_bin(self, row: Movement) -> Bool {
  row.from is :place(place) and @is_bin(place) and row.grams > @stretches[place].balance
}

fn Plan.put_in(edit self, place: PlaceId, at: Size, row: Movement) {
  // A machine's run goes on after it has given out all that went in, until it's loaded again.
  if @stretches[place].balance <= 0 { @end_stretch(place) }

  edit stretch = @stretches[place]
  stretch.rows.push(at)
  stretch.balance += row.grams
  if row.label() is some(label) {
    now = @entries[at].time
    edit labeled = stretch.labeled.get_or_insert(label, Labeled { first: now, last: now })
    labeled.last = now
    labeled.loads.push(Load { row: at, unpicked: row.grams })
  }
}

fn Plan.take_out(edit self, place: PlaceId, at: Size, row: Movement) {
  if row.from_batch is some(batch) {
    @pick(place, at, batch, row.grams)
    if @places[place].kind is :oldest_first { @stretches[place].add_span(batch) }
  }

  edit stretch = @stretches[place]
  stretch.rows.push(at)
  stretch.balance -= row.grams
  if stretch.balance <= 0 and @is_bin(place) { @end_stretch(place) }
}

// Holds these grams in the newest loads that have the label.
fn Plan.pick(edit self, place: PlaceId, at: Size, batch: Str, grams: Grams) {
  edit labeled = @stretches[place].labeled.get(batch) else fail @too_much(place, at, batch, 0)
  var wanted: Int = grams
  while wanted > 0 {
    newest = labeled.loads.pop() else fail @too_much(place, at, batch, grams - wanted)
    taken = min(wanted, newest.unpicked)
    if taken < newest.unpicked {
      labeled.loads.push(Load { ..newest, unpicked: newest.unpicked - taken })
    }

    @holds[newest.row] = Hold { grams: held_of(@holds, newest.row) + taken, last_pick: at }
    wanted -= taken
  }
}

fn Stretch.add_span(edit self, batch: Str) {
  labeled = @labeled.get(batch) else panic("it has just been picked")
  if labeled.first == labeled.last { return }
  edit end = @span_ends.get_or_insert(labeled.first, labeled.last)
  end = max(end, labeled.last)
}

fn Plan.row_at(self, at: Size) -> read Movement {
  :moved(row) = @entries[at].event else panic("a stretch only has rows that move something")
  row
}

// Only now are all its holds known, and with them what was left for the rows that don't pick.
fn Plan.end_stretch(edit self, place: PlaceId) {
  stretch = replace(edit @stretches[place], Stretch {})
  gain = if @is_bin(place) { 0 } else { max(-stretch.balance, 0) }
  var not_held = gain
  for at in stretch.rows {
    row = @row_at(at)
    if row.to == :place(place) {
      not_held += row.grams - held_of(@holds, at)
    } else if not row.picks() {
      if row.grams > not_held { fail @shortage(place, stretch, at, row.grams, not_held) }
      not_held -= row.grams
    }
  }

  @join_spans(place, stretch)
}

// Spans that share a time are one.
fn Plan.join_spans(edit self, place: PlaceId, stretch: Stretch) {
  if stretch.span_ends.is_empty() { return }
  var start = @entries[stretch.rows[0]].time, end = start
  for at in stretch.rows {
    now = @entries[at].time
    if now > end { start = now }
    end = max(end, stretch.span_ends.get(now) else now)
    if start < now and @row_at(at).to == :place(place) { @span_starts[at] = start }
  }
}

fn Plan.too_much(self, place: PlaceId, at: Size, batch: Str, could: Int) -> Mistake {
  pick = "{@row_at(at).grams} g of '{batch}' is picked from '{@places[place].name}'"
  @entries[at].location.mistake("{pick}, where {could} g of it could be picked")
}

fn Plan.shortage(
  self,
  place: PlaceId,
  stretch: Stretch,
  at: Size,
  grams: Grams,
  not_held: Int,
) -> Mistake {
  loads = stretch.rows.filter(load => load < at and @row_at(load).to == :place(place))
  picks = loads.filter_map(load => @holds.get(load)?.last_pick)
  later = picks.filter(pick => pick > at).min() else panic("what the row lacks is there, but held")
  taking = "{grams} g leaves '{@places[place].name}', where {not_held} g isn't held"
  @entries[at].location.mistake(
    "{taking}. The rest is held for later picks, such as {@entries[later].location.text()}"
  )
}
