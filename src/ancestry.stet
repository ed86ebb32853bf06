// Follows the material through the books, row by row, and builds its history.
part proofs/ancestry

import ./balances { Account }
import ./books { Delivery, Entry, Event, Movement, To }
import ./lots { Lot, SplitLots }
import ./parcels { Grams, History, Label, Parcel, ParcelId, Part, grams_of }
import ./picks
import ./places { Place, PlaceId }
import ./reserve { Reserve }
import ./routes
import ./stock { Stock }

// `made_in` is none for a lot that came from a supplier. `row` is the position of the first entry
// that names it.
pub data Batch { parcel: ParcelId, made_in: Text?, row: Size }

// Its parcel is all that was shipped, including what came back later.
pub data Shipment { parcel: ParcelId, grams: Grams, returned: Int = 0 }

pub type Ancestry {
  pub readonly history: History,
  pub readonly batches: Map<Text, Batch>,
  pub readonly split_lots: SplitLots,
  pub readonly shipments: Map<Text, Shipment>,
  pub readonly accounts: List<Account>,
  pub readonly places: ProofOnly<List<Place>>,
  pub readonly entries: ProofOnly<List<Entry>>,  // the rows that were followed
}
  claim @accounts.map(account => account.place) == @places
  claim balances.agree(@accounts, @entries)
  claim books.are_in_order(@entries)
  claim lots.agree(@split_lots, @entries)
  claim every entry in @entries { not lots.is_uneven_pick(@entries, entry) }
  claim batches_agree(@batches, @split_lots, @history, @entries)
  claim shipments_agree(@shipments, @history, @entries)
  // Nothing is in a batch or a shipment unless the rows give it a route there.
  claim batches_have_routes(@batches, @history, @places, @entries)
  claim shipments_have_routes(@shipments, @history, @places, @entries)

// Whether a parcel has the name that this row gives it, and for a lot, its certified weight.
spec fn has_label_of(parcel: Parcel, event: Event) -> Bool {
  :moved(row) = event else return false
  name = row.batch else return parcel.label is :unnamed
  parcel.label
    == if row.from is :supplier(certified) { Label.lot(name, certified) } else { Label.made(name) }
}

// The batches are just those that the rows name, each with the time of its first row. Only a lot
// may have more rows. It then has their totals, and any other batch has the weight of its one row.
pub spec fn batches_agree(
  batches: Map<Text, Batch>,
  split_lots: SplitLots,
  history: History,
  entries: [Entry],
) -> Bool {
  (every name, batch in batches {
    batch.row < entries.size
      and entries[batch.row].names(name)
      and history.parcels.get(batch.parcel) is some(parcel)
      and parcel.time == entries[batch.row].time
      and if entries[batch.row].delivers(name) and split_lots.get(name) is some(lot) {
        parcel.label == Label.lot(name, lot.certified) and parcel.grams == lot.grams
      } else {
        has_label_of(parcel, entries[batch.row].event)
          and parcel.grams == entries[batch.row].grams()
      }
  })
    and every at, entry in entries {
      if entry.event is :moved(row) and row.batch is some(name) {
        batches.get(name) is some(batch)
          and (batch.row == at
            or (batch.row < at and entry.delivers(name) and entries[batch.row].delivers(name)))
      }
    }
}

pub spec fn named_grams(entries: [Entry], name: Text) -> Int {
  entries.sum(entry => if entry.names(name) { entry.grams() } else { 0 })
}

pub spec fn shipped(entries: [Entry], name: Text) -> Int {
  entries.sum(entry => if entry.goes_to(:shipment(name)) { entry.grams() } else { 0 })
}

pub spec fn last_shipped(entries: [Entry], name: Text) -> Moment? {
  entry = try entries.last()
  if entry.goes_to(:shipment(name)) {
    entry.time
  } else {
    last_shipped(entries[..entries.size - 1], name)
  }
}

// The shipments are just those that the rows name. Each weighs all that was shipped in it, and has
// the time of its last row.
pub spec fn shipments_agree(
  shipments: Map<Text, Shipment>,
  history: History,
  entries: [Entry],
) -> Bool {
  every name: Text {
    if shipments.get(name) is some(shipment) {
      shipment.grams == shipped(entries, name)
        and last_shipped(entries, name) is some(time)
        and history.is_parcel_of(shipment.parcel, time, shipment.grams)
    } else {
      shipped(entries, name) == 0
    }
  }
}

pub spec fn batches_have_routes(
  batches: Map<Text, Batch>,
  history: History,
  places: [Place],
  entries: [Entry],
) -> Bool {
  every _, batch in batches {
    every source: Text {
      if history.may_contain(batch.parcel, source) {
        batch.row < entries.size
          and routes.may_move(places, entries[..batch.row], entries[batch.row], source)
      }
    }
  }
}

pub spec fn shipments_have_routes(
  shipments: Map<Text, Shipment>,
  history: History,
  places: [Place],
  entries: [Entry],
) -> Bool {
  every name, shipment in shipments {
    every source: Text {
      if history.may_contain(shipment.parcel, source) {
        routes.may_hold(places, entries, :shipment(name), source)
      }
    }
  }
}

type Undelivered = Int where it >= 0

// The factory, partway through the books.
type Factory {
  history: History = History.new(),
  batches: Map<Text, Batch> = Map(),
  shipments: Map<Text, Shipment> = Map(),
  split_lots: SplitLots,
  // What's still to come of each split lot, by its parcel. No answer depends on it. It's kept for
  // the proof that no gram is used twice, which rests on the guard that keeps it from going
  // below 0.
  undelivered: Map<ParcelId, Undelivered> = Map(),
  stocks: List<Stock>,  // what isn't held
  reserves: List<Reserve>,
}

type Loss = Int where it >= 0

// What later rows show about one row's load.
data Hindsight {
  loss: Loss,     // what its source is next found to lack, which it may have passed over
  held: Int,      // how much of it later rows pick
  since: Moment,  // the rest is as old as all that came into its place from this time on
  gain: Grams?,   // what the run that it begins turns out to gain
}

pub fn follow(places: [Place], entries: [Entry]) -> Ancestry {
  proved require books.are_in_order(entries)
  proved require every entry in entries { entry.event.is_plausible() }

  claim if succeeds { result.places == places and result.entries == entries }

  split_lots = lots.find_split(entries)
  lots.refuse_uneven_picks(split_lots, entries)

  // This comes before the balancing, since it can say more about a pick that overdraws its place.
  picked = picks.effects(places, entries)
  accounts = balances.balance(places, entries)
  gains = gains_by_first_entry(accounts)
  prove every at, _ in gains { fills_no_bin(places, entries[at]) }
  var factory = Factory {
    split_lots,
    stocks: places.map(place => Stock.new(place.kind.order)),
    reserves: places.map(_ => Reserve.new()),
  }

  for position in 0..entries.size {
    invariant every entry in entries[position..] { factory.is_at(entry.time) }
    invariant lots.agree(factory.split_lots, entries)
    invariant factory.has_recorded(entries[..position])
    invariant factory.has_stocks_for(places, entries[..position])
    invariant factory.has_routes(places, entries[..position])
    invariant batches_have_routes(factory.batches, factory.history, places, entries[..position])
    invariant every id: ParcelId { factory.loose(id) >= 0 }

    factory.follow_row(places, entries, position, Hindsight {
      loss: loss_at_source(accounts, entries, position),
      held: picked.held_of(position),
      since: picked.span_starts.get(position) else entries[position].time,
      gain: gains.get(position),
    })
  }

  Ancestry {
    history: take factory.history,
    batches: take factory.batches,
    split_lots: take factory.split_lots,
    shipments: take factory.shipments,
    accounts,
    places: proof_only(places),
    entries: proof_only(entries),
  }
}

// A gain only shows at the end of a run, but may be in anything that the run gave out. So it goes
// in with the run's first load. Adding it to the last batch would overstate what the others must
// hold.
fn gains_by_first_entry(accounts: [Account]) -> Map<Size, Grams> {
  claim every at, _ in result {
    any account in accounts {
      account.place.kind is :machine and account.first_entries().has(at)
    }
  }

  var gains = Map<Size, Grams>()
  for account in accounts {
    for run in account.runs {
      if run.gain() > 0 { gains[run.first_entry] = run.gain() }
    }
  }

  gains
}

// A loss only shows when a place is found empty, but may have happened at any time since it last
// was. So it counts for every row that took from the place in between.
fn loss_at_source(accounts: [Account], entries: [Entry], at: Size) -> Loss {
  :moved(movement) = entries[at].event else return 0
  if movement.from is :place(place) { accounts[place].loss_after(at) } else { 0 }
}

fn Factory.follow_row(
  edit self,
  places: [Place],
  entries: [Entry],
  at: Size,
  hindsight: Hindsight,
) {
  require at < entries.size
  proved require entries[at].event.is_plausible()
  proved require books.are_in_order(entries) and lots.agree(@split_lots, entries)
  proved require hindsight.gain is none or fills_no_bin(places, entries[at])
  proved require @is_at(entries[at].time) and @has_recorded(entries[..at])
  proved require @has_stocks_for(places, entries[..at]) and @has_routes(places, entries[..at])
  proved require batches_have_routes(@batches, @history, places, entries[..at])
  proved require every id: ParcelId { @loose(id) >= 0 }

  claim identical(@split_lots, old @split_lots)
  claim if succeeds { @is_at(entries[at].time) }
  claim if succeeds { @has_recorded(entries[..at + 1]) }
  claim if succeeds { @has_stocks_for(places, entries[..at + 1]) }
  claim if succeeds { @has_routes(places, entries[..at + 1]) }
  claim if succeeds {
    batches_have_routes(@batches, @history, places, entries[..at + 1])
  }

  claim if succeeds {
    every id: ParcelId { @loose(id) >= 0 }
  }

  entry = entries[at]
  match entry.event {
    :emptied(place) => {
      @stocks[place].clear()
      @reserves[place] = Reserve.new()
    }
    :moved(movement) => {
      load = @collect(places, entries, at, movement, hindsight.loss)
      @put_down(entry, movement, load, hindsight)
    }
  }
}

// Gets what this row moves from wherever it comes from, and records the batch that it names.
fn Factory.collect(
  edit self,
  places: [Place],
  entries: [Entry],
  at: Size,
  movement: Movement,
  loss: Loss,
) -> Part {
  proved require at < entries.size and entries[at].event == :moved(movement)
  proved require movement.is_plausible()
  proved require books.are_in_order(entries) and lots.agree(@split_lots, entries)
  proved require @is_at(entries[at].time) and @has_recorded(entries[..at])
  proved require @has_routes(places, entries[..at])
  proved require batches_have_routes(@batches, @history, places, entries[..at])
  proved require every id: ParcelId { @loose(id) >= 0 }

  claim identical(@split_lots, old @split_lots) and @stocks.size == old @stocks.size
  claim every id, stock in @stocks { stock.order == (old @stocks)[id].order }
  claim if succeeds {
    batches_agree(@batches, @split_lots, @history, entries[..at + 1])
  }

  claim if succeeds { shipments_agree(@shipments, @history, entries[..at]) }
  claim if succeeds { @has_routes(places, entries[..at]) }
  claim if succeeds {
    batches_have_routes(@batches, @history, places, entries[..at + 1])
  }

  claim if succeeds {
    @is_at(entries[at].time)
      and @history.has_by(result.parcel, entries[at].time)
      and result.grams == movement.grams
      and (movement.to is :place(_)
        or @history.is_parcel_of(result.parcel, entries[at].time, result.grams))
  }

  claim if succeeds {
    every id: ParcelId { @loose(id) >= result.grams_of(id) }
  }

  claim if succeeds {
    every id in 0..@stocks.size {
      @grams_in(id)
        == (old self).grams_in(id)
          - if movement.from is :place(from) and from == id { movement.grams } else { 0 }
    }
  }

  claim if succeeds {
    every source: Text {
      if @history.may_contain(result.parcel, source) {
        routes.may_move(places, entries[..at], entries[at], source)
      }
    }
  }

  entry = entries[at]
  if movement.from is :supplier(_) {
    received = @receive(entries, at)
    prove batches_have_routes(@batches, @history, places, entries[..at + 1])
    return received
  }

  load = @withdraw(entry, movement, loss)
  prove every source: Text {
    if @history.may_contain(load.parcel, source) {
      routes.may_move(places, entries[..at], entry, source)
    }
  }

  if movement.batch is some(name) {
    made_in: Text? = if movement.from is :place(place) { places[place].name } else { none }
    @record_batch(entries, name, Batch { parcel: load.parcel, made_in, row: at })
  }

  load
}

// Every lot comes in here. The whole of it is one parcel, which links lead to, but a split lot's
// grams only come in by their own rows.
fn Factory.receive(edit self, entries: [Entry], at: Size) -> Part {
  proved require at < entries.size and entries[at].event.is_plausible()
  proved require books.are_in_order(entries) and lots.agree(@split_lots, entries)
  proved require @is_at(entries[at].time)
    and batches_agree(@batches, @split_lots, @history, entries[..at])
  proved require every id: ParcelId { @loose(id) >= 0 }

  claim @holds_nothing_new(old self)
  claim if succeeds {
    batches_agree(@batches, @split_lots, @history, entries[..at + 1])
  }

  claim if succeeds {
    @is_at(entries[at].time)
      and @history.has_by(result.parcel, entries[at].time)
      and result.grams == entries[at].grams()
  }

  claim if succeeds {
    every id: ParcelId { @loose(id) >= result.grams_of(id) }
  }

  // The load is only of its lot, and that's the only batch that may be new. It's made of no other.
  claim if succeeds {
    entries[at].event is :moved(row)
      and row.batch is some(name)
      and @batches.get(name) is some(batch)
      and @history.passes_on_to(result.parcel, batch.parcel)
  }

  claim if succeeds {
    every other, batch in @batches {
      (old @batches).get(other) == batch
        or (batch.row == at and every source: Text {
          if @history.may_contain(batch.parcel, source) { entries[at].names(source) }
        })
    }
  }

  // A lot that isn't split is the load itself.
  claim if succeeds
      and entries[at].delivery() is some(delivery)
      and not @split_lots.has(delivery.lot) {
    @history.is_parcel_of(result.parcel, entries[at].time, delivery.grams)
      and has_label_of(@history.parcels[result.parcel], entries[at].event)
  }

  now = entries[at].time
  delivery = entries[at].delivery() else panic("a lot that's received has a name")
  lot = @split_lots.get(delivery.lot) else Lot.new(at, delivery)
  if at == lot.first_row {
    whole = @history.introduce(:lot(delivery.lot, lot.certified), now, lot.grams)
    @record_batch(entries, delivery.lot, Batch { parcel: whole.parcel, made_in: none, row: at })
    if lot.deliveries == 1 { return whole }
    @undelivered[whole.parcel] = whole.grams
  } else {
    prove entries[..at][lot.first_row].delivers(delivery.lot)
  }

  @split_off(now, delivery, lot)
}

// Takes one delivery's grams out of what's still to come of its lot.
fn Factory.split_off(edit self, now: Moment, delivery: Delivery, lot: Lot) -> Part {
  proved require 0 <= delivery.certified <= delivery.grams and @is_at(now)
  proved require @batches.get(delivery.lot) is some(batch) and @history.has_by(batch.parcel, now)
  proved require every id: ParcelId { @loose(id) >= 0 }

  claim @history.continues(old @history) and @is_at(now) and @history.has_by(result.parcel, now)
  claim result.grams == delivery.grams
  claim @batches.get(delivery.lot) is some(batch)
    and @history.passes_on_to(result.parcel, batch.parcel)
  claim every id: ParcelId { @loose(id) >= result.grams_of(id) }

  // Unless all the lot's grams are alike, a delivery has its own row's time and certified weight.
  claim if not lot.is_uniform() {
    @history.is_parcel_of(result.parcel, now, delivery.grams)
      and @history.parcels[result.parcel].label == :delivery(delivery.certified)
  }

  part = Part { parcel: @parcel_of(delivery.lot), grams: delivery.grams }
  @undelivered[part.parcel] -= part.grams

  // Only such a lot can be picked, and what's held has to be of its batch's own parcel.
  if lot.is_uniform() { return part }
  prove every id: ParcelId { @loose(id) >= part.grams_of(id) }
  @history.combine(:delivery(delivery.certified), now, [part])
}

// Takes a load out of the place or the shipment that it's in.
fn Factory.withdraw(edit self, entry: Entry, movement: Movement, loss: Loss) -> Part {
  proved require movement.from is not :supplier(_) and movement.is_plausible()
  proved require @is_at(entry.time) and every id: ParcelId { @loose(id) >= 0 }

  claim @holds_nothing_new(old self) and identical(@batches, old @batches)
  claim every name: Text {
    @shipments.get(name)?.parcel == (old @shipments).get(name)?.parcel
      and @shipments.get(name)?.grams == (old @shipments).get(name)?.grams
  }

  claim if succeeds {
    @is_at(entry.time)
      and @history.has_by(result.parcel, entry.time)
      and result.grams == movement.grams
  }

  claim if succeeds {
    every id: ParcelId { @loose(id) >= result.grams_of(id) }
  }

  claim if succeeds and not movement.keeps_label() {
    @history.is_parcel_of(result.parcel, entry.time, movement.grams)
      and has_label_of(@history.parcels[result.parcel], :moved(movement))
  }

  claim if succeeds {
    every id in 0..@stocks.size {
      @grams_in(id)
        == (old self).grams_in(id)
          - if movement.from is :place(from) and from == id { movement.grams } else { 0 }
    }
  }

  // A row that picks moves only that batch.
  claim if succeeds and movement.from is :place(_) and movement.from_batch is some(name) {
    @batches.get(name) is some(batch)
      and if movement.keeps_label() {
        result.parcel == batch.parcel
      } else {
        @history.parcels[result.parcel].parts
          == [Part { parcel: batch.parcel, grams: movement.grams }]
      }
  }

  // The load is made only of what was where it came from.
  claim if succeeds {
    every batch: Text {
      if @history.may_contain(result.parcel, batch) {
        movement.batch == batch or match movement.from {
          :supplier(_) => false
          :place(id) => (old self).may_hold(:place(id), batch)
          :shipment(name) => (old self).may_hold(:shipment(name), batch)
        }
      }
    }
  }

  parts: List<Part> = match movement.from {
    :place(place) if movement.from_batch is some(name) => {
      picked = @pick(place, name, movement.grams)

      // Some of these may be held again.
      if movement.keeps_label() { return picked }
      [picked]
    }
    :place(place) => @draw_stock(entry.time, place, movement, loss)
    :shipment(name) => [@accept_return(entry, name, movement.grams)]
    :supplier(_) => panic("what a supplier brings is received")
  }

  @bundle(entry.time, movement, parts)
}

fn Factory.parcel_of(self, label: Str) -> ParcelId {
  @batches.get(label)?.parcel else panic("a label is the name of an earlier batch")
}

// Takes grams that were held for this row.
fn Factory.pick(edit self, place: PlaceId, name: Str, grams: Grams) -> Part {
  claim result.grams == grams and @reserves.size == old @reserves.size
  claim every id in 0..@stocks.size {
    @grams_in(id) == (old self).grams_in(id) - if id == place { grams } else { 0 }
  }

  claim every id: ParcelId { @loose(id) == (old self).loose(id) + result.grams_of(id) }
  claim every now: Moment {
    if (old self).is_at(now) { @is_at(now) and @history.has_by(result.parcel, now) }
  }

  claim every batch: Text {
    if @history.may_contain(result.parcel, batch) { (old self).may_hold(:place(place), batch) }
  }

  claim every id, reserve in @reserves {
    every batch: Text {
      if reserve.may_contain(@history, batch) { (old @reserves)[id].may_contain(@history, batch) }
    }
  }

  claim @holds_nothing_new(old self)

  picked = Part { parcel: @parcel_of(name), grams }
  @reserves[place].release(picked)
  picked
}

// Takes grams that aren't held, for a row that doesn't pick.
fn Factory.draw_stock(
  edit self,
  now: Moment,
  place: PlaceId,
  movement: Movement,
  loss: Loss,
) -> List<Part> {
  proved require @is_at(now) and every id: ParcelId { @loose(id) >= 0 }

  claim @holds_nothing_new(old self) and @is_at(now)
  claim result.sum(part => part.grams) == movement.grams
  claim every part in result { @history.has_by(part.parcel, now) }
  claim every id: ParcelId { @loose(id) >= grams_of(result, id) }
  claim every id in 0..@stocks.size {
    @grams_in(id) == (old self).grams_in(id) - if id == place { movement.grams } else { 0 }
  }

  claim every batch: Text {
    every part in result {
      if @history.may_contain(part.parcel, batch) { (old self).may_hold(:place(place), batch) }
    }
  }

  if movement.may_take_any() { @stocks[place].blend(edit @history, now) }
  @stocks[place].draw_past(edit @history, movement.grams, loss)
}

// Takes goods that a customer sends back.
fn Factory.accept_return(edit self, entry: Entry, name: Str, grams: Grams) -> Part {
  claim if succeeds {
    every id: ParcelId { @loose(id) == (old self).loose(id) + result.grams_of(id) }
  }

  claim @holds_nothing_new(old self)
  claim if succeeds {
    result.grams == grams and (old @shipments).get(name)?.parcel == result.parcel
  }

  claim every now: Moment {
    if (old self).is_at(now) { @is_at(now) }
  }

  claim every other: Text {
    @shipments.get(other)?.parcel == (old @shipments).get(other)?.parcel
      and @shipments.get(other)?.grams == (old @shipments).get(other)?.grams
  }

  edit shipment = @shipments.get(name)
    else fail entry.location.mistake("'{name}' is neither a place nor an earlier shipment")
  still_out = shipment.grams - shipment.returned
  if grams > still_out {
    fail entry.location.mistake("{grams} g comes back from '{name}', of which {still_out} g is out")
  }

  shipment.returned += grams
  Part { parcel: shipment.parcel, grams }
}

// Makes one parcel of the parts that a row has taken.
fn Factory.bundle(edit self, now: Moment, movement: Movement, take parts: List<Part>) -> Part {
  proved require movement.from is not :supplier(_)
  proved require @is_at(now) and every part in parts { @history.has_by(part.parcel, now) }
  proved require every id: ParcelId { @loose(id) >= grams_of(parts, id) }

  claim @holds_nothing_new(old self) and @is_at(now)
  claim every id: ParcelId { @loose(id) >= result.grams_of(id) }
  claim result.grams == (old parts).sum(part => part.grams)
  claim @history.is_parcel_of(result.parcel, now, result.grams)
    and has_label_of(@history.parcels[result.parcel], :moved(movement))
    and @history.parcels[result.parcel].parts == old parts
  claim every batch: Text {
    if @history.may_contain(result.parcel, batch) {
      movement.batch == batch
        or any part in old parts { (old @history).may_contain(part.parcel, batch) }
    }
  }

  label: Label = if movement.batch is some(name) { :made(name) } else { :unnamed }
  @history.combine(label, now, parts)
}

fn Factory.record_batch(edit self, entries: [Entry], name: Str, take batch: Batch) {
  if @batches.get(name) is some(earlier) {
    first = entries[earlier.row].location.text()
    fail entries[batch.row].location.mistake("the batch '{name}' was already named at {first}")
  }

  @batches[name] = batch
}

fn Factory.put_down(edit self, entry: Entry, movement: Movement, load: Part, hindsight: Hindsight) {
  proved require @is_at(entry.time) and @history.has_by(load.parcel, entry.time)
  proved require movement.to is :place(_)
    or @history.is_parcel_of(load.parcel, entry.time, load.grams)
  require 0 <= hindsight.held <= load.grams
  proved require every id: ParcelId { @loose(id) >= load.grams_of(id) }

  claim if succeeds { @is_at(entry.time) }
  claim if succeeds {
    every id: ParcelId { @loose(id) >= 0 }
  }

  claim @history.continues(old @history) and @stocks.size == old @stocks.size
  claim every id, stock in @stocks { stock.order == (old @stocks)[id].order }
  claim identical(@batches, old @batches)
  claim if succeeds {
    every name: Text {
      if movement.to == :shipment(name) {
        @shipments.get(name) is some(shipment)
          and shipment.grams == ((old @shipments).get(name)?.grams else 0) + load.grams
          and @history.is_parcel_of(shipment.parcel, entry.time, shipment.grams)
      } else {
        @shipments.get(name) == (old @shipments).get(name)
      }
    }
  }

  claim if succeeds {
    every id in 0..@stocks.size {
      @grams_in(id)
        == (old self).grams_in(id)
          + if movement.to is :place(to) and to == id {
            load.grams + (hindsight.gain else 0)
          } else {
            0
          }
    }
  }

  // The load goes where the row says, and nowhere else.
  claim if succeeds {
    every site: To {
      every batch: Text {
        if @may_hold(site, batch) {
          (old self).may_hold(site, batch)
            or (site == movement.to and @history.may_contain(load.parcel, batch))
        }
      }
    }
  }

  match movement.to {
    :place(place) => {
      Hindsight { held, since, gain, .. } = hindsight
      if held > 0 { @hold(place, Part { ..load, grams: held }) }
      if held < load.grams {
        @store(place, entry.time, since, Part { ..load, grams: load.grams - held })
      }

      if gain is some(grams) {
        gained = @history.introduce(:gain, entry.time, grams)
        @store(place, entry.time, since, gained)
      }
    }
    :shipment(name) => @ship(entry, name, load)
    :waste | :supplier => {}
  }
}

fn Factory.hold(edit self, place: PlaceId, part: Part) {
  claim @has_put(old self, place, part)
  claim every now: Moment {
    if (old self).is_at(now) and @history.has_by(part.parcel, now) { @is_at(now) }
  }

  @reserves[place].hold(part)
}

// Stock is as old as its parcel, so grams that are part of an older one need their own.
fn Factory.store(edit self, place: PlaceId, now: Moment, since: Moment, part: Part) {
  proved require @is_at(now) and @history.has_by(part.parcel, now)
  proved require every id: ParcelId { @loose(id) >= part.grams_of(id) }

  claim @has_put(old self, place, part) and @is_at(now)

  is_new = @history.parcels[part.parcel].time == now
  load = if is_new { part } else { @history.combine(:unnamed, now, [part]) }
  @stocks[place].add(edit @history, load, since)
}

fn Factory.ship(edit self, entry: Entry, name: Str, load: Part) {
  proved require @is_at(entry.time) and @history.has_by(load.parcel, entry.time)
  proved require every id: ParcelId { @loose(id) >= load.grams_of(id) }

  claim if succeeds {
    every id: ParcelId { @loose(id) >= 0 }
  }

  var whole = load
  if @shipments.get(name) is some(earlier) {
    // What came back could go out again, and the shipment would then count the same grams twice.
    if earlier.returned > 0 {
      fail entry.location.mistake("part of '{name}' has come back, so this needs a new shipment")
    }

    so_far = Part { parcel: earlier.parcel, grams: earlier.grams }
    whole = @history.combine(:unnamed, entry.time, [so_far, load])
  }

  @shipments[name] = Shipment { parcel: whole.parcel, grams: whole.grams }
}
