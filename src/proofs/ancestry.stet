// What's true of the factory between one row and the next.
part of ancestry

spec fn Shipment.still_out_of(self, id: Int) -> Int {
  claim result >= 0

  if @parcel == id { max(@grams - @returned, 0) } else { 0 }
}

// Whether all that lies in a place or has been shipped was there by now, and is kept by its age.
spec fn Factory.is_at(self, now: Moment) -> Bool {
  (every stock in @stocks { stock.is_by_age(@history, now) })
    and (every reserve in @reserves { reserve.is_there_by(@history, now) })
    and every _, shipment in @shipments { @history.has_by(shipment.parcel, now) }
}

// How much of a parcel is neither still to come, nor in a later one, nor in a place, nor out in a
// shipment.
spec fn Factory.loose(self, id: ParcelId) -> Int {
  claim result <= @history.unused(id)

  @history.unused(id)
    - (@undelivered.get(id) else 0)
    - @stocks.sum(stock => stock.grams_of(id))
    - @reserves.sum(reserve => reserve.grams_of(id))
    - @shipments.values().sum(shipment => shipment.still_out_of(id))
}

// Whether a place or a shipment has a parcel that goes back to the batch.
spec fn Factory.may_hold(self, site: To, batch: Text) -> Bool {
  match site {
    :place(id) => (@stocks.get(id) is some(stock) and stock.may_contain(@history, batch))
      or (@reserves.get(id) is some(reserve) and reserve.may_contain(@history, batch))
    :shipment(name) =>
      @shipments.get(name) is some(shipment) and @history.may_contain(shipment.parcel, batch)
    :waste | :supplier => false
  }
}

spec fn Factory.has_recorded(self, entries: [Entry]) -> Bool {
  batches_agree(@batches, @split_lots, @history, entries)
    and shipments_agree(@shipments, @history, entries)
}

// All that lies in a place, whether it's held or not.
spec fn Factory.grams_in(self, place: Int) -> Int {
  (@stocks.get(place)?.grams() else 0) + (@reserves.get(place)?.grams() else 0)
}

// Whether this goes on from the earlier factory, and no batch has come to any place or shipment.
spec fn Factory.holds_nothing_new(self, earlier: Factory) -> Bool {
  @history.continues(earlier.history)
    and @stocks.size == earlier.stocks.size
    and (every id, stock in @stocks { stock.order == earlier.stocks[id].order })
    and every site: To {
      every batch: Text {
        if @may_hold(site, batch) { earlier.may_hold(site, batch) }
      }
    }
}

// Whether this is the earlier factory, with just that part put into that place.
spec fn Factory.has_put(self, earlier: Factory, place: PlaceId, part: Part) -> Bool {
  @history.continues(earlier.history)
    and @stocks.size == earlier.stocks.size
    and (every id, stock in @stocks { stock.order == earlier.stocks[id].order })
    and (every id: ParcelId { @loose(id) == earlier.loose(id) - part.grams_of(id) })
    and (every id in 0..@stocks.size {
      @grams_in(id) == earlier.grams_in(id) + if id == place { part.grams } else { 0 }
    })
    and every id: PlaceId {
      every batch: Text {
        if @may_hold(:place(id), batch) {
          earlier.may_hold(:place(id), batch)
            or (id == place and earlier.history.may_contain(part.parcel, batch))
        }
      }
    }
}

// Whether each place's stock is of its kind, and each bin's weighs what the rows say.
spec fn Factory.has_stocks_for(self, places: [Place], entries: [Entry]) -> Bool {
  @stocks.size == places.size and every id, place in places {
    (@stocks[id].order is :oldest_first) == (place.kind is :oldest_first)
      and (place.kind is :machine or @grams_in(id) == balances.in_stock(entries, id))
  }
}

spec fn Factory.has_routes(self, places: [Place], entries: [Entry]) -> Bool {
  every site: To {
    every batch: Text {
      if @may_hold(site, batch) { routes.may_hold(places, entries, site, batch) }
    }
  }
}

// Whether this row puts nothing into a bin.
spec fn fills_no_bin(places: [Place], entry: Entry) -> Bool {
  every id, place in places {
    place.kind is :machine or balances.recorded_in(entry.event, id) == 0
  }
}

// Every batch that's in another was first named on an earlier row, and so at no later time.
pub proof fn sources_come_first(ancestry: Ancestry, name: Text) {
  require ancestry.batches.has(name)

  claim every source: Text {
    every made in ancestry.entries {
      if made.names(name) and ancestry.history.may_contain(ancestry.batches[name].parcel, source) {
        ancestry.batches.get(source) is some(arrived)
          and ancestry.entries[arrived.row].is_no_later_than(made)
      }
    }
  }

  batch = ancestry.batches[name]
  prove every source: Text {
    if ancestry.history.may_contain(batch.parcel, source) {
      ancestry.batches.get(source) is some(earlier) and earlier.row <= batch.row
    }
  } by {
    routes.batch_is_named_first(ancestry.places, ancestry.entries[..batch.row], source)
  }
}

// A batch weighs what all the rows that name it do.
pub proof fn batch_weighs_its_rows(ancestry: Ancestry, name: Text) {
  require ancestry.batches.has(name)

  claim ancestry.history.parcels[ancestry.batches[name].parcel].grams
    == named_grams(ancestry.entries, name)

  batch = ancestry.batches[name]
  if ancestry.entries[batch.row].delivers(name) and ancestry.split_lots.has(name) {
    deliveries_weigh_all(ancestry.entries, name)
  } else {
    prove every at, entry in ancestry.entries { at == batch.row or not entry.names(name) }
  }
}

proof fn deliveries_weigh_all(entries: [Entry], name: Text) {
  require every entry in entries { entry.delivers(name) or not entry.names(name) }

  claim named_grams(entries, name) == lots.delivered_grams(entries, name)
}
