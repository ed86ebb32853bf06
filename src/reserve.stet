// The grams in one place that are held for later picks.
import ./parcels { Grams, History, ParcelId, Part, grams_of }

// The held loads of each batch, oldest first, by the batch's parcel. They're kept apart because a
// lot's deliveries may differ. Those of one parcel are joined, since any of its grams could have
// been picked each time. A parcel for each move would make a long chain to trace back through.
pub type Reserve { by_batch: Map<ParcelId, List<Part>> }

pub fn Reserve.new() -> Reserve { Reserve { by_batch: Map() } }

spec fn weight(parts: [Part]) -> Int {
  claim result >= 0

  parts.sum(part => part.grams)
}

pub spec fn Reserve.grams(self) -> Int {
  claim result >= 0

  @by_batch.values().sum(loads => weight(loads))
}

pub spec fn Reserve.grams_of(self, id: ParcelId) -> Int {
  claim result >= 0

  @by_batch.values().sum(loads => grams_of(loads, id))
}

// Whether some of this parcel is held as that batch.
pub spec fn Reserve.holds(self, batch: ParcelId, id: ParcelId) -> Bool {
  @by_batch.get(batch) is some(loads) and any load in loads { load.parcel == id }
}

pub spec fn Reserve.may_contain(self, history: History, batch: Text) -> Bool {
  claim if result { @grams() > 0 }

  any _, loads in @by_batch {
    any load in loads { history.may_contain(load.parcel, batch) }
  }
}

// Whether each load is there by now, and is all of the batch that it's held as.
pub spec fn Reserve.is_by_batch(self, history: History, now: Moment) -> Bool {
  every batch, loads in @by_batch {
    every load in loads {
      history.has_by(load.parcel, now) and history.is_all_of(load.parcel, batch)
    }
  }
}

// Holds this part as the newest load of the batch.
pub fn Reserve.hold(edit self, batch: ParcelId, part: Part) {
  claim @grams() == old @grams() + part.grams
  claim every id: ParcelId { @grams_of(id) == (old self).grams_of(id) + part.grams_of(id) }
  claim every key, loads in @by_batch {
    every load in loads {
      (key == batch and load.parcel == part.parcel) or (old self).holds(key, load.parcel)
    }
  }

  edit loads = @by_batch.get_or_insert(batch, [])
  if loads.last()?.parcel == part.parcel {
    loads[loads.size - 1].grams += part.grams
  } else {
    loads.push(part)
  }
}

// Takes out this much of the batch, which has to be held, from its newest loads.
pub fn Reserve.release(edit self, batch: ParcelId, grams: Grams) -> List<Part> {
  claim weight(result) == grams and @grams() == old @grams() - grams
  claim every id: ParcelId {
    @grams_of(id) == (old self).grams_of(id) - grams_of(result, id)
  }

  claim every part in result { (old self).holds(batch, part.parcel) }
  claim every key, loads in @by_batch {
    every load in loads { (old self).holds(key, load.parcel) }
  }

  edit loads = @by_batch.get(batch) else panic("what a row picks was held for it")
  parts = take_newest(edit loads, grams)
  if loads.is_empty() { _ = @by_batch.swap_remove(batch) }
  parts
}

fn take_newest(edit loads: List<Part>, grams: Grams) -> List<Part> {
  claim weight(result) == grams and weight(loads) == weight(old loads) - grams
  claim every id: ParcelId {
    grams_of(result, id) + grams_of(loads, id) == grams_of(old loads, id)
  }

  claim every part in result + loads {
    any load in old loads { load.parcel == part.parcel }
  }

  var parts = List<Part>(), wanted: Int = grams
  while wanted > 0 {
    invariant wanted >= 0 and weight(parts) == grams - wanted
    invariant weight(loads) + weight(parts) == weight(old loads)

    newest = loads.pop() else panic("all that a row picks was held for it")
    taken = min(wanted, newest.grams)
    parts.push(Part { ..newest, grams: taken })
    if taken < newest.grams { loads.push(Part { ..newest, grams: newest.grams - taken }) }
    wanted -= taken
  }

  parts
}
