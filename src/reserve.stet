// The grams in one place that are held for later picks.
import ./parcels { Grams, History, ParcelId, Part }

// Held grams stay parts of their batch's own parcel, wherever they've been. Any grams of the batch
// could have been picked each time, so the way that they came makes no difference. A parcel for
// each move would make a long chain to trace back through.
pub type Reserve { by_batch: Map<ParcelId, Grams> }

pub fn Reserve.new() -> Reserve { Reserve { by_batch: Map() } }

pub spec fn Reserve.grams(self) -> Int {
  claim result >= 0

  @by_batch.values().sum()
}

pub spec fn Reserve.grams_of(self, id: ParcelId) -> Int {
  claim result >= 0

  @by_batch.get(id) else 0
}

pub spec fn Reserve.may_contain(self, history: History, batch: Text) -> Bool {
  claim if result { @grams() > 0 }

  any id, _ in @by_batch { history.may_contain(id, batch) }
}

pub spec fn Reserve.is_there_by(self, history: History, now: Moment) -> Bool {
  every id, _ in @by_batch { history.has_by(id, now) }
}

pub fn Reserve.hold(edit self, part: Part) {
  claim @grams() == old @grams() + part.grams
  claim every id: ParcelId { @grams_of(id) == (old self).grams_of(id) + part.grams_of(id) }
  claim every id, _ in @by_batch { id == part.parcel or (old @by_batch).has(id) }

  @by_batch[part.parcel] = (@by_batch.get(part.parcel) else 0) + part.grams
}

// Takes out this part, which has to be held.
pub fn Reserve.release(edit self, part: Part) {
  claim @grams() == old @grams() - part.grams
  claim every id: ParcelId { @grams_of(id) == (old self).grams_of(id) - part.grams_of(id) }
  claim (old @by_batch).has(part.parcel) and every id, _ in @by_batch { (old @by_batch).has(id) }

  held: Int = @by_batch.get(part.parcel) else 0
  if held < part.grams { panic("what a row picks was held for it") }
  if held == part.grams {
    _ = @by_batch.swap_remove(part.parcel)
  } else {
    @by_batch[part.parcel] = held - part.grams
  }
}
