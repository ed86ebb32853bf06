// The grams in one place that are held for later picks.
import ./parcels { Grams, ParcelId, Part }

// Held grams stay parts of their batch's own parcel, wherever they've been. Any grams of the batch
// could have been picked each time, so the way that they came makes no difference. A parcel for
// each move would make a long chain to trace back through.
pub type Reserve { by_batch: Map<ParcelId, Grams> }

pub fn Reserve.new() -> Reserve { Reserve { by_batch: Map() } }

pub fn Reserve.hold(edit self, part: Part) {
  @by_batch[part.parcel] = (@by_batch.get(part.parcel) else 0) + part.grams
}

// Takes out this part, which has to be held.
pub fn Reserve.release(edit self, part: Part) {
  held: Int = @by_batch.get(part.parcel) else 0
  if held < part.grams { panic("what a row picks was held for it") }
  if held == part.grams {
    _ = @by_batch.swap_remove(part.parcel)
  } else {
    @by_batch[part.parcel] = held - part.grams
  }
}
