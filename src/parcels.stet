// The history of the material, as a graph. A parcel is some material that was together at one time:
// a load that was moved, or a heap in a bin. It's made of parts of earlier parcels. The weight of
// each part is known, but not which of the earlier parcel's grams it took.

pub type Grams = Int where it >= 1

// A position in `History.parcels`.
pub type ParcelId = Size

pub data Part { parcel: ParcelId, grams: Grams }

pub type Label =
  | lot(name: Text, certified: Int)  // a batch that came from a supplier
  | made(name: Text)                 // a batch that the factory made
  | gain                             // weight that left a machine and was never put in
  | unnamed                          // a load or a heap, which is no batch of its own

pub data Parcel { label: Label, time: Moment, grams: Grams, parts: List<Part> }

pub fn Parcel.batch_name(self) -> Str? {
  match @label {
    :lot(name, _) | :made(name) => name
    :gain | :unnamed => none
  }
}

pub fn Parcel.certified_on_arrival(self) -> Int {
  if @label is :lot(_, certified) { certified } else { 0 }
}

pub type History { pub readonly parcels: List<Parcel> }
  // Nothing is made of material that came after it.
  claim every id, parcel in @parcels {
    every part in parcel.parts {
      part.parcel < id and @parcels[part.parcel].time <= parcel.time
    }
  }
  // Putting parts together neither makes nor loses weight.
  claim every parcel in @parcels {
    parcel.parts.is_empty() or parcel.grams == parcel.parts.sum(part => part.grams)
  }

pub fn History.new() -> History { History { parcels: [] } }

pub spec fn History.time_of(self, part: Part) -> Moment {
  @parcels.get(part.parcel)?.time else Moment.epoch()
}

// Whether this parcel is there by that time.
pub spec fn History.has_by(self, id: Int, time: Moment) -> Bool {
  0 <= id < @parcels.size and @parcels[id].time <= time
}

pub spec fn History.is_parcel_of(self, id: Int, time: Moment, grams: Int) -> Bool {
  @parcels.get(id) is some(parcel) and parcel.time == time and parcel.grams == grams
}

// Records material that has no earlier history, and returns all of it.
pub fn History.introduce(edit self, take label: Label, time: Moment, grams: Grams) -> Part {
  @parcels.push(Parcel { label, time, grams, parts: [] })
  Part { parcel: @parcels.size - 1, grams }
}

// Records a parcel that's made of these parts, and returns all of it.
pub fn History.combine(edit self, take label: Label, time: Moment, take parts: List<Part>) -> Part {
  require not parts.is_empty()
  proved require every part in parts { @has_by(part.parcel, time) }

  claim result.grams == (old parts).sum(part => part.grams)

  grams = parts.sum(part => part.grams)
  @parcels.push(Parcel { label, time, grams, parts })
  Part { parcel: @parcels.size - 1, grams }
}

// How far back to look: to the nearest batches, or to where the material first came in.
pub type Depth = parents | origins

pub fn Depth.stops_at(self, parcel: Parcel) -> Bool {
  parcel.parts.is_empty() or (self is :parents and parcel.label is :made(_))
}

// The parcels at that depth which the target may have material from, oldest first.
pub fn History.sources(self, target: ParcelId, depth: Depth) -> List<ParcelId> {
  require target < @parcels.size
  claim every source in result {
    source < target and @parcels[source].time <= @parcels[target].time
  }

  var found = List<ParcelId>(), seen = Set<ParcelId>()
  var pending: List<ParcelId> = [target]
  spec made = @parcels[target].time
  while pending.pop() is some(id) {
    invariant every each in pending { each <= target and @parcels[each].time <= made }

    for part in @parcels[id].parts {
      invariant every each in found { each < target and @parcels[each].time <= made }

      if not seen.add(part.parcel) { continue }
      if depth.stops_at(@parcels[part.parcel]) {
        found.push(part.parcel)
      } else {
        pending.push(part.parcel)
      }
    }
  }

  found.sort()
  found
}
