// The history of the material, as a graph. A parcel is some material that was together at one time:
// a load that was moved, or a heap in a bin. It's made of parts of earlier parcels. The weight of
// each part is known, but not which of the earlier parcel's grams it took.

pub type Grams = Int where it >= 1

// A position in `History.parcels`.
pub type ParcelId = Size

pub data Part { parcel: ParcelId, grams: Grams }

// How much of one parcel is in this part.
pub spec fn Part.grams_of(self, id: Int) -> Int {
  if @parcel == id { @grams } else { 0 }
}

pub spec fn grams_of(parts: [Part], id: Int) -> Int {
  claim result >= 0

  parts.sum(part => part.grams_of(id))
}

pub type Label =
  | lot(name: Text, certified: Int)  // a batch that came from a supplier
  | delivery(certified: Int)         // a part of a lot that came in several
  | made(name: Text)                 // a batch that the factory made
  | gain                             // weight that left a machine and was never put in
  | unnamed                          // a load or a heap, which is no batch of its own

pub spec fn Label.names(self, batch: Text) -> Bool {
  (self is :lot(name, _) and name == batch) or (self is :made(made) and made == batch)
}

pub data Parcel { label: Label, time: Moment, grams: Grams, parts: List<Part> }

pub fn Parcel.batch_name(self) -> Str? {
  match @label {
    :lot(name, _) | :made(name) => name
    :delivery(_) | :gain | :unnamed => none
  }
}

// Whether its material came into the factory as this parcel, so that its certified weight is known.
// A delivery is a part of its lot only so that links lead there.
pub fn Parcel.is_arrival(self) -> Bool { @parts.is_empty() or @label is :delivery(_) }

pub fn Parcel.certified_on_arrival(self) -> Int {
  if @label is :lot(_, certified) | :delivery(certified) { certified } else { 0 }
}

pub type History { pub readonly parcels: List<Parcel> }
  // Nothing is made of material that came after it.
  claim every id, parcel in @parcels {
    every part in parcel.parts {
      part.parcel < id and @parcels[part.parcel].time <= parcel.time
    }
  }
  // Putting parts together neither makes nor loses weight.
  claim every parcel in @parcels {
    parcel.parts.is_empty() or parcel.grams == parcel.parts.sum(part => part.grams)
  }
  // No gram is used twice: a parcel never gives out more than it weighs.
  claim every id: ParcelId { @unused(id) >= 0 }
  // No lot or delivery has more certified cotton than it weighs.
  claim every parcel in @parcels { 0 <= parcel.certified_on_arrival() <= parcel.grams }

pub fn History.new() -> History { History { parcels: [] } }

// How much of a parcel hasn't gone into later ones.
pub spec fn History.unused(self, id: Int) -> Int {
  (@parcels.get(id)?.grams else 0) - @parcels.sum(parcel => grams_of(parcel.parts, id))
}

pub spec fn History.time_of(self, part: Part) -> Moment {
  @parcels.get(part.parcel)?.time else Moment.epoch()
}

// Whether this parcel is there by that time.
pub spec fn History.has_by(self, id: Int, time: Moment) -> Bool {
  0 <= id < @parcels.size and @parcels[id].time <= time
}

pub spec fn History.is_parcel_of(self, id: Int, time: Moment, grams: Int) -> Bool {
  @parcels.get(id) is some(parcel) and parcel.time == time and parcel.grams == grams
}

// Whether the parcel is that batch, or has a part that goes back to it.
pub spec fn History.may_contain(self, id: Int, batch: Text) -> Bool {
  decreases id

  parcel = @parcels.get(id) else return false
  parcel.label.names(batch)
    or any part in parcel.parts { part.parcel < id and @may_contain(part.parcel, batch) }
}

// Whether this history goes on from that one, and changes nothing in it.
pub spec fn History.continues(self, earlier: History) -> Bool {
  earlier.parcels.is_prefix_of(@parcels) and every id in 0..earlier.parcels.size {
    every batch: Text { @may_contain(id, batch) == earlier.may_contain(id, batch) }
  }
}

// Records material that has no earlier history, and returns all of it.
pub fn History.introduce(edit self, take label: Label, time: Moment, grams: Grams) -> Part {
  proved require if label is :lot(_, certified) { 0 <= certified <= grams }
  proved require label is not :delivery(_)

  claim every id: ParcelId { @unused(id) == (old self).unused(id) + result.grams_of(id) }
  claim @continues(old self) and @parcels.size == old @parcels.size + 1
  claim result == Part { parcel: old @parcels.size, grams }
    and @is_parcel_of(result.parcel, time, grams)
  claim @parcels[result.parcel].label == old label
  claim every batch: Text {
    @may_contain(result.parcel, batch) == (old label).names(batch)
  }

  @parcels.push(Parcel { label, time, grams, parts: [] })
  Part { parcel: @parcels.size - 1, grams }
}

// Records a parcel that's made of these parts, and returns all of it.
pub fn History.combine(edit self, take label: Label, time: Moment, take parts: List<Part>) -> Part {
  require not parts.is_empty()
  proved require every part in parts { @has_by(part.parcel, time) }
  proved require label is not :lot(_, _)
  proved require if label is :delivery(certified) {
    0 <= certified <= parts.sum(part => part.grams)
  }

  proved require every id: ParcelId { grams_of(parts, id) <= @unused(id) }

  claim result.grams == (old parts).sum(part => part.grams)
  claim every id: ParcelId {
    @unused(id) == (old self).unused(id) - grams_of(old parts, id) + result.grams_of(id)
  }

  claim @continues(old self) and @parcels.size == old @parcels.size + 1
  claim result.parcel == old @parcels.size and @is_parcel_of(result.parcel, time, result.grams)
  claim @parcels[result.parcel].label == old label and @parcels[result.parcel].parts == old parts
  claim every batch: Text {
    @may_contain(result.parcel, batch)
      == ((old label).names(batch) or any part in old parts { @may_contain(part.parcel, batch) })
  }

  grams = parts.sum(part => part.grams)
  @parcels.push(Parcel { label, time, grams, parts })
  Part { parcel: @parcels.size - 1, grams }
}

// How far back to look: to the nearest batches, or to where the material first came in.
pub type Depth = parents | origins

pub spec fn Depth.has_as_source(self, parcel: Parcel) -> Bool {
  match self {
    :parents => parcel.parts.is_empty() or parcel.label is :made(_)
    :origins => parcel.parts.is_empty()
  }
}

pub fn Depth.stops_at(self, parcel: Parcel) -> Bool {
  claim result == @has_as_source(parcel)

  parcel.parts.is_empty() or (self is :parents and parcel.label is :made(_))
}

// Whether the target may contain every batch that the source may.
pub spec fn History.passes_on_to(self, source: Int, target: Int) -> Bool {
  every batch: Text {
    if @may_contain(source, batch) { @may_contain(target, batch) }
  }
}

// Whether some chain of parts leads back from the target to a source at that depth.
pub spec fn History.leads_to(self, target: Int, source: Int, depth: Depth) -> Bool {
  decreases target

  parcel = @parcels.get(target) else return false
  any part in parcel.parts {
    part.parcel < target
      and if depth.has_as_source(@parcels[part.parcel]) {
        part.parcel == source
      } else {
        @leads_to(part.parcel, source, depth)
      }
  }
}

spec fn History.has_seen_parts(self, seen: Set<ParcelId>, id: Int) -> Bool {
  @parcels.get(id) is some(parcel) and every part in parcel.parts { seen.has(part.parcel) }
}

// A search that has looked into all that it has seen has missed no source.
proof fn none_is_missed(
  history: History,
  depth: Depth,
  seen: Set<ParcelId>,
  found: [ParcelId],
  count: Int,
) {
  require 0 <= count <= history.parcels.size
  require every id in seen {
    id < history.parcels.size
      and if depth.has_as_source(history.parcels[id]) {
        found.has(id)
      } else {
        history.has_seen_parts(seen, id)
      }
  }

  claim every id in 0..count {
    every source: ParcelId {
      if history.has_seen_parts(seen, id) and history.leads_to(id, source, depth) {
        found.has(source)
      }
    }
  }

  if count > 0 { none_is_missed(history, depth, seen, found, count - 1) }
}

// The parcels at that depth which the target may have material from, oldest first.
pub fn History.sources(self, target: ParcelId, depth: Depth) -> List<ParcelId> {
  require target < @parcels.size
  claim every source in result {
    source < target and @parcels[source].time <= @parcels[target].time
  }

  claim every source in result { @passes_on_to(source, target) }
  claim every source in result { depth.has_as_source(@parcels[source]) }
  claim every source: ParcelId { result.has(source) == @leads_to(target, source, depth) }

  var found = List<ParcelId>(), seen = Set<ParcelId>()
  var pending: List<ParcelId> = [target]
  spec made = @parcels[target].time
  while pending.pop() is some(id) {
    invariant every each in pending { each <= target and @parcels[each].time <= made }
    invariant every each in pending + found { @passes_on_to(each, target) }
    invariant every each in found {
      depth.has_as_source(@parcels[each]) and @leads_to(target, each, depth)
    }

    invariant every each in pending {
      every source: ParcelId {
        if @leads_to(each, source, depth) { @leads_to(target, source, depth) }
      }
    }

    invariant pending.has(target) or @has_seen_parts(seen, target)
    invariant every each in seen {
      each < target
        and if depth.has_as_source(@parcels[each]) {
          found.has(each)
        } else {
          pending.has(each) or @has_seen_parts(seen, each)
        }
    }

    for at, part in @parcels[id].parts {
      invariant every each in found { each < target and @parcels[each].time <= made }
      invariant every each in pending + found { @passes_on_to(each, target) }
      invariant every each in found {
        depth.has_as_source(@parcels[each]) and @leads_to(target, each, depth)
      }

      invariant every each in pending {
        every source: ParcelId {
          if @leads_to(each, source, depth) { @leads_to(target, source, depth) }
        }
      }

      invariant pending.has(target) or target == id or @has_seen_parts(seen, target)
      invariant every each in seen {
        each < target
          and if depth.has_as_source(@parcels[each]) {
            found.has(each)
          } else {
            pending.has(each) or each == id or @has_seen_parts(seen, each)
          }
      }

      invariant every earlier in @parcels[id].parts[..at] { seen.has(earlier.parcel) }

      if not seen.add(part.parcel) { continue }
      if depth.stops_at(@parcels[part.parcel]) {
        found.push(part.parcel)
      } else {
        pending.push(part.parcel)
      }
    }
  }

  proof none_is_missed(self, depth, seen, found, target + 1)
  found.sort()
  found
}
