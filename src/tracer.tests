import graph
import random
import ./parcels { Label, Part }

test "two loads from one heap can't both have its certified cotton" {
  var history = History.new()
  now = Moment.epoch()
  organic = history.introduce(:lot("organic", 60), now, 60)
  plain = history.introduce(:lot("plain", 0), now, 40)
  load = Part { ..history.combine(:unnamed, now, [organic, plain]), grams: 40 }
  first = history.combine(:unnamed, now, [load])
  second = history.combine(:unnamed, now, [load])
  both = history.combine(:made("both"), now, [first, second])

  var tracer = Tracer.new(history)
  expect tracer.certified(first.parcel) == Range { least: 0, most: 40 }
  expect tracer.certified(both.parcel) == Range { least: 40, most: 60 }
  expect tracer.shares(first.parcel, :parents).map(share => share.least) == [0, 0]
  expect tracer.shares(both.parcel, :parents).map(share => share.least) == [40, 20]
}

test "deliveries have their own certified cotton, and one share between them" {
  var history = History.new()
  now = Moment.epoch()
  lot = history.introduce(:lot("Y", 60), now, 100)
  organic = history.combine(:delivery(60), now, [Part { ..lot, grams: 60 }])
  plain = history.combine(:delivery(0), now, [Part { ..lot, grams: 40 }])
  early = history.combine(:unnamed, now, [Part { ..organic, grams: 20 }])
  other = history.introduce(:lot("P", 0), now, 10)
  heap = history.combine(:unnamed, now, [Part { ..organic, grams: 40 }, plain, other])
  late = history.combine(:unnamed, now, [Part { ..heap, grams: 45 }])

  var tracer = Tracer.new(history)
  expect tracer.certified(early.parcel) == Range { least: 20, most: 20 }
  expect tracer.certified(late.parcel) == Range { least: 0, most: 40 }

  // It could do without either delivery, but not without both.
  expect tracer.shares(late.parcel, each(Depth.all))
    == [Share { source: lot.parcel, least: 35 }, Share { source: other.parcel, least: 0 }]
}

// A tangled history, in which no parcel gives out more than it weighs.
fn random_history(seed: u64) -> History {
  var rng = random.new(seed), history = History.new(), unused = List<Part>()
  for _ in 0..25 {
    if unused.size < 3 or rng.below(6) == 0 {
      grams = 1 + rng.below(50)
      certified = [0, grams, rng.below(grams)][rng.below(3)]
      unused.push(history.introduce(:lot("lot", certified), Moment.epoch(), grams))
      continue
    }

    var parts = List<Part>()
    for _ in 0..=rng.below(3) {
      whole = unused.swap_remove(rng.below(unused.size))
      grams = min(whole.grams, 1 + rng.below(40))
      parts.push(Part { ..whole, grams })
      if grams < whole.grams { unused.push(Part { ..whole, grams: whole.grams - grams }) }
    }

    label: Label = if rng.below(4) == 0 { :made("batch") } else { :unnamed }
    unused.push(history.combine(label, Moment.epoch(), parts))
  }

  history
}

// The library's maximum flow to the target, over the whole history.
fn most_from(
  history: History,
  target: ParcelId,
  depth: Depth,
  offer: fn(Int, Parcel) -> Int,
) -> Int {
  start = history.parcels.size
  var edges = List<(Int, Int)>(), capacities = List<u32>()
  for id, parcel in history.parcels {
    is_source = parcel.label is :lot(_, _) or (depth is :parents and parcel.label is :made(_))
    if is_source and id != target {
      edges.push((start, id))
      capacities.push(u32(offer(id, parcel)))
      continue
    }

    for part in parcel.parts {
      edges.push((part.parcel, id))
      capacities.push(u32(part.grams))
    }
  }

  network = graph.Network.from_edges(start + 1, edges) else panic("every end is a node")
  network.max_flow(start, target, capacities).total
}

// Two heaps that are never emptied take in small lots and a few large ones, and pass loads to each
// other. The last two parcels are large loads, which need enough paths and sources for sweeps.
fn long_history(seed: u64) -> History {
  var rng = random.new(seed), history = History.new()
  now = Moment.epoch()
  var heaps = List.filled_by(2, _ => history.introduce(:lot("lot", 0), now, 10))
  for _ in 0..400 {
    side = rng.below(2)
    other = heaps[1 - side]
    var load = Part { ..other, grams: 1 + rng.below(other.grams) / 4 }
    if rng.below(3) == 0 and load.grams < other.grams {
      heaps[1 - side].grams -= load.grams
      if rng.below(8) == 0 { load = history.combine(:made("batch"), now, [load]) }
    } else {
      grams = 1 + rng.below(if rng.below(100) == 0 { 900 } else { 9 })
      load = history.introduce(:lot("lot", [0, grams, grams / 2][rng.below(3)]), now, grams)
    }

    heaps[side] = history.combine(:unnamed, now, [heaps[side], load])
  }

  for heap in heaps {
    _ = history.combine(:unnamed, now, [Part { ..heap, grams: 1 + rng.below(heap.grams) }])
  }

  history
}

test "agrees with the library's maximum flow" (seed: u64, depth: Depth) {
  expect_agreement(random_history(seed), depth, first_target: 0, stride: 1)
}

test "agrees with it too where there are many small sources" (seed: u64, depth: Depth) {
  set_time_limit(120s)
  history = long_history(seed)
  expect_agreement(history, depth, first_target: history.parcels.size - 2, stride: 23)
}

// The library is slow, so only one share in each `stride` is checked.
fn expect_agreement(history: History, depth: Depth, first_target: Int, stride: Int) {
  var tracer = Tracer.new(history)
  for target, parcel in history.parcels {
    if target < first_target or parcel.parts.is_empty() { continue }
    most = most_from(history, target, :origins, (_, lot) => lot.certified_on_arrival())
    other = most_from(history, target, :origins, (_, lot) => lot.grams - lot.certified_on_arrival())
    expect tracer.certified(target) == Range { least: parcel.grams - other, most }

    for at, share in tracer.shares(target, depth) {
      if at % stride != 0 { continue }
      rest = most_from(history, target, depth, (id, source) => {
        if id == share.source { 0 } else { source.grams }
      })

      expect share.least == parcel.grams - rest
    }
  }
}
