// The ways that some kind of material, such as certified cotton, could have gone through a history.
// Nothing here runs: it's what the tracer's figures are proved against.
part proofs/flows

import ./parcels { Depth, History, Parcel, grams_of }

// One part of a parcel, and the amount of it that's the material in question.
pub spec data Flow { from: Int, to: Int, grams: Int, amount: Int }

pub spec fn Flow.filled(self) -> Flow { Flow { ..self, amount: @grams } }

// Every part of every parcel, in order.
pub spec fn all_flows(parcels: [Parcel]) -> [Flow] {
  parcel = parcels.last() else return []
  to = parcels.size - 1
  all_flows(parcels[..to]) + parcel.parts.map(part => Flow {
    from: part.parcel,
    to,
    grams: part.grams,
    amount: part.grams,
  })
}

pub spec fn arriving(flows: [Flow], id: Int) -> Int {
  flows.sum(flow => if flow.to == id { flow.amount } else { 0 })
}

pub spec fn leaving(flows: [Flow], id: Int) -> Int {
  flows.sum(flow => if flow.from == id { flow.amount } else { 0 })
}

pub spec type Material =
  | certified
  | uncertified
  | anything
  | from_sources(target: Int, depth: Depth, but: Int?)  // from the target's sources, but for one

// How much of the material a parcel brings in, or none if it only has what its parts give it.
pub spec fn Material.brought_by(self, history: History, id: Int) -> Int? {
  claim (result else 0) >= 0

  parcel = try history.parcels.get(id)
  if self is :from_sources(target, depth, but) {
    if id == target or not depth.has_as_source(parcel) { return none }
    return if but == id { 0 } else { parcel.grams }
  }

  // A delivery has its own certified cotton, and none of the rest of its lot's.
  if not parcel.parts.is_empty() and parcel.label is not :delivery(_) { return none }
  certified = if parcel.label is :lot(_, grams) | :delivery(grams) { grams } else { 0 }
  match self {
    :certified => certified
    :uncertified => parcel.grams - certified
    else => parcel.grams
  }
}

// One account of where the material went.
pub spec data Story { flows: [Flow] }

// Whether no part carries more than it weighs, and no parcel passes on more than it has.
pub spec fn Story.fits(self, history: History, material: Material) -> Bool {
  @flows.map(flow => flow.filled()) == all_flows(history.parcels)
    and (every flow in @flows { 0 <= flow.amount <= flow.grams })
    and every id in 0..history.parcels.size {
      leaving(@flows, id) <= (material.brought_by(history, id) else arriving(@flows, id))
    }
}

// Whether the target has at most this much of the material, whatever way it went.
pub spec fn is_at_most(history: History, material: Material, target: Int, limit: Int) -> Bool {
  every story: Story {
    if story.fits(history, material) { arriving(story.flows, target) <= limit }
  }
}

// Whether there's a way for the target to get this much of the material.
pub spec fn can_reach(history: History, material: Material, target: Int, grams: Int) -> Bool {
  any story: Story {
    story.fits(history, material) and arriving(story.flows, target) >= grams
  }
}

// Whether there's a way to fill the target in which one source gives out no more than this.
pub spec fn can_do_with(
  history: History,
  target: Int,
  depth: Depth,
  source: Int,
  grams: Int,
) -> Bool {
  parcel = history.parcels.get(target) else return false
  any story: Story {
    story.fits(history, :from_sources(target, depth, none))
      and arriving(story.flows, target) >= parcel.grams
      and leaving(story.flows, source) <= grams
  }
}
