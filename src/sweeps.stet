// Proposes changes to the tracer's flow that do the work of many paths at once. None of this is
// proved, so the tracer checks each proposal, and then searches on until it's sure of its answer.
part of tracer

// More flow along an edge, or less if it's below 0.
data Change { edge: Size, grams: Int }

// The part of the history that's nearest to a sink, as a network. Its arcs run the way that a
// search does, from the sink to what the sources can spare.
type Sweep {
  network: Network = Network.new(),
  nodes: Map<ParcelId, Size> = Map(),
  pending: Deque<(ParcelId, Size)> = Deque(),
  crossings: List<Crossing> = [],
}

// An arc that goes up an edge that has room, or else down one whose flow could be taken back.
data Crossing { arc: Size, edge: Size, is_upward: Bool }

fn Sweep.node_of(edit self, id: ParcelId) -> Size {
  @nodes.get_or_insert_by(id, () => {
    node = @network.add_node()
    @pending.push_back((id, node))
    node
  })
}

fn Sweep.cross(edit self, node: Size, at: Size, edge: Edge, is_upward: Bool) {
  (other, room) = if is_upward { (edge.from, edge.grams - edge.flow) } else { (edge.to, edge.flow) }
  if room == 0 { return }
  next = @node_of(other)
  @crossings.push(Crossing { arc: @network.add_arc(node, next, room), edge: at, is_upward })
}

fn Sweep.changes(self) -> List<Change> {
  @crossings.filter_map(crossing => {
    grams = @network.carried_by(crossing.arc)
    if grams == 0 { return none }
    Change { edge: crossing.edge, grams: if crossing.is_upward { grams } else { -grams } }
  })
}

// How to bring as much as it can of `wanted` to the sink, with no more from the sources to avoid.
fn Tracer.propose(
  self,
  question: Question,
  sink: ParcelId,
  wanted: Int,
  avoid: Set<ParcelId>,
) -> List<Change> {
  var sweep = Sweep {}, lacking = wanted, in_sight = i128(0), next_try = 0
  (start, end) = (sweep.node_of(sink), sweep.network.add_node())
  while sweep.pending.pop_front() is some((id, node)) {
    parcel = @history.parcels[id]
    if question.offered_by(id, parcel) is some(offered) {
      spare = offered - @nodes[id].given
      if spare > 0 and id != sink and not avoid.has(id) {
        _ = sweep.network.add_arc(node, end, spare)
        in_sight += spare
      }
    } else {
      first = @nodes[id].first_edge
      for at in first..first + parcel.parts.size { sweep.cross(node, at, @edges[at], true) }
    }

    var outlet = @nodes[id].first_outlet
    while outlet is some(at) {
      sweep.cross(node, at, @edges[at], false)
      outlet = @edges[at].next_outlet
    }

    // What's near may be enough. Each try is on a much larger network than the last, so that all of
    // them together cost little more than the final one.
    if sweep.pending.is_empty() or (in_sight >= wanted and sweep.nodes.size >= next_try) {
      lacking -= sweep.network.send(start, end, lacking)
      if lacking == 0 { break }
      next_try = 4 * sweep.nodes.size
    }
  }

  sweep.changes()
}

// Those of the sources that weigh no more than their mean.
fn lighter_of(history: History, sources: [ParcelId]) -> Set<ParcelId> {
  total = sources.sum(source => i128(history.parcels[source].grams))
  Set.of(sources.filter(source => i128(history.parcels[source].grams) * sources.size <= total))
}
