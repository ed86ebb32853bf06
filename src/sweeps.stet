// The tracer's second way to add to its flow, which does the work of many paths at once. Code that
// isn't proved proposes the changes, and they're checked as they're applied.
part of tracer

// Brings up to `wanted` to the sink in one go, with no more from the sources to avoid, and returns
// how much. The proposal isn't proved, so the claims rest on the checks here.
fn Tracer.augment_by_sweep(
  edit self,
  question: Question,
  sink: ParcelId,
  wanted: Int,
  avoid: Set<ParcelId> = Set(),
) -> Int {
  proved require sink < @nodes.size and wanted >= 0
  proved require @answers(question) and question.suits(@history)

  claim @history == old @history and 0 <= result <= wanted and @answers(question)
  claim @nodes[sink].given == (old @nodes)[sink].given
  claim every id in 0..@nodes.size {
    @excess(id) == (old self).excess(id) + if id == sink { result } else { 0 }
  }

  var gained = Map<ParcelId, Int>()
  for change in @propose(question, sink, wanted, avoid) {
    invariant @has_marks_of(old self) and @answers(question)
    invariant every id in 0..@nodes.size {
      net_into(@edges, id) == net_into(old @edges, id) + (gained.get(id) else 0)
    }

    edge = @edges[change.edge]
    if not (0 <= edge.flow + change.grams <= edge.grams)
        or question.offered_by(edge.to, @history.parcels[edge.to]) is not none {
      panic("a proposal only uses the room that there is")
    }

    @add_flow(change.edge, change.grams)
    gained.get_or_insert(edge.to, 0) += change.grams
    gained.get_or_insert(edge.from, 0) -= change.grams
  }

  for id, grams in gained {
    invariant every each in 0..@nodes.size {
      @excess(each)
        == (old self).excess(each)
          + if each == sink or _rest.has(each) { gained.get(each) else 0 } else { 0 }
    }

    if id == sink or grams == 0 { continue }
    given = @nodes[id].given - grams
    offered = question.offered_by(id, @history.parcels[id]) else 0
    if not (0 <= given <= offered) or @nodes[id].first_outlet is none {
      panic("a proposal only takes what the sources can spare")
    }

    @nodes[id].given = given
  }

  arrived = gained.get(sink) else 0
  if not (0 <= arrived <= wanted) { panic("a proposal brings no more than is wanted") }
  arrived
}

// More flow along an edge, or less if it's below 0.
data Change { edge: Size, grams: Int }

// The part of the history that's nearest to a sink, as a network. Its arcs run the way that a
// search does, from the sink to what the sources can spare.
type Sweep {
  network: Network = Network.new(),
  nodes: Map<ParcelId, Size> = Map(),
  pending: Deque<(ParcelId, Size)> = Deque(),
  crossings: List<Crossing> = [],
}

// A search goes up an edge that has room, or down one whose flow could be taken back.
type Direction = up | down

// An arc, and the edge that it stands for.
data Crossing { arc: Size, edge: Size, direction: Direction }

fn Sweep.node_of(edit self, id: ParcelId) -> Size {
  @nodes.get_or_insert_by(id, () => {
    node = @network.add_node()
    @pending.push_back((id, node))
    node
  })
}

fn Sweep.cross(edit self, node: Size, at: Size, edge: Edge, direction: Direction) {
  (other, room) = match direction {
    :up => (edge.from, edge.grams - edge.flow)
    :down => (edge.to, edge.flow)
  }

  if room == 0 { return }
  next = @node_of(other)
  @crossings.push(Crossing { arc: @network.add_arc(node, next, room), edge: at, direction })
}

fn Sweep.changes(self) -> List<Change> {
  @crossings.filter_map(crossing => {
    grams = @network.carried_by(crossing.arc)
    if grams == 0 { return none }
    Change { edge: crossing.edge, grams: if crossing.direction is :up { grams } else { -grams } }
  })
}

// How to bring as much as it can of `wanted` to the sink, with no more from the sources to avoid.
fn Tracer.propose(
  self,
  question: Question,
  sink: ParcelId,
  wanted: Int,
  avoid: Set<ParcelId>,
) -> List<Change> {
  var sweep = Sweep {}, lacking = wanted, in_sight = i128(0), next_try = 0
  (start, end) = (sweep.node_of(sink), sweep.network.add_node())
  while sweep.pending.pop_front() is some((id, node)) {
    parcel = @history.parcels[id]
    if question.offered_by(id, parcel) is some(offered) {
      spare = offered - @nodes[id].given
      if spare > 0 and id != sink and not avoid.has(id) {
        _ = sweep.network.add_arc(node, end, spare)
        in_sight += spare
      }
    } else {
      first = @nodes[id].first_edge
      for at in first..first + parcel.parts.size { sweep.cross(node, at, @edges[at], :up) }
    }

    var outlet = @nodes[id].first_outlet
    while outlet is some(at) {
      sweep.cross(node, at, @edges[at], :down)
      outlet = @edges[at].next_outlet
    }

    // What's near may be enough. Each try is on a much larger network than the last, so that all of
    // them together cost little more than the final one.
    if sweep.pending.is_empty() or (in_sight >= wanted and sweep.nodes.size >= next_try) {
      lacking -= sweep.network.send(start, end, lacking)
      if lacking == 0 { break }
      next_try = 4 * sweep.nodes.size
    }
  }

  sweep.changes()
}

// Those of the sources that weigh no more than their mean.
fn lighter_of(history: History, sources: [ParcelId]) -> Set<ParcelId> {
  total = sources.sum(source => i128(history.parcels[source].grams))
  Set.of(sources.filter(source => i128(history.parcels[source].grams) * sources.size <= total))
}
