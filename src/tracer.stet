// Works out how much of a parcel must, or can, have come from each source.
//
// Every way that the grams could have traveled is a flow through the history, in which no part
// carries more than its weight. The reverse holds too: whatever a flow leaves over still adds up,
// so the other grams can fill it. So the most that some sources can have given a parcel is a
// maximum flow, and the least is what remains when all the others have given their most.
//
// Passing a range from each parcel to the next would be quicker, but looser. It forgets that two
// loads from one heap can't both have taken the same grams.
import ./parcels { Depth, History, Parcel, ParcelId }

pub data Range { least: Int, most: Int }

// A source that the target may have material from, and the weight that it must have.
pub data Share { source: ParcelId, least: Int }

// The material that a flow is made of.
type Supply = anything(Depth) | certified | uncertified

type Question { target: ParcelId, supply: Supply }

// What this parcel can give, or none if it only passes on what comes from its parts.
fn Question.offered_by(self, id: ParcelId, parcel: Parcel) -> Int? {
  depth: Depth = if @supply is :anything(chosen) { chosen } else { :origins }
  if id == @target or not depth.stops_at(parcel) { return none }
  match @supply {
    :anything(_) => parcel.grams
    :certified => parcel.certified_on_arrival()
    :uncertified => parcel.grams - parcel.certified_on_arrival()
  }
}

// There's an edge for each part, and a node for each parcel. A heap may have thousands of edges out
// of it, so the few that a flow has used, its outlets, are linked in a list.
type Edge {
  from: ParcelId,
  to: ParcelId,
  grams: Int,
  flow: Int = 0,
  is_used: Bool = false,
  next_outlet: Size? = none,
}

type Node {
  first_edge: Size,  // the edges of its parts are together, from here
  first_outlet: Size? = none,
  given: Int = 0,  // what it has put into the flow, if it's a source
  last_search: Int = 0,
  reached_by: Size = 0,  // the edge by which that search reached it
}

// It's made for one history, and keeps its tables from one question to the next, so that a question
// only costs as much as the part of the history that it touches.
pub type Tracer {
  pub readonly history: read History,
  nodes: List<Node>,
  edges: List<Edge>,
  used_edges: List<Size> = [],
  searches: Int = 0,
}

pub fn Tracer.new(history: History) -> Tracer {
  claim result.history == history

  var nodes = List<Node>(), edges = List<Edge>()
  for id, parcel in history.parcels {
    nodes.push(Node { first_edge: edges.size })
    for part in parcel.parts {
      edges.push(Edge { from: part.parcel, to: id, grams: part.grams })
    }
  }

  Tracer { history, nodes, edges }
}

// The least and the most certified cotton that the target can hold.
pub fn Tracer.certified(edit self, target: ParcelId) -> Range {
  require target < @history.parcels.size and not @history.parcels[target].parts.is_empty()

  claim @history == old @history

  grams = @history.parcels[target].grams
  most = @pull(Question { target, supply: :certified }, target, grams)
  @clear_flow()
  most_uncertified = @pull(Question { target, supply: :uncertified }, target, grams)
  @clear_flow()
  Range { least: grams - most_uncertified, most }
}

// Every source of the target at that depth, oldest first.
pub fn Tracer.shares(edit self, target: ParcelId, depth: Depth) -> List<Share> {
  require target < @history.parcels.size

  claim @history == old @history

  // No batch descends from material that arrived after it was made.
  claim every share in result {
    share.source < target
      and (old @history).parcels[share.source].time <= (old @history).parcels[target].time
  }

  claim every share in result { (old @history).passes_on_to(share.source, target) }

  // The shares are of just the sources that the history leads back to.
  claim every share in result { @history.leads_to(target, share.source, depth) }
  claim every source: ParcelId {
    if @history.leads_to(target, source, depth) {
      any share in result { share.source == source }
    }
  }

  sources = @history.sources(target, depth)
  least = @least_from_each(Question { target, supply: :anything(depth) }, sources)
  List.filled_by(sources.size, at => Share { source: sources[at], least: least[at] })
}

// Fills the target in one way. Each source in turn then hands as much of its share as it can to the
// others, unless some flow has already done without it.
fn Tracer.least_from_each(edit self, question: Question, sources: [ParcelId]) -> List<Int> {
  _ = @pull(question, question.target, @history.parcels[question.target].grams)
  var least = sources.map(source => @nodes[source].given)
  for at, source in sources {
    if least[at] == 0 { continue }
    given = @nodes[source].given
    least[at] = given - @pull(question, source, given)
    @nodes[source].given = least[at]
  }

  @clear_flow()
  least
}

// Brings as much as it can of `wanted` to the sink from the other sources, and returns how much.
fn Tracer.pull(edit self, question: Question, sink: ParcelId, wanted: Int) -> Int {
  var pulled = 0
  while pulled < wanted {
    (source, spare) = @nearest_source(question, sink) else break
    pulled += @send(source, sink, min(spare, wanted - pulled))
  }

  pulled
}

// Searches outward from the sink for a source with something to spare, and marks the way back. It
// goes up edges that have room, and down those whose flow could be taken back.
fn Tracer.nearest_source(edit self, question: Question, sink: ParcelId) -> (ParcelId, Int)? {
  @searches += 1
  @nodes[sink].last_search = @searches
  var queue = Deque<ParcelId>.of([sink])
  while queue.pop_front() is some(id) {
    parcel = @history.parcels[id]
    if question.offered_by(id, parcel) is some(offered) {
      if id != sink and offered > @nodes[id].given { return (id, offered - @nodes[id].given) }
    } else {
      first = @nodes[id].first_edge
      for at in first..first + parcel.parts.size {
        edge = @edges[at]
        if edge.flow < edge.grams and @nodes[edge.from].reach(@searches, at) {
          queue.push_back(edge.from)
        }
      }
    }

    var outlet = @nodes[id].first_outlet
    while outlet is some(at) {
      edge = @edges[at]
      if edge.flow > 0 and @nodes[edge.to].reach(@searches, at) { queue.push_back(edge.to) }
      outlet = edge.next_outlet
    }
  }

  none
}

// Returns false if this search has been here already.
fn Node.reach(edit self, search: Int, edge: Size) -> Bool {
  if @last_search == search { return false }
  @last_search = search
  @reached_by = edge
  true
}

// Sends up to `limit` along the way that the last search marked, and returns how much fitted.
fn Tracer.send(edit self, source: ParcelId, sink: ParcelId, limit: Int) -> Int {
  var grams = limit, id = source
  while id != sink {
    edge = @edges[@nodes[id].reached_by]
    grams = min(grams, if edge.from == id { edge.grams - edge.flow } else { edge.flow })
    id = edge.other_end(id)
  }

  id = source
  while id != sink {
    at = @nodes[id].reached_by
    edit edge = @edges[at]
    edge.flow += if edge.from == id { grams } else { -grams }
    if not edge.is_used {
      edge.is_used = true
      edge.next_outlet = replace(edit @nodes[edge.from].first_outlet, at)
      @used_edges.push(at)
    }

    id = edge.other_end(id)
  }

  @nodes[source].given += grams
  grams
}

fn Edge.other_end(self, end: ParcelId) -> ParcelId {
  if end == @from { @to } else { @from }
}

fn Tracer.clear_flow(edit self) {
  while @used_edges.pop() is some(at) {
    edit edge = @edges[at]
    edge.flow = 0
    edge.is_used = false
    @nodes[edge.from].given = 0
    @nodes[edge.from].first_outlet = none
  }
}
