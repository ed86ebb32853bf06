// Works out how much of a parcel must, or can, have come from each source.
//
// Every way that the grams could have traveled is a flow through the history, in which no part
// carries more than its weight. The reverse holds too: whatever a flow leaves over still adds up,
// so the other grams can fill it. So the most that some sources can have given a parcel is a
// maximum flow, and the least is what remains when all the others have given their most.
//
// Passing a range from each parcel to the next would be quicker, but looser. It forgets that two
// loads from one heap can't both have taken the same grams.
//
// There are two ways to add to a flow. The first, here, searches for one path at a time, and is
// proved. With many small sources that's slow, so a sweep, in sweeps.stet, does the work of many
// paths at once. A sweep is checked as it's applied, and only a search can show that a flow is the
// maximum.
part sweeps, proofs/tracer

import ./flows { Cut, Ends, Flow, Material }
import ./network { Network }
import ./parcels { Depth, History, Parcel, ParcelId }

pub data Range { least: Int, most: Int }

// Whether the target's certified cotton is in this range whatever way it went, and each end can be
// reached. All that isn't certified is uncertified, so the most of one leaves the least of the
// other.
pub spec fn Range.is_right_for(self, history: History, target: Int) -> Bool {
  parcel = history.parcels.get(target) else return false
  flows.is_at_most(history, :certified, target, @most)
    and flows.can_reach(history, :certified, target, @most)
    and flows.is_at_most(history, :uncertified, target, parcel.grams - @least)
    and flows.can_reach(history, :uncertified, target, parcel.grams - @least)
}

// A source that the target may have material from, and the weight that it must have.
pub data Share { source: ParcelId, least: Int }

// Whether the other sources always leave that much of the target for this one, and it can be
// enough.
pub spec fn Share.is_right_for(self, history: History, target: Int, depth: Depth) -> Bool {
  parcel = history.parcels.get(target) else return false
  others: Material = :from_sources(target, depth, but: @source)
  0 <= @least <= parcel.grams
    and flows.is_at_most(history, others, target, parcel.grams - @least)
    and flows.can_do_with(history, target, depth, @source, @least)
}

// The material that a flow is made of.
type Supply = anything(Depth) | certified | uncertified

type Question { target: ParcelId, supply: Supply }

// What this parcel can give, or none if it only passes on what comes from its parts.
fn Question.offered_by(self, id: ParcelId, parcel: Parcel) -> Int? {
  is_source = if @supply is :anything(depth) { depth.stops_at(parcel) } else { parcel.is_arrival() }
  if id == @target or not is_source { return none }
  match @supply {
    :anything(_) => parcel.grams
    :certified => parcel.certified_on_arrival()
    :uncertified => parcel.grams - parcel.certified_on_arrival()
  }
}

// There's an edge for each part, and a node for each parcel. A heap may have thousands of edges out
// of it, so the few that a flow has used, its outlets, are linked in a list.
type Edge {
  from: ParcelId,
  to: ParcelId,
  grams: Int,
  flow: Int = 0,
  is_used: Bool = false,
  turn: ProofOnly<Int> = proof_only(0),  // its position in `used_edges`
  next_outlet: Size? = none,
}

type Node {
  first_edge: Size,  // the edges of its parts are together, from here
  first_outlet: Size? = none,
  given: Int = 0,  // what it has put into the flow, if it's a source
  last_search: Int = 0,
  reached_by: Size = 0,  // the edge by which that search reached it
}

// Up to these numbers, paths and sources are quicker to deal with one at a time than by a sweep.
const many_paths = 64
const many_sources = 64

// If filling the target afresh leaves more of the sources in doubt than this, it no longer pays.
const max_percent_left_in_doubt = 75

// It's made for one history, and keeps its tables from one question to the next, so that a question
// only costs as much as the part of the history that it touches.
pub type Tracer {
  pub readonly history: read History,
  nodes: List<Node>,
  edges: List<Edge>,
  used_edges: List<Size> = [],
  searches: Int = 0,
  steps: ProofOnly<List<Steps>>,  // how far each node was from the sink, when it was last reached
}
  claim are_laid_out(@nodes, @edges, @history.parcels)
  claim match_parts(@edges, @history.parcels)
  claim every edge in @edges { 0 <= edge.flow <= edge.grams }
  claim are_listed(@edges, @used_edges)
  claim are_linked(@nodes, @edges)
  claim every node in @nodes {
    node.given >= 0 and (node.given == 0 or node.first_outlet is not none)
  }
  claim @searches >= 0 and every node in @nodes { node.last_search <= @searches }
  claim @steps.size == @nodes.size

// Whether it's for this history, and has nothing left over from an earlier question.
pub spec fn Tracer.is_ready_for(self, history: History) -> Bool {
  @history == history and @used_edges.is_empty()
}

pub fn Tracer.new(history: History) -> Tracer {
  claim result.is_ready_for(history)

  var nodes = List<Node>(), edges = List<Edge>()
  for id, parcel in history.parcels {
    nodes.push(Node { first_edge: edges.size })
    spec earlier = edges
    for done, part in parcel.parts {
      invariant edges.size == earlier.size + done and earlier.is_prefix_of(edges)
      invariant every at in earlier.size..edges.size {
        edges[at].from == parcel.parts[at - earlier.size].parcel
          and edges[at].to == id
          and edges[at].grams == parcel.parts[at - earlier.size].grams
          and edges[at].flow == 0
          and not edges[at].is_used
      }

      edges.push(Edge { from: part.parcel, to: id, grams: part.grams })
    }
  }

  Tracer { history, nodes, edges, steps: proof_only(nodes.map(_ => Steps { count: 0 })) }
}

// The least and the most certified cotton that the target can hold.
pub fn Tracer.certified(edit self, target: ParcelId) -> Range {
  require target < @history.parcels.size and not @history.parcels[target].is_arrival()
  proved require @is_ready_for(@history)

  claim @is_ready_for(old @history)
  claim result.is_right_for(@history, target)
  claim 0 <= result.least <= result.most <= @history.parcels[target].grams

  grams = @history.parcels[target].grams
  most = @most_of(Question { target, supply: :certified })
  most_uncertified = @most_of(Question { target, supply: :uncertified })

  // Each figure is shown by a cut, which limits every way that its material could have gone.
  proof {
    flows.shown_limit_holds(@history, :certified, target, most)
    flows.shown_limit_holds(@history, :uncertified, target, most_uncertified)
    flows.limits_cover_weight(@history, target, most, most_uncertified)
  }

  Range { least: grams - most_uncertified, most }
}

fn Tracer.most_of(edit self, question: Question) -> Int {
  proved require @is_ready_for(@history) and question.suits(@history)

  claim @is_ready_for(old @history) and 0 <= result <= @history.parcels[question.target].grams
  claim flows.is_shown(@history, question.material(none), question.target, result)
  claim flows.can_reach(@history, question.material(none), question.target, result)

  most = @maximize_flow(question)
  proof flow_is_a_story(self, question, most)
  @clear_flow()
  most
}

// Adds to the flow until no more can reach the target, and returns all that does. `head_start` is
// how much reaches it already.
fn Tracer.maximize_flow(edit self, question: Question, head_start: Int = 0) -> Int {
  proved require question.suits(@history) and @has_head_start(question, head_start)

  claim @history == old @history and 0 <= result <= @history.parcels[question.target].grams
  claim @answers(question) and @delivers(question.target, result)
  claim flows.is_shown(@history, question.material(none), question.target, result)

  target = question.target
  grams = @history.parcels[target].grams
  arrived = head_start + @augment(question, target, grams - head_start)
  proof if arrived < @history.parcels[target].grams {
    search_shows_limit(self, question, Ends { target, arrived, source: target, given: 0 })
  }

  arrived
}

// Every source of the target at that depth, oldest first.
pub fn Tracer.shares(edit self, target: ParcelId, depth: Depth) -> List<Share> {
  require target < @history.parcels.size
  proved require @is_ready_for(@history)

  claim @is_ready_for(old @history)
  claim every share in result { share.is_right_for(@history, target, depth) }

  // No batch descends from material that arrived after it was made.
  claim every share in result {
    share.source < target
      and (old @history).parcels[share.source].time <= (old @history).parcels[target].time
  }

  claim every share in result { (old @history).passes_on_to(share.source, target) }

  // The shares are of just the sources that the history leads back to.
  claim every share in result { @history.leads_to(target, share.source, depth) }
  claim every source: ParcelId {
    if @history.leads_to(target, source, depth) {
      any share in result { share.source == source }
    }
  }

  sources = @history.sources(target, depth)
  least = @least_from_each(Question { target, supply: :anything(depth) }, sources)
  List.filled_by(sources.size, at => Share { source: sources[at], least: least[at] })
}

// Once the target is full, each source in turn hands as much of its share as it can to the others,
// unless some flow has already done without it.
fn Tracer.least_from_each(edit self, question: Question, sources: [ParcelId]) -> List<Int> {
  proved require @is_ready_for(@history)
    and question.suits(@history)
    and question.supply is :anything(_)
  proved require every source in sources { question.offer(@history, source) is not none }
  proved require sources.is_empty() or not @history.parcels[question.target].parts.is_empty()

  claim @is_ready_for(old @history) and result.size == sources.size
  claim every at, grams in result { question.leaves(@history, sources[at], grams) }
  claim every at, grams in result { question.can_do_with(@history, sources[at], grams) }

  if sources.is_empty() { return [] }
  var least = @upper_bounds(question, sources)
  spec grams = @history.parcels[question.target].grams
  for at, source in sources {
    // The target stays full while the sources trade their shares.
    invariant @answers(question) and @delivers(question.target, grams)

    proof flows.shown_limit_holds(@history, question.material(source), question.target, grams)
    if least[at] == 0 { continue }
    least[at] = @hand_over(question, source)
    proof flow_is_a_story(self, question, grams)
  }

  @clear_flow()
  least
}

// Fills the target, and returns a weight for each source that some flow makes do with.
fn Tracer.upper_bounds(edit self, question: Question, sources: [ParcelId]) -> List<Int> {
  proved require @is_ready_for(@history)
    and question.suits(@history)
    and question.supply is :anything(_)
  proved require every source in sources { question.offer(@history, source) is not none }
  proved require not @history.parcels[question.target].parts.is_empty()

  claim @history == old @history and @is_full(question) and result.size == sources.size
  claim every at, grams in result { question.can_do_with(@history, sources[at], grams) }

  @fill_target(question)
  var bounds = sources.map(source => @nodes[source].given)

  // Many small sources may all have to hand over to a large one that's far away. So while it pays,
  // the target is filled again without the lighter of those that every flow so far has used.
  grams = @history.parcels[question.target].grams
  var in_doubt = sources.filter(source => @nodes[source].given > 0)
  while in_doubt.size > many_sources {
    before = in_doubt.size
    @clear_flow()
    proof cleared_flow_is_empty(self, question)
    lighter = lighter_of(@history, in_doubt)
    from_others = @augment_by_sweep(question, question.target, grams, avoid: lighter)
    @fill_target(question, head_start: from_others)
    bounds = List.filled_by(sources.size, at => min(bounds[at], @nodes[sources[at]].given))
    in_doubt.retain(source => @nodes[source].given > 0)
    if in_doubt.size > before * max_percent_left_in_doubt / 100 { break }
  }

  bounds
}

// Maximizes a flow of any material, which always brings the target its whole weight.
fn Tracer.fill_target(edit self, question: Question, head_start: Int = 0) {
  proved require question.suits(@history) and question.supply is :anything(_)
  proved require @has_head_start(question, head_start)
  proved require not @history.parcels[question.target].parts.is_empty()

  claim @history == old @history and @is_full(question)
  claim every id, node in @nodes {
    question.offer(@history, id) is none or question.can_do_with(@history, id, node.given)
  }

  _filled = @maximize_flow(question, head_start)
  proof if question.supply is :anything(depth) {
    flows.sources_cover_weight(@history, question.target, depth, _filled)
  }

  proof flow_is_a_story(self, question, _filled)
}

// Moves as much of a source's share as it can to the others, and returns what's left.
fn Tracer.hand_over(edit self, question: Question, source: ParcelId) -> Int {
  proved require question.suits(@history) and question.supply is :anything(_)
  proved require question.offer(@history, source) is not none
  proved require @answers(question)
    and @delivers(question.target, @history.parcels[question.target].grams)

  claim @history == old @history
    and @answers(question)
    and @delivers(question.target, @history.parcels[question.target].grams)
  claim question.leaves(@history, source, result) and @nodes[source].given == result

  given = @nodes[source].given
  left = given - @augment(question, source, given)
  spec grams = @history.parcels[question.target].grams
  proof if left > 0 {
    search_shows_limit(self, question, Ends {
      target: question.target,
      arrived: grams,
      source,
      given: left,
    })
  }

  proof flows.shown_limit_holds(@history, question.material(source), question.target, grams - left)
  proof flows.shown_limit_is_not_negative(
    @history,
    question.material(source),
    question.target,
    grams - left,
  )
  @nodes[source].given = left
  left
}

// Brings as much as it can of `wanted` to the sink from the other sources, and returns how much. It
// goes a path at a time, with one sweep if that takes many.
fn Tracer.augment(edit self, question: Question, sink: ParcelId, wanted: Int) -> Int {
  proved require sink < @nodes.size
    and wanted >= 0
    and @answers(question)
    and question.suits(@history)

  claim @history == old @history and 0 <= result <= wanted and @answers(question)
  claim @nodes[sink].given == (old @nodes)[sink].given
  claim every id in 0..@nodes.size {
    @excess(id) == (old self).excess(id) + if id == sink { result } else { 0 }
  }

  claim result == wanted or (@has_reached(sink) and @has_searched(question, sink, []))

  var arrived = 0, paths = 0
  while arrived < wanted {
    (source, spare) = @nearest_source(question, sink) else break
    arrived += @send(question, source, sink, min(spare, wanted - arrived))

    // A path for each of many small sources would walk the same long chain again and again.
    paths += 1
    if paths == many_paths and arrived < wanted {
      arrived += @augment_by_sweep(question, sink, wanted - arrived)
    }
  }

  arrived
}

// Searches outward from the sink for a source with something to spare, and marks the way back. It
// goes up edges that have room, and down those whose flow could be taken back.
fn Tracer.nearest_source(edit self, question: Question, sink: ParcelId) -> (ParcelId, Int)? {
  proved require sink < @nodes.size and @answers(question) and question.suits(@history)

  claim @has_flow_of(old self) and @has_ways_to(question, sink)
  claim if result is some((source, spare)) {
    source != sink
      and @has_reached(source)
      and spare > 0
      and question.offer(@history, source) == @nodes[source].given + spare
  } else {
    @has_searched(question, sink, [])
  }

  @searches += 1
  @nodes[sink].last_search = @searches
  var queue = Deque<ParcelId>.of([sink])
  while queue.pop_front() is some(id) {
    // All three loops keep these. Folded into one spec function, they take far longer to prove.
    invariant @has_flow_of(old self) and @searches == old @searches + 1
    invariant @steps.size == @nodes.size and every node in @nodes { node.last_search <= @searches }
    invariant @has_ways_to(question, sink)
    invariant every each in queue.items() { @has_reached(each) }
    invariant @has_searched(question, sink, queue.items())

    parcel = @history.parcels[id]
    if question.offered_by(id, parcel) is some(offered) {
      if id != sink and offered > @nodes[id].given { return (id, offered - @nodes[id].given) }
    } else {
      first = @nodes[id].first_edge
      for at in first..first + parcel.parts.size {
        invariant @has_flow_of(old self) and @searches == old @searches + 1
        invariant @steps.size == @nodes.size
          and every node in @nodes { node.last_search <= @searches }
        invariant @has_ways_to(question, sink)
        invariant every each in queue.items() + [id] { @has_reached(each) }
        invariant @has_searched(question, sink, queue.items() + [id])
        invariant every done in first..at {
          @edges[done].flow >= @edges[done].grams or @has_reached(@edges[done].from)
        }

        edge = @edges[at]
        if edge.flow < edge.grams and @nodes[edge.from].reach(@searches, at) {
          @steps = proof_only(@steps.with_item_at(edge.from, Steps { count: @steps_of(id) + 1 }))
          queue.push_back(edge.from)
        }
      }
    }

    var outlet = @nodes[id].first_outlet
    while outlet is some(at) {
      invariant @has_flow_of(old self) and @searches == old @searches + 1
      invariant @steps.size == @nodes.size
        and every node in @nodes { node.last_search <= @searches }
      invariant @has_ways_to(question, sink)
      invariant every each in queue.items() + [id] { @has_reached(each) }
      invariant @has_searched(question, sink, queue.items() + [id])
      invariant every each in @edges {
        if each.to == id and question.offer(@history, id) is none {
          each.flow >= each.grams or @has_reached(each.from)
        }
      }

      invariant is_outlet_of(@edges, outlet, id)
      invariant every each in @edges {
        if each.from == id and each.flow > 0 {
          @has_reached(each.to) or is_ahead(@edges, outlet, each)
        }
      }

      edge = @edges[at]
      if edge.flow > 0 and @nodes[edge.to].reach(@searches, at) {
        @steps = proof_only(@steps.with_item_at(edge.to, Steps { count: @steps_of(id) + 1 }))
        queue.push_back(edge.to)
      }

      outlet = edge.next_outlet
    }
  }

  none
}

// Returns false if this search has been here already.
fn Node.reach(edit self, search: Int, edge: Size) -> Bool {
  if @last_search == search { return false }
  @last_search = search
  @reached_by = edge
  true
}

// Sends up to `limit` along the way that the last search marked, and returns how much fitted. Only
// the claims use `question`.
fn Tracer.send(edit self, question: Question, source: ParcelId, sink: ParcelId, limit: Int) -> Int {
  proved require @answers(question) and @has_ways_to(question, sink)
  proved require source != sink and @has_reached(source) and limit > 0
  proved require question.offer(@history, source) is some(offered)
    and @nodes[source].given + limit <= offered

  claim @history == old @history and 0 < result <= limit and @answers(question)
  claim @nodes[sink].given == (old @nodes)[sink].given
  claim every each in 0..@nodes.size {
    @excess(each) == (old self).excess(each) + if each == sink { result } else { 0 }
  }

  var grams = limit, id = source
  while id != sink {
    invariant @has_reached(id) and 0 < grams <= limit
    invariant min(grams, @room_on_way(id, sink, limit)) == @room_on_way(source, sink, limit)

    edge = @edges[@nodes[id].reached_by]
    grams = min(grams, if edge.from == id { edge.grams - edge.flow } else { edge.flow })
    id = edge.other_end(id)
  }

  spec before = self
  id = source
  while id != sink {
    invariant before.has_reached(id) and grams <= before.room_on_way(id, sink, limit)
    invariant @has_marks_of(before)
      and every each, node in @nodes { node.given == before.nodes[each].given }
    invariant every at, edge in @edges {
      edge.flow == before.edges[at].flow
        or max(before.steps_of(edge.from), before.steps_of(edge.to)) > before.steps_of(id)
    }

    invariant id == source or @nodes[source].first_outlet is not none
    invariant every each in 0..@nodes.size {
      net_into(@edges, each)
        == net_into(before.edges, each)
          + (if each == id { grams } else { 0 })
          - (if each == source { grams } else { 0 })
    }

    at = @nodes[id].reached_by
    @add_flow(at, if @edges[at].from == id { grams } else { -grams })
    id = @edges[at].other_end(id)
  }

  @nodes[source].given += grams
  grams
}

fn Tracer.add_flow(edit self, at: Size, grams: Int) {
  proved require at < @edges.size and 0 <= @edges[at].flow + grams <= @edges[at].grams

  claim @has_marks_of(old self)
  claim every each, edge in @edges {
    edge.flow == (old @edges)[each].flow + if each == at { grams } else { 0 }
  }

  claim every id, node in @nodes {
    node.given == (old @nodes)[id].given
      and (node.first_outlet is not none)
        == (id == @edges[at].from or (old @nodes)[id].first_outlet is not none)
  }

  claim every id in 0..@nodes.size {
    net_into(@edges, id)
      == net_into(old @edges, id)
        + (if id == @edges[at].to { grams } else { 0 })
        - (if id == @edges[at].from { grams } else { 0 })
  }

  edit edge = @edges[at]
  edge.flow += grams
  if not edge.is_used {
    edge.is_used = true
    edge.turn = proof_only(@used_edges.size)
    edge.next_outlet = replace(edit @nodes[edge.from].first_outlet, at)
    @used_edges.push(at)
  }
}

fn Edge.other_end(self, end: ParcelId) -> ParcelId {
  if end == @from { @to } else { @from }
}

fn Tracer.clear_flow(edit self) {
  claim @is_ready_for(old @history)

  while @used_edges.pop() is some(at) {
    invariant @has_marks_of(old self) and are_listed(@edges, @used_edges)
    invariant every each in @edges { 0 <= each.flow <= each.grams }
    invariant every id, node in @nodes {
      node.given >= 0
        and (node.given == 0 or node.first_outlet is not none)
        and is_outlet_of(@edges, node.first_outlet, id)
    }

    edit edge = @edges[at]
    edge.flow = 0
    edge.is_used = false
    @nodes[edge.from].given = 0
    @nodes[edge.from].first_outlet = none
  }
}
