// What's true of the tracer's flow, and why a search that finds nothing has found a cut.
part of tracer

// The question's material, with nothing from `but`.
spec fn Question.material(self, but: Int?) -> Material {
  match @supply {
    :anything(depth) => :from_sources(@target, depth, but)
    :certified => :certified
    :uncertified => :uncertified
  }
}

spec fn Question.offer(self, history: History, id: Int) -> Int? {
  @material(none).brought_by(history, id)
}

spec fn Question.suits(self, history: History) -> Bool {
  @target < history.parcels.size and @offer(history, @target) is none
}

// Whether the other sources always leave this much of the target for that one.
spec fn Question.leaves(self, history: History, source: Int, least: Int) -> Bool {
  parcel = history.parcels.get(@target) else return false
  0 <= least <= parcel.grams
    and flows.is_at_most(history, @material(source), @target, parcel.grams - least)
}

spec fn Question.can_do_with(self, history: History, source: Int, grams: Int) -> Bool {
  @supply is :anything(depth) and flows.can_do_with(history, @target, depth, source, grams)
}

spec fn Edge.as_flow(self) -> Flow { Flow { from: @from, to: @to, grams: @grams, amount: @flow } }

spec fn flows_of(edges: [Edge]) -> [Flow] { edges.map(edge => edge.as_flow()) }

// Whether there's an edge for each part, and each node knows where its own are.
spec fn are_laid_out(nodes: [Node], edges: [Edge], parcels: [Parcel]) -> Bool {
  nodes.size == parcels.size
    and (every at, edge in edges {
      edge.from < edge.to < nodes.size
        and edge.grams >= 1
        and 0 <= at - nodes[edge.to].first_edge < parcels[edge.to].parts.size
    })
    and every id, node in nodes {
      node.first_edge + parcels[id].parts.size <= edges.size
        and every at in node.first_edge..node.first_edge + parcels[id].parts.size {
          edges[at].to == id
        }
    }
}

spec fn match_parts(edges: [Edge], parcels: [Parcel]) -> Bool {
  edges.size == flows.all_flows(parcels).size
    and every at, edge in edges { edge.as_flow().filled() == flows.all_flows(parcels)[at] }
}

// Whether `used` lists the used edges in turn, and no other edge has any flow.
spec fn are_listed(edges: [Edge], used: [Size]) -> Bool {
  (every at, edge in edges {
    if edge.is_used { used.get(edge.turn) == at } else { edge.flow == 0 }
  })
    and every turn, at in used {
      at < edges.size and edges[at].is_used and edges[at].turn == turn
    }
}

spec fn is_outlet_of(edges: [Edge], outlet: Size?, id: Int) -> Bool {
  at = outlet else return true
  at < edges.size and edges[at].is_used and edges[at].from == id
}

// Whether a list of outlets that starts here has yet to pass this edge.
spec fn is_ahead(edges: [Edge], outlet: Size?, edge: Edge) -> Bool {
  outlet is some(at) and at < edges.size and edge.turn <= edges[at].turn
}

// Whether each node's list has all of its used edges, with the latest first.
spec fn are_linked(nodes: [Node], edges: [Edge]) -> Bool {
  (every id, node in nodes { is_outlet_of(edges, node.first_outlet, id) })
    and (every edge in edges {
      if edge.is_used {
        is_outlet_of(edges, edge.next_outlet, edge.from)
          and nodes.get(edge.from) is some(node)
          and is_ahead(edges, node.first_outlet, edge)
      }
    })
    and every later in edges {
      every edge in edges {
        if later.is_used and edge.is_used and edge.from == later.from and edge.turn < later.turn {
          is_ahead(edges, later.next_outlet, edge)
        }
      }
    }
}

spec fn net_into(edges: [Edge], id: Int) -> Int {
  edges.sum(
    edge => (if edge.to == id { edge.flow } else { 0 })
      - (if edge.from == id { edge.flow } else { 0 })
  )
}

// What a node has received or given, and hasn't passed on.
spec fn Tracer.excess(self, id: Int) -> Int {
  net_into(@edges, id) + (@nodes.get(id)?.given else 0)
}

// Whether the flow only comes from the question's sources, and none gives more than it offers.
spec fn Tracer.answers(self, question: Question) -> Bool {
  (every edge in @edges { edge.flow == 0 or question.offer(@history, edge.to) is none })
    and every id, node in @nodes { node.given <= (question.offer(@history, id) else 0) }
}

// Whether all that flows ends up in the target.
spec fn Tracer.delivers(self, target: Int, grams: Int) -> Bool {
  every id in 0..@nodes.size {
    @excess(id) == if id == target { grams } else { 0 }
  }
}

// Whether the flow so far is one for this question, which brings that much to its target.
spec fn Tracer.has_head_start(self, question: Question, grams: Int) -> Bool {
  @answers(question)
    and @history.parcels.get(question.target) is some(target)
    and 0 <= grams <= target.grams
    and @delivers(question.target, grams)
}

proof fn cleared_flow_is_empty(tracer: Tracer, question: Question) {
  require tracer.is_ready_for(tracer.history) and question.suits(tracer.history)

  claim tracer.has_head_start(question, 0)
}

spec fn Tracer.is_full(self, question: Question) -> Bool {
  @answers(question)
    and @history.parcels.get(question.target) is some(target)
    and @delivers(question.target, target.grams)
}

spec fn Tracer.has_reached(self, id: Int) -> Bool {
  @nodes.get(id) is some(node) and node.last_search == @searches
}

spec fn Edge.room_from(self, id: Int) -> Int {
  if @from == id { @grams - @flow } else { @flow }
}

spec fn Edge.end_opposite(self, id: Int) -> Int {
  if @from == id { @to } else { @from }
}

// Whether each node that the search reached has an edge with room, to one that it reached earlier.
spec fn Tracer.has_ways_to(self, question: Question, sink: Int) -> Bool {
  @has_reached(sink) and every id, node in @nodes {
    if @has_reached(id) and id != sink {
      @edges.get(node.reached_by) is some(edge)
        and (edge.from == id or edge.to == id)
        and edge.room_from(id) > 0
        and question.offer(@history, edge.to) is none
        and @has_reached(edge.end_opposite(id))
        and @steps_of(edge.end_opposite(id)) < @steps_of(id)
    }
  }
}

spec data Steps { count: Int }

spec fn Tracer.steps_of(self, id: Int) -> Int {
  claim result >= 0

  max(@steps.get(id)?.count else 0, 0)
}

// The least room on the marked way from a node to the sink, or `limit` if that's less.
spec fn Tracer.room_on_way(self, id: Int, sink: Int, limit: Int) -> Int {
  decreases @steps_of(id)
  claim result <= limit

  if id == sink { return limit }
  node = @nodes.get(id) else return limit
  edge = @edges.get(node.reached_by) else return limit
  if @steps_of(edge.end_opposite(id)) >= @steps_of(id) { return limit }
  min(edge.room_from(id), @room_on_way(edge.end_opposite(id), sink, limit))
}

// Whether the search has gone everywhere that it could from the nodes that aren't pending.
spec fn Tracer.has_searched(self, question: Question, sink: Int, pending: [ParcelId]) -> Bool {
  (every edge in @edges {
    if @has_reached(edge.to)
        and not pending.has(edge.to)
        and question.offer(@history, edge.to) is none {
      edge.flow >= edge.grams or @has_reached(edge.from)
    }
  })
    and (every edge in @edges {
      if @has_reached(edge.from) and not pending.has(edge.from) {
        edge.flow <= 0 or @has_reached(edge.to)
      }
    })
    and every id, node in @nodes {
      if @has_reached(id) and not pending.has(id) and id != sink {
        node.given >= (question.offer(@history, id) else 0)
      }
    }
}

// Whether two tracers differ only in the marks that searches leave.
spec fn Tracer.has_flow_of(self, other: Tracer) -> Bool {
  @history == other.history
    and @edges == other.edges
    and @used_edges == other.used_edges
    and @nodes.size == other.nodes.size
    and every id, node in @nodes {
      node.given == other.nodes[id].given
        and node.first_edge == other.nodes[id].first_edge
        and node.first_outlet == other.nodes[id].first_outlet
    }
}

// Whether two tracers differ only in their flows.
spec fn Tracer.has_marks_of(self, other: Tracer) -> Bool {
  @history == other.history
    and @searches == other.searches
    and @steps == other.steps
    and @nodes.size == other.nodes.size
    and @edges.size == other.edges.size
    and (every id, node in @nodes {
      node.first_edge == other.nodes[id].first_edge
        and node.last_search == other.nodes[id].last_search
        and node.reached_by == other.nodes[id].reached_by
    })
    and every at, edge in @edges {
      edge.as_flow().filled() == other.edges[at].as_flow().filled()
    }
}

proof fn net_is_arriving_less_leaving(edges: [Edge], id: Int) {
  claim net_into(edges, id)
    == flows.arriving(flows_of(edges), id) - flows.leaving(flows_of(edges), id)
}

proof fn nothing_arrives(edges: [Edge], id: Int) {
  require every edge in edges { edge.flow == 0 or edge.to != id }

  claim flows.arriving(flows_of(edges), id) == 0
}

spec fn left_out(ends: Ends) -> Int? {
  if ends.source == ends.target { none } else { ends.source }
}

// The nodes that a search reached, when it found no source, are a cut that the flow fills.
proof fn search_shows_limit(tracer: Tracer, question: Question, ends: Ends) {
  require question.suits(tracer.history) and ends.target == question.target
  require tracer.answers(question) and 0 <= ends.source < tracer.nodes.size
  require tracer.has_reached(ends.source) and tracer.has_searched(question, ends.source, [])
  require ends.source == ends.target
    or (question.supply is :anything(_) and question.offer(tracer.history, ends.source) is not none)
  require every id in 0..tracer.nodes.size {
    (if id == ends.source { net_into(tracer.edges, id) } else { tracer.excess(id) }) <= ends.at(id)
  }

  claim (ends.source != ends.target and ends.given <= 0)
    or flows.is_shown(
      tracer.history,
      question.material(left_out(ends)),
      ends.target,
      ends.arrived - ends.given,
    )

  cut = Cut { inside: tracer.nodes.map(node => node.last_search == tracer.searches) }
  material = question.material(left_out(ends))
  prove every id: Int { cut.has(id) == tracer.has_reached(id) }
  prove every id in 0..tracer.nodes.size {
    if cut.has(id) {
      cut.gain_at(tracer.history, material, flows_of(tracer.edges), id) <= ends.at(id)
    }
  } by {
    net_is_arriving_less_leaving(tracer.edges, id)
    if question.offer(tracer.history, id) is not none { nothing_arrives(tracer.edges, id) }
  }

  flows.full_cut_shows_limit(cut, tracer.history, material, flows_of(tracer.edges), ends)
}

// The flow is itself a way that the material could have gone.
proof fn flow_is_a_story(tracer: Tracer, question: Question, grams: Int) {
  require question.suits(tracer.history) and grams >= 0
  require tracer.answers(question) and tracer.delivers(question.target, grams)

  claim flows.can_reach(tracer.history, question.material(none), question.target, grams)
  claim if question.supply is :anything(_)
      and grams == tracer.history.parcels[question.target].grams {
    every id, node in tracer.nodes {
      question.offer(tracer.history, id) is none
        or question.can_do_with(tracer.history, id, node.given)
    }
  }

  story = flows.Story { flows: flows_of(tracer.edges) }
  prove every id in 0..tracer.nodes.size {
    flows.leaving(story.flows, id)
      <= (question.offer(tracer.history, id) else flows.arriving(story.flows, id))
  } by {
    net_is_arriving_less_leaving(tracer.edges, id)
    if question.offer(tracer.history, id) is not none { nothing_arrives(tracer.edges, id) }
  }

  prove story.fits(tracer.history, question.material(none))
  prove flows.arriving(story.flows, question.target) >= grams
}
