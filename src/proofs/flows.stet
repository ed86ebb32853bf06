// A cut is a set of parcels. No more can reach a target in it than the cut's own parcels bring in,
// and the parts that cross into it weigh.
part of flows

pub spec data Cut { inside: [Bool] }

pub spec fn Cut.has(self, id: Int) -> Bool { @inside.get(id) == true }

// Whether the parcel is in the cut, and gets the material from its parts.
pub spec fn Cut.admits(self, history: History, material: Material, id: Int) -> Bool {
  @has(id) and material.brought_by(history, id) is none
}

// What the first `count` parcels bring into the cut.
spec fn Cut.brought(self, history: History, material: Material, count: Int) -> Int {
  claim result >= 0

  if count <= 0 { return 0 }
  @brought(history, material, count - 1)
    + if @has(count - 1) { material.brought_by(history, count - 1) else 0 } else { 0 }
}

spec fn Cut.crossing(self, history: History, material: Material, flows: [Flow]) -> Int {
  flows.sum(flow => {
    if @admits(history, material, flow.to) and not @has(flow.from) { flow.grams } else { 0 }
  })
}

pub spec fn Cut.capacity(self, history: History, material: Material) -> Int {
  @crossing(history, material, all_flows(history.parcels))
    + @brought(history, material, history.parcels.size)
}

// What flows into the cut's part of the first `count` parcels, less what flows out of them.
spec fn Cut.gained(self, history: History, material: Material, flows: [Flow], count: Int) -> Int {
  flows.sum(flow => {
    (if 0 <= flow.to < count and @admits(history, material, flow.to) { flow.amount } else { 0 })
      - (if 0 <= flow.from < count and @has(flow.from) { flow.amount } else { 0 })
  })
}

// What one parcel adds to that.
pub spec fn Cut.gain_at(self, history: History, material: Material, flows: [Flow], id: Int) -> Int {
  if not @has(id) { return 0 }
  (material.brought_by(history, id) else arriving(flows, id)) - leaving(flows, id)
}

proof fn one_more_parcel(cut: Cut, history: History, material: Material, flows: [Flow], id: Int) {
  require id >= 0

  claim cut.gained(history, material, flows, id + 1) + cut.brought(history, material, id + 1)
    == cut.gained(history, material, flows, id)
      + cut.brought(history, material, id)
      + cut.gain_at(history, material, flows, id)

  if flows.size > 0 {
    one_more_parcel(cut, history, material, flows[..flows.size - 1], id)
  }
}

// The flows are just the history's parts.
pub proof fn flows_are_parts(history: History, count: Int) {
  require 0 <= count <= history.parcels.size

  claim every flow in all_flows(history.parcels[..count]) {
    0 <= flow.from < flow.to < count and flow.grams >= 1 and flow.amount == flow.grams
  }

  claim every id in 0..history.parcels.size {
    arriving(all_flows(history.parcels[..count]), id)
      == if id < count { history.parcels[id].parts.sum(part => part.grams) } else { 0 }
  }

  claim every id in 0..history.parcels.size {
    leaving(all_flows(history.parcels[..count]), id)
      == history.parcels[..count].sum(parcel => grams_of(parcel.parts, id))
  }

  if count > 0 { flows_are_parts(history, count - 1) }
}

proof fn none_is_made(cut: Cut, history: History, material: Material, story: Story, count: Int) {
  require story.fits(history, material) and 0 <= count <= history.parcels.size

  claim cut.gained(history, material, story.flows, count) + cut.brought(history, material, count)
    >= 0

  if count > 0 {
    none_is_made(cut, history, material, story, count - 1)
    one_more_parcel(cut, history, material, story.flows, count - 1)
  }
}

proof fn brought_grows(cut: Cut, history: History, material: Material, fewer: Int, more: Int) {
  require fewer <= more

  claim cut.brought(history, material, fewer) <= cut.brought(history, material, more)
}

proof fn crossing_bounds_flows(
  cut: Cut,
  history: History,
  material: Material,
  flows: [Flow],
  target: Int,
) {
  require cut.admits(history, material, target)
  require every flow in flows { 0 <= flow.from < flow.to and 0 <= flow.amount <= flow.grams }

  claim arriving(flows, target) + cut.gained(history, material, flows, target)
    <= cut.crossing(history, material, flows.map(flow => flow.filled()))

  if flows.size > 0 {
    crossing_bounds_flows(cut, history, material, flows[..flows.size - 1], target)
  }
}

proof fn cut_bounds_story(
  cut: Cut,
  history: History,
  material: Material,
  story: Story,
  target: Int,
) {
  require 0 <= target < history.parcels.size and cut.admits(history, material, target)
  require story.fits(history, material)

  claim arriving(story.flows, target) <= cut.capacity(history, material)

  flows_are_parts(history, history.parcels.size)
  none_is_made(cut, history, material, story, target)
  brought_grows(cut, history, material, target, history.parcels.size)
  crossing_bounds_flows(cut, history, material, story.flows, target)
}

// Whether the limit is the target's whole weight, or is shown by a cut.
pub spec fn is_shown(history: History, material: Material, target: Int, limit: Int) -> Bool {
  (history.parcels.get(target) is some(parcel) and parcel.grams <= limit) or any cut: Cut {
    cut.admits(history, material, target) and cut.capacity(history, material) <= limit
  }
}

proof fn weight_bounds_flows(flows: [Flow], target: Int) {
  require every flow in flows { flow.amount <= flow.grams }

  claim arriving(flows, target) <= arriving(flows.map(flow => flow.filled()), target)
}

pub proof fn shown_limit_holds(history: History, material: Material, target: Int, limit: Int) {
  require 0 <= target < history.parcels.size and is_shown(history, material, target, limit)

  claim is_at_most(history, material, target, limit)

  flows_are_parts(history, history.parcels.size)
  prove every story: Story {
    if story.fits(history, material) { arriving(story.flows, target) <= limit }
  } by {
    weight_bounds_flows(story.flows, target)
    prove every cut: Cut {
      if cut.admits(history, material, target) {
        arriving(story.flows, target) <= cut.capacity(history, material)
      }
    } by {
      cut_bounds_story(cut, history, material, story, target)
    }
  }
}

pub proof fn shown_limit_is_not_negative(
  history: History,
  material: Material,
  target: Int,
  limit: Int,
) {
  require is_shown(history, material, target, limit)

  claim limit >= 0

  flows_are_parts(history, history.parcels.size)
}

// A target's sources always have enough to fill it.
pub proof fn sources_cover_weight(history: History, target: Int, depth: Depth, limit: Int) {
  require 0 <= target < history.parcels.size and not history.parcels[target].parts.is_empty()
  require is_shown(history, :from_sources(target, depth, none), target, limit)

  claim limit >= history.parcels[target].grams

  flows_are_parts(history, history.parcels.size)
  whole = Story { flows: all_flows(history.parcels) }
  prove whole.fits(history, :from_sources(target, depth, none))
  shown_limit_holds(history, :from_sources(target, depth, none), target, limit)
}

spec fn Cut.overlap(self, other: Cut) -> Cut {
  claim every id: Int { result.has(id) == (@has(id) and other.has(id)) }

  Cut { inside: range_list(0, @inside.size).map(id => @has(id) and other.has(id)) }
}

proof fn overlap_brings_less(first: Cut, second: Cut, history: History, count: Int) {
  claim first.overlap(second).brought(history, :anything, count)
    <= first.brought(history, :certified, count) + second.brought(history, :uncertified, count)

  if count > 0 { overlap_brings_less(first, second, history, count - 1) }
}

proof fn overlap_lets_less_in(first: Cut, second: Cut, history: History, flows: [Flow]) {
  require every flow in flows { flow.grams >= 0 }

  claim first.overlap(second).crossing(history, :anything, flows)
    <= first.crossing(history, :certified, flows) + second.crossing(history, :uncertified, flows)

  if flows.size > 0 {
    overlap_lets_less_in(first, second, history, flows[..flows.size - 1])
  }
}

// Every gram is certified or isn't, so the two limits together cover the target's weight.
pub proof fn limits_cover_weight(history: History, target: Int, certified: Int, uncertified: Int) {
  require 0 <= target < history.parcels.size and certified >= 0 and uncertified >= 0
  require is_shown(history, :certified, target, certified)
  require is_shown(history, :uncertified, target, uncertified)

  claim certified + uncertified >= history.parcels[target].grams

  flows_are_parts(history, history.parcels.size)
  whole = Story { flows: all_flows(history.parcels) }
  prove every first: Cut {
    every second: Cut {
      if first.admits(history, :certified, target)
          and second.admits(history, :uncertified, target) {
        history.parcels[target].grams
          <= first.capacity(history, :certified) + second.capacity(history, :uncertified)
      }
    }
  } by {
    cut_bounds_story(first.overlap(second), history, :anything, whole, target)
    overlap_brings_less(first, second, history, history.parcels.size)
    overlap_lets_less_in(first, second, history, whole.flows)
  }
}

// Whether the flows into the cut are full, and those out of it are empty.
pub spec fn Cut.is_full(self, history: History, material: Material, flows: [Flow]) -> Bool {
  every flow in flows {
    if @admits(history, material, flow.to) {
      @has(flow.from) or flow.amount >= flow.grams
    } else {
      not @has(flow.from) or flow.amount <= 0
    }
  }
}

proof fn full_cut_gains(cut: Cut, history: History, material: Material, flows: [Flow]) {
  require cut.is_full(history, material, flows)
  require every flow in flows { 0 <= flow.from < flow.to < history.parcels.size }

  claim cut.crossing(history, material, flows.map(flow => flow.filled()))
    <= cut.gained(history, material, flows, history.parcels.size)

  if flows.size > 0 {
    full_cut_gains(cut, history, material, flows[..flows.size - 1])
  }
}

// What a flow leaves in its target, and what one source is still giving to it.
pub spec data Ends { target: Int, arrived: Int, source: Int, given: Int }

pub spec fn Ends.at(self, id: Int) -> Int {
  (if id == @target { @arrived } else { 0 }) - (if id == @source { @given } else { 0 })
}

spec fn Ends.within(self, cut: Cut, count: Int) -> Int {
  (if 0 <= @target < count and cut.has(@target) { @arrived } else { 0 })
    - (if 0 <= @source < count and cut.has(@source) { @given } else { 0 })
}

proof fn gains_add_up(
  cut: Cut,
  history: History,
  material: Material,
  flows: [Flow],
  ends: Ends,
  count: Int,
) {
  require count >= 0
  require every id in 0..count {
    if cut.has(id) { cut.gain_at(history, material, flows, id) <= ends.at(id) }
  }

  claim cut.gained(history, material, flows, count) + cut.brought(history, material, count)
    <= ends.within(cut, count)

  if count > 0 {
    gains_add_up(cut, history, material, flows, ends, count - 1)
    one_more_parcel(cut, history, material, flows, count - 1)
  }
}

// A flow that fills a cut shows that the other sources can't bring more than it does.
pub proof fn full_cut_shows_limit(
  cut: Cut,
  history: History,
  material: Material,
  flows: [Flow],
  ends: Ends,
) {
  require flows.map(flow => flow.filled()) == all_flows(history.parcels)
  require cut.is_full(history, material, flows)
  require every id in 0..history.parcels.size {
    if cut.has(id) { cut.gain_at(history, material, flows, id) <= ends.at(id) }
  }

  require 0 <= ends.target < history.parcels.size
    and material.brought_by(history, ends.target) is none
  require 0 <= ends.source < history.parcels.size and cut.has(ends.source)

  claim cut.has(ends.target) or ends.given <= 0
  claim if cut.has(ends.target) { cut.capacity(history, material) <= ends.arrived - ends.given }

  flows_are_parts(history, history.parcels.size)
  full_cut_gains(cut, history, material, flows)
  gains_add_up(cut, history, material, flows, ends, history.parcels.size)
  prove cut.crossing(history, material, all_flows(history.parcels)) >= 0
}
