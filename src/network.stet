// A maximum flow by the push-relabel method. It moves what many paths would carry in one sweep, so
// a long chain with a small source at every step costs about as much as walking it a few times.

// Arcs come in pairs, so `at ^ 1` is the way back. The odd one undoes what the even one carries.
type Arc { to: Size, room: Int, next: Size? }

type Node {
  first_arc: Size? = none,
  height: Int = 0,  // no more than its distance from the goal
  turns: Int = 0,   // how often it has been discharged since that was measured
  excess: Int = 0,  // what has come in, and hasn't gone on
}

pub type Network { nodes: List<Node> = [], arcs: List<Arc> = [], is_undoing: Bool = false }

pub fn Network.new() -> Network { Network {} }

pub fn Network.add_node(edit self) -> Size {
  @nodes.push(Node {})
  @nodes.size - 1
}

// Returns the arc's id, for `carried_by`.
pub fn Network.add_arc(edit self, from: Size, to: Size, room: Int) -> Size {
  id = @arcs.size
  @arcs.push(Arc { to, room, next: replace(edit @nodes[from].first_arc, id) })
  @arcs.push(Arc { to: from, room: 0, next: replace(edit @nodes[to].first_arc, id + 1) })
  id
}

pub fn Network.carried_by(self, arc: Size) -> Int { @arcs[arc ^ 1].room }

// Sends as much more as it can of `limit` from the start to the end, and returns how much.
pub fn Network.send(edit self, start: Size, end: Size, limit: Int) -> Int {
  @nodes[start].excess = limit
  sent = @drain_to(end)

  // What couldn't get there goes back. If it keeps to the ways that it came by, it meets no dead
  // end.
  if sent < limit {
    @is_undoing = true
    _ = @drain_to(start)
    @is_undoing = false
  }

  sent
}

fn Network.is_open(self, arc: Size) -> Bool {
  @arcs[arc].room > 0 and (arc % 2 == 1 or not @is_undoing)
}

// Moves all the excess that can reach the goal, and takes it out there. Heights go stale, so
// they're measured afresh each time that the work has cost as much.
fn Network.drain_to(edit self, goal: Size) -> Int {
  var exits = List<Exit>()
  loop {
    var waiting = @measure_heights(goal), work = 0
    while work < @arcs.size + @nodes.size {
      id = waiting.pop(goes_first)?.id else return replace(edit @nodes[goal].excess, 0)
      if id != goal { work += @discharge(id, edit waiting, edit exits) }
    }
  }
}

// A node that has an excess.
data Waiting { turns: Int, height: Int, id: Size }

// The highest goes first, and so gathers up the rest on its way. But an excess that's stuck only
// gets higher and higher, so it has to wait for the nodes that have had fewer turns.
fn goes_first(first: Waiting, second: Waiting) -> Bool {
  if first.turns == second.turns {
    first.height > second.height
  } else {
    first.turns < second.turns
  }
}

fn Network.line_up(self, id: Size, edit waiting: Heap<Waiting>) {
  waiting.push(Waiting { turns: @nodes[id].turns, height: @nodes[id].height, id }, goes_first)
}

// Returns the nodes that have an excess, and a way to the goal.
fn Network.measure_heights(edit self, goal: Size) -> Heap<Waiting> {
  cut_off = @nodes.size
  for edit node in @nodes {
    node.height = cut_off
    node.turns = 0
  }

  @nodes[goal].height = 0
  var waiting = Heap<Waiting>(), queue = Deque<Size>.of([goal])
  while queue.pop_front() is some(id) {
    node = @nodes[id]
    if node.excess > 0 { @line_up(id, edit waiting) }
    var next = node.first_arc
    while next is some(at) {
      arc = @arcs[at]
      if @is_open(at ^ 1) and @nodes[arc.to].height == cut_off {
        @nodes[arc.to].height = node.height + 1
        queue.push_back(arc.to)
      }

      next = arc.next
    }
  }

  waiting
}

// An open arc, with the height of its far end.
data Exit { height: Int, arc: Size }

// Pushes a node's excess to its lowest neighbors, and raises it just enough to be above them.
// Returns the work that it took. `exits` is only passed in to save making a list each time.
fn Network.discharge(
  edit self,
  id: Size,
  edit waiting: Heap<Waiting>,
  edit exits: List<Exit>,
) -> Int {
  cut_off = @nodes.size
  exits.clear()
  var work = 1, next = @nodes[id].first_arc
  while next is some(at) {
    arc = @arcs[at]
    if @is_open(at) { exits.push(Exit { height: @nodes[arc.to].height, arc: at }) }
    next = arc.next
    work += 1
  }

  @nodes[id].turns += 1
  exits.sort_by(exit => exit.height)
  for exit in exits {
    if exit.height + 1 >= cut_off { break }
    to = @arcs[exit.arc].to
    if @nodes[to].excess == 0 { @line_up(to, edit waiting) }
    amount = min(@arcs[exit.arc].room, @nodes[id].excess)
    @arcs[exit.arc].room -= amount
    @arcs[exit.arc ^ 1].room += amount
    @nodes[to].excess += amount
    @nodes[id].excess -= amount
    if @nodes[id].excess == 0 {
      @nodes[id].height = exit.height + 1
      return work
    }
  }

  @nodes[id].height = cut_off
  work
}
