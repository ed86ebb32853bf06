import graph
import random

test "sends the library's maximum flow, in parts or at once, and leaves nothing on the way" (
  seed: u64,
) {
  var rng = random.new(seed), network = Network.new()
  count = 2 + rng.below(20)
  for _ in 0..count { _ = network.add_node() }
  ends = List
    .filled_by(rng.below(80), _ => (rng.below(count), rng.below(count)))
    .filter(((from, to)) => from != to)
  rooms = ends.map(_ => u32(rng.below([4, 100][rng.below(2)])))
  arcs = List.filled_by(ends.size, at => network.add_arc(ends[at].0, ends[at].1, rooms[at]))
  library = graph.Network.from_edges(count, ends) else panic("every end is a node")
  most = library.max_flow(0, 1, rooms).total

  first = rng.below(100)
  sent = network.send(0, 1, first)
  expect sent == min(first, most)
  expect network.send(0, 1, 10_000) == most - sent

  var gained = List.filled(count, 0)
  for at, (from, to) in ends {
    carried = network.carried_by(arcs[at])
    expect 0 <= carried <= rooms[at]
    gained[from] -= carried
    gained[to] += carried
  }

  expect gained[0] == -most and gained[1] == most and gained[2..].all(grams => grams == 0)
}
