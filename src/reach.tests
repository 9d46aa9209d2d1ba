import random

fn settled(size: Size, arcs: [(Vertex, Vertex)]) -> Reach {
  var graph = Reach(size)
  for (from, to) in arcs { graph.set_arc(from, to, true) }
  _ = graph.settle()
  graph
}

test "a loop doesn't keep itself reached" {
  var graph = settled(4, [(0, 1), (1, 2), (2, 3), (3, 1)])
  expect graph.is_reached(3)
  graph.set_arc(0, 1, false)
  expect graph.settle() == [1, 2, 3]
  expect not graph.is_reached(each(1, 2, 3))
}

test "a vertex that still has an elder disturbs nothing beyond it" {
  var graph = settled(5, [(0, 1), (0, 2), (1, 3), (2, 3), (3, 4)])
  graph.set_arc(each(1, 2), 3, false)
  expect graph.settle() == [] and graph.is_reached(4)
}

fn searched(arcs: Set<(Vertex, Vertex)>) -> Set<Vertex> {
  var found = Set.of([origin])
  loop {
    next = arcs.keys().filter(((from, to)) => found.has(from) and not found.has(to))
    if next.is_empty() { return found }
    found.extend(next.map(((_, to)) => to))
  }
}

test "after any changes, it reaches what a fresh search does, and names what changed" (seed: u64) {
  var rng = random.new(seed)
  size = 1 + rng.below(12)
  density = rng.float() / 2
  var graph = Reach(size), arcs = Set<(Vertex, Vertex)>()
  for _ in 0..100 {
    before = searched(arcs)
    for _ in 0..rng.below(8) {
      arc: (Vertex, Vertex) = (rng.below(size), rng.below(size))
      is_open = rng.chance(density)
      graph.set_arc(arc.0, arc.1, is_open)
      if is_open { _ = arcs.add(arc) } else { _ = arcs.swap_remove(arc) }
    }

    changed = graph.settle()
    after = searched(arcs)
    for vertex in 0..size {
      expect graph.is_reached(vertex) == after.has(vertex)
      expect changed.has(vertex) or after.has(vertex) == before.has(vertex)
    }
  }
}
