// Which vertices of a directed graph can be reached from its origin, as arcs open and close.
//
// A run can change the graph at a hundred thousand moments, so it isn't searched afresh. Vertices
// get a *serial* number in the order that they were reached, and one stays reached while it has an
// arc from an *elder*, which is a vertex with a lower serial. So a loop can't keep itself reached.
// A vertex that loses its last elder is given up, and comes back with a new serial if any reached
// vertex still leads to it.
part elders

pub type Vertex = Size

pub const origin: Vertex = 0

// The serial of a vertex that isn't reached, which makes it nobody's elder.
const unreached = Int.max_value()

// `targets` are the far ends of its open arcs.
type Node { serial: Int = unreached, targets: Set<Vertex> = Set() }

// How many arcs lead to a vertex. `from_elders` is only kept up while it's reached.
type Tally { from_reached: Int = 0, from_elders: Int = 0 }

pub type Reach {
  nodes: List<Node>,
  tallies: List<Tally>,
  next_serial: Int = 1,
  doubtful: List<Vertex> = [],  // those that may have lost their last elder

  // Those that may be ready to be reached. Taking them in order keeps the chains of elders short,
  // so that few vertices depend on any one arc.
  hopeful: Deque<Vertex> = Deque(),
}
  claim @nodes.size > 0 and @tallies.size == @nodes.size
  claim every node in @nodes {
    every target in node.targets { target < @nodes.size }
  }
  claim @nodes[origin].serial == 0
  claim every node in @nodes { node.serial == unreached or 0 <= node.serial < @next_serial }

  // The tallies are true.
  claim every vertex, tally in @tallies {
    tally.from_reached == arcs_into(@nodes, vertex, unreached)
  }
  claim every vertex, node in @nodes {
    node.serial == unreached
      or @tallies[vertex].from_elders == arcs_into(@nodes, vertex, node.serial)
  }

  // Each vertex that's at odds with its tally is waiting to be looked at.
  claim every vertex, node in @nodes {
    if vertex != origin and node.serial != unreached and @tallies[vertex].from_elders == 0 {
      @doubtful.has(vertex)
    }
  }

  claim every vertex, node in @nodes {
    if node.serial == unreached and @tallies[vertex].from_reached > 0 {
      any waiting in @hopeful { waiting == vertex }
    }
  }

pub spec fn vertex_count(graph: Reach) -> Int { graph.nodes.size }

pub spec fn has_arc(graph: Reach, from: Vertex, to: Vertex) -> Bool {
  graph.nodes.get(from) is some(node) and node.targets.has(to)
}

pub spec fn counts_as_reached(graph: Reach, vertex: Vertex) -> Bool {
  graph.nodes.get(vertex) is some(node) and node.serial != unreached
}

// Whether at most this many open arcs lead from the origin to the vertex.
spec fn is_within(graph: Reach, vertex: Vertex, steps: Int) -> Bool {
  decreases steps

  vertex == origin
    or (steps > 0 and any from: Vertex {
      has_arc(graph, from, vertex) and is_within(graph, from, steps - 1)
    })
}

pub spec fn has_path(graph: Reach, vertex: Vertex) -> Bool {
  opaque
  any steps: Int { is_within(graph, vertex, steps) }
}

// A graph with no arcs, whose size counts the origin.
pub fn Reach.new(size: Size) -> Reach {
  require size > 0

  var nodes = List.filled(size, Node {})
  nodes[origin].serial = 0
  Reach { nodes, tallies: List.filled(size, Tally {}) }
}

// The answer as of the last `settle`.
pub fn Reach.is_reached(self, vertex: Vertex) -> Bool { @nodes[vertex].serial != unreached }

pub fn Reach.set_arc(edit self, from: Vertex, to: Vertex, is_open: Bool) {
  require from < @nodes.size and to < @nodes.size
  claim every a: Vertex {
    every b: Vertex {
      has_arc(self, a, b) == if a == from and b == to { is_open } else { has_arc(old self, a, b) }
    }
  }

  claim every vertex: Vertex {
    counts_as_reached(self, vertex) == counts_as_reached(old self, vertex)
  }

  edit targets = @nodes[from].targets
  if targets.has(to) == is_open { return }
  if is_open { _ = targets.add(to) } else { _ = targets.swap_remove(to) }
  if @nodes[from].serial == unreached { return }

  change = if is_open { 1 } else { -1 }
  @tallies[to].from_reached += change
  if @nodes[from].serial < @nodes[to].serial { @tallies[to].from_elders += change }
  if is_open { @hopeful.push_back(to) } else { @doubtful.push(to) }
}

// Catches up with the arcs, and returns the vertices whose answers may have changed.
pub fn Reach.settle(edit self) -> List<Vertex> {
  // **As a fresh search would find.** A vertex is reached exactly if open arcs lead to it.
  claim every vertex: Vertex { counts_as_reached(self, vertex) == has_path(self, vertex) }
  claim every vertex: Vertex {
    result.has(vertex) or counts_as_reached(self, vertex) == counts_as_reached(old self, vertex)
  }

  claim has_same_arcs(old self, self)

  var changed = List<Vertex>()
  while not @doubtful.is_empty() {
    if @give_up_next() is some(vertex) { changed.push(vertex) }
  }

  while not @hopeful.is_empty() {
    if @admit_next() is some(vertex) { changed.push(vertex) }
  }

  prove every vertex: Vertex { counts_as_reached(self, vertex) == has_path(self, vertex) } by {
    serials_match_paths(self, vertex)
  }

  changed
}

// Gives up the next doubtful vertex and returns it, if it really has lost its last elder.
fn Reach.give_up_next(edit self) -> Vertex? {
  claim moves_only(result, old self, self)

  vertex = try @doubtful.pop()
  serial = @nodes[vertex].serial
  if vertex == origin or serial == unreached or @tallies[vertex].from_elders > 0 { return none }

  @nodes[vertex].serial = unreached
  proof one_node_changes(old @nodes, @nodes, vertex)
  @hopeful.push_back(vertex)
  targets = @nodes[vertex].targets
  for target in targets {
    invariant @tallies.size == @nodes.size
    invariant every other, before in old @tallies {
      lost = if targets.has(other) and not _rest.has(other) { 1 } else { 0 }
      @tallies[other].from_reached == before.from_reached - lost
        and @tallies[other].from_elders
          == before.from_elders - if serial < @nodes[other].serial { lost } else { 0 }
    }

    invariant every other, node in @nodes {
      if other != origin and node.serial != unreached and @tallies[other].from_elders == 0 {
        @doubtful.has(other)
      }
    }

    edit tally = @tallies[target]
    tally.from_reached -= 1
    if serial < @nodes[target].serial {
      tally.from_elders -= 1
      if tally.from_elders == 0 { @doubtful.push(target) }
    }
  }

  vertex
}

// Admits the next hopeful vertex and returns it, if it really is ready. It takes the highest
// serial, so every reached vertex is its elder, and it's the elder of none.
fn Reach.admit_next(edit self) -> Vertex? {
  claim moves_only(result, old self, self)

  vertex = try @hopeful.pop_front()
  if @nodes[vertex].serial != unreached or @tallies[vertex].from_reached == 0 { return none }

  @nodes[vertex].serial = @next_serial
  @next_serial += 1
  proof one_node_changes(old @nodes, @nodes, vertex)
  proof all_are_elders(old @nodes, vertex, old @next_serial)
  @tallies[vertex].from_elders = @tallies[vertex].from_reached
  targets = @nodes[vertex].targets
  for target in targets {
    invariant @tallies.size == @nodes.size
    invariant every other, before in old @tallies {
      gained = if targets.has(other) and not _rest.has(other) { 1 } else { 0 }
      @tallies[other].from_reached == before.from_reached + gained
        and @tallies[other].from_elders
          == if other == vertex { before.from_reached } else { before.from_elders }
    }

    invariant every other, node in @nodes {
      if node.serial == unreached and @tallies[other].from_reached > 0 {
        any waiting in @hopeful { waiting == other }
      }
    }

    @tallies[target].from_reached += 1
    if @tallies[target].from_reached == 1 { @hopeful.push_back(target) }
  }

  vertex
}
