// Terms and lemmas for the claim that following elders finds just the vertices that a fresh search
// would.
part of reach

spec fn feeds(node: Node, vertex: Vertex, below: Int) -> Bool {
  node.serial < below and node.targets.has(vertex)
}

// How many arcs lead to this vertex from those whose serials are below this one.
spec fn arcs_into(nodes: [Node], vertex: Vertex, below: Int) -> Int {
  claim result >= 0

  nodes.count(node => feeds(node, vertex, below))
}

pub spec fn has_same_arcs(before: Reach, after: Reach) -> Bool {
  after.nodes.size == before.nodes.size
    and every vertex, node in before.nodes { identical(after.nodes[vertex].targets, node.targets) }
}

spec fn moves_only(moved: Vertex?, before: Reach, after: Reach) -> Bool {
  has_same_arcs(before, after) and every vertex, node in before.nodes {
    vertex == moved or after.nodes[vertex].serial == node.serial
  }
}

spec fn share(node: Node, vertex: Vertex, below: Int) -> Int {
  if feeds(node, vertex, below) { 1 } else { 0 }
}

proof fn one_node_changes(before: [Node], after: [Node], changed: Vertex) {
  require changed < before.size and after.size == before.size
  require every vertex, node in before { vertex == changed or identical(after[vertex], node) }
  claim every vertex: Vertex {
    every below: Int {
      arcs_into(after, vertex, below) - arcs_into(before, vertex, below)
        == share(after[changed], vertex, below) - share(before[changed], vertex, below)
    }
  }
}

proof fn all_are_elders(nodes: [Node], vertex: Vertex, highest: Int) {
  require highest <= unreached
  require every node in nodes { node.serial == unreached or node.serial < highest }
  claim arcs_into(nodes, vertex, highest) == arcs_into(nodes, vertex, unreached)
}

// Going from elder to elder lowers the serial, and so ends at the origin.
proof fn elders_lead_back(graph: Reach, vertex: Vertex, steps: Int) {
  require graph.doubtful.is_empty() and counts_as_reached(graph, vertex)
  require graph.nodes[vertex].serial <= steps
  claim is_within(graph, vertex, steps)
  decreases steps

  if vertex == origin { return }
  serial = graph.nodes[vertex].serial
  if graph.nodes.find_where(node => feeds(node, vertex, serial)) is some(elder) {
    elders_lead_back(graph, elder, steps - 1)
  }
}

// An arc from a reached vertex to one that isn't would have left that one hopeful.
proof fn paths_are_followed(graph: Reach, vertex: Vertex, steps: Int) {
  require graph.hopeful.is_empty() and is_within(graph, vertex, steps)
  claim counts_as_reached(graph, vertex)
  decreases steps

  if vertex == origin { return }
  prove every from: Vertex {
    if has_arc(graph, from, vertex) and is_within(graph, from, steps - 1) {
      counts_as_reached(graph, vertex)
    }
  } by {
    paths_are_followed(graph, from, steps - 1)
  }
}

proof fn serials_match_paths(graph: Reach, vertex: Vertex) {
  require graph.doubtful.is_empty() and graph.hopeful.is_empty()
  claim counts_as_reached(graph, vertex) == has_path(graph, vertex)

  if counts_as_reached(graph, vertex) {
    elders_lead_back(graph, vertex, graph.nodes[vertex].serial)
  }

  prove every steps: Int {
    if is_within(graph, vertex, steps) { counts_as_reached(graph, vertex) }
  } by {
    paths_are_followed(graph, vertex, steps)
  }
}
