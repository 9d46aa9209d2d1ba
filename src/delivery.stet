// Terms for the claims that a router's offers reach its neighbors.
part of simulation

// Whether the two ends of each session lead to each other.
spec fn is_paired(simulation: Simulation) -> Bool {
  (every id, node in simulation.nodes.items {
    node.links.size == node.router.neighbors.size and every index, link in node.links {
      Int(link.far_end.network) != id
        and link_at(simulation, link.far_end) is some(back)
        and is_end(back.far_end, id, index)
    }
  })
    and every wire in simulation.wires.items {
      link_at(simulation, wire.ends[0]) is some(link) and link.far_end == wire.ends[1]
    }
}

spec fn link_at(simulation: Simulation, end: End) -> Link? {
  (try simulation.nodes.get(end.network)).links.get(end.neighbor)
}

spec fn told_at(simulation: Simulation, end: End) -> Route? {
  (try (try simulation.nodes.get(end.network)).router.neighbors.get(end.neighbor)).told
}

// What this end will have heard once the messages that are on their way to it have arrived.
spec fn last_word(simulation: Simulation, end: End) -> Route? {
  node = try simulation.nodes.get(end.network)
  if (try node.links.get(end.neighbor)).inbox.last() is some(message) { return message.route }
  match (try node.router.neighbors.get(end.neighbor)).heard {
    :accepted(route) | :rejected(route) => route
    :nothing => none
  }
}

// Whether each router's record of an offer is what that neighbor has heard, or will hear last.
spec fn is_in_step(simulation: Simulation) -> Bool {
  every node in simulation.nodes.items {
    every index, link in node.links {
      node.router.neighbors.get(index) is some(neighbor)
        and neighbor.told == last_word(simulation, link.far_end)
    }
  }
}
