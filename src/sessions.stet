// Terms for the claims about which sessions are up, and which a step has taken down or up.
part of simulation

spec fn is_up_at(simulation: Simulation, end: End) -> Bool {
  simulation.nodes.get(end.network) is some(node)
    and node.router.neighbors.get(end.neighbor) is some(neighbor)
    and neighbor.is_up
}

// Whether this session has gone down or come up between the two states.
spec fn has_flipped(session: SessionId, before: Simulation, after: Simulation) -> Bool {
  before.wires.get(session) is some(wire)
    and any end in wire.ends { is_up_at(after, end) != is_up_at(before, end) }
}

// Whether the two ends of each session agree on whether it's up.
spec fn has_matching_ends(simulation: Simulation) -> Bool {
  every wire in simulation.wires.items {
    is_up_at(simulation, wire.ends[0]) == is_up_at(simulation, wire.ends[1])
  }
}
