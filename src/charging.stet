// Terms for the claims that starting up costs nothing, and that every flap after it costs in full.
part of simulation

spec fn has_no_penalty_or_mute(simulation: Simulation) -> Bool {
  every node in simulation.nodes.items {
    every neighbor in node.router.neighbors {
      neighbor.flaps.peak == 0 and not neighbor.flaps.was_muted
    }
  }
}

// Whether the router at this end has added the full penalty for any flap between the two states.
spec fn is_charged_in_full(end: End, before: Simulation, after: Simulation) -> Bool {
  router.is_charged_rightly(
    before.router(end.network).settings,
    before.neighbor(end),
    after.neighbor(end),
    before.now,
    is_starting_up: false,
  )
}

// Whether this session has gone down or come up between the two states.
spec fn has_flipped(session: SessionId, before: Simulation, after: Simulation) -> Bool {
  before.wires.get(session) is some(wire)
    and any end in wire.ends { is_up_at(after, end) != is_up_at(before, end) }
}

// Whether the two ends of each session agree on whether it's up.
spec fn has_matching_ends(simulation: Simulation) -> Bool {
  every wire in simulation.wires.items {
    is_up_at(simulation, wire.ends[0]) == is_up_at(simulation, wire.ends[1])
  }
}
