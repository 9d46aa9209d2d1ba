// Terms and a lemma for the claims that starting up costs nothing, and that every flap after it
// costs in full.
part of simulation

spec fn has_no_penalty_or_mute(simulation: Simulation) -> Bool {
  every node in simulation.nodes.items {
    every neighbor in node.router.neighbors {
      neighbor.flaps.peak == 0 and not neighbor.flaps.was_muted
    }
  }
}

// Whether the router at this end has added the full penalty for any flap between the two states.
spec fn is_charged_in_full(end: End, before: Simulation, after: Simulation) -> Bool {
  router.is_charged_rightly(
    before.router(end.network).settings,
    before.neighbor(end),
    after.neighbor(end),
    before.now,
    is_starting_up: false,
  )
}

// Whether this end is charged for any flap, and every other network's router is as it was.
spec fn charges_only(end: End, before: Simulation, after: Simulation) -> Bool {
  opaque
  (before.is_starting_up or is_charged_in_full(end, before, after))
    and every id, node in before.nodes.items {
      id == Int(end.network)
        or (after.nodes.items.get(id) is some(same) and identical(same.router, node.router))
    }
}

// A step changes one end of its session, and then the other.
proof fn charges_add_up(
  before: Simulation,
  between: Simulation,
  after: Simulation,
  session: SessionId,
) {
  require is_paired(before), has_same_wiring(before, between), has_same_wiring(between, after)
  require between.now == before.now and between.is_starting_up == before.is_starting_up
  require charges_only(before.wires[session].ends[0], before, between)
  require charges_only(before.wires[session].ends[1], between, after)
  claim before.is_starting_up
    or every end in before.wires[session].ends { is_charged_in_full(end, before, after) }
}
