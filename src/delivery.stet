// Terms and lemmas for the claims that a router's offers reach its neighbors, that the count of
// messages on their way is right, and that no failed route lingers.
part of simulation

// Whether the two ends of each session lead to each other.
spec fn is_paired(simulation: Simulation) -> Bool {
  (every id, node in simulation.nodes.items {
    node.links.size == node.router.neighbors.size and every index, link in node.links {
      Int(link.far_end.network) != id
        and link_at(simulation, link.far_end) is some(back)
        and is_end(back.far_end, id, index)
    }
  })
    and every wire in simulation.wires.items {
      link_at(simulation, wire.ends[0]) is some(link) and link.far_end == wire.ends[1]
    }
}

spec fn link_at(simulation: Simulation, end: End) -> Link? {
  (try simulation.nodes.get(end.network)).links.get(end.neighbor)
}

spec fn told_at(simulation: Simulation, end: End) -> Route? {
  (try (try simulation.nodes.get(end.network)).router.neighbors.get(end.neighbor)).told
}

// What this end will have heard once the messages that are on their way to it have arrived.
spec fn last_word(simulation: Simulation, end: End) -> Route? {
  node = try simulation.nodes.get(end.network)
  if (try node.links.get(end.neighbor)).inbox.last() is some(message) { return message.route }
  match (try node.router.neighbors.get(end.neighbor)).heard {
    :accepted(route) | :rejected(route) => route
    :nothing => none
  }
}

// Whether each router's record of an offer is what that neighbor has heard, or will hear last.
spec fn is_in_step(simulation: Simulation) -> Bool {
  every node in simulation.nodes.items {
    every index, link in node.links {
      node.router.neighbors.get(index) is some(neighbor)
        and neighbor.told == last_word(simulation, link.far_end)
    }
  }
}

// What holds between any two events.
spec fn is_consistent(simulation: Simulation) -> Bool {
  is_paired(simulation) and is_in_step(simulation) and is_due_to_decide(simulation)
}

// Whether each router that's still offering a route that it has lost is due to decide again.
spec fn is_due_to_decide(simulation: Simulation) -> Bool {
  every network: NetworkId {
    if simulation.nodes.get(network) is some(node) {
      simulation.undecided.has(network) or router.offers_only_what_it_has(node.router)
    }
  }
}

// Between two moments, no router is offering a route that it has lost.
spec fn is_decided(simulation: Simulation) -> Bool {
  every network: NetworkId {
    if simulation.nodes.get(network) is some(node) { router.offers_only_what_it_has(node.router) }
  }
}

spec fn has_all_arrived(simulation: Simulation) -> Bool {
  every node in simulation.nodes.items {
    every link in node.links { link.inbox.is_empty() }
  }
}

spec fn counts_messages(simulation: Simulation) -> Bool {
  opaque
  simulation.in_flight == simulation.nodes.items.sum(node => messages_for(node))
}

spec fn messages_for(node: Node) -> Int {
  claim result >= 0

  node.links.sum(link => link.inbox.size)
}

spec fn leaves_other_ends(changed: End, before: Simulation, after: Simulation) -> Bool {
  every end: End {
    if end != changed {
      is_up_at(after, end) == is_up_at(before, end)
        and told_at(after, end) == told_at(before, end)
        and last_word(after, end) == last_word(before, end)
    }
  }
}

spec fn is_dropped(end: End, before: Simulation, after: Simulation) -> Bool {
  has_same_wiring(before, after)
    and leaves_other_ends(end, before, after)
    and told_at(after, end) is none
    and last_word(after, end) is none
}

// The two ends are out of step when only one has dropped, and back in step when both have.
proof fn dropped_ends_are_in_step(
  before: Simulation,
  between: Simulation,
  after: Simulation,
  session: SessionId,
) {
  require is_paired(before), is_in_step(before)
  require is_dropped(before.wires[session].ends[0], before, between)
  require is_dropped(before.wires[session].ends[1], between, after)
  claim is_paired(after)
  claim is_in_step(after)
}

// Whether traffic can follow the path from this network to an owner, over sessions that are up.
spec fn is_open(simulation: Simulation, network: NetworkId, path: [Number]) -> Bool {
  node = simulation.nodes.get(network) else return false
  if path.is_empty() or path[0] != node.router.number { return false }
  if path.size == 1 { return node.router.owns_block }
  any index, link in node.links {
    node.router.neighbors.get(index) is some(neighbor)
      and neighbor.is_up
      and is_up_at(simulation, link.far_end)
      and is_open(simulation, link.far_end.network, path[1..])
  }
}

// The path that this end's route would give its router, or an empty one if it holds no route.
spec fn held_path(simulation: Simulation, end: End) -> [Number] {
  node = simulation.nodes.get(end.network) else return []
  neighbor = node.router.neighbors.get(end.neighbor) else return []
  if neighbor.heard is :accepted(route) { [node.router.number] + route.hops.value } else { [] }
}

spec fn holds_no_failed_route(simulation: Simulation, end: End) -> Bool {
  path = held_path(simulation, end)
  path.is_empty() or is_open(simulation, end.network, path)
}

proof fn held_route_is_open(simulation: Simulation, end: End) {
  require is_paired(simulation), is_in_step(simulation)
  require is_decided(simulation), has_all_arrived(simulation)
  claim holds_no_failed_route(simulation, end)
  decreases held_path(simulation, end).size

  path = held_path(simulation, end)
  if path.is_empty() { return }
  far = simulation.nodes[end.network].links[end.neighbor].far_end
  advertiser = simulation.nodes[far.network].router

  // With nothing on its way, the route is its advertiser's standing offer.
  prove advertiser.neighbors[far.neighbor].told is some(offer) and offer.hops.value == path[1..]

  // So it's that router's own block, or extends a shorter route that it holds, which is open too.
  source = advertiser.neighbors.find_where(next => router.is_source(advertiser, next, path[1..]))
  if source is some(neighbor) {
    held_route_is_open(simulation, End { network: far.network, neighbor })
  }
}
