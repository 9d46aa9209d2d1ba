// Terms for the claims that routers have the scenario's lists, and that a neighbor that's left off
// gets nothing.
part of simulation

// Whether each router leaves off just the neighbors that its network's list for this block does.
spec fn has_listed_offers(simulation: Simulation, listed: Scenario, block: addr.Net) -> Bool {
  every id: NetworkId, _ in listed.networks {
    simulation.nodes.get(id) is some(node) and every index, link in node.links {
      node.router.neighbors.get(index) is some(neighbor)
        and neighbor.is_left_off == scenario.is_left_off(listed, block, id, link.far_end.network)
    }
  }
}

spec fn is_left_off_at(simulation: Simulation, end: End) -> Bool {
  simulation.nodes.get(end.network) is some(node)
    and node.router.neighbors.get(end.neighbor) is some(neighbor)
    and neighbor.is_left_off
}

// Whether each router that a neighbor leaves off has no message, route, penalty or mute from it.
spec fn spares_left_off(simulation: Simulation) -> Bool {
  every node in simulation.nodes.items {
    every index, link in node.links {
      if is_left_off_at(simulation, link.far_end) {
        link.inbox.is_empty()
          and node.router.neighbors.get(index) is some(neighbor)
          and neighbor.heard is :nothing
          and neighbor.flaps.peak == 0
          and not neighbor.flaps.was_muted
      }
    }
  }
}
