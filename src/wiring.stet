// Terms for the claims that a simulation's routers are connected as its scenario says.
part of simulation

// Whether each network has a router with its number, its block and the scenario's settings.
spec fn has_listed_routers(simulation: Simulation, scenario: Scenario, block: addr.Net) -> Bool {
  simulation.nodes.items.size == scenario.networks.size
    and scenario.owners.get(block) is some(owners)
    and every id, node in simulation.nodes.items {
      node.router.number == scenario.networks[id].number
        and node.router.settings == scenario.settings()
        and node.router.owns_block == any owner in owners { Int(owner) == id }
        and node.links.size == node.router.neighbors.size
    }
}

// Whether the router at `near` sends to `far`, and knows it by its number and in this role.
spec fn regards(
  simulation: Simulation,
  session: Int,
  near: End,
  far: End,
  role: policy.Role,
) -> Bool {
  simulation.nodes.get(near.network) is some(node)
    and simulation.nodes.get(far.network) is some(other)
    and node.router.neighbors.get(near.neighbor) is some(neighbor)
    and neighbor.number == other.router.number
    and neighbor.role == role
    and node.links.get(near.neighbor) is some(link)
    and link.far_end == far
    and Int(link.session) == session
}

// Whether both ends of this session have the roles that the scenario gives them.
spec fn is_connected(simulation: Simulation, id: Int, session: Session) -> Bool {
  wire = simulation.wires.items.get(id) else return false
  [first, second] = wire.ends
  second_role: policy.Role = match session.role {
    :customer => :provider
    :peer => :peer
    :provider => :customer
  }

  first.network == session.first
    and second.network == session.second
    and regards(simulation, id, second, first, session.role)
    and regards(simulation, id, first, second, second_role)
}

// Whether each neighbor of each router is an end of some session.
spec fn has_no_stray_link(simulation: Simulation) -> Bool {
  every id, node in simulation.nodes.items {
    every index, link in node.links {
      simulation.wires.get(link.session) is some(wire)
        and (is_end(wire.ends[0], id, index) or is_end(wire.ends[1], id, index))
    }
  }
}

spec fn is_end(end: End, network: Int, neighbor: Int) -> Bool {
  Int(end.network) == network and end.neighbor == neighbor
}

spec fn has_distinct_neighbors(simulation: Simulation) -> Bool {
  every node in simulation.nodes.items {
    every i, neighbor in node.router.neighbors {
      every j in 0..i { node.router.neighbors[j].number != neighbor.number }
    }
  }
}

spec fn has_same_wiring(before: Simulation, after: Simulation) -> Bool {
  after.wires.items.size == before.wires.items.size
    and after.nodes.items.size == before.nodes.items.size
    and every id, wire in before.wires.items { after.wires.items[id].ends == wire.ends }
    and every id, node in before.nodes.items { is_same_node(node, after.nodes.items[id]) }
}

spec fn is_same_node(before: Node, after: Node) -> Bool {
  router.keeps_identities(before.router, after.router)
    and after.router.neighbors.size == before.router.neighbors.size
    and after.links.size == before.links.size
    and every index, link in before.links {
      after.links[index].session == link.session and after.links[index].far_end == link.far_end
    }
}
