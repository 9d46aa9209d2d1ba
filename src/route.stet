// A route is the whole path to an address block, as routers advertise it.

// A network's number, like an autonomous system's.
pub type Number = u32

// The networks that traffic would cross, from the one that advertises the route to the block's
// owner. The list is shared, since a router offers the same route to many neighbors.
pub type Route { pub readonly hops: Frozen<List<Number>> }
  claim @hops.size > 0

  // No route, anywhere in the program, visits a network twice.
  claim every i in 0..@hops.size {
    every j in 0..i { @hops[i] != @hops[j] }
  }

// The route that a block's owner advertises.
pub fn Route.owned_by(owner: Number) -> Route {
  claim result.hops.value == [owner]

  hops: List<Number> = [owner]
  Route { hops: Frozen.of(hops) }
}

pub fn Route.visits(self, network: Number) -> Bool { @hops.has(network) }

// The route that `network` advertises when it passes this one on.
pub fn Route.through(self, network: Number) -> Route {
  proved require not @hops.has(network)
  claim result.hops.value == [network] + @hops.value

  var hops: List<Number> = [network]
  hops.extend(@hops)
  Route { hops: Frozen.of(hops) }
}

test "a route grows at its front" {
  route = Route.owned_by(7).through(3).through(5)
  expect route.hops.value == [5, 3, 7]
  expect route.visits(5) and route.visits(7) and not route.visits(4)
}
