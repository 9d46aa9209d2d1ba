import random
import ./worlds

fn simulate_text(text: Str) -> Simulation {
  run(scenario.parse(text), addr.parse_net(worlds.block) else panic("it's a block"))
}

// The path of each network that has one.
fn Simulation.paths(self) -> Map<u32, List<u32>> {
  var paths = Map<u32, List<u32>>()
  for node in @nodes.items {
    route = node.router.route_for(node.router.choose()) else continue
    paths[node.router.number] = route.hops.value
  }

  paths
}

test "a customer doesn't carry traffic between its two providers" {
  simulation = simulate_text("""
    network 1
    network 2
    network 3
    block {worlds.block} at 1
    customer 2 of 1
    customer 2 of 3
    """)
  expect simulation.paths().keys() == [1, 2]
  expect simulation.now == 10
}

test "routes settle where the model says" (seed: u64) {
  var rng = random.new(seed)
  world = worlds.random_world(edit rng)
  expect simulate_text(world.text()).paths() == world.settled_paths()
}
