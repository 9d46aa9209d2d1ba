// Words for the state that a simulation ended in.
import addr
import unicode
import ./clock
import ./route { Route }
import ./scenario { NetworkId, Scenario }
import ./simulation { Simulation }

// A block's heading, with any notes on how its report could mislead.
pub fn heading(block: addr.Net, simulation: Simulation, covering: addr.Net?) -> Text {
  var text = "{block} at {clock.text(simulation.now)}\n"
  if simulation.early_end is some(time) {
    text.add("note: starting up ended at {clock.text(time)}, ")
    text.add("while this block's first spread was still under way\n")
  }

  if covering is some(wider) {
    text.add("note: {wider} also covers these addresses, ")
    text.add("and may carry traffic that's counted as lost here\n")
  }

  text
}

// A row for each of these networks, with the route that it uses.
pub fn route_table(scenario: Scenario, simulation: Simulation, networks: [NetworkId]) -> Text {
  var rows = List<List<Text>>()
  for network in networks {
    router = simulation.router(network)
    choice = router.choose(simulation.now)
    source = match choice {
      :own_block => "own block"
      :via(index) => "via {router.neighbors[index].role.name}"
      :no_route => "no route"
    }

    var row: List<Text> = [scenario.networks[network].name, source]
    if router.route_for(choice) is some(route) { row.push(path_text(scenario, route)) }
    rows.push(row)
  }

  unicode.format_table(rows, [])
}

pub fn path_text(scenario: Scenario, route: Route) -> Text {
  route.hops.map(hop => scenario.name_of(hop)).join(" > ")
}
