// A slow model of what becomes of traffic. It follows it hop by hop through the ticking model, and
// finds a cause by listing every chain to an owner. It calls none of the program's code.
import ./simulation { Stop }
import ./ticking { Model }
import ./worlds { Block, Script, World }

// For each network, at each millisecond of the run: why its traffic doesn't arrive, if it doesn't.
pub fn fates(world: World, block: Block, script: Script, stop: Stop) -> List<List<Text?>> {
  chains = world.numbers.map(network => chains_from([network], world, block))
  var model = ticking.start(world, block, script)
  var found = List.filled(world.numbers.size, List<Text?>())
  loop {
    paths = model.paths()
    for index, network in world.numbers {
      found[index].push(
        if arrives(network, paths, block) { none } else { cause(model, chains[index]) }
      )
    }

    if model.has_reached(stop) { return found }
    model.tick()
  }
}

fn arrives(sender: u32, paths: Map<u32, List<u32>>, block: Block) -> Bool {
  var holder = sender, visited = Set<u32>()
  while not block.owners.has(holder) {
    if not visited.add(holder) { return false }
    holder = (paths.get(holder) else return false)[1]
  }

  true
}

// Every chain of listed sessions that begins this way, visits no network twice and ends at an
// owner.
fn chains_from(start: List<u32>, world: World, block: Block) -> List<List<u32>> {
  last = start[start.size - 1]
  var chains: List<List<u32>> = if block.owners.has(last) { [start] } else { [] }
  for next in world.neighbors(last) {
    if not start.has(next) { chains.append(chains_from(start + [next], world, block)) }
  }

  chains
}

fn cause(model: Model, chains: [List<u32>]) -> Text {
  if not chains.any(chain => is_up(model, chain)) { return "cut off" }
  if not chains.any(chain => is_allowed(model, chain)) { return "policy" }
  if chains.all(chain => has_mute(model, chain) or not is_allowed(model, chain)) { return "muted" }
  "converging"
}

fn is_up(model: Model, chain: [u32]) -> Bool {
  every i in 1..chain.size { model.channel(chain[i], chain[i - 1]).is_up }
}

fn is_allowed(model: Model, chain: [u32]) -> Bool {
  model.world.pays_its_way(chain) and is_up(model, chain)
}

fn has_mute(model: Model, chain: [u32]) -> Bool {
  any i in 1..chain.size { model.channel(chain[i], chain[i - 1]).is_muted }
}
