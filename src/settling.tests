// A model of where routes should settle. It follows the spec's words, sends no messages, and calls
// none of the program's code.
import ./worlds { Block, Script, Tie, World }

// A path only gets worse as it's passed on, so the best one that's on offer anywhere is final.
pub fn paths(world: World, block: Block) -> Map<u32, List<u32>> {
  var settled = Map<u32, List<u32>>()
  for owner in block.owners { settled[owner] = [owner] }
  loop {
    var offers = List<List<u32>>()
    for network, path in settled {
      for neighbor in world.neighbors(network) {
        if block.leaves_off(network, neighbor) { continue }
        longer = [neighbor] + path
        if not settled.has(neighbor) and world.pays_its_way(longer) { offers.push(longer) }
      }
    }

    best = offers.min_by(path => (world.role(path[0], path[1]).rank, path.size, path[1]))
      else return settled
    settled[best[0]] = best
  }
}

// The world without the sessions that the script leaves dropped.
pub fn world_after(world: World, script: Script) -> World {
  var dropped = Set<Tie>()
  for cue in script.cues.sorted_by(cue => cue.time) {
    if cue.act is :drop { _ = dropped.add(cue.tie) }
    if cue.act is :restore { _ = dropped.swap_remove(cue.tie) }
  }

  World { ..world, ties: world.ties.filter(tie => not dropped.has(tie)) }
}
