// Random scenarios, and a model of where their routes should settle. The model follows the spec's
// words, sends no messages, and calls none of the program's code.
import random

pub const block: Str = "192.0.2.0/24"

// Unless they're peers, `a` is the customer of `b`.
pub data Tie { a: u32, b: u32, are_peers: Bool }
pub data World { numbers: List<u32>, owners: List<u32>, ties: List<Tie> }

// A world may be in several pieces, have rings of customers, and have two owners of its block.
pub fn random_world(edit rng: random.Rng) -> World {
  var numbers = List.filled_by(2 + rng.below(7), i => u32(i + 1))
  rng.shuffle(edit numbers)
  var ties = List<Tie>()
  for i, a in numbers {
    for b in numbers[..i] {
      match rng.below(8) {
        0..=2 => ties.push(Tie { a, b, are_peers: false })
        3 => ties.push(Tie { a: b, b: a, are_peers: false })
        4 => ties.push(Tie { a, b, are_peers: true })
        else => {}
      }
    }
  }

  rng.shuffle(edit ties)
  World { owners: rng.sample(numbers, if rng.chance(0.2) { 2 } else { 1 }), numbers, ties }
}

pub fn World.text(self) -> Text {
  var text = ""
  for number in @numbers { text.add("network {number}\n") }
  for owner in @owners { text.add("block {block} at {owner}\n") }
  for tie in @ties {
    text.add(
      if tie.are_peers { "peer {tie.a} with {tie.b}\n" } else { "customer {tie.a} of {tie.b}\n" }
    )
  }

  text
}

// `world` is what's left when the script is over, and `end` is the time of its last step.
pub data Script { text: Text, world: World, end: Int }

// Steps come about as often as messages arrive, so they often meet some on their way.
pub fn World.random_script(self, edit rng: random.Rng) -> Script {
  var time = 0, is_up = List.filled(@ties.size, true)

  // With a short half-life, mutes also end while the script is running.
  var text: Text = match rng.below(4) {
    0 => "muting off\n"
    1 => ""
    else => "muting mute {800 + rng.below(800)} half-life {1 + rng.below(100)}ms\n"
  }

  for _ in 0..if @ties.is_empty() { 0 } else { rng.below(30) } {
    time += 5 * rng.below(5)
    at = rng.below(@ties.size)
    ends = "{@ties[at].a} {@ties[at].b}"
    if rng.chance(0.3) {
      text.add("at {time}ms delay {ends} {5 * rng.below(20)}ms\n")
    } else {
      is_up[at] = rng.chance(0.6)
      text.add("at {time}ms {if is_up[at] { "restore" } else { "drop" }} {ends}\n")
    }
  }

  var ties = List<Tie>()
  for at, tie in @ties {
    if is_up[at] { ties.push(tie) }
  }

  Script { text, world: World { ..self, ties }, end: time }
}

pub fn World.pays(self, customer: u32, provider: u32) -> Bool {
  @ties.has(Tie { a: customer, b: provider, are_peers: false })
}

// 0 if the neighbor is a customer, 1 if it's a peer and 2 if it's a provider.
pub fn World.cost(self, network: u32, neighbor: u32) -> Int {
  if @pays(neighbor, network) { 0 } else if @pays(network, neighbor) { 2 } else { 1 }
}

pub fn World.neighbors(self, network: u32) -> List<u32> {
  @ties.filter_map(tie => if tie.a == network {
    tie.b
  } else if tie.b == network {
    tie.a
  } else {
    none
  })
}

// Whether each network in the middle of a path is paid by one of the two beside it.
pub fn World.pays_its_way(self, path: [u32]) -> Bool {
  for i in 1..path.size - 1 {
    if not (@pays(path[i - 1], path[i]) or @pays(path[i + 1], path[i])) { return false }
  }

  true
}

// A path only gets worse as it's passed on, so the best one that's on offer anywhere is final.
pub fn World.settled_paths(self) -> Map<u32, List<u32>> {
  var paths = Map<u32, List<u32>>()
  for owner in @owners { paths[owner] = [owner] }
  loop {
    var offers = List<List<u32>>()
    for network, path in paths {
      for neighbor in @neighbors(network) {
        longer = [neighbor] + path
        if not paths.has(neighbor) and @pays_its_way(longer) { offers.push(longer) }
      }
    }

    best = offers.min_by(path => (@cost(path[0], path[1]), path.size, path[1])) else return paths
    paths[best[0]] = best
  }
}
