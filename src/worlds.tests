// Random scenarios, and a model of where their routes should settle. The model follows the spec's
// words, sends no messages, and calls none of the program's code.
import random

pub const block: Str = "192.0.2.0/24"

// Unless they're peers, `a` is the customer of `b`.
pub data Tie { a: u32, b: u32, are_peers: Bool }
pub data World { numbers: List<u32>, owners: List<u32>, ties: List<Tie> }

// A world may be in several pieces, have rings of customers, and have two owners of its block.
pub fn random_world(edit rng: random.Rng) -> World {
  var numbers = List.filled_by(2 + rng.below(7), i => u32(i + 1))
  rng.shuffle(edit numbers)
  var ties = List<Tie>()
  for i, a in numbers {
    for b in numbers[..i] {
      match rng.below(8) {
        0..=2 => ties.push(Tie { a, b, are_peers: false })
        3 => ties.push(Tie { a: b, b: a, are_peers: false })
        4 => ties.push(Tie { a, b, are_peers: true })
        else => {}
      }
    }
  }

  rng.shuffle(edit ties)
  World { owners: rng.sample(numbers, if rng.chance(0.2) { 2 } else { 1 }), numbers, ties }
}

pub fn World.text(self) -> Text {
  var text = ""
  for number in @numbers { text.add("network {number}\n") }
  for owner in @owners { text.add("block {block} at {owner}\n") }
  for tie in @ties {
    text.add(
      if tie.are_peers { "peer {tie.a} with {tie.b}\n" } else { "customer {tie.a} of {tie.b}\n" }
    )
  }

  text
}

pub type Act = drop | restore | delay(Int)
pub data Cue { time: Int, tie: Tie, act: Act }

// The figures that the muting line sets. The rest are the usual ones.
pub data Muting { mute: Int, ceiling: Int, half_life: Int }

// `end` is the time of the last cue.
pub data Script { muting: Muting?, cues: List<Cue>, end: Int }

// Cues come about as often as messages arrive, so they often meet some on their way. With a short
// half-life, mutes also end while the script is running.
pub fn World.random_script(self, edit rng: random.Rng) -> Script {
  var cues = List<Cue>(), time = 0
  for _ in 0..rng.below(30) {
    tie = rng.choice(@ties) else break
    time += 5 * rng.below(5)
    act: Act = match rng.below(10) {
      0..=2 => :delay(5 * rng.below(20))
      3..=5 => :drop
      else => :restore
    }

    cues.push(Cue { time, tie, act })
  }

  mute = 800 + rng.below(800)
  half_life = if rng.chance(0.2) { 900_000 } else { 1 + rng.below(100) }
  muting = Muting { mute, ceiling: mute + 1 + rng.below(2000), half_life }
  Script { muting: if rng.chance(0.2) { none } else { muting }, cues, end: time }
}

pub fn Script.text(self) -> Text {
  var text = match @muting {
    some(set) => "muting mute {set.mute} ceiling {set.ceiling} half-life {set.half_life}ms\n"
    none => "muting off\n"
  }

  for cue in @cues {
    ends = "{cue.tie.a} {cue.tie.b}"
    text.add(match cue.act {
      :drop => "at {cue.time}ms drop {ends}\n"
      :restore => "at {cue.time}ms restore {ends}\n"
      :delay(delay) => "at {cue.time}ms delay {ends} {delay}ms\n"
    })
  }

  text
}

// The world without the sessions that the script leaves dropped.
pub fn World.after(self, script: Script) -> World {
  var dropped = Set<Tie>()
  for cue in script.cues {
    if cue.act is :drop { _ = dropped.add(cue.tie) }
    if cue.act is :restore { _ = dropped.swap_remove(cue.tie) }
  }

  World { ..self, ties: @ties.filter(tie => not dropped.has(tie)) }
}

pub fn World.pays(self, customer: u32, provider: u32) -> Bool {
  @ties.has(Tie { a: customer, b: provider, are_peers: false })
}

// 0 if the neighbor is a customer, 1 if it's a peer and 2 if it's a provider.
pub fn World.cost(self, network: u32, neighbor: u32) -> Int {
  if @pays(neighbor, network) { 0 } else if @pays(network, neighbor) { 2 } else { 1 }
}

pub fn World.neighbors(self, network: u32) -> List<u32> {
  @ties.filter_map(tie => if tie.a == network {
    tie.b
  } else if tie.b == network {
    tie.a
  } else {
    none
  })
}

// Whether each network in the middle of a path is paid by one of the two beside it.
pub fn World.pays_its_way(self, path: [u32]) -> Bool {
  for i in 1..path.size - 1 {
    if not (@pays(path[i - 1], path[i]) or @pays(path[i + 1], path[i])) { return false }
  }

  true
}

// A path only gets worse as it's passed on, so the best one that's on offer anywhere is final.
pub fn World.settled_paths(self) -> Map<u32, List<u32>> {
  var paths = Map<u32, List<u32>>()
  for owner in @owners { paths[owner] = [owner] }
  loop {
    var offers = List<List<u32>>()
    for network, path in paths {
      for neighbor in @neighbors(network) {
        longer = [neighbor] + path
        if not paths.has(neighbor) and @pays_its_way(longer) { offers.push(longer) }
      }
    }

    best = offers.min_by(path => (@cost(path[0], path[1]), path.size, path[1])) else return paths
    paths[best[0]] = best
  }
}
