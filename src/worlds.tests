// Random scenarios: how they're drawn, their text, and the plain facts that the models ask of them.
// This calls none of the program's code.
import random
import ./simulation { Stop }

// The prefix of the block in most scenarios that are written by hand.
pub const usual_prefix: Str = "192.0.2.0/24"
const prefixes: List<Text> = [usual_prefix, "192.0.2.0/25", "0.0.0.0/0", "2001:db8::/32"]

// Unless they're peers, `a` is the customer of `b`.
pub data Tie { a: u32, b: u32, are_peers: Bool }

// One `offer` line.
pub data Offer { from: u32, to: List<u32> }
pub data Block { prefix: Text, owners: List<u32>, offers: List<Offer> = [] }
pub data World { numbers: List<u32>, blocks: List<Block>, ties: List<Tie> }

// What most random tests begin with: a world, a script for it, and one of its blocks to simulate.
pub data Trial { world: World, script: Script, block: Block }

pub fn random_trial(edit rng: random.Rng) -> Trial {
  world = random_world(edit rng)
  script = world.random_script(edit rng)
  block = world.random_block(edit rng)
  Trial { world, script, block }
}

// The whole scenario, with all of the world's blocks.
pub fn Trial.text(self) -> Text { @world.text() + @script.text() }

// The same trial with each of the world's blocks in turn.
pub fn Trial.per_block(self) -> List<Trial> { @world.blocks.map(block => Trial { ..self, block }) }

// The same trial, with mutes that end soon enough to be waited out a millisecond at a time.
pub fn Trial.with_short_mutes(self) -> Trial {
  muting = @script.muting.map(set => Muting { ..set, half_life: min(set.half_life, 100) })
  Trial { ..self, script: Script { ..@script, muting } }
}

// A world may be in several pieces, and have rings of customers. Its blocks may overlap, and have
// two owners each. About half of them have lists.
pub fn random_world(edit rng: random.Rng) -> World {
  var numbers = List.filled_by(2 + rng.below(7), i => u32(i + 1))
  rng.shuffle(edit numbers)
  var ties = List<Tie>()
  for i, a in numbers {
    for b in numbers[..i] {
      match rng.below(8) {
        0..=2 => ties.push(Tie { a, b, are_peers: false })
        3 => ties.push(Tie { a: b, b: a, are_peers: false })
        4 => ties.push(Tie { a, b, are_peers: true })
        else => {}
      }
    }
  }

  rng.shuffle(edit ties)
  var blocks = List<Block>()
  for prefix in rng.sample(prefixes, 1 + rng.below(3)) {
    blocks.push(Block { prefix, owners: rng.sample(numbers, if rng.chance(0.2) { 2 } else { 1 }) })
  }

  var world = World { numbers, blocks, ties }
  for index in 0..world.blocks.size {
    if rng.chance(0.5) { world.blocks[index].offers = world.random_offers(edit rng) }
  }

  world
}

// Any network may have a list, with neighbors in any role, and its lines may be far apart.
fn World.random_offers(self, edit rng: random.Rng) -> List<Offer> {
  var offers = List<Offer>()
  for from in @numbers {
    neighbors = @neighbors(from)
    if neighbors.is_empty() or rng.chance(0.5) { continue }
    list = rng.sample(neighbors, 1 + rng.below(neighbors.size))
    for to in list.chunks(1 + rng.below(list.size)) { offers.push(Offer { from, to }) }
  }

  rng.shuffle(edit offers)
  offers
}

pub fn Block.leaves_off(self, network: u32, neighbor: u32) -> Bool {
  lines = @offers.filter(offer => offer.from == network)
  not lines.is_empty() and not lines.any(offer => offer.to.has(neighbor))
}

// Whether no network on a path, which ends at an owner, leaves off the one that hears it next.
pub fn Block.keeps_to_lists(self, path: [u32]) -> Bool {
  every i in 1..path.size { not @leaves_off(path[i], path[i - 1]) }
}

pub fn World.random_block(self, edit rng: random.Rng) -> Block { @blocks[rng.below(@blocks.size)] }

pub fn World.random_network(self, edit rng: random.Rng) -> u32 {
  @numbers[rng.below(@numbers.size)]
}

pub fn World.prefixes(self) -> List<Text> { @blocks.map(listed => listed.prefix) }

pub fn World.text(self) -> Text {
  var text = ""
  for number in @numbers { text.add("network {number}\n") }
  for listed in @blocks {
    for owner in listed.owners { text.add("block {listed.prefix} at {owner}\n") }
  }

  for tie in @ties {
    text.add(
      if tie.are_peers { "peer {tie.a} with {tie.b}\n" } else { "customer {tie.a} of {tie.b}\n" }
    )
  }

  for listed in @blocks {
    for offer in listed.offers {
      neighbors = offer.to.map(neighbor => "{neighbor}").join(" ")
      text.add("offer {listed.prefix} from {offer.from} to {neighbors}\n")
    }
  }

  text
}

pub type Act = drop | restore | delay(Int)
pub data Cue { time: Int, tie: Tie, act: Act, names_b_first: Bool = false }

// The defaults are README.md's.
pub data Muting {
  withdrawal: Int = 1000,
  change: Int = 500,
  mute: Int = 2000,
  reuse: Int = 750,
  ceiling: Int = 12_000,
  half_life: Int = 900_000,
}

// A flap may be free, or pass the ceiling at once. Round figures make a penalty land exactly on a
// threshold, and the two thresholds meet.
fn random_muting(edit rng: random.Rng) -> Muting {
  if rng.chance(0.1) { return Muting {} }
  half_life = if rng.chance(0.2) { 900_000 } else { 1 + rng.below(100) }
  unit = if rng.chance(0.5) { 250 } else { 1 }
  reuse = unit + random_multiple(edit rng, unit, 1000)
  mute = reuse + random_multiple(edit rng, unit, 1000)
  Muting {
    withdrawal: random_multiple(edit rng, unit, 2500),
    change: random_multiple(edit rng, unit, 1500),
    mute,
    reuse,
    ceiling: mute + unit + random_multiple(edit rng, unit, 2000),
    half_life,
  }
}

fn random_multiple(edit rng: random.Rng, unit: Int, below: Int) -> Int {
  unit * rng.below(below / unit)
}

// This leaves out each figure that's the default.
fn Muting.text(self) -> Text {
  given = @figures().filter(figure => not Muting {}.figures().has(figure))
  if given.is_empty() { "" } else { "muting {given.join(" ")}\n" }
}

fn Muting.figures(self) -> List<Text> {
  [
    "withdrawal {@withdrawal}",
    "change {@change}",
    "mute {@mute}",
    "reuse {@reuse}",
    "ceiling {@ceiling}",
    "half-life {@half_life}ms",
  ]
}

// The cues are in the order of their lines, and `end` is the time of the latest.
pub data Script { muting: Muting?, cues: List<Cue>, end: Int }

fn Script.new(muting: Muting?, take cues: List<Cue>) -> Script {
  end = cues.map(cue => cue.time).max() else 0
  Script { muting, cues, end }
}

fn World.random_script(self, edit rng: random.Rng) -> Script {
  var cues = if rng.chance(0.6) { @scattered_cues(edit rng) } else { @storm_cues(edit rng) }
  if rng.chance(0.3) { cues.append(@calm_cues(edit rng)) }
  if rng.chance(0.5) { rng.shuffle(edit cues) }
  Script.new(if rng.chance(0.2) { none } else { random_muting(edit rng) }, cues)
}

// A script in which no session goes down or up after 0s.
pub fn World.calm_script(self, edit rng: random.Rng) -> Script {
  Script.new(random_muting(edit rng), @calm_cues(edit rng))
}

// Sessions begin with uneven delays, and some begin down. Later cues change only the delays.
fn World.calm_cues(self, edit rng: random.Rng) -> List<Cue> {
  var cues = List<Cue>()
  for tie in @ties {
    act: Act = if rng.chance(0.15) { :drop } else { :restore }
    if rng.chance(0.2) { cues.push(Cue { time: 0, tie, act: :drop }) }
    for time in [0, 5 * rng.below(20)] {
      cues.push(Cue { time, tie, act })
      cues.push(Cue { time, tie, act: :delay(5 * rng.below(12)) })
    }
  }

  cues
}

// Cues come about as often as messages arrive, so they often meet some on their way. With a short
// half-life, mutes also end while the script is running.
fn World.scattered_cues(self, edit rng: random.Rng) -> List<Cue> {
  var cues = List<Cue>(), time = 0
  for _ in 0..rng.below(30) {
    tie = rng.choice(@ties) else break
    time += 5 * rng.below(5)
    act: Act = match rng.below(10) {
      0..=2 => :delay(5 * rng.below(20))
      3..=5 => :drop
      else => :restore
    }

    cues.push(Cue { time, tie, act, names_b_first: rng.chance(0.5) })
  }

  cues
}

// The owners' sessions flap again and again. The others turn slow and then fast, so that messages
// queue behind a slow one and arrive together. Scattered cues almost never cause that.
fn World.storm_cues(self, edit rng: random.Rng) -> List<Cue> {
  var cues = List<Cue>()
  for tie in @ties {
    var time = 40
    if @blocks.any(listed => listed.owners.has(tie.a) or listed.owners.has(tie.b)) {
      for turn in 0..rng.below(10) {
        time += 5 * rng.below(6)
        cues.push(Cue { time, tie, act: if turn % 2 == 0 { :drop } else { :restore } })
      }
    } else {
      cues.push(Cue { time, tie, act: :delay(100 + rng.below(100)) })
      cues.push(Cue { time: time + rng.below(60), tie, act: :delay(5 * rng.below(2)) })
    }
  }

  cues
}

// A way for a run to stop, after the option that asks for it.
pub fn Script.random_stop(self, edit rng: random.Rng) -> (Text, Stop) {
  moment = rng.below(@end + 100)
  ways: List<(Text, Stop)> = [
    ("", :when_quiet),
    ("--settled", :when_settled),
    ("--at {moment}ms", :at(moment)),
  ]
  ways[rng.below(ways.size)]
}

// The first moment after 0s at which a session goes down or comes up.
pub fn Script.end_of_starting_up(self) -> Int? {
  var dropped = Set<Tie>()
  for cue in @cues.sorted_by(cue => cue.time) {
    was_down = dropped.has(cue.tie)
    if cue.act is :drop { _ = dropped.add(cue.tie) }
    if cue.act is :restore { _ = dropped.swap_remove(cue.tie) }
    if cue.time > 0 and dropped.has(cue.tie) != was_down { return cue.time }
  }

  none
}

pub fn Script.text(self) -> Text {
  var text = match @muting {
    some(set) => set.text()
    none => "muting off\n"
  }

  for cue in @cues {
    ends = if cue.names_b_first { "{cue.tie.b} {cue.tie.a}" } else { "{cue.tie.a} {cue.tie.b}" }
    text.add(match cue.act {
      :drop => "at {cue.time}ms drop {ends}\n"
      :restore => "at {cue.time}ms restore {ends}\n"
      :delay(delay) => "at {cue.time}ms delay {ends} {delay}ms\n"
    })
  }

  text
}

pub fn World.pays(self, customer: u32, provider: u32) -> Bool {
  @ties.has(Tie { a: customer, b: provider, are_peers: false })
}

// The models' own roles, apart from the program's. The lowest rank is preferred.
pub table Role | rank: Int {
  customer     | 0
  peer         | 1
  provider     | 2
}

// What the neighbor is to the network.
pub fn World.role(self, network: u32, neighbor: u32) -> Role {
  if @pays(neighbor, network) { return :customer }
  if @pays(network, neighbor) { :provider } else { :peer }
}

pub fn World.neighbors(self, network: u32) -> List<u32> {
  @ties.filter_map(tie => if tie.a == network {
    tie.b
  } else if tie.b == network {
    tie.a
  } else {
    none
  })
}

// Whether each network in the middle of a path is paid by one of the two beside it.
pub fn World.pays_its_way(self, path: [u32]) -> Bool {
  for i in 1..path.size - 1 {
    if not (@pays(path[i - 1], path[i]) or @pays(path[i + 1], path[i])) { return false }
  }

  true
}
