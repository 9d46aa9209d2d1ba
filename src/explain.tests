import addr
import random
import ./worlds

// The explanation's lines, with each run of spaces as one.
fn explained(
  text: Str,
  network: u32,
  stop: simulation.Stop = :when_quiet,
  prefix: Str = worlds.block,
) -> List<Text> {
  listed = scenario.parse(text)
  outcome = simulation.run(listed, addr.parse_net(prefix) else panic("it's a block"), stop)
  network_text(listed, outcome, listed.find("{network}") else panic("it's listed"))
    .lines()
    .map(line => line.words().list().join(" "))
}

// 1 reaches 5's block through its providers 2 and 3, and by a longer way through 4.
const diamond: Str = """
  network 1
  network 4
  network 3
  network 2
  network 5
  block 192.0.2.0/24 at 5
  customer 1 of 4
  customer 1 of 3
  customer 1 of 2
  customer 5 of 3
  customer 5 of 2
  peer 4 with 3

  """

test "length and then number decide among providers" {
  expect explained(diamond, 1) == [
    "1 uses 1 > 2 > 5",
    "won provider 2 2 > 5 the lowest number among the shortest usable routes from a provider",
    "lost provider 3 3 > 5 a tie, which goes to the lower number: 2 before 3",
    "lost provider 4 4 > 3 > 5 longer: 3 hops against 2",
  ]

  expect explained("{diamond}at 1s drop 1 2", 1)[1..] == [
    "won provider 3 3 > 5 the shortest usable route from a provider",
    "lost provider 4 4 > 3 > 5 longer: 3 hops against 2",
    "down provider 2 - the session is down",
    "penalty 1000",
  ]
}

test "an owner rejects its own path, and needs nobody else's" {
  expect explained("{diamond}block {worlds.block} at 2", 5) == [
    "5 owns the block",
    "lost provider 2 2 an owner needs no route",
    "loop provider 3 3 > 5 rejected, as it already contains 5",
  ]
}

test "a message that's on its way is mentioned, and isn't blamed on policy" {
  expect explained("{diamond}at 0s delay 1 2 5s", 1, :at(1000)).last_items(2)
    == ["none provider 2 - no offer at the moment", "an update is due at 5.01s"]
}

test "a mute that outlasts the clock has no time to end" {
  script = "muting withdrawal 3000 half-life 30000y\nat 1s drop 1 2"
  expect explained("{diamond}{script}", 1).last() == "penalty 3000, muted until the clock ends"
}

test "at any moment, each neighbor has one row, and at most one wins" (seed: u64) {
  var rng = random.new(seed)
  world = worlds.random_world(edit rng)
  script = world.random_script(edit rng)
  stop: simulation.Stop = :at(rng.below(script.end + 100))
  block = world.random_block(edit rng)
  for network in world.numbers {
    lines = explained(world.text() + script.text(), network, stop, block.prefix)
    rows =
      lines[1..].filter(line => not line.starts_with("penalty") and not line.starts_with("an "))
    expect rows.size == world.neighbors(network).size
    expect rows.count(row => row.starts_with("won"))
      == if lines[0].contains("uses") { 1 } else { 0 }
  }
}

test "what's said of a silent neighbor agrees with the model" (seed: u64) {
  var rng = random.new(seed)
  world = worlds.random_world(edit rng)
  block = world.random_block(edit rng)
  paths = world.settled_paths(block)
  roles = ["customer", "peer", "provider"]
  for network in world.numbers {
    var expected = List<Text>()
    for neighbor in world.neighbors(network) {
      row = "none {roles[world.cost(network, neighbor)]} {neighbor} -"
      match paths.get(neighbor) {
        none => expected.push("{row} it has no route to offer")
        some(path) if not world.pays_its_way([network] + path) => {
          source = "{roles[world.cost(neighbor, path[1])]} {path[1]}"
          expected.push("{row} its route is from its {source}, so only its customers get it")
        }
        else => {}
      }
    }

    lines = explained(world.text(), network, :when_settled, block.prefix)
    expect lines.filter(line => line.starts_with("none")).sorted() == expected.sorted()
  }
}
