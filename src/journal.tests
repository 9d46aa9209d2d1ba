import addr
import random
import ./simulation
import ./ticking
import ./worlds

fn logged(
  source: Str,
  networks: [u32],
  stop: simulation.Stop,
  prefix: Str = worlds.usual_prefix,
) -> List<Text> {
  listed = scenario.parse(source)
  block = addr.parse_net(prefix) else panic("it's a block")
  ids = networks.map(number => listed.find("{number}") else panic("it's listed"))
  outcome = simulation.run(listed, block, stop, ids)
  lines = worlds.squeezed_lines(text(listed, outcome.recorder.entries))

  // A run holds no event that its log leaves out.
  expect outcome.recorder.entries.size == lines.size
  lines
}

test "the log has just the ticking model's lines, in an order that the model allows" (seed: u64) {
  var rng = random.new(seed)
  world = worlds.random_world(edit rng)
  script = world.random_script(edit rng)
  block = world.random_block(edit rng)
  stop = each(simulation.Stop.when_quiet, simulation.Stop.at(rng.below(script.end + 300)))
  var expected = copy ticking.run(world, block, script, stop).diary.lines
  for line in logged(world.text() + script.text(), world.numbers, stop, block.prefix) {
    at = expected.find_where(next => next.text == line) else panic("the model lacks `{line}`")
    found = expected.remove(at)
    expect expected[..at].filter(ahead => ahead.stage < found.stage or ahead.about == found.about)
      == []
  }

  expect expected == []
}

fn concerns(line: Str, network: Str) -> Bool {
  match line.words().list() {
    [_, "*", "messages", "between", first, "and", second, ..] =>
      first == network or second == network
    [_, who, ..] => who == "*" or who == network
    else => panic("a line has a time and a subject")
  }
}

test "a network's log is every drop and restore, and its own delays and lines" (seed: u64) {
  var rng = random.new(seed)
  world = worlds.random_world(edit rng)
  source = world.text() + world.random_script(edit rng).text()
  prefix = world.random_block(edit rng).prefix
  network = world.numbers[rng.below(world.numbers.size)]
  expected =
    logged(source, world.numbers, :when_quiet, prefix).filter(line => concerns(line, "{network}"))
  expect logged(source, [network], :when_quiet, prefix) == expected
}

test "with no delay, a router decides in each round, and after starting up each new path is a flap" {
  source = """
    network 1
    network 2
    network 3
    network 4
    block {worlds.usual_prefix} at 1
    peer 1 with 3
    customer 1 of 2
    customer 2 of 3
    customer 4 of 3
    at 0s delay 1 3 0s
    at 0s delay 1 2 0s
    at 0s delay 2 3 0s
    """
  expect logged(source, [3, 4], :when_quiet).filter(line => not line.contains("*")) == [
    "0s 3 is offered 1",
    "0s 3 now uses 3 > 1",
    "0s 3 is offered 2 > 1",
    "0s 3 now uses 3 > 2 > 1",
    "10ms 4 is offered 3 > 1",
    "10ms 4 is offered 3 > 2 > 1",
    "10ms 4 now uses 4 > 3 > 2 > 1",
  ]

  late = "{source}\nat 0s drop 1 3\nat 0s drop 1 2\nat 1s restore 1 3\nat 1s restore 1 2"
  expect logged(late, [4], :when_quiet).filter(line => not line.contains("*")) == [
    "1.01s 4 is offered 3 > 1",
    "1.01s 4 is offered 3 > 2 > 1",
    "1.01s 4 puts 3's penalty at 500",
    "1.01s 4 now uses 4 > 3 > 2 > 1",
  ]
}

test "a flap that finds the penalty at the ceiling adds nothing, and so has no line" {
  // The first withdrawal is slow, so everything after it reaches 3 at the same moment.
  source = """
    network 1
    network 2
    network 3
    block {worlds.usual_prefix} at 1
    customer 1 of 2
    customer 2 of 3
    muting mute 800 ceiling 900 half-life 100ms
    at 1s delay 2 3 10s
    at 2s drop 1 2
    at 3s delay 2 3 1ms
    at 4s restore 1 2
    at 5s drop 1 2
    """
  expect logged(source, [3], :when_quiet).filter(line => line.starts_with("12s")) == [
    "12s 3 hears 2 withdraw its route",
    "12s 3 puts 2's penalty at 900",
    "12s 3 mutes 2's route",
    "12s 3 is offered 2 > 1",
    "12s 3 hears 2 withdraw its route",
    "12s 3 now has no route",
  ]
}
