import random
import ./runs
import ./settling
import ./ticking
import ./tracing
import ./worlds { Trial }

fn logged_run(trial: Trial, stop: Stop) -> Simulation {
  runs.of_trial(trial, stop, logged: :everyone).outcome
}

// The path of each network that has one.
fn Simulation.paths(self) -> Map<u32, List<u32>> {
  var paths = Map<u32, List<u32>>()
  for node in @nodes.items {
    route = node.router.route_for(node.router.choose(@now)) else continue
    paths[node.router.number] = route.hops.value
  }

  paths
}

fn Simulation.snapshot(self) -> ticking.Snapshot {
  var muted = Set<(u32, u32)>()
  for node in @nodes.items {
    for neighbor in node.router.neighbors {
      if node.router.is_muted(neighbor, @now) {
        _ = muted.add((neighbor.number, node.router.number))
      }
    }
  }

  ticking.Snapshot { paths: @paths(), muted }
}

test "a customer doesn't carry traffic between its two providers" {
  text = """
    network 1
    network 2
    network 3
    block {worlds.usual_prefix} at 1
    customer 2 of 1
    customer 2 of 3
    """
  simulation = runs.of_text(text, logged: :everyone).outcome
  expect simulation.paths().keys() == [1, 2]
  expect simulation.now == 10
}

test "routes settle where the model says" (seed: u64) {
  var rng = random.new(seed)
  world = worlds.random_world(edit rng)
  for block in world.blocks {
    outcome = runs.of_text(world.text(), :when_settled, block.prefix, logged: :everyone).outcome
    expect outcome.paths() == settling.paths(world, block)
  }
}

test "after any drops and delays, routes settle as if the lost sessions had never been" (
  seed: u64,
) {
  var rng = random.new(seed)
  for trial in worlds.random_trial(edit rng).per_block() {
    expect logged_run(trial, :when_settled).paths()
      == settling.paths(settling.world_after(trial.world, trial.script), trial.block)
  }
}

test "at no moment does a path go unpaid or use a session that was never listed" (seed: u64) {
  var rng = random.new(seed)
  trial = worlds.random_trial(edit rng)
  moment = rng.below(trial.script.end + 50)
  for _, path in logged_run(trial, :at(moment)).paths() {
    expect trial.world.pays_its_way(path) and trial.block.owners.has(path[path.size - 1])
    for i in 1..path.size { expect trial.world.neighbors(path[i]).has(path[i - 1]) }
  }
}

test "a neighbor that's left off never gets a message, a penalty or a mute" (seed: u64) {
  var rng = random.new(seed)
  for trial in worlds.random_trial(edit rng).per_block() {
    simulation = logged_run(trial, :when_settled)
    for entry in simulation.recorder.entries {
      :news(network, :heard(from, _) | :penalized(from, _) | :muted(from)) =
        entry.happening else continue
      expect not trial.block.leaves_off(from, simulation.router(network).number)
    }
  }
}

test "in the middle of a script, every route and mute is as the ticking model says" (seed: u64) {
  var rng = random.new(seed)
  trial = worlds.random_trial(edit rng)
  moment = rng.below(trial.script.end + 100)
  simulation = logged_run(trial, :at(moment))
  expect simulation.snapshot() == ticking.run(trial, :at(moment)).snapshot()
}

test "a run stops at the model's first quiet or settled moment" (seed: u64) {
  var rng = random.new(seed)
  var trial = worlds.random_trial(edit rng)
  stop = each(Stop.when_quiet, Stop.when_settled)
  if stop is :when_settled { trial = trial.with_short_mutes() }
  simulation = logged_run(trial, stop)
  model = ticking.run(trial, stop)
  expect simulation.now == model.now
  expect simulation.snapshot() == model.snapshot()
}

test "once a run is quiet, no route crosses a dropped session, even one that's not in use" (
  seed: u64,
) {
  var rng = random.new(seed)
  for trial in worlds.random_trial(edit rng).per_block() {
    left = settling.world_after(trial.world, trial.script)
    for node in logged_run(trial, :when_quiet).nodes.items {
      for neighbor in node.router.neighbors {
        :accepted(route) | :rejected(route) = neighbor.heard else continue
        path = [node.router.number] + route.hops.value
        expect path[1] == neighbor.number and trial.block.owners.has(path[path.size - 1])
        for i in 1..path.size { expect left.neighbors(path[i]).has(path[i - 1]) }
      }
    }
  }
}

test "the journal has each change of route and each mute, at the model's millisecond" (seed: u64) {
  var rng = random.new(seed)
  trial = worlds.random_trial(edit rng)
  simulation = logged_run(trial, :at(trial.script.end + 200))
  var replayed = ticking.Snapshot {}, model = ticking.start(trial)
  for now in 0..=simulation.now {
    for entry in simulation.recorder.entries {
      if entry.time != now { continue }
      :news(network, news) = entry.happening else continue
      number = simulation.router(network).number
      match news {
        :chose(some(route)) => replayed.paths[number] = route.hops.value
        :chose(none) => expect replayed.paths.swap_remove(number) is not none
        :muted(from) => expect replayed.muted.add((from, number))
        :unmuted(from) => expect replayed.muted.swap_remove((from, number))
        :heard(..) | :penalized(..) => {}
      }
    }

    expect replayed == model.snapshot()
    model.tick()
  }
}

test "each millisecond that a network is out lies in one outage, which has the model's cause" (
  seed: u64,
) {
  var rng = random.new(seed)
  trial = worlds.random_trial(edit rng)
  stop: Stop = :at(trial.script.end + 200)
  simulation = runs.of_trial(trial, stop, tracked: :everyone).outcome
  tracker = simulation.tracker else panic("it's tracked")
  fates = tracing.fates(trial, stop)
  for network, timeline in tracker.timelines {
    var has_arrived = false
    for now, fate in fates[Int(network)] {
      has_arrived = has_arrived or fate is none
      covering = timeline.outages.filter(outage => outage.from <= now < (outage.to else now + 1))
      expected: List<Text> = if has_arrived and fate is some(cause) { [cause] } else { [] }
      expect covering.map(outage => "{outage.cause.words}") == expected
    }

    expect timeline.has_arrived == has_arrived
  }
}

test "nothing is put down to muted with muting off, or to converging with no message on its way" (
  seed: u64,
) {
  var rng = random.new(seed)
  trial = worlds.random_trial(edit rng)
  stop = each(Stop.when_quiet, Stop.when_settled, Stop.at(rng.below(trial.script.end + 300)))
  simulation = runs.of_trial(trial, stop, tracked: :everyone).outcome
  tracker = simulation.tracker else panic("it's tracked")
  for network, timeline in tracker.timelines {
    if trial.script.muting is none { expect timeline.time_out(:muted, simulation.now) is none }
    if simulation.mute_count == 0 { expect tracker.cause(network) != :muted }
    if simulation.in_flight == 0 {
      expect tracker.cause(network) != :converging
      expect not timeline.outages.any(outage => outage.to is none and outage.cause is :converging)
    }
  }
}

// 1 has the block and pays 2, which pays 3.
const chain: Str = """
  network 1
  network 2
  network 3
  block 192.0.2.0/24 at 1
  customer 1 of 2
  customer 2 of 3

  """

fn run_chain(script: Str, stop: Stop = :when_quiet) -> Simulation {
  runs.of_text("{chain}{script}", stop, logged: :everyone).outcome
}

fn has_route(script: Str, network: u32, moment: Millis) -> Bool {
  run_chain(script, :at(moment)).paths().has(network)
}

test "a delayed withdrawal leaves a stale route until it arrives" {
  script = "at 1s drop 1 2\nat 500ms delay 2 3 5s"
  expect has_route(script, 2, 999) and not has_route(script, 2, 1000)
  expect has_route(script, 3, 5999) and not has_route(script, 3, 6000)
}

test "a fast withdrawal doesn't overtake a slow advertisement" {
  script = "at 0s delay 2 3 5s\nat 1s delay 2 3 1ms\nat 2s drop 1 2"
  expect not has_route(script, 3, each(2001, 5010, 9999))
}

test "a message is lost with its session, even if that's restored before it was due" {
  script = "at 0s delay 1 2 5s\nat 1s drop 1 2\nat 2s restore 1 2"
  expect not has_route(script, 2, 6999) and has_route(script, 2, 7000)
  expect run_chain("at 0s delay 1 2 5s\nat 1s drop 1 2").now == 1000
}

test "a message that would arrive after the clock's end is a failure" {
  expect run_chain("at 0s delay 1 2 30000y") fails clock.OutOfTime {}
}

// 2 loses the route three times, and 3 hears of each loss 10ms later.
const flapping: Str = """
  muting mute 2500 reuse 1000 half-life 1h
  at 1s drop 1 2
  at 2s restore 1 2
  at 3s drop 1 2
  at 4s restore 1 2
  at 5s drop 1 2
  at 6s restore 1 2

  """

test "a run is quiet while routes are still muted, and settled when the last is back" {
  expect run_chain(flapping).paths().keys() == [1]

  // The penalty is 2998.845 at 5s, and takes 5703.865s to fall to 1000.
  expect not has_route(flapping, 2, 5_708_865) and has_route(flapping, 2, 5_708_866)

  // The route then goes up to 3, which offers it back to its customer.
  expect run_chain(flapping, :when_settled).now == 5_708_886
}

test "a flap during a mute prolongs it" {
  script = "{flapping}at 1h drop 1 2\nat 1h restore 1 2"
  expect not has_route(script, 2, 8_359_000) and has_route(script, 3, 8_362_000)
}

test "with muting off, a route that flaps is back at once" {
  expect has_route(flapping.replace("mute 2500 reuse 1000 half-life 1h", "off"), 3, 6020)
}

test "a mute that outlasts the clock can't settle" {
  script = flapping.replace("1h", "30000y")
  expect run_chain(script).now == 6010
  expect run_chain(script, :when_settled) fails clock.OutOfTime {}
}
