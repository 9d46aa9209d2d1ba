// Tests of `log`: first through the real main, and then line by line and against the model.
import random
import server/scenarios { run_command }
import ./main { printed, with_tool }
import ./runs { Run }
import ./samples { repeated_steps, transit_lists }
import ./simulation
import ./ticking
import ./wording
import ./worlds

test "log follows a route through a flap, a mute and its return" with scenarios {
  input = """
    network 1 ash
    network 2 elm
    network 3 oak
    block 10.0.0.0/8 at ash
    customer ash of elm
    peer elm with oak
    muting mute 900 reuse 500 half-life 1m
    at 2s restore ash elm
    at 1s drop ash elm
    at 1s delay elm oak 5s
    """

  with_tool(() => {
    expect run_command("log - --settled", input: input) == printed("""
      10.0.0.0/8 at 1m6.001s

            0s  ash  announces its block
          10ms  elm  is offered ash
          10ms  elm  now uses elm > ash
          20ms  ash  rejects elm > ash as a loop
          20ms  oak  is offered elm > ash
          20ms  oak  now uses oak > elm > ash
            1s  *    the session between ash and elm drops
            1s  elm  puts ash's penalty at 1000
            1s  elm  mutes ash's route
            1s  *    messages between elm and oak now take 5s
            1s  elm  now has no route
            2s  *    the session between ash and elm is restored
         2.01s  elm  is offered ash
            6s  oak  hears elm withdraw its route
            6s  oak  puts elm's penalty at 1000
            6s  oak  mutes elm's route
            6s  oak  now has no route
      1m1.001s  elm  unmutes ash's route
      1m1.001s  elm  now uses elm > ash
      1m1.011s  ash  rejects elm > ash as a loop
      1m6.001s  oak  unmutes elm's route
      1m6.001s  oak  is offered elm > ash
      1m6.001s  oak  now uses oak > elm > ash
      """)
    expect not run_command("log - -n ash", input: input).stdout.contains("  elm  ")
  })
}

test "log shows a penalty stop at the ceiling, and the mute end" with scenarios {
  input = """
    network 1
    network 2
    block 192.0.2.0/24 at 1
    customer 1 of 2
    muting withdrawal 5000 mute 1500 reuse 1000 ceiling 2000 half-life 1m
    at 1s drop 1 2
    at 2s restore 1 2
    """

  with_tool(() => {
    expect run_command("log - --settled", input: input) == printed("""
      192.0.2.0/24 at 1m1.011s

            0s  1  announces its block
          10ms  2  is offered 1
          10ms  2  now uses 2 > 1
          20ms  1  rejects 2 > 1 as a loop
            1s  *  the session between 1 and 2 drops
            1s  2  puts 1's penalty at 2000
            1s  2  mutes 1's route
            1s  2  now has no route
            2s  *  the session between 1 and 2 is restored
         2.01s  2  is offered 1
      1m1.001s  2  unmutes 1's route
      1m1.001s  2  now uses 2 > 1
      1m1.011s  1  rejects 2 > 1 as a loop
      """)
  })
}

test "log has a slow offer and its fast withdrawal arrive together, in order" with scenarios {
  input = """
    network 1
    network 2
    network 3
    block 192.0.2.0/24 at 1
    customer 1 of 2
    customer 2 of 3
    at 0s delay 2 3 5s
    at 1s delay 2 3 1ms
    at 2s drop 1 2
    """

  with_tool(() => {
    expect run_command("log - -n 3", input: input) == printed("""
      192.0.2.0/24 at 5.01s
      note: starting up ended at 2s, while this block's first spread was still under way

         0s  *  messages between 2 and 3 now take 5s
         1s  *  messages between 2 and 3 now take 1ms
         2s  *  the session between 1 and 2 drops
      5.01s  3  is offered 2 > 1
      5.01s  3  hears 2 withdraw its route
      5.01s  3  puts 2's penalty at 1000
      """)
  })
}

test "log -n says when a session is already down or up, and leaves out others' delays"
    with scenarios {
  with_tool(() => {
    expect run_command("log - -n 30", input: repeated_steps) == printed("""
      192.0.2.0/24 at 4.3s

         0s  *   messages between 30 and 20 now take 200ms
      300ms  30  is offered 20 > 10
      300ms  30  now uses 30 > 20 > 10
         1s  *   the session between 10 and 20 is already up
         2s  *   the session between 10 and 20 drops
       2.2s  30  hears 20 withdraw its route
       2.2s  30  puts 20's penalty at 1000
       2.2s  30  now has no route
         3s  *   the session between 10 and 20 is already down
         4s  *   the session between 10 and 20 is restored
       4.3s  30  is offered 20 > 10
       4.3s  30  now uses 30 > 20 > 10
      """)
  })
}

test "log -n has no line for a neighbor's route that it may not be offered" with scenarios {
  input = """
    network 1
    network 2
    network 3
    network 4
    network 5
    network 6
    block 192.0.2.0/24 at 2
    block 192.0.2.0/24 at 3
    block 192.0.2.0/24 at 4
    peer 2 with 1
    peer 3 with 1
    customer 4 of 1
    peer 5 with 1
    customer 6 of 1
    at 0s drop 2 1
    at 0s drop 4 1
    at 1s restore 2 1
    at 2s restore 4 1
    at 3s restore 4 1
    at 4s drop 4 1
    """

  with_tool(() => {
    expect run_command("log - -n 5", input: input) == printed("""
      192.0.2.0/24 at 4.01s

         0s  *  the session between 2 and 1 drops
         0s  *  the session between 4 and 1 drops
         1s  *  the session between 2 and 1 is restored
         2s  *  the session between 4 and 1 is restored
      2.02s  5  is offered 1 > 4
      2.02s  5  now uses 5 > 1 > 4
         3s  *  the session between 4 and 1 is already up
         4s  *  the session between 4 and 1 drops
      4.01s  5  hears 1 withdraw its route
      4.01s  5  puts 1's penalty at 1000
      4.01s  5  now has no route
      """)
  })
}

test "a neighbor that's left off gets no message, even when its session comes back" with scenarios {
  input = "{transit_lists}at 1m drop yew oak\nat 2m restore yew oak\n"
  with_tool(() => {
    expect run_command("log - -n yew", input: input) == printed("""
      192.0.2.0/24 at 2m0s

      20ms  yew  is offered elm > farm
      20ms  yew  now uses yew > elm > farm
      1m0s  *    the session between yew and oak drops
      2m0s  *    the session between yew and oak is restored
      """)
  })
}

// The log's lines, with each run of spaces as one.
fn log_lines(run: Run) -> List<Text> {
  entries = run.outcome.recorder.entries
  lines = wording.squeezed_lines(text(run.listed, entries))

  // A run holds no event that its log leaves out.
  expect entries.size == lines.size
  lines
}

test "the log has just the ticking model's lines, in an order that the model allows" (seed: u64) {
  var rng = random.new(seed)
  trial = worlds.random_trial(edit rng)
  stop = each(simulation.Stop.when_quiet, simulation.Stop.at(rng.below(trial.script.end + 300)))
  var expected = copy ticking.run(trial, stop).diary.lines
  for line in log_lines(runs.of_trial(trial, stop, logged: :everyone)) {
    at = expected.find_where(next => next.text == line) else panic("the model lacks `{line}`")
    found = expected.remove(at)
    expect expected[..at].filter(ahead => ahead.stage < found.stage or ahead.about == found.about)
      == []
  }

  expect expected == []
}

fn concerns(line: Str, network: Str) -> Bool {
  match line.words().list() {
    [_, "*", "messages", "between", first, "and", second, ..] =>
      first == network or second == network
    [_, who, ..] => who == "*" or who == network
    else => panic("a line has a time and a subject")
  }
}

test "a network's log is every drop and restore, and its own delays and lines" (seed: u64) {
  var rng = random.new(seed)
  trial = worlds.random_trial(edit rng)
  network = trial.world.random_network(edit rng)
  whole_log = log_lines(runs.of_trial(trial, logged: :everyone))
  expect log_lines(runs.of_trial(trial, logged: :only([network])))
    == whole_log.filter(line => concerns(line, "{network}"))
}

test "with no delay, a router decides in each round, and after starting up each new path is a flap" {
  source = """
    network 1
    network 2
    network 3
    network 4
    block {worlds.usual_prefix} at 1
    peer 1 with 3
    customer 1 of 2
    customer 2 of 3
    customer 4 of 3
    at 0s delay 1 3 0s
    at 0s delay 1 2 0s
    at 0s delay 2 3 0s
    """
  lines = log_lines(runs.of_text(source, logged: :only([3, 4])))
  expect lines.filter(line => not line.contains("*")) == [
    "0s 3 is offered 1",
    "0s 3 now uses 3 > 1",
    "0s 3 is offered 2 > 1",
    "0s 3 now uses 3 > 2 > 1",
    "10ms 4 is offered 3 > 1",
    "10ms 4 is offered 3 > 2 > 1",
    "10ms 4 now uses 4 > 3 > 2 > 1",
  ]

  late = "{source}\nat 0s drop 1 3\nat 0s drop 1 2\nat 1s restore 1 3\nat 1s restore 1 2"
  late_lines = log_lines(runs.of_text(late, logged: :only([4])))
  expect late_lines.filter(line => not line.contains("*")) == [
    "1.01s 4 is offered 3 > 1",
    "1.01s 4 is offered 3 > 2 > 1",
    "1.01s 4 puts 3's penalty at 500",
    "1.01s 4 now uses 4 > 3 > 2 > 1",
  ]
}

test "a flap that finds the penalty at the ceiling adds nothing, and so has no line" {
  // The first withdrawal is slow, so everything after it reaches 3 at the same moment.
  source = """
    network 1
    network 2
    network 3
    block {worlds.usual_prefix} at 1
    customer 1 of 2
    customer 2 of 3
    muting mute 800 ceiling 900 half-life 100ms
    at 1s delay 2 3 10s
    at 2s drop 1 2
    at 3s delay 2 3 1ms
    at 4s restore 1 2
    at 5s drop 1 2
    """
  lines = log_lines(runs.of_text(source, logged: :only([3])))
  expect lines.filter(line => line.starts_with("12s")) == [
    "12s 3 hears 2 withdraw its route",
    "12s 3 puts 2's penalty at 900",
    "12s 3 mutes 2's route",
    "12s 3 is offered 2 > 1",
    "12s 3 hears 2 withdraw its route",
    "12s 3 now has no route",
  ]
}
