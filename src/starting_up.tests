// Tests of when starting up ends, and of the note that it ended early, through the real main.
import random
import server/scenarios { run_command }
import ./main { headings_of, printed, with_tool }
import ./nesting
import ./ticking
import ./worlds

// 20 hears of 10's block from six customers, worst first, and passes each path on to 30 and 40.
fn uneven_spread(steps: Str = "") -> Text {
  var text = ""
  for number in [10, 1, 2, 3, 4, 5, 6, 20, 30, 40] { text.add("network {number}\n") }
  text.add("block 192.0.2.0/24 at 10\n")
  for middle in 1..=6 { text.add("customer 10 of {middle}\n") }
  for customer in [1, 2, 3, 4, 5, 6, 30, 40] { text.add("customer {customer} of 20\n") }
  for middle in 1..=6 { text.add("at 0ms delay 10 {middle} {70 - 10 * middle}ms\n") }
  text + steps
}

test "the first spread of routes leaves no network without one" with scenarios {
  with_tool(() => {
    expect run_command("show -", input: uneven_spread()) == printed("""
      192.0.2.0/24 at 120ms

      10  own block     10
      1   via customer  1 > 10
      2   via customer  2 > 10
      3   via customer  3 > 10
      4   via customer  4 > 10
      5   via customer  5 > 10
      6   via customer  6 > 10
      20  via customer  20 > 1 > 10
      30  via provider  30 > 20 > 1 > 10
      40  via provider  40 > 20 > 1 > 10
      """)
  })
}

test "a step at 0s, a delay or a step that changes nothing doesn't end starting up" with scenarios {
  input = uneven_spread("""
    at 0ms drop 40 20
    at 1ms drop 40 20
    at 2ms restore 30 20
    at 3ms delay 30 20 15ms
    """)
  with_tool(() => {
    expect run_command("explain - -n 30", input: input) == printed("""
      192.0.2.0/24 at 120ms

      30 uses 30 > 20 > 1 > 10
        won  provider 20  20 > 1 > 10  the only usable route
      """)
  })
}

test "restoring a session that began down ends starting up" with scenarios {
  input = uneven_spread("at 0ms drop 10 1\nat 60000ms restore 10 1")
  with_tool(() => {
    expect run_command("explain - -n 30", input: input) == printed("""
      192.0.2.0/24 at 1m0.12s

      30 uses 30 > 20 > 1 > 10
        won  provider 20  20 > 1 > 10  the only usable route
                                       penalty 499
      """)
  })
}

test "from the moment of a drop anywhere, the rest of the first spread costs" with scenarios {
  with_tool(() => {
    outcome = run_command("log - -n 30", input: uneven_spread("at 60ms drop 40 20"))
    expect outcome == printed("""
      192.0.2.0/24 at 120ms
      note: starting up ended at 60ms, while this block's first spread was still under way

      30ms  30  is offered 20 > 6 > 10
      30ms  30  now uses 30 > 20 > 6 > 10
      40ms  30  is offered 20 > 5 > 10
      40ms  30  now uses 30 > 20 > 5 > 10
      50ms  30  is offered 20 > 4 > 10
      50ms  30  now uses 30 > 20 > 4 > 10
      60ms  *   the session between 40 and 20 drops
      60ms  30  is offered 20 > 3 > 10
      60ms  30  puts 20's penalty at 500
      60ms  30  now uses 30 > 20 > 3 > 10
      70ms  30  is offered 20 > 2 > 10
      70ms  30  puts 20's penalty at 999
      70ms  30  now uses 30 > 20 > 2 > 10
      80ms  30  is offered 20 > 1 > 10
      80ms  30  puts 20's penalty at 1499
      80ms  30  now uses 30 > 20 > 1 > 10
      """)
  })
}

test "if no session goes down or up after 0s, every report is as with muting off" (seed: u64)
    with scenarios {
  var rng = random.new(seed)
  world = worlds.random_world(edit rng)
  script = world.calm_script(edit rng)
  unmuted = worlds.Script { ..script, muting: none }
  stops: List<Text> = ["", "--settled", "--at {rng.below(200)}ms"]
  stop = stops[rng.below(stops.size)]
  with_tool(() => {
    for command in ["show", "explain", "log", "outages"] {
      outcome = run_command("{command} - {stop}", input: world.text() + script.text())
      expect outcome.exit_code == 0
      expect outcome == run_command("{command} - {stop}", input: world.text() + unmuted.text())
    }
  })
}

// At 15ms the /24 is on its way to ash, and the /25 has finished spreading.
const early_drop: Str = """
  network 1 farm
  network 2 elm
  network 3 ash
  network 4 oak
  network 5 yew
  customer farm of elm
  customer elm of ash
  peer oak with yew
  block 192.0.2.0/24 at farm
  block 192.0.2.0/25 at oak
  at 5ms restore oak yew
  at 15ms drop oak yew
  at 16ms restore oak yew
  """

test "a block that was still spreading when starting up ended has a note" with scenarios {
  with_tool(() => {
    expect run_command("show -", input: early_drop) == printed("""
      192.0.2.0/24 at 30ms
      note: starting up ended at 15ms, while this block's first spread was still under way

      farm  own block     farm
      elm   via customer  elm > farm
      ash   via customer  ash > elm > farm
      oak   no route
      yew   no route

      192.0.2.0/25 at 26ms

      farm  no route
      elm   no route
      ash   no route
      oak   own block  oak
      yew   via peer   yew > oak
      """)
  })
}

test "there's no note on starting up if --at stops the run before it ends" with scenarios {
  with_tool(() => {
    expect run_command("log - -n ash --at 14ms", input: early_drop) == printed("""
      192.0.2.0/24 at 14ms

      5ms  *  the session between oak and yew is already up

      192.0.2.0/25 at 14ms

      5ms  *  the session between oak and yew is already up
      """)
  })
}

test "a message that the step loses as it's due counts, and that note comes first" with scenarios {
  input = """
    network 1 farm
    network 2 elm
    customer farm of elm
    block 192.0.2.0/24 at farm
    block 192.0.2.0/25 at farm
    at 10ms drop farm elm
    at 1s restore farm elm
    muting off
    """

  with_tool(() => {
    expect run_command("outages - -b 192.0.2.0/25", input: input) == printed("""
      192.0.2.0/25 at 1.02s
      note: starting up ended at 10ms, while this block's first spread was still under way
      note: 192.0.2.0/24 also covers these addresses, and may carry traffic that's counted as lost here

      networks that lost traffic: 0 of 2
      """)
  })
}

test "every report notes an early end of starting up exactly when the ticking model does" (
  seed: u64,
) with scenarios {
  var rng = random.new(seed)
  trial = worlds.random_trial(edit rng).with_short_mutes()
  ending = trial.script.end_of_starting_up() else 1
  ways = [
    trial.script.random_stop(edit rng),
    ("--at {ending - 1}ms", :at(ending - 1)),
    ("--at {ending}ms", :at(ending)),
  ]

  narrowing = if rng.chance(0.5) { "-n {trial.world.numbers[0]}" } else { "" }
  input = trial.text()
  with_tool(() => {
    for (option, stop) in ways {
      headings = trial.per_block().map(one => ticking.run(one, stop).heading())
      for command in ["show", "explain", "log"] {
        expect headings_of("{command} - {option} {narrowing}", input) == headings
      }

      expect headings_of("outages - {option} {narrowing}", input) == List.filled_by(
        headings.size,
        i => headings[i] + nesting.notes(trial.world.blocks[i].prefix, trial.world.prefixes()),
      )
    }
  })
}
