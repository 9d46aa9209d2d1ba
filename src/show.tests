// Tests of `show`, through the real main.
import random
import server/scenarios { run_command }
import ./main { printed, refused, with_tool }
import ./samples { flapping_example, steered, transit_lists }
import ./ticking
import ./wording
import ./worlds

test "show lists each network's route to each block" with scenarios {
  with_tool(() => {
    expect run_command("show policy.txt") == printed("""
      192.0.2.0/24 at 40ms

      atlas   via customer  atlas > cedar > elm > farm
      boreal  via customer  boreal > delta > farm
      cedar   via customer  cedar > elm > farm
      delta   via customer  delta > farm
      elm     via customer  elm > farm
      farm    own block     farm
      grove   via peer      grove > elm > farm

      2001:db8::/32 at 20ms

      atlas   no route
      boreal  no route
      cedar   no route
      delta   no route
      elm     via peer      elm > grove
      farm    via provider  farm > elm > grove
      grove   own block     grove
      """)
  })
}

test "--at shows a route that's about to be replaced" with scenarios {
  with_tool(() => {
    expect run_command("show policy.txt -n atlas -b 192.0.2.0/24 --at 29ms")
      == printed("192.0.2.0/24 at 29ms\n\natlas  via peer  atlas > farm")
    expect run_command("show policy.txt --at 1us")
      == refused("--at needs a time in whole milliseconds, such as 250ms, 90s or 1h30m")
  })
}

test "a muted route is avoided, until --settled waits the mute out" with scenarios {
  with_tool(() => {
    expect run_command("show flapping.txt -n elm")
      == printed("192.0.2.0/24 at 6m0.01s\n\nelm  via peer  elm > delta > farm")
    expect run_command("show flapping.txt -n elm --settled").stdout
      .ends_with("elm  via customer  elm > farm\n")
    expect run_command("show flapping.txt --settled --at 1s").exit_code == 2
  })
}

// atlas's own route to farm comes and goes whenever cedar's does. cedar loses it three times, and
// the first is at 40ms, while routes are spreading.
test "a stable route is muted along with one that flaps, if enough of its losses count"
    with scenarios {
  with_tool(() => {
    expect run_command("show flapping.txt -n cedar").stdout.ends_with("cedar > atlas > farm\n")

    input = concat([flapping_example, "at 1ms drop elm delta\nat 1ms restore elm delta\n"])
    expect run_command("show - -n cedar", input: input).stdout.ends_with("cedar  no route\n")
  })
}

test "a list steers its block, and leaves the network's other block alone" with scenarios {
  with_tool(() => {
    expect run_command("show -", input: steered) == printed("""
      192.0.2.0/24 at 30ms

      farm  own block     farm
      elm   via customer  elm > farm
      ash   via peer      ash > elm > farm
      oak   no route

      198.51.100.0/24 at 20ms

      farm  own block     farm
      elm   via customer  elm > farm
      ash   via customer  ash > farm
      oak   via peer      oak > ash > farm
      """)
  })
}

test "a network may have a list for a block that it doesn't own" with scenarios {
  with_tool(() => {
    expect run_command("show -", input: transit_lists) == printed("""
      192.0.2.0/24 at 40ms

      farm  own block     farm
      elm   via customer  elm > farm
      ash   via customer  ash > elm > farm
      oak   via provider  oak > ash > elm > farm
      yew   via provider  yew > elm > farm
      fir   via provider  fir > oak > ash > elm > farm
      """)
  })
}

fn expected_row(model: ticking.Model, network: u32) -> Text {
  path = model.paths().get(network) else return "{network} no route"
  if path.size == 1 { return "{network} own block {network}" }
  "{network} via {model.world.role(network, path[1]).name} {wording.path_words(path)}"
}

test "show gives each block the ticking model's routes and stopping time" (seed: u64)
    with scenarios {
  var rng = random.new(seed)
  trial = worlds.random_trial(edit rng).with_short_mutes()
  (option, stop) = trial.script.random_stop(edit rng)
  var expected = List<Text>()
  for one in trial.per_block() {
    model = ticking.run(one, stop)
    if not expected.is_empty() { expected.push("") }
    expected.append(model.heading())
    expected.push("")
    for network in trial.world.numbers { expected.push(expected_row(model, network)) }
  }

  with_tool(() => {
    outcome = run_command("show - {option}", input: trial.text())
    expect outcome.exit_code == 0 and outcome.stderr == ""
    expect wording.squeezed_lines(outcome.stdout) == expected
  })
}
