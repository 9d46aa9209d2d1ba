// Tests of `outages`, through the real main. Its note on a wider block is in wider_blocks.tests.
import random
import server/scenarios { run_command }
import ./main { printed, refused, with_tool }
import ./samples { steered, uplink_example }
import ./tracing
import ./wording
import ./worlds

test "outages gives a row for each cause in turn, and with --settled a mute's whole cost"
    with scenarios {
  with_tool(() => {
    expect run_command("outages - --settled", input: uplink_example) == printed("""
      192.0.2.0/24 at 33m3.705s

      networks that lost traffic: 2 of 3
        cut off     2  worst: elm, 3m0s in all
        muted       2  worst: ash, 27m3.705s in all
        converging  2  worst: ash, 40ms in all

      elm  cut off     1m0s       from 1m0s to 2m0s
      elm  converging  10ms       from 2m0s to 2m0.01s
      elm  cut off     1m0s       from 3m0s to 4m0s
      elm  converging  10ms       from 4m0s to 4m0.01s
      elm  cut off     1m0s       from 5m0s to 6m0s
      elm  muted       27m3.695s  from 6m0s to 33m3.695s
      ash  cut off     1m0s       from 1m0s to 2m0s
      ash  converging  20ms       from 2m0s to 2m0.02s
      ash  cut off     1m0s       from 3m0s to 4m0s
      ash  converging  20ms       from 4m0s to 4m0.02s
      ash  cut off     1m0s       from 5m0s to 6m0s
      ash  muted       27m3.705s  from 6m0s to 33m3.705s
      """)
  })
}

test "outages -n covers one network, and counts an outage that has only just begun" with scenarios {
  with_tool(() => {
    expect run_command("outages - -n ash --at 3m", input: uplink_example) == printed("""
      192.0.2.0/24 at 3m0s

      networks that lost traffic: 1 of 1
        cut off     1  worst: ash, 1m0s in all
        converging  1  worst: ash, 20ms in all

      ash  cut off     1m0s  from 1m0s to 2m0s
      ash  converging  20ms  from 2m0s to 2m0.02s
      ash  cut off     0s    since 3m0s
      """)
    expect run_command("outages - -n yew", input: uplink_example)
      == refused("the scenario has no network yew")
  })
}

test "traffic that never arrived has a row, but wasn't lost" with scenarios {
  input = """
    network 10 farm
    network 40 oak
    network 20 elm
    network 30 ash
    network 50 yew
    block 192.0.2.0/24 at farm
    block 2001:db8::/32 at ash
    customer farm of elm
    customer farm of ash
    peer elm with ash
    peer oak with ash
    at 1m drop farm ash
    at 3m restore farm ash
    """

  with_tool(() => {
    expect run_command("outages -", input: input) == printed("""
      192.0.2.0/24 at 3m0.02s

      networks that lost traffic: 1 of 5
        policy      1  worst: oak, 1m59.99s in all
        converging  1  worst: oak, 20ms in all

      oak  policy      1m59.99s  from 1m0.01s to 3m0s
      oak  converging  20ms      from 3m0s to 3m0.02s
      yew  cut off     -         never arrived

      2001:db8::/32 at 3m0.01s

      networks that lost traffic: 0 of 5

      yew  cut off  -  never arrived
      """)
  })
}

test "traffic that loops is lost, though its sender has a route" with scenarios {
  input = """
    network 10 farm
    network 30 ash
    network 20 elm
    network 40 oak
    network 50 yew
    block 192.0.2.0/24 at farm
    customer farm of elm
    customer farm of ash
    peer elm with ash
    customer elm of oak
    customer oak of yew
    customer farm of yew
    at 0s delay elm ash 2s
    at 1m drop farm elm
    at 1m drop farm ash
    """

  with_tool(() => {
    expect run_command("outages -", input: input) == printed("""
      192.0.2.0/24 at 1m2s

      networks that lost traffic: 3 of 5
        policy      1  worst: ash, 2s in all
        converging  2  worst: elm, 2s in all

      ash  policy      2s    since 1m0s
      elm  converging  2s    from 1m0s to 1m2s
      oak  converging  10ms  from 1m0s to 1m0.01s
      """)
  })
}

const two_owners: Str = """
  network 10 farm
  network 11 barn
  network 20 elm
  network 30 ash
  block 192.0.2.0/24 at farm
  block 192.0.2.0/24 at barn
  customer farm of elm
  customer barn of elm
  customer ash of elm
  """

test "traffic arrives at any owner, even if its sender's route is stale" with scenarios {
  input = """
    {two_owners}
    at 0s delay ash elm 5s
    at 1m drop farm elm
    """

  with_tool(() => {
    expect run_command("outages -", input: input) == printed("""
      192.0.2.0/24 at 1m5s

      networks that lost traffic: 0 of 4
      """)
  })
}

test "a network is out as soon as a router on its way mutes the route" with scenarios {
  input = """
    {two_owners}
    network 40 oak
    customer oak of ash
    at 1m drop farm elm
    at 2m restore farm elm
    muting change 2000 half-life 1m
    """

  with_tool(() => {
    expect run_command("outages - -n oak", input: input) == printed("""
      192.0.2.0/24 at 2m0.03s

      networks that lost traffic: 1 of 1
        muted  1  worst: oak, 10ms in all

      oak  muted  10ms  since 2m0.02s
      """)
    expect run_command("outages - --settled", input: input) == printed("""
      192.0.2.0/24 at 4m0.027s

      networks that lost traffic: 2 of 5
        muted       2  worst: ash, 1m59.997s in all
        converging  1  worst: oak, 10ms in all

      ash  muted       1m59.997s  from 2m0.02s to 4m0.017s
      oak  muted       1m59.997s  from 2m0.02s to 4m0.017s
      oak  converging  10ms       from 4m0.017s to 4m0.027s
      """)
  })
}

test "traffic that's lost and back within a moment has no row" with scenarios {
  // farm's route takes two rounds to reach ash again.
  blink = """
    {two_owners}
    at 0s drop barn elm
    at 0s delay farm elm 0s
    at 0s delay elm ash 0s
    at 1m drop farm elm
    at 1m restore farm elm
    """

  with_tool(() => {
    expect run_command("outages -", input: blink)
      == printed("192.0.2.0/24 at 1m0s\n\nnetworks that lost traffic: 0 of 4")
  })
}

test "traffic hasn't arrived just because its sender once had a route" with scenarios {
  // ash hears of the route at 20ms, when elm has already lost it.
  input = "{two_owners}\nat 0s drop barn elm\nat 15ms drop farm elm"
  with_tool(() => {
    expect run_command("outages - -n ash", input: input) == printed("""
      192.0.2.0/24 at 25ms
      note: starting up ended at 15ms, while this block's first spread was still under way

      networks that lost traffic: 0 of 1

      ash  cut off  -  never arrived
      """)
    expect run_command("outages - -n ash --at 14ms", input: input).stdout
      .ends_with("ash  converging  -  never arrived\n")
  })
}

test "outages blames policy while only chains that a list bars are up" with scenarios {
  input = "{steered}at 1m drop farm elm\nat 3m restore farm elm\n"
  with_tool(() => {
    expect run_command("outages - -b 192.0.2.0/24", input: input) == printed("""
      192.0.2.0/24 at 3m0.03s

      networks that lost traffic: 2 of 4
        policy      2  worst: elm, 2m0s in all
        converging  2  worst: ash, 20ms in all

      elm  policy      2m0s  from 1m0s to 3m0s
      elm  converging  10ms  from 3m0s to 3m0.01s
      ash  policy      2m0s  from 1m0s to 3m0s
      ash  converging  20ms  from 3m0s to 3m0.02s
      oak  policy      -     never arrived
      """)
  })
}

test "every line of outages is as the model says, with or without -n" (seed: u64) with scenarios {
  var rng = random.new(seed)
  trial = worlds.random_trial(edit rng).with_short_mutes()
  (option, stop) = trial.script.random_stop(edit rng)
  chosen = trial.world.random_network(edit rng)
  views: List<(Text, List<u32>)> = [("", trial.world.numbers), ("-n {chosen}", [chosen])]
  with_tool(() => {
    for (narrowing, networks) in views {
      outcome =
        run_command("outages - -b {trial.block.prefix} {option} {narrowing}", input: trial.text())
      expect outcome.exit_code == 0 and outcome.stderr == ""
      expect wording.squeezed_lines(outcome.stdout) == tracing.report(trial, stop, networks)
    }
  })
}
