// Tests of the note in `outages` that a wider block covers a block, through the real main.
import random
import server/scenarios { run_command }
import ./main { headings_of, printed, with_tool }
import ./nesting

test "outages says that a wider block may carry the traffic that it counts as lost" with scenarios {
  input = """
    network 1 farm
    network 2 elm
    network 3 ash
    block 192.0.2.0/24 at farm
    block 192.0.2.0/25 at farm
    customer farm of elm
    customer farm of ash
    peer elm with ash
    offer 192.0.2.0/25 from farm to elm
    at 1m drop farm elm
    at 61m restore farm elm
    """

  with_tool(() => {
    expect run_command("outages -", input: input) == printed("""
      192.0.2.0/24 at 1h1m0.02s

      networks that lost traffic: 0 of 3

      192.0.2.0/25 at 1h1m0.03s
      note: 192.0.2.0/24 also covers these addresses, and may carry traffic that's counted as lost here

      networks that lost traffic: 2 of 3
        policy      2  worst: elm, 1h0m0s in all
        converging  2  worst: ash, 20ms in all

      elm  policy      1h0m0s  from 1m0s to 1h1m0s
      elm  converging  10ms    from 1h1m0s to 1h1m0.01s
      ash  policy      1h0m0s  from 1m0s to 1h1m0s
      ash  converging  20ms    from 1h1m0s to 1h1m0.02s
      """)
  })
}

test "the note names the narrowest wider block of the same family, whoever owns it" with scenarios {
  input = """
    network 1 farm
    network 2 elm
    customer farm of elm
    block 10.1.2.0/24 at farm
    block 10.0.0.0/8 at farm
    block 10.1.0.0/16 at elm
    block ::/0 at elm
    block 2001:db8::/32 at farm
    block 11.0.0.0/24 at farm
    """

  with_tool(() => {
    expect run_command("outages - -n elm", input: input) == printed("""
      10.1.2.0/24 at 20ms
      note: 10.1.0.0/16 also covers these addresses, and may carry traffic that's counted as lost here

      networks that lost traffic: 0 of 1

      10.0.0.0/8 at 20ms

      networks that lost traffic: 0 of 1

      10.1.0.0/16 at 10ms
      note: 10.0.0.0/8 also covers these addresses, and may carry traffic that's counted as lost here

      networks that lost traffic: 0 of 1

      ::/0 at 10ms

      networks that lost traffic: 0 of 1

      2001:db8::/32 at 20ms
      note: ::/0 also covers these addresses, and may carry traffic that's counted as lost here

      networks that lost traffic: 0 of 1

      11.0.0.0/24 at 20ms

      networks that lost traffic: 0 of 1
      """)
  })
}

test "an IPv4 block that's written as IPv6 is covered only by IPv6 blocks" with scenarios {
  input = """
    network 1
    network 2
    customer 1 of 2
    block 192.0.2.0/25 at 1
    block ::ffff:192.0.2.0/120 at 1
    block ::/0 at 2
    """

  with_tool(() => {
    expect run_command("outages -", input: input) == printed("""
      192.0.2.0/25 at 20ms

      networks that lost traffic: 0 of 2

      ::ffff:192.0.2.0/120 at 20ms
      note: ::/0 also covers these addresses, and may carry traffic that's counted as lost here

      networks that lost traffic: 0 of 2

      ::/0 at 10ms

      networks that lost traffic: 0 of 2
      """)
  })
}

test "outages alone gives a block a note, exactly if a wider one holds all of its addresses" (
  seed: u64,
) with scenarios {
  var rng = random.new(seed)
  prefixes = nesting.random_prefixes(edit rng)
  blocks = prefixes.map(prefix => "block {prefix} at {1 + rng.below(2)}\n")
  input = "network 1\nnetwork 2\n{blocks.join("")}"
  headings = prefixes.map(prefix => ["{prefix} at 0s"] + nesting.notes(prefix, prefixes))
  chosen = rng.below(prefixes.size)
  with_tool(() => {
    expect headings_of("outages -", input) == headings
    expect headings_of("outages - -b {prefixes[chosen]}", input) == [headings[chosen]]
    for command in ["show", "explain", "log"] {
      expect headings_of("{command} -", input) == headings.map(lines => copy lines[..1])
    }
  })
}
