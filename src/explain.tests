// Tests of `explain`: first through the real main, and then line by line and against the models.
import random
import server/scenarios { run_command }
import ./main { printed, with_tool }
import ./runs { Run }
import ./samples { steered, transit_lists }
import ./settling
import ./ticking { Model }
import ./wording
import ./worlds

test "explain says why the shortest route lost" with scenarios {
  with_tool(() => {
    expect run_command("explain policy.txt -n atlas") == printed("""
      192.0.2.0/24 at 40ms

      atlas uses atlas > cedar > elm > farm
        won   customer cedar  cedar > elm > farm     the only usable route from a customer
        lost  peer farm       farm                   shorter, but a customer's route beats a peer's
        lost  peer boreal     boreal > delta > farm  a customer's route beats a peer's

      2001:db8::/32 at 20ms

      atlas has no route
        none  customer cedar  -  it has no route to offer
        none  peer boreal     -  it has no route to offer
        none  peer farm       -  its route is from its provider elm, so only its customers get it
      """)
  })
}

test "explain lists won, lost, muted, none and down in that order" with scenarios {
  input = """
    network 1
    network 2
    network 3
    network 4
    network 5
    network 6
    network 7
    network 8
    network 9
    block 192.0.2.0/24 at 9
    customer 9 of 2
    customer 9 of 3
    customer 3 of 4
    customer 9 of 5
    customer 9 of 6
    customer 2 of 1
    customer 4 of 1
    customer 5 of 1
    customer 6 of 1
    peer 9 with 1
    customer 7 of 1
    peer 8 with 1
    at 1m drop 5 1
    at 2m restore 5 1
    at 3m drop 5 1
    at 4m restore 5 1
    at 5m drop 5 1
    at 6m restore 5 1
    at 6m drop 6 1
    """

  with_tool(() => {
    expect run_command("explain - -n 1", input: input) == printed("""
      192.0.2.0/24 at 6m0.01s

      1 uses 1 > 2 > 9
        won    customer 2  2 > 9      the shortest usable route from a customer
        lost   customer 4  4 > 3 > 9  longer: 3 hops against 2
        lost   peer 9      9          shorter, but a customer's route beats a peer's
        muted  customer 5  5 > 9      penalty 2619, muted until it's below 750 at 33m3.695s
        none   customer 7  -          its route is from its provider 1, so only its customers get it
        none   peer 8      -          its route is from its peer 1, so only its customers get it
        down   customer 6  -          the session is down
                                      penalty 999
      """)
  })
}

test "explain has an owner turn down another owner's route, and reject its own" with scenarios {
  input = """
    network 1
    network 2
    network 3
    block 192.0.2.0/24 at 1
    block 192.0.2.0/24 at 2
    customer 1 of 2
    customer 1 of 3
    """

  with_tool(() => {
    expect run_command("explain - -n 1", input: input) == printed("""
      192.0.2.0/24 at 20ms

      1 owns the block
        lost  provider 2  2      an owner needs no route
        loop  provider 3  3 > 1  rejected, as it already contains 1
      """)
  })
}

test "a hub that regains its routes worst first ends up with the best" with scenarios {
  var input = "network 1\n"
  for peer in 2..=4 {
    input.add("network {peer}\npeer {peer} with 1\nblock 192.0.2.0/24 at {peer}\n")
    input.add("at 1s drop 1 {peer}\nat {6 - peer}s restore 1 {peer}\n")
  }

  with_tool(() => {
    expect run_command("explain - -n 1", input: input) == printed("""
      192.0.2.0/24 at 4.01s

      1 uses 1 > 2
        won   peer 2  2  the lowest number among the shortest usable routes from a peer
                         penalty 997
        lost  peer 3  3  a tie, which goes to the lower number: 2 before 3
                         penalty 997
        lost  peer 4  4  a tie, which goes to the lower number: 2 before 4
                         penalty 997
      """)
  })
}

test "explain says when a mute will end" with scenarios {
  with_tool(() => {
    expect run_command("explain flapping.txt -n elm") == printed("""
      192.0.2.0/24 at 6m0.01s

      elm uses elm > delta > farm
        won    peer delta      delta > farm          the only usable route from a peer
        lost   provider cedar  cedar > atlas > farm  a peer's route beats a provider's
                                                     penalty 1742
        muted  customer farm   farm                  penalty 2619, muted until it's below 750 at 33m3.695s
      """)
  })
}

test "explain says when a slow offer is due" with scenarios {
  input = """
    network 1
    network 2
    network 3
    block 192.0.2.0/24 at 1
    customer 1 of 2
    customer 2 of 3
    peer 1 with 3
    at 0s delay 2 3 5s
    """

  with_tool(() => {
    expect run_command("explain - -n 3 --at 1s", input: input) == printed("""
      192.0.2.0/24 at 1s

      3 uses 3 > 1
        won   peer 1      1  the only usable route
        none  customer 2  -  no offer at the moment
                             an update is due at 5.01s
      """)
  })
}

test "explain says who is left off a list, and a flap costs them no penalty" with scenarios {
  input = "{steered}at 1m drop farm ash\nat 2m restore farm ash\n"
  with_tool(() => {
    expect run_command("explain - -n ash -b 192.0.2.0/24", input: input) == printed("""
      192.0.2.0/24 at 2m0.01s

      ash uses ash > elm > farm
        won   peer elm       elm > farm  the only usable route
        none  customer farm  -           it leaves ash off its list for this block
        none  peer oak       -           it has no route to offer
      """)
  })
}

test "explain doesn't blame the list of a network that has no route" with scenarios {
  input = "{transit_lists}at 1m drop elm ash\n"
  with_tool(() => {
    expect run_command("explain - -n yew", input: input) == printed("""
      192.0.2.0/24 at 1m0.02s

      yew uses yew > elm > farm
        won   provider elm  elm > farm  the only usable route
        none  provider oak  -           it has no route to offer
      """)
  })
}

test "explain gives the neighbors of a hub that never hears of the block their reason"
    with scenarios {
  input = """
    network 1 hub
    network 2 farm
    network 3 elm
    network 4
    network 5
    block 192.0.2.0/24 at farm
    customer farm of hub
    customer farm of elm
    customer 4 of hub
    customer 5 of hub
    offer 192.0.2.0/24 from farm to elm
    """

  with_tool(() => {
    expect run_command("explain -", input: input) == printed("""
      192.0.2.0/24 at 20ms

      hub has no route
        none  customer farm  -  it leaves hub off its list for this block
        none  customer 4     -  it has no route to offer
        none  customer 5     -  it has no route to offer

      farm owns the block
        loop  provider elm  elm > farm  rejected, as it already contains farm
        none  provider hub  -           it has no route to offer

      elm uses elm > farm
        won  customer farm  farm  the only usable route

      4 has no route
        none  provider hub  -  it has no route to offer

      5 has no route
        none  provider hub  -  it has no route to offer
      """)
  })
}

test "explain goes by a neighbor's latest route, after it has fallen back on a peer"
    with scenarios {
  input = """
    network 1 farm
    network 2 elm
    network 3 ash
    network 4 top
    block 192.0.2.0/24 at farm
    customer farm of elm
    customer farm of ash
    peer elm with ash
    customer elm of top
    offer 192.0.2.0/24 from elm to top
    at 1m drop farm elm
    """

  with_tool(() => {
    expect run_command("explain - -n top", input: input) == printed("""
      192.0.2.0/24 at 1m0.02s

      top has no route
        none  customer elm  -  its route is from its peer ash, so only its customers get it
                               penalty 999
      """)
  })
}

// The explanation's lines, with each run of spaces as one.
fn explained(run: Run, network: u32) -> List<Text> {
  wording.squeezed_lines(network_text(run.listed, run.outcome, runs.id_of(run.listed, network)))
}

// 1 reaches 5's block through its providers 2 and 3, and by a longer way through 4.
const diamond: Str = """
  network 1
  network 4
  network 3
  network 2
  network 5
  block 192.0.2.0/24 at 5
  customer 1 of 4
  customer 1 of 3
  customer 1 of 2
  customer 5 of 3
  customer 5 of 2
  peer 4 with 3

  """

test "length and then number decide among providers" {
  expect explained(runs.of_text(diamond), 1) == [
    "1 uses 1 > 2 > 5",
    "won provider 2 2 > 5 the lowest number among the shortest usable routes from a provider",
    "lost provider 3 3 > 5 a tie, which goes to the lower number: 2 before 3",
    "lost provider 4 4 > 3 > 5 longer: 3 hops against 2",
  ]

  expect explained(runs.of_text("{diamond}at 1s drop 1 2"), 1)[1..] == [
    "won provider 3 3 > 5 the shortest usable route from a provider",
    "lost provider 4 4 > 3 > 5 longer: 3 hops against 2",
    "down provider 2 - the session is down",
    "penalty 1000",
  ]
}

test "an owner rejects its own path, and needs nobody else's" {
  expect explained(runs.of_text("{diamond}block {worlds.usual_prefix} at 2"), 5) == [
    "5 owns the block",
    "lost provider 2 2 an owner needs no route",
    "loop provider 3 3 > 5 rejected, as it already contains 5",
  ]
}

test "rejected paths are listed as they would rank, with the shorter first" {
  source = """
    network 1
    network 2
    network 3
    network 4
    network 5
    block {worlds.usual_prefix} at 1
    peer 1 with 2
    peer 1 with 3
    customer 1 of 4
    customer 4 of 3
    customer 4 of 5
    customer 5 of 2
    """
  expect explained(runs.of_text(source), 1)[1..] == [
    "loop peer 3 3 > 4 > 1 rejected, as it already contains 1",
    "loop peer 2 2 > 5 > 4 > 1 rejected, as it already contains 1",
    "loop provider 4 4 > 1 rejected, as it already contains 1",
  ]
}

test "a message that's on its way is mentioned, and isn't blamed on policy" {
  expect explained(runs.of_text("{diamond}at 0s delay 1 2 5s", :at(1000)), 1).last_items(2)
    == ["none provider 2 - no offer at the moment", "an update is due at 5.01s"]
}

test "a list is the reason ahead of policy, but not if the session is down or there's no route" {
  // 4's route is from its peer 3, so its provider 6 couldn't have it in any case.
  source = "{diamond}network 6\ncustomer 4 of 6\noffer {worlds.usual_prefix} from 4 to 1\n"
  expect explained(runs.of_text(source), 6)[1..]
    == ["none customer 4 - it leaves 6 off its list for this block"]
  expect explained(runs.of_text(source, :at(19)), 6)[1..]
    == ["none customer 4 - it has no route to offer"]
  expect explained(runs.of_text("{source}at 1s drop 4 6"), 6)[1..]
    == ["down customer 4 - the session is down"]
}

test "being on a list doesn't get a provider a peer's route" {
  source = "{diamond}network 6\ncustomer 4 of 6\noffer {worlds.usual_prefix} from 4 to 6\n"
  expect explained(runs.of_text(source), 6) == [
    "6 has no route",
    "none customer 4 - its route is from its peer 3, so only its customers get it",
  ]
}

test "a mute that outlasts the clock has no time to end" {
  script = "muting withdrawal 3000 half-life 30000y\nat 1s drop 1 2"
  expect explained(runs.of_text("{diamond}{script}"), 1).last()
    == "penalty 3000, muted until the clock ends"
}

test "what's said of a silent neighbor agrees with the model" (seed: u64) {
  var rng = random.new(seed)
  world = worlds.random_world(edit rng)
  block = world.random_block(edit rng)
  run = runs.of_text(world.text(), :when_settled, block.prefix)
  paths = settling.paths(world, block)
  for network in world.numbers {
    var expected = List<Text>()
    for neighbor in world.neighbors(network) {
      row = "none {world.role(network, neighbor).name} {neighbor} -"
      match paths.get(neighbor) {
        none => expected.push("{row} it has no route to offer")
        some(_) if block.leaves_off(neighbor, network) =>
          expected.push("{row} it leaves {network} off its list for this block")
        some(path) if not world.pays_its_way([network] + path) => {
          source = "{world.role(neighbor, path[1]).name} {path[1]}"
          expected.push("{row} its route is from its {source}, so only its customers get it")
        }
        else => {}
      }
    }

    lines = explained(run, network)
    expect lines.filter(line => line.starts_with("none")).sorted() == expected.sorted()
  }
}

test "wherever a run stops, every line of its explanation is as the ticking model says" (
  seed: u64,
) {
  var rng = random.new(seed)
  trial = worlds.random_trial(edit rng)
  stop = each(simulation.Stop.when_quiet, simulation.Stop.at(rng.below(trial.script.end + 100)))
  run = runs.of_trial(trial, stop)
  model = ticking.run(trial, stop)
  for network in trial.world.numbers {
    expect explained(run, network) == expected_lines(model, network)
  }
}

// What follows words the ticking model's state, and calls none of the program's code.
fn expected_lines(model: Model, network: u32) -> List<Text> {
  heading = match model.paths().get(network) {
    none => "{network} has no route"
    some([_]) => "{network} owns the block"
    some(path) => "{network} uses {wording.path_words(path)}"
  }

  neighbors = model.world.neighbors(network).sorted_by(
    from => (model.world.role(network, from).rank, model.channel(from, network).heard().size, from)
  )
  var lines: List<Text> = [heading]
  for wanted in ["won", "lost", "muted", "loop", "none", "down"] {
    for from in neighbors {
      (kind, reason) = expected_verdict(model, from, network)
      if kind != wanted { continue }
      channel = model.channel(from, network)
      heard = channel.heard()
      path = if heard.is_empty() { "-" } else { wording.path_words(heard) }
      lines.push("{kind} {model.world.role(network, from).name} {from} {path} {reason}")
      if kind != "muted" and channel.faded(model.script, model.now) >= 1_000_000 {
        lines.push(expected_penalty(model, channel))
      }

      if channel.letters.first() is some(letter) {
        lines.push("an update is due at {wording.time_words(letter.due)}")
      }
    }
  }

  lines
}

// The first word of a neighbor's row, and its reason.
fn expected_verdict(model: Model, from: u32, to: u32) -> (Text, Text) {
  channel = model.channel(from, to)
  if not channel.is_up { return ("down", "the session is down") }
  if not channel.looped.is_empty() { return ("loop", "rejected, as it already contains {to}") }
  if channel.held.is_empty() { return ("none", expected_silence(model, from, to)) }
  if channel.is_muted { return ("muted", expected_penalty(model, channel)) }
  some([_, winner, ..]) = model.paths().get(to) else return ("lost", "an owner needs no route")
  if winner == from { return ("won", expected_win(model, from, to)) }
  ("lost", expected_loss(model, from, winner, to))
}

fn expected_win(model: Model, winner: u32, to: u32) -> Text {
  rivals = model.world.neighbors(to).filter(from => {
    channel = model.channel(from, to)
    from != winner and not channel.held.is_empty() and not channel.is_muted
  })

  if rivals.is_empty() { return "the only usable route" }
  role = model.world.role(to, winner)
  alike = rivals.filter(from => model.world.role(to, from) == role)
  if alike.is_empty() { return "the only usable route from a {role.name}" }
  if alike.all(from => model.channel(from, to).held.size > model.channel(winner, to).held.size) {
    return "the shortest usable route from a {role.name}"
  }

  "the lowest number among the shortest usable routes from a {role.name}"
}

fn expected_loss(model: Model, loser: u32, winner: u32, to: u32) -> Text {
  (role, best_role) = (model.world.role(to, loser).name, model.world.role(to, winner).name)
  (hops, best_hops) = (model.channel(loser, to).held.size, model.channel(winner, to).held.size)
  if role != best_role {
    opening = if hops < best_hops { "shorter, but " } else { "" }
    return "{opening}a {best_role}'s route beats a {role}'s"
  }

  if hops > best_hops { return "longer: {hops} hops against {best_hops}" }
  "a tie, which goes to the lower number: {winner} before {loser}"
}

fn expected_silence(model: Model, from: u32, to: u32) -> Text {
  if model.paths().has(from) and model.block.leaves_off(from, to) {
    return "it leaves {to} off its list for this block"
  }

  if not model.channel(from, to).letters.is_empty() { return "no offer at the moment" }
  path = model.paths().get(from) else return "it has no route to offer"
  expect not model.world.pays_its_way([to] + path)
  source = "{model.world.role(from, path[1]).name} {path[1]}"
  "its route is from its {source}, so only its customers get it"
}

fn expected_penalty(model: Model, channel: ticking.Channel) -> Text {
  penalty = "penalty {channel.faded(model.script, model.now) / 1_000_000}"
  if not channel.is_muted { return penalty }
  reuse = model.script.muting?.reuse else panic("it's muted")
  "{penalty}, muted until it's below {reuse} at {wording.time_words(channel.mute_end(model.script))}"
}
