// Says why a network's route won, and why each rival lost.
import unicode
import ./clock
import ./muting
import ./policy { Criterion, Role }
import ./report { path_text }
import ./router { Neighbor, Router }
import ./scenario { NetworkId, Scenario }
import ./simulation { End, Simulation }
import ./verdict { Verdict }

// Everything that's known about one network's decision.
type Decision {
  scenario: read Scenario,
  simulation: read Simulation,
  network: NetworkId,
  router: read Router,
  verdicts: List<Verdict>,
  winner: read Neighbor?,
}

// A heading, and a row for each neighbor, from the winner down.
pub fn network_text(scenario: Scenario, simulation: Simulation, network: NetworkId) -> Text {
  judge = simulation.router(network)
  choice = judge.choose(simulation.now)
  name = scenario.networks[network].name
  heading = match judge.route_for(choice) {
    none => "{name} has no route"
    some(_) if judge.owns_block => "{name} owns the block"
    some(route) => "{name} uses {path_text(scenario, route)}"
  }

  decision = Decision {
    scenario,
    simulation,
    network,
    router: judge,
    verdicts: verdict.for_neighbors(judge, simulation.now),
    winner: if choice is :via(index) { judge.neighbors[index] } else { none },
  }

  order =
    List.filled_by(judge.neighbors.size, index => index).sorted_by(index => decision.place(index))
  rows = unicode.format_table(order.flat_map(index => decision.rows(index)), [])
  "{heading}\n{rows}"
}

// The order of the rows, and the word that begins each.
table standing(judged: Verdict) -> (Int, Str) {
  :chosen                        => (0, "won")
  :outranked(_) or :block_is_own => (1, "lost")
  :muted                         => (2, "muted")
  :looped                        => (3, "loop")
  :silent                        => (4, "none")
  :session_down                  => (5, "down")
}

fn Decision.place(self, index: Size) -> (Int, Int, Int, Int) {
  neighbor = @router.neighbors[index]
  (standing(@verdicts[index]).0, neighbor.role.rank, path_length(neighbor), neighbor.number)
}

fn path_length(neighbor: Neighbor) -> Size {
  match neighbor.heard {
    :accepted(route) | :rejected(route) => route.hops.size
    :nothing => 0
  }
}

// A neighbor's row, and any notes that go below its reason.
fn Decision.rows(self, index: Size) -> List<List<Text>> {
  neighbor = @router.neighbors[index]
  path = match neighbor.heard {
    :accepted(route) | :rejected(route) => path_text(@scenario, route)
    :nothing => "-"
  }

  var rows = List<List<Text>>()
  rows.push(["  {standing(@verdicts[index]).1}", @title(neighbor), path, @reason(index)])
  if @verdicts[index] is not :muted and @penalty_note(neighbor) is some(note) {
    rows.push(["", "", "", note])
  }

  if @simulation.next_arrival(@end(index)) is some(time) {
    rows.push(["", "", "", "an update is due at {clock.text(time)}"])
  }

  rows
}

fn Decision.end(self, index: Size) -> End { End { network: @network, neighbor: index } }

fn Decision.title(self, neighbor: Neighbor) -> Text {
  "{neighbor.role.name} {@scenario.name_of(neighbor.number)}"
}

fn Decision.reason(self, index: Size) -> Text {
  neighbor = @router.neighbors[index]
  match @verdicts[index] {
    :chosen => why_it_won(neighbor.role, verdict.closest_call(@verdicts))
    :outranked(criterion) => why_it_lost(neighbor, @winner else panic("it lost to one"), criterion)
    :block_is_own => "an owner needs no route"
    :muted => @penalty_note(neighbor) else panic("a muted route has a penalty")
    :looped => "rejected, as it already contains {@scenario.name_of(@router.number)}"
    :silent => @why_silent(@end(index))
    :session_down => "the session is down"
  }
}

fn why_it_won(role: Role, closest_call: Criterion?) -> Text {
  criterion = closest_call else return "the only usable route"
  match criterion {
    :relationship => "the only usable route from a {role.name}"
    :length => "the shortest usable route from a {role.name}"
    :neighbor_number => "the lowest number among the shortest usable routes from a {role.name}"
  }
}

fn why_it_lost(loser: Neighbor, winner: Neighbor, criterion: Criterion) -> Text {
  match criterion {
    :relationship => {
      rule = "a {winner.role.name}'s route beats a {loser.role.name}'s"
      if path_length(loser) < path_length(winner) { "shorter, but {rule}" } else { rule }
    }
    :length => "longer: {path_length(loser)} hops against {path_length(winner)}"
    :neighbor_number =>
      "a tie, which goes to the lower number: {winner.number} before {loser.number}"
  }
}

// The router can't know this, so it's read from the neighbor's own state.
fn Decision.why_silent(self, end: End) -> Text {
  if @simulation.next_arrival(end) is not none { return "no offer at the moment" }
  far_end = @simulation.far_end(end)
  other = @simulation.router(far_end.network)
  match other.choose(@simulation.now) {
    :no_route => "it has no route to offer"
    _ if other.neighbors[far_end.neighbor].is_left_off =>
      "it leaves {@scenario.name_of(@router.number)} off its list for this block"
    :via(index) =>
      "its route is from its {@title(other.neighbors[index])}, so only its customers get it"
    :own_block => panic("an owner offers its block to every neighbor that it doesn't leave off")
  }
}

// Returns none if the penalty is less than a point.
fn Decision.penalty_note(self, neighbor: Neighbor) -> Text? {
  settings = @router.settings
  now = @simulation.now
  points = neighbor.flaps.penalty(settings, now) / muting.point
  if points == 0 { return none }
  if not @router.is_muted(neighbor, now) { return "penalty {points}" }
  time = neighbor.flaps.reuse_time(settings, now)
    else return "penalty {points}, muted until the clock ends"
  "penalty {points}, muted until it's below {settings.reuse_below} at {clock.text(time)}"
}
