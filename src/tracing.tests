// A slow model of what becomes of traffic. It follows it hop by hop through the ticking model, and
// finds a cause by listing every chain to an owner. It calls none of the program's code.
import ./nesting
import ./simulation { Stop }
import ./ticking { Model }
import ./wording { time_words }
import ./worlds { Block, Trial, World }

// For each network, at each millisecond of the run: why its traffic doesn't arrive, if it doesn't.
pub fn fates(trial: Trial, stop: Stop) -> List<List<Text?>> {
  Trial { world, block, .. } = trial
  chains = world.numbers.map(network => chains_from([network], world, block))
  var model = ticking.start(trial)
  var found = List.filled(world.numbers.size, List<Text?>())
  loop {
    paths = model.paths()
    for index, network in world.numbers {
      found[index].push(
        if arrives(network, paths, block) { none } else { cause(model, chains[index]) }
      )
    }

    if model.has_reached(stop) { return found }
    model.tick()
  }
}

fn arrives(sender: u32, paths: Map<u32, List<u32>>, block: Block) -> Bool {
  var holder = sender, visited = Set<u32>()
  while not block.owners.has(holder) {
    if not visited.add(holder) { return false }
    holder = (paths.get(holder) else return false)[1]
  }

  true
}

// Every chain of listed sessions that begins this way, visits no network twice and ends at an
// owner.
fn chains_from(start: List<u32>, world: World, block: Block) -> List<List<u32>> {
  last = start[start.size - 1]
  var chains: List<List<u32>> = if block.owners.has(last) { [start] } else { [] }
  for next in world.neighbors(last) {
    if not start.has(next) { chains.append(chains_from(start + [next], world, block)) }
  }

  chains
}

fn cause(model: Model, chains: [List<u32>]) -> Text {
  if not chains.any(chain => is_up(model, chain)) { return "cut off" }
  if not chains.any(chain => is_allowed(model, chain)) { return "policy" }
  if chains.all(chain => has_mute(model, chain) or not is_allowed(model, chain)) { return "muted" }
  "converging"
}

fn is_up(model: Model, chain: [u32]) -> Bool {
  every i in 1..chain.size { model.channel(chain[i], chain[i - 1]).is_up }
}

fn is_allowed(model: Model, chain: [u32]) -> Bool {
  model.world.pays_its_way(chain) and model.block.keeps_to_lists(chain) and is_up(model, chain)
}

fn has_mute(model: Model, chain: [u32]) -> Bool {
  any i in 1..chain.size { model.channel(chain[i], chain[i - 1]).is_muted }
}

// `to` is the time that the run stopped, if the stretch hasn't ended.
data Stretch { network: u32, cause: Text, from: Int, to: Int, has_ended: Bool }

fn stretches(network: u32, history: [Text?]) -> List<Stretch> {
  first_arrival = history.find_where(fate => fate is none) else return []
  var found = List<Stretch>()
  for from in first_arrival + 1..history.size {
    reason = history[from] else continue
    if history[from - 1] == reason { continue }
    length = history[from..].find_where(fate => fate != reason)
    to = if length is some(wait) { from + wait } else { history.size - 1 }
    found.push(Stretch { network, cause: reason, from, to, has_ended: length is not none })
  }

  found
}

fn Stretch.row(self) -> Text {
  span = if @has_ended {
    "from {time_words(@from)} to {time_words(@to)}"
  } else {
    "since {time_words(@from)}"
  }

  "{@network} {@cause} {time_words(@to - @from)} {span}"
}

fn summary_lines(networks: [u32], lost: [Stretch]) -> List<Text> {
  ever_out = networks.count(network => lost.any(stretch => stretch.network == network))
  var lines: List<Text> = ["networks that lost traffic: {ever_out} of {networks.size}"]
  for reason in ["cut off", "policy", "muted", "converging"] {
    var count = 0, longest = -1, worst = ""
    for network in networks {
      own = lost.filter(stretch => stretch.network == network and stretch.cause == reason)
      if own.is_empty() { continue }
      count += 1
      total = own.sum(stretch => stretch.to - stretch.from)
      if total > longest {
        longest = total
        worst = "{network}, {time_words(total)} in all"
      }
    }

    if count > 0 { lines.push("{reason} {count} worst: {worst}") }
  }

  lines
}

// What `outages` has to print for these networks, with each run of spaces as one.
pub fn report(trial: Trial, stop: Stop, networks: [u32]) -> List<Text> {
  histories = fates(trial, stop)
  var lost = List<Stretch>(), rows = List<Text>()
  for index, network in trial.world.numbers {
    if not networks.has(network) { continue }
    history = histories[index]
    if not history.has(none) and history[history.size - 1] is some(reason) {
      rows.push("{network} {reason} - never arrived")
    }

    for stretch in stretches(network, history) {
      rows.push(stretch.row())
      lost.push(stretch)
    }
  }

  var lines = ticking.run(trial, stop).heading()
  lines.append(nesting.notes(trial.block.prefix, trial.world.prefixes()))
  lines.push("")
  lines.append(summary_lines(networks, lost))
  if not rows.is_empty() { lines.push("") }
  lines + rows
}
