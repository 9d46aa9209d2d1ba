// What the operator lists: the networks, their address blocks and business relationships, who is
// offered each block, and a script of what happens to their sessions.
import addr
import ./clock { Millis }
import ./muting
import ./policy { Role }
import ./route { Number }

pub type NetworkId = index of Scenario.networks
pub type SessionId = index of Scenario.sessions

pub data Network { number: Number, name: Text }

// `role` is what the first network is to the second.
pub data Session { first: NetworkId, second: NetworkId, role: Role }

pub type Change = drop | restore | delay(Millis)
pub data Step { time: Millis, session: SessionId, change: Change }

// One block's lists of the neighbors that it's offered to, by the network that has each.
pub type OfferLists { by_network: Map<NetworkId, Set<NetworkId>> = Map() }

// A network with no list leaves nobody off.
pub fn OfferLists.leaves_off(self, network: NetworkId, neighbor: NetworkId) -> Bool {
  @by_network.get(network) is some(list) and not list.has(neighbor)
}

pub type Scenario {
  pub readonly networks: List<Network> = [],
  pub readonly sessions: List<Session> = [],
  pub readonly owners: Map<addr.Net, Set<NetworkId>> = Map(),  // in the order of the blocks' lines
  pub readonly script: List<Step> = [],  // in the order of its lines, whatever their times
  given_settings: muting.Settings? = none,
  given_lists: Map<addr.Net, OfferLists> = Map(),
  by_number: Map<Number, NetworkId> = Map(),
  by_name: Map<Text, NetworkId> = Map(),
  by_ends: Map<(NetworkId, NetworkId), SessionId> = Map(),
}
  // A number or a name finds the network that has it, so no two networks share a number.
  claim every index, network in @networks {
    @by_number.get(network.number) is some(id) and Int(id) == index
  }

  claim every number, id in @by_number { @networks.get(Int(id))?.number == number }
  claim every name, id in @by_name { @networks.get(Int(id)) is some(found) and found.name == name }

  // A session joins two different networks, and is the only one between them.
  claim every session in @sessions { session.first != session.second }
  claim every index, session in @sessions {
    @by_ends.get(in_order(session.first, session.second)) is some(id) and Int(id) == index
  }

pub data Mistake { message: Text }
pub data BadLine { number: Int, message: Text }

pub fn parse(text: Str) -> Scenario {
  var scenario = Scenario {}
  for index, line in text.trim_prefix("\u{feff}").lines() {
    (statement, _comment) = line.cut('#')
    scenario.add(statement.words().list()) catch mistake {
      fail BadLine { number: index + 1, message: mistake.message }
    }
  }

  scenario
}

spec fn is_called(scenario: Scenario, id: NetworkId, word: Str) -> Bool {
  scenario.networks.get(Int(id)) is some(network)
    and (network.name == word or (word.to_u64() is some(number) and number == network.number))
}

// Finds a network by its name or its number.
pub fn Scenario.find(self, word: Str) -> NetworkId? {
  claim if result is some(id) { is_called(self, id, word) }

  if to_u32(word) is some(number) { @by_number.get(number) } else { @by_name.get(word) }
}

pub fn Scenario.name_of(self, number: Number) -> Str {
  id = @by_number.get(number) else panic("routes hold only the scenario's numbers")
  id.name
}

pub fn Scenario.settings(self) -> muting.Settings { @given_settings else muting.Settings {} }

// For each block that lies inside a wider one, the narrowest that it lies inside.
pub fn Scenario.covering_blocks(self) -> Map<addr.Net, addr.Net> {
  // In this order, a block is followed by all those that lie inside it.
  var blocks = @owners.keys()
  blocks.sort_with((a, b) => a.is_before(b))

  var covering = Map<addr.Net, addr.Net>()
  var nest = List<addr.Net>()  // the latest block and all that it lies inside, widest first
  for block in blocks {
    while nest.last() is some(outer) and not outer.contains_net(block) { _ = nest.pop() }
    if nest.last() is some(outer) { covering[block] = outer }
    nest.push(block)
  }

  covering
}

spec fn has_list(scenario: Scenario, block: addr.Net, network: NetworkId) -> Bool {
  scenario.given_lists.get(block) is some(lists) and lists.by_network.has(network)
}

spec fn is_on_list(
  scenario: Scenario,
  block: addr.Net,
  network: NetworkId,
  neighbor: NetworkId,
) -> Bool {
  scenario.given_lists.get(block) is some(lists)
    and lists.by_network.get(network) is some(list)
    and list.has(neighbor)
}

pub spec fn is_left_off(
  scenario: Scenario,
  block: addr.Net,
  network: NetworkId,
  neighbor: NetworkId,
) -> Bool {
  has_list(scenario, block, network) and not is_on_list(scenario, block, network, neighbor)
}

pub fn Scenario.offer_lists(self, block: addr.Net) -> OfferLists {
  claim every network: NetworkId {
    every neighbor: NetworkId {
      result.leaves_off(network, neighbor) == is_left_off(self, block, network, neighbor)
    }
  }

  @given_lists.get(block) else OfferLists {}
}

// Whether there's just one new session, in which `first` has this role toward `second`.
spec fn adds_session(
  before: Scenario,
  after: Scenario,
  first: Str,
  role: Role,
  second: Str,
) -> Bool {
  after.sessions.last() is some(added)
    and after.sessions == before.sessions + [added]
    and is_called(after, added.first, first)
    and is_called(after, added.second, second)
    and added.role == role
}

// Whether this network's list for this block has gained just these neighbors, and every other list
// is as it was.
spec fn adds_to_list(
  before: Scenario,
  after: Scenario,
  prefix: Str,
  name: Str,
  neighbors: [Str],
) -> Bool {
  every block: addr.Net {
    every network: NetworkId {
      is_named = addr.parse_net(prefix) == block and before.find(name) == network
      has_list(after, block, network)
          == (has_list(before, block, network) or (is_named and not neighbors.is_empty()))
        and every neighbor: NetworkId {
          is_on_list(after, block, network, neighbor)
            == (is_on_list(before, block, network, neighbor)
              or (is_named and any word in neighbors { before.find(word) == neighbor }))
        }
    }
  }
}

fn Scenario.add(edit self, words: [Str]) {
  // A relationship is recorded the way round that it's written, and no other line makes one.
  claim if succeeds {
    match words {
      ["customer", payer, "of", paid] => adds_session(old self, self, payer, :customer, paid)
      ["peer", first, "with", second] => adds_session(old self, self, first, :peer, second)
      else => @sessions == old @sessions
    }
  }

  // An offer adds to the list that it names, and no other line changes one.
  claim if succeeds {
    match words {
      ["offer", prefix, "from", network, "to", ..] =>
        adds_to_list(old self, self, prefix, network, words[5..])
      else => identical(@given_lists, old @given_lists)
    }
  }

  match words {
    [] => {}
    ["network", number] => @add_network(number, none)
    ["network", number, name] => @add_network(number, name)
    ["block", prefix, "at", owner] => @add_block(prefix, owner)
    ["customer", customer, "of", provider] => @add_session(customer, provider, :customer)
    ["peer", first, "with", second] => @add_session(first, second, :peer)
    ["offer", prefix, "from", network, "to", _, ..] => @add_offer(prefix, network, words[5..])
    ["at", time, "drop", first, second] => @add_step(time, first, second, :drop)
    ["at", time, "restore", first, second] => @add_step(time, first, second, :restore)
    ["at", time, "delay", first, second, delay] =>
      @add_step(time, first, second, :delay(parse_time(delay)))
    ["muting", _, ..] => @set_muting(words[1..])
    [keyword, ..] => fail Mistake { message: "expected {expected_form(keyword)}" }
  }
}

table expected_form(keyword: Str) -> Str {
  "network"  => "`network NUMBER [NAME]`"
  "block"    => "`block PREFIX at NETWORK`"
  "customer" => "`customer NETWORK of NETWORK`"
  "peer"     => "`peer NETWORK with NETWORK`"
  "offer"    => "`offer PREFIX from NETWORK to NEIGHBOR ...`"
  "at"       => "`at TIME drop A B`, `at TIME restore A B` or `at TIME delay A B TIME`"
  "muting"   => "`muting off` or `muting SETTING VALUE ...`"
  else       => "a line that begins with network, block, customer, peer, offer, muting or at"
}

fn Scenario.add_network(edit self, digits: Str, given_name: Str?) {
  number = parse_u32(digits)
  if @by_number.has(number) {
    fail Mistake { message: "there's already a network {number}" }
  }

  id = NetworkId(@networks.size)
  if given_name is some(name) {
    if not is_name(name) {
      fail Mistake { message: "a name has to be printable, and can't be just digits" }
    }

    if @by_name.has(name) { fail Mistake { message: "there's already a network {name}" } }
    @by_name[name] = id
  }

  @by_number[number] = id
  @networks.push(Network { number, name: given_name else "{number}" })
}

fn Scenario.add_block(edit self, prefix: Str, owner: Str) {
  block = parse_block(prefix)
  id = @listed(owner)
  if not @owners.get_or_insert(block, Set()).add(id) {
    fail Mistake { message: "{owner} already has {block}" }
  }
}

fn Scenario.add_session(edit self, first_name: Str, second_name: Str, role: Role) {
  first = @listed(first_name)
  second = @listed(second_name)
  if first == second {
    fail Mistake { message: "{first_name} can't be its own {role.name}" }
  }

  if @by_ends.has(in_order(first, second)) {
    fail Mistake { message: "{first_name} and {second_name} already have a relationship" }
  }

  @by_ends[in_order(first, second)] = SessionId(@sessions.size)
  @sessions.push(Session { first, second, role })
}

fn Scenario.add_offer(edit self, prefix: Str, name: Str, neighbors: [Str]) {
  claim if succeeds { adds_to_list(old self, self, prefix, name, neighbors) }

  block = parse_block(prefix)
  if not @owners.has(block) {
    fail Mistake { message: "no block {prefix} is listed above this line" }
  }

  network = @listed(name)
  for done, neighbor in neighbors {
    invariant adds_to_list(old self, self, prefix, name, neighbors[..done])

    _ = @listed_session(name, neighbor)
    id = @listed(neighbor)
    edit lists = @given_lists.get_or_insert(block, OfferLists {})
    if not lists.by_network.get_or_insert(network, Set()).add(id) {
      fail Mistake { message: "{neighbor} is already on {name}'s list for {prefix}" }
    }
  }
}

fn Scenario.add_step(edit self, time: Str, first: Str, second: Str, change: Change) {
  session = @listed_session(first, second)
  @script.push(Step { time: parse_time(time), session, change })
}

fn Scenario.set_muting(edit self, words: [Str]) {
  if @given_settings is not none { fail Mistake { message: "there's already a muting line" } }
  @given_settings = if words is ["off"] {
    muting.Settings { withdrawal_cost: 0, change_cost: 0 }
  } else {
    parse_settings(words)
  }
}

fn parse_settings(words: [Str]) -> muting.Settings {
  usual = muting.Settings {}
  var withdrawal_cost = usual.withdrawal_cost, change_cost = usual.change_cost
  var mute_above = usual.mute_above, reuse_below = usual.reuse_below
  var ceiling = usual.ceiling, half_life = usual.half_life
  var given = Set<Text>()
  for pair in words.chunks(2) {
    [name, value] = pair else fail Mistake { message: "`{pair[0]}` needs a value" }
    if not given.add(name) { fail Mistake { message: "`{name}` is given twice" } }
    match name {
      "withdrawal" => withdrawal_cost = parse_u32(value)
      "change" => change_cost = parse_u32(value)
      "mute" => mute_above = parse_u32(value)
      "reuse" => reuse_below = parse_u32(value)
      "ceiling" => ceiling = parse_u32(value)
      "half-life" => half_life = parse_time(value)
      else => fail Mistake {
        message: "`{name}` isn't withdrawal, change, mute, reuse, ceiling or half-life",
      }
    }
  }

  if half_life == 0 { fail Mistake { message: "the half-life can't be 0" } }
  if not 0 < reuse_below <= mute_above < ceiling {
    fail Mistake {
      message: "expected 0 < reuse ({reuse_below}) <= mute ({mute_above}) < ceiling ({ceiling})",
    }
  }

  muting.Settings { withdrawal_cost, change_cost, mute_above, reuse_below, ceiling, half_life }
}

fn Scenario.listed(self, word: Str) -> NetworkId {
  @find(word) else fail Mistake { message: "no network {word} is listed above this line" }
}

fn Scenario.listed_session(self, first: Str, second: Str) -> SessionId {
  @by_ends.get(in_order(@listed(first), @listed(second))) else fail Mistake {
    message: "no relationship between {first} and {second} is listed above this line",
  }
}

fn in_order(a: NetworkId, b: NetworkId) -> (NetworkId, NetworkId) {
  if a < b { (a, b) } else { (b, a) }
}

fn to_u32(word: Str) -> u32? { u32.of(try word.to_u64()) }

fn parse_u32(word: Str) -> u32 {
  to_u32(word) else fail Mistake { message: "`{word}` isn't a number from 0 to 4294967295" }
}

fn parse_block(word: Str) -> addr.Net {
  addr.parse_net(word) else fail Mistake {
    message: "`{word}` isn't a block's first address and length, such as 192.0.2.0/24",
  }
}

fn parse_time(word: Str) -> Millis {
  clock.parse(word) else fail Mistake { message: "`{word}` isn't {clock.expected}" }
}

// A name of digits could be taken for another network's number.
fn is_name(word: Str) -> Bool {
  not word.bytes.all(b => b.is_digit()) and not word.chars.any(c => c.is_unsafe_to_print())
}
