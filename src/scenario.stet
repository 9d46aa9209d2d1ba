// What the operator lists: the networks, their address blocks and business relationships, and a
// script of what happens to their sessions.
import addr
import ./clock { Millis }
import ./policy { Role }
import ./route { Number }

pub type NetworkId = index of Scenario.networks
pub type SessionId = index of Scenario.sessions

pub data Network { number: Number, name: Text }

// `role` is what the first network is to the second.
pub data Session { first: NetworkId, second: NetworkId, role: Role }

pub type Change = drop | restore | delay(Millis)
pub data Step { time: Millis, session: SessionId, change: Change }

pub type Scenario {
  pub readonly networks: List<Network> = [],
  pub readonly sessions: List<Session> = [],
  pub readonly owners: Map<addr.Net, Set<NetworkId>> = Map(),  // in the order of the blocks' lines
  pub readonly script: List<Step> = [],  // in the order of its lines, whatever their times
  by_number: Map<Number, NetworkId> = Map(),
  by_name: Map<Text, NetworkId> = Map(),
  by_ends: Map<(NetworkId, NetworkId), SessionId> = Map(),
}

pub data Mistake { message: Text }
pub data BadLine { number: Int, message: Text }

pub fn parse(text: Str) -> Scenario {
  var scenario = Scenario {}
  for index, line in text.trim_prefix("\u{feff}").lines() {
    (statement, _comment) = line.cut('#')
    scenario.add(statement.words().list()) catch mistake {
      fail BadLine { number: index + 1, message: mistake.message }
    }
  }

  scenario
}

// Finds a network by its name or its number.
pub fn Scenario.find(self, word: Str) -> NetworkId? {
  if parse_number(word) is some(number) { @by_number.get(number) } else { @by_name.get(word) }
}

pub fn Scenario.name_of(self, number: Number) -> Str {
  id = @by_number.get(number) else panic("routes hold only the scenario's numbers")
  id.name
}

fn Scenario.add(edit self, words: [Str]) {
  match words {
    [] => {}
    ["network", number] => @add_network(number, none)
    ["network", number, name] => @add_network(number, name)
    ["block", prefix, "at", owner] => @add_block(prefix, owner)
    ["customer", customer, "of", provider] => @add_session(customer, provider, :customer)
    ["peer", first, "with", second] => @add_session(first, second, :peer)
    ["at", time, "drop", first, second] => @add_step(time, first, second, :drop)
    ["at", time, "restore", first, second] => @add_step(time, first, second, :restore)
    ["at", time, "delay", first, second, delay] =>
      @add_step(time, first, second, :delay(parse_time(delay)))
    [keyword, ..] => fail Mistake { message: "expected {expected_form(keyword)}" }
  }
}

table expected_form(keyword: Str) -> Str {
  "network"  => "`network NUMBER [NAME]`"
  "block"    => "`block PREFIX at NETWORK`"
  "customer" => "`customer NETWORK of NETWORK`"
  "peer"     => "`peer NETWORK with NETWORK`"
  "at"       => "`at TIME drop A B`, `at TIME restore A B` or `at TIME delay A B TIME`"
  else       => "a line that begins with network, block, customer, peer or at"
}

fn Scenario.add_network(edit self, digits: Str, given_name: Str?) {
  number = parse_number(digits)
    else fail Mistake { message: "`{digits}` isn't a number from 0 to 4294967295" }
  if @by_number.has(number) {
    fail Mistake { message: "there's already a network {number}" }
  }

  id = NetworkId(@networks.size)
  if given_name is some(name) {
    if not is_name(name) {
      fail Mistake { message: "a name has to be printable, and can't be just digits" }
    }

    if @by_name.has(name) { fail Mistake { message: "there's already a network {name}" } }
    @by_name[name] = id
  }

  @by_number[number] = id
  @networks.push(Network { number, name: given_name else "{number}" })
}

fn Scenario.add_block(edit self, prefix: Str, owner: Str) {
  block = addr.parse_net(prefix) else fail Mistake {
    message: "`{prefix}` isn't a block's first address and length, such as 192.0.2.0/24",
  }

  id = @listed(owner)
  if not @owners.get_or_insert(block, Set()).add(id) {
    fail Mistake { message: "{owner} already has {block}" }
  }
}

fn Scenario.add_session(edit self, first_name: Str, second_name: Str, role: Role) {
  first = @listed(first_name)
  second = @listed(second_name)
  if first == second {
    fail Mistake { message: "{first_name} can't be its own {role.name}" }
  }

  if @by_ends.has(in_order(first, second)) {
    fail Mistake { message: "{first_name} and {second_name} already have a relationship" }
  }

  @by_ends[in_order(first, second)] = SessionId(@sessions.size)
  @sessions.push(Session { first, second, role })
}

fn Scenario.add_step(edit self, time: Str, first: Str, second: Str, change: Change) {
  session = @by_ends.get(in_order(@listed(first), @listed(second))) else fail Mistake {
    message: "no relationship between {first} and {second} is listed above this line",
  }

  @script.push(Step { time: parse_time(time), session, change })
}

fn Scenario.listed(self, word: Str) -> NetworkId {
  @find(word) else fail Mistake { message: "no network {word} is listed above this line" }
}

fn in_order(a: NetworkId, b: NetworkId) -> (NetworkId, NetworkId) {
  if a < b { (a, b) } else { (b, a) }
}

fn parse_number(word: Str) -> Number? { Number.of(try word.to_u64()) }

fn parse_time(word: Str) -> Millis {
  clock.parse(word) else fail Mistake { message: "`{word}` isn't {clock.expected}" }
}

// A name of digits could be taken for another network's number.
fn is_name(word: Str) -> Bool {
  not word.bytes.all(b => b.is_digit()) and not word.chars.any(c => c.is_unsafe_to_print())
}
