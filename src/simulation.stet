// A simulated network: it carries the routers' messages about one block, and keeps the time.
// Blocks don't affect each other, so each has a simulation of its own.
import addr
import ./clock { Millis }
import ./policy
import ./route { Route }
import ./router { Router, Update }
import ./scenario { NetworkId, Scenario, SessionId }

const default_delay: Millis = 10

// One end of a session: a network, and the index that its router has for the other one.
pub data End { network: NetworkId, neighbor: Size }

type Message { arrives: Millis, route: Route? }

// A session as seen from one end. Messages leave the inbox in the order that they were sent.
type Link { session: SessionId, far_end: End, inbox: Deque<Message> = Deque() }

// `links` lines up with the router's neighbors.
type Node { router: Router, links: List<Link> = [] }

type Wire { ends: [End; 2], delay: Millis = default_delay }

type Action = deliver(End)
type Event { time: Millis, serial: Int, action: Action }

fn is_earlier(a: Event, b: Event) -> Bool { (a.time, a.serial) < (b.time, b.serial) }

pub type Simulation {
  pub readonly now: Millis = 0,
  nodes: SideTable<NetworkId, Node>,
  wires: SideTable<SessionId, Wire> = SideTable.new(),
  agenda: Heap<Event> = Heap(),
  scheduled_count: Int = 0,
  pub readonly in_flight: Size = 0,
  undecided: Set<NetworkId>,  // the routers that have had news at this moment
}

pub fn run(scenario: Scenario, block: addr.Net) -> Simulation {
  var simulation = Simulation.new(scenario, block)
  simulation.play_moment()
  while simulation.in_flight > 0 {
    next = simulation.agenda.peek() else panic("each message has an event")
    simulation.now = next.time
    simulation.play_moment()
  }

  simulation
}

pub fn Simulation.router(self, network: NetworkId) -> read Router { @nodes[network].router }

fn Simulation.new(scenario: Scenario, block: addr.Net) -> Simulation {
  owners = scenario.owners.get(block) else panic("the block is one of the scenario's")
  var nodes = SideTable<NetworkId, Node>.new()
  for id: NetworkId, network in scenario.networks {
    nodes.push(Node { router: Router.new(network.number, owners.has(id)) })
  }

  var simulation = Simulation { nodes, undecided: owners }
  for id: SessionId, session in scenario.sessions {
    first = simulation.introduce(session.first, session.second, policy.opposite(session.role))
    second = simulation.introduce(session.second, session.first, session.role)
    simulation.nodes[session.first].links.push(Link { session: id, far_end: second })
    simulation.nodes[session.second].links.push(Link { session: id, far_end: first })
    simulation.wires.push(Wire { ends: [first, second] })
  }

  simulation
}

fn Simulation.introduce(edit self, network: NetworkId, other: NetworkId, role: policy.Role) -> End {
  number = @nodes[other].router.number
  End { network, neighbor: @nodes[network].router.add_neighbor(number, role) }
}

// A router hears all of a moment's news before it decides. If it answered each message, the number
// of messages could double at every level of providers.
fn Simulation.play_moment(edit self) {
  while @take_due_action() is some(action) {
    match action {
      :deliver(end) => @deliver(end)
    }
  }

  for network in replace(edit @undecided, Set()) {
    for update in @nodes[network].router.announce() { @send(network, update) }
  }
}

fn Simulation.schedule(edit self, time: Millis, action: Action) {
  @agenda.push(Event { time, serial: @scheduled_count, action }, is_earlier)
  @scheduled_count += 1
}

fn Simulation.take_due_action(edit self) -> Action? {
  if (try @agenda.peek()).time > @now { return none }
  (try @agenda.pop(is_earlier)).action
}

fn Simulation.send(edit self, from: NetworkId, update: Update) {
  link = @nodes[from].links[update.to]
  end = link.far_end
  arrives = clock.after(@now, @wires[link.session].delay)
  @nodes[end.network].links[end.neighbor].inbox.push_back(Message { arrives, route: update.route })
  @in_flight += 1
  @schedule(arrives, :deliver(end))
}

fn Simulation.deliver(edit self, end: End) {
  edit node = @nodes[end.network]
  message = node.links[end.neighbor].inbox.pop_front() else panic("each event has a message")
  node.router.receive(end.neighbor, message.route)
  @in_flight -= 1
  _ = @undecided.add(end.network)
}
