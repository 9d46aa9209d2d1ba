// A simulated network: it carries the routers' messages about one block, and keeps the time.
// Blocks don't affect each other, so each has a simulation of its own.
//
// tracking.stet feeds the tracker for `outages`. The other parts hold only what the claims use.
part tracking
part charging, delivery, lists, sessions, wiring

import addr
import ./clock { Millis }
import ./policy
import ./recording { Recorder, records_no_step }
import ./route { Number, Route }
import ./router { Neighbor, Router, Update }
import ./scenario { NetworkId, OfferLists, Scenario, Session, SessionId, Step }
import ./traffic { Hop, Tracker }

const default_delay: Millis = 10

// When a simulation stops. It's quiet once the script is over and no message is on its way,
// and settled once every mute has ended too.
pub type Stop = when_quiet | when_settled | at(Millis)

// One end of a session: a network, and the index that its router has for the other one.
pub data End { network: NetworkId, neighbor: Size }

type Message { arrives: Millis, route: Route? }

// A session as seen from one end. Messages leave the inbox in the order that they were sent.
type Link {
  session: SessionId,
  far_end: End,
  inbox: Deque<Message> = Deque(),
  has_timer: Bool = false,  // whether the simulation is waiting for a mute at this end to finish
}

// `links` lines up with the router's neighbors.
type Node { router: Router, links: List<Link> = [] }

type Wire { ends: [End; 2], delay: Millis = default_delay }

type Action = review_mute(End) | perform(Step) | deliver(End)
type Event { time: Millis, serial: Int, action: Action }

// The order of one moment's events.
table phase(action: Action) -> Int {
  :review_mute(_) => 0
  :perform(_)     => 1
  :deliver(_)     => 2
}

fn is_earlier(a: Event, b: Event) -> Bool {
  (a.time, phase(a.action), a.serial) < (b.time, phase(b.action), b.serial)
}

pub type Simulation {
  pub readonly now: Millis = 0,
  nodes: SideTable<NetworkId, Node>,
  wires: SideTable<SessionId, Wire> = SideTable.new(),
  agenda: Heap<Event> = Heap(),
  scheduled_count: Int = 0,
  is_starting_up: Bool = true,  // until a session goes down or comes up, later than 0s
  steps_left: Size,
  in_flight: Size = 0,
  mute_count: Size = 0,
  undecided: Set<NetworkId>,  // the routers that have had news at this moment
  pub readonly recorder: Recorder,
  pub readonly tracker: Tracker?,  // only if some network's traffic is tracked

  // When starting up ended, if a message was still on its way then.
  pub readonly early_end: Millis? = none,
}
  // Once the sessions are connected, nothing that happens in a run changes who is what to whom.
  claim every method except [connect, introduce] { has_same_wiring(old self, self) }

  // No message, decision or end of a mute takes a session down or up. The script's steps do that.
  claim every method except [
    connect,
    introduce,
    play_moment,
    perform,
    change_session,
    drop_session,
    restore_session,
  ] {
    every end: End { is_up_at(self, end) == is_up_at(old self, end) }
  }

  // **Starting up isn't flapping.** Until it ends, no route has a penalty or is muted.
  claim if @is_starting_up { has_no_penalty_or_mute(self) }

  // Only a step ends it, and it never begins again.
  claim every method except [play_moment, perform, end_starting_up] {
    @is_starting_up == old @is_starting_up
  }
  claim every method {
    if @is_starting_up { old @is_starting_up }
  }

  // It's noted as early only as it ends, and that note never changes.
  claim if @is_starting_up { @early_end is none }
  claim every method {
    @early_end == old @early_end or (old @is_starting_up and not @is_starting_up)
  }

  // `in_flight` keeps count of the messages on their way.
  claim every method {
    if counts_messages(old self) { counts_messages(self) }
  }

pub fn run(
  scenario: Scenario,
  block: addr.Net,
  stop: Stop,
  logged: [NetworkId] = [],
  tracked: [NetworkId] = [],
) -> Simulation {
  // **The listed roles.** Routers have just the neighbors that the scenario lists, in those roles.
  claim if succeeds { has_listed_routers(result, scenario, block) }
  claim if succeeds {
    every id, session in scenario.sessions { is_connected(result, id, session) }
  }

  claim if succeeds { has_no_stray_link(result) }
  claim if succeeds { result.wires.items.size == scenario.sessions.size }

  // **The listed offers.** A router leaves a neighbor off exactly if its list for this block does.
  claim if succeeds { has_listed_offers(result, scenario, block) }

  // So wherever a run stops, a neighbor that's left off has nothing to lose or penalize.
  claim if succeeds { spares_left_off(result) }

  // So a neighbor's number can always break a tie, as a true verdict needs.
  claim if succeeds { has_distinct_neighbors(result) }

  // **Offers arrive.** The last word that a router hears from a neighbor is its latest offer.
  claim if succeeds { is_in_step(result) }

  // **No failed route lingers.** Once the messages have arrived, none crosses a dropped session.
  claim if succeeds and has_all_arrived(result) {
    every end: End { holds_no_failed_route(result, end) }
  }

  var simulation = Simulation.new(scenario, block, logged, tracked)
  simulation.play_moment()
  while simulation.next_moment(stop) is some(moment) {
    simulation.now = moment
    simulation.play_moment()
  }

  if stop is :when_settled and simulation.mute_count > 0 { fail clock.OutOfTime {} }
  if stop is :at(moment) { simulation.now = moment }
  prove every end: End {
    if has_all_arrived(simulation) { holds_no_failed_route(simulation, end) }
  } by {
    held_route_is_open(simulation, end)
  }

  simulation
}

pub fn Simulation.router(self, network: NetworkId) -> read Router { @nodes[network].router }

pub fn Simulation.far_end(self, end: End) -> End { @link(end).far_end }

// When the next message will reach this end, if one is on its way.
pub fn Simulation.next_arrival(self, end: End) -> Millis? { @link(end).inbox.first()?.arrives }

fn Simulation.new(
  scenario: Scenario,
  block: addr.Net,
  logged: [NetworkId],
  tracked: [NetworkId],
) -> Simulation {
  claim has_listed_routers(result, scenario, block)
  claim every id, session in scenario.sessions { is_connected(result, id, session) }
  claim has_no_stray_link(result)
  claim result.wires.items.size == scenario.sessions.size
  claim has_listed_offers(result, scenario, block)
  claim has_distinct_neighbors(result)
  claim is_paired(result)
  claim has_matching_ends(result)
  claim result.is_starting_up
  claim is_in_step(result)
  claim is_decided(result)
  claim spares_left_off(result)
  claim counts_messages(result)

  owners = scenario.owners.get(block) else panic("the block is one of the scenario's")
  lists = scenario.offer_lists(block)
  var nodes = SideTable<NetworkId, Node>.new()
  for id: NetworkId, network in scenario.networks {
    invariant every node in nodes.items {
      node.links.is_empty() and node.router.neighbors.is_empty()
    }

    nodes.push(Node { router: Router.new(network.number, owners.has(id), scenario.settings()) })
  }

  var simulation = Simulation {
    nodes,
    steps_left: scenario.script.size,
    undecided: owners,
    recorder: Recorder(logged),
    tracker: if tracked.is_empty() { none } else { Tracker(scenario, owners, lists, tracked) },
  }

  for step in scenario.script { simulation.schedule(step.time, :perform(step)) }
  for id: SessionId, session in scenario.sessions {
    invariant simulation.wires.items.size == Int(id)
    invariant has_listed_routers(simulation, scenario, block)
    invariant has_listed_offers(simulation, scenario, block)
    invariant has_no_stray_link(simulation)
    invariant every done in 0..Int(id) { is_connected(simulation, done, scenario.sessions[done]) }

    simulation.connect(id, session, lists)
  }

  simulation
}

fn Simulation.connect(edit self, id: SessionId, session: Session, lists: OfferLists) {
  proved require Int(id) == @wires.items.size and session.first != session.second
  proved require every node in @nodes.items { node.links.size == node.router.neighbors.size }
  claim if has_no_stray_link(old self) { has_no_stray_link(self) }

  first = @introduce(session.first, session.second, policy.opposite(session.role), lists)
  second = @introduce(session.second, session.first, session.role, lists)
  @nodes[session.first].links.push(Link { session: id, far_end: second })
  @nodes[session.second].links.push(Link { session: id, far_end: first })
  @wires.push(Wire { ends: [first, second] })
}

fn Simulation.introduce(
  edit self,
  network: NetworkId,
  other: NetworkId,
  role: policy.Role,
  lists: OfferLists,
) -> End {
  number = @nodes[other].router.number
  is_left_off = lists.leaves_off(network, other)
  End { network, neighbor: @nodes[network].router.add_neighbor(number, role, is_left_off) }
}

fn Simulation.next_moment(self, stop: Stop) -> Millis? {
  next = (try @agenda.peek()).time
  is_over = match stop {
    :when_quiet => @steps_left == 0 and @in_flight == 0
    :when_settled => @steps_left == 0 and @in_flight == 0 and @mute_count == 0
    :at(moment) => next > moment
  }

  if is_over { none } else { next }
}

// A router hears all of a moment's news before it decides. If it answered each message, the number
// of messages could double at every level of providers.
fn Simulation.play_moment(edit self) {
  proved require is_paired(self) and is_in_step(self) and is_decided(self)
  proved require has_matching_ends(self) and spares_left_off(self) and counts_messages(self)
  claim if succeeds { spares_left_off(self) }
  claim if succeeds { is_in_step(self) and is_decided(self) }
  claim has_matching_ends(self)

  while @take_due_action() is some(action) {
    invariant is_consistent(self) and spares_left_off(self)

    match action {
      :review_mute(end) => @review_mute(end)
      :perform(step) => @perform(step)
      :deliver(end) => @deliver(end)
    }
  }

  deciding = replace(edit @undecided, Set())
  for network in deciding {
    invariant is_paired(self) and is_in_step(self) and spares_left_off(self)
    invariant every other: NetworkId {
      if @nodes.get(other) is some(node) {
        _rest.has(other) or router.offers_only_what_it_has(node.router)
      }
    }

    @recorder.record_choice(@now, network, @nodes[network].router)
    @announce(network)
    @track_choice(network)
  }

  @track_end_of_round()
}

fn Simulation.announce(edit self, network: NetworkId) {
  proved require is_paired(self) and is_in_step(self)
  claim if succeeds { is_in_step(self) }
  claim if spares_left_off(old self) { spares_left_off(self) }
  claim router.offers_only_what_it_has(@nodes[network].router)
  claim every id, before in old @nodes.items {
    id == Int(network) or @nodes.items[id].router == before.router
  }

  updates = @nodes[network].router.announce(@now)
  for sent, update in updates {
    invariant is_paired(self)
    invariant every later in updates {
      told_at(self, End { network, neighbor: later.to }) == later.route
    }

    invariant every id, node in @nodes.items {
      every index, link in node.links {
        node.router.neighbors[index].told == last_word(self, link.far_end)
          or (id == Int(network) and any at in sent..updates.size { updates[at].to == index })
      }
    }

    @send(network, update)
  }
}

fn Simulation.schedule(edit self, time: Millis, action: Action) {
  @agenda.push(Event { time, serial: @scheduled_count, action }, is_earlier)
  @scheduled_count += 1
}

fn Simulation.take_due_action(edit self) -> Action? {
  if (try @agenda.peek()).time > @now { return none }
  (try @agenda.pop(is_earlier)).action
}

// This only reads. A getter that could write would have to be let off each claim on every method.
fn Simulation.link(self, end: End) -> read Link { @nodes[end.network].links[end.neighbor] }

fn Simulation.neighbor(self, end: End) -> read Neighbor {
  @router(end.network).neighbors[end.neighbor]
}

fn Simulation.perform(edit self, step: Step) {
  proved require is_consistent(self) and has_matching_ends(self) and counts_messages(self)
  claim is_consistent(self)
  claim has_matching_ends(self)
  claim if spares_left_off(old self) { spares_left_off(self) }

  // A drop or a restore takes effect at both ends of its session, and at no other.
  claim every end: End {
    is_changed = @wires[step.session].ends.has(end) and step.change is not :delay(_)
    is_up_at(self, end)
      == if is_changed { step.change is :restore } else { is_up_at(old self, end) }
  }

  // Starting up ends exactly when a session goes down or comes up, later than 0s.
  claim @is_starting_up
    == (old @is_starting_up and not (step.time > 0 and has_flipped(step.session, old self, self)))

  // **A true warning.** It's noted as early exactly if a message is on its way just before.
  claim if old @is_starting_up and not @is_starting_up {
    @early_end == if has_all_arrived(old self) { none } else { step.time }
  }

  // Even the step that ends it is charged.
  claim if not @is_starting_up {
    every end in @wires[step.session].ends { is_charged_in_full(end, old self, self) }
  }

  // **A true log.** A step is recorded as taking its session down or up exactly if it did.
  claim every index, entry in @recorder.entries {
    if index >= (old @recorder.entries).size and entry.happening is :step(recorded, flipped) {
      recorded == step and flipped == has_flipped(step.session, old self, self)
    }
  }

  @steps_left -= 1
  flips = @flips_session(step)
  if @is_starting_up and flips and step.time > 0 { @end_starting_up(step.time) }
  [first, second] = @wires[step.session].ends
  @recorder.record_step(@now, step, [first.network, second.network], flips)
  @change_session(step)
}

// Whether this step would drop a session that's up, or restore one that's down.
fn Simulation.flips_session(self, step: Step) -> Bool {
  is_up = @neighbor(@wires[step.session].ends[0]).is_up
  match step.change {
    :drop => is_up
    :restore => not is_up
    :delay(_) => false
  }
}

fn Simulation.end_starting_up(edit self, time: Millis) {
  proved require @is_starting_up

  @is_starting_up = false
  if @in_flight > 0 { @early_end = time }
}

fn Simulation.change_session(edit self, step: Step) {
  proved require is_consistent(self)

  [first, second] = @wires[step.session].ends
  match step.change {
    :drop => {
      spec before = self
      @drop_session(first)
      spec between = self
      @drop_session(second)
      proof dropped_ends_are_in_step(before, between, self, step.session)
      proof charges_add_up(before, between, self, step.session)
    }
    :restore => {
      spec before = self
      @restore_session(first)
      spec between = self
      @restore_session(second)
      proof charges_add_up(before, between, self, step.session)
    }
    :delay(delay) => @wires[step.session].delay = delay
  }
}

fn Simulation.drop_session(edit self, end: End) {
  proved require is_due_to_decide(self)
  claim is_due_to_decide(self)
  claim not is_up_at(self, end) and leaves_other_ends(end, old self, self)
  claim told_at(self, end) is none and last_word(self, end) is none
  claim charges_only(end, old self, self) and records_no_step(old @recorder, @recorder)
  claim if spares_left_off(old self) { spares_left_off(self) }

  edit inbox = @nodes[end.network].links[end.neighbor].inbox
  @in_flight -= inbox.size
  inbox.clear()
  flaps = @neighbor(end).flaps
  edit node = @nodes[end.network]
  node.router.drop_session(end.neighbor, @now, @is_starting_up)
  @recorder.record_penalty(@now, end.network, node.router.neighbors[end.neighbor], flaps)
  @follow_up_change(end)
}

fn Simulation.restore_session(edit self, end: End) {
  proved require is_consistent(self)
  claim is_consistent(self)
  claim is_up_at(self, end) and leaves_other_ends(end, old self, self)
  claim charges_only(end, old self, self) and records_no_step(old @recorder, @recorder)
  claim if spares_left_off(old self) { spares_left_off(self) }

  @nodes[end.network].router.restore_session(end.neighbor)
  @follow_up_change(end)
}

fn Simulation.send(edit self, from: NetworkId, update: Update) {
  // **Lists hold.** Every message is sent here, and none goes to a neighbor that's left off.
  proved require not is_left_off_at(self, End { network: from, neighbor: update.to })

  link = @link(End { network: from, neighbor: update.to })
  end = link.far_end
  var arrives = clock.after(@now, @wires[link.session].delay)

  // If a message overtook a slower one, the receiver would be left with the older news.
  edit inbox = @nodes[end.network].links[end.neighbor].inbox
  if inbox.last() is some(ahead) { arrives = max(arrives, ahead.arrives) }
  inbox.push_back(Message { arrives, route: update.route })
  @in_flight += 1
  @schedule(arrives, :deliver(end))
}

// A message's event stays on the agenda if its session drops, so there may be nothing to deliver.
fn Simulation.deliver(edit self, end: End) {
  proved require is_consistent(self)
  claim is_consistent(self)
  claim if not @is_starting_up { is_charged_in_full(end, old self, self) }
  claim if spares_left_off(old self) { spares_left_off(self) }

  message = @link(end).inbox.first() else return
  if message.arrives > @now { return }
  flaps = @neighbor(end).flaps
  edit node = @nodes[end.network]
  node.router.receive(end.neighbor, message.route, @now, @is_starting_up)
  sender = node.router.neighbors[end.neighbor]
  @recorder.record_message(@now, end.network, sender)
  @recorder.record_penalty(@now, end.network, sender, flaps)
  node.links[end.neighbor].inbox.pop_front()
  @in_flight -= 1
  @follow_up_change(end)
}

// After any change at this end, its router has to decide again, and a new mute needs a timer.
fn Simulation.follow_up_change(edit self, end: End) {
  _ = @undecided.add(end.network)
  @track_hop(end)
  if @is_muted(end) and not @link(end).has_timer {
    @nodes[end.network].links[end.neighbor].has_timer = true
    @mute_count += 1
    @recorder.record_news(@now, end.network, :muted(@neighbor(end).number))
    @schedule_review(end)
  }
}

fn Simulation.is_muted(self, end: End) -> Bool {
  @router(end.network).is_muted(@neighbor(end), @now)
}

// A mute that outlasts the clock gets no review, and so stays in `mute_count`.
fn Simulation.schedule_review(edit self, end: End) {
  time = @neighbor(end).flaps.reuse_time(@router(end.network).settings, @now) else return
  @schedule(time, :review_mute(end))
}

// Flaps since the review was scheduled may have prolonged the mute.
fn Simulation.review_mute(edit self, end: End) {
  proved require is_consistent(self)
  claim is_consistent(self)
  claim if spares_left_off(old self) { spares_left_off(self) }

  if @is_muted(end) {
    @schedule_review(end)
    return
  }

  @nodes[end.network].links[end.neighbor].has_timer = false
  @mute_count -= 1
  @recorder.record_news(@now, end.network, :unmuted(@neighbor(end).number))
  @follow_up_change(end)
}
