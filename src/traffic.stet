// Follows whose traffic arrives as a run goes on, and why anyone else's doesn't. Each of those
// questions asks whether some kind of chain leads from an owner to a network. So a graph has a
// layer for each kind, and a moment costs only as much as it changes there.
import ./clock { Millis }
import ./policy { Role }
import ./reach { Reach, Vertex }
import ./scenario { NetworkId, OfferLists, Scenario }
import ./timeline { Cause, Timeline }

// A route is *climbing* while it has only gone from customers to their providers. Only then may it
// be offered to a peer or a provider.
type Layer = in_use | up | allowed | allowed_climbing | unmuted | unmuted_climbing

const layer_count = Layer.all.size

// The vertices follow the origin, a network at a time.
fn vertex_of(network: NetworkId, layer: Layer) -> Vertex {
  1 + Int(network) * layer_count + Int(layer)
}

fn network_of(vertex: Vertex) -> NetworkId { NetworkId((vertex - 1) / layer_count) }

// One direction of a session, the way that routes go. `role` is what the sender is to the hearer.
pub data Hop { sender: NetworkId, hearer: NetworkId, role: Role }

pub type Tracker {
  lists: OfferLists,
  chains: Reach,
  next_hops: SideTable<NetworkId, NetworkId?>,
  pub readonly timelines: Map<NetworkId, Timeline>,  // of just the networks that are tracked
  unjudged: Set<NetworkId>,  // the tracked networks whose causes may have changed
  last_moment: Millis? = none,
}
  // No other network's timeline is out of date.
  claim every network, history in @timelines {
    @unjudged.has(network)
      or (@last_moment is some(then)
        and timeline.stands_at(history, then, known_cause(@chains, network)))
  }

spec fn first_cause(has_chain: fn(Layer) -> Bool) -> Cause? {
  match (has_chain(:in_use), has_chain(:up), has_chain(:allowed), has_chain(:unmuted)) {
    (true, _, _, _) => none
    (false, false, _, _) => :cut_off
    (false, true, false, _) => :policy
    (false, true, true, false) => :muted
    (false, true, true, true) => :converging
  }
}

// A network's cause when the graph last settled.
spec fn known_cause(chains: Reach, network: NetworkId) -> Cause? {
  first_cause(layer => reach.counts_as_reached(chains, vertex_of(network, layer)))
}

// The cause that a fresh search of the graph would find.
spec fn true_cause(chains: Reach, network: NetworkId) -> Cause? {
  first_cause(layer => reach.has_path(chains, vertex_of(network, layer)))
}

// The state before the first moment: every session is up, and nobody has a route or a mute.
pub fn Tracker.new(
  scenario: Scenario,
  owners: Set<NetworkId>,
  lists: OfferLists,
  tracked: [NetworkId],
) -> Tracker {
  var tracker = Tracker {
    lists,
    chains: Reach(1 + scenario.networks.size * layer_count),
    next_hops: SideTable<NetworkId, NetworkId?>.filled(scenario.networks, none),
    timelines: Map.of(tracked, network => (network, Timeline())),
    unjudged: Set.of(tracked),
  }

  for owner in owners {
    for layer in Layer.all {
      tracker.chains.set_arc(reach.origin, vertex_of(owner, layer), true)
    }
  }

  // A route may stop climbing anywhere.
  for id: NetworkId, _ in scenario.networks {
    tracker.chains.set_arc(vertex_of(id, :allowed_climbing), vertex_of(id, :allowed), true)
    tracker.chains.set_arc(vertex_of(id, :unmuted_climbing), vertex_of(id, :unmuted), true)
  }

  for session in scenario.sessions {
    there = Hop { sender: session.first, hearer: session.second, role: session.role }
    back = Hop { sender: there.hearer, hearer: there.sender, role: policy.opposite(there.role) }
    for hop in [there, back] { tracker.set_hop(hop, is_up: true, is_muted: false) }
  }

  tracker
}

// `is_muted` is whether the hearer has muted the sender.
pub fn Tracker.set_hop(edit self, hop: Hop, is_up: Bool, is_muted: Bool) {
  @set_arc((vertex_of(hop.sender, :up), vertex_of(hop.hearer, :up)), is_up)
  is_allowed = is_up and not @lists.leaves_off(hop.sender, hop.hearer)
  @set_arc(policy_arc(hop, :allowed_climbing, :allowed), is_allowed)
  @set_arc(policy_arc(hop, :unmuted_climbing, :unmuted), is_allowed and not is_muted)
}

fn policy_arc(hop: Hop, climbing: Layer, any_route: Layer) -> (Vertex, Vertex) {
  (from, to) = match hop.role {
    :customer => (climbing, climbing)
    :peer => (climbing, any_route)
    :provider => (any_route, any_route)
  }

  (vertex_of(hop.sender, from), vertex_of(hop.hearer, to))
}

// `next_hop` is the neighbor that this network now hands its traffic to.
pub fn Tracker.set_next_hop(edit self, network: NetworkId, next_hop: NetworkId?) {
  former = replace(edit @next_hops[network], next_hop)
  if former == next_hop { return }
  to = vertex_of(network, :in_use)
  if former is some(neighbor) { @set_arc((vertex_of(neighbor, :in_use), to), false) }
  if next_hop is some(neighbor) { @set_arc((vertex_of(neighbor, :in_use), to), true) }
}

fn Tracker.set_arc(edit self, arc: (Vertex, Vertex), is_open: Bool) {
  @chains.set_arc(arc.0, arc.1, is_open)
}

// Judges the traffic, after a moment's last round of messages.
pub fn Tracker.end_moment(edit self, now: Millis) {
  require if @last_moment is some(then) { now > then }

  // **Nobody is missed.** It looks only at what changed, but every tracked network ends up as if it
  // had been judged afresh.
  claim every network, before in old @timelines {
    @timelines.get(network) is some(after)
      and timeline.is_noted(before, after, now, true_cause(@chains, network))
  }

  claim reach.has_same_arcs(old @chains, @chains)

  @last_moment = now
  changed = @chains.settle()
  for done, vertex in changed {
    invariant every network, _ in @timelines {
      if (old @unjudged).has(network)
          or any earlier in changed[..done] { network_of(earlier) == network } {
        @unjudged.has(network)
      }
    }

    network = network_of(vertex)
    if @timelines.has(network) { _ = @unjudged.add(network) }
  }

  judging = replace(edit @unjudged, Set())
  prove every network, _ in @timelines {
    judging.has(network) or known_cause(@chains, network) == known_cause(old @chains, network)
  }

  for network in judging {
    invariant every other, _ in @timelines { (old @timelines).has(other) }
    invariant every other, before in old @timelines {
      @timelines.get(other) is some(after)
        and if _rest.has(other) {
          after == before
        } else {
          timeline.is_noted(before, after, now, known_cause(@chains, other))
        }
    }

    edit history = @timelines.get(network) else panic("only tracked networks are judged")
    history.note(now, cause_in(@chains, network))
  }
}

// Why this network's traffic didn't arrive when the last moment ended, or none if it did.
pub fn Tracker.cause(self, network: NetworkId) -> Cause? { cause_in(@chains, network) }

fn cause_in(chains: Reach, network: NetworkId) -> Cause? {
  claim result == known_cause(chains, network)

  if chains.is_reached(vertex_of(network, :in_use)) { return none }
  if not chains.is_reached(vertex_of(network, :up)) { return :cut_off }
  if not chains.is_reached(vertex_of(network, :allowed)) { return :policy }
  if chains.is_reached(vertex_of(network, :unmuted)) { :converging } else { :muted }
}
