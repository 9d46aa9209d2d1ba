// Tells the tracker for `outages` what a run changes. These do nothing in a run that has no
// tracker.
part of simulation

// Whether the session at this end is up, and whether its router has muted the other end.
fn Simulation.track_hop(edit self, end: End) {
  edit tracker = @tracker else return
  node = @nodes[end.network]
  neighbor = node.router.neighbors[end.neighbor]
  sender = node.links[end.neighbor].far_end.network
  hop = Hop { sender, hearer: end.network, role: neighbor.role }
  tracker.set_hop(hop, neighbor.is_up, node.router.is_muted(neighbor, @now))
}

// Which neighbor this network now hands its traffic to.
fn Simulation.track_choice(edit self, network: NetworkId) {
  edit tracker = @tracker else return
  node = @nodes[network]
  tracker.set_next_hop(network, match node.router.choose(@now) {
    :via(index) => node.links[index].far_end.network
    :own_block | :no_route => none
  })
}

// Has the traffic judged if the moment is over. A message with no delay gives it another round.
fn Simulation.track_end_of_round(edit self) {
  is_last_round = @agenda.peek()?.time != @now
  if is_last_round and edit @tracker is some(tracker) { tracker.end_moment(@now) }
}
