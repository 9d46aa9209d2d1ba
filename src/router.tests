const customer: Size = 0
const peer: Size = 1
const provider: Size = 2

// Router 1, with customer 10, peer 20 and provider 30.
fn sample_router(owns_block: Bool = false) -> Router {
  var router = Router.new(1, owns_block, Settings {})
  _ = router.add_neighbor(10, :customer)
  _ = router.add_neighbor(20, :peer)
  _ = router.add_neighbor(30, :provider)
  router
}

fn path(hops: [Number]) -> Route {
  var route = Route.owned_by(hops[hops.size - 1])
  for hop in reverse hops[..hops.size - 1] {
    if route.visits(hop) { panic("a test's path has no circle") }
    route = route.through(hop)
  }

  route
}

fn offer(to: Size, hops: [Number]) -> Update { Update { to, route: path(hops) } }
fn withdrawal(to: Size) -> Update { Update { to, route: none } }

test "an owner offers its block to everyone, once, and prefers it to any route" {
  var router = sample_router(owns_block: true)
  expect router.announce(0) == [offer(customer, [1]), offer(peer, [1]), offer(provider, [1])]
  router.receive(customer, path([10]), 0)
  expect router.choose(0) == :own_block
  expect router.announce(0).is_empty()
}

test "a peer's or provider's route is offered only to the customer" {
  var router = sample_router()
  router.receive(provider, path([30, 9]), 0)
  expect router.announce(0) == [offer(customer, [1, 30, 9])]
  router.receive(peer, path([20, 8, 9]), 0)
  expect router.announce(0) == [offer(customer, [1, 20, 8, 9])]
}

test "falling back from a customer's route withdraws it from the peer and the provider" {
  var router = sample_router()
  router.receive(peer, path([20]), 0)
  router.receive(customer, path([10, 9]), 0)
  expect router.announce(0)
    == [offer(customer, [1, 10, 9]), offer(peer, [1, 10, 9]), offer(provider, [1, 10, 9])]

  router.receive(customer, none, 0)
  expect router.announce(0) == [offer(customer, [1, 20]), withdrawal(peer), withdrawal(provider)]
}

test "a path with the router's own number is rejected, and replaces the earlier one" {
  var router = sample_router()
  router.receive(provider, path([30, 9]), 0)
  expect router.choose(0) == :via(provider)
  router.receive(provider, path([30, 1, 9]), 0)
  expect router.choose(0) == :no_route
}

test "a dropped session loses its route, and a restored one is told the router's again" {
  var router = sample_router()
  router.receive(peer, path([20]), 0)
  _ = router.announce(0)
  router.drop_session(customer, 0)
  expect router.announce(0).is_empty()
  router.restore_session(customer)
  expect router.announce(0) == [offer(customer, [1, 20])]

  router.drop_session(peer, 0)
  expect router.announce(0) == [withdrawal(customer)]
  router.restore_session(peer)
  expect router.choose(0) == :no_route
}

test "a neighbor that's left off is heard, but is sent nothing, even over a new session" {
  var router = sample_router()
  left_off = router.add_neighbor(40, :customer, is_left_off: true)
  router.receive(left_off, path([40]), 0)
  expect router.announce(0)
    == [offer(customer, [1, 40]), offer(peer, [1, 40]), offer(provider, [1, 40])]

  router.drop_session(left_off, 0)
  expect router.announce(0) == [withdrawal(customer), withdrawal(peer), withdrawal(provider)]
  router.receive(peer, path([20]), 0)
  router.restore_session(left_off)
  expect router.announce(0) == [offer(customer, [1, 20])]
}

fn Router.points(self, index: Size) -> Int { @neighbors[index].flaps.peak / muting.point }

test "losing a route costs 1000 and changing it 500, but gaining or repeating it is free" {
  var router = sample_router()
  router.receive(peer, none, 0)
  router.receive(peer, path([20, 9]), 0)
  router.receive(peer, path([20, 9]), 0)
  expect router.points(peer) == 0
  router.receive(peer, path([20, 8, 9]), 0)
  expect router.points(peer) == 500
  match each(0, 1, 2) {
    0 => router.receive(peer, none, 0)
    1 => router.receive(peer, path([20, 1, 9]), 0)
    else => router.drop_session(peer, 0)
  }

  router.drop_session(peer, 0)
  expect router.points(peer) == 1500 and router.points(customer) == 0
}

test "a muted route gives way to a worse one, through a new session, until its penalty fades" {
  var router = sample_router()
  router.receive(provider, path([30, 9]), 0)
  for _ in 0..3 {
    router.receive(customer, path([10]), 0)
    router.drop_session(customer, 0)
    router.restore_session(customer)
  }

  router.receive(customer, path([10]), 0)
  two_half_lives = 30 * 60_000
  expect router.announce(two_half_lives) == [offer(customer, [1, 30, 9])]
  expect router.choose(two_half_lives + 1) == :via(customer)
}
