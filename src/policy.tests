fn merit(role: Role, length: Size, neighbor: Number) -> Merit { Merit { role, length, neighbor } }

test "money counts before length, and length before the neighbor's number" {
  expect beats(merit(:customer, 9, 9), merit(:peer, 1, 1))
  expect beats(merit(:peer, 9, 9), merit(:provider, 1, 1))
  expect beats(merit(:peer, 1, 9), merit(:peer, 2, 1))
  expect beats(merit(:peer, 2, 1), merit(:peer, 2, 9))
}

test "of two different routes, exactly one wins" (a: Merit, b: Merit) {
  if a == b { expect not beats(a, b) } else { expect beats(a, b) != beats(b, a) }
}

test "a peer's or provider's route goes only to customers, and a customer's to everyone" {
  to = each(Role.all)
  expect may_offer(:customer, to)
  expect may_offer(each(Role.peer, Role.provider), to) == (to is :customer)
}
