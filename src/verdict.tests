import ./muting
import ./route { Route }

test "each kind of rival gets its own verdict" {
  var judge = Router.new(1, false, muting.Settings { withdrawal_cost: 3000 })
  for number in 10..17 { _ = judge.add_neighbor(u32(number), :peer) }
  provider = judge.add_neighbor(17, :provider)

  origin = Route.owned_by(99)
  judge.receive(0, origin.through(10), 0)
  judge.receive(0, none, 0)
  judge.receive(0, origin.through(10), 0)
  judge.receive(1, origin.through(98).through(11), 0)
  judge.receive(2, origin.through(12), 0)
  judge.receive(3, origin.through(13), 0)
  judge.receive(4, origin.through(1).through(14), 0)
  judge.drop_session(6, 0)
  judge.receive(provider, Route.owned_by(17), 0)

  verdicts = for_neighbors(judge, 0)
  expect verdicts == [
    :muted,
    :outranked(:length),
    :chosen,
    :outranked(:neighbor_number),
    :looped,
    :silent,
    :session_down,
    :outranked(:relationship),
  ]

  expect closest_call(verdicts) == :neighbor_number
  expect closest_call(verdicts[..3]) == :length
  expect closest_call(verdicts[4..7]) is none
}

test "an owner needs no route to its block" {
  var judge = Router.new(1, true, muting.Settings {})
  customer = judge.add_neighbor(2, :customer)
  judge.receive(customer, Route.owned_by(2), 0)
  expect for_neighbors(judge, 0) == [:block_is_own]
}
