import addr

const farm = NetworkId(0)
const elm = NetworkId(1)
const ash = NetworkId(2)

fn relationship(first: Str, role: Role, second: Str) -> Text {
  match role {
    :customer => "customer {first} of {second}"
    :peer => "peer {first} with {second}"
    :provider => "customer {second} of {first}"
  }
}

// farm has the block, and elm lies between it and ash. The roles are what each of those is to elm.
fn line_of_three(farm_role: Role, ash_role: Role, offers: Str = "") -> Tracker {
  listed = scenario.parse("""
    network 1 farm
    network 2 elm
    network 3 ash
    block 192.0.2.0/24 at farm
    {relationship("farm", farm_role, "elm")}
    {relationship("ash", ash_role, "elm")}
    {offers}
    """)
  lists = listed.offer_lists(addr.parse_net("192.0.2.0/24") else panic("it's a block"))
  Tracker(listed, Set.of([farm]), lists, tracked: [ash])
}

test "a chain is allowed exactly if the policy lets a route along it" {
  (from, to) = (each(Role.all), each(Role.all))
  var tracker = line_of_three(from, to)
  tracker.end_moment(0)
  expect tracker.cause(ash) == if policy.may_offer(from, to) { :converging } else { :policy }
}

test "a list bars a chain only in the direction that routes go, and allows no new one" {
  (from, to) = (each(Role.all), each(Role.all))
  listed = each("ash", "farm")
  var tracker = line_of_three(from, to, "offer 192.0.2.0/24 from elm to {listed}")
  tracker.end_moment(0)
  is_allowed = listed == "ash" and policy.may_offer(from, to)
  expect tracker.cause(ash) == if is_allowed { :converging } else { :policy }
  expect tracker.cause(elm) == :converging
}

test "a chain that a list bars is still barred when its session comes back" {
  var tracker = line_of_three(:customer, :customer, "offer 192.0.2.0/24 from elm to farm")
  hop = Hop { sender: elm, hearer: ash, role: :provider }
  tracker.set_hop(hop, is_up: false, is_muted: false)
  tracker.end_moment(0)
  expect tracker.cause(ash) == :cut_off

  tracker.set_hop(hop, is_up: true, is_muted: false)
  tracker.end_moment(1)
  expect tracker.cause(ash) == :policy
}

test "the cause is the first that's true" {
  ash_role = each(Role.customer, Role.peer)
  var tracker = line_of_three(:peer, ash_role)
  hop = Hop { sender: farm, hearer: elm, role: :peer }
  tracker.set_hop(hop, is_up: false, is_muted: true)
  tracker.end_moment(0)
  expect tracker.cause(ash) == :cut_off and tracker.cause(farm) is none

  tracker.set_hop(hop, is_up: true, is_muted: true)
  tracker.end_moment(1)
  expect tracker.cause(ash) == if ash_role is :peer { :policy } else { :muted }
}

test "a mute in the other direction is no cause" {
  var tracker = line_of_three(:customer, :customer)
  tracker.set_hop(Hop { sender: ash, hearer: elm, role: :customer }, is_up: true, is_muted: true)
  tracker.end_moment(0)
  expect tracker.cause(ash) == :converging
}

test "traffic that loops or meets no route is out, and only a tracked network's is recorded" {
  var tracker = line_of_three(:customer, :customer)
  tracker.set_next_hop(elm, farm)
  tracker.set_next_hop(ash, elm)
  tracker.end_moment(0)
  tracker.set_next_hop(elm, each(none, ash))
  tracker.end_moment(5)
  expect tracker.timelines.keys() == [ash]
  expect tracker.timelines.get(ash)?.outages == [timeline.Outage { cause: :converging, from: 5 }]
}
