// Scenarios that the tests of several subjects share.

pub const policy_example: [u8] = embed "../examples/policy.txt"
pub const flapping_example: [u8] = embed "../examples/flapping.txt"
pub const uplink_example: [u8] = embed "../examples/uplink.txt"

pub const repeated_steps: Str = """
  network 10
  network 20
  network 30
  block 192.0.2.0/24 at 10
  customer 10 of 20
  customer 30 of 20
  at 0ms delay 10 20 100ms
  at 0ms delay 30 20 200ms
  at 1000ms restore 10 20
  at 2000ms drop 10 20
  at 3000ms drop 10 20
  at 4000ms restore 10 20
  """

// farm has two blocks, and two providers that are peers.
pub const two_uplinks: Str = """
  network 10 farm
  network 20 elm
  network 30 ash
  network 40 oak
  block 192.0.2.0/24 at farm
  block 198.51.100.0/24 at farm
  customer farm of elm
  customer farm of ash
  peer elm with ash
  peer oak with ash

  """

pub const steered: Str = "{two_uplinks}offer 192.0.2.0/24 from farm to elm\n"

// elm and oak have lists for a block that they only pass on.
pub const transit_lists: Str = """
  network 10 farm
  network 20 elm
  network 30 ash
  network 40 oak
  network 50 yew
  network 60 fir
  block 192.0.2.0/24 at farm
  customer farm of elm
  customer elm of ash
  peer elm with oak
  customer yew of elm
  customer oak of ash
  customer yew of oak
  customer fir of oak
  offer 192.0.2.0/24 from elm to ash
  offer 192.0.2.0/24 from 20 to 50
  offer 192.0.2.0/24 from oak to fir

  """
