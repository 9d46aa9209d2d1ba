#!/bin/sh
# Tries scenarios that are large, or that invite a storm of messages.
set -eu
. "$(dirname "$0")/common.sh"

# 20,000 networks. Each but the first pays one or two earlier ones, and the owner's sessions flap.
try_wide_hierarchy() (
  awk 'BEGIN {
    n = 20000
    for (i = 1; i <= n; i++) print "network", i
    print "block 192.0.2.0/24 at", n
    for (i = 2; i <= n; i++) {
      print "customer", i, "of", int(i / 2)
      if (i >= 6) print "customer", i, "of", int(i / 3)
      if (i >= 6 && i % 2) print "peer", i, "with", i - 1
      print "at 0s delay", i, int(i / 2), (i * 37 % 200 + 1) "ms"
    }
    for (minute = 1; minute <= 6; minute++) {
      verb = minute % 2 ? "drop" : "restore"
      print "at", minute "m", verb, n, int(n / 2)
      print "at", minute "m", verb, n, int(n / 3)
    }
  }' > wide

  # The owner's providers have muted it, so at first only the owner has a route, and later all do.
  run show wide
  expect_lines 19999 'no route'
  run explain wide --settled
  expect_lines 19999 '^  won'
  run log wide -n 10000
  grep -q "mutes 20000's route" out || fail "10000 never mutes the owner's route"
  expect_lines 2 'messages between'

  # So every other network is still out when the run is quiet, and none is once it has settled.
  run outages wide
  expect_lines 19999 ' muted .* since '
  run outages wide --settled
  expect_lines 1 '^networks that lost traffic: 19999 of 20000$'
  expect_lines 1 '^  cut off +19999 +worst: 1, 3m0s in all$'
  expect_lines 0 'since|never'
  grep '^777 ' out | tr -s ' ' > rows
  [ -s rows ] || fail "777 has no row"
  run outages wide --settled -n 777
  grep '^777 ' out | tr -s ' ' | cmp rows -

  # Without the flaps, uneven delays alone cost no network its route or a penalty.
  grep -Ev 'drop|restore' wide > calm
  run explain calm
  expect_lines 19999 '^  won'
  mv out with_muting
  echo "muting off" >> calm
  run explain calm
  cmp with_muting out
)

# 200,000 blocks in no order, inside a nest of blocks of every length up to 100.
try_nested_blocks() (
  awk 'BEGIN {
    print "network 1"
    for (i = 0; i < 200000; i++) {
      host = i * 7919 % 200000
      printf "block ::%x:%x/128 at 1\n", host / 65536, host % 65536
    }
    for (bits = 0; bits <= 100; bits++) print "block ::/" bits, "at 1"
  }' > nested

  run outages nested
  expect_lines 200000 '^note: ::/100 also covers'
  expect_lines 200100 '^note'
)

# 60 levels of two providers each give 2^60 paths, which must not all be tried after a failure.
try_ladder() (
  awk 'BEGIN {
    for (i = 1; i <= 123; i++) print "network", i
    print "block 192.0.2.0/24 at 123\nmuting off"
    print "customer 123 of 1\ncustomer 1 of 3\ncustomer 1 of 4"
    for (i = 3; i <= 120; i++) {
      above = i + 1 + i % 2
      print "customer", i, "of", above
      print "customer", i, "of", above + 1
    }
    print "at 1m drop 123 1"
  }' > ladder

  run show ladder --at 59s
  expect_lines 121 'via customer'
  run show ladder
  expect_lines 122 'no route'
)

try_wide_hierarchy
try_nested_blocks
try_ladder
