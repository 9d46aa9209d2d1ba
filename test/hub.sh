#!/bin/sh
# Tries a hub, network 1, whose many neighbors flap or are lost. A run would take many minutes if
# its work grew with the square of their number.
set -eu
. "$(dirname "$0")/common.sh"

# star N: networks 2 to N pay the hub, and 2 has the block.
star() {
  echo "network 1"
  neighbors customer 2 "$1"
  owners 2 2
}

# flaps FIRST LAST: each of these sessions drops and comes back, at a moment of its own.
flaps() {
  for_each "$1" "$2" 'print "at", i "s drop 1", i "\nat", i "s500ms restore 1", i'
}

try_flapping_customers() (
  n=$1
  { star $n; flaps 3 $n; } > flapping

  run show flapping
  expect_lines $((n - 2)) 'via provider'
  run outages flapping
  expect_lines $((n - 2)) 'cut off +500ms +from'
)

# The hub loses its route, and each neighbor is told why it offers nothing.
try_lost_route() (
  n=$1
  { star $n; echo "at 1m drop 1 2"; } > lost

  run explain lost
  expect_lines $((n - 2)) 'provider 1  -  it has no route to offer'
)

# The hub lists just its odd neighbors, half of them on one line and the rest on a line each.
try_long_list() (
  n=$1
  {
    star $n
    flaps 3 $n
    printf "offer 192.0.2.0/24 from 1 to"
    for_each 3 $n 'if (i % 4 == 3) printf " %d", i'
    echo
    for_each 3 $n 'if (i % 4 == 1) print "offer 192.0.2.0/24 from 1 to", i'
  } > listed

  run explain listed
  expect_lines $((n / 2)) 'off its list for this block'
  run outages listed
  expect_lines $((n / 2 - 1)) 'cut off +500ms +from'
  expect_lines $((n / 2 - 1)) 'policy +- +never arrived'
)

# The neighbors all have the block, so each drop costs the hub a route that it could have chosen.
try_flapping_owners() (
  n=$1 role=$2
  echo "trying flapping owners: $*" >&2
  { echo "network 1"; neighbors $role 2 $n; owners 2 $n; flaps 2 $n; } > owned

  run show owned -n 1
  expect_lines 1 '  1 > 2$'
  run explain owned -n 1
  expect_lines $((n - 2)) '^  lost'
  run log owned -n 1
  expect_lines $((n - 1)) 'penalty at 1000'
  run outages owned
  expect_lines 1 "^networks that lost traffic: 0 of $n\$"
)

# The hub loses its owners one by one, worst first, and as many other networks depend on it.
try_dwindling_owners() (
  n=$1
  {
    echo "network 1"
    neighbors customer $n 2
    for_each $n 2 'if (i % 2 == 0) print "block 192.0.2.0/24 at", i'
    for_each $n 2 'if (i % 2 == 0) print "at", (first + 1 - i) "s drop 1", i'
  } > dwindling

  run outages dwindling
  expect_lines $((n / 2)) 'cut off +10ms +since'
)

try_flapping_customers 300000
try_lost_route 300000
try_long_list 300000
for role in customer peer provider; do
  try_flapping_owners 150000 $role
done
try_dwindling_owners 150000
