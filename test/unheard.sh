#!/bin/sh
# Runs the built program, $PROGRAM, on a hub that never hears of the block. Each run takes about a
# second, and would take minutes if its work grew with the square of the hub's neighbors.
set -eu

n=300000

run() {
  timeout 30 "$PROGRAM" "$@" > out || { echo "routes $*: failed, or took over 30 s" >&2; exit 1; }
}

awk -v n=$n 'BEGIN {
  print "network 1 hub\nnetwork 2 farm\nnetwork 3 elm\nblock 192.0.2.0/24 at farm"
  print "customer farm of hub\ncustomer farm of elm"
  for (i = 4; i < n + 4; i++) print "network", i "\ncustomer", i, "of hub"
  print "offer 192.0.2.0/24 from farm to elm"
}' > listed

run explain listed
[ "$(grep -c ' hub  *-  *it has no route to offer' out)" = $((n + 1)) ]
