#!/bin/sh
# Runs the built program, $PROGRAM, on a hub that gains its neighbors' routes one by one, worst
# first. Each run takes a second or two, and would take minutes if its work grew with the square of
# the hub's neighbors.
set -eu

n=300000

run() {
  timeout 30 "$PROGRAM" "$@" > out || { echo "routes $*: failed, or took over 30 s" >&2; exit 1; }
}

# The hub's peers own the block. All drop at once, and come back from the highest number down.
awk -v n=$n 'BEGIN {
  print "network 1"
  for (i = 2; i <= n + 1; i++) {
    print "network", i "\npeer", i, "with 1\nblock 192.0.2.0/24 at", i
    print "at 1s drop 1", i "\nat", (n + 3 - i) "s restore 1", i
  }
}' > peers

run show peers -n 1
grep -qx '1  via peer  1 > 2' out
run explain peers
[ "$(grep -c 'its route is from its peer 2,' out)" = $n ]
run log peers
[ "$(grep -c 'now uses' out)" = $((n + 1)) ]
run outages peers
grep -qx "networks that lost traffic: 1 of $((n + 1))" out
