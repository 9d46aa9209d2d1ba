#!/bin/sh
# Runs the built program, $PROGRAM, on a hub that gains its neighbors' routes one by one, worst
# first. Each run takes a second or two, and would take minutes if its work grew with the square of
# the hub's neighbors.
set -eu

n=300000

run() {
  timeout 30 "$PROGRAM" "$@" > out || { echo "routes $*: failed, or took over 30 s" >&2; exit 1; }
}

# The hub's peers own the block. All drop at once, and come back from the highest number down.
awk -v n=$n 'BEGIN {
  print "network 1"
  for (i = 2; i <= n + 1; i++) {
    print "network", i "\npeer", i, "with 1\nblock 192.0.2.0/24 at", i
    print "at 1s drop 1", i "\nat", (n + 3 - i) "s restore 1", i
  }
}' > peers

run show peers -n 1
grep -qx '1  via peer  1 > 2' out
run explain peers
[ "$(grep -c 'its route is from its peer 2,' out)" = $n ]
run log peers
[ "$(grep -c 'now uses' out)" = $((n + 1)) ]
run outages peers
grep -qx "networks that lost traffic: 1 of $((n + 1))" out

# The same goes for any hub whose better routes are news to few of its neighbors.
n=100000

# $1 is what the owners are to the hub, and $2 says how their routes reach it: when their sessions
# are `restored`, when they're restored `twice`, or in a `slow` first spread. Network 0 pays the
# hub, and hears of each route. With $3, many more customers can't, as they're `down` or `unlisted`.
check() {
  awk -v n=$n -v relationship="$1" -v way="$2" -v others="${3-}" 'BEGIN {
    print "network 0\nnetwork 1\ncustomer 0 of 1\nmuting off"
    for (i = 2; i <= n + 1; i++) {
      turn = n + 3 - i
      printf "network %d\n" relationship "\nblock 192.0.2.0/24 at %d\n", i, i, i
      if (way == "slow") print "at 0s delay 1", i, turn "s"
      else print "at 1s drop 1", i "\nat", turn "s restore 1", i
      if (way == "twice") print "at", turn "s500ms restore 1", i
      if (others) print "network", n + i "\ncustomer", n + i, "of 1"
      if (others == "down") print "at 1s drop 1", n + i
    }
    if (others == "unlisted") print "offer 192.0.2.0/24 from 1 to 0"
  }' > hub

  echo "trying $*" >&2
  drops=$([ "$2" = slow ] && echo 0 || echo 1)
  run log hub -n 0
  [ "$(grep -c 'now uses 0 > 1 > ' out)" = $((n + drops)) ]
  grep 'now uses' out | tail -n 1 | grep -q '0 > 1 > 2$'
  run outages hub -n 0
  grep -qx "networks that lost traffic: $drops of 1" out
}

for way in restored twice slow; do
  check 'customer %d of 1' $way unlisted
  check 'peer %d with 1' $way down
  check 'customer 1 of %d' $way
done

# Customers that were offered a route before they went down mustn't cost even a little at each step.
n=200000
check 'peer %d with 1' restored down
