#!/bin/sh
# Runs the built program, $PROGRAM, on one network with a great many neighbors. Each run takes a
# second or two, and would take many minutes if its work grew with the square of their number.
set -eu

n=300000

run() {
  timeout 60 "$PROGRAM" "$@" > out || { echo "routes $*: failed, or took over a minute" >&2; exit 1; }
}

# Network 1 is the hub, and the others pay it. 2 has the block.
awk -v n=$n 'BEGIN {
  for (i = 1; i <= n; i++) print "network", i
  for (i = 2; i <= n; i++) print "customer", i, "of 1"
  print "block 192.0.2.0/24 at 2"
}' > star

# Each session drops and comes back, at a moment of its own.
awk -v n=$n 'BEGIN {
  for (i = 3; i <= n; i++) print "at", i "s drop 1", i "\nat", i "s500ms restore 1", i
}' | cat star - > flaps

run show flaps
[ "$(grep -c 'via provider' out)" = $((n - 2)) ]
run outages flaps
[ "$(grep -Ec 'cut off +500ms +from' out)" = $((n - 2)) ]

# The hub loses its route, and each neighbor is told why it offers nothing.
echo "at 1m drop 1 2" | cat star - > lost
run explain lost
[ "$(grep -c 'provider 1  -  it has no route to offer' out)" = $((n - 2)) ]

# The hub lists just its odd neighbors, half of them on one line and the rest on a line each.
awk -v n=$n 'BEGIN {
  printf "offer 192.0.2.0/24 from 1 to"
  for (i = 3; i <= n; i += 4) printf " %d", i
  print ""
  for (i = 5; i <= n; i += 4) print "offer 192.0.2.0/24 from 1 to", i
}' | cat flaps - > listed

run explain listed
[ "$(grep -c 'off its list for this block' out)" = $((n / 2)) ]
run outages listed
[ "$(grep -Ec 'cut off +500ms +from' out)" = $((n / 2 - 1)) ]
[ "$(grep -Ec 'policy +- +never arrived' out)" = $((n / 2 - 1)) ]

# The same goes for every command, whatever the neighbors are to the hub. Here they all have the
# block too, so each drop costs the hub a route that it could have chosen.
n=150000
for relationship in 'customer %d of 1' 'peer %d with 1' 'customer 1 of %d'; do
  awk -v n=$n -v relationship="$relationship" 'BEGIN {
    print "network 1"
    for (i = 2; i <= n; i++) {
      printf "network %d\n" relationship "\nblock 192.0.2.0/24 at %d\n", i, i, i
      print "at", i "s drop 1", i "\nat", i "s500ms restore 1", i
    }
  }' > owners

  run show owners -n 1
  grep -q '  1 > 2$' out
  run explain owners -n 1
  [ "$(grep -c '^  lost' out)" = $((n - 2)) ]
  run log owners -n 1
  [ "$(grep -c 'penalty at 1000' out)" = $((n - 1)) ]
  run outages owners
  grep -qx "networks that lost traffic: 0 of $n" out
done

# The hub loses its owners one by one, worst first, and as many other networks depend on it.
awk -v n=$n 'BEGIN {
  print "network 1"
  for (i = n; i >= 2; i--) {
    print "network", i "\ncustomer", i, "of 1"
    if (i % 2 == 0) print "block 192.0.2.0/24 at", i "\nat", (n + 1 - i) "s drop 1", i
  }
}' > dwindling

run outages dwindling
[ "$(grep -Ec 'cut off +10ms +since' out)" = $((n / 2)) ]
