#!/bin/sh
# Runs the built program, $PROGRAM, on a hub that never hears of the block. Each run takes about a
# second, and would take minutes if its work grew with the square of the hub's neighbors.
set -eu

n=200000

# Runs a command on the hub, with these further lines and options.
run() {
  printf '%b\n' "$lines" | cat star - | timeout 20 "$PROGRAM" "$1" - $options > out || {
    echo "routes $1 $options, on '$relationship' and '$lines': failed, or took over 20 s" >&2
    exit 1
  }
}

check() {
  lines=$1
  options=${2-}
  run explain
  [ "$(grep -A 1 '^[0-9]* has no route' out | grep -c ' hub  -  it has no route to offer')" = $n ]
  run show
  [ "$(grep -c 'no route' out)" = $((n + 1)) ]
}

for relationship in 'customer %d of hub' 'peer %d with hub' 'customer hub of %d'; do
  awk -v n=$n -v relationship="$relationship" 'BEGIN {
    print "network 1 hub\nnetwork 2 farm\nnetwork 3 elm\nblock 192.0.2.0/24 at farm"
    print "peer farm with elm"
    for (i = 4; i < n + 4; i++) printf "network %d\n" relationship "\n", i, i
  }' > star

  # The block is kept from the hub by a list, by the policy, by --at, and by having no way there.
  check 'customer farm of hub\noffer 192.0.2.0/24 from farm to elm'
  check 'peer elm with hub'
  check 'customer hub of elm' '--at 15ms'
  check ''
done
