#!/bin/sh
# Tries a hub, network 1, that gains its many neighbors' routes one by one, worst first. A run would
# take minutes if its work grew with the square of their number.
set -eu
. "$(dirname "$0")/common.sh"

# worst_first WAY LAST: the routes of networks 2 to LAST reach the hub from the highest number down.
# That's when their sessions are `restored` after all have dropped, when they're restored `twice`,
# or in a `slow` first spread.
worst_first() {
  case $1 in
    restored) for_each 2 "$2" 'print "at 1s drop 1", i "\nat", (last + 2 - i) "s restore 1", i' ;;
    twice)
      worst_first restored "$2"
      for_each 2 "$2" 'print "at", (last + 2 - i) "s500ms restore 1", i'
      ;;
    slow) for_each 2 "$2" 'print "at 0s delay 1", i, (last + 2 - i) "s"' ;;
    *) fail "$1 isn't a way" ;;
  esac
}

# bystanders KIND FIRST LAST: more customers, which can't hear from the hub as they're `down` or
# `unlisted`. There may also be `none`.
bystanders() {
  case $1 in
    down) neighbors customer "$2" "$3"; for_each "$2" "$3" 'print "at 1s drop 1", i' ;;
    unlisted) neighbors customer "$2" "$3"; echo "offer 192.0.2.0/24 from 1 to 0" ;;
    none) ;;
    *) fail "$1 isn't a kind of bystander" ;;
  esac
}

# The hub's N peers own the block, and it has nobody to pass their routes on to.
try_every_command() (
  n=$1
  last=$((n + 1))
  { echo "network 1"; neighbors peer 2 $last; owners 2 $last; worst_first restored $last; } > peers

  run show peers -n 1
  expect_lines 1 '^1  via peer  1 > 2$'
  run explain peers
  expect_lines $n 'its route is from its peer 2,'
  run log peers
  expect_lines $((n + 1)) 'now uses'
  run outages peers
  expect_lines 1 "^networks that lost traffic: 1 of $((n + 1))\$"
)

# The hub's N owners have this role. Network 0 pays the hub, and hears of each route.
try_one_listener() (
  n=$1 role=$2 way=$3 kind=$4
  last=$((n + 1))
  echo "trying one listener: $*" >&2
  {
    printf 'network 0\nnetwork 1\ncustomer 0 of 1\nmuting off\n'
    neighbors $role 2 $last
    owners 2 $last
    worst_first $way $last
    bystanders $kind $((last + 1)) $((last + n))
  } > hub

  if [ $way = slow ]; then drops=0; else drops=1; fi
  run log hub -n 0
  expect_lines $((n + drops)) 'now uses 0 > 1 > '
  grep 'now uses' out | tail -n 1 | grep -q '0 > 1 > 2$' || fail "0 doesn't end with the best route"
  run outages hub -n 0
  expect_lines 1 "^networks that lost traffic: $drops of 1\$"
)

try_every_command 300000
for way in restored twice slow; do
  try_one_listener 100000 customer $way unlisted
  try_one_listener 100000 peer $way down
  try_one_listener 100000 provider $way none
done

# Customers that were offered a route before they went down mustn't cost even a little at each step.
try_one_listener 200000 peer restored down
