#!/bin/sh
# Tries a hub, network 1, that never hears of the block. A run would take minutes if its work grew
# with the square of the hub's neighbors.
set -eu
. "$(dirname "$0")/common.sh"

# The hub has N neighbors in this role. LINES say how it's joined to farm, which has the block, or
# to farm's peer elm. Any further arguments are options.
try_unheard() (
  n=$1 role=$2 lines=$3
  echo "trying an unheard block: $*" >&2
  shift 3
  {
    printf 'network 1 hub\nnetwork 2 farm\nnetwork 3 elm\npeer farm with elm\n'
    owners 2 2
    neighbors $role 4 $((n + 3))
    printf '%b\n' "$lines"
  } > unheard

  run explain unheard "$@"
  grep -A 1 '^[0-9]* has no route' out > routeless
  mv routeless out
  expect_lines $n ' hub  -  it has no route to offer'
  run show unheard "$@"
  expect_lines $((n + 1)) 'no route'
)

# The block is kept from the hub by a list, by the policy, by --at, and by having no way there.
for role in customer peer provider; do
  try_unheard 200000 $role 'customer farm of hub\noffer 192.0.2.0/24 from farm to elm'
  try_unheard 200000 $role 'peer elm with hub'
  try_unheard 200000 $role 'customer hub of elm' --at 15ms
  try_unheard 200000 $role ''
done
