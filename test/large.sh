#!/bin/sh
# Runs the built program, $PROGRAM, on scenarios that are large or that invite a storm of messages.
set -eu

# 20,000 networks. Each but the first pays one or two earlier ones, and the owner's sessions flap.
awk 'BEGIN {
  n = 20000
  for (i = 1; i <= n; i++) print "network", i
  print "block 192.0.2.0/24 at", n
  for (i = 2; i <= n; i++) {
    print "customer", i, "of", int(i / 2)
    if (i >= 6) print "customer", i, "of", int(i / 3)
    if (i >= 6 && i % 2) print "peer", i, "with", i - 1
    print "at 0s delay", i, int(i / 2), (i * 37 % 200 + 1) "ms"
  }
  for (minute = 1; minute <= 6; minute++) {
    verb = minute % 2 ? "drop" : "restore"
    print "at", minute "m", verb, n, int(n / 2)
    print "at", minute "m", verb, n, int(n / 3)
  }
}' > wide

# The owner's providers have muted it, so at first only the owner has a route, and later all do.
"$PROGRAM" show wide > out
[ "$(grep -c 'no route' out)" = 19999 ]
"$PROGRAM" explain wide --settled > out
[ "$(grep -c '^  won' out)" = 19999 ]
"$PROGRAM" log wide -n 10000 > out
grep -q "mutes 20000's route" out
[ "$(grep -c 'messages between' out)" = 2 ]

# So every other network is still out when the run is quiet, and none is once it has settled.
"$PROGRAM" outages wide > out
[ "$(grep -c ' muted .* since ' out)" = 19999 ]
"$PROGRAM" outages wide --settled > out
grep -qx 'networks that lost traffic: 19999 of 20000' out
grep -Eqx '  cut off +19999 +worst: 1, 3m0s in all' out
[ "$(grep -Ec 'since|never' out)" = 0 ]
grep '^777 ' out | tr -s ' ' > rows
[ -s rows ]
"$PROGRAM" outages wide --settled -n 777 | grep '^777 ' | tr -s ' ' | cmp rows -

# Without the flaps, uneven delays alone cost no network its route or a penalty.
grep -Ev 'drop|restore' wide > calm
"$PROGRAM" explain calm > out
[ "$(grep -c '^  won' out)" = 19999 ]
echo "muting off" | cat calm - | "$PROGRAM" explain - | cmp out -

# 200,000 blocks in no order, inside a nest of blocks of every length up to 100.
awk 'BEGIN {
  print "network 1"
  for (i = 0; i < 200000; i++) {
    host = i * 7919 % 200000
    printf "block ::%x:%x/128 at 1\n", host / 65536, host % 65536
  }
  for (bits = 0; bits <= 100; bits++) print "block ::/" bits, "at 1"
}' > nested

timeout 60 "$PROGRAM" outages nested > out
[ "$(grep -c '^note: ::/100 also covers' out)" = 200000 ]
[ "$(grep -c '^note' out)" = 200100 ]

# 60 levels of two providers each give 2^60 paths, which must not all be tried after a failure.
awk 'BEGIN {
  for (i = 1; i <= 123; i++) print "network", i
  print "block 192.0.2.0/24 at 123\nmuting off\ncustomer 123 of 1\ncustomer 1 of 3\ncustomer 1 of 4"
  for (i = 3; i <= 120; i++) {
    above = i + 1 + i % 2
    print "customer", i, "of", above
    print "customer", i, "of", above + 1
  }
  print "at 1m drop 123 1"
}' > ladder

"$PROGRAM" show ladder --at 59s > out
[ "$(grep -c 'via customer' out)" = 121 ]
"$PROGRAM" show ladder > out
[ "$(grep -c 'no route' out)" = 122 ]
