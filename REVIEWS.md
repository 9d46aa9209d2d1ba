# Reviews

## 2027-01-07, of 253ea0c
No wrong answer, panic or lost output was found. There's one bug, of speed.

**What was tried**
- 8,000 random scenarios against a model written for this review. They had up to 22 networks, several owners, rings of customers, lists, delays of 0, steps at the same moment, varied muting settings and all three ways to stop. It agreed on the stopping time, every route, every row of `outages`, each neighbor's standing, penalty, end of mute and reason for silence in `explain`, and the number of messages in `log`.
- Odd text: a byte-order mark, CR LF, names such as `to`, `+2`, `--help` and `東京`, other spellings of times and blocks, wrong `offer` lines, the largest settings and the clock's end.
- Files: one cut short at every byte, given twice over, or reached through a link or a pipe; the program's own output as its input; a full disk.
- Size: 200,000 blocks with lists, 300,000 flaps of one session, a chain of 20,000 customers, dense meshes, hubs, and 75,000 networks. The times below are single runs, on a machine where they varied by a third.

### Bug: a network that regains its neighbors' routes worst first takes minutes
Network 1 has 100,000 peers that own the block. Each session flaps once, and they come back from the highest number down:

    awk -v n=100000 'BEGIN {
      print "network 1"
      for (i = 2; i <= n + 1; i++) {
        print "network", i "\npeer", i, "with 1\nblock 192.0.2.0/24 at", i
        print "at 1s drop 1", i "\nat", (n + 3 - i) "s restore 1", i
      }
    }' | routes show - -n 1

**The right answer** comes in seconds. README.md says that "a network with 300,000 neighbors that each flap once takes a few seconds", but for two cases, and the owner accepted just those two. This is neither: the routes are all lost at one moment, and nothing is muted. Each restore sends only one message.

**The program** took about 2 minutes, and with `n=300000` it was stopped after 9. With `n=20000` it takes 3 to 5 seconds, so only a very large hub is hurt. With the same restores from the lowest number up, 100,000 take 0.4 seconds and 300,000 take 1.3.

### For the owner to decide
README.md or NOTES.md names each of these, so they aren't counted as bugs.

1. **`muting off` with uneven delays can cost far more than README.md's 35 seconds.** Take networks that each pay three random earlier ones and peer with two, delays of 1 to 200ms, and an owner whose uplinks flap three times. With 75,000 networks and 375,000 sessions, `show` takes 19 seconds with muting, and was stopped after 8 minutes without. With 5,000 it takes half a minute without. So does a single drop among just 60 networks, if one of every two pays the other, at random. Nothing is printed meanwhile. Is that acceptable, for someone who compares a run with and without muting?
2. **An early drop anywhere ends starting up for everyone.** 2,000 such networks, with delays of up to 2s and no failure, all have a route and mute none. Add two networks that are joined only to each other, and drop their session at 1ms. Now 1,118 routes are muted, and 8 of the 2,000 have no route when the run stops. README.md warns of this, but the report doesn't. Should a report say when starting up ended while the first spread was still under way?
3. **A list can name a neighbor that gets nothing,** which is the open question in NOTES.md. With `peer farm with elm`, `peer elm with ash` and the block at `farm`, the line `offer 192.0.2.0/24 from elm to ash` is accepted, and `ash` has no route. `explain` and `outages` give the true reason, so the harm is small.

## 2027-01-07, a second review, of 9055251
The code is the same as in the review above, so its bug and its three points stand. No wrong answer, panic or lost output was found. There's one more bug, of speed.

**What was tried**
- 3,000 random scenarios of up to 120 networks against a new model, with and without `-n`. It compared the words of every line of all four reports, and so what the first review left out: why a route won or lost, the order of `explain`'s rows, each line of `log`, and the summary of `outages`. They all agreed. It left open the spacing, and most of `log`'s order within a moment.
- Text: the same odd times in a scenario and in `--at`, IPv4 blocks written as IPv6, names with joiners, combining marks or invisible characters, and empty or misspelled options.
- Streams: closed or non-blocking input and output, input that pauses, a reader that stalls for 70 seconds, and a file name that isn't UTF-8.
- Size: hubs that get no route or mute a few, deep grids, rings of customers with no failure, 5,000 networks under six muting settings or with every session flapping, and numbers that differ only in their high bits. The times below are single runs.

### Bug: `explain` takes minutes if a network with many neighbors never hears of the block
`hub` has 300,000 customers, and the owner leaves it off its list. There's no script:

    awk -v n=300000 'BEGIN {
      print "network 1 hub\nnetwork 2 farm\nnetwork 3 elm\nblock 192.0.2.0/24 at farm"
      print "customer farm of hub\ncustomer farm of elm"
      for (i = 4; i < n + 4; i++) print "network", i "\ncustomer", i, "of hub"
      print "offer 192.0.2.0/24 from farm to elm"
    }' | routes explain - > /dev/null

**The right answer** comes in a second or two. Add `at 1m restore farm hub`, which changes nothing, and the program prints the same rows in 0.8 seconds. README.md gives a hub of this size a few seconds, "with or without a list", but for two cases. This is neither, and isn't the bug above: nothing flaps or is muted, and the whole run sends two messages.

**The program** printed the right rows after 3 minutes. It takes 21 seconds with `n=100000` and 0.6 with `n=20000`, so only a very large hub is hurt. No list is needed: 100,000 take as long if the policy keeps the block from the hub, or if `--at` stops the run before it arrives. `show`, `outages` and `explain -n hub` each take under a second with 300,000.

### For the owner to decide
README.md or NOTES.md names each of these, or a case like it, so they aren't counted as bugs.

4. **`outages` counts traffic as lost when a wider block would carry it.** NOTES.md says that overlapping blocks don't affect each other, but README.md doesn't. That matters more with `offer`, since operators often steer a narrow block over one uplink and keep the wider one on both as a fallback. Let `farm` pay the peers `elm` and `ash`, own 192.0.2.0/24 and 192.0.2.0/25, and offer the /25 only to `elm`. Drop `farm elm` for an hour. The report says that both lost the /25's traffic for `1h0m0s`, to `policy`, while the /24, which holds all the same addresses, lost none. Should `outages` allow for the wider block, or warn of it?
5. **A hub is slow long before it has "muted them all",** which is the case that README.md names and the owner accepted. Take 100,000 peers that own the block. If 95,000 flap once each, `show` takes 0.3 seconds. If the 5,000 with the lowest numbers have been muted first, it takes 80, and with just 1,000 muted it takes 16. Does the owner's answer cover this too?
6. **Uneven delays can cost minutes with muting on and no failure.** README.md warns of them only with `muting off`, after a failure. Take a square grid in which each network pays the one above it and the one to its left, with the owner at the bottom right and delays of 1 to 200ms. `show` takes 34 seconds for 100 by 100, and 4 minutes for 140 by 140, against 0.1 seconds with even delays. Real hierarchies are far shallower. Is that acceptable?
