# Reviews

## 2027-01-07, of 253ea0c
No wrong answer, panic or lost output was found. There's one bug, of speed.

**What was tried**
- 8,000 random scenarios against a model written for this review. They had up to 22 networks, several owners, rings of customers, lists, delays of 0, steps at the same moment, varied muting settings and all three ways to stop. It agreed on the stopping time, every route, every row of `outages`, each neighbor's standing, penalty, end of mute and reason for silence in `explain`, and the number of messages in `log`.
- Odd text: a byte-order mark, CR LF, names such as `to`, `+2`, `--help` and `東京`, other spellings of times and blocks, wrong `offer` lines, the largest settings and the clock's end.
- Files: one cut short at every byte, given twice over, or reached through a link or a pipe; the program's own output as its input; a full disk.
- Size: 200,000 blocks with lists, 300,000 flaps of one session, a chain of 20,000 customers, dense meshes, hubs, and 75,000 networks. The times below are single runs, on a machine where they varied by a third.

### Bug: a network that regains its neighbors' routes worst first takes minutes
Network 1 has 100,000 peers that own the block. Each session flaps once, and they come back from the highest number down:

    awk -v n=100000 'BEGIN {
      print "network 1"
      for (i = 2; i <= n + 1; i++) {
        print "network", i "\npeer", i, "with 1\nblock 192.0.2.0/24 at", i
        print "at 1s drop 1", i "\nat", (n + 3 - i) "s restore 1", i
      }
    }' | routes show - -n 1

**The right answer** comes in seconds. README.md says that "a network with 300,000 neighbors that each flap once takes a few seconds", but for two cases, and the owner accepted just those two. This is neither: the routes are all lost at one moment, and nothing is muted. Each restore sends only one message.

**The program** took about 2 minutes, and with `n=300000` it was stopped after 9. With `n=20000` it takes 3 to 5 seconds, so only a very large hub is hurt. With the same restores from the lowest number up, 100,000 take 0.4 seconds and 300,000 take 1.3.

### For the owner to decide
README.md or NOTES.md names each of these, so they aren't counted as bugs.

1. **`muting off` with uneven delays can cost far more than README.md's 35 seconds.** Take networks that each pay three random earlier ones and peer with two, delays of 1 to 200ms, and an owner whose uplinks flap three times. With 75,000 networks and 375,000 sessions, `show` takes 19 seconds with muting, and was stopped after 8 minutes without. With 5,000 it takes half a minute without. So does a single drop among just 60 networks, if one of every two pays the other, at random. Nothing is printed meanwhile. Is that acceptable, for someone who compares a run with and without muting?
2. **An early drop anywhere ends starting up for everyone.** 2,000 such networks, with delays of up to 2s and no failure, all have a route and mute none. Add two networks that are joined only to each other, and drop their session at 1ms. Now 1,118 routes are muted, and 8 of the 2,000 have no route when the run stops. README.md warns of this, but the report doesn't. Should a report say when starting up ended while the first spread was still under way?
3. **A list can name a neighbor that gets nothing,** which is the open question in NOTES.md. With `peer farm with elm`, `peer elm with ash` and the block at `farm`, the line `offer 192.0.2.0/24 from elm to ash` is accepted, and `ash` has no route. `explain` and `outages` give the true reason, so the harm is small.
