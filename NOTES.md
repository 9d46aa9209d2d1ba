# Notes

## Open questions about the spec
None is open. The owner has decided these:

- **How are routes ranked?** A network's own block comes first. Then a customer's route beats a peer's, which beats a provider's. Then the shorter path wins, and then the neighbor with the lower number.
- **What is a flap, and what does it cost?** Losing a neighbor's route costs 1000, and a change of its path costs 500. A route is muted above 2000 and reused below 750. The penalty halves every 15 minutes, and stops at 12000. These are the figures that routers commonly ship with, and a scenario can set each one.
- **Does the first spread of routes count as flapping?** Not while the run is starting up (rules 7 and 8). Any of it that's still under way after that does, and the reports say so (rule 16).
- **Which moment is explained?** The first one after the script at which no message is on its way, so that the mutes which the script caused still show. Options choose another.
- **May customers form a ring, where each pays the next?** Yes. Routes still settle under this ranking, so it isn't refused.
- **What may a network be named?** Any printable word that isn't just digits, even `*` or `-`, which the reports also use as marks.
- **What happens at the clock's end?** A run that sends a message which would arrive after it is an error, even if `--at` stops the run sooner. So is `--settled` with a mute that lasts longer.
- **Does `log` have a row for a flap that adds nothing?** No. It prints a penalty only when it rises, so not for a flap that finds it exactly at the ceiling.
- **May the two slow cases that README.md names for a network with many neighbors stay?** Yes.
- **May `outages` be slow on a very long chain whose sessions all flap?** Yes. README.md gives the case.
- **May an `offer` list send a peer's or provider's route to a peer or a provider?** No. Rule 1 stands, and a list only takes neighbors away. A line that names a peer or a provider is still accepted.
- **May a hub be slow if it has muted many of its best routes, and not just all of them?** Yes.
- **May a very deep hierarchy with uneven delays be slow?** Yes, even with muting on and no failure.

## Rules that must always hold
1. Nobody carries traffic for free: a route learned from a peer or provider is offered only to customers.
2. No route goes in a circle: a router rejects any path that already contains its own number.
3. A muted route is never chosen until its penalty falls below the reuse threshold, and from then on it competes again.
4. A router uses the best route that it may, and offers it to every neighbor that rules 1 and 13 let have it.
5. A failed route doesn't linger: once the messages have arrived, no route crosses a dropped session.
6. The reason given for a route's win or loss is the true one.
7. No route has a penalty or is muted while a run is starting up, which lasts until the first step, later than 0s, that takes any session down or up. So if there's no such step, every report is the same as with `muting off`.
8. Once starting up has ended, it never begins again, and every flap costs its full penalty at every router, up to the ceiling.
9. `log` says that a session drops or is restored only when it really goes down or comes up.
10. Once a network's traffic has arrived, its rows in `outages` cover exactly the times when it doesn't arrive, and never overlap. Traffic follows each network's own current route, and is judged at the end of each moment.
11. The cause that `outages` gives is the true one throughout its row: the first that holds of `cut off`, `policy`, `muted` and `converging`. So nothing is put down to `muted` with `muting off`, or to `converging` while no message is on its way.
12. `outages -n` gives a network the same rows as it has without `-n`, and keeps no other network's.
13. A network never offers a block to a neighbor that its list leaves off. That neighbor gets no message from it about the block, and so has no route from it to lose or penalize.
14. A block with no list keeps its answers and its speed, whatever lists other blocks have.
15. `outages` gives a block the note on a wider block exactly if the scenario has one, of the same family, that holds all of its addresses. The note names the narrowest. No other report has it.
16. Every report gives a block the note on starting up exactly if the run got to the step that ends starting up, and a message about the block was on its way just before that step. The muting settings and `-n` make no difference.

## Other rules that a user would notice
- A router hears everything that reaches it at one moment before it decides. Within a moment, mutes end first, then the script's steps run in the order of their lines, and then messages arrive. Messages with a delay of 0 arrive in a further round of the same moment, and routers decide again after each round.
- A router offers its route back to the neighbor that it came from, where the policy and its list allow, and that neighbor rejects it.
- A rejected path replaces the neighbor's earlier route, and so counts as losing it. So does a dropped session. A route's first appearance and its return cost nothing.
- A penalty belongs to a router, a neighbor and a block. It outlasts the session, and is rounded down to a millionth of a point.
- A stable route can be muted because a better one flaps, since its advertiser keeps switching between the two.
- Dropping a session that's down, or restoring one that's up, does nothing. `log` says that the session `is already down` or `is already up`.
- `explain` lists a network's neighbors in the order won, lost, muted, loop, none and down, and within each kind as their routes would rank. Penalties are printed in whole points, rounded down, and `explain` leaves out one that's below a point.
- `explain` says that a neighbor `leaves NAME off its list for this block` ahead of any other reason, unless the session is down or that neighbor has no route to offer.
- For `outages`, a list works one way, as routes go: a chain isn't allowed if a network on it leaves off the one that would hear the route from it. The session still counts as up, so the cause is `policy` and not `cut off`.
- `outages` sees nothing that's undone within a moment. Traffic that's lost and back in the same moment has no row, and traffic that arrives only between two of its rounds hasn't arrived.
- While routes are changing, traffic may arrive along a chain that the policy wouldn't allow. Its sender isn't out.
- A network that the first spread hasn't reached when `--at` stops the run has a `never arrived` row.
- Blocks don't affect each other's routes or rows, even if they overlap. Each is simulated alone, with its own stopping time.
- A block that's written like `::ffff:192.0.2.0/120` is an IPv6 block. So `::/0` covers it, and it neither covers an IPv4 block nor is covered by one.
- The clock counts whole milliseconds, and ends after about 35,000 years.
