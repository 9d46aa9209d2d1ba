# Notes

## Rules that must always hold
1. Nobody carries traffic for free: a route learned from a peer or provider is offered only to customers, whatever a list says.
2. No route goes in a circle: a router rejects any path that already contains its own number.
3. A muted route is never chosen until its penalty falls below the reuse threshold, and from then on it competes again.
4. A network never offers a block to a neighbor that its list leaves off. That neighbor gets no message from it about the block, and so has no route from it to lose or penalize.
5. A router uses the best route that it may, and offers it to every neighbor that rules 1 and 4 let have it.
6. A failed route doesn't linger: once the messages have arrived, no route crosses a dropped session.
7. No route has a penalty or is muted while a run is starting up, which lasts until the first step, later than 0s, that takes any session down or up. If there's no such step, every report is the same as with `muting off`. Once starting up has ended, it never begins again, and every flap costs its full penalty at every router, up to the ceiling.
8. Blocks don't affect each other, even if they overlap. Each is simulated alone, with its own stopping time, so its routes, its rows and its speed don't depend on other blocks or their lists.
9. The reason given for a route's win or loss is the true one.
10. `log` says that a session drops or is restored only when it really goes down or comes up. Any other drop or restore does nothing, and `log` says that the session `is already down` or `is already up`.
11. Once a network's traffic has arrived, its rows in `outages` cover exactly the times when it doesn't arrive, and never overlap. Traffic follows each network's own current route, and is judged at the end of each moment.
12. The cause that `outages` gives is the true one throughout its row: the first that holds of `cut off`, `policy`, `muted` and `converging`. So nothing is put down to `muted` with `muting off`, or to `converging` while no message is on its way.
13. `outages -n` gives a network the same rows as it has without `-n`, and keeps no other network's.
14. `outages` gives a block the note on a wider block exactly if the scenario has one, of the same family, that holds all of its addresses. The note names the narrowest. No other report has it.
15. Every report gives a block the note on starting up exactly if the run got to the step that ends starting up, and a message about the block was on its way just before that step. The muting settings and `-n` make no difference.

## Other rules that a user would notice

### Scenarios
- A network's name may be any printable word that isn't just digits, even `*` or `-`, which the reports also use as marks.
- Customers may form a ring, where each pays the next. Routes still settle.
- An `offer` line may name a peer or a provider that rule 1 keeps the route from.
- A block that's written like `::ffff:192.0.2.0/120` is an IPv6 block. So `::/0` covers it, and it neither covers an IPv4 block nor is covered by one.

### Time
- The clock counts whole milliseconds, and ends after about 35,000 years. A run that sends a message which would arrive after that is an error, even if `--at` stops the run sooner. So is `--settled` with a mute that lasts longer.
- A router hears everything that reaches it at one moment before it decides. Within a moment, mutes end first, then the script's steps run in the order of their lines, and then messages arrive. Messages with a delay of 0 arrive in a further round of the same moment, and routers decide again after each round.
- A run is allowed to be slow in the cases that README.md names as slow.

### Routes and penalties
- A router offers its route back to the neighbor that it came from, where the policy and its list allow, and that neighbor rejects it.
- A rejected path replaces the neighbor's earlier route, and so counts as losing it. So does a dropped session. A route's first appearance and its return cost nothing.
- A penalty belongs to a router, a neighbor and a block. It outlasts the session, and is rounded down to a millionth of a point.
- A stable route can be muted because a better one flaps, since its advertiser keeps switching between the two.

### Reports
- Penalties are printed in whole points, rounded down. `explain` leaves out one that's below a point. `log` prints one only when it rises, so not for a flap that finds it exactly at the ceiling.
- `explain` lists a network's neighbors in the order won, lost, muted, loop, none and down, and within each kind as their routes would rank.
- `explain` says that a neighbor `leaves NAME off its list for this block` ahead of any other reason, unless the session is down or that neighbor has no route to offer.
- For `outages`, a list works one way, as routes go: a chain isn't allowed if a network on it leaves off the one that would hear the route from it. The session still counts as up, so the cause is `policy` and not `cut off`.
- `outages` sees nothing that's undone within a moment. Traffic that's lost and back in the same moment has no row, and traffic that arrives only between two of its rounds hasn't arrived.
- While routes are changing, traffic may arrive along a chain that the policy wouldn't allow. Its sender isn't out.
- A network that the first spread hasn't reached when `--at` stops the run has a `never arrived` row in `outages`.
