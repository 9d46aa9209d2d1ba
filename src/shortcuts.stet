// Shortcuts that let a router with many thousands of neighbors look at just the few that matter.
// They change no answer: `contenders` and `in_doubt` could always give every neighbor, as their
// last lines do, and the router would only be slower.
//
// They compare each decision with a *baseline*, which is the choice that the router last announced.
// A neighbor is *in line* with a choice if it holds the offer that the choice gives it, and has no
// route that beats the choice, even a muted one. One rule makes it safe to skip a neighbor:
//
//     Every neighbor that isn't watched is in line with the baseline.
//
// To keep that true, a neighbor is watched from when its route or its session changes until the
// next decision. A mute ends with no word to the router, so a neighbor also stays watched while it
// has a better route that's muted. The router reports each change through the methods of
// `Shortcuts`.
part of router

type Shortcuts {
  // A new router has heard nothing and offered nothing, just as if it had announced no route. This
  // is none if any neighbor may have fallen out of line, and the next decision then looks at all.
  baseline: Choice? = :no_route,
  watched: Set<Size> = Set(),
  offered: Set<Size> = Set(),  // the neighbors that hold an offer
}

spec fn is_in_line(router: Router, neighbor: Neighbor, choice: Choice) -> Bool {
  not is_threat(router, neighbor, choice) and is_offer_of(router, choice, neighbor, neighbor.told)
}

spec fn watches_all_out_of_line(router: Router) -> Bool {
  (every index in router.shortcuts.watched { index < router.neighbors.size })
    and if router.shortcuts.baseline is some(choice) {
      (choice is :no_route or can_choose(router, choice))
        and every index, neighbor in router.neighbors {
          router.shortcuts.watched.has(index) or is_in_line(router, neighbor, choice)
        }
    }
}

spec fn knows_who_holds_offers(router: Router) -> Bool {
  (every index in router.shortcuts.offered { index < router.neighbors.size })
    and every index, neighbor in router.neighbors {
      router.shortcuts.offered.has(index) == (neighbor.told is not none)
    }
}

// A choice to start from, and the neighbors whose routes may beat it.
fn Router.contenders(self, now: Millis) -> (Choice, List<Size>) {
  proved require not @owns_block
  claim can_choose(self, result.0) and @may_choose(result.0, now)
  claim every index in result.1 { index < @neighbors.size }
  claim every index, neighbor in @neighbors {
    result.1.has(index) or not is_threat(self, neighbor, result.0)
  }

  // Nobody that's in line with the baseline beats it. If it's muted, anyone may be the next best.
  if @shortcuts.baseline is some(choice) and @may_choose(choice, now) {
    return (choice, @shortcuts.watched.keys())
  }

  (:no_route, @everyone())
}

// The neighbors, in order, that may not be in line with this choice.
fn Router.in_doubt(self, choice: Choice) -> List<Size> {
  claim every index in result { index < @neighbors.size }
  claim has_no_repeat(result)
  claim every index, neighbor in @neighbors {
    result.has(index) or is_in_line(self, neighbor, choice)
  }

  // The choice stands, so whoever was in line still is.
  if @shortcuts.baseline == choice { return @shortcuts.watched.keys().sorted() }

  // A route that didn't beat the baseline doesn't beat a better one. And a route from a neighbor in
  // the same role goes to the same neighbors, so one that was owed no offer still isn't.
  if @is_like_baseline_but_better(choice) { return @shortcuts.offered_or_watched().sorted() }

  // Any other change may concern anyone.
  @everyone()
}

fn Router.is_like_baseline_but_better(self, choice: Choice) -> Bool {
  choice is :via(index)
    and @shortcuts.baseline is some(:via(former))
    and @neighbors[index].role == @neighbors[former].role
    and beats_choice(@neighbors[index], :via(former), @neighbors)
}

fn Router.everyone(self) -> List<Size> { List.filled_by(@neighbors.size, index => index) }

// A `union` would copy `offered`, which costs as much as the most that it has ever held.
fn Shortcuts.offered_or_watched(self) -> List<Size> {
  @offered.keys() + @watched.difference(@offered).keys()
}

// A new neighbor has no route and no offer, which is in line with having no route. Any other
// baseline may owe it an offer. Watching it instead would fill `watched` with all of a hub's
// neighbors, and if the hub never got news, no decision would empty it.
fn Shortcuts.note_new_neighbor(edit self) {
  if @baseline != :no_route { @baseline = none }
}

// This neighbor's route or session has changed. If the baseline is that route, the others may no
// longer be in line with it.
fn Shortcuts.watch(edit self, index: Size) {
  _ = @watched.add(index)
  if @baseline == :via(index) { @baseline = none }
}

// A dropped session also takes away the offer that was made over it.
fn Shortcuts.note_drop(edit self, index: Size) {
  @watch(index)
  _ = @offered.swap_remove(index)
}

// The router is announcing this choice, and giving each doubtful neighbor the right offer. So only
// those that have a better route, which must be muted, will still be out of line.
fn Shortcuts.note_choice(edit self, choice: Choice, doubtful: [Size], neighbors: [Neighbor]) {
  @baseline = choice
  @watched = Set.of(doubtful.filter(index => beats_choice(neighbors[index], choice, neighbors)))
}

// This update is about to replace what its recipient was told before.
fn Shortcuts.note_update(edit self, update: Update, recipient: Neighbor) {
  if recipient.told is none { _ = @offered.add(update.to) }
  if update.route is none { _ = @offered.swap_remove(update.to) }
}
