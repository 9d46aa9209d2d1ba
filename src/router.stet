// The rules that one router follows for one address block. A router knows only what its neighbors
// have told it. It's given messages, and returns the messages to send.
//
// The rules can be read without shortcuts.stet, which only saves time. Skip the calls on
// `@shortcuts`, and take `contenders` and `in_doubt` to give every neighbor.
part shortcuts

import ./clock { Millis }
import ./muting { History, Settings }
import ./policy { Criterion, Merit, Role }
import ./route { Number, Route }

// The latest word from a neighbor. A rejected route is kept only so that it can be explained.
pub type Heard = nothing | accepted(Route) | rejected(Route)

pub data Neighbor {
  number: Number,
  role: Role,
  is_left_off: Bool = false,  // whether this router has a list for the block that leaves it off
  is_up: Bool = true,         // whether the session with it is up
  heard: Heard = :nothing,
  told: Route? = none,  // the route that this router has offered it, and not withdrawn
  flaps: History = History.new(),
}

// Here and below, a neighbor is named by its index in `Router.neighbors`.
pub type Choice = own_block | via(Size) | no_route

// An advertisement, which replaces any earlier one, or a withdrawal if there's no route.
pub data Update { to: Size, route: Route? }

pub type Router {
  pub readonly number: Number,
  pub readonly owns_block: Bool,
  pub readonly settings: Settings,
  pub readonly neighbors: List<Neighbor> = [],
  shortcuts: Shortcuts = Shortcuts {},
}
  // **No circles.** A router never holds a usable path that contains its own number.
  claim every neighbor in @neighbors {
    if neighbor.heard is :accepted(route) { not route.hops.has(@number) }
  }

  // It rejects no other path.
  claim every neighbor in @neighbors {
    if neighbor.heard is :rejected(route) { route.hops.has(@number) }
  }

  // Nothing that was learned or offered over a session outlasts it.
  claim every neighbor in @neighbors { neighbor.is_up or neighbor.heard is :nothing }
  claim every neighbor in @neighbors { neighbor.is_up or neighbor.told is none }

  // **Lists hold.** A neighbor that's left off is never offered a route.
  claim every neighbor in @neighbors {
    if neighbor.is_left_off { neighbor.told is none }
  }

  // The shortcuts are never out of date.
  claim knows_who_holds_offers(self)
  claim watches_all_out_of_line(self)

  // No method, including any that's added later, changes who the router or its neighbors are.
  claim every method { keeps_identities(old self, self) }

  // Only time lowers a penalty or ends a mute. No message does, and nor does dropping or restoring
  // a session.
  claim every method {
    every index, before in old @neighbors {
      index < @neighbors.size and keeps_mute(@settings, before.flaps, @neighbors[index].flaps)
    }
  }

pub spec fn keeps_identities(before: Router, after: Router) -> Bool {
  after.number == before.number
    and after.owns_block == before.owns_block
    and after.settings == before.settings
    and after.neighbors.size >= before.neighbors.size
    and every index, neighbor in before.neighbors {
      after.neighbors[index].number == neighbor.number
        and after.neighbors[index].role == neighbor.role
        and after.neighbors[index].is_left_off == neighbor.is_left_off
    }
}

// Whether the router has no new neighbor, and all but this one are as they were.
spec fn changes_only(changed: Int, before: Router, after: Router) -> Bool {
  after.neighbors.size == before.neighbors.size and every index, neighbor in before.neighbors {
    index == changed or after.neighbors[index] == neighbor
  }
}

spec fn keeps_mute(settings: Settings, before: History, after: History) -> Bool {
  if after == before { return true }
  now = after.last_flap
  after.penalty(settings, now)
      >= min(before.penalty(settings, now), settings.ceiling * muting.point)
    and (after.is_muted(settings, now) or not before.is_muted(settings, now))
}

pub fn Router.new(number: Number, owns_block: Bool, settings: Settings) -> Router {
  claim result.number == number and result.owns_block == owns_block and result.settings == settings
  claim result.neighbors.is_empty()

  Router { number, owns_block, settings }
}

// Returns the new neighbor's index.
pub fn Router.add_neighbor(
  edit self,
  number: Number,
  role: Role,
  is_left_off: Bool = false,
) -> Size {
  claim result == (old @neighbors).size
  claim @neighbors == old @neighbors + [Neighbor { number, role, is_left_off }]

  @neighbors.push(Neighbor { number, role, is_left_off })
  @shortcuts.note_new_neighbor()
  @neighbors.size - 1
}

// **Flaps cost, and nothing else does.** Losing a route costs a withdrawal, whatever the cause, and
// a new path in its place costs a change. Nothing is a flap while the run is starting up.
pub spec fn is_charged_rightly(
  settings: Settings,
  before: Neighbor,
  after: Neighbor,
  now: Millis,
  is_starting_up: Bool,
) -> Bool {
  cost: Int = match (before.heard, after.heard) {
    (:accepted(was), :accepted(route)) => if route == was { 0 } else { settings.change_cost }
    (:accepted(_), _) => settings.withdrawal_cost
    else => 0
  }

  if is_starting_up or cost == 0 { return after.flaps == before.flaps }
  total = before.flaps.penalty(settings, now) + cost * muting.point
  after.flaps.last_flap == now
    and after.flaps.penalty(settings, now) == min(total, settings.ceiling * muting.point)
    and after.flaps.is_muted(settings, now)
      == (before.flaps.is_muted(settings, now) or total > settings.mute_above * muting.point)
}

// Takes in a neighbor's advertisement or withdrawal. Even a rejected path replaces the neighbor's
// earlier one, since the neighbor no longer uses that.
pub fn Router.receive(
  edit self,
  from: Size,
  route: Route?,
  now: Millis,
  is_starting_up: Bool = false,
) {
  require @neighbors[from].is_up
  claim match route {
    none => @neighbors[from].heard is :nothing
    some(path) if path.hops.has(@number) => @neighbors[from].heard == :rejected(path)
    some(path) => @neighbors[from].heard == :accepted(path)
  }

  claim is_charged_rightly(@settings, (old @neighbors)[from], @neighbors[from], now, is_starting_up)
  claim @neighbors[from].is_up and @neighbors[from].told == (old @neighbors)[from].told
  claim changes_only(from, old self, self)

  heard: Heard = match route {
    none => :nothing
    some(path) if path.visits(@number) => :rejected(path)
    some(path) => :accepted(path)
  }

  @neighbors[from].hear(heard, @settings, now, is_starting_up)
  @shortcuts.watch(from)
}

// A route flaps when it's lost or its path changes. Its first appearance or its return is free.
fn flap_cost(before: Heard, after: Heard, settings: Settings) -> u32 {
  if before is not :accepted(_) or after == before { return 0 }
  if after is :accepted(_) { settings.change_cost } else { settings.withdrawal_cost }
}

fn Neighbor.hear(
  edit self,
  take heard: Heard,
  settings: Settings,
  now: Millis,
  is_starting_up: Bool,
) {
  cost = flap_cost(@heard, heard, settings)
  if cost > 0 and not is_starting_up { @flaps = @flaps.after_flap(settings, now, cost) }
  @heard = heard
}

// Both ends of a dropped session forget what they told each other.
pub fn Router.drop_session(edit self, index: Size, now: Millis, is_starting_up: Bool = false) {
  claim not @neighbors[index].is_up and @neighbors[index].told is none
  claim is_charged_rightly(
    @settings,
    (old @neighbors)[index],
    @neighbors[index],
    now,
    is_starting_up,
  )
  claim changes_only(index, old self, self)

  edit neighbor = @neighbors[index]
  neighbor.hear(:nothing, @settings, now, is_starting_up)
  neighbor.told = none
  neighbor.is_up = false
  @shortcuts.note_drop(index)
}

pub fn Router.restore_session(edit self, index: Size) {
  claim @neighbors[index] == Neighbor { ..(old @neighbors)[index], is_up: true }
  claim changes_only(index, old self, self)

  if @neighbors[index].is_up { return }
  @neighbors[index].is_up = true
  @shortcuts.watch(index)
}

pub fn Router.is_muted(self, neighbor: Neighbor, now: Millis) -> Bool {
  neighbor.flaps.is_muted(@settings, now)
}

// Returns none if this neighbor has no accepted route, or it's muted.
pub fn Router.merit_if_usable(self, neighbor: Neighbor, now: Millis) -> Merit? {
  merit = try neighbor.merit_if_accepted()
  if @is_muted(neighbor, now) { none } else { merit }
}

// Returns none if it has no accepted route. A mute makes no difference.
fn Neighbor.merit_if_accepted(self) -> Merit? {
  :accepted(route) = @heard else return none
  Merit { role: @role, length: route.hops.size, neighbor: @number }
}

pub spec fn is_usable(router: Router, neighbor: Neighbor, now: Millis) -> Bool {
  neighbor.heard is :accepted(_) and not neighbor.flaps.is_muted(router.settings, now)
}

// Whether both have sent an acceptable route, and a's is the better by this criterion.
pub spec fn outranks_by(criterion: Criterion, a: Neighbor, b: Neighbor) -> Bool {
  a.heard is :accepted(a_route)
    and b.heard is :accepted(b_route)
    and policy.wins_by(
      criterion,
      Merit { role: a.role, length: a_route.hops.size, neighbor: a.number },
      Merit { role: b.role, length: b_route.hops.size, neighbor: b.number },
    )
}

spec fn outranks(a: Neighbor, b: Neighbor) -> Bool {
  outranks_by(:relationship, a, b)
    or outranks_by(:length, a, b)
    or outranks_by(:neighbor_number, a, b)
}

spec fn can_choose(router: Router, choice: Choice) -> Bool {
  (choice is :own_block) == router.owns_block
    and if choice is :via(index) {
      router.neighbors.get(index) is some(source) and source.heard is :accepted(_)
    }
}

// Whether this neighbor has a route that beats the choice, or would if it weren't muted.
spec fn is_threat(router: Router, rival: Neighbor, choice: Choice) -> Bool {
  match choice {
    :own_block => false
    :via(index) => router.neighbors.get(index) is some(source) and outranks(rival, source)
    :no_route => rival.heard is :accepted(_)
  }
}

pub fn Router.choose(self, now: Millis) -> Choice {
  // **The best route.** A router has a route whenever one is usable, and none is better.
  claim (result is :own_block) == @owns_block
  claim if result is :no_route {
    every neighbor in @neighbors { not is_usable(self, neighbor, now) }
  }

  claim if result is :via(chosen) {
    chosen < @neighbors.size and is_usable(self, @neighbors[chosen], now)
  }

  claim if result is :via(chosen) {
    every rival in @neighbors {
      not (is_usable(self, rival, now) and outranks(rival, @neighbors[chosen]))
    }
  }

  // **Mutes hold.** A muted route isn't chosen until its penalty is below the reuse threshold.
  claim if result is :via(chosen) and @neighbors[chosen].flaps.was_muted {
    @neighbors[chosen].flaps.penalty(@settings, now) < @settings.reuse_below * muting.point
  }

  if @owns_block { return :own_block }
  (first, rivals) = @contenders(now)
  @best_of(first, rivals, now)
}

fn Router.may_choose(self, choice: Choice, now: Millis) -> Bool {
  not (choice is :via(index) and @is_muted(@neighbors[index], now))
}

// The best of this choice and these neighbors' usable routes.
fn Router.best_of(self, first: Choice, rivals: [Size], now: Millis) -> Choice {
  proved require can_choose(self, first) and @may_choose(first, now)
  proved require every index in rivals { index < @neighbors.size }
  claim can_choose(self, result) and @may_choose(result, now)
  claim every index, rival in @neighbors {
    if is_usable(self, rival, now) and is_threat(self, rival, result) {
      is_threat(self, rival, first) and not rivals.has(index)
    }
  }

  var best = first
  for done, index in rivals {
    invariant can_choose(self, best) and @may_choose(best, now)

    // A route that beats the best so far beats each earlier one, as the ranking is transitive.
    invariant every other, rival in @neighbors {
      if is_usable(self, rival, now) and is_threat(self, rival, best) {
        is_threat(self, rival, first) and not rivals[..done].has(other)
      }
    }

    rival = @neighbors[index]
    if beats_choice(rival, best, @neighbors) and not @is_muted(rival, now) { best = :via(index) }
  }

  best
}

// Whether the rival's route is better than this choice among the neighbors, whatever is muted.
fn beats_choice(rival: Neighbor, choice: Choice, neighbors: [Neighbor]) -> Bool {
  merit = rival.merit_if_accepted() else return false
  match choice {
    :own_block => false
    :via(index) => {
      chosen = neighbors[index].merit_if_accepted() else panic("only an accepted route is chosen")
      policy.beats(merit, chosen)
    }
    :no_route => true
  }
}

// The whole path of a choice, beginning with this router.
pub fn Router.route_for(self, choice: Choice) -> Route? {
  match choice {
    :own_block => Route.owned_by(@number)
    :via(index) => {
      :accepted(route) = @neighbors[index].heard else panic("only an accepted route is chosen")
      route.through(@number)
    }
    :no_route => none
  }
}

// A list only takes neighbors away. Those that are on it still get just what the policy allows.
fn Router.may_offer(self, choice: Choice, to: Neighbor) -> Bool {
  to.is_up and not to.is_left_off and match choice {
    :own_block => true
    :via(index) => policy.may_offer(@neighbors[index].role, to.role)
    :no_route => false
  }
}

// Whether `offer` is exactly what this neighbor should have from the router.
spec fn is_right_offer(router: Router, to: Neighbor, offer: Route?, now: Millis) -> Bool {
  is_offer_of(router, router.choose(now), to, offer)
}

spec fn is_offer_of(router: Router, choice: Choice, to: Neighbor, offer: Route?) -> Bool {
  if not to.is_up or to.is_left_off { return offer is none }
  match choice {
    :own_block => offer is some(route) and route.hops.value == [router.number]
    :via(index) => {
      source = router.neighbors.get(index) else return false
      if source.role is not :customer and to.role is not :customer { return offer is none }
      offer is some(route)
        and source.heard is :accepted(learned)
        and route.hops.value == [router.number] + learned.hops.value
    }
    :no_route => offer is none
  }
}

spec fn has_no_repeat(indexes: [Size]) -> Bool {
  every i in 0..indexes.size {
    every j in 0..i { indexes[i] != indexes[j] }
  }
}

spec fn has_one_each(updates: [Update]) -> Bool {
  every i in 0..updates.size {
    every j in 0..i { updates[i].to != updates[j].to }
  }
}

// An update for each of these neighbors that doesn't hold the offer that this choice gives it.
fn Router.updates_for(self, choice: Choice, recipients: [Size]) -> List<Update> {
  claim every update in result {
    update.to < @neighbors.size and is_offer_of(self, choice, @neighbors[update.to], update.route)
  }

  claim every to in recipients {
    is_offer_of(self, choice, @neighbors[to], @neighbors[to].told)
      or any update in result { update.to == to }
  }

  claim if has_no_repeat(recipients) { has_one_each(result) }
  claim every update in result { update.route != @neighbors[update.to].told }

  route = @route_for(choice)
  var updates = List<Update>()
  for done, to in recipients {
    invariant every update in updates { recipients[..done].has(update.to) }

    neighbor = @neighbors[to]
    offer = if @may_offer(choice, neighbor) { route } else { none }
    if offer != neighbor.told { updates.push(Update { to, route: offer }) }
  }

  updates
}

// Whether each standing offer is the router's own block, or extends a route that it still holds.
pub spec fn offers_only_what_it_has(router: Router) -> Bool {
  opaque
  every neighbor in router.neighbors {
    if neighbor.told is some(route) {
      (router.owns_block and route.hops.value == [router.number])
        or any source in router.neighbors { is_source(router, source, route.hops.value) }
    }
  }
}

// Whether the path is this neighbor's route, with the router in front.
pub spec fn is_source(router: Router, neighbor: Neighbor, path: [Number]) -> Bool {
  neighbor.heard is :accepted(learned) and path == [router.number] + learned.hops.value
}

// Chooses a route, and returns an update for each neighbor whose offer has changed.
pub fn Router.announce(edit self, now: Millis) -> List<Update> {
  // Each update is the chosen path with this router in front, or else a withdrawal.
  claim every update in result {
    update.to < @neighbors.size
      and is_right_offer(old self, (old @neighbors)[update.to], update.route, now)
  }

  // The record of what each neighbor was told changes by its update, and in no other way.
  claim every update in result { @neighbors[update.to].told == update.route }
  claim every index, before in old @neighbors {
    @neighbors[index].told == before.told or any update in result { update.to == index }
  }

  // That record ends up as the right offer, so nobody is left with one that's out of date. Nothing
  // else about the neighbor changes.
  claim @neighbors.size == (old @neighbors).size
  claim every index, before in old @neighbors {
    is_right_offer(old self, before, @neighbors[index].told, now)
  }

  claim every index, before in old @neighbors {
    @neighbors[index] == Neighbor { ..before, told: @neighbors[index].told }
  }

  // No offer outlives the route that it was made from.
  claim offers_only_what_it_has(self)

  // Nobody gets two updates, or is told what it already knows.
  claim has_one_each(result)
  claim every update in result { update.route != (old @neighbors)[update.to].told }

  // A neighbor that's left off gets no message at all, not even a withdrawal.
  claim every update in result { not @neighbors[update.to].is_left_off }

  // **Nobody carries traffic for free.** A route that goes to a peer or a provider is the router's
  // own, or has a customer as its next hop.
  claim every update in result {
    if update.route is some(route) and (old @neighbors)[update.to].role is not :customer {
      route.hops.value == [@number] or any source in old @neighbors {
        source.role is :customer
          and source.heard is :accepted(learned)
          and route.hops.value == [@number] + learned.hops.value
      }
    }
  }

  choice = @choose(now)
  doubtful = @in_doubt(choice)
  updates = @updates_for(choice, doubtful)
  prove every index, neighbor in @neighbors {
    is_offer_of(self, choice, neighbor, neighbor.told)
      or any update in updates { update.to == index }
  }

  @shortcuts.note_choice(choice, doubtful, @neighbors)
  for done, update in updates {
    invariant every sent in updates[..done] { @neighbors[sent.to].told == sent.route }
    invariant every index, before in old @neighbors {
      @neighbors[index].told == before.told or any sent in updates { sent.to == index }
    }

    @shortcuts.note_update(update, @neighbors[update.to])
    @neighbors[update.to].told = update.route
  }

  prove every index, before in old @neighbors {
    is_offer_of(old self, choice, before, @neighbors[index].told)
  }

  prove every index, before in old @neighbors {
    @neighbors[index] == Neighbor { ..before, told: @neighbors[index].told }
  }

  updates
}
