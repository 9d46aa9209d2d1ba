// Why a router chose one neighbor's route, and not the others'.
import ./clock { Millis }
import ./policy { Criterion }
import ./router { Choice, Router }

pub type Verdict =
  | chosen
  | outranked(Criterion)  // by the chosen route
  | block_is_own
  | muted
  | looped
  | silent  // The session is up, but the neighbor has offered nothing, or withdrawn it.
  | session_down

spec fn is_true(verdict: Verdict, judge: Router, choice: Choice, index: Int, now: Millis) -> Bool {
  rival = judge.neighbors.get(index) else return false
  match verdict {
    :chosen => choice is :via(winner) and winner == index
    :outranked(criterion) => router.is_usable(judge, rival, now)
      and choice is :via(at)
      and at != index
      and judge.neighbors.get(at) is some(winner)
      and (winner.number == rival.number or router.outranks_by(criterion, winner, rival))
    :block_is_own => judge.owns_block and router.is_usable(judge, rival, now)
    :muted => rival.heard is :accepted(_) and rival.flaps.is_muted(judge.settings, now)
    :looped => rival.heard is :rejected(route) and route.hops.has(judge.number)
    :silent => rival.is_up and rival.heard is :nothing
    :session_down => not rival.is_up
  }
}

// A verdict for each of the router's neighbors, in their order.
pub fn for_neighbors(judge: Router, now: Millis) -> List<Verdict> {
  // **True reasons.** Whatever is said of a neighbor's route is so.
  claim result.size == judge.neighbors.size
  claim every index, verdict in result { is_true(verdict, judge, judge.choose(now), index, now) }

  choice = judge.choose(now)
  var verdicts = List<Verdict>()
  for index in 0..judge.neighbors.size { verdicts.push(for_neighbor(judge, choice, index, now)) }

  verdicts
}

fn for_neighbor(judge: Router, choice: Choice, index: Size, now: Millis) -> Verdict {
  neighbor = judge.neighbors[index]
  merit = judge.merit_if_usable(neighbor, now) else {
    return match neighbor.heard {
      :accepted(_) => :muted
      :rejected(_) => :looped
      :nothing => if neighbor.is_up { :silent } else { :session_down }
    }
  }

  match choice {
    :own_block => :block_is_own
    :via(winner) if winner == index => :chosen
    :via(winner) => {
      best =
        judge.merit_if_usable(judge.neighbors[winner], now) else panic("a chosen route is usable")
      :outranked(policy.deciding_criterion(best, merit))
    }
    :no_route => panic("a router with a usable route chooses one")
  }
}

// The criterion that separated the winner from its closest rival, or none if it had no rival.
pub fn closest_call(verdicts: [Verdict]) -> Criterion? {
  claim (result is none) == every verdict in verdicts { verdict is not :outranked(_) }
  claim if result is some(closest) { verdicts.has(:outranked(closest)) }
  claim if result == :relationship { not verdicts.has(:outranked(:length)) }
  claim if result != :neighbor_number { not verdicts.has(:outranked(:neighbor_number)) }

  if verdicts.has(:outranked(:neighbor_number)) { return :neighbor_number }
  if verdicts.has(:outranked(:length)) { return :length }
  if verdicts.has(:outranked(:relationship)) { :relationship } else { none }
}
