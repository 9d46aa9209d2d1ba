// Keeps what happens during a run, for `log` to print. It holds only the events that will be
// printed, so a run that logs one network or none needs little memory.
import ./clock { Millis }
import ./journal { Entry, News }
import ./muting { History }
import ./route { Route }
import ./router { Neighbor, Router }
import ./scenario { NetworkId, Step }

pub type Recorder {
  logged: Map<NetworkId, Route?>,  // each network that's logged, and its last recorded route
  pub readonly entries: List<Entry> = [],
}

pub fn Recorder.new(logged: [NetworkId]) -> Recorder {
  Recorder { logged: Map.of(logged, network => (network, none)) }
}

// Whether every step that's recorded afterwards was already there.
pub spec fn records_no_step(before: Recorder, after: Recorder) -> Bool {
  every index, entry in after.entries {
    if entry.happening is :step(..) {
      before.entries.get(index) is some(earlier) and identical(earlier, entry)
    }
  }
}

// A drop or a restore is in every network's log, but a delay only in those of its session's ends.
pub fn Recorder.record_step(
  edit self,
  now: Millis,
  step: Step,
  ends: [NetworkId; 2],
  has_flipped: Bool,
) {
  is_logged = match step.change {
    :drop | :restore => not @logged.is_empty()
    :delay(_) => ends.any(network => @logged.has(network))
  }

  if is_logged {
    @entries.push(Entry { time: now, happening: :step(step, has_flipped) })
  }
}

pub fn Recorder.record_news(edit self, now: Millis, network: NetworkId, take news: News) {
  if @logged.has(network) { @push_news(now, network, news) }
}

// Records what has just been heard from this neighbor. The route is copied only if it's kept.
pub fn Recorder.record_message(edit self, now: Millis, network: NetworkId, sender: Neighbor) {
  if @logged.has(network) {
    @push_news(now, network, :heard(sender.number, sender.heard))
  }
}

// Records this neighbor's penalty, if it has been charged for a flap since `before`.
pub fn Recorder.record_penalty(
  edit self,
  now: Millis,
  network: NetworkId,
  neighbor: Neighbor,
  before: History,
) {
  if neighbor.flaps != before {
    @record_news(now, network, :penalized(neighbor.number, neighbor.flaps.peak))
  }
}

// Records the route that this network's router chooses, if that has changed.
pub fn Recorder.record_choice(edit self, now: Millis, network: NetworkId, chooser: Router) {
  edit recorded = @logged.get(network) else return
  route = chooser.route_for(chooser.choose(now))
  if route == recorded { return }
  recorded = route
  @push_news(now, network, :chose(route))
}

fn Recorder.push_news(edit self, now: Millis, network: NetworkId, take news: News) {
  @entries.push(Entry { time: now, happening: :news(network, news) })
}
