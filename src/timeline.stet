// When one network's traffic didn't arrive, and why.
import ./clock { Millis }

// A network's cause is the first of these that's true of its chains of sessions to an owner.
pub table Cause | words: Str {
  cut_off       | "cut off"  // none is up
  policy        | "policy"   // none may carry a route
  muted         | "muted"    // each one that may has a mute on it
  converging    | "converging"
}

// An unbroken stretch with one cause. It includes `from` but not `to`, which is none until it ends.
pub data Outage { cause: Cause, from: Millis, to: Millis? = none }

pub fn Outage.length(self, now: Millis) -> Millis { (@to else now) - @from }

pub type Timeline {
  pub readonly has_arrived: Bool = false,
  pub readonly outages: List<Outage> = [],
}

pub fn Timeline.new() -> Timeline { Timeline {} }

// Takes in how a moment ended. There's no cause if the traffic arrives.
pub fn Timeline.note(edit self, now: Millis, cause: Cause?) {
  require if @outages.last() is some(last) { now > (last.to else last.from) }

  if edit @outages.last() is some(last) and last.to is none {
    if last.cause == cause { return }
    last.to = now
  }

  match cause {
    none => @has_arrived = true
    some(reason) => if @has_arrived { @outages.push(Outage { cause: reason, from: now }) }
  }
}

// Returns none if it was never out for this cause, which isn't the same as being out for 0s.
pub fn Timeline.time_out(self, cause: Cause, now: Millis) -> Millis? {
  matching = @outages.filter(outage => outage.cause == cause)
  if matching.is_empty() { none } else { matching.sum(outage => outage.length(now)) }
}
