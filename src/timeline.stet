// When one network's traffic didn't arrive, and why.
import ./clock { Millis }

// A network's cause is the first of these that's true of its chains of sessions to an owner.
pub table Cause | words: Str {
  cut_off       | "cut off"  // none is up
  policy        | "policy"   // none may carry a route
  muted         | "muted"    // each one that may has a mute on it
  converging    | "converging"
}

// An unbroken stretch with one cause. It includes `from` but not `to`, which is none until it ends.
pub data Outage { cause: Cause, from: Millis, to: Millis? = none }

pub fn Outage.length(self, now: Millis) -> Millis { (@to else now) - @from }

pub type Timeline {
  pub readonly has_arrived: Bool = false,
  pub readonly outages: List<Outage> = [],
}
  // **No overlap.** Each outage ends after it begins, and no later than any that follows begins.
  claim every outage in @outages {
    if outage.to is some(end) { outage.from < end }
  }
  claim every i, later in @outages {
    every j in 0..i { @outages[j].to is some(end) and end <= later.from }
  }

  // An unbroken stretch with one cause is never split in two.
  claim every i in 1..@outages.size {
    @outages[i - 1].to != @outages[i].from or @outages[i - 1].cause != @outages[i].cause
  }

  claim @has_arrived or @outages.is_empty()

spec fn covers(outage: Outage, time: Millis) -> Bool {
  outage.from <= time and if outage.to is some(end) { time < end }
}

// Whether an outage with this cause includes this time.
pub spec fn is_out(timeline: Timeline, time: Millis, cause: Cause) -> Bool {
  any outage in timeline.outages { outage.cause == cause and covers(outage, time) }
}

// Whether the network is out for just this cause from this time on, if its traffic has ever
// arrived.
pub spec fn stands_at(timeline: Timeline, since: Int, cause: Cause?) -> Bool {
  (timeline.has_arrived or cause is not none) and every time: Millis {
    every reason: Cause {
      if time >= since {
        is_out(timeline, time, reason) == (timeline.has_arrived and cause == reason)
      }
    }
  }
}

// Whether the past is as it was, and the timeline stands at this cause from now on.
pub spec fn is_noted(before: Timeline, after: Timeline, now: Millis, cause: Cause?) -> Bool {
  after.has_arrived == (before.has_arrived or cause is none)
    and stands_at(after, now, cause)
    and every time: Millis {
      every reason: Cause {
        if time < now { is_out(after, time, reason) == is_out(before, time, reason) }
      }
    }
}

pub fn Timeline.new() -> Timeline { Timeline {} }

// Takes in how a moment ended. There's no cause if the traffic arrives.
pub fn Timeline.note(edit self, now: Millis, cause: Cause?) {
  require if @outages.last() is some(last) { now > (last.to else last.from) }
  claim is_noted(old self, self, now, cause)

  if edit @outages.last() is some(last) and last.to is none {
    if last.cause == cause { return }
    last.to = now
  }

  match cause {
    none => @has_arrived = true
    some(reason) => if @has_arrived { @outages.push(Outage { cause: reason, from: now }) }
  }
}

// Returns none if it was never out for this cause, which isn't the same as being out for 0s.
pub fn Timeline.time_out(self, cause: Cause, now: Millis) -> Millis? {
  matching = @outages.filter(outage => outage.cause == cause)
  if matching.is_empty() { none } else { matching.sum(outage => outage.length(now)) }
}
