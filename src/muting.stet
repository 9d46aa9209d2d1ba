// The fading penalty for a route that flaps, and when it mutes the route.
import ./clock { Millis }

pub data Settings {
  withdrawal_cost: u32 = 1000,
  change_cost: u32 = 500,
  mute_above: u32 = 2000,
  reuse_below: u32 = 750,
  ceiling: u32 = 12_000,  // This limits how long a mute can outlast the flapping.
  half_life: Millis = 15 * 60 * 1000,
} where 0 < reuse_below <= mute_above < ceiling and half_life > 0

// A penalty is kept in millionths of a point, so that rounding doesn't eat small ones.
pub const point = 1_000_000
pub type Penalty = Int where 0 <= it <= (1 << 32) * point

// What a router remembers of one neighbor's flaps.
pub type History {
  pub readonly last_flap: Millis = 0,
  pub readonly peak: Penalty = 0,        // the penalty just after that flap
  pub readonly was_muted: Bool = false,  // whether the route was muted just after it
}

pub fn History.new() -> History { History {} }

pub fn History.penalty(self, settings: Settings, now: Millis) -> Penalty {
  claim result <= @peak
  claim if now == @last_flap { result == @peak }

  if now <= @last_flap { return @peak }
  half_lives = F64(now - @last_flap) / F64(settings.half_life)
  (F64(@peak) * F64(0.5).pow(half_lives)).floor().to_int(0, @peak)
    else panic("a penalty only fades")
}

// A mute ends by the passing of time alone, so no late or lost timer can make this wrong.
pub fn History.is_muted(self, settings: Settings, now: Millis) -> Bool {
  claim result == (@was_muted and not @penalty(settings, now) < settings.reuse_below * point)

  @was_muted and @penalty(settings, now) >= Int(settings.reuse_below) * point
}

pub fn History.after_flap(self, settings: Settings, now: Millis, cost: u32) -> History {
  require now >= @last_flap
  claim result.last_flap == now
  claim result.penalty(settings, now)
    == min(@penalty(settings, now) + cost * point, settings.ceiling * point)

  // A route is muted when its penalty is above the threshold, and a flap never ends a mute.
  claim result.is_muted(settings, now)
    == (@is_muted(settings, now) or result.peak > settings.mute_above * point)

  peak = min(@penalty(settings, now) + Int(cost) * point, Int(settings.ceiling) * point)
  was_muted = @is_muted(settings, now) or peak > Int(settings.mute_above) * point
  History { last_flap: now, peak, was_muted }
}

// When a mute will end if there are no more flaps, or none if it outlasts the clock. This searches
// with `is_muted`, since a logarithm could round the other way and be a millisecond out.
pub fn History.reuse_time(self, settings: Settings, now: Millis) -> Millis? {
  require @is_muted(settings, now)
  claim (result is none) == @is_muted(settings, clock.last_moment)
  claim if result is some(time) {
    time > now and @is_muted(settings, time - 1) and not @is_muted(settings, time)
  }

  if @is_muted(settings, clock.last_moment) { return none }
  var muted: Millis = now, free: Millis = clock.last_moment
  while free - muted > 1 {
    invariant now <= muted < free and @is_muted(settings, muted) and not @is_muted(settings, free)

    middle = (muted + free) / 2
    if @is_muted(settings, middle) { muted = middle } else { free = middle }
  }

  free
}
