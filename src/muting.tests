const minute = 60_000
const usual = Settings {}

fn after_withdrawals(times: [Millis], settings: Settings = usual) -> History {
  var history = History.new()
  for time in times {
    history = history.after_flap(settings, time, settings.withdrawal_cost)
  }

  history
}

test "a penalty halves in each half-life" {
  history = after_withdrawals([minute])
  expect history.penalty(usual, 16 * minute) == 500 * point
  expect history.penalty(usual, 31 * minute) == 250 * point
  expect history.penalty(usual, 8 * minute + 30_000) == 707_106_781
  expect history.penalty(usual, clock.last_moment) == 0
}

// The ticking model fades a penalty by the same formula as the code. This uses whole numbers alone.
test "under any settings, a penalty only falls, and is exactly halved by each half-life" (
  settings: Settings,
  cost: u32,
  start: u32,
  halvings: u8,
  offset: u64,
) {
  history = History.new().after_flap(settings, start, cost)
  var time: Int = start, expected = Int(min(cost, settings.ceiling)) * point
  for _ in 0..=halvings {
    expect history.penalty(settings, time) == expected
    if time + settings.half_life > clock.last_moment { break }
    between = time + Int(offset % u64(settings.half_life))
    expect expected / 2
      <= history.penalty(settings, between + 1)
      <= history.penalty(settings, between)
      <= expected
    time += settings.half_life
    expected /= 2
  }
}

test "reaching the threshold doesn't mute, but passing it does" {
  expect not after_withdrawals([0, 0]).is_muted(usual, 0)
  expect after_withdrawals([0, 0, 0]).is_muted(usual, 0)
  expect not after_withdrawals([0, 15 * minute, 30 * minute]).is_muted(usual, 30 * minute)
}

test "a mute lasts while the penalty is at the reuse threshold, and ends just below it" {
  history = after_withdrawals([0, 0, 0])
  expect history.penalty(usual, 30 * minute) == 750 * point
  expect history.reuse_time(usual, 0) == 30 * minute + 1
}

test "a flap between the two thresholds prolongs a mute, but doesn't start one" {
  expect after_withdrawals([0, 0, 0, 30 * minute]).is_muted(usual, 45 * minute)
  expect not after_withdrawals([0, 0, 0, 30 * minute + 1]).is_muted(usual, 30 * minute + 1)
}

test "however often a route flapped, it's back an hour after it stops" {
  expect after_withdrawals([0; 100]).reuse_time(usual, 0) == 60 * minute + 1
}

test "a mute may outlast the clock" {
  slow = Settings { half_life: clock.last_moment }
  expect after_withdrawals([0, 0, 0], slow).reuse_time(slow, 0) is none
}

test "a mute that has ended doesn't come back by itself" (
  settings: Settings,
  cost: u32,
  wait: u32,
) {
  history = History.new().after_flap(settings, 0, cost)
  if not history.is_muted(settings, 0) { return }
  end = history.reuse_time(settings, 0) else return
  expect not history.is_muted(settings, Millis.of(end + wait) else return)
}
