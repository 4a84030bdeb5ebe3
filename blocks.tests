import sim
import tasks

test "a timer fires on time while the tick counter wraps around" {
  var timer = OnDelay(100), tick: u32 = 0xffff_ffd0
  _ = timer.update(0, true)
  for scan in 1..=20 {
    now = tick +% 10
    expect timer.update(ms_between(tick, now), true) == (scan >= 10)
    tick = now
  }
}

expect ms_between(7, 7) == 0
expect ms_between(0xffff_ffff, 0) == 1
expect ms_between(1, 0) == 0xffff_ffff

test "a negative rate limit panics" {
  limit = each(Fixed { raw: -1 }, Fixed(-2), Fixed.min_value())
  sim.allow_panics(1)
  expect tasks.isolated(() => RateLimiter(limit)) fails tasks.StopReport { reason: :panic, .. }
}

test "limits that are the wrong way round panic" {
  low = each(Fixed { raw: 1 }, Fixed.max_value())
  sim.allow_panics(1)
  expect tasks.isolated(() => Limits { low, high: Fixed.zero() }) fails tasks.StopReport {
    reason: :panic,
    ..,
  }
}
