// The mistakes in a block's configuration that are checked at run time.

import blocks { CounterWidth, Fixed, Limits, RateLimiter, ms_between }
import sim
import tasks

test "a width that's outside 1 to 32 panics" {
  bits = each(-1, 0, 33, 64)
  expect CounterWidth.of(bits) is none
  sim.allow_panics(1)
  expect tasks.isolated(() => ms_between(1, 0, CounterWidth(bits))) fails tasks.StopReport {
    reason: :panic,
    ..,
  }
}

test "a negative rate limit panics" {
  limit = each(Fixed { raw: -1 }, Fixed(-2), Fixed.min_value())
  sim.allow_panics(1)
  expect tasks.isolated(() => RateLimiter(limit)) fails tasks.StopReport { reason: :panic, .. }
}

test "limits that are the wrong way round panic" {
  low = each(Fixed { raw: 1 }, Fixed.max_value())
  sim.allow_panics(1)
  expect tasks.isolated(() => Limits { low, high: Fixed.zero() }) fails tasks.StopReport {
    reason: :panic,
    ..,
  }
}

test "a skip band that's the wrong way round panics" {
  sim.allow_panics(1)
  (low, high) = each((Fixed(35), Fixed(30)), (Fixed { raw: 1 }, Fixed.zero()))
  expect tasks.isolated(() => {
    RateLimiter(Fixed(10), skip_band: Limits { low, high })
  }) fails tasks.StopReport { reason: :panic, .. }
}
