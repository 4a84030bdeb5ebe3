// What a block does with the settings that are left out.

import blocks { Fixed, Integrator, Limits, Pid, PidSettings, RateLimiter }

test "a start, a gain or a filter that's left out is 0" {
  widest = Limits.widest()
  zero = Fixed.zero()
  expect Integrator(Fixed(1), widest) == Integrator(Fixed(1), widest, start: zero)
  expect RateLimiter(Fixed(1)) == RateLimiter(Fixed(1), start: zero)

  pid = Pid(PidSettings { kp: Fixed(1), output_limits: widest })
  expect pid.integral() == zero and pid.ki() == zero and pid.kd == zero and pid.filter_ms() == 0
}

test "a rate limiter's skip band can be read back, and there's none unless it's given" (
  band: Limits,
  start: Fixed,
) {
  limiter = RateLimiter(Fixed(1), start, skip_band: band)
  expect limiter.skip_band == band and limiter.output() == start
  expect RateLimiter(Fixed(1), start).skip_band is none
}

test "the balance time is 10 s unless it's set, and there's no balance at first" {
  pid = Pid(PidSettings { kp: Fixed(1), output_limits: Limits.widest() })
  expect pid.balance_ms == 10_000 and pid.balance() == Fixed.zero()
}
