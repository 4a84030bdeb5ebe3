import sim
import tasks
import ./tests/helpers { most_scans }

test "a timer fires on time while a 32-bit counter wraps around" {
  var timer = OnDelay(100), tick: u32 = 0xffff_ffd0
  _ = timer.update(0, true)
  for scan in 1..=20 {
    now = tick +% 10
    expect timer.update(ms_between(tick, now, 32), true) == (scan >= 10)
    tick = now
  }
}

test "a timer fires on time while a 16-bit counter wraps around" {
  var timer = OnDelay(100), tick: u16 = 0xffd0
  _ = timer.update(0, true)
  for scan in 1..=20 {
    now = tick +% 10
    expect timer.update(ms_between(tick, now, 16), true) == (scan >= 10)
    tick = now
  }
}

test "a 60 s on-delay and a ramp keep time while a 16-bit counter wraps around" {
  var timer = OnDelay(60_000), ramp = RateLimiter(Fixed(1)), tick: u16 = 60_000
  expect not timer.update(0, true)
  for scan in 1..=6000 {
    now = tick +% 10
    elapsed_ms = ms_between(tick, now, 16)
    expect timer.update(elapsed_ms, true) == (scan == 6000)
    expect ramp.update(elapsed_ms, Fixed(100)).to_int(100) == scan  // 5.54 after scan 554.
    tick = now
  }
}

test "an off-delay lasts for many times round an 8-bit counter" {
  var timer = OffDelay(600_000), tick: u8 = 200
  expect timer.update(0, true) and timer.update(0, false)
  for scan in 1..=6000 {
    now = tick +% 100
    expect timer.update(ms_between(tick, now, 8), false) == (scan < 6000)
    tick = now
  }
}

test ms_between {
  65_530, 4, 16                => 10
  4, 4, 16                     => 0
  1, 0, 16                     => 65_535
  16_777_210, 4, 24            => 10
  2_147_483_647, 0, 31         => 1
  1, 0, 1                      => 1
  7, 7, 32                     => 0
  0xffff_ffff, 0, 32           => 1
  0xffff_ff00, 244, 32         => 500
  1, 0, 32                     => 0xffff_ffff
  65_530, 4, 32                => 4_294_901_770
  0x0001_fffa, 0x7000_0004, 16 => 10
  0xffff_0005, 5, 16           => 0
}

test "a counter of any width gives the true time, whatever flags its register has" (
  start_ms: u32,
  scans: List<(u32, u32)>,
) {
  bits = each(1..=32)
  period_ms = Int(2).pow(bits)
  var true_ms = Int(start_ms), earlier = start_ms
  for (gap_ms, flags) in scans {
    elapsed_ms = gap_ms % period_ms
    true_ms += elapsed_ms
    later = u32(flags / period_ms * period_ms + true_ms % period_ms)
    expect ms_between(earlier, later, CounterWidth(bits)) == elapsed_ms
    earlier = later
  }
}

test "a width that's outside 1 to 32 panics" {
  bits = each(-1, 0, 33, 64)
  expect CounterWidth.of(bits) is none
  sim.allow_panics(1)
  expect tasks.isolated(() => ms_between(1, 0, CounterWidth(bits))) fails tasks.StopReport {
    reason: :panic,
    ..,
  }
}

test "a negative rate limit panics" {
  limit = each(Fixed { raw: -1 }, Fixed(-2), Fixed.min_value())
  sim.allow_panics(1)
  expect tasks.isolated(() => RateLimiter(limit)) fails tasks.StopReport { reason: :panic, .. }
}

test "limits that are the wrong way round panic" {
  low = each(Fixed { raw: 1 }, Fixed.max_value())
  sim.allow_panics(1)
  expect tasks.isolated(() => Limits { low, high: Fixed.zero() }) fails tasks.StopReport {
    reason: :panic,
    ..,
  }
}

test "a skip band that's the wrong way round panics" {
  sim.allow_panics(1)
  (low, high) = each((Fixed(35), Fixed(30)), (Fixed { raw: 1 }, Fixed.zero()))
  expect tasks.isolated(() => {
    RateLimiter(Fixed(10), skip_band: Limits { low, high })
  }) fails tasks.StopReport { reason: :panic, .. }
}

test "README.md's example gives the values that it shows" {
  percent = Limits { low: Fixed(0), high: Fixed(100) }
  var ramp = RateLimiter(Fixed(2), start: Fixed(20))
  var heater = Pid(PidSettings { kp: Fixed(4), ki: Fixed.ratio(1, 10), output_limits: percent })
  var alarm = OnDelay(60_000)

  elapsed_ms = ms_between(65_280, 244, width: 16)
  temperature = Fixed.ratio(185, 10)
  setpoint = ramp.update(elapsed_ms, Fixed(180))
  power = heater.update(elapsed_ms, setpoint, temperature)
  is_stuck = alarm.update(elapsed_ms, power == percent.high)
  expect "{elapsed_ms} {setpoint} {power} {is_stuck}" == "500 21 10.125 false"

  expect heater.advance(7200, 500, setpoint, temperature) == Fixed(100)
  expect heater.integral() == Fixed(90)
}

test "a start, a gain or a filter that's left out is 0" {
  widest = Limits.widest()
  zero = Fixed.zero()
  expect Integrator(Fixed(1), widest) == Integrator(Fixed(1), widest, start: zero)
  expect RateLimiter(Fixed(1)) == RateLimiter(Fixed(1), start: zero)

  pid = Pid(PidSettings { kp: Fixed(1), output_limits: widest })
  expect pid.integral() == zero and pid.ki() == zero and pid.kd == zero and pid.filter_ms() == 0
}

test "a rate limiter's skip band can be read back, and there's none unless it's given" (
  band: Limits,
  start: Fixed,
) {
  limiter = RateLimiter(Fixed(1), start, skip_band: band)
  expect limiter.skip_band == band and limiter.output() == start
  expect RateLimiter(Fixed(1), start).skip_band is none
}

test "the balance time is 10 s unless it's set, and there's no balance at first" {
  pid = Pid(PidSettings { kp: Fixed(1), output_limits: Limits.widest() })
  expect pid.balance_ms == 10_000 and pid.balance() == Fixed.zero()
}

// The next four would run out of time if `advance` took its scans singly, for any input.
test "timers advance over the most scans at once" (
  delay_ms: u32,
  elapsed_ms: u32,
  first: Bool,
  input: Bool,
) {
  var on = OnDelay(delay_ms), off = OffDelay(delay_ms)
  _ = on.update(0, first)
  _ = off.update(0, first)
  expect on.advance(most_scans, 2, input) == input and off.advance(most_scans, 2, input) == input

  // Scans of 0 ms only end a delay of 0.
  has_lasted = elapsed_ms > 0 or delay_ms == 0
  other = not input
  _ = on.update(0, other)
  _ = off.update(0, other)
  expect on.advance(most_scans, elapsed_ms, other) == (other and has_lasted)
  expect off.advance(most_scans, elapsed_ms, other) == (other or not has_lasted)
}

test "an integrator advances over the most scans at once" (
  gain: Fixed,
  limits: Limits,
  start: Fixed,
  elapsed_ms: u32,
  input: Fixed,
) {
  var often = Integrator(gain, limits, start), once = Integrator(gain, limits, start)
  var many = copy often, long = copy often
  expect often.advance(most_scans, 1, input) == once.update(most_scans, input)
  expect many.advance(most_scans, elapsed_ms, input) == long.advance(elapsed_ms, most_scans, input)
}

test "a rate limiter advances over the most scans at once" (
  limit: u32,
  start: Fixed,
  elapsed_ms: u32,
  input: Fixed,
) {
  // This limit is a whole number of steps in each scan, so nothing is rounded.
  var often = RateLimiter(Fixed { raw: Int(limit) * 1000 }, start), once = copy often
  var many = copy often, long = copy often
  expect often.advance(most_scans, 1, input) == once.update(most_scans, input)
  expect many.advance(most_scans, elapsed_ms, input) == long.advance(elapsed_ms, most_scans, input)
}

test "a PID advances over the most scans at once" (
  settings: PidSettings,
  elapsed_ms: u32,
  setpoint: Fixed,
  first: Fixed,
  measurement: Fixed,
) {
  // A long filter rightly takes many single scans.
  var pid = Pid(PidSettings { ..settings, filter_ms: settings.filter_ms % 8 })
  _ = pid.update(elapsed_ms, setpoint, first)
  _ = pid.advance(most_scans, elapsed_ms, setpoint, measurement)
  expect pid.derivative == Fixed.zero()
}
