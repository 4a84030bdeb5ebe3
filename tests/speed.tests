// Each of these would run out of time if `advance` took all of its scans singly. Those for a skip
// band are with its other tests.

import blocks { Fixed, Integrator, Limits, OffDelay, OnDelay, Pid, PidSettings, RateLimiter }
import ./helpers { baking, most_scans, oven, percent }

test "timers advance over the most scans at once" (
  delay_ms: u32,
  elapsed_ms: u32,
  first: Bool,
  input: Bool,
) {
  var on = OnDelay(delay_ms), off = OffDelay(delay_ms)
  _ = on.update(0, first)
  _ = off.update(0, first)
  expect on.advance(most_scans, 2, input) == input and off.advance(most_scans, 2, input) == input

  // Scans of 0 ms only end a delay of 0.
  has_lasted = elapsed_ms > 0 or delay_ms == 0
  other = not input
  _ = on.update(0, other)
  _ = off.update(0, other)
  expect on.advance(most_scans, elapsed_ms, other) == (other and has_lasted)
  expect off.advance(most_scans, elapsed_ms, other) == (other or not has_lasted)
}

test "an integrator advances over the most scans at once" (
  gain: Fixed,
  limits: Limits,
  start: Fixed,
  elapsed_ms: u32,
  input: Fixed,
) {
  var often = Integrator(gain, limits, start), once = Integrator(gain, limits, start)
  var many = copy often, long = copy often
  expect often.advance(most_scans, 1, input) == once.update(most_scans, input)
  expect many.advance(most_scans, elapsed_ms, input) == long.advance(elapsed_ms, most_scans, input)
}

test "a rate limiter advances over the most scans at once" (
  limit: u32,
  start: Fixed,
  elapsed_ms: u32,
  input: Fixed,
) {
  // This limit is a whole number of steps in each scan, so nothing is rounded.
  var often = RateLimiter(Fixed { raw: Int(limit) * 1000 }, start), once = copy often
  var many = copy often, long = copy often
  expect often.advance(most_scans, 1, input) == once.update(most_scans, input)
  expect many.advance(most_scans, elapsed_ms, input) == long.advance(elapsed_ms, most_scans, input)
}

test "a PID advances over the most scans at once" (
  settings: PidSettings,
  elapsed_ms: u32,
  setpoint: Fixed,
  first: Fixed,
  measurement: Fixed,
) {
  // A long filter rightly takes many single scans.
  var pid = Pid(PidSettings { ..settings, filter_ms: settings.filter_ms % 8 })
  _ = pid.update(elapsed_ms, setpoint, first)
  _ = pid.advance(most_scans, elapsed_ms, setpoint, measurement)
  expect pid.derivative == Fixed.zero()
}

test "a filtered PID advances over the most scans, whether or not they take any time" {
  heater = PidSettings { kp: Fixed(2), ki: Fixed(1), kd: Fixed(5), output_limits: percent }
  var pid = Pid(PidSettings { ..heater, filter_ms: 1000 })
  _ = pid.update(10, Fixed(50), Fixed(0))
  expect pid.advance(most_scans, 10, Fixed(50), Fixed(20)) == Fixed(100)
  expect pid.derivative == Fixed.zero() and pid.integral() >= Fixed(40)
  _ = pid.update(10, Fixed(50), Fixed(60))
  expect pid.advance(most_scans, 0, Fixed(50), Fixed(70)) == Fixed(0)
}

test "a freezer advances as quickly, though its gains and its measurement are negative" {
  cooler = PidSettings { kp: Fixed(-2), ki: Fixed(-1), kd: Fixed(-5), output_limits: percent }
  var pid = Pid(PidSettings { ..cooler, filter_ms: 1000 })
  _ = pid.update(10, Fixed(-20), Fixed(-19))
  expect pid.advance(most_scans, 10, Fixed(-20), Fixed(-18)) == Fixed(100)
  expect pid.derivative == Fixed.zero() and pid.integral() == Fixed(96)
}

// This would take minutes if it waited for the balance time to pass.
test "advancing is quick while a balance can't fade, or once there's none" {
  var pid = Pid(PidSettings { ..oven, balance_ms: u32.max_value() })
  _ = pid.update_manual(100, baking, Fixed(170), position: Fixed(40))
  expect pid.advance(most_scans, 0, baking, Fixed(170)) == Fixed(40)

  // These leave no balance, and one of a single step.
  position = each(Fixed(60), Fixed { raw: Fixed(60).raw - 1 })
  _ = pid.update_manual(100, baking, Fixed(170), position)
  expect pid.advance(most_scans, 1, baking, Fixed(170)) == Fixed(100)
}

test "the most manual scans are quick, whatever the balance" (
  settings: PidSettings,
  elapsed_ms: u32,
  setpoint: Fixed,
  first: Fixed,
  measurement: Fixed,
  position: Fixed,
) {
  // A long filter rightly takes many single scans.
  var pid = Pid(PidSettings { ..settings, filter_ms: settings.filter_ms % 8 })
  _ = pid.update_manual(elapsed_ms, setpoint, first, position)
  output = pid.advance_manual(most_scans, elapsed_ms, setpoint, measurement, position)
  expect output == settings.output_limits.clamp(position) and pid.derivative == Fixed.zero()
}
