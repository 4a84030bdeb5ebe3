// The values in README.md's examples. The lagging valve's are in flow_loop.tests, and
// test/readme.sh runs the examples' own text.

import blocks { Fixed, Limits, OnDelay, Pid, PidSettings, RateLimiter, ms_between }
import ./helpers { baking, oven, percent, shaky, state }

test "README.md's first example gives the values that it shows" {
  var ramp = RateLimiter(Fixed(2), start: Fixed(20))
  var heater = Pid(PidSettings { kp: Fixed(4), ki: Fixed.ratio(1, 10), output_limits: percent })
  var alarm = OnDelay(60_000)

  elapsed_ms = ms_between(65_280, 244, width: 16)
  temperature = Fixed.ratio(185, 10)
  setpoint = ramp.update(elapsed_ms, Fixed(180))
  power = heater.update(elapsed_ms, setpoint, temperature)
  is_stuck = alarm.update(elapsed_ms, power == percent.high)
  expect "{elapsed_ms} {setpoint} {power} {is_stuck}" == "500 21 10.125 false"

  expect heater.advance(7200, 500, setpoint, temperature) == Fixed(100)
  expect heater.integral() == Fixed(90)
}

test "README.md's handover and retune give the values that it shows" {
  var heater = Pid(oven)
  expect heater.update_manual(100, baking, Fixed(175), position: Fixed(40)) == Fixed(40)
  _ = heater.update(1000, baking, Fixed(175))
  expect state(heater) == "40.625 10.625 0"
  heater.retune(PidSettings { ..oven, kp: Fixed(10) })
  expect state(heater) == "40.625 10.625 -20"
}

test "README.md's fan gives the values that it shows" {
  var fan = RateLimiter(Fixed(10), start: Fixed(20), skip_band: shaky)
  expect fan.advance(3, 500, Fixed(32)) == Fixed(30)
  expect fan.update(1000, Fixed(37)) == Fixed(37)
  expect fan.update(1000, Fixed(32)) == Fixed(35)
  expect fan.update(100, Fixed(20)) == Fixed(34)
  expect fan.advance(4, 100, Fixed(20)) == Fixed(30)
}
