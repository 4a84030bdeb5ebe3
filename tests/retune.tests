// Giving a running PID new settings.

import blocks { Fixed, Limits, Pid, PidSettings }
import ./helpers { baking, oven, percent, state, step }

// New gains, filters and balance times.

test "a new kp goes into the balance, whose fade goes on as it began" {
  var pid = Pid(oven, start: Fixed(40))
  expect pid.update(0, baking, Fixed(175)) == Fixed(70)
  pid.retune(PidSettings { ..oven, kp: Fixed(10) })
  expect state(pid) == "70 40 -20"
  pid.retune(PidSettings { ..oven, kp: Fixed(20) })
  expect state(pid) == "70 40 -70"
  _ = pid.update(5000, baking, Fixed(175))
  expect state(pid) == "100 40 -35"
  pid.retune(PidSettings { ..oven, kp: Fixed(20), balance_ms: 60_000 })
  _ = pid.update(5000, baking, Fixed(175))
  expect state(pid) == "100 40 0"
}

test "a new kd changes the derivative at once, and the balance makes up for it" {
  var pid = Pid(PidSettings { ..oven, kd: Fixed(10) })
  _ = pid.update_manual(1000, baking, Fixed(175), position: Fixed(40))
  _ = pid.update_manual(1000, baking, Fixed(176), position: Fixed(40))
  _ = pid.update(1000, baking, Fixed(177))
  pid.retune(PidSettings { ..oven, kd: Fixed(20) })
  expect state(pid) == "33.375 16.375 19" and pid.derivative == Fixed(-20)
}

test "a new filter carries on from the slope and the remembered measurement" {
  var pid = Pid(PidSettings { ..oven, kd: Fixed(1) })
  _ = pid.update(1000, baking, Fixed(170))
  _ = pid.update(1000, baking, Fixed(172))
  _ = pid.update(0, baking, Fixed(175))
  pid.retune(PidSettings { ..oven, kd: Fixed(1), filter_ms: 1000 })
  expect pid.derivative == Fixed(-2)
  _ = pid.update(1000, baking, Fixed(176))
  expect pid.derivative == Fixed(-3)
}

test "a balance that changes then fades over the new time" {
  var pid = Pid(oven)
  _ = pid.update_manual(100, baking, Fixed(170), position: Fixed(40))
  _ = pid.update(5000, baking, Fixed(170))
  expect state(pid) == "56.25 6.25 -10"
  pid.retune(PidSettings { ..oven, kp: Fixed(8), ki: Fixed(0), balance_ms: 20_000 })
  expect state(pid) == "56.25 6.25 -30"
  _ = pid.update(16_000, baking, Fixed(170))
  expect state(pid) == "80.25 6.25 -6"
}

test "before the first scan, there's no error or slope to work from" {
  var pid = Pid(oven, start: Fixed(40))
  clamp = Limits { low: Fixed(0), high: Fixed(10) }
  pid.retune(PidSettings { ..oven, kp: Fixed(20), kd: Fixed(5), integral_limits: clamp })
  expect state(pid) == "40 10 30" and pid.proportional == Fixed(0) and pid.derivative == Fixed(0)
}

test "the last error is kept, even when kp hides it" {
  kp = each(Fixed(0), Fixed.max_value())
  var pid = Pid(PidSettings { ..oven, kp })
  _ = pid.update(0, baking, Fixed(175))
  pid.retune(oven)
  expect pid.proportional == Fixed(30)
}

// New limits.

test "a pinned output stays put, and new limits move it no further than they must" {
  var pid = Pid(oven)
  _ = pid.update(100, baking, Fixed(130))
  expect state(pid) == "100 0 0"
  pid.retune(PidSettings { ..oven, kp: Fixed(3) })
  expect state(pid) == "100 0 0"

  gentle = PidSettings { ..oven, kp: Fixed(1) }
  pid.retune(gentle)
  expect state(pid) == "100 0 50"
  pid.retune(PidSettings { ..gentle, output_limits: Limits { low: Fixed(0), high: Fixed(45) } })
  expect state(pid) == "45 0 50"
  pid.retune(gentle)
  expect state(pid) == "45 0 -5"
}

test "lowering the low limit while it's far too hot doesn't fill the integral" {
  var pid = Pid(PidSettings { ..oven, output_limits: Limits { low: Fixed(1), high: Fixed(100) } })
  expect pid.update(100, Fixed(60), Fixed(180)) == Fixed(1)
  pid.retune(oven)
  expect state(pid) == "1 1 720"
  expect pid.update(100, Fixed(60), Fixed(180)) == Fixed(0)
}

test "the integral only drops its fraction of a step if its clamp moves it" {
  slow = PidSettings { kp: Fixed(1), ki: Fixed(1), output_limits: percent }

  (start, kp, low, has_fraction) =
    each((5, 1, 0, true), (5, 2, 0, true), (0, 2, 0, true), (5, 1, 6, false))
  var pid = Pid(slow, start: Fixed(start))
  _ = pid.update(999, step, Fixed(0))
  integral_limits = Limits { low: Fixed(low), high: Fixed(100) }
  pid.retune(PidSettings { ..slow, kp: Fixed(kp), integral_limits, balance_ms: 5000 })
  integral = pid.integral()
  _ = pid.update(1, step, Fixed(0))
  expect pid.integral() == if has_fraction { integral.plus(step) } else { integral }
}

// Settings that are undone, or sent again.

test "undoing a retune undoes it" {
  var pid = Pid(oven, start: Fixed(10))
  expect pid.update(0, baking, Fixed(175)) == Fixed(40)
  pid.retune(PidSettings { ..oven, kp: Fixed(60) })
  expect state(pid) == "40 10 -270"
  pid.retune(oven)
  expect state(pid) == "40 10 0"
  expect "{pid.update(10_000, baking, Fixed(175))}" == "46.25"
}

test "undoing a retune at a limit can leave a balance, which fades" {
  var pid = Pid(oven)
  expect pid.update(100, baking, Fixed(130)) == Fixed(100)
  pid.retune(PidSettings { ..oven, kp: Fixed(1) })
  pid.retune(oven)
  expect state(pid) == "100 0 50"
  expect pid.update(10_000, baking, Fixed(130)) == Fixed(100)
  expect state(pid) == "100 0 0"
}

test "a panel can send the same settings in every scan" {
  settings = PidSettings { ..oven, kd: Fixed(10), filter_ms: 500 }
  var pid = Pid(settings)
  _ = pid.update_manual(100, baking, Fixed(150), position: Fixed(40))
  var undisturbed = copy pid
  for scan in 0..2000 {
    pid.retune(settings)
    temperature = Fixed.ratio(6000 + scan, 40)
    expect pid.update(7, baking, temperature) == undisturbed.update(7, baking, temperature)
    expect pid == undisturbed
  }
}
