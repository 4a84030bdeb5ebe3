// A PID's manual scans, and the balance that they can leave.

import blocks { Fixed, Pid, PidSettings }
import ./helpers { baking, most_scans, oven, percent, step }

// Handing over.

test "an automatic scan carries on from a manual one's position" {
  var pid = Pid(oven)
  expect pid.update_manual(100, baking, Fixed(175), position: Fixed(40)) == Fixed(40)
  expect pid.integral() == Fixed(10) and pid.balance() == Fixed(0)
  expect pid.update(0, baking, Fixed(175)) == Fixed(40)
  expect "{pid.update(1000, baking, Fixed(175))}" == "40.625"
  expect pid.update_manual(100, baking, Fixed(175), position: Fixed(130)) == Fixed(100)
  expect pid.integral() == Fixed(70)
}

test "a cooler's negative gains hand over in the same way" {
  var pid = Pid(PidSettings { kp: Fixed(-6), ki: Fixed.ratio(-1, 8), output_limits: percent })
  _ = pid.update_manual(100, Fixed(4), Fixed(9), position: Fixed(40))
  expect pid.integral() == Fixed(10) and pid.balance() == Fixed(0)
  expect pid.update(1000, Fixed(4), Fixed(9)) == Fixed.ratio(40_625, 1000)
  expect pid.update_manual(100, Fixed(4), Fixed(0), position: Fixed(0)) == Fixed(0)
  expect pid.integral() == Fixed.ratio(10_625, 1000) and pid.balance() == Fixed(0)
}

test "with a ki of 0, a handover goes into the balance, and fades" {
  var pid = Pid(PidSettings { ..oven, ki: Fixed(0) })
  expect pid.update_manual(100, baking, Fixed(175), position: Fixed(40)) == Fixed(40)
  expect pid.integral() == Fixed(0) and pid.balance() == Fixed(10)
  expect pid.update(5000, baking, Fixed(175)) == Fixed(35)
  expect pid.update(5000, baking, Fixed(175)) == Fixed(30)
}

test "a manual scan drops the integral's fraction of a step, even if it doesn't otherwise move it" {
  var kept = Pid(PidSettings { ..oven, kp: Fixed(0), ki: Fixed(1) }, start: Fixed(5))
  _ = kept.update(999, step, Fixed(0))
  var dropped = copy kept
  _ = dropped.update_manual(0, step, Fixed(0), position: Fixed(5))
  expect kept.update(1, step, Fixed(0)) == Fixed(5).plus(step)
  expect dropped.update(1, step, Fixed(0)) == Fixed(5)
}

// The balance.

test "what doesn't fit in the integral's clamp becomes a balance, which fades" {
  var pid = Pid(oven)
  expect pid.update_manual(100, baking, Fixed(170), position: Fixed(40)) == Fixed(40)
  expect pid.integral() == Fixed(0) and pid.balance() == Fixed(-20)
  for expected in ["48.125 -15", "56.25 -10", "64.375 -5", "72.5 0"] {
    output = pid.update(2500, baking, Fixed(170))
    expect "{output} {pid.balance()}" == expected
  }
}

test "even with a balance time of 0, a scan of 0 ms doesn't bump the output" {
  var pid = Pid(PidSettings { ..oven, balance_ms: 0 })
  _ = pid.update_manual(100, baking, Fixed(170), position: Fixed(40))
  expect pid.update(0, baking, Fixed(170)) == Fixed(40)
  expect "{pid.update(1000, baking, Fixed(170))}" == "61.25"
}

test "a manual scan replaces the balance, and starts its fade again" {
  var pid = Pid(oven)
  _ = pid.update_manual(100, baking, Fixed(170), position: Fixed(40))
  _ = pid.update(7500, baking, Fixed(170))
  _ = pid.update_manual(60_000, baking, Fixed(170), position: Fixed(20))
  expect pid.balance() == Fixed(-40)
  _ = pid.update(2500, baking, Fixed(170))
  expect pid.balance() == Fixed(-30)
  _ = pid.update_manual(0, baking, Fixed(170), position: Fixed(70))
  expect pid.balance() == Fixed(0) and pid.integral() == Fixed(10)
}

test "the faded balance counts in judging whether the output is pinned" {
  var pid = Pid(oven)
  expect pid.update_manual(100, baking, Fixed(20), position: Fixed(0)) == Fixed(0)
  expect pid.balance() == Fixed(-960)
  expect pid.update(1000, baking, Fixed(20)) == Fixed(100)
  expect pid.balance() == Fixed(-864) and pid.integral() == Fixed(4)
  expect pid.advance(most_scans, 1, baking, Fixed(20)) == Fixed(100)
  expect pid.balance() == Fixed(0) and pid.integral() == Fixed(4)

  expect pid.advance_manual(most_scans, 1, baking, Fixed(175), position: Fixed(40)) == Fixed(40)
  expect pid.balance() == Fixed(0) and pid.integral() == Fixed(10)
}

test "a balance that's too large to read still holds the output exactly" {
  largest = Fixed.max_value()
  var pid = Pid(PidSettings { ..oven, kp: largest, kd: largest })
  expect pid.update_manual(1000, baking, Fixed(170), position: Fixed(40)) == Fixed(40)
  expect pid.update_manual(1000, baking, Fixed(160), position: Fixed(40)) == Fixed(40)
  expect pid.proportional == largest and pid.derivative == largest
  expect pid.integral() == Fixed(0) and pid.balance() == Fixed.min_value()
  expect pid.update(0, baking, Fixed(160)) == Fixed(40)
}

// Positions at a limit, or just off one.

test "at a limit, a manual scan only moves the integral if the output needs it" {
  var off = Pid(oven, start: Fixed(80)), full = Pid(oven, start: Fixed(40))
  _ = off.update_manual(100, Fixed(20), Fixed(180), position: Fixed(0))
  expect off.integral() == Fixed(80)
  _ = off.update_manual(100, Fixed(175), Fixed(180), position: Fixed(0))
  expect off.integral() == Fixed(30)

  expect full.update_manual(100, baking, Fixed(20), position: Fixed(100)) == Fixed(100)
  expect full.integral() == Fixed(40) and full.balance() == Fixed(0)
}

test "a heater that's held off in a hot oven stays off when it's handed back" {
  var pid = Pid(oven)
  expect pid.update_manual(100, Fixed(20), Fixed(180), position: Fixed(0)) == Fixed(0)
  expect pid.integral() == Fixed(0) and pid.balance() == Fixed(0)
  for _ in 0..600 { expect pid.update(100, Fixed(170), Fixed(180)) == Fixed(0) }
}

fn held_at_1_in_a_hot_oven() -> Pid {
  var pid = Pid(oven)
  _ = pid.update_manual(100, Fixed(20), Fixed(180), position: Fixed(1))
  pid
}

test "if no integral in its clamp can give the output, it goes to the end that comes nearest" {
  var pid = held_at_1_in_a_hot_oven()
  expect pid.integral() == Fixed(100) and pid.balance() == Fixed(861)
  expect pid.update(100, Fixed(170), Fixed(180)) == Fixed(100)
}

test "setting the new setpoint before handing back avoids that kick" {
  var pid = held_at_1_in_a_hot_oven()
  _ = pid.update_manual(100, Fixed(170), Fixed(180), position: Fixed(1))
  expect pid.integral() == Fixed(61) and pid.balance() == Fixed(0)
  expect pid.update(400, Fixed(170), Fixed(180)) == Fixed.ratio(1, 2)
}

// The derivative.

test "manual scans follow the slope, so the derivative doesn't jump afterward" {
  var pid = Pid(PidSettings { ..oven, kd: Fixed(10) })
  _ = pid.update_manual(1000, baking, Fixed(175), position: Fixed(40))
  _ = pid.update_manual(1000, baking, Fixed(176), position: Fixed(40))
  expect pid.derivative == Fixed(-10) and pid.integral() == Fixed(16)
  expect pid.balance() == Fixed(10)
  expect "{pid.update(1000, baking, Fixed(177))}" == "33.375"
}

test "a sensor's tick in the last manual scan leaves nothing behind once the balance has faded" {
  var pid = Pid(PidSettings { ..oven, kd: Fixed(10) })
  (setpoint, reading) = (Fixed(100), Fixed.ratio(1001, 10))
  _ = pid.update_manual(10, setpoint, Fixed(100), position: Fixed(40))
  _ = pid.update_manual(10, setpoint, reading, position: Fixed(40))
  expect pid.integral().to_int(100) == 4060 and pid.balance().to_int(100) == 10_000
  expect pid.update(0, setpoint, reading) == Fixed(40)
  expect pid.advance(6000, 10, setpoint, reading).to_int(100) == 3925
}
