// What the tests here and in src/ share. It has no tests of its own.

import blocks { Fixed, Limits, Pid, PidSettings }

pub const step = Fixed { raw: 1 }
pub const most_scans = u32.max_value()
pub const percent = Limits { low: Fixed(0), high: Fixed(100) }

// An oven's heater, and its usual setpoint.
pub const oven = PidSettings { kp: Fixed(6), ki: Fixed.ratio(1, 8), output_limits: percent }
pub const baking = Fixed(180)

// The band of speeds over which a fan shakes.
pub const shaky = Limits { low: Fixed(30), high: Fixed(35) }

// The output, the integral and the balance.
pub fn state(pid: Pid) -> Text { "{pid.output()} {pid.integral()} {pid.balance()}" }
