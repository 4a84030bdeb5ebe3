// The loop that the tests in this folder start from.

import blocks { Fixed, Limits, PidSettings }

pub const percent = Limits { low: Fixed(0), high: Fixed(100) }
pub const oven = PidSettings { kp: Fixed(6), ki: Fixed.ratio(1, 8), output_limits: percent }
pub const baking = Fixed(180)
