// The range that an integrator or an output is clamped to.

import ./fixed { Fixed }

// Both ends are included.
pub data Limits { low: Fixed, high: Fixed } where low.raw <= high.raw

// Returns none if the ends are the wrong way round, as they may be when an operator enters them.
pub fn Limits.of(low: Fixed, high: Fixed) -> Limits? {
  claim if result is some(limits) {
    limits.low == low and limits.high == high
  } else {
    low.raw > high.raw
  }

  if low <= high { Limits { low, high } } else { none }
}

// Returns the limits that every Fixed is within.
pub fn Limits.widest() -> Limits { Limits { low: Fixed.min_value(), high: Fixed.max_value() } }

pub fn Limits.clamp(self, value: Fixed) -> Fixed {
  claim result.raw == max(@low.raw, min(value.raw, @high.raw))

  Fixed { raw: value.raw.clamp(@low.raw, @high.raw) }
}
