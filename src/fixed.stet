// The fixed-point number that all of the blocks use, and its saturating arithmetic.

// A Fixed has 32 bits on each side of its binary point (Q32.32). A step is its smallest change.
const steps_per_unit = 1 << 32

// Times are in milliseconds, and rates are per second.
pub const ms_per_second = 1000

// The number raw / 2^32. It runs from -2,147,483,648 to just under 2,147,483,648.
pub data Fixed { raw: Int }

Fixed is Ordered

pub fn Fixed.zero() -> Fixed { Fixed { raw: 0 } }
pub fn Fixed.min_value() -> Fixed { Fixed { raw: Int.min_value() } }
pub fn Fixed.max_value() -> Fixed { Fixed { raw: Int.max_value() } }

// Returns a whole number, as in `Fixed(180)`.
pub fn Fixed.new(whole: Int) -> Fixed {
  claim result.raw == saturated(whole * (1 << 32))

  saturate(i128(whole) * steps_per_unit)
}

// Returns the number that's nearest to a fraction, so `Fixed.ratio(215, 10)` is 21.5. A denominator
// of 0 is treated as it is by `divided_by`.
pub fn Fixed.ratio(numerator: Int, denominator: Int) -> Fixed {
  claim if denominator != 0 {
    result.raw == saturated(nearest(numerator * (1 << 32), denominator))
  } else {
    result.raw == saturated(numerator.sign() * (1 << 64))
  }

  scaled = i128(numerator) * steps_per_unit
  if denominator == 0 { return saturate(scaled * steps_per_unit) }
  saturate(divide_to_nearest(scaled, denominator))
}

// Returns the nearest whole number of 1 / per_unit, so `to_int(10)` of 21.5 is 215.
pub fn Fixed.to_int(self, per_unit: Int = 1) -> Int {
  claim result == saturated(nearest(@raw * per_unit, 1 << 32))

  saturate(divide_to_nearest(i128(@raw) * per_unit, steps_per_unit)).raw
}

pub fn Fixed.plus(self, other: Fixed) -> Fixed {
  claim result.raw == saturated(@raw + other.raw)

  Fixed { raw: @raw.saturating_add(other.raw) }
}

pub fn Fixed.minus(self, other: Fixed) -> Fixed {
  claim result.raw == saturated(@raw - other.raw)

  Fixed { raw: @raw.saturating_sub(other.raw) }
}

pub fn Fixed.negated(self) -> Fixed {
  claim result.raw == saturated(-@raw)

  Fixed.zero().minus(self)
}

pub fn Fixed.abs(self) -> Fixed {
  claim result.raw == saturated(max(@raw, -@raw))

  if @raw < 0 { @negated() } else { self }
}

pub fn Fixed.times(self, other: Fixed) -> Fixed {
  claim result.raw == saturated(nearest(@raw * other.raw, 1 << 32))

  // An overflow never flips the sign.
  claim if (@raw < 0) == (other.raw < 0) { result.raw >= 0 } else { result.raw <= 0 }

  saturate(divide_to_nearest(i128(@raw) * other.raw, steps_per_unit))
}

// Dividing by 0 saturates on the side of the dividend's sign, and 0 / 0 is 0.
pub fn Fixed.divided_by(self, divisor: Fixed) -> Fixed {
  claim if divisor.raw != 0 {
    result.raw == saturated(nearest(@raw * (1 << 32), divisor.raw))
  } else {
    result.raw == saturated(@raw.sign() * (1 << 64))
  }

  Fixed.ratio(@raw, divisor.raw)
}

// Rounds to nine decimal places. This builds a Text, so keep it out of the scan cycle.
Fixed is Shown {
  fn text(self) -> Text {
    billionths = @to_int(1_000_000_000)
    sign = if billionths < 0 { "-" } else { "" }
    whole = (billionths / 1_000_000_000).abs()
    fraction = (billionths % 1_000_000_000).abs()
    "{sign}{whole}.{fraction.zero_pad(9)}".without_trailing_zeros()
  }
}

// Narrows an exact number of steps to a Fixed.
pub inline fn saturate(steps: i128) -> Fixed {
  claim result.raw == saturated(steps)

  // One test of whether it fits is much quicker than a 128-bit clamp.
  low_bits = Int.wrap(steps)
  if low_bits == steps { return Fixed { raw: low_bits } }
  if steps < 0 { Fixed.min_value() } else { Fixed.max_value() }
}

inline fn divide_to_nearest(dividend: i128, divisor: Int) -> i128 {
  proved require divisor != 0 and -(1 << 126) <= dividend <= 1 << 126
  claim result == nearest(dividend, divisor)

  half = i128(divisor).abs() / 2
  (if dividend < 0 { dividend - half } else { dividend + half }) / divisor
}

// What it means to saturate: an exact result is kept if it fits, and is otherwise the nearer bound.
pub spec fn saturated(exact: Int) -> Int { max(-(1 << 63), min(exact, (1 << 63) - 1)) }

// The whole number that's nearest to a quotient. A tie goes away from 0, so that rounding favors
// neither sign.
pub spec fn nearest(dividend: Int, divisor: Int) -> Int {
  require divisor != 0
  claim 2 * (result * divisor - dividend).abs() <= divisor.abs()
  claim if 2 * (result * divisor - dividend).abs() == divisor.abs() {
    (result * divisor).abs() > dividend.abs()
  }

  half = divisor.abs() / 2
  (if dividend < 0 { dividend - half } else { dividend + half }) / divisor
}
