// Why the slope of a steady reading soon dies away, however steep it was.

part of slope

// How many identical scans it takes, at most, before more of them change nothing.
pub spec fn Slope.scans_left(self, elapsed_ms: u32, reading: Fixed) -> Int {
  claim 0 <= result <= most_scans_to_settle(@filter_ms, elapsed_ms)

  if elapsed_ms == 0 {
    return if @previous is none { 1 } else { 0 }
  }

  if @previous != reading { return most_scans_to_settle(@filter_ms, elapsed_ms) }

  proof halves_in_time(@per_second.raw.abs(), @filter_ms, elapsed_ms, 63, 1)
  scans_to_decay(@per_second.raw.abs(), @filter_ms, elapsed_ms)
}

// Each scan of a slope that hasn't settled brings it closer.
pub proof fn one_scan_closer(before: Slope, after: Slope, elapsed_ms: u32, reading: Fixed) {
  require after.is_after_scan(before, elapsed_ms, reading)
  require not before.is_settled(elapsed_ms, reading)
  claim after.scans_left(elapsed_ms, reading) < before.scans_left(elapsed_ms, reading)

  if elapsed_ms > 0 {
    halves_in_time(after.per_second.raw.abs(), after.filter_ms, elapsed_ms, 63, 1)
  }
}

// How many scans it takes the filter to wear a slope of this many steps down to 0.
spec fn scans_to_decay(size: Int, filter_ms: Int, elapsed_ms: Int) -> Int {
  require size >= 0 and filter_ms >= 0 and elapsed_ms > 0
  decreases size
  claim result >= 0

  if size == 0 { return 0 }
  1 + scans_to_decay(size * filter_ms / (filter_ms + elapsed_ms), filter_ms, elapsed_ms)
}

// While a slope is at least 2^bits, each scan takes at least 2^bits / period off it. So it's under
// 2^bits after `scans` scans, and then loses a bit in every period.
proof fn halves_in_time(size: Int, filter_ms: Int, elapsed_ms: Int, bits: Int, scans: Int) {
  require size >= 0 and filter_ms >= 0 and elapsed_ms > 0 and 0 <= bits <= 63 and scans >= 0

  spec period = filter_ms / elapsed_ms + 2

  require (size - (1 << bits)) * period < scans * (1 << bits)
  decreases (bits, scans)

  claim scans_to_decay(size, filter_ms, elapsed_ms) <= scans + bits * period

  if size >= 1 << bits {
    spec next = size * filter_ms / (filter_ms + elapsed_ms)
    prove (size - next) * period >= size
    halves_in_time(next, filter_ms, elapsed_ms, bits, scans - 1)
  } else if size > 0 {
    halves_in_time(size, filter_ms, elapsed_ms, bits - 1, period)
  }
}
