// The filtered rate of change that a PID's derivative term is made from.

part slope_proofs

import ./fixed { Fixed, ms_per_second, saturate, saturated }

// A sensor's reading moves in jumps, and each would look like a steep slope in a short scan. So the
// slope goes through a first-order low-pass filter.
pub type Slope {
  // The filter's time constant, or 0 for no filter.
  pub readonly filter_ms: u32,
  pub readonly per_second: Fixed,
  // The reading that the next one is compared with.
  pub readonly previous: Fixed?,
}

Slope is Equal

pub fn Slope.new(filter_ms: u32) -> Slope {
  Slope { filter_ms, per_second: Fixed.zero(), previous: none }
}

// Keeps the slope and the last reading.
pub fn Slope.set_filter(edit self, filter_ms: u32) { @filter_ms = filter_ms }

pub inline fn Slope.update(edit self, elapsed_ms: u32, reading: Fixed) {
  claim @is_after_scan(old self, elapsed_ms, reading)

  // The filter never invents a slope. It only gets steeper in the direction that the reading moved.
  claim if old @previous is some(previous) and reading.raw <= previous.raw {
    @per_second.raw <= max(old @per_second.raw, 0)
  }

  claim if old @previous is some(previous) and reading.raw >= previous.raw {
    @per_second.raw >= min(old @per_second.raw, 0)
  }

  previous = @previous else {
    @previous = reading
    return
  }

  // A change in no time has no slope, so it's left for the next scan to see.
  if elapsed_ms == 0 { return }

  // This is the mean of the old slope and this scan's, weighted by filter_ms and elapsed_ms. It
  // rounds toward 0, so that the slope of a steady reading dies away completely.
  rise = i128(reading.raw) - previous.raw
  weighted_sum = i128(@per_second.raw) * @filter_ms + rise * ms_per_second
  @per_second = saturate(weighted_sum / (Int(@filter_ms) + elapsed_ms))
  @previous = reading
}

// Returns true only if this scan would change nothing, however often it's repeated.
pub fn Slope.is_settled(self, elapsed_ms: u32, reading: Fixed) -> Bool {
  @previous is some(previous)
    and (elapsed_ms == 0 or (previous == reading and @per_second.raw == 0))
}

// Whether this is what one scan makes of `before`.
pub spec fn Slope.is_after_scan(self, before: Slope, elapsed_ms: u32, reading: Fixed) -> Bool {
  if @filter_ms != before.filter_ms { return false }
  previous = before.previous else return @previous == reading and @per_second == before.per_second
  if elapsed_ms == 0 { return self == before }

  weighted_sum = before.per_second.raw * @filter_ms + (reading.raw - previous.raw) * 1000
  @previous == reading and @per_second.raw == saturated(weighted_sum / (@filter_ms + elapsed_ms))
}

// A slope has settled after this many identical scans, whatever came before.
pub spec fn most_scans_to_settle(filter_ms: Int, elapsed_ms: Int) -> Int {
  if filter_ms == 0 or elapsed_ms == 0 { 2 } else { 64 * (filter_ms / elapsed_ms + 2) }
}
