// An integrator with a clamp.

import ./fixed { Fixed, ms_per_second }
import ./limits { Limits }

// Adds up gain × input × seconds, and stops at its limits.
pub type Integrator {
  // How much the value changes in a second, for an input of 1.
  pub readonly gain: Fixed,
  pub readonly limits: Limits,
  // The value, in thousandths of a step. A rate times a number of milliseconds is a whole number of
  // those, so the total never has to be rounded, and short scans lose nothing.
  internal readonly total: i128,
}
  // Nothing is stored past the clamp, not even a fraction of a step.
  claim @limits.low.raw * 1000 <= @total <= @limits.high.raw * 1000

Integrator is Equal

// A start that's outside the limits is clamped to them.
pub fn Integrator.new(gain: Fixed, limits: Limits, start: Fixed = Fixed.zero()) -> Integrator {
  claim result.gain == gain and result.limits == limits and result.output() == limits.clamp(start)
  claim result.total == limits.clamp(start).raw * 1000

  Integrator { gain, limits, total: thousandths(limits.clamp(start)) }
}

// Returns the accumulated value, rounded toward 0.
pub fn Integrator.output(self) -> Fixed {
  claim result.raw == @total / 1000
  claim @limits.low.raw <= result.raw <= @limits.high.raw

  Fixed { raw: Int(@total / ms_per_second) }
}

// Sets the value, which is clamped to the limits.
pub fn Integrator.reset(edit self, value: Fixed) {
  claim @gain == old @gain and @limits == old @limits and @output() == @limits.clamp(value)

  // Nothing from before is kept, not even a fraction of a step.
  claim self == Integrator(old @gain, old @limits, value)
  claim never allocates
  claim never frees

  @total = thousandths(@limits.clamp(value))
}

// Keeps the value, with its fraction of a step, as far as the new limits allow.
internal fn Integrator.retune(edit self, gain: Fixed, limits: Limits) {
  claim @gain == gain and @limits == limits
  claim @total == max(limits.low.raw * 1000, min(old @total, limits.high.raw * 1000))

  total = @total.clamp(thousandths(limits.low), thousandths(limits.high))
  self = Integrator { gain, limits, total }
}

// Runs one scan, and returns the output.
pub fn Integrator.update(edit self, elapsed_ms: u32, input: Fixed) -> Fixed {
  spec sum = old @total + (old @gain).times(input).raw * elapsed_ms

  claim @total == max(@limits.low.raw * 1000, min(sum, @limits.high.raw * 1000))
  claim @gain == old @gain and @limits == old @limits and result == @output()
  claim @limits.low.raw <= result.raw <= @limits.high.raw
  claim never allocates
  claim never frees

  @accumulate(elapsed_ms, input, @limits)
  @output()
}

// Runs many identical scans in constant time, and returns the output.
pub fn Integrator.advance(edit self, scans: u32, elapsed_ms: u32, input: Fixed) -> Fixed {
  claim same as Integrator.scan_by_scan
  claim never allocates
  claim never frees

  spec change = @gain.times(input).raw * elapsed_ms
  prove every i in 0..Int(scans) + 1 {
    Integrator.scan_by_scan.after(i).self.gain == @gain
      and Integrator.scan_by_scan.after(i).self.limits == @limits
      and Integrator.scan_by_scan.after(i).self.total
        == max(@limits.low.raw * 1000, min(@total + i * change, @limits.high.raw * 1000))
  }

  @accumulate(u64(scans) * elapsed_ms, input, @limits)
  @output()
}

fn Integrator.scan_by_scan(edit self, scans: u32, elapsed_ms: u32, input: Fixed) -> Fixed {
  for _ in 0..scans { _ = @update(elapsed_ms, input) }
  @output()
}

// Integrates for a time, and also stops at the ends of a window. If the value is already outside
// the window, it can move toward it, but isn't pulled there.
internal inline fn Integrator.accumulate(edit self, time_ms: u64, input: Fixed, window: Limits) {
  change = i128(@gain.times(input).raw) * time_ms
  if change >= 0 {
    room = thousandths(min(@limits.high, window.high)) - @total
    if room > 0 { @total += min(change, room) }
  } else {
    room = thousandths(max(@limits.low, window.low)) - @total
    if room < 0 { @total += max(change, room) }
  }
}

inline fn thousandths(value: Fixed) -> i128 { i128(value.raw) * ms_per_second }
