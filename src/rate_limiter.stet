// A rate limiter, which turns a jump into a ramp.

import ./fixed { Fixed, ms_per_second }
import ./limits { Limits }

// Moves its output toward its input, no faster than its limit.
pub type RateLimiter {
  // The most that the output may rise or fall in a second.
  pub readonly limit: Fixed,
  // The output doesn't rest strictly between these edges.
  pub readonly skip_band: Limits?,
  value: Fixed,
} where limit.raw >= 0

RateLimiter is Equal

pub fn RateLimiter.new(
  limit: Fixed,
  start: Fixed = Fixed.zero(),
  skip_band: Limits? = none,
) -> RateLimiter {
  require limit.raw >= 0
  claim result.limit == limit and result.skip_band == skip_band and result.output() == start

  RateLimiter { limit, skip_band, value: start }
}

pub fn RateLimiter.output(self) -> Fixed { @value }

// Runs one scan, and returns the output.
pub fn RateLimiter.update(edit self, elapsed_ms: u32, input: Fixed) -> Fixed {
  spec before = old @value.raw
  spec goal = (old self).goal(input)

  // It never moves by more than its limit times the elapsed time, not even by rounding.
  claim (result.raw - before).abs() * 1000 <= @limit.raw * elapsed_ms

  // It never moves away from its goal, or past it.
  claim min(before, goal) <= result.raw <= max(before, goal)

  // It only stops short of its goal if one more step would break the limit.
  claim result.raw == goal or ((result.raw - before).abs() + 1) * 1000 > @limit.raw * elapsed_ms
  claim @limit == old @limit and @skip_band == old @skip_band and result == @output()
  claim never allocates
  claim never frees

  @value = move_toward(@value, @target(input), @steps_allowed(elapsed_ms))
  @value
}

// Runs many identical scans in constant time, and returns the output.
pub fn RateLimiter.advance(edit self, scans: u32, elapsed_ms: u32, input: Fixed) -> Fixed {
  claim same as RateLimiter.scan_by_scan
  claim never allocates
  claim never frees

  steps = @steps_allowed(elapsed_ms)
  target = @target(input)
  prove every i in 0..Int(scans) + 1 {
    RateLimiter.scan_by_scan.after(i).self.limit == @limit
      and RateLimiter.scan_by_scan.after(i).self.skip_band == @skip_band
      and RateLimiter.scan_by_scan.after(i).self.value.raw
        == max(@value.raw - i * steps, min(target.raw, @value.raw + i * steps))
  }

  @value = move_toward(@value, target, steps * scans)
  @value
}

fn RateLimiter.scan_by_scan(edit self, scans: u32, elapsed_ms: u32, input: Fixed) -> Fixed {
  for _ in 0..scans { _ = @update(elapsed_ms, input) }
  @output()
}

// Moving toward an edge only makes it the nearer one by more, so identical scans share a target.
inline fn RateLimiter.target(self, input: Fixed) -> Fixed {
  band = @skip_band else return input
  if band.low < input < band.high { nearer_edge(band, @value) } else { input }
}

inline fn nearer_edge(band: Limits, value: Fixed) -> Fixed {
  if i128(value.raw) - band.low.raw <= i128(band.high.raw) - value.raw {
    band.low
  } else {
    band.high
  }
}

// This rounds down, and the fraction isn't carried over, since the scan that spent it would break
// the limit.
inline fn RateLimiter.steps_allowed(self, elapsed_ms: u32) -> i128 {
  i128(@limit.raw) * elapsed_ms / ms_per_second
}

inline fn move_toward(value: Fixed, target: Fixed, steps: i128) -> Fixed {
  proved require 0 <= steps <= 1 << 126

  Fixed { raw: Int(i128(target.raw).clamp(value.raw - steps, value.raw + steps)) }
}

// Whether a value is inside the skip band. Its edges aren't.
pub spec fn RateLimiter.skips(self, value: Fixed) -> Bool {
  @skip_band is some(band) and band.low.raw < value.raw < band.high.raw
}

// Where the output should go, in steps. That's the input, unless it's inside the band. Then it's
// the edge that's nearer to the output, or the low one on a tie.
pub spec fn RateLimiter.goal(self, input: Fixed) -> Int {
  band = @skip_band else return input.raw
  if not @skips(input) { return input.raw }
  is_high_nearer = (band.high.raw - @value.raw).abs() < (band.low.raw - @value.raw).abs()
  if is_high_nearer { band.high.raw } else { band.low.raw }
}
