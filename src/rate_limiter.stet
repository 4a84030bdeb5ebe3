// A rate limiter, which turns a jump into a ramp.

import ./fixed { Fixed, ms_per_second }

// Moves its output toward its input, no faster than its limit.
pub type RateLimiter {
  // The most that the output may rise or fall in a second.
  pub readonly limit: Fixed,
  value: Fixed,
} where limit.raw >= 0

RateLimiter is Equal

pub fn RateLimiter.new(limit: Fixed, start: Fixed = Fixed.zero()) -> RateLimiter {
  require limit.raw >= 0
  claim result.limit == limit and result.output() == start

  RateLimiter { limit, value: start }
}

pub fn RateLimiter.output(self) -> Fixed { @value }

// Runs one scan, and returns the output.
pub fn RateLimiter.update(edit self, elapsed_ms: u32, input: Fixed) -> Fixed {
  spec before = old @value.raw

  // It never moves by more than its limit times the elapsed time, not even by rounding.
  claim (result.raw - before).abs() * 1000 <= @limit.raw * elapsed_ms

  // It never moves away from its input, or past it.
  claim min(before, input.raw) <= result.raw <= max(before, input.raw)

  // It only stops short of its input if one more step would break the limit.
  claim result == input or ((result.raw - before).abs() + 1) * 1000 > @limit.raw * elapsed_ms
  claim @limit == old @limit and result == @output()
  claim never allocates
  claim never frees

  @value = move_toward(@value, input, @steps_allowed(elapsed_ms))
  @value
}

// Runs many identical scans in constant time, and returns the output.
pub fn RateLimiter.advance(edit self, scans: u32, elapsed_ms: u32, input: Fixed) -> Fixed {
  claim same as RateLimiter.scan_by_scan
  claim never allocates
  claim never frees

  steps = @steps_allowed(elapsed_ms)
  prove every i in 0..Int(scans) + 1 {
    RateLimiter.scan_by_scan.after(i).self.limit == @limit
      and RateLimiter.scan_by_scan.after(i).self.value.raw
        == max(@value.raw - i * steps, min(input.raw, @value.raw + i * steps))
  }

  @value = move_toward(@value, input, steps * scans)
  @value
}

fn RateLimiter.scan_by_scan(edit self, scans: u32, elapsed_ms: u32, input: Fixed) -> Fixed {
  for _ in 0..scans { _ = @update(elapsed_ms, input) }
  @output()
}

// This rounds down, and the fraction isn't carried over, since the scan that spent it would break
// the limit.
inline fn RateLimiter.steps_allowed(self, elapsed_ms: u32) -> i128 {
  i128(@limit.raw) * elapsed_ms / ms_per_second
}

inline fn move_toward(value: Fixed, target: Fixed, steps: i128) -> Fixed {
  proved require 0 <= steps <= 1 << 126

  Fixed { raw: Int(i128(target.raw).clamp(value.raw - steps, value.raw + steps)) }
}
