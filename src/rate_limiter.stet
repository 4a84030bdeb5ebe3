// A rate limiter, which turns a jump into a ramp. Its parts have the lemma behind `advance`, and
// the terms that claims use, which include the specs of `target`, `is_inside` and `width`.

part rate_limiter_proofs, rate_limiter_specs

import ./fixed { Fixed, ms_per_second }
import ./limits { Limits }

// Moves its output toward its input, no faster than its limit.
pub type RateLimiter {
  // The most that the output may rise or fall in a second.
  pub readonly limit: Fixed,
  // The output doesn't rest strictly between these edges.
  pub readonly skip_band: Limits?,
  value: Fixed,
  // Once a scan has moved the output to a place inside the band, the edge that it has to leave by.
  edge_ahead: Fixed? = none,
} where limit.raw >= 0
  claim if @edge_ahead is some(edge) {
    @skip_band is some(band) and @skips(@value) and (edge == band.low or edge == band.high)
  }

RateLimiter is Equal

pub fn RateLimiter.new(
  limit: Fixed,
  start: Fixed = Fixed.zero(),
  skip_band: Limits? = none,
) -> RateLimiter {
  require limit.raw >= 0
  claim result.limit == limit and result.skip_band == skip_band and result.output() == start
  claim result.edge_ahead is none

  RateLimiter { limit, skip_band, value: start }
}

pub fn RateLimiter.output(self) -> Fixed { @value }

// Runs one scan, and returns the output.
pub fn RateLimiter.update(edit self, elapsed_ms: u32, input: Fixed) -> Fixed {
  spec before = old @value.raw
  spec goal = (old self).goal(input)
  spec can_cross = (old self).band_width() * 1000 <= (old @limit.raw) * elapsed_ms

  // It never moves by more than its limit times the elapsed time, not even by rounding.
  claim (result.raw - before).abs() * 1000 <= @limit.raw * elapsed_ms

  // It never moves away from its goal, or past it.
  claim min(before, goal) <= result.raw <= max(before, goal)

  // It never ends inside a band that the limit lets it cross in one scan.
  claim if can_cross { not @skips(result) }

  // It only stops short of its goal if one more step would break the limit, or at the edge of such
  // a band, if it couldn't have reached the other edge.
  claim result.raw == goal
    or ((result.raw - before).abs() + 1) * 1000 > @limit.raw * elapsed_ms
    or (can_cross
      and @skip_band is some(band)
      and result.raw == (if before < goal { band.low.raw } else { band.high.raw })
      and ((result.raw - before).abs() + @band_width()) * 1000 > @limit.raw * elapsed_ms)
  claim @has_moved_from(old self) and result == @output()
  claim never allocates
  claim never frees

  steps = @steps_allowed(elapsed_ms)
  next = move_toward(@value, @target(input), steps)

  // If a scan like this one can cross the band from its edge, it stops there and stays out. A
  // shorter one has to ramp through, since a jump would break the limit.
  if @skip_band is some(band) and is_inside(band, next) and steps >= width(band) {
    @move_to(nearer_edge(band, @value))
  } else {
    @move_to(next)
  }

  @value
}

// Runs many identical scans in constant time, and returns the output.
pub fn RateLimiter.advance(edit self, scans: u32, elapsed_ms: u32, input: Fixed) -> Fixed {
  claim same as RateLimiter.scan_by_scan
  claim never allocates
  claim never frees

  steps = @steps_allowed(elapsed_ms)
  approach = @scans_before_stop(scans, steps)
  prove every i in 0..Int(approach) + 1 {
    RateLimiter.scan_by_scan.after(i).self.has_ramped_from(self, @target(input), i * steps)
  }

  // If none of the scans can stop at an edge, they're all one ramp.
  if approach == scans {
    @ramp(input, steps * scans)
    return @value
  }

  // Otherwise ramp up to the one that may, and run that singly. No later one can.
  @ramp(input, steps * approach)
  _ = @update(elapsed_ms, input)
  done = approach + 1
  prove @has_clear_way(input, steps)

  // The rest are another ramp. It works out its target again, since a crossing that has just
  // ended no longer keeps the output from turning back to the input.
  prove every i in Int(done)..Int(scans) + 1 {
    RateLimiter.scan_by_scan.after(i).self.has_ramped_from(self, @target(input), (i - done) * steps)
  } by {
    if i > done {
      before = RateLimiter.scan_by_scan.after(i - 1).self
      one_more_ramp_scan(self, before, elapsed_ms, input, (i - 1 - done) * steps)
    }
  }

  @ramp(input, steps * (scans - done))
  @value
}

fn RateLimiter.scan_by_scan(edit self, scans: u32, elapsed_ms: u32, input: Fixed) -> Fixed {
  for _ in 0..scans { _ = @update(elapsed_ms, input) }
  @output()
}

// Returns where the output is heading. That's the input, unless a crossing has to reach its edge
// first, or the input is inside the band, which sends the output to the nearer edge.
inline fn RateLimiter.target(self, input: Fixed) -> Fixed {
  band = @skip_band else return input
  if @edge_ahead is some(edge) {
    return if edge > @value { max(input, edge) } else { min(input, edge) }
  }

  if is_inside(band, input) { nearer_edge(band, @value) } else { input }
}

// Returns how many of these identical scans come before the one that may stop at an edge.
inline fn RateLimiter.scans_before_stop(self, scans: u32, steps: i128) -> u32 {
  band = @skip_band else return scans
  if steps <= 0 { return scans }

  edge = if @edge_ahead is some(ahead) {
    // A crossing stops at its end, unless the input lies beyond that.
    ahead
  } else if steps >= width(band) {
    // A scan that can cross the band whole stops short of it, if it would have ended inside.
    nearer_edge(band, @value)
  } else {
    return scans
  }

  u32(min((i128(edge.raw) - @value.raw).abs() / steps, scans))
}

// Takes many scans' steps in one move, when none of them stops short at an edge. They share a
// target, since moving toward an edge only makes it the nearer one by more.
inline fn RateLimiter.ramp(edit self, input: Fixed, steps: i128) {
  proved require 0 <= steps <= 1 << 126

  @move_to(move_toward(@value, @target(input), steps))
}

// Sets the output. A move that ends inside the band commits it to carrying on that way.
inline fn RateLimiter.move_to(edit self, value: Fixed) {
  if @skip_band is some(band) and value != @value {
    ahead = if value > @value { band.high } else { band.low }
    @edge_ahead = if is_inside(band, value) { ahead } else { none }
  }

  @value = value
}

inline fn is_inside(band: Limits, value: Fixed) -> Bool { band.low < value < band.high }
inline fn width(band: Limits) -> i128 { i128(band.high.raw) - band.low.raw }

inline fn nearer_edge(band: Limits, value: Fixed) -> Fixed {
  if i128(value.raw) - band.low.raw <= i128(band.high.raw) - value.raw {
    band.low
  } else {
    band.high
  }
}

// This rounds down, and the fraction isn't carried over, since the scan that spent it would break
// the limit.
inline fn RateLimiter.steps_allowed(self, elapsed_ms: u32) -> i128 {
  i128(@limit.raw) * elapsed_ms / ms_per_second
}

inline fn move_toward(value: Fixed, target: Fixed, steps: i128) -> Fixed {
  proved require 0 <= steps <= 1 << 126

  Fixed { raw: Int(i128(target.raw).clamp(value.raw - steps, value.raw + steps)) }
}
