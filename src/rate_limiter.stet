// A rate limiter, which turns a jump into a ramp.

import ./fixed { Fixed, ms_per_second }
import ./limits { Limits }

// Moves its output toward its input, no faster than its limit.
pub type RateLimiter {
  // The most that the output may rise or fall in a second.
  pub readonly limit: Fixed,
  // The output doesn't rest strictly between these edges.
  pub readonly skip_band: Limits?,
  value: Fixed,
  // Once a scan has moved the output to a place inside the band, the edge that it has to leave by.
  edge_ahead: Fixed? = none,
} where limit.raw >= 0
  claim if @edge_ahead is some(edge) {
    @skip_band is some(band) and @skips(@value) and (edge == band.low or edge == band.high)
  }

RateLimiter is Equal

pub fn RateLimiter.new(
  limit: Fixed,
  start: Fixed = Fixed.zero(),
  skip_band: Limits? = none,
) -> RateLimiter {
  require limit.raw >= 0
  claim result.limit == limit and result.skip_band == skip_band and result.output() == start
  claim result.edge_ahead is none

  RateLimiter { limit, skip_band, value: start }
}

pub fn RateLimiter.output(self) -> Fixed { @value }

// Runs one scan, and returns the output.
pub fn RateLimiter.update(edit self, elapsed_ms: u32, input: Fixed) -> Fixed {
  spec before = old @value.raw
  spec goal = (old self).goal(input)
  spec can_cross = (old self).band_width() * 1000 <= (old @limit.raw) * elapsed_ms

  // It never moves by more than its limit times the elapsed time, not even by rounding.
  claim (result.raw - before).abs() * 1000 <= @limit.raw * elapsed_ms

  // It never moves away from its goal, or past it.
  claim min(before, goal) <= result.raw <= max(before, goal)

  // It never ends inside a band that the limit lets it cross in one scan.
  claim if can_cross { not @skips(result) }

  // It only stops short of its goal if one more step would break the limit, or at the edge of such
  // a band, if it couldn't have reached the other edge.
  claim result.raw == goal
    or ((result.raw - before).abs() + 1) * 1000 > @limit.raw * elapsed_ms
    or (can_cross
      and @skip_band is some(band)
      and result.raw == (if before < goal { band.low.raw } else { band.high.raw })
      and ((result.raw - before).abs() + @band_width()) * 1000 > @limit.raw * elapsed_ms)
  claim @has_moved_from(old self) and result == @output()
  claim never allocates
  claim never frees

  steps = @steps_allowed(elapsed_ms)
  next = move_toward(@value, @target(input), steps)

  // If a scan like this one can cross the band from its edge, it stops there and stays out. A
  // shorter one has to ramp through, since a jump would break the limit.
  if @skip_band is some(band) and is_inside(band, next) and steps >= width(band) {
    @move_to(nearer_edge(band, @value))
  } else {
    @move_to(next)
  }

  @value
}

// Runs many identical scans in constant time, and returns the output.
pub fn RateLimiter.advance(edit self, scans: u32, elapsed_ms: u32, input: Fixed) -> Fixed {
  claim same as RateLimiter.scan_by_scan
  claim never allocates
  claim never frees

  steps = @steps_allowed(elapsed_ms)
  var target = @target(input), done = 0

  // Only the first scan that could pass this edge may stop there, so that one is run singly.
  if steps > 0 and @edge_to_stop_at(steps) is some(edge) {
    approach = (i128(edge.raw) - @value.raw).abs() / steps
    prove every i in 0..min(approach, scans) + 1 {
      RateLimiter.scan_by_scan.after(i).self.has_ramped_from(self, target, i * steps)
    }

    if approach < scans {
      @move_to(move_toward(@value, target, steps * approach))
      _ = @update(elapsed_ms, input)
      target = @target(input)
      done = Int(approach) + 1
    }
  }

  prove every i in done..Int(scans) + 1 {
    RateLimiter.scan_by_scan.after(i).self.has_ramped_from(self, target, (i - done) * steps)
  }

  @move_to(move_toward(@value, target, steps * (scans - done)))
  @value
}

fn RateLimiter.scan_by_scan(edit self, scans: u32, elapsed_ms: u32, input: Fixed) -> Fixed {
  for _ in 0..scans { _ = @update(elapsed_ms, input) }
  @output()
}

// Moving toward an edge only makes it the nearer one by more, so identical scans share a target,
// unless they finish a crossing that leads away from the input.
inline fn RateLimiter.target(self, input: Fixed) -> Fixed {
  band = @skip_band else return input
  if @edge_ahead is some(edge) {
    return if edge > @value { max(input, edge) } else { min(input, edge) }
  }

  if is_inside(band, input) { nearer_edge(band, @value) } else { input }
}

// The one edge that can interrupt a run of identical scans. That's the end of a crossing, or else
// the start of a band that one scan can cross whole.
inline fn RateLimiter.edge_to_stop_at(self, steps: i128) -> Fixed? {
  band = try @skip_band
  if @edge_ahead is none and steps >= width(band) { nearer_edge(band, @value) } else { @edge_ahead }
}

// Sets the output. A move that ends inside the band commits it to carrying on that way.
inline fn RateLimiter.move_to(edit self, value: Fixed) {
  if @skip_band is some(band) and value != @value {
    ahead = if value > @value { band.high } else { band.low }
    @edge_ahead = if is_inside(band, value) { ahead } else { none }
  }

  @value = value
}

inline fn is_inside(band: Limits, value: Fixed) -> Bool { band.low < value < band.high }
inline fn width(band: Limits) -> i128 { i128(band.high.raw) - band.low.raw }

inline fn nearer_edge(band: Limits, value: Fixed) -> Fixed {
  if i128(value.raw) - band.low.raw <= i128(band.high.raw) - value.raw {
    band.low
  } else {
    band.high
  }
}

// This rounds down, and the fraction isn't carried over, since the scan that spent it would break
// the limit.
inline fn RateLimiter.steps_allowed(self, elapsed_ms: u32) -> i128 {
  i128(@limit.raw) * elapsed_ms / ms_per_second
}

inline fn move_toward(value: Fixed, target: Fixed, steps: i128) -> Fixed {
  proved require 0 <= steps <= 1 << 126

  Fixed { raw: Int(i128(target.raw).clamp(value.raw - steps, value.raw + steps)) }
}

// Whether a value is inside the skip band. Its edges aren't.
pub spec fn RateLimiter.skips(self, value: Fixed) -> Bool {
  @skip_band is some(band) and band.low.raw < value.raw < band.high.raw
}

// In steps.
pub spec fn RateLimiter.band_width(self) -> Int {
  if @skip_band is some(band) { band.high.raw - band.low.raw } else { 0 }
}

// The edge that a crossing is on its way to, or none if the output is free to go either way.
pub spec fn RateLimiter.crossing_to(self) -> Fixed? { @edge_ahead }

// Whether it's part of the way across the band, with the input back beyond the edge that it left.
pub spec fn RateLimiter.is_crossing_away_from(self, input: Fixed) -> Bool {
  @edge_ahead is some(edge) and not @skips(input) and (input < @value) != (edge < @value)
}

// Where the output should go, in steps. During a crossing, that's the edge ahead, unless the input
// lies beyond it. Otherwise it's the input, unless that's inside the band. Then it's the edge
// that's nearer to the output, or the low one on a tie.
pub spec fn RateLimiter.goal(self, input: Fixed) -> Int {
  band = @skip_band else return input.raw
  if @edge_ahead is some(edge) {
    is_beyond = @value < edge < input or input < edge < @value
    return if is_beyond { input.raw } else { edge.raw }
  }

  if not @skips(input) { return input.raw }
  is_high_nearer = (band.high.raw - @value.raw).abs() < (band.low.raw - @value.raw).abs()
  if is_high_nearer { band.high.raw } else { band.low.raw }
}

// Whether it has kept its settings, and knows which way it's crossing. A scan that doesn't move the
// output neither begins a crossing nor ends one.
spec fn RateLimiter.has_moved_from(self, start: RateLimiter) -> Bool {
  if @limit != start.limit or @skip_band != start.skip_band { return false }
  if @value == start.value { return @edge_ahead == start.edge_ahead }
  if not @skips(@value) { return @edge_ahead is none }
  @edge_ahead is some(edge) and (edge > @value) == (@value > start.value)
}

// Whether the output has gone this many steps toward the target, or reached it.
spec fn RateLimiter.has_ramped_from(self, start: RateLimiter, target: Fixed, steps: Int) -> Bool {
  @has_moved_from(start)
    and @value.raw == max(start.value.raw - steps, min(target.raw, start.value.raw + steps))
}
