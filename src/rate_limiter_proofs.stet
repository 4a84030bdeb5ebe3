// Why a rate limiter's `advance` can take many scans as one ramp.

part of rate_limiter

// Whether the output has gone this many steps toward the target, or reached it.
spec fn RateLimiter.has_ramped_from(self, start: RateLimiter, target: Fixed, steps: Int) -> Bool {
  @has_moved_from(start)
    and @value.raw == max(start.value.raw - steps, min(target.raw, start.value.raw + steps))
}

// Whether no scan of this many steps will have to stop at an edge on the way to the goal. It has no
// crossing to finish first, and no band still to reach that such a scan could cross whole.
spec fn RateLimiter.has_clear_way(self, input: Fixed, steps: Int) -> Bool {
  band = @skip_band else return true
  if @is_crossing_away_from(input) { return false }
  if steps < @band_width() { return true }

  goal = @goal(input)
  not (@skips(@value) or @value.raw < band.low.raw < goal or goal < band.high.raw < @value.raw)
}

// This is `update` in a form that a claim can call.
fn RateLimiter.updated(self, elapsed_ms: u32, input: Fixed) -> RateLimiter {
  var limiter = self
  _ = limiter.update(elapsed_ms, input)
  limiter
}

// Once the way is clear, each scan takes the same ramp a full move further.
proof fn one_more_ramp_scan(
  start: RateLimiter,
  limiter: RateLimiter,
  elapsed_ms: u32,
  input: Fixed,
  so_far: Int,
) {
  spec steps = start.steps_allowed(elapsed_ms)
  spec target = start.target(input)

  require start.has_clear_way(input, steps)
  require so_far >= 0 and limiter.has_ramped_from(start, target, so_far)

  claim limiter.updated(elapsed_ms, input).has_ramped_from(start, target, so_far + steps)
}
