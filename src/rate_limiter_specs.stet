// The terms in which a rate limiter's claims are stated, in src/ and proved/. None of this is
// built. Some look like the limiter's own helpers, and are kept apart so that one slip can't change
// both.

part of rate_limiter

// Whether a value is inside the skip band. Its edges aren't. This is the spec of `is_inside`.
pub spec fn RateLimiter.skips(self, value: Fixed) -> Bool {
  @skip_band is some(band) and band.low.raw < value.raw < band.high.raw
}

// The band's width in steps, or 0 if there's no band. This is the spec of `width`.
pub spec fn RateLimiter.band_width(self) -> Int {
  if @skip_band is some(band) { band.high.raw - band.low.raw } else { 0 }
}

// The edge that a crossing is on its way to, or none if the output is free to go either way.
pub spec fn RateLimiter.crossing_to(self) -> Fixed? { @edge_ahead }

// Whether it's part of the way across the band, with the input back beyond the edge that it left.
pub spec fn RateLimiter.is_crossing_away_from(self, input: Fixed) -> Bool {
  @edge_ahead is some(edge) and not @skips(input) and (input < @value) != (edge < @value)
}

// Where the output should go, in steps. During a crossing, that's the edge ahead, unless the input
// lies beyond it. Otherwise it's the input, unless that's inside the band. Then it's the edge
// that's nearer to the output, or the low one on a tie. This is the spec of `target`.
pub spec fn RateLimiter.goal(self, input: Fixed) -> Int {
  band = @skip_band else return input.raw
  if @edge_ahead is some(edge) {
    is_beyond = @value < edge < input or input < edge < @value
    return if is_beyond { input.raw } else { edge.raw }
  }

  if not @skips(input) { return input.raw }
  is_high_nearer = (band.high.raw - @value.raw).abs() < (band.low.raw - @value.raw).abs()
  if is_high_nearer { band.high.raw } else { band.low.raw }
}

// Whether it has kept its settings, and knows which way it's crossing. A scan that doesn't move the
// output neither begins a crossing nor ends one.
spec fn RateLimiter.has_moved_from(self, start: RateLimiter) -> Bool {
  if @limit != start.limit or @skip_band != start.skip_band { return false }
  if @value == start.value { return @edge_ahead == start.edge_ahead }
  if not @skips(@value) { return @edge_ahead is none }
  @edge_ahead is some(edge) and (edge > @value) == (@value > start.value)
}
