// Rules for a rate limiter's skip band. They measure time in the steps that the limit allows, so a
// crossing takes as many as the band is wide.

part of proved

// What a rate limiter is given in every scan.
pub data LimiterScan { elapsed_ms: u32, input: Fixed }

// Whatever the inputs, a drive never turns round inside its band.
pub fn drive_never_turns_round_in_band(
  edit limiter: RateLimiter,
  band: Limits,
  scans: [LimiterScan],
) -> Bool {
  require limiter.skip_band == band
  claim result

  var has_risen = false, has_fallen = false
  for scan in scans {
    invariant if has_risen { limiter.crossing_to() == band.high }
    invariant if has_fallen { limiter.crossing_to() == band.low }

    before = limiter.output()
    output = limiter.update(scan.elapsed_ms, scan.input)
    if output > before { has_risen = true }
    if output < before { has_fallen = true }
    if has_risen and has_fallen { return false }

    // It's free to go either way from an edge, or beyond one.
    if not (band.low < output < band.high) { (has_risen, has_fallen) = (false, false) }
  }

  true
}

// Whatever the inputs, no single stay inside the band lasts as long as a crossing, though there may
// be any number of stays. Returns the steps that were allowed in the last run of scans that began
// and ended inside.
pub fn no_stay_in_band_outlasts_a_crossing(
  edit limiter: RateLimiter,
  band: Limits,
  scans: [LimiterScan],
) -> i128 {
  require limiter.skip_band == band and band.low < band.high
  claim result < band.high.raw - band.low.raw

  var this_stay: i128 = 0
  for scan in scans {
    // It has come at least that far from the edge behind it.
    invariant this_stay
      <= if limiter.crossing_to() == band.high {
        limiter.output().raw - band.low.raw
      } else if limiter.crossing_to() == band.low {
        band.high.raw - limiter.output().raw
      } else {
        0
      }

    was_inside = band.low < limiter.output() < band.high
    output = limiter.update(scan.elapsed_ms, scan.input)
    if was_inside and band.low < output < band.high {
      this_stay += i128(limiter.limit.raw) * scan.elapsed_ms / 1000
    } else {
      this_stay = 0
    }
  }

  this_stay
}

// However an input wavers inside the band, an output that's outside it stays on its own side.
pub fn inputs_in_band_never_start_a_crossing(
  edit limiter: RateLimiter,
  band: Limits,
  scans: [LimiterScan],
) {
  spec start = (old limiter).output()

  require limiter.skip_band == band
  proved require every scan in scans { band.low < scan.input < band.high }
  claim if start <= band.low { start <= limiter.output() <= band.low }
  claim if start >= band.high { start >= limiter.output() >= band.high }

  for scan in scans { _ = limiter.update(scan.elapsed_ms, scan.input) }
}

// With a steady input, all of the stays together don't last as long as a crossing, after any
// crossing that leads away from that input. Returns the steps that were allowed in all of the scans
// that began and ended inside.
pub fn steady_input_crosses_band_at_most_once(
  edit limiter: RateLimiter,
  band: Limits,
  input: Fixed,
  scans_ms: [u32],
) -> i128 {
  spec start = (old limiter).output().raw
  spec goal = (old limiter).goal(input)

  require limiter.skip_band == band and band.low < band.high
  proved require not limiter.is_crossing_away_from(input)
  claim result < band.high.raw - band.low.raw

  var all_stays: i128 = 0
  for elapsed_ms in scans_ms {
    // A steady input keeps one goal, so the output never turns round.
    invariant limiter.goal(input) == goal
    invariant min(start, goal) <= limiter.output().raw <= max(start, goal)
    invariant all_stays
      <= if start < goal {
        max(limiter.output().raw - band.low.raw, 0)
      } else {
        max(band.high.raw - limiter.output().raw, 0)
      }

    was_inside = band.low < limiter.output() < band.high
    output = limiter.update(elapsed_ms, input)
    if was_inside and band.low < output < band.high {
      all_stays += i128(limiter.limit.raw) * elapsed_ms / 1000
    }
  }

  all_stays
}

// The whole steps that a rate limit allows in a scan.
spec fn allowance(limit: Fixed, elapsed_ms: u32) -> Int { limit.raw * elapsed_ms / 1000 }

// A band never blocks the way. After any crossing that leads away from it, the output reaches a
// steady input on either side, and is held up by no more than the limit takes to cross the band.
pub fn band_never_blocks_steady_input(
  edit limiter: RateLimiter,
  band: Limits,
  input: Fixed,
  scans_ms: [u32],
) {
  spec start = (old limiter).output().raw
  spec limit = old limiter.limit
  spec width = band.high.raw - band.low.raw

  require limiter.skip_band == band and (input <= band.low or input >= band.high)
  proved require not limiter.is_crossing_away_from(input)
  claim if scans_ms.sum(ms => allowance(limit, ms)) >= (input.raw - start).abs() + width {
    limiter.output() == input
  }

  for at, elapsed_ms in scans_ms {
    invariant min(start, input.raw) <= limiter.output().raw <= max(start, input.raw)
    invariant limiter.output() == input
      or scans_ms[..at].sum(ms => allowance(limit, ms)) - (limiter.output().raw - start).abs()
        <= if (start < input.raw and limiter.output() < band.low)
            or (start > input.raw and limiter.output() > band.high) {
              0
            } else {
              width
            }

    _ = limiter.update(elapsed_ms, input)
  }
}
