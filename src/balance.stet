// The term that holds a PID's output steady after a handover or a retune, and then fades away.

// A balance makes up the difference between an output and three other terms. Each of those is a
// Fixed, so this has room for any balance.
pub type Steps = i128 where -(1 << 65) <= it <= 1 << 65

// An amount that falls to 0 in a straight line.
pub type Balance {
  // What's left of the amount. It's stored so that a scan only divides once.
  pub readonly steps: Steps,
  // The amount at the fade's start, and the fade's whole length.
  pub readonly start: Steps,
  pub readonly fade_ms: u32,
  pub readonly left_ms: u32,
}
  claim @fade_ms > 0 and @left_ms <= @fade_ms and @steps == @start * @left_ms / @fade_ms

  // One that has gone leaves no trace, so it can't slow an `advance` or make two PIDs unequal.
  claim if @steps == 0 { @start == 0 and @fade_ms == 1 and @left_ms == 0 }

Balance is Equal

pub fn Balance.zero() -> Balance { Balance { steps: 0, start: 0, fade_ms: 1, left_ms: 0 } }

// Starts a fade. A time of 0 acts as 1 ms, so that a scan of 0 ms never changes a balance.
pub fn Balance.new(steps: Steps, time_ms: u32) -> Balance {
  claim result.steps == steps and result.start == steps
  claim if steps != 0 {
    result.fade_ms == max(time_ms, 1) and result.left_ms == result.fade_ms
  }

  if steps == 0 { return Balance.zero() }
  fade_ms = max(time_ms, 1)
  Balance { steps, start: steps, fade_ms, left_ms: fade_ms }
}

pub inline fn Balance.fade(edit self, elapsed_ms: u32) {
  claim @is_after(old self, elapsed_ms)

  // It never grows or changes sign, and it's gone once its time has passed.
  claim min(old @steps, 0) <= @steps <= max(old @steps, 0)
  claim if elapsed_ms >= old @left_ms { @steps == 0 }

  if @is_settled(elapsed_ms) { return }
  left_ms = @left_ms - min(elapsed_ms, @left_ms)
  steps = @start * left_ms / @fade_ms
  self = if steps == 0 { Balance.zero() } else { Balance { ..self, steps, left_ms } }
}

// Returns true only if this scan would change nothing, however often it's repeated.
pub inline fn Balance.is_settled(self, elapsed_ms: u32) -> Bool { @steps == 0 or elapsed_ms == 0 }

// Whether this is what becomes of `before` in that time.
pub spec fn Balance.is_after(self, before: Balance, elapsed_ms: Int) -> Bool {
  if before.steps == 0 or elapsed_ms == 0 { return self == before }

  left_ms = max(before.left_ms - elapsed_ms, 0)
  @steps == before.start * left_ms / before.fade_ms
    and (@steps == 0
      or (@start == before.start and @fade_ms == before.fade_ms and @left_ms == left_ms))
}

// How many identical scans it takes, at most, before more of them change nothing.
pub spec fn Balance.scans_left(self, elapsed_ms: u32) -> Int {
  if elapsed_ms == 0 { 0 } else { (@left_ms + elapsed_ms - 1) / elapsed_ms }
}
