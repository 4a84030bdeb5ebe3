// Rules that span several scans, each stated by a function that runs those scans. This file is only
// here for its proofs, and the package's users can't import it.

must be proved

import ./blocks { OffDelay, OnDelay, ms_between }

// A 32-bit counter gives the true time between two scans, however often it has wrapped around.
pub proof fn wraparound_is_harmless(earlier: Int, later: Int) {
  require 0 <= earlier <= later < earlier + (1 << 32)
  claim ms_between(u32(earlier % (1 << 32)), u32(later % (1 << 32))) == later - earlier
}

// Whatever came before, an on-delay is on exactly when its input has lasted for the delay.
pub fn turn_on_and_wait(edit timer: OnDelay, off_ms: u32, edge_ms: u32, scans_ms: [u32]) -> Bool {
  claim result == (scans_ms.sum() >= old timer.delay_ms)

  _ = timer.update(off_ms, false)
  var output = timer.update(edge_ms, true)
  for at, elapsed_ms in scans_ms {
    invariant timer.input
      and timer.remaining_ms == max(old timer.delay_ms - scans_ms[..at].sum(), 0)
    invariant output == (timer.remaining_ms == 0)

    output = timer.update(elapsed_ms, true)
  }

  output
}

// Whatever came before, an off-delay is off exactly when its input has been off for the delay.
pub fn turn_off_and_wait(edit timer: OffDelay, on_ms: u32, edge_ms: u32, scans_ms: [u32]) -> Bool {
  claim result == (scans_ms.sum() < (old timer).delay_ms())

  _ = timer.update(on_ms, true)
  var output = timer.update(edge_ms, false)
  for at, elapsed_ms in scans_ms {
    invariant timer.remaining_ms() == max((old timer).delay_ms() - scans_ms[..at].sum(), 0)
    invariant output == (timer.remaining_ms() > 0) and not timer.input()

    output = timer.update(elapsed_ms, false)
  }

  output
}
