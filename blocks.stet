// Saturating fixed-point function blocks for a controller's scan cycle.

pub module

must be proved
must not panic
must terminate

import ./src/fixed
import ./src/integrator
import ./src/limits
import ./src/pid
import ./src/rate_limiter
import ./src/timers

pub type Fixed = fixed.Fixed
pub type Limits = limits.Limits
pub type OnDelay = timers.OnDelay
pub type OffDelay = timers.OffDelay
pub type Integrator = integrator.Integrator
pub type Pid = pid.Pid
pub type PidSettings = pid.PidSettings
pub type RateLimiter = rate_limiter.RateLimiter

// Returns the time between two readings of a free-running 32-bit millisecond counter, even if it
// wrapped around between them. The readings have to be less than 2^32 ms (49.7 days) apart.
//
// A narrower counter's readings are widened without a warning, and then its wraparound looks like
// 49.7 days. For a 16-bit counter, keep the readings as u16s and write `later -% earlier` instead.
pub fn ms_between(earlier: u32, later: u32) -> u32 {
  claim (earlier + result) % (1 << 32) == later
  claim never allocates
  claim never frees

  later -% earlier
}
