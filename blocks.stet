// Saturating fixed-point function blocks for a controller's scan cycle.

pub module

must be proved
must not panic
must terminate

import ./src/fixed
import ./src/integrator
import ./src/limits
import ./src/pid
import ./src/rate_limiter
import ./src/timers

pub type Fixed = fixed.Fixed
pub type Limits = limits.Limits
pub type OnDelay = timers.OnDelay
pub type OffDelay = timers.OffDelay
pub type Integrator = integrator.Integrator
pub type Pid = pid.Pid
pub type PidSettings = pid.PidSettings
pub type RateLimiter = rate_limiter.RateLimiter

// How many bits a tick counter has. It's distinct, so that a reading can't be passed in its place.
pub type CounterWidth = distinct Int where 1 <= it <= 32

// Returns how far a free-running millisecond counter has gone forward between two readings, even if
// it wrapped around. Only the low `width` bits of each reading count.
//
// That's the true time if the readings are less than 2^width ms apart. They can't show that the
// counter went all the way round, or that it was set back.
pub fn ms_between(earlier: u32, later: u32, width: CounterWidth) -> u32 {
  spec period_ms = 1 << Int(width)

  claim result < period_ms and (earlier + result) % period_ms == later % period_ms
  claim never allocates
  claim never frees

  (later -% earlier) & (u32.max_value() >> (32 - Int(width)))
}
