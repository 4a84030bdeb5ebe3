// Rules that span several calls. Each is a function that makes those calls, is named for the rule
// and claims it. This module is only here for its proofs, and the package's users can't import it.
// Each block's rules are in a part in proved/, and the one below covers every block.

must be proved

part proved/timers, proved/pid, proved/manual_and_retune, proved/skip_band

import ./blocks {
  CounterWidth, Fixed, Integrator, Limits, OffDelay, OnDelay, Pid, PidSettings, RateLimiter,
  ms_between,
}
import ./src/fixed { saturate }

// Each block's updates claim that they never touch the heap. Nor does the rest of a scan, which
// does arithmetic, reads its blocks and may replace one. Add any new `pub fn` here, unless it has
// these claims itself.
pub fn other_calls_never_touch_heap(
  a: Fixed,
  b: Fixed,
  n: Int,
  delay_ms: u32,
  settings: PidSettings,
) {
  claim never allocates
  claim never frees

  _ = (Fixed.zero(), Fixed.min_value(), Fixed.max_value(), Fixed(n), Fixed.ratio(n, b.raw))
  _ = (a.plus(b), a.minus(b), a.times(b), a.divided_by(b), a.negated(), a.abs(), a.to_int(n))
  _ = (Limits.of(a, b), Limits.widest(), settings.output_limits.clamp(a))
  _ = Integrator(a, settings.output_limits, b).output()
  _ = RateLimiter(a.abs(), b).output()
  _ = RateLimiter(a.abs(), b, settings.output_limits).skip_band
  _ = OnDelay(delay_ms).output()
  _ = CounterWidth.of(n)

  timer = OffDelay(delay_ms)
  _ = (timer.delay_ms(), timer.remaining_ms(), timer.input(), timer.output())

  pid = Pid(settings, a)
  _ = (pid.ki(), pid.filter_ms(), pid.integral_limits(), pid.integral(), pid.output())
  _ = pid.balance()
}
