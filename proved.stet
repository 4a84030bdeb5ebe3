// Rules that span several calls, each stated by a function that makes those calls. This file is
// only here for its proofs, and the package's users can't import it.

must be proved

import ./blocks {
  CounterWidth, Fixed, Integrator, Limits, OffDelay, OnDelay, Pid, PidSettings, RateLimiter,
  ms_between,
}
import ./src/fixed { saturate }

// The true time of a scan, and what it read from the tick counter.
pub data Scan { true_ms: Int, reading: u32 }

// Both readings have their scan's true time in their low bits, and anything at all above those. The
// counter didn't go all the way round in between.
spec fn is_next_scan(earlier: Scan, later: Scan, width: CounterWidth) -> Bool {
  period_ms = 1 << Int(width)
  0 <= earlier.true_ms <= later.true_ms < earlier.true_ms + period_ms
    and earlier.reading % period_ms == earlier.true_ms % period_ms
    and later.reading % period_ms == later.true_ms % period_ms
}

// A counter of any width gives the true time between two scans, however often it has wrapped
// around.
pub proof fn wraparound_is_harmless(earlier: Scan, later: Scan, width: CounterWidth) {
  require is_next_scan(earlier, later, width)
  claim ms_between(earlier.reading, later.reading, width) == later.true_ms - earlier.true_ms
}

// On a counter of any width, both timers have switched exactly when their delays have truly passed,
// however many times round the counter that is. Their inputs change in the first of the scans.
pub fn wait_by_counter(
  edit on: OnDelay,
  edit off: OffDelay,
  edge_ms: u32,
  scans: [Scan],
  width: CounterWidth,
) {
  spec waited_ms = scans[scans.size - 1].true_ms - scans[0].true_ms

  require not on.input and off.input() and scans.size > 0
  proved require every at in 1..scans.size { is_next_scan(scans[at - 1], scans[at], width) }
  claim on.output() == (waited_ms >= old on.delay_ms)
  claim off.output() == (waited_ms < (old off).delay_ms())

  _ = on.update(edge_ms, true)
  _ = off.update(edge_ms, false)
  for at in 1..scans.size {
    invariant on.input
      and on.remaining_ms == max(scans[0].true_ms + old on.delay_ms - scans[at - 1].true_ms, 0)
    invariant not off.input()
      and off.remaining_ms()
        == max(scans[0].true_ms + (old off).delay_ms() - scans[at - 1].true_ms, 0)

    proof wraparound_is_harmless(scans[at - 1], scans[at], width)
    elapsed_ms = ms_between(scans[at - 1].reading, scans[at].reading, width)
    _ = on.update(elapsed_ms, true)
    _ = off.update(elapsed_ms, false)
  }
}

// Whatever came before, an on-delay is on exactly when its input has lasted for the delay.
pub fn turn_on_and_wait(edit timer: OnDelay, off_ms: u32, edge_ms: u32, scans_ms: [u32]) -> Bool {
  claim result == (scans_ms.sum() >= old timer.delay_ms)

  _ = timer.update(off_ms, false)
  var output = timer.update(edge_ms, true)
  for at, elapsed_ms in scans_ms {
    invariant timer.input
      and timer.remaining_ms == max(old timer.delay_ms - scans_ms[..at].sum(), 0)

    output = timer.update(elapsed_ms, true)
  }

  output
}

// Whatever came before, an off-delay is off exactly when its input has been off for the delay.
pub fn turn_off_and_wait(edit timer: OffDelay, on_ms: u32, edge_ms: u32, scans_ms: [u32]) -> Bool {
  claim result == (scans_ms.sum() < (old timer).delay_ms())

  _ = timer.update(on_ms, true)
  var output = timer.update(edge_ms, false)
  for at, elapsed_ms in scans_ms {
    invariant timer.remaining_ms() == max((old timer).delay_ms() - scans_ms[..at].sum(), 0)
    invariant output == (timer.remaining_ms() > 0) and not timer.input()

    output = timer.update(elapsed_ms, false)
  }

  output
}

// An input that's already on at power-up has to last for the whole delay too.
pub fn power_up_and_wait(delay_ms: u32, edge_ms: u32, scans_ms: [u32]) -> Bool {
  claim result == (scans_ms.sum() >= delay_ms)

  var timer = OnDelay(delay_ms)
  var output = timer.update(edge_ms, true)
  for at, elapsed_ms in scans_ms {
    invariant timer.input and timer.remaining_ms == max(delay_ms - scans_ms[..at].sum(), 0)

    output = timer.update(elapsed_ms, true)
  }

  output
}

// Once a PI controller's output is pinned with no balance left, more of the same error adds nothing
// to its integral.
pub fn pin_and_wait(
  edit pid: Pid,
  scans: u32,
  elapsed_ms: u32,
  setpoint: Fixed,
  measurement: Fixed,
) -> Bool {
  // If the limits are equal, the output doesn't show which side it's pinned from.
  require pid.kd.raw == 0 and pid.output_limits.low < pid.output_limits.high
  claim result

  output = pid.update(elapsed_ms, setpoint, measurement)
  if pid.balance().raw != 0 { return true }

  integral = pid.integral()
  for _ in 0..scans {
    invariant pid.balance().raw == 0
    invariant output < pid.output_limits.high or pid.integral() <= integral
    invariant output > pid.output_limits.low or pid.integral() >= integral

    _ = pid.update(elapsed_ms, setpoint, measurement)
  }

  (output < pid.output_limits.high or pid.integral() <= integral)
    and (output > pid.output_limits.low or pid.integral() >= integral)
}

// Whatever came before, a PI heater comes off full power in the first scan that's too hot, and off
// its lowest power in the first that's too cold, so long as that scan leaves no balance.
pub fn reverse_error(edit pid: Pid, elapsed_ms: u32, setpoint: Fixed, measurement: Fixed) -> Fixed {
  spec limits = old pid.output_limits
  spec push = (old pid.kp).times(setpoint.minus(measurement)).raw

  require pid.kd.raw == 0 and pid.integral_limits() == pid.output_limits
  require pid.output_limits.low < pid.output_limits.high
  claim if push < 0 and pid.balance().raw == 0 { result.raw < limits.high.raw }
  claim if push > 0 and pid.balance().raw == 0 { result.raw > limits.low.raw }

  pid.update(elapsed_ms, setpoint, measurement)
}

// A PID that's only given a `start` jumps from it by kp × error, before any time has passed.
pub fn take_over(
  settings: PidSettings,
  position: Fixed,
  setpoint: Fixed,
  measurement: Fixed,
) -> Fixed {
  spec limits = settings.output_limits
  spec integral = (settings.integral_limits else limits).clamp(position).raw
  spec jump = settings.kp.times(setpoint.minus(measurement)).raw

  claim result.raw == max(limits.low.raw, min(integral + jump, limits.high.raw))

  var pid = Pid(settings, start: position)
  pid.update(0, setpoint, measurement)
}

// With no error, it takes over without a bump from any position that's within its limits.
pub fn take_over_at_setpoint(
  settings: PidSettings,
  position: Fixed,
  elapsed_ms: u32,
  setpoint: Fixed,
) -> Fixed {
  require settings.output_limits.clamp(position) == position
  require (settings.integral_limits else settings.output_limits).clamp(position) == position
  claim result == position

  var pid = Pid(settings, start: position)
  pid.update(elapsed_ms, setpoint, setpoint)
}

// Whatever came before, a manual scan gives its position, as far as the limits allow, and handing
// back to automatic control doesn't move the output at all.
pub fn hand_over(
  edit pid: Pid,
  elapsed_ms: u32,
  setpoint: Fixed,
  measurement: Fixed,
  position: Fixed,
) -> (Fixed, Fixed) {
  claim result.0 == (old pid.output_limits).clamp(position) and result.1 == result.0

  manual = pid.update_manual(elapsed_ms, setpoint, measurement, position)
  (manual, pid.update(0, setpoint, measurement))
}

// A PI heater with nothing in its integral is held off by hand, at any setpoint, and then handed
// back. It stays off for as long as it's too hot, whatever the setpoint is by then.
pub fn hold_off_and_hand_back(
  edit pid: Pid,
  manual: (u32, Fixed, Fixed),
  scans: [(u32, Fixed, Fixed)],
) -> Fixed {
  require pid.kp.raw >= 0 and pid.ki().raw >= 0 and pid.kd.raw == 0
  require pid.integral() <= pid.output_limits.low
  proved require every scan in scans { scan.1 < scan.2 }
  claim result == old pid.output_limits.low

  var output = pid.update_manual(manual.0, manual.1, manual.2, position: pid.output_limits.low)
  for (elapsed_ms, setpoint, measurement) in scans {
    invariant pid.integral() <= pid.output_limits.low and pid.exact_balance() <= 0

    output = pid.update(elapsed_ms, setpoint, measurement)
  }

  output
}

// After a scan of either kind and any number of retunes, the output is just what each one's limits
// left of it, and the next automatic scan starts from exactly there.
pub fn retune_and_resume(
  edit pid: Pid,
  elapsed_ms: u32,
  setpoint: Fixed,
  measurement: Fixed,
  position: Fixed?,
  tunings: [PidSettings],
) -> Bool {
  claim result

  var output = if position is some(manual) {
    pid.update_manual(elapsed_ms, setpoint, measurement, manual)
  } else {
    pid.update(elapsed_ms, setpoint, measurement)
  }

  for settings in tunings {
    invariant pid.output() == output and pid.last_error() == setpoint.minus(measurement)

    pid.retune(settings)
    output = settings.output_limits.clamp(output)
  }

  pid.output() == output and pid.update(0, setpoint, measurement) == output
}

// A slip of the gains, the filter or the balance time that's put right before the next scan does no
// harm, if the output is between its limits. With no balance, it leaves no trace at all.
pub fn undo_retune(edit pid: Pid, settings: PidSettings, slip: PidSettings) {
  proved require pid.has_settings(settings)
  require pid.output_limits.low < pid.output() < pid.output_limits.high
  require slip.output_limits == settings.output_limits
  require slip.integral_limits == settings.integral_limits
  claim pid.integral() == (old pid).integral() and pid.exact_balance() == (old pid).exact_balance()
  claim if (old pid).exact_balance() == 0 { pid == old pid }

  pid.retune(slip)
  pid.retune(settings)
}

// However time is cut into automatic scans, and whatever their inputs, a balance follows a straight
// line, and is gone once its time has passed.
pub fn wait_for_balance(edit pid: Pid, scans: [(u32, Fixed, Fixed)]) {
  spec waited_ms = scans.sum(scan => scan.0)

  claim pid.exact_balance() == (old pid).balance_in(waited_ms)
  claim if waited_ms >= (old pid).fade_left_ms() { pid.balance().raw == 0 }

  for at, (elapsed_ms, setpoint, measurement) in scans {
    invariant pid.has_faded_from(old pid, scans[..at].sum(scan => scan.0))

    _ = pid.update(elapsed_ms, setpoint, measurement)
  }
}

// A PID has no derivative until its measurement changes, whatever that is at first.
pub fn start_steady(
  settings: PidSettings,
  start: Fixed,
  measurement: Fixed,
  scans: [(u32, Fixed)],
) -> Fixed {
  claim result.raw == 0

  var pid = Pid(settings, start)
  for (elapsed_ms, setpoint) in scans {
    invariant pid.has_only_measured(measurement)

    _ = pid.update(elapsed_ms, setpoint, measurement)
  }

  pid.derivative
}

// With no filter, a PID's derivative is -kd times the measurement's change per second since the
// last scan, however long ago that was.
pub fn measure_twice(
  edit pid: Pid,
  setpoint: Fixed,
  first_ms: u32,
  first: Fixed,
  second_ms: u32,
  second: Fixed,
) -> Bool {
  require pid.filter_ms() == 0 and first_ms > 0 and second_ms > 0
  claim result

  _ = pid.update(first_ms, setpoint, first)
  _ = pid.update(second_ms, setpoint, second)
  per_second = saturate((i128(second.raw) - first.raw) * 1000 / second_ms)
  pid.derivative == pid.kd.times(per_second).negated()
}

// A new setpoint never kicks the actuator through the derivative. Two PIDs that differ only in
// their setpoints have the same derivative in every scan.
pub fn vary_setpoint(pid: Pid, setpoint: Fixed, scans: [(u32, Fixed, Fixed)]) -> Bool {
  claim result

  var steady = pid, varied = pid
  for (elapsed_ms, other_setpoint, measurement) in scans {
    invariant steady.has_derivative_of(varied)

    _ = steady.update(elapsed_ms, setpoint, measurement)
    _ = varied.update(elapsed_ms, other_setpoint, measurement)
  }

  steady.derivative == varied.derivative
}

// A derivative never changes what a manual scan stores in the integral. Two PIDs store the same,
// whatever their kd, their filters and their earlier measurements.
pub fn vary_derivative(
  edit first: Pid,
  edit second: Pid,
  elapsed_ms: u32,
  setpoint: Fixed,
  measurement: Fixed,
  position: Fixed,
) {
  require first.kp == second.kp and first.ki() == second.ki()
  require first.output_limits == second.output_limits
  require first.integral_limits() == second.integral_limits()
  require first.integral() == second.integral()
  claim first.integral() == second.integral()

  _ = first.update_manual(elapsed_ms, setpoint, measurement, position)
  _ = second.update_manual(elapsed_ms, setpoint, measurement, position)
}

// With a ki of 0, nothing could ever take an offset out of the integral again. So no scan of either
// kind puts one there, and it keeps its start.
pub fn run_without_ki(edit pid: Pid, scans: [(u32, Fixed, Fixed, Fixed?)]) {
  require pid.ki().raw == 0
  claim pid.integral() == (old pid).integral()

  for (elapsed_ms, setpoint, measurement, position) in scans {
    if position is some(manual) {
      _ = pid.update_manual(elapsed_ms, setpoint, measurement, manual)
    } else {
      _ = pid.update(elapsed_ms, setpoint, measurement)
    }
  }
}

// The whole steps that a rate limit allows in a scan.
spec fn allowance(limit: Fixed, elapsed_ms: u32) -> Int { limit.raw * elapsed_ms / 1000 }

// Whatever the inputs, a drive never turns round inside its band. Returns whether it did.
pub fn turns_in_band(edit limiter: RateLimiter, band: Limits, scans: [(u32, Fixed)]) -> Bool {
  require limiter.skip_band == band
  claim not result

  var has_risen = false, has_fallen = false
  for (elapsed_ms, input) in scans {
    invariant if has_risen { limiter.crossing_to() == band.high }
    invariant if has_fallen { limiter.crossing_to() == band.low }

    before = limiter.output()
    output = limiter.update(elapsed_ms, input)
    if output > before { has_risen = true }
    if output < before { has_fallen = true }
    if has_risen and has_fallen { return true }

    // It's free to go either way from an edge, or beyond one.
    if not (band.low < output < band.high) { (has_risen, has_fallen) = (false, false) }
  }

  false
}

// Whatever the inputs, a drive never stays inside its band for as long as the limit takes to cross
// it. Returns the steps that were allowed in the last run of scans that began and ended inside.
pub fn stay_in_band(edit limiter: RateLimiter, band: Limits, scans: [(u32, Fixed)]) -> i128 {
  require limiter.skip_band == band and band.low < band.high
  claim result < band.high.raw - band.low.raw

  var steps_inside: i128 = 0
  for (elapsed_ms, input) in scans {
    // It has come at least that far from the edge behind it.
    invariant steps_inside
      <= if limiter.crossing_to() == band.high {
        limiter.output().raw - band.low.raw
      } else if limiter.crossing_to() == band.low {
        band.high.raw - limiter.output().raw
      } else {
        0
      }

    was_inside = band.low < limiter.output() < band.high
    output = limiter.update(elapsed_ms, input)
    if was_inside and band.low < output < band.high {
      steps_inside += i128(limiter.limit.raw) * elapsed_ms / 1000
    } else {
      steps_inside = 0
    }
  }

  steps_inside
}

// A steady input takes the drive through its band at most once, after any crossing that leads away
// from it. Returns the steps that were allowed in all of the scans that began and ended inside.
pub fn time_in_band(
  edit limiter: RateLimiter,
  band: Limits,
  input: Fixed,
  scans_ms: [u32],
) -> i128 {
  spec start = (old limiter).output().raw
  spec goal = (old limiter).goal(input)

  require limiter.skip_band == band and band.low < band.high
  proved require not limiter.is_crossing_away_from(input)
  claim result < band.high.raw - band.low.raw

  var steps_inside: i128 = 0
  for elapsed_ms in scans_ms {
    // A steady input keeps one goal, so the output never turns round.
    invariant limiter.goal(input) == goal
    invariant min(start, goal) <= limiter.output().raw <= max(start, goal)
    invariant steps_inside
      <= if start < goal {
        max(limiter.output().raw - band.low.raw, 0)
      } else {
        max(band.high.raw - limiter.output().raw, 0)
      }

    was_inside = band.low < limiter.output() < band.high
    output = limiter.update(elapsed_ms, input)
    if was_inside and band.low < output < band.high {
      steps_inside += i128(limiter.limit.raw) * elapsed_ms / 1000
    }
  }

  steps_inside
}

// A band never blocks the way. After any crossing that leads away from it, the output reaches a
// steady input on either side, and is held up by no more than the limit takes to cross the band.
pub fn ramp_past_band(edit limiter: RateLimiter, band: Limits, input: Fixed, scans_ms: [u32]) {
  spec start = (old limiter).output().raw
  spec limit = old limiter.limit
  spec width = band.high.raw - band.low.raw

  require limiter.skip_band == band and (input <= band.low or input >= band.high)
  proved require not limiter.is_crossing_away_from(input)
  claim if scans_ms.sum(ms => allowance(limit, ms)) >= (input.raw - start).abs() + width {
    limiter.output() == input
  }

  for at, elapsed_ms in scans_ms {
    invariant min(start, input.raw) <= limiter.output().raw <= max(start, input.raw)
    invariant limiter.output() == input
      or scans_ms[..at].sum(ms => allowance(limit, ms)) - (limiter.output().raw - start).abs()
        <= if (start < input.raw and limiter.output() < band.low)
            or (start > input.raw and limiter.output() > band.high) {
              0
            } else {
              width
            }

    _ = limiter.update(elapsed_ms, input)
  }
}

// However an input wavers inside the band, an output that's outside it stays on its own side.
pub fn waver_in_band(edit limiter: RateLimiter, band: Limits, scans: [(u32, Fixed)]) {
  spec start = (old limiter).output()

  require limiter.skip_band == band
  proved require every scan in scans { band.low < scan.1 < band.high }
  claim if start <= band.low { start <= limiter.output() <= band.low }
  claim if start >= band.high { start >= limiter.output() >= band.high }

  for (elapsed_ms, input) in scans { _ = limiter.update(elapsed_ms, input) }
}

// A scan also does arithmetic, reads its blocks and may replace one.
// None of that touches the heap either. Add any new `pub fn` here, unless it has these claims
// itself.
pub fn do_the_rest_of_a_scan(a: Fixed, b: Fixed, n: Int, delay_ms: u32, settings: PidSettings) {
  claim never allocates
  claim never frees

  _ = (Fixed.zero(), Fixed.min_value(), Fixed.max_value(), Fixed(n), Fixed.ratio(n, b.raw))
  _ = (a.plus(b), a.minus(b), a.times(b), a.divided_by(b), a.negated(), a.abs(), a.to_int(n))
  _ = (Limits.of(a, b), Limits.widest(), settings.output_limits.clamp(a))
  _ = Integrator(a, settings.output_limits, b).output()
  _ = RateLimiter(a.abs(), b).output()
  _ = RateLimiter(a.abs(), b, settings.output_limits).skip_band
  _ = OnDelay(delay_ms).output()
  _ = CounterWidth.of(n)

  timer = OffDelay(delay_ms)
  _ = (timer.delay_ms(), timer.remaining_ms(), timer.input(), timer.output())

  pid = Pid(settings, a)
  _ = (pid.ki(), pid.filter_ms(), pid.integral_limits(), pid.integral(), pid.output())
  _ = pid.balance()
}
