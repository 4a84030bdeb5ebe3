// A PID controller whose integral doesn't wind up. The controller is all in this file. Its parts
// have `advance` and `advance_manual`, the lemmas behind them, and the terms that claims use.

part pid_advance, pid_proofs, pid_specs

import ./balance { Balance }
import ./fixed { Fixed, saturate, saturated }
import ./integrator { Integrator }
import ./limits { Limits }
import ./slope { Slope, most_scans_to_settle, one_scan_closer }

// The error is the setpoint minus the measurement. If more output lowers the measurement, as it
// does in a cooler, make the gains negative.
pub data PidSettings {
  // The output for an error of 1.
  kp: Fixed,
  // How much the integral changes in a second, for an error of 1.
  ki: Fixed = Fixed.zero(),
  // How much the output falls while the measurement rises by 1 a second. It acts on the measurement
  // and not the error, so that a new setpoint doesn't kick the actuator.
  kd: Fixed = Fixed.zero(),
  // The time constant of the derivative's low-pass filter, or 0 for no filter.
  filter_ms: u32 = 0,
  output_limits: Limits,
  // The integral's clamp. If this is none, it's the same as the output's.
  integral_limits: Limits? = none,
  // How long a balance takes to fade away. A time of 0 acts as 1 ms.
  balance_ms: u32 = 10_000,
}

fn PidSettings.integral_clamp(self) -> Limits { @integral_limits else @output_limits }

// The output is the sum of the terms, clamped to the output's limits.
pub type Pid {
  pub readonly kp: Fixed,
  pub readonly kd: Fixed,
  pub readonly output_limits: Limits,
  pub readonly balance_ms: u32,
  // The latest scan's terms, under the present settings.
  pub readonly proportional: Fixed = Fixed.zero(),
  pub readonly derivative: Fixed = Fixed.zero(),
  integrator: Integrator,
  slope: Slope,
  balance: Balance = Balance.zero(),
  // The latest scan's error, which a retune needs.
  error: Fixed = Fixed.zero(),
}
  // This always holds, so a scan only has to claim its error and its slope.
  claim @proportional == @kp.times(@error) and @derivative == @kd.times(@slope.per_second).negated()

Pid is Equal

// `start` is the integral's first value, and is clamped to the integral's limits. The first scan
// adds kp × error to it, and that scan's ki × error × time. To take over from an actuator's
// position without that bump, use `update_manual`.
pub fn Pid.new(settings: PidSettings, start: Fixed = Fixed.zero()) -> Pid {
  claim result.has_settings(settings)
  claim result.integral() == result.integral_limits().clamp(start)
  claim result.integrator == Integrator(settings.ki, result.integral_limits(), start)

  // Before its first scan, it asks for nothing but its start.
  claim result.proportional.raw == 0 and result.derivative.raw == 0 and result.balance().raw == 0
  claim result.error.raw == 0
  claim result.output() == settings.output_limits.clamp(result.integral())

  Pid {
    kp: settings.kp,
    kd: settings.kd,
    output_limits: settings.output_limits,
    balance_ms: settings.balance_ms,
    integrator: Integrator(settings.ki, settings.integral_clamp(), start),
    slope: Slope(settings.filter_ms),
  }
}

pub fn Pid.ki(self) -> Fixed { @integrator.gain }
pub fn Pid.filter_ms(self) -> u32 { @slope.filter_ms }
pub fn Pid.integral_limits(self) -> Limits { @integrator.limits }

pub fn Pid.integral(self) -> Fixed {
  claim result.raw == @integrator.total / 1000
  claim @integral_limits().low.raw <= result.raw <= @integral_limits().high.raw

  @integrator.output()
}

// Returns the fourth term: what it took to hold the output in the last manual scan or retune, less
// what has faded since. It saturates here, but the output is made from its exact value.
pub fn Pid.balance(self) -> Fixed {
  claim result.raw == saturated(@balance.steps)

  saturate(@balance.steps)
}

pub fn Pid.output(self) -> Fixed {
  claim result.raw == max(@output_limits.low.raw, min(@demand(), @output_limits.high.raw))

  @output_limits.clamp(saturate(@direct_terms() + @integral().raw))
}

// Runs one automatic scan, and returns the output.
pub fn Pid.update(edit self, elapsed_ms: u32, setpoint: Fixed, measurement: Fixed) -> Fixed {
  spec error = setpoint.minus(measurement)
  spec before = (old self).integral().raw
  spec unpinned_total = old @integrator.total + (old self).ki().times(error).raw * elapsed_ms

  claim result == @output() and @output_limits.low.raw <= result.raw <= @output_limits.high.raw
  claim @error == error and @slope.is_after_scan(old @slope, elapsed_ms, measurement)
  claim @balance.is_after(old @balance, elapsed_ms)

  // The balance never grows or changes sign.
  claim min(old @balance.steps, 0) <= @balance.steps <= max(old @balance.steps, 0)

  // The integral never asks for more than the output can give, so it stops once that's pinned.
  claim if @integral().raw > before { @demand() <= @output_limits.high.raw }
  claim if @integral().raw < before { @demand() >= @output_limits.low.raw }

  // Nor does it store a fraction of a step past that.
  claim if @integrator.total > old @integrator.total {
    @integrator.total <= (@output_limits.high.raw - @other_terms()) * 1000
  }

  claim if @integrator.total < old @integrator.total {
    @integrator.total >= (@output_limits.low.raw - @other_terms()) * 1000
  }

  // It moves by ki × error × time, and only stops short at its own clamp or a pinned output.
  claim min(old @integrator.total, unpinned_total) <= @integrator.total
  claim @integrator.total <= max(old @integrator.total, unpinned_total)
  claim if @integrator.total < unpinned_total {
    @integral() == @integral_limits().high or result == @output_limits.high
  }

  claim if @integrator.total > unpinned_total {
    @integral() == @integral_limits().low or result == @output_limits.low
  }

  claim @settings() == (old self).settings()
  claim never allocates
  claim never frees

  @measure(elapsed_ms, setpoint, measurement)
  @balance.fade(elapsed_ms)
  @integrate(elapsed_ms)
  @output()
}

// Runs one manual scan, and returns the output, which is the position, clamped to the output's
// limits. The next automatic scan carries on from there without a bump.
pub fn Pid.update_manual(
  edit self,
  elapsed_ms: u32,
  setpoint: Fixed,
  measurement: Fixed,
  position: Fixed,
) -> Fixed {
  spec before = (old self).integral().raw

  claim result == @output() and result == @output_limits.clamp(position)
  claim @error == setpoint.minus(measurement)
  claim @slope.is_after_scan(old @slope, elapsed_ms, measurement)

  // The integral only moves if it and the proportional term don't give the output, and then as far
  // as it takes, within its clamp. With a ki of 0, it doesn't move. It keeps no fraction of a step.
  claim @integrator.total == @integral().raw * 1000
  claim @integral().raw
    == if @ki().raw == 0 or @clamp_output(@proportional.raw + before) == result.raw {
      before
    } else {
      @clamp_integral(result.raw - @proportional.raw)
    }

  // The balance is a new one, and none that's nearer to 0 would give the output.
  claim @balance == Balance(@balance.steps, @balance_ms) and @has_balance_nearest(0)

  // Holding the output at a limit never stores anything that would push it off that limit.
  claim if result == @output_limits.low { @integral().raw <= before and @balance.steps <= 0 }
  claim if result == @output_limits.high { @integral().raw >= before and @balance.steps >= 0 }

  claim @settings() == (old self).settings()
  claim never allocates
  claim never frees

  @measure(elapsed_ms, setpoint, measurement)
  output = @output_limits.clamp(position)
  @integrator.reset(@integral_for(output))

  // `hold` leaves a balance alone if the output is already right. Clearing it first gives the one
  // that's nearest to 0, with a new fade, and not an old one that a limit happens to hide.
  @balance = Balance.zero()
  @hold(output)
  output
}

// Changes all of the settings between two scans. The output stays as it was, as far as the new
// limits allow. The same settings change nothing, so it's safe to call this in every scan.
pub fn Pid.retune(edit self, settings: PidSettings) {
  spec clamp = settings.integral_limits else settings.output_limits
  spec kept_total = max(clamp.low.raw * 1000, min(old @integrator.total, clamp.high.raw * 1000))

  claim @has_settings(settings) and @output() == settings.output_limits.clamp((old self).output())
  claim @error == old @error
  claim @slope.per_second == old @slope.per_second and @slope.previous == old @slope.previous
  claim if (old self).has_settings(settings) { self == old self }

  // The integral, with its fraction of a step, only changes to fit its clamp.
  claim @integrator.total == kept_total

  // The balance changes as little as it takes, and its fade only starts again if it does change.
  claim @has_balance_nearest(old @balance.steps)
  claim @balance
    == if @balance.steps == old @balance.steps {
      old @balance
    } else {
      Balance(@balance.steps, @balance_ms)
    }

  claim never allocates
  claim never frees

  output = settings.output_limits.clamp(@output())
  @kp = settings.kp
  @kd = settings.kd
  @output_limits = settings.output_limits
  @balance_ms = settings.balance_ms
  @slope.set_filter(settings.filter_ms)
  @integrator.retune(settings.ki, settings.integral_clamp())
  (@proportional, @derivative) = apply_gains(@kp, @error, @kd, @slope)
  @hold(output)
}

// Takes in a scan's inputs, as both kinds of scan do first.
inline fn Pid.measure(edit self, elapsed_ms: u32, setpoint: Fixed, measurement: Fixed) {
  @slope.update(elapsed_ms, measurement)
  @error = setpoint.minus(measurement)
  (@proportional, @derivative) = apply_gains(@kp, @error, @kd, @slope)
}

// Returns the proportional term and the derivative. This isn't a method, since a Pid can't be
// passed on while those are out of date.
inline fn apply_gains(kp: Fixed, error: Fixed, kd: Fixed, slope: Slope) -> (Fixed, Fixed) {
  (kp.times(error), kd.times(slope.per_second).negated())
}

// Moves the integral, for an error that has lasted for a time.
inline fn Pid.integrate(edit self, time_ms: u64) {
  // The proof of `advance` builds on this.
  claim @is_after_steady_scans(old self, @error, @ki().times(@error).raw * time_ms)

  // These are the integrals at which the output would reach its limits.
  window = Limits {
    low: saturate(@output_limits.low.raw - @direct_terms()),
    high: saturate(@output_limits.high.raw - @direct_terms()),
  }

  @integrator.accumulate(time_ms, @error, window)
}

// The integral that a manual scan asks for. The derivative is left to the balance, since it dies
// away, and an integral that made up for it would stay.
inline fn Pid.integral_for(self, output: Fixed) -> Fixed {
  integral = @integral()

  // With a ki of 0, whatever it stored would offset the output for good.
  if @ki().raw == 0 { return integral }
  if @output_limits.clamp(@proportional.plus(integral)) == output { return integral }
  output.minus(@proportional)
}

// Changes the balance as little as it takes to give this output, and if it does, starts a new fade.
inline fn Pid.hold(edit self, output: Fixed) {
  // At a limit, the terms may add up to more than the output shows, and that needs no balance.
  if @output() == output { return }

  steps = i128(output.raw) - @proportional.raw - @derivative.raw - @integral().raw
  @balance = Balance(steps, @balance_ms)
}

// The part of the output that doesn't come from the integral, in steps.
inline fn Pid.direct_terms(self) -> i128 {
  i128(@proportional.raw) + @derivative.raw + @balance.steps
}
