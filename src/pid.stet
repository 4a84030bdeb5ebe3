// A PID controller whose integral doesn't wind up.

part pid_proofs

import ./fixed { Fixed, saturate }
import ./integrator { Integrator }
import ./limits { Limits }
import ./slope { Slope, most_scans_to_settle, one_scan_closer }

// The error is the setpoint minus the measurement. If more output lowers the measurement, as it
// does in a cooler, make the gains negative.
pub data PidSettings {
  // The output for an error of 1.
  kp: Fixed,
  // How much the integral changes in a second, for an error of 1.
  ki: Fixed = Fixed.zero(),
  // How much the output falls while the measurement rises by 1 a second. It acts on the measurement
  // and not the error, so that a new setpoint doesn't kick the actuator.
  kd: Fixed = Fixed.zero(),
  // The time constant of the derivative's low-pass filter, or 0 for no filter.
  filter_ms: u32 = 0,
  output_limits: Limits,
  // The integral's clamp. If this is none, it's the same as the output's.
  integral_limits: Limits? = none,
}

// The output is the sum of the terms, clamped to the output's limits.
pub type Pid {
  pub readonly kp: Fixed,
  pub readonly kd: Fixed,
  pub readonly output_limits: Limits,
  // The latest scan's terms.
  pub readonly proportional: Fixed = Fixed.zero(),
  pub readonly derivative: Fixed = Fixed.zero(),
  integrator: Integrator,
  slope: Slope,
}

Pid is Equal

// `start` is the integral's first value, and is clamped to the integral's limits. The first scan
// adds kp × error to it, and that scan's ki × error × time. So if you pass the actuator's position
// to take over from manual control, the output jumps by that much, as far as its limits allow.
// There's no bump if the error is 0.
pub fn Pid.new(settings: PidSettings, start: Fixed = Fixed.zero()) -> Pid {
  claim result.kp == settings.kp and result.ki() == settings.ki and result.kd == settings.kd
  claim result.filter_ms() == settings.filter_ms and result.output_limits == settings.output_limits
  claim result.integral_limits() == (settings.integral_limits else settings.output_limits)
  claim result.integral() == result.integral_limits().clamp(start)
  claim result.integrator == Integrator(settings.ki, result.integral_limits(), start)

  // Before its first scan, it asks for nothing but its start.
  claim result.proportional.raw == 0 and result.derivative.raw == 0
  claim result.output() == settings.output_limits.clamp(result.integral())

  integral_limits = settings.integral_limits else settings.output_limits
  Pid {
    kp: settings.kp,
    kd: settings.kd,
    output_limits: settings.output_limits,
    integrator: Integrator(settings.ki, integral_limits, start),
    slope: Slope(settings.filter_ms),
  }
}

pub fn Pid.ki(self) -> Fixed { @integrator.gain }
pub fn Pid.filter_ms(self) -> u32 { @slope.filter_ms }
pub fn Pid.integral_limits(self) -> Limits { @integrator.limits }

pub fn Pid.integral(self) -> Fixed {
  claim result.raw == @integrator.total / 1000
  claim @integral_limits().low.raw <= result.raw <= @integral_limits().high.raw

  @integrator.output()
}

pub fn Pid.output(self) -> Fixed {
  claim result.raw == max(@output_limits.low.raw, min(@demand(), @output_limits.high.raw))

  @output_limits.clamp(saturate(@direct_terms() + @integral().raw))
}

// Runs one scan, and returns the output.
pub fn Pid.update(edit self, elapsed_ms: u32, setpoint: Fixed, measurement: Fixed) -> Fixed {
  spec error = setpoint.minus(measurement)
  spec before = (old self).integral().raw
  spec unpinned_total = old @integrator.total + (old self).ki().times(error).raw * elapsed_ms

  claim result == @output() and @output_limits.low.raw <= result.raw <= @output_limits.high.raw
  claim @proportional == @kp.times(error) and @derivative == @kd.times(@slope.per_second).negated()
  claim @slope.is_after_scan(old @slope, elapsed_ms, measurement)

  // The integral never asks for more than the output can give, so it stops once that's pinned.
  claim if @integral().raw > before { @demand() <= @output_limits.high.raw }
  claim if @integral().raw < before { @demand() >= @output_limits.low.raw }

  // Nor does it store a fraction of a step past that.
  claim if @integrator.total > old @integrator.total {
    @integrator.total <= (@output_limits.high.raw - @proportional.raw - @derivative.raw) * 1000
  }

  claim if @integrator.total < old @integrator.total {
    @integrator.total >= (@output_limits.low.raw - @proportional.raw - @derivative.raw) * 1000
  }

  // It moves by ki × error × time, and only stops short at its own clamp or a pinned output.
  claim min(old @integrator.total, unpinned_total) <= @integrator.total
  claim @integrator.total <= max(old @integrator.total, unpinned_total)
  claim if @integrator.total < unpinned_total {
    @integral() == @integral_limits().high or result == @output_limits.high
  }

  claim if @integrator.total > unpinned_total {
    @integral() == @integral_limits().low or result == @output_limits.low
  }

  claim @has_settings_of(old self)
  claim never allocates
  claim never frees

  @slope.update(elapsed_ms, measurement)
  @control(elapsed_ms, setpoint.minus(measurement))
  @output()
}

// Runs many identical scans, and returns the output. Until the derivative has died away, it has to
// take them one at a time. That's up to two scans with no filter, and with one, up to about
// 45 × (filter_ms / elapsed_ms + 1). The rest take constant time.
pub fn Pid.advance(
  edit self,
  scans: u32,
  elapsed_ms: u32,
  setpoint: Fixed,
  measurement: Fixed,
) -> Fixed {
  claim same as Pid.scan_by_scan
  claim never allocates
  claim never frees

  var done: u32 = 0
  while done < scans and not @slope.is_settled(elapsed_ms, measurement) {
    invariant done <= scans and self == Pid.scan_by_scan.after(done).self
    invariant done + @slope.scans_left(elapsed_ms, measurement)
      <= most_scans_to_settle(@filter_ms(), elapsed_ms)

    spec before = @slope
    _ = @update(elapsed_ms, setpoint, measurement)
    proof one_scan_closer(before, @slope, elapsed_ms, measurement)
    done += 1
  }

  // However many scans were asked for, only a few were run singly.
  prove done <= most_scans_to_settle(@filter_ms(), elapsed_ms)
  if done == scans { return @output() }

  // Only the integral changes from here on, so the other scans add up to one long scan.
  error = setpoint.minus(measurement)
  spec change = @ki().times(error).raw * elapsed_ms
  prove every i in Int(done) + 1..Int(scans) + 1 {
    Pid.scan_by_scan.after(i).self.is_after_steady_scans(self, error, (i - done) * change)
  } by {
    one_more_steady_scan(
      self,
      Pid.scan_by_scan.after(i - 1).self,
      elapsed_ms,
      setpoint,
      measurement,
      (i - 1 - done) * change,
    )
  }

  spec settled = self
  rest_ms = u64(scans - done) * elapsed_ms
  @control(rest_ms, error)
  prove @ki().times(error).raw * rest_ms == (scans - done) * change
  prove @is_after_steady_scans(settled, error, (scans - done) * change)
  prove self == Pid.scan_by_scan.after(scans).self by {
    // Without this, the search takes many seconds.
    steady_scans_end_alike(
      self,
      Pid.scan_by_scan.after(scans).self,
      settled,
      error,
      (scans - done) * change,
    )
  }

  @output()
}

fn Pid.scan_by_scan(
  edit self,
  scans: u32,
  elapsed_ms: u32,
  setpoint: Fixed,
  measurement: Fixed,
) -> Fixed {
  for _ in 0..scans { _ = @update(elapsed_ms, setpoint, measurement) }
  @output()
}

// Works out the terms for an error that has lasted for a time.
inline fn Pid.control(edit self, time_ms: u64, error: Fixed) {
  claim @is_after_steady_scans(old self, error, @ki().times(error).raw * time_ms)

  @proportional = @kp.times(error)
  @derivative = @kd.times(@slope.per_second).negated()

  // These are the integrals at which the output would reach its limits.
  window = Limits {
    low: saturate(@output_limits.low.raw - @direct_terms()),
    high: saturate(@output_limits.high.raw - @direct_terms()),
  }

  @integrator.accumulate(time_ms, error, window)
}

// The part of the output that doesn't come from the integral, in steps.
inline fn Pid.direct_terms(self) -> i128 { i128(@proportional.raw) + @derivative.raw }

// The exact sum of the terms, in steps, before it's clamped.
pub spec fn Pid.demand(self) -> Int { @proportional.raw + @integral().raw + @derivative.raw }

pub spec fn Pid.has_settings_of(self, other: Pid) -> Bool {
  @kp == other.kp
    and @ki() == other.ki()
    and @kd == other.kd
    and @filter_ms() == other.filter_ms()
    and @output_limits == other.output_limits
    and @integral_limits() == other.integral_limits()
}

// Whether the two have the same derivative, and all that the next one is worked out from.
pub spec fn Pid.has_derivative_of(self, other: Pid) -> Bool {
  @kd == other.kd and @slope == other.slope and @derivative == other.derivative
}

// Whether it has no slope, and no earlier measurement that differs from this one.
pub spec fn Pid.has_only_measured(self, measurement: Fixed) -> Bool {
  @derivative.raw == 0
    and @slope.per_second.raw == 0
    and (@slope.previous else measurement) == measurement
}
