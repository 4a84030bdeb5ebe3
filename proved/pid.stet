// Rules for a PID's start, its integral and its derivative.

part of proved

// A new PID's first scan jumps from its `start` by kp × error, before any time has passed.
pub fn first_scan_jumps_from_start(
  settings: PidSettings,
  start: Fixed,
  setpoint: Fixed,
  measurement: Fixed,
) -> Fixed {
  spec limits = settings.output_limits
  spec integral = (settings.integral_limits else limits).clamp(start).raw
  spec jump = settings.kp.times(setpoint.minus(measurement)).raw

  claim result.raw == max(limits.low.raw, min(integral + jump, limits.high.raw))

  var pid = Pid(settings, start)
  pid.update(0, setpoint, measurement)
}

// With no error, a first scan of any length gives any `start` that's within the limits.
pub fn first_scan_at_setpoint_keeps_start(
  settings: PidSettings,
  start: Fixed,
  elapsed_ms: u32,
  setpoint: Fixed,
) -> Fixed {
  require settings.output_limits.clamp(start) == start
  require (settings.integral_limits else settings.output_limits).clamp(start) == start
  claim result == start

  var pid = Pid(settings, start)
  pid.update(elapsed_ms, setpoint, setpoint)
}

// Once a PI controller's output is pinned with no balance left, more of the same error adds nothing
// to its integral.
pub fn pinned_output_stops_integral(
  edit pid: Pid,
  scans: u32,
  elapsed_ms: u32,
  setpoint: Fixed,
  measurement: Fixed,
) -> Bool {
  // If the limits are equal, the output doesn't show which side it's pinned from.
  require pid.kd.raw == 0 and pid.output_limits.low < pid.output_limits.high
  claim result

  output = pid.update(elapsed_ms, setpoint, measurement)
  if pid.balance().raw != 0 { return true }

  integral = pid.integral()
  for _ in 0..scans {
    invariant pid.balance().raw == 0
    invariant output < pid.output_limits.high or pid.integral() <= integral
    invariant output > pid.output_limits.low or pid.integral() >= integral

    _ = pid.update(elapsed_ms, setpoint, measurement)
  }

  (output < pid.output_limits.high or pid.integral() <= integral)
    and (output > pid.output_limits.low or pid.integral() >= integral)
}

// Whatever came before, a PI heater comes off full power in the first scan that's too hot, and off
// its lowest power in the first that's too cold, so long as that scan leaves no balance.
pub fn output_leaves_limit_when_error_turns(
  edit pid: Pid,
  elapsed_ms: u32,
  setpoint: Fixed,
  measurement: Fixed,
) -> Fixed {
  spec limits = old pid.output_limits
  spec push = (old pid.kp).times(setpoint.minus(measurement)).raw

  require pid.kd.raw == 0 and pid.integral_limits() == pid.output_limits
  require pid.output_limits.low < pid.output_limits.high
  claim if push < 0 and pid.balance().raw == 0 { result.raw < limits.high.raw }
  claim if push > 0 and pid.balance().raw == 0 { result.raw > limits.low.raw }

  pid.update(elapsed_ms, setpoint, measurement)
}

// With a ki of 0, nothing could ever take an offset out of the integral again. So no scan of either
// kind puts one there, and it keeps its start.
pub fn integral_never_moves_without_ki(edit pid: Pid, scans: [(u32, Fixed, Fixed, Fixed?)]) {
  require pid.ki().raw == 0
  claim pid.integral() == (old pid).integral()

  for (elapsed_ms, setpoint, measurement, position) in scans {
    if position is some(manual) {
      _ = pid.update_manual(elapsed_ms, setpoint, measurement, manual)
    } else {
      _ = pid.update(elapsed_ms, setpoint, measurement)
    }
  }
}

// A PID has no derivative until its measurement changes, whatever that is at first.
pub fn steady_measurement_has_no_derivative(
  settings: PidSettings,
  start: Fixed,
  measurement: Fixed,
  scans: [(u32, Fixed)],
) -> Fixed {
  claim result.raw == 0

  var pid = Pid(settings, start)
  for (elapsed_ms, setpoint) in scans {
    invariant pid.has_only_measured(measurement)

    _ = pid.update(elapsed_ms, setpoint, measurement)
  }

  pid.derivative
}

// With no filter, a PID's derivative is -kd times the measurement's change per second since the
// last scan, however long ago that was.
pub fn unfiltered_derivative_follows_slope(
  edit pid: Pid,
  setpoint: Fixed,
  first_ms: u32,
  first: Fixed,
  second_ms: u32,
  second: Fixed,
) -> Bool {
  require pid.filter_ms() == 0 and first_ms > 0 and second_ms > 0
  claim result

  _ = pid.update(first_ms, setpoint, first)
  _ = pid.update(second_ms, setpoint, second)
  per_second = saturate((i128(second.raw) - first.raw) * 1000 / second_ms)
  pid.derivative == pid.kd.times(per_second).negated()
}

// A new setpoint never kicks the actuator through the derivative. Two PIDs that differ only in
// their setpoints have the same derivative in every scan.
pub fn derivative_ignores_setpoint(
  pid: Pid,
  setpoint: Fixed,
  scans: [(u32, Fixed, Fixed)],
) -> Bool {
  claim result

  var steady = pid, varied = pid
  for (elapsed_ms, other_setpoint, measurement) in scans {
    invariant steady.has_derivative_of(varied)

    _ = steady.update(elapsed_ms, setpoint, measurement)
    _ = varied.update(elapsed_ms, other_setpoint, measurement)
  }

  steady.derivative == varied.derivative
}
