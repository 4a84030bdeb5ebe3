// Rules for a PID's start, its integral and its derivative.

part of proved

// What a PID is given in every scan.
pub data PidScan { elapsed_ms: u32, setpoint: Fixed, measurement: Fixed }

// A manual scan is also given a position.
pub type EitherScan = automatic(PidScan) | manual(PidScan, Fixed)

fn EitherScan.inputs(self) -> PidScan {
  match self {
    :automatic(scan) | :manual(scan, _) => scan
  }
}

fn run_automatic(edit pid: Pid, scan: PidScan) -> Fixed {
  pid.update(scan.elapsed_ms, scan.setpoint, scan.measurement)
}

fn run_manual(edit pid: Pid, scan: PidScan, position: Fixed) -> Fixed {
  pid.update_manual(scan.elapsed_ms, scan.setpoint, scan.measurement, position)
}

fn run_either(edit pid: Pid, either: EitherScan) -> Fixed {
  match either {
    :automatic(scan) => run_automatic(edit pid, scan)
    :manual(scan, position) => run_manual(edit pid, scan, position)
  }
}

// A new PID's first scan jumps from its `start` by kp × error, before any time has passed.
pub fn first_scan_jumps_from_start(
  settings: PidSettings,
  start: Fixed,
  setpoint: Fixed,
  measurement: Fixed,
) -> Fixed {
  spec limits = settings.output_limits
  spec integral = (settings.integral_limits else limits).clamp(start).raw
  spec jump = settings.kp.times(setpoint.minus(measurement)).raw

  claim result.raw == max(limits.low.raw, min(integral + jump, limits.high.raw))

  var pid = Pid(settings, start)
  pid.update(0, setpoint, measurement)
}

// With no error, a first scan of any length gives any `start` that's within the limits.
pub fn first_scan_at_setpoint_keeps_start(
  settings: PidSettings,
  start: Fixed,
  elapsed_ms: u32,
  setpoint: Fixed,
) -> Fixed {
  require settings.output_limits.clamp(start) == start
  require (settings.integral_limits else settings.output_limits).clamp(start) == start
  claim result == start

  var pid = Pid(settings, start)
  pid.update(elapsed_ms, setpoint, setpoint)
}

// Once a PI controller's output is pinned with no balance left, more of the same error adds nothing
// to its integral.
pub fn pinned_output_stops_integral(edit pid: Pid, scan: PidScan, repeats: u32) -> Bool {
  // If the limits are equal, the output doesn't show which side it's pinned from.
  require pid.kd.raw == 0 and pid.output_limits.low < pid.output_limits.high
  claim result

  output = run_automatic(edit pid, scan)
  if pid.balance().raw != 0 { return true }

  integral = pid.integral()
  for _ in 0..repeats {
    invariant pid.balance().raw == 0
    invariant output < pid.output_limits.high or pid.integral() <= integral
    invariant output > pid.output_limits.low or pid.integral() >= integral

    _ = run_automatic(edit pid, scan)
  }

  (output < pid.output_limits.high or pid.integral() <= integral)
    and (output > pid.output_limits.low or pid.integral() >= integral)
}

// Whatever came before, a PI heater comes off full power in the first scan that's too hot, and off
// its lowest power in the first that's too cold, so long as that scan leaves no balance.
pub fn output_leaves_limit_when_error_turns(edit pid: Pid, scan: PidScan) -> Fixed {
  spec limits = old pid.output_limits
  spec push = (old pid.kp).times(scan.setpoint.minus(scan.measurement)).raw

  require pid.kd.raw == 0 and pid.integral_limits() == pid.output_limits
  require pid.output_limits.low < pid.output_limits.high
  claim if push < 0 and pid.balance().raw == 0 { result.raw < limits.high.raw }
  claim if push > 0 and pid.balance().raw == 0 { result.raw > limits.low.raw }

  run_automatic(edit pid, scan)
}

// With a ki of 0, nothing could ever take an offset out of the integral again. So no scan of either
// kind puts one there, and it keeps its start.
pub fn integral_never_moves_without_ki(edit pid: Pid, scans: [EitherScan]) {
  require pid.ki().raw == 0
  claim pid.integral() == (old pid).integral()

  for scan in scans {
    // The prover can find this for itself, but takes longer.
    invariant pid.ki().raw == 0 and pid.integral() == (old pid).integral()

    _ = run_either(edit pid, scan)
  }
}

// A PID has no derivative until its measurement changes, whatever that is at first.
pub fn steady_measurement_has_no_derivative(
  settings: PidSettings,
  start: Fixed,
  measurement: Fixed,
  scans: [PidScan],
) -> Fixed {
  claim result.raw == 0

  var pid = Pid(settings, start)
  for scan in scans {
    invariant pid.has_only_measured(measurement)

    _ = run_automatic(edit pid, PidScan { ..scan, measurement })
  }

  pid.derivative
}

// With no filter, a PID's derivative is -kd times the measurement's change per second since the
// last scan, however long ago that was.
pub fn unfiltered_derivative_follows_slope(edit pid: Pid, first: PidScan, second: PidScan) -> Bool {
  require pid.filter_ms() == 0 and first.elapsed_ms > 0 and second.elapsed_ms > 0
  claim result

  _ = run_automatic(edit pid, first)
  _ = run_automatic(edit pid, second)
  rise = i128(second.measurement.raw) - first.measurement.raw
  pid.derivative == pid.kd.times(saturate(rise * 1000 / second.elapsed_ms)).negated()
}

// A new setpoint never kicks the actuator through the derivative. Two PIDs that differ only in
// their setpoints have the same derivative in every scan.
pub fn derivative_ignores_setpoint(pid: Pid, setpoint: Fixed, scans: [PidScan]) -> Bool {
  claim result

  var steady = pid, varied = pid
  for scan in scans {
    invariant steady.has_derivative_of(varied)

    _ = run_automatic(edit steady, PidScan { ..scan, setpoint })
    _ = run_automatic(edit varied, scan)
  }

  steady.derivative == varied.derivative
}
