// Rules for a PID's manual scans and retunes, and the balance that they can leave. The types of
// scan are in pid.stet, beside this file.

part of proved

// Whatever came before, a manual scan gives its position, as far as the limits allow, and handing
// back to automatic control doesn't move the output at all.
pub fn handover_never_bumps_output(edit pid: Pid, scan: PidScan, position: Fixed) -> Bool {
  claim result

  allowed = pid.output_limits.clamp(position)
  manual = run_manual(edit pid, scan, position)
  automatic = pid.update(0, scan.setpoint, scan.measurement)
  manual == allowed and automatic == manual
}

// A PI heater with nothing in its integral is held off by hand, at any setpoint, and then handed
// back. It stays off for as long as it's too hot, whatever the setpoint is by then.
pub fn heater_held_off_stays_off(edit pid: Pid, manual: PidScan, scans: [PidScan]) -> Fixed {
  require pid.kp.raw >= 0 and pid.ki().raw >= 0 and pid.kd.raw == 0
  require pid.integral() <= pid.output_limits.low
  proved require every scan in scans { scan.measurement > scan.setpoint }
  claim result == old pid.output_limits.low

  off = pid.output_limits.low
  var output = run_manual(edit pid, manual, position: off)
  for scan in scans {
    invariant pid.integral() <= pid.output_limits.low and pid.exact_balance() <= 0

    output = run_automatic(edit pid, scan)
  }

  output
}

// A derivative never changes what a manual scan stores in the integral. Two PIDs store the same,
// whatever their kd, their filters and their earlier measurements.
pub fn manual_integral_ignores_derivative(
  edit first: Pid,
  edit second: Pid,
  scan: PidScan,
  position: Fixed,
) {
  require first.kp == second.kp and first.ki() == second.ki()
  require first.output_limits == second.output_limits
  require first.integral_limits() == second.integral_limits()
  require first.integral() == second.integral()
  claim first.integral() == second.integral()

  _ = run_manual(edit first, scan, position)
  _ = run_manual(edit second, scan, position)
}

// After a scan of either kind and any number of retunes, the output is just what each one's limits
// left of it, and the next automatic scan starts from exactly there.
pub fn retunes_never_bump_output(edit pid: Pid, last: EitherScan, tunings: [PidSettings]) -> Bool {
  claim result

  scan = last.inputs()
  var output = run_either(edit pid, last)
  for settings in tunings {
    invariant pid.output() == output and pid.last_error() == scan.setpoint.minus(scan.measurement)

    pid.retune(settings)
    output = settings.output_limits.clamp(output)
  }

  pid.output() == output and pid.update(0, scan.setpoint, scan.measurement) == output
}

// A slip of the gains, the filter or the balance time that's put right before the next scan does no
// harm, if the output is between its limits. With no balance, it leaves no trace at all.
pub fn retune_can_be_undone(edit pid: Pid, settings: PidSettings, slip: PidSettings) {
  proved require pid.has_settings(settings)
  require pid.output_limits.low < pid.output() < pid.output_limits.high
  require slip.output_limits == settings.output_limits
  require slip.integral_limits == settings.integral_limits
  claim pid.integral() == (old pid).integral() and pid.exact_balance() == (old pid).exact_balance()
  claim if (old pid).exact_balance() == 0 { pid == old pid }

  pid.retune(slip)
  pid.retune(settings)
}

// However time is cut into automatic scans, and whatever their inputs, a balance follows a straight
// line, and is gone once its time has passed.
pub fn balance_fades_in_straight_line(edit pid: Pid, scans: [PidScan]) {
  spec waited_ms = scans.sum(scan => scan.elapsed_ms)

  claim pid.exact_balance() == (old pid).balance_in(waited_ms)
  claim if waited_ms >= (old pid).fade_left_ms() { pid.balance().raw == 0 }

  for at, scan in scans {
    invariant pid.has_faded_from(old pid, scans[..at].sum(earlier => earlier.elapsed_ms))

    _ = run_automatic(edit pid, scan)
  }
}
