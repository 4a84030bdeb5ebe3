// Why a PID's `advance` can take many scans as one, once its slope and its balance have settled.

part of pid

// Whether this is what becomes of `start` when the error, the slope and the balance hold still, and
// the scans offer the integrator `change` in all.
spec fn Pid.is_after_steady_scans(self, start: Pid, error: Fixed, change: Int) -> Bool {
  opaque

  others = @other_terms()
  total = start.integrator.total
  lowest =
    max(@integral_limits().low.raw * 1000, min(total, (@output_limits.low.raw - others) * 1000))
  highest =
    min(@integral_limits().high.raw * 1000, max(total, (@output_limits.high.raw - others) * 1000))

  @settings() == start.settings()
    and @slope == start.slope
    and @balance == start.balance
    and @error == error
    and @proportional == start.kp.times(error)
    and @derivative == start.kd.times(start.slope.per_second).negated()
    and @integrator.total == max(lowest, min(total + change, highest))
}

// This is `update` in a form that a claim can call.
fn Pid.updated(self, elapsed_ms: u32, setpoint: Fixed, measurement: Fixed) -> Pid {
  var pid = self
  _ = pid.update(elapsed_ms, setpoint, measurement)
  pid
}

// The integrator's window stays put and each scan pushes the same way, so clamping after every scan
// is the same as clamping once.
proof fn one_more_steady_scan(
  start: Pid,
  pid: Pid,
  elapsed_ms: u32,
  setpoint: Fixed,
  measurement: Fixed,
  so_far: Int,
) {
  spec error = setpoint.minus(measurement)
  spec change = start.ki().times(error).raw * elapsed_ms

  require start.is_settled(elapsed_ms, measurement)
  require (so_far >= 0 and change >= 0) or (so_far <= 0 and change <= 0)
  require (pid == start and so_far == 0) or pid.is_after_steady_scans(start, error, so_far)

  claim pid.updated(elapsed_ms, setpoint, measurement)
    .is_after_steady_scans(start, error, so_far + change)
}

// Steady scans can only leave a PID in one state.
proof fn steady_scans_end_alike(a: Pid, b: Pid, start: Pid, error: Fixed, change: Int) {
  require a.is_after_steady_scans(start, error, change)
  require b.is_after_steady_scans(start, error, change)
  claim a == b
}
