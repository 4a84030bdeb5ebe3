// Advancing a PID over many identical scans. Each way is proved to be the same as the plain loop
// that follows it.

part of pid

// Runs many identical automatic scans, and returns the output. Until the derivative has died away,
// it has to take them one at a time. That's up to two scans with no filter, and with one, up to
// about 45 × (filter_ms / elapsed_ms + 1). It also does while a balance fades, which is up to the
// fade's time left / elapsed_ms, rounded up. The rest take constant time.
pub fn Pid.advance(
  edit self,
  scans: u32,
  elapsed_ms: u32,
  setpoint: Fixed,
  measurement: Fixed,
) -> Fixed {
  claim same as Pid.scan_by_scan
  claim never allocates
  claim never frees

  spec most_single_scans =
    max(most_scans_to_settle(@filter_ms(), elapsed_ms), @balance.scans_left(elapsed_ms))

  var done: u32 = 0
  while done < scans and not @is_settled(elapsed_ms, measurement) {
    invariant done <= scans and self == Pid.scan_by_scan.after(done).self
    invariant done + @slope.scans_left(elapsed_ms, measurement) <= most_single_scans
    invariant done + @balance.scans_left(elapsed_ms) <= most_single_scans

    spec before = @slope
    _ = @update(elapsed_ms, setpoint, measurement)
    proof if not before.is_settled(elapsed_ms, measurement) {
      one_scan_closer(before, @slope, elapsed_ms, measurement)
    }

    done += 1
  }

  // However many scans were asked for, no more than these were run singly.
  prove done <= most_single_scans
  if done == scans { return @output() }

  // Only the integral changes from here on, so the other scans add up to one long scan.
  spec error = setpoint.minus(measurement)
  spec change = @ki().times(error).raw * elapsed_ms
  prove every i in Int(done) + 1..Int(scans) + 1 {
    Pid.scan_by_scan.after(i).self.is_after_steady_scans(self, error, (i - done) * change)
  } by {
    one_more_steady_scan(
      self,
      Pid.scan_by_scan.after(i - 1).self,
      elapsed_ms,
      setpoint,
      measurement,
      (i - 1 - done) * change,
    )
  }

  spec settled = self
  rest_ms = u64(scans - done) * elapsed_ms
  @measure(elapsed_ms, setpoint, measurement)
  @integrate(rest_ms)
  prove @ki().times(error).raw * rest_ms == (scans - done) * change
  prove @is_after_steady_scans(settled, error, (scans - done) * change)
  prove self == Pid.scan_by_scan.after(scans).self by {
    // Without this, the search takes many seconds.
    steady_scans_end_alike(
      self,
      Pid.scan_by_scan.after(scans).self,
      settled,
      error,
      (scans - done) * change,
    )
  }

  @output()
}

fn Pid.scan_by_scan(
  edit self,
  scans: u32,
  elapsed_ms: u32,
  setpoint: Fixed,
  measurement: Fixed,
) -> Fixed {
  for _ in 0..scans { _ = @update(elapsed_ms, setpoint, measurement) }
  @output()
}

// Runs many identical manual scans, and returns the output. Like `advance`, it takes them one at a
// time until the derivative has died away, but it never waits for a balance.
pub fn Pid.advance_manual(
  edit self,
  scans: u32,
  elapsed_ms: u32,
  setpoint: Fixed,
  measurement: Fixed,
  position: Fixed,
) -> Fixed {
  claim same as Pid.manual_scan_by_scan
  claim never allocates
  claim never frees

  var done: u32 = 0
  while done < scans {
    invariant done <= scans and self == Pid.manual_scan_by_scan.after(done).self
    invariant done == 0 or not @slope.is_settled(elapsed_ms, measurement)
    invariant done + @slope.scans_left(elapsed_ms, measurement)
      <= most_scans_to_settle(@filter_ms(), elapsed_ms)

    spec before = @slope
    _ = @update_manual(elapsed_ms, setpoint, measurement, position)
    done += 1

    // The integral is now where these inputs need it, so the rest would repeat this scan.
    if @slope.is_settled(elapsed_ms, measurement) { break }
    proof one_scan_closer(before, @slope, elapsed_ms, measurement)
  }

  // However many scans were asked for, only a few were run.
  prove done <= most_scans_to_settle(@filter_ms(), elapsed_ms)
  prove every i in Int(done)..Int(scans) + 1 { Pid.manual_scan_by_scan.after(i).self == self }
  @output()
}

fn Pid.manual_scan_by_scan(
  edit self,
  scans: u32,
  elapsed_ms: u32,
  setpoint: Fixed,
  measurement: Fixed,
  position: Fixed,
) -> Fixed {
  for _ in 0..scans {
    _ = @update_manual(elapsed_ms, setpoint, measurement, position)
  }

  @output()
}

// Whether this scan would leave the slope and the balance alone, however often it's repeated.
fn Pid.is_settled(self, elapsed_ms: u32, measurement: Fixed) -> Bool {
  @slope.is_settled(elapsed_ms, measurement) and @balance.is_settled(elapsed_ms)
}
