// Rules for tick counters and timers.

part of proved

// What a scan read from the tick counter's register, and the true time at which it did.
pub data CounterReading { true_ms: Int, register: u32 }

// Both registers have their true time in their low bits, and anything at all above those. The
// counter didn't go all the way round in between.
spec fn is_next_reading(
  earlier: CounterReading,
  later: CounterReading,
  width: CounterWidth,
) -> Bool {
  period_ms = 1 << Int(width)
  0 <= earlier.true_ms <= later.true_ms < earlier.true_ms + period_ms
    and earlier.register % period_ms == earlier.true_ms % period_ms
    and later.register % period_ms == later.true_ms % period_ms
}

// A counter of any width gives the true time between two scans, however often it has wrapped
// around.
pub proof fn counter_gives_true_time(
  earlier: CounterReading,
  later: CounterReading,
  width: CounterWidth,
) {
  require is_next_reading(earlier, later, width)
  claim ms_between(earlier.register, later.register, width) == later.true_ms - earlier.true_ms
}

// On a counter of any width, both timers have switched exactly when their delays have truly passed,
// however many times round the counter that is. Their inputs change at the first of the readings.
pub fn timers_keep_true_time(
  edit on: OnDelay,
  edit off: OffDelay,
  edge_ms: u32,
  readings: [CounterReading],
  width: CounterWidth,
) {
  spec waited_ms = readings[readings.size - 1].true_ms - readings[0].true_ms

  require not on.input and off.input() and readings.size > 0
  proved require every at in 1..readings.size {
    is_next_reading(readings[at - 1], readings[at], width)
  }

  claim on.output() == (waited_ms >= old on.delay_ms)
  claim off.output() == (waited_ms < (old off).delay_ms())

  _ = on.update(edge_ms, true)
  _ = off.update(edge_ms, false)
  for at in 1..readings.size {
    invariant on.input
      and on.remaining_ms
        == max(readings[0].true_ms + old on.delay_ms - readings[at - 1].true_ms, 0)
    invariant not off.input()
      and off.remaining_ms()
        == max(readings[0].true_ms + (old off).delay_ms() - readings[at - 1].true_ms, 0)

    proof counter_gives_true_time(readings[at - 1], readings[at], width)
    elapsed_ms = ms_between(readings[at - 1].register, readings[at].register, width)
    _ = on.update(elapsed_ms, true)
    _ = off.update(elapsed_ms, false)
  }
}

// Whatever came before, an on-delay is on exactly when its input has lasted for the delay.
pub fn on_delay_switches_on_time(
  edit timer: OnDelay,
  off_ms: u32,
  edge_ms: u32,
  scans_ms: [u32],
) -> Bool {
  claim result == (scans_ms.sum() >= old timer.delay_ms)

  _ = timer.update(off_ms, false)
  var output = timer.update(edge_ms, true)
  for at, elapsed_ms in scans_ms {
    invariant timer.input
      and timer.remaining_ms == max(old timer.delay_ms - scans_ms[..at].sum(), 0)

    output = timer.update(elapsed_ms, true)
  }

  output
}

// Whatever came before, an off-delay is off exactly when its input has been off for the delay.
pub fn off_delay_switches_on_time(
  edit timer: OffDelay,
  on_ms: u32,
  edge_ms: u32,
  scans_ms: [u32],
) -> Bool {
  claim result == (scans_ms.sum() < (old timer).delay_ms())

  _ = timer.update(on_ms, true)
  var output = timer.update(edge_ms, false)
  for at, elapsed_ms in scans_ms {
    invariant timer.remaining_ms() == max((old timer).delay_ms() - scans_ms[..at].sum(), 0)
    invariant output == (timer.remaining_ms() > 0) and not timer.input()

    output = timer.update(elapsed_ms, false)
  }

  output
}

// An input that's already on at power-up has to last for the whole delay too.
pub fn on_delay_waits_at_power_up(delay_ms: u32, edge_ms: u32, scans_ms: [u32]) -> Bool {
  claim result == (scans_ms.sum() >= delay_ms)

  var timer = OnDelay(delay_ms)
  var output = timer.update(edge_ms, true)
  for at, elapsed_ms in scans_ms {
    invariant timer.input and timer.remaining_ms == max(delay_ms - scans_ms[..at].sum(), 0)

    output = timer.update(elapsed_ms, true)
  }

  output
}
