// Rules for tick counters and timers.

part of proved

// The true time of a scan, and what it read from the tick counter.
pub data Scan { true_ms: Int, reading: u32 }

// Both readings have their scan's true time in their low bits, and anything at all above those. The
// counter didn't go all the way round in between.
spec fn is_next_scan(earlier: Scan, later: Scan, width: CounterWidth) -> Bool {
  period_ms = 1 << Int(width)
  0 <= earlier.true_ms <= later.true_ms < earlier.true_ms + period_ms
    and earlier.reading % period_ms == earlier.true_ms % period_ms
    and later.reading % period_ms == later.true_ms % period_ms
}

// A counter of any width gives the true time between two scans, however often it has wrapped
// around.
pub proof fn wraparound_is_harmless(earlier: Scan, later: Scan, width: CounterWidth) {
  require is_next_scan(earlier, later, width)
  claim ms_between(earlier.reading, later.reading, width) == later.true_ms - earlier.true_ms
}

// On a counter of any width, both timers have switched exactly when their delays have truly passed,
// however many times round the counter that is. Their inputs change in the first of the scans.
pub fn wait_by_counter(
  edit on: OnDelay,
  edit off: OffDelay,
  edge_ms: u32,
  scans: [Scan],
  width: CounterWidth,
) {
  spec waited_ms = scans[scans.size - 1].true_ms - scans[0].true_ms

  require not on.input and off.input() and scans.size > 0
  proved require every at in 1..scans.size { is_next_scan(scans[at - 1], scans[at], width) }
  claim on.output() == (waited_ms >= old on.delay_ms)
  claim off.output() == (waited_ms < (old off).delay_ms())

  _ = on.update(edge_ms, true)
  _ = off.update(edge_ms, false)
  for at in 1..scans.size {
    invariant on.input
      and on.remaining_ms == max(scans[0].true_ms + old on.delay_ms - scans[at - 1].true_ms, 0)
    invariant not off.input()
      and off.remaining_ms()
        == max(scans[0].true_ms + (old off).delay_ms() - scans[at - 1].true_ms, 0)

    proof wraparound_is_harmless(scans[at - 1], scans[at], width)
    elapsed_ms = ms_between(scans[at - 1].reading, scans[at].reading, width)
    _ = on.update(elapsed_ms, true)
    _ = off.update(elapsed_ms, false)
  }
}

// Whatever came before, an on-delay is on exactly when its input has lasted for the delay.
pub fn turn_on_and_wait(edit timer: OnDelay, off_ms: u32, edge_ms: u32, scans_ms: [u32]) -> Bool {
  claim result == (scans_ms.sum() >= old timer.delay_ms)

  _ = timer.update(off_ms, false)
  var output = timer.update(edge_ms, true)
  for at, elapsed_ms in scans_ms {
    invariant timer.input
      and timer.remaining_ms == max(old timer.delay_ms - scans_ms[..at].sum(), 0)

    output = timer.update(elapsed_ms, true)
  }

  output
}

// Whatever came before, an off-delay is off exactly when its input has been off for the delay.
pub fn turn_off_and_wait(edit timer: OffDelay, on_ms: u32, edge_ms: u32, scans_ms: [u32]) -> Bool {
  claim result == (scans_ms.sum() < (old timer).delay_ms())

  _ = timer.update(on_ms, true)
  var output = timer.update(edge_ms, false)
  for at, elapsed_ms in scans_ms {
    invariant timer.remaining_ms() == max((old timer).delay_ms() - scans_ms[..at].sum(), 0)
    invariant output == (timer.remaining_ms() > 0) and not timer.input()

    output = timer.update(elapsed_ms, false)
  }

  output
}

// An input that's already on at power-up has to last for the whole delay too.
pub fn power_up_and_wait(delay_ms: u32, edge_ms: u32, scans_ms: [u32]) -> Bool {
  claim result == (scans_ms.sum() >= delay_ms)

  var timer = OnDelay(delay_ms)
  var output = timer.update(edge_ms, true)
  for at, elapsed_ms in scans_ms {
    invariant timer.input and timer.remaining_ms == max(delay_ms - scans_ms[..at].sum(), 0)

    output = timer.update(elapsed_ms, true)
  }

  output
}
