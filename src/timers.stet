// On-delay and off-delay timers, which behave like IEC 61131-3's TON and TOF.
//
// A timer counts down the time that's left and never stores a clock reading, so it has nothing that
// can wrap around.

// Turns on once its input has been on for the delay, and turns off with its input.
pub type OnDelay {
  pub readonly delay_ms: u32,
  // How much longer the input has to be on. It's the whole delay while the input is off.
  pub readonly remaining_ms: u32,
  pub readonly input: Bool,
}
  claim if @input { @remaining_ms <= @delay_ms } else { @remaining_ms == @delay_ms }

OnDelay is Equal

pub fn OnDelay.new(delay_ms: u32) -> OnDelay {
  claim result.delay_ms == delay_ms and not result.input and not result.output()

  OnDelay { delay_ms, remaining_ms: delay_ms, input: false }
}

pub fn OnDelay.output(self) -> Bool { @input and @remaining_ms == 0 }

// Runs one scan, and returns the output.
pub fn OnDelay.update(edit self, elapsed_ms: u32, input: Bool) -> Bool {
  claim @remaining_ms
    == if input and old @input { max(old @remaining_ms - elapsed_ms, 0) } else { @delay_ms }

  claim @delay_ms == old @delay_ms and @input == input
  claim result == (input and @remaining_ms == 0) and result == @output()
  claim never allocates
  claim never frees

  // The scan that first sees the input doesn't count, since the input may have only just changed.
  @remaining_ms = if input and @input {
    @remaining_ms.saturating_sub(elapsed_ms)
  } else {
    @delay_ms
  }

  @input = input
  @output()
}

// Runs many identical scans in constant time, and returns the output.
pub fn OnDelay.advance(edit self, scans: u32, elapsed_ms: u32, input: Bool) -> Bool {
  claim same as OnDelay.scan_by_scan
  claim never allocates
  claim never frees

  if scans == 0 { return @output() }

  // Only the first scan can see the input change, so the others add up to one long scan.
  _ = @update(elapsed_ms, input)
  prove every i in 1..Int(scans) + 1 {
    OnDelay.scan_by_scan.after(i).self.delay_ms == @delay_ms
      and OnDelay.scan_by_scan.after(i).self.input == input
      and OnDelay.scan_by_scan.after(i).self.remaining_ms
        == if input { max(@remaining_ms - (i - 1) * elapsed_ms, 0) } else { @delay_ms }
  }

  rest_ms = u64(scans - 1) * elapsed_ms
  @update(u32(min(rest_ms, @remaining_ms)), input)
}

fn OnDelay.scan_by_scan(edit self, scans: u32, elapsed_ms: u32, input: Bool) -> Bool {
  for _ in 0..scans { _ = @update(elapsed_ms, input) }
  @output()
}

// Turns on with its input, and turns off once its input has been off for the delay.
pub type OffDelay {
  // An on-delay timer for the opposite of the input.
  off_timer: OnDelay,
}

OffDelay is Equal

// The timer starts as if its input had been off for a long time, so its output is off.
pub fn OffDelay.new(delay_ms: u32) -> OffDelay {
  claim result.delay_ms() == delay_ms and not result.input() and not result.output()
  claim result.remaining_ms() == 0

  OffDelay { off_timer: OnDelay { delay_ms, remaining_ms: 0, input: true } }
}

pub fn OffDelay.delay_ms(self) -> u32 { @off_timer.delay_ms }
pub fn OffDelay.input(self) -> Bool { not @off_timer.input }
pub fn OffDelay.output(self) -> Bool { not @off_timer.output() }

// Returns how much longer the output will stay on if the input is off.
pub fn OffDelay.remaining_ms(self) -> u32 { @off_timer.remaining_ms }

// Runs one scan, and returns the output.
pub fn OffDelay.update(edit self, elapsed_ms: u32, input: Bool) -> Bool {
  claim @remaining_ms()
    == if input or (old self).input() {
      @delay_ms()
    } else {
      max((old self).remaining_ms() - elapsed_ms, 0)
    }

  claim @delay_ms() == (old self).delay_ms() and @input() == input
  claim result == (input or @remaining_ms() > 0) and result == @output()
  claim never allocates
  claim never frees

  not @off_timer.update(elapsed_ms, not input)
}

// Runs many identical scans in constant time, and returns the output.
pub fn OffDelay.advance(edit self, scans: u32, elapsed_ms: u32, input: Bool) -> Bool {
  claim same as OffDelay.scan_by_scan
  claim never allocates
  claim never frees

  prove every i in 0..Int(scans) + 1 {
    OffDelay.scan_by_scan.after(i).self.off_timer
      == OnDelay.scan_by_scan.given(@off_timer, scans, elapsed_ms, not input).after(i).self
  }

  not @off_timer.advance(scans, elapsed_ms, not input)
}

fn OffDelay.scan_by_scan(edit self, scans: u32, elapsed_ms: u32, input: Bool) -> Bool {
  for _ in 0..scans { _ = @update(elapsed_ms, input) }
  @output()
}
