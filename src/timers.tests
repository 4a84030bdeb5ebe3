const longest_ms = u32.max_value()

test "a new on-delay has its whole delay to wait, and a new off-delay has none" {
  on = OnDelay(100)
  expect not on.input and not on.output() and on.remaining_ms == 100
  off = OffDelay(100)
  expect not off.input() and not off.output() and off.remaining_ms() == 0
}

test "an on-delay starts at the scan that first sees its input" {
  var timer = OnDelay(100)
  expect not timer.update(5000, true)
  expect not timer.update(99, true) and timer.remaining_ms == 1
  expect timer.update(1, true)
  expect not timer.update(0, false) and timer.remaining_ms == 100
}

test "an off-delay starts off, and holds its output after its input ends" {
  var timer = OffDelay(100)
  expect not timer.output() and not timer.update(10, false)
  expect timer.update(10, true) and timer.update(5000, false)
  expect timer.update(99, false) and timer.remaining_ms() == 1
  expect not timer.update(1, false)
}

test "with no delay, both timers follow their input" (inputs: List<Bool>) {
  var on = OnDelay(0), off = OffDelay(0)
  for input in inputs {
    expect on.update(0, input) == input and off.update(0, input) == input
  }
}

test "the longest delay ends, and stays ended" {
  var timer = OnDelay(longest_ms)
  expect not timer.update(0, true) and not timer.update(longest_ms - 1, true)
  for _ in 0..3 { expect timer.update(longest_ms, true) }
}

test "both timers agree with a clock that never wraps" (delay_ms: u32, scans: List<(u32, Bool)>) {
  var on = OnDelay(delay_ms), off = OffDelay(delay_ms)
  var now = 0, changed_at = -(1 << 40), was_on = false
  for (elapsed_ms, input) in scans {
    now += elapsed_ms
    if input != was_on { changed_at = now }
    was_on = input

    has_lasted = now - changed_at >= delay_ms
    expect on.update(elapsed_ms, input) == (input and has_lasted)
    expect off.update(elapsed_ms, input) == (input or not has_lasted)
    expect on.input == input and off.input() == input

    left_ms = max(changed_at + delay_ms - now, 0)
    expect on.remaining_ms == if input { left_ms } else { delay_ms }
    expect off.remaining_ms() == if input { delay_ms } else { left_ms }
  }
}

test "advancing a timer is the same as updating it" (delay_ms: u16, runs: List<(u8, u8, Bool)>) {
  var on = OnDelay(delay_ms), plain_on = OnDelay(delay_ms)
  var off = OffDelay(delay_ms), plain_off = OffDelay(delay_ms)
  for (scans, ms, input) in runs {
    expect on.advance(scans, ms, input) == plain_on.scan_by_scan(scans, ms, input)
    expect off.advance(scans, ms, input) == plain_off.scan_by_scan(scans, ms, input)
    expect on == plain_on and off == plain_off
  }
}

test "scans that add up to 2^32 ms aren't mistaken for no time" {
  var timer = OnDelay(100)
  expect timer.advance((1 << 16) + 1, 1 << 16, true)
}
