// Tick counters, and the blocks that keep time by them.

test ms_between {
  65_530, 4, 16                => 10
  4, 4, 16                     => 0
  1, 0, 16                     => 65_535
  16_777_210, 4, 24            => 10
  2_147_483_647, 0, 31         => 1
  1, 0, 1                      => 1
  7, 7, 32                     => 0
  0xffff_ffff, 0, 32           => 1
  0xffff_ff00, 244, 32         => 500
  1, 0, 32                     => 0xffff_ffff
  65_530, 4, 32                => 4_294_901_770
  0x0001_fffa, 0x7000_0004, 16 => 10
  0xffff_0005, 5, 16           => 0
}

test "a counter of any width gives the true time, whatever flags its register has" (
  start_ms: u32,
  scans: List<(u32, u32)>,
) {
  bits = each(1..=32)
  period_ms = Int(2).pow(bits)
  var true_ms = Int(start_ms), earlier = start_ms
  for (gap_ms, flags) in scans {
    elapsed_ms = gap_ms % period_ms
    true_ms += elapsed_ms
    later = u32(flags / period_ms * period_ms + true_ms % period_ms)
    expect ms_between(earlier, later, CounterWidth(bits)) == elapsed_ms
    earlier = later
  }
}

test "a timer fires on time while a 32-bit counter wraps around" {
  var timer = OnDelay(100), tick: u32 = 0xffff_ffd0
  _ = timer.update(0, true)
  for scan in 1..=20 {
    now = tick +% 10
    expect timer.update(ms_between(tick, now, 32), true) == (scan >= 10)
    tick = now
  }
}

test "a timer fires on time while a 16-bit counter wraps around" {
  var timer = OnDelay(100), tick: u16 = 0xffd0
  _ = timer.update(0, true)
  for scan in 1..=20 {
    now = tick +% 10
    expect timer.update(ms_between(tick, now, 16), true) == (scan >= 10)
    tick = now
  }
}

test "a 60 s on-delay and a ramp keep time while a 16-bit counter wraps around" {
  var timer = OnDelay(60_000), ramp = RateLimiter(Fixed(1)), tick: u16 = 60_000
  expect not timer.update(0, true)
  for scan in 1..=6000 {
    now = tick +% 10
    elapsed_ms = ms_between(tick, now, 16)
    expect timer.update(elapsed_ms, true) == (scan == 6000)
    expect ramp.update(elapsed_ms, Fixed(100)).to_int(100) == scan  // 5.54 after scan 554.
    tick = now
  }
}

test "an off-delay lasts for many times round an 8-bit counter" {
  var timer = OffDelay(600_000), tick: u8 = 200
  expect timer.update(0, true) and timer.update(0, false)
  for scan in 1..=6000 {
    now = tick +% 100
    expect timer.update(ms_between(tick, now, 8), false) == (scan < 6000)
    tick = now
  }
}
