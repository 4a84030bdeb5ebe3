fn slope_from(reading: Fixed, filter_ms: u32) -> Slope {
  var slope = Slope(filter_ms)
  slope.update(10, reading)
  slope
}

test "the first reading has no slope" {
  expect slope_from(Fixed(500), 0).per_second == Fixed.zero()
}

test "a change in no time is counted in the next scan" {
  var slope = slope_from(Fixed(20), 0)
  slope.update(0, Fixed(21))
  expect slope.per_second == Fixed.zero()
  slope.update(500, Fixed(21))
  expect slope.per_second == Fixed(2)
}

test "the filter spreads a jump over its time constant, and then forgets it" {
  var slope = slope_from(Fixed(20), 990)
  slope.update(10, Fixed(19))
  expect slope.per_second == Fixed(-1)
  for _ in 0..100 { slope.update(10, Fixed(19)) }
  expect slope.per_second.to_int(100) == -37  // 1 / e
  for _ in 0..3000 { slope.update(10, Fixed(19)) }
  expect slope.per_second == Fixed.zero()
}

test "the filter settles on a steady ramp's slope" {
  var slope = slope_from(Fixed.zero(), 2000)
  for scan in 1..=5000 { slope.update(10, Fixed.ratio(scan, 1000)) }
  expect slope.per_second.to_int(1_000_000) == 100_000
}

test "on a steady ramp, the filter falls short by at most a step for each scan in its time constant" (
  filter_ms: u8,
  scan_ms: u8,
  steps_per_ms: i32,
) {
  elapsed_ms = u32(scan_ms) + 1
  scans_in_filter = Int(filter_ms) / elapsed_ms + 1
  var slope = slope_from(Fixed.zero(), filter_ms)
  for scan in 1..=45 * (scans_in_filter + 1) {
    slope.update(elapsed_ms, Fixed { raw: scan * elapsed_ms * steps_per_ms })
  }

  expect (Int(steps_per_ms) * 1000 - slope.per_second.raw).abs() <= scans_in_filter
}

test "a filter of a minute, at the shortest scan, doesn't see a ramp of 1 a day" {
  var slope = slope_from(Fixed.zero(), 60_000)
  for scan in 1..=60_000 { slope.update(1, Fixed.ratio(scan, 86_400_000)) }
  expect slope.per_second == Fixed.zero()
}

test "the steepest slopes saturate" {
  var slope = slope_from(Fixed.min_value(), 0)
  slope.update(1, Fixed.max_value())
  expect slope.per_second == Fixed.max_value()
  slope.update(1, Fixed.min_value())
  expect slope.per_second == Fixed.min_value()
}

test "the steepest slope settles within 45 time constants, at any reading" {
  reading = each(Fixed.min_value(), Fixed(-18), Fixed.zero(), Fixed.max_value())
  steepest = each(Fixed.min_value(), Fixed.max_value())
  filter_ms = u32(each(0, 1, 1000))
  elapsed_ms = u32(each(1, 10, 60_000))

  var slope = Slope { filter_ms, per_second: steepest, previous: Fixed(1) }
  most_scans = if filter_ms == 0 { 2 } else { 45 * (filter_ms + elapsed_ms) / elapsed_ms }
  for _ in 0..most_scans { slope.update(elapsed_ms, reading) }
  expect slope.is_settled(elapsed_ms, reading)
}
