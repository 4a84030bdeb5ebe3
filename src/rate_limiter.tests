import /tests/helpers { most_scans }

test "it ramps to its input in both directions, and stops there" {
  var limiter = RateLimiter(Fixed(10), start: Fixed(20))
  expect limiter.update(500, Fixed(32)) == Fixed(25)
  expect limiter.update(500, Fixed(32)) == Fixed(30)
  expect limiter.update(500, Fixed(32)) == Fixed(32)
  expect limiter.update(2000, Fixed(-50)) == Fixed(12)
}

test "it holds still with no time or a limit of zero" {
  var fast = RateLimiter(Fixed.max_value()), stuck = RateLimiter(Fixed.zero())
  expect fast.update(0, Fixed(5)) == Fixed.zero()
  expect stuck.update(u32.max_value(), Fixed(5)) == Fixed.zero()
}

test "a kiln's slow ramp keeps time at the shortest scan" {
  var limiter = RateLimiter(Fixed.ratio(30, 3600))  // 30 degrees an hour.
  for _ in 0..60_000 { _ = limiter.update(1, Fixed(1000)) }
  expect limiter.output().to_int(10_000) == 5000
}

test "a fraction of a step is never saved up and spent later" {
  var limiter = RateLimiter(Fixed { raw: 1999 })
  for scan in 1..=5 { expect limiter.update(1, Fixed(1)).raw == scan }
}

test "it can cross the whole range" {
  var limiter = RateLimiter(Fixed.max_value(), start: Fixed.min_value())
  expect limiter.update(1000, Fixed.max_value()).raw == -1
  expect limiter.update(u32.max_value(), Fixed.max_value()) == Fixed.max_value()
  expect limiter.update(u32.max_value(), Fixed.min_value()) == Fixed.min_value()
}

test "advancing rounds each scan down, as updating does" {
  var limiter = RateLimiter(Fixed { raw: 1999 })
  expect limiter.advance(1_000_000, 1, Fixed(1)).raw == 1_000_000
  expect limiter.advance(most_scans, u32.max_value(), Fixed(-1)) == Fixed(-1)
}
