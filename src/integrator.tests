import /tests/helpers { most_scans, percent }

test "it adds up gain times input times seconds" {
  var integrator = Integrator(Fixed(2), percent)
  expect integrator.update(1500, Fixed(3)) == Fixed(9)
  expect integrator.update(250, Fixed(-4)) == Fixed(7)
  expect integrator.update(0, Fixed.max_value()) == Fixed(7)
}

test "it leaves its clamp at once, however long it was pushed against it" {
  var integrator = Integrator(Fixed(1), percent)
  for _ in 0..1000 { expect integrator.update(60_000, Fixed(50)) == Fixed(100) }
  expect integrator.update(1000, Fixed(-1)) == Fixed(99)
  for _ in 0..1000 { expect integrator.update(60_000, Fixed(-500)) == Fixed(0) }
  expect integrator.update(1000, Fixed(1)) == Fixed(1)
}

test "the smallest input isn't lost in the shortest scans" {
  var integrator = Integrator(Fixed(1), percent)
  for _ in 0..3000 { _ = integrator.update(1, Fixed { raw: 1 }) }
  expect integrator.output().raw == 3
}

test "the largest inputs saturate" {
  var integrator = Integrator(Fixed.max_value(), Limits.widest())
  expect integrator.update(u32.max_value(), Fixed.max_value()) == Fixed.max_value()
  expect integrator.update(u32.max_value(), Fixed.min_value()) == Fixed.min_value()
}

test "a start or a reset that's outside the limits is clamped" {
  var integrator = Integrator(Fixed(1), Limits { low: Fixed(20), high: Fixed(30) })
  expect integrator.output() == Fixed(20)
  integrator.reset(Fixed(31))
  expect integrator.output() == Fixed(30)
}

test "a reset forgets the fraction of a step that was stored" {
  sign = each(1, -1)
  var integrator = Integrator(Fixed(1), Limits.widest())
  _ = integrator.update(999, Fixed { raw: sign })
  integrator.reset(Fixed(5 * sign))
  expect integrator.update(999, Fixed { raw: sign }) == Fixed(5 * sign)
  expect integrator.update(1, Fixed { raw: sign }).raw == Fixed(5 * sign).raw + sign
}

test "it doesn't matter how time is cut into scans" (
  gain: Fixed,
  limits: Limits,
  input: Fixed,
  scans_ms: List<u16>,
) {
  var often = Integrator(gain, limits), once = Integrator(gain, limits), total_ms: u32 = 0
  for elapsed_ms in scans_ms {
    _ = often.update(elapsed_ms, input)
    total_ms += elapsed_ms
  }

  _ = once.update(total_ms, input)
  expect often == once
}

test "it advances over a day of scans, or the most that there can be" {
  var meter = Integrator(Fixed(1), Limits.widest())
  expect meter.advance(86_400_000, 1, Fixed(3)) == Fixed(259_200)
  expect meter.advance(0, 1, Fixed(3)) == Fixed(259_200)
  expect meter.advance(most_scans, u32.max_value(), Fixed.min_value()) == Fixed.min_value()
}
