const percent = Limits { low: Fixed(0), high: Fixed(100) }
const heater = PidSettings { kp: Fixed(2), ki: Fixed(1), output_limits: percent }

test "the output is the sum of the terms" {
  var pid = Pid(heater)
  expect pid.update(500, Fixed(30), Fixed(20)) == Fixed(25)
  expect pid.proportional == Fixed(20) and pid.integral() == Fixed(5)
  expect pid.update(1000, Fixed(30), Fixed(31)) == Fixed(2)
}

test "the integral stops where the output is pinned, and the output comes off at once" {
  var pid = Pid(heater)
  for _ in 0..1000 {
    expect pid.update(60_000, Fixed(50), Fixed(20)) == Fixed(100)
  }

  expect pid.integral() == Fixed(40)
  expect pid.update(0, Fixed(50), Fixed(21)) == Fixed(98)
}

test "a pinned output holds the integral, and doesn't drain it" {
  var pid = Pid(heater, start: Fixed(40))
  expect pid.update(1000, Fixed(500), Fixed(20)) == Fixed(100) and pid.integral() == Fixed(40)
  expect pid.update(1000, Fixed(20), Fixed(500)) == Fixed(0) and pid.integral() == Fixed(40)
}

test "the integral can unwind while the output is pinned" {
  var pid = Pid(PidSettings { ..heater, integral_limits: Limits.widest() }, start: Fixed(500))
  expect pid.update(1000, Fixed(20), Fixed(30)) == Fixed(100) and pid.integral() == Fixed(490)
}

test "the integral can have a narrower clamp than the output" {
  var pid =
    Pid(PidSettings { ..heater, integral_limits: Limits { low: Fixed(0), high: Fixed(10) } })
  expect pid.update(60_000, Fixed(25), Fixed(20)) == Fixed(20)
}

test "a cooler's negative gains don't wind up either" {
  var pid = Pid(PidSettings { kp: Fixed(-2), ki: Fixed(-1), output_limits: percent })
  expect pid.update(60_000, Fixed(4), Fixed(34)) == Fixed(100) and pid.integral() == Fixed(40)
}

test "the largest error drives the output the right way" {
  largest = Fixed.max_value()
  smallest = Fixed.min_value()
  var pid = Pid(PidSettings { kp: largest, ki: largest, output_limits: Limits.widest() })
  expect pid.update(u32.max_value(), largest, smallest) == largest
  expect pid.update(u32.max_value(), smallest, largest) == smallest
}
