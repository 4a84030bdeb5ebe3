// A PID's automatic scans. Its manual scans, its retunes and its models are in tests/.

import /tests/helpers { baking, oven, percent }

const heater = PidSettings { kp: Fixed(2), ki: Fixed(1), output_limits: percent }

// The terms.

test "the output is the sum of the terms" {
  var pid = Pid(heater)
  expect pid.update(500, Fixed(30), Fixed(20)) == Fixed(25)
  expect pid.proportional == Fixed(20) and pid.integral() == Fixed(5)
  expect pid.update(1000, Fixed(30), Fixed(31)) == Fixed(2)
}

test "the largest error drives the output the right way" {
  largest = Fixed.max_value()
  smallest = Fixed.min_value()
  var pid = Pid(PidSettings { kp: largest, ki: largest, output_limits: Limits.widest() })
  expect pid.update(u32.max_value(), largest, smallest) == largest
  expect pid.update(u32.max_value(), smallest, largest) == smallest
}

test "terms that both saturate cancel, though one is far larger than the other" {
  million = Fixed(1_000_000)
  var pid = Pid(PidSettings { kp: million, kd: million, output_limits: percent })
  _ = pid.update(1000, Fixed(100_000), Fixed.zero())
  expect pid.update(1000, Fixed(100_000), Fixed(3000)) == Fixed.zero()
  expect pid.proportional == Fixed.max_value() and pid.derivative == Fixed.max_value().negated()
}

test "two PIDs whose last errors differ are unequal, even if their terms are the same" {
  var first = Pid(PidSettings { kp: Fixed(0), output_limits: percent }), second = copy first
  expect first.update(100, baking, Fixed(175)) == Fixed(0)
  expect second.update(100, Fixed(170), Fixed(175)) == Fixed(0)
  expect first != second
  _ = second.update(100, baking, Fixed(175))
  expect first == second
}

// A `start`, which only sets the integral. To take over from an actuator, use a manual scan, and to
// change the settings, use `retune`.

test "before its first scan, it asks for nothing but its start" {
  pid = Pid(PidSettings { ..heater, kd: Fixed(5) })
  expect pid.output() == Fixed.zero()
  expect pid.proportional == Fixed.zero() and pid.derivative == Fixed.zero()
  expect Pid(heater, start: Fixed(40)).output() == Fixed(40)
  expect Pid(heater, start: Fixed(140)).integral() == Fixed(100)
}

test "the first scan jumps from the start, unless the error is 0" {
  var cold = Pid(oven, start: Fixed(40)), ready = Pid(oven, start: Fixed(40))
  expect cold.update(100, baking, Fixed(175)) == Fixed.ratio(700_625, 10_000)
  expect ready.update(100, baking, Fixed(180)) == Fixed(40)
}

test "the first scan adds its proportional term and its own integration to the start" {
  var pid = Pid(oven, start: Fixed(10))
  expect pid.update(100, baking, Fixed(175)) == Fixed.ratio(400_625, 10_000)
}

test "a start carries over nothing but the integral, so a new PID isn't a retuned one" {
  settings = PidSettings { ..heater, kd: Fixed(3), filter_ms: 1000 }
  var pid = Pid(settings, start: Fixed(40))
  _ = pid.update(0, Fixed(30), Fixed(18))
  expect pid.update(1000, Fixed(30), Fixed(20)) == Fixed(67) and pid.derivative == Fixed(-3)

  var fresh = Pid(PidSettings { ..settings, kp: Fixed(4) }, start: pid.integral())
  expect fresh.output() == Fixed(50)
  expect fresh.update(0, Fixed(30), Fixed(20)) == Fixed(67 + (4 - 2) * 10 + 3)
}

test "limits that leave out 0 offset the output, unless the integral has a clamp of its own" {
  pump = PidSettings { kp: Fixed(2), output_limits: Limits { low: Fixed(20), high: Fixed(100) } }
  var offset = Pid(pump), plain = Pid(PidSettings { ..pump, integral_limits: percent })
  expect offset.update(100, Fixed(15), Fixed.zero()) == Fixed(50)
  expect plain.update(100, Fixed(15), Fixed.zero()) == Fixed(30)
}

// Pinned outputs, and the integral's clamp.

test "the integral stops where the output is pinned, and the output comes off at once" {
  var pid = Pid(heater)
  for _ in 0..1000 {
    expect pid.update(60_000, Fixed(50), Fixed(20)) == Fixed(100)
  }

  expect pid.integral() == Fixed(40)
  expect pid.update(0, Fixed(50), Fixed(21)) == Fixed(98)
}

test "a cooler's negative gains don't wind up either" {
  var pid = Pid(PidSettings { kp: Fixed(-2), ki: Fixed(-1), output_limits: percent })
  expect pid.update(60_000, Fixed(4), Fixed(34)) == Fixed(100) and pid.integral() == Fixed(40)
}

test "a pinned output holds the integral, and doesn't drain it" {
  var pid = Pid(heater, start: Fixed(40))
  expect pid.update(1000, Fixed(500), Fixed(20)) == Fixed(100) and pid.integral() == Fixed(40)
  expect pid.update(1000, Fixed(20), Fixed(500)) == Fixed(0) and pid.integral() == Fixed(40)
}

test "the integral can unwind while the output is pinned" {
  var pid = Pid(PidSettings { ..heater, integral_limits: Limits.widest() }, start: Fixed(500))
  expect pid.update(1000, Fixed(20), Fixed(30)) == Fixed(100) and pid.integral() == Fixed(490)
}

test "the integral can have a narrower clamp than the output" {
  var pid =
    Pid(PidSettings { ..heater, integral_limits: Limits { low: Fixed(0), high: Fixed(10) } })
  expect pid.update(60_000, Fixed(25), Fixed(20)) == Fixed(20)
}

test "a clamp that's wider than the output's takes minutes to unwind" {
  settings = PidSettings { ..oven, output_limits: Limits { low: Fixed(0), high: Fixed(45) } }
  var wide = Pid(PidSettings { ..settings, integral_limits: percent }, start: Fixed(80))
  for _ in 0..232 { expect wide.update(1000, baking, Fixed(181)) == Fixed(45) }

  expect wide.update(1000, baking, Fixed(181)) == Fixed.ratio(44_875, 1000)

  var plain = Pid(settings, start: Fixed(80))
  expect plain.update(1000, baking, Fixed(181)) == Fixed.ratio(38_875, 1000)
}

// The derivative.

test "the derivative opposes a rising measurement, and ignores a new setpoint" {
  var pid = Pid(PidSettings { kp: Fixed.zero(), kd: Fixed(3), output_limits: Limits.widest() })
  expect pid.update(100, Fixed(50), Fixed(20)) == Fixed.zero()
  expect pid.update(100, Fixed(90), Fixed(20)) == Fixed.zero()
  expect pid.update(500, Fixed(90), Fixed(21)) == Fixed(-6)
}

test "the derivative is per second, however long the scan or large the measurement" {
  seconds = each(1, 61, 3600, 4_294_967)
  first = each(-1_000_000_000, 0, 1_000_000_000)
  var pid = Pid(PidSettings { kp: Fixed.zero(), kd: Fixed(3), output_limits: Limits.widest() })
  _ = pid.update(100, Fixed.zero(), Fixed(first))
  expect pid.update(u32(seconds * 1000), Fixed.zero(), Fixed(first + 2 * seconds)) == Fixed(-6)
}

test "a scan of 0 ms leaves a change in the measurement for the next scan's derivative" {
  var pid = Pid(PidSettings { kp: Fixed(1), kd: Fixed(3), output_limits: Limits.widest() })
  _ = pid.update(100, Fixed(50), Fixed(20))
  expect pid.update(0, Fixed(50), Fixed(21)) == Fixed(29)
  expect pid.update(500, Fixed(50), Fixed(21)) == Fixed(23)
}

test "the integral is held when it's the derivative that pins the output" {
  var pid = Pid(PidSettings { ..heater, kd: Fixed(200) })
  _ = pid.update(0, Fixed(30), Fixed(21))
  expect pid.update(1000, Fixed(30), Fixed(20)) == Fixed(100) and pid.integral() == Fixed.zero()
}

test "a flickering sensor lets the integral grow until every scan is pinned, unless it's filtered" {
  settings = PidSettings { ..oven, kd: Fixed(10) }
  var bare = Pid(settings), filtered = Pid(PidSettings { ..settings, filter_ms: 2000 })
  for scan in 0..1000 {
    temperature = Fixed.ratio(320 + scan % 2, 2)
    _ = bare.update(100, baking, temperature)
    _ = filtered.update(100, baking, temperature)
  }

  // In a scan that rises, the proportional term is 117 and the derivative is -50.
  expect bare.integral() == Fixed(100 - 117 + 50) and filtered.integral() == Fixed.zero()
}

// Advancing. tests/speed.tests has the longest runs.

test "advancing is the same as updating" (filter_ms: u8, runs: List<(u8, u8, i8, i8)>) {
  var pid = Pid(PidSettings { ..heater, kd: Fixed(5), filter_ms }), plain = copy pid
  for (scans, ms, setpoint, measurement) in runs {
    output = pid.advance(scans, ms, Fixed(setpoint), Fixed(measurement))
    expect output == plain.scan_by_scan(scans, ms, Fixed(setpoint), Fixed(measurement))
    expect pid == plain
  }
}

test "advancing is the same as updating, through manual scans and fades" (
  filter_ms: u8,
  balance_ms: u16,
  runs: List<(u8, u8, i8, i8, i8?)>,
) {
  var pid = Pid(PidSettings { ..heater, kd: Fixed(5), filter_ms, balance_ms }), plain = copy pid
  for (scans, ms, target, reading, manual) in runs {
    setpoint = Fixed(target)
    measurement = Fixed(reading)
    if manual is some(position) {
      expect pid.advance_manual(scans, ms, setpoint, measurement, Fixed(position))
        == plain.manual_scan_by_scan(scans, ms, setpoint, measurement, Fixed(position))
    } else {
      expect pid.advance(scans, ms, setpoint, measurement)
        == plain.scan_by_scan(scans, ms, setpoint, measurement)
    }

    expect pid == plain
  }
}
