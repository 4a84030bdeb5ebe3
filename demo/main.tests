import system { FakeStdout }

test "the oven reaches its setpoint with little overshoot, though its heater is pinned on the way" {
  var controller = Controller {}, was_pinned = false
  var oven = Integrator(Fixed.ratio(1, 200), Limits.widest(), start: room)
  for _ in 0..7200 {
    controller.scan(scan_ms, true, oven.output())
    heat(edit oven, controller.heater.output())
    if controller.heater.output() == Fixed(100) { was_pinned = true }
    expect oven.output() < Fixed(183)
  }

  expect was_pinned and oven.output().to_int() == 180 and controller.ready_lamp.output()
}

test "the demo runs to its end" {
  var stdout = FakeStdout.new()
  with Console = edit stdout { main() }
  expect stdout.out.utf8_lossy().ends_with("A day at 2.5 kW uses 60 kWh.\n")
}
