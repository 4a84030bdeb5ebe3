// An oven controller, run against a simulated oven. The setpoint ramps up, a PID drives the heater,
// a lamp says when the oven is ready, and a fan keeps running for a while after the baking ends.
//
// This oven has no off switch. Ending the baking only ramps the setpoint down, and the heater runs
// for nearly two more minutes. To stop a heater at once, run manual scans with a position of 0.
import blocks { Fixed, Integrator, Limits, OffDelay, OnDelay, Pid, PidSettings, RateLimiter }

const scan_ms: u32 = 100
const room = Fixed(20)
const baking = Fixed(180)

// A program keeps its blocks in a record, and updates each of them once in every scan.
type Controller {
  setpoint: RateLimiter = RateLimiter(Fixed.ratio(1, 2), start: room),  // Degrees a second.
  heater: Pid = Pid(PidSettings {
    kp: Fixed(6),
    ki: Fixed.ratio(1, 10),
    kd: Fixed(10),
    filter_ms: 2000,
    output_limits: Limits { low: Fixed(0), high: Fixed(100) },  // Percent.
  }),
  ready_lamp: OnDelay = OnDelay(30_000),
  fan: OffDelay = OffDelay(150_000),
}

fn Controller.scan(edit self, elapsed_ms: u32, is_baking: Bool, temperature: Fixed) {
  claim never allocates
  claim never frees

  // The PID goes on driving the heater after the baking ends, as the setpoint falls.
  setpoint = @setpoint.update(elapsed_ms, if is_baking { baking } else { room })
  _ = @heater.update(elapsed_ms, setpoint, temperature)
  _ = @ready_lamp.update(elapsed_ms, is_baking and temperature.minus(baking).abs() < Fixed(2))
  _ = @fan.update(elapsed_ms, is_baking)
}

// Each percent of power holds the oven 2 degrees above the room, with a time constant of 200 s.
fn heat(edit oven: Integrator, power: Fixed) {
  final_temperature = room.plus(power.times(Fixed(2)))
  _ = oven.update(scan_ms, final_temperature.minus(oven.output()))
}

fn main() {
  var controller = Controller {}
  var oven = Integrator(Fixed.ratio(1, 200), Limits.widest(), start: room)

  Console.print("minute  setpoint  oven  heater  ready  fan")
  for minute in 1..=16 {
    for _ in 0..60_000 / scan_ms {
      controller.scan(scan_ms, minute <= 12, oven.output())
      heat(edit oven, controller.heater.output())
    }

    Console.print(row(minute, controller, oven.output()))
  }

  // A long, steady stretch takes one call. Here a meter totals 2.5 kW over a day of scans.
  var kilowatt_hours = Integrator(Fixed.ratio(1, 3600), Limits.widest())
  total = kilowatt_hours.advance(864_000, scan_ms, Fixed.ratio(5, 2))
  Console.print("A day at 2.5 kW uses {total.to_int()} kWh.")
}

fn row(minute: Int, controller: Controller, temperature: Fixed) -> Text {
  "{minute}".pad_start(6)
    + "{controller.setpoint.output().to_int()}".pad_start(10)
    + "{temperature.to_int()}".pad_start(6)
    + "{controller.heater.output().to_int()}%".pad_start(8)
    + on_or_off(controller.ready_lamp.output()).pad_start(7)
    + on_or_off(controller.fan.output()).pad_start(5)
}

fn on_or_off(is_on: Bool) -> Str {
  if is_on { "on" } else { "off" }
}
