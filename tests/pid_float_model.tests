// Compares a PID's automatic scans with a controller in floating point.

import blocks { Fixed, Pid, PidSettings }
import ./helpers { percent }

// A textbook controller in floating point, with the limits 0 and 100.
type FloatPid { kp: F64, ki: F64, kd: F64, filter: F64, integral: F64 = 0.0, slope: F64 = 0.0 }

fn FloatPid.update(edit self, seconds: F64, error: F64, rise: F64) -> F64 {
  @slope += (rise / seconds - @slope) * seconds / (@filter + seconds)
  others = @kp * error - @kd * @slope
  change = @ki * error * seconds
  room_above = max(100.0 - others - @integral, 0.0)
  room_below = max(others + @integral, 0.0)
  @integral = (@integral + change.clamp(-room_below, room_above)).clamp(0.0, 100.0)
  (others + @integral).clamp(0.0, 100.0)
}

// Each scan has its elapsed milliseconds, its setpoint and its measurement.
fn compare_with_floats(gains: (u8, u8, u8), filter_ms: u32, scans: [(u32, i8, i8)]) {
  (kp, ki, kd) = gains
  var pid = Pid(PidSettings {
    kp: Fixed.ratio(kp, 16),
    ki: Fixed.ratio(ki, 16),
    kd: Fixed.ratio(kd, 16),
    filter_ms,
    output_limits: percent,
  })

  var model = FloatPid {
    kp: F64(kp) / 16.0,
    ki: F64(ki) / 16.0,
    kd: F64(kd) / 16.0,
    filter: F64(filter_ms) / 1000.0,
  }

  var previous: i8? = none
  for (elapsed_ms, setpoint, measurement) in scans {
    rise = Int(measurement) - (previous else measurement)
    previous = measurement
    expected = model.update(F64(elapsed_ms) / 1000.0, F64(Int(setpoint) - measurement), F64(rise))
    output = pid.update(elapsed_ms, Fixed(setpoint), Fixed(measurement))
    expect is_close(output, expected)

    // A pinned output would hide a wrong derivative.
    expect is_close(pid.derivative, -model.kd * model.slope)
  }
}

fn is_close(value: Fixed, expected: F64) -> Bool {
  (F64(value.raw) / F64(1 << 32) - expected).abs() < 0.000_01
}

test "it agrees with a floating-point controller" (
  gains: (u8, u8, u8),
  filter_ms: u16,
  scans: List<(u8, i8, i8)>,
) {
  compare_with_floats(gains, filter_ms, scans.map(scan => (u32(scan.0) + 1, scan.1, scan.2)))
}

type ScanMs = u32 where it > 0

test "it agrees with a floating-point controller over scans and filters of any length" (
  gains: (u8, u8, u8),
  filter_ms: u32,
  scans: List<(ScanMs, i8, i8)>,
) {
  compare_with_floats(gains, filter_ms, scans.map(scan => (u32(scan.0), scan.1, scan.2)))
}
