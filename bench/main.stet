// Times each block's update, and its longest advance.
import blocks { Fixed, Integrator, Limits, OnDelay, Pid, PidSettings, RateLimiter }

const scans = 50_000_000
const most_scans = u32.max_value()

// The inputs vary, and the checksum is printed, so that the compiler can't skip the work.
fn time_updates(name: Str, update: fn(u32, Fixed) -> Fixed) {
  var noise: u64 = 1, checksum = 0
  start = Clock.monotonic()
  for _ in 0..scans {
    noise = noise *% 6_364_136_223_846_793_005 +% 1
    input = Fixed { raw: Int.wrap(noise) >> 26 }
    checksum = checksum +% update(u32(noise >> 20 & 15) + 1, input).raw
  }

  nanoseconds = (Clock.monotonic() - start).float_seconds() * 1e9 / F64(scans)
  Console.print("{name}: {nanoseconds.to_fixed(1)} ns an update (checksum {checksum})")
}

fn time_advance(name: Str, advance: fn() -> Fixed) {
  start = Clock.monotonic()
  output = advance()
  Console.print("{name}: {Clock.monotonic() - start} for {most_scans} scans (output {output})")
}

fn main() {
  limits = Limits { low: Fixed(-100), high: Fixed(100) }
  var timer = OnDelay(20), limiter = RateLimiter(Fixed(5))
  var integrator = Integrator(Fixed.ratio(1, 3), limits)
  var pid = Pid(PidSettings {
    kp: Fixed(2),
    ki: Fixed.ratio(1, 3),
    kd: Fixed.ratio(1, 2),
    filter_ms: 1000,
    output_limits: limits,
  })

  time_updates("OnDelay", (ms, input) => Fixed(if timer.update(ms, input.raw > 0) { 1 } else { 0 }))
  time_updates("RateLimiter", (ms, input) => limiter.update(ms, input))
  time_updates("Integrator", (ms, input) => integrator.update(ms, input))
  time_updates("Pid", (ms, input) => pid.update(ms, Fixed.zero(), input))

  var manual = copy pid
  time_updates("Manual Pid", (ms, input) => manual.update_manual(ms, Fixed.zero(), input, input))

  time_advance("RateLimiter", () => limiter.advance(most_scans, 1, Fixed(1)))
  time_advance("Integrator", () => integrator.advance(most_scans, 1, Fixed(1)))
  time_advance("Pid", () => pid.advance(most_scans, 1, Fixed(1), Fixed.zero()))
  time_advance(
    "Manual Pid",
    () => manual.advance_manual(most_scans, 1, Fixed(1), Fixed(0), Fixed(1)),
  )
}
