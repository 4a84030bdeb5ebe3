// Compares a PID with a plain model over any mix of scans and retunes. The model is written from
// the rules, and shares only Fixed's arithmetic with the real one.

import blocks { Fixed, Limits, Pid, PidSettings }
import random

// Amounts are in steps, except the integral's total, which is in thousandths of one.
type Model {
  settings: PidSettings,
  error: Fixed = Fixed.zero(),
  slope: Fixed = Fixed.zero(),
  previous: Fixed? = none,
  total: i128 = 0,
  fade_start: i128 = 0,
  fade_ms: Int = 1,
  faded_ms: Int = 0,
}

fn within(steps: i128, limits: Limits) -> Int { Int(steps.clamp(limits.low.raw, limits.high.raw)) }

fn Model.clamp(self) -> Limits { @settings.integral_limits else @settings.output_limits }
fn Model.proportional(self) -> Fixed { @settings.kp.times(@error) }
fn Model.derivative(self) -> Fixed { @settings.kd.times(@slope).negated() }
fn Model.integral(self) -> i128 { @total / 1000 }
fn Model.balance(self) -> i128 { @fade_start * max(@fade_ms - @faded_ms, 0) / @fade_ms }

fn Model.sum(self) -> i128 {
  @integral() + @proportional().raw + @derivative().raw + @balance()
}

fn Model.output(self) -> Int { within(@sum(), @settings.output_limits) }

fn Model.clamp_total(edit self) {
  @total = @total.clamp(i128(@clamp().low.raw) * 1000, i128(@clamp().high.raw) * 1000)
}

fn Model.start_fade(edit self, amount: i128) {
  @fade_start = amount
  @fade_ms = max(@settings.balance_ms, 1)
  @faded_ms = 0
}

// Of all the terms that give this output when they're added to the others, the nearest to `value`.
fn Model.nearest_to_give(self, output: Int, others: i128, value: i128) -> i128 {
  var term = value
  if output > @settings.output_limits.low.raw { term = max(term, output - others) }
  if output < @settings.output_limits.high.raw { term = min(term, output - others) }
  term
}

fn Model.measure(edit self, scan: Scan) {
  @error = scan.setpoint.minus(scan.measurement)
  if @previous is some(previous) {
    if scan.ms == 0 { return }
    rise = i128(scan.measurement.raw) - previous.raw
    weighted = i128(@slope.raw) * @settings.filter_ms + rise * 1000
    @slope = Fixed { raw: within(weighted / (Int(@settings.filter_ms) + scan.ms), Limits.widest()) }
  }

  @previous = scan.measurement
}

fn Model.automatic(edit self, scan: Scan) {
  @measure(scan)
  @faded_ms += scan.ms
  others = @sum() - @integral()
  room_above = max((@settings.output_limits.high.raw - others) * 1000 - @total, 0)
  room_below = max(@total - (@settings.output_limits.low.raw - others) * 1000, 0)
  @total += (i128(@settings.ki.times(@error).raw) * scan.ms).clamp(-room_below, room_above)
  @clamp_total()
}

fn Model.manual(edit self, scan: Scan, position: Fixed) {
  @measure(scan)
  output = within(position.raw, @settings.output_limits)
  var integral = @integral()
  if @settings.ki.raw != 0 {
    integral = @nearest_to_give(output, @proportional().raw, integral)
  }

  @total = integral * 1000
  @clamp_total()
  @start_fade(@nearest_to_give(output, @sum() - @balance(), 0))
}

fn Model.retune(edit self, settings: PidSettings) {
  output = within(@output(), settings.output_limits)
  @settings = settings
  @clamp_total()
  balance = @nearest_to_give(output, @sum() - @balance(), @balance())
  if balance != @balance() { @start_fade(balance) }
}

data Scan { ms: u32, setpoint: Fixed, measurement: Fixed }
type Step = automatic(Scan) | manual(Scan, Fixed) | retune(PidSettings)

fn compare(settings: PidSettings, steps: [Step]) {
  var pid = Pid(settings), model = Model { settings }
  model.clamp_total()
  for step in steps {
    match step {
      :automatic(scan) => {
        model.automatic(scan)
        expect pid.update(scan.ms, scan.setpoint, scan.measurement).raw == model.output()
      }
      :manual(scan, position) => {
        model.manual(scan, position)
        output = pid.update_manual(scan.ms, scan.setpoint, scan.measurement, position)
        expect output.raw == model.output()
      }
      :retune(new_settings) => {
        model.retune(new_settings)
        pid.retune(new_settings)
      }
    }

    expect pid.output().raw == model.output() and pid.integral().raw == model.integral()
    expect pid.proportional == model.proportional() and pid.derivative == model.derivative()
    expect pid.balance().raw == within(model.balance(), Limits.widest())
  }
}

test "it agrees with the model on any numbers" (settings: PidSettings, steps: List<Step>) {
  compare(settings, steps)
}

// Those mostly saturate or round to 0. Here the terms are about as large as the limits, and are so
// few steps that ties and stored fractions matter.
test "it agrees with the model where every step counts" (seed: u64) {
  var rng = random.new(seed), steps = List<Step>()
  for _ in 0..200 {
    ms = u32(rng.below(4) * 333)
    scan = Scan { ms, setpoint: few_steps(edit rng), measurement: few_steps(edit rng) }
    steps.push(match rng.below(6) {
      0 => :manual(scan, few_steps(edit rng))
      1 | 2 => :retune(small_settings(edit rng))
      else => :automatic(scan)
    })
  }

  compare(small_settings(edit rng), steps)
}

fn few_steps(edit rng: random.Rng) -> Fixed { Fixed { raw: rng.below(41) - 20 } }

fn small_limits(edit rng: random.Rng) -> Limits {
  (a, b) = (few_steps(edit rng), few_steps(edit rng))
  Limits { low: min(a, b), high: max(a, b) }
}

fn small_settings(edit rng: random.Rng) -> PidSettings {
  PidSettings {
    kp: Fixed.ratio(rng.below(5) - 2, 2),
    ki: Fixed.ratio(rng.below(5) - 2, 2),
    kd: Fixed.ratio(rng.below(3) - 1, 4),
    filter_ms: u32(rng.below(2) * 500),
    output_limits: small_limits(edit rng),
    integral_limits: if rng.below(2) == 0 { none } else { small_limits(edit rng) },
    balance_ms: u32(rng.below(3) * 2000),
  }
}
