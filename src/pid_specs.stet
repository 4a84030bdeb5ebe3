// The terms in which a PID's claims are stated, in src/ and proved/. None of this is built. Some
// look like the controller's own helpers, and are kept apart so that one slip can't change both.

part of pid

// The terms other than the integral, in steps. This is the spec of `direct_terms`.
spec fn Pid.other_terms(self) -> Int { @proportional.raw + @derivative.raw + @balance.steps }

// The exact sum of the terms, in steps, before it's clamped.
pub spec fn Pid.demand(self) -> Int { @other_terms() + @integral().raw }

pub spec fn Pid.last_error(self) -> Fixed { @error }
pub spec fn Pid.exact_balance(self) -> Int { @balance.steps }
pub spec fn Pid.fade_left_ms(self) -> Int { @balance.left_ms }

// Where the present fade's straight line gets to, after this much more time.
pub spec fn Pid.balance_in(self, time_ms: Int) -> Int {
  @balance.start * max(@balance.left_ms - time_ms, 0) / @balance.fade_ms
}

pub spec fn Pid.has_faded_from(self, earlier: Pid, time_ms: Int) -> Bool {
  @balance.is_after(earlier.balance, time_ms)
}

// Whether no balance that's nearer to this one would give the same output.
spec fn Pid.has_balance_nearest(self, steps: Int) -> Bool {
  every other: Int {
    if @clamp_output(@demand() - @balance.steps + other) == @output().raw {
      (@balance.steps - steps).abs() <= (other - steps).abs()
    }
  }
}

spec fn Pid.clamp_output(self, steps: Int) -> Int {
  max(@output_limits.low.raw, min(steps, @output_limits.high.raw))
}

spec fn Pid.clamp_integral(self, steps: Int) -> Int {
  max(@integral_limits().low.raw, min(steps, @integral_limits().high.raw))
}

// Its present settings, with the integral's clamp spelled out.
spec fn Pid.settings(self) -> PidSettings {
  PidSettings {
    kp: @kp,
    ki: @ki(),
    kd: @kd,
    filter_ms: @filter_ms(),
    output_limits: @output_limits,
    integral_limits: @integral_limits(),
    balance_ms: @balance_ms,
  }
}

pub spec fn Pid.has_settings(self, settings: PidSettings) -> Bool {
  integral_limits = settings.integral_limits else settings.output_limits
  @settings() == PidSettings { ..settings, integral_limits }
}

// Whether the two have the same derivative, and all that the next one is worked out from.
pub spec fn Pid.has_derivative_of(self, other: Pid) -> Bool {
  @kd == other.kd and @slope == other.slope and @derivative == other.derivative
}

// Whether it has no slope, and no earlier measurement that differs from this one.
pub spec fn Pid.has_only_measured(self, measurement: Fixed) -> Bool {
  @derivative.raw == 0
    and @slope.per_second.raw == 0
    and (@slope.previous else measurement) == measurement
}
