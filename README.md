# blocks
Timers, integrators, PID loops and rate limiters for a controller's scan cycle, in fixed point. Every overflow saturates, nothing winds up, and no update touches the heap.

Add the package with `stet add PATH/TO/THIS/FOLDER plant/blocks`. Then keep each block in a variable or a record, and update it once a scan with the elapsed milliseconds and its inputs.

```stet
import plant/blocks { Fixed, Limits, OnDelay, Pid, PidSettings, RateLimiter, ms_between }

fn main() {
  percent = Limits { low: Fixed(0), high: Fixed(100) }
  var ramp = RateLimiter(Fixed(2), start: Fixed(20))  // 2 degrees a second.
  var heater = Pid(PidSettings { kp: Fixed(4), ki: Fixed.ratio(1, 10), output_limits: percent })
  var alarm = OnDelay(60_000)

  // One scan. A real program reads the ticks and the temperature from its hardware.
  elapsed_ms = ms_between(65_280, 244, width: 16)  // 500, though the counter wrapped around.
  temperature = Fixed.ratio(185, 10)  // The sensor counts tenths of a degree.
  setpoint = ramp.update(elapsed_ms, Fixed(180))
  power = heater.update(elapsed_ms, setpoint, temperature)
  is_stuck = alarm.update(elapsed_ms, power == percent.high)
  Console.print("{setpoint} {power} {is_stuck}")  // 21 10.125 false

  // An hour of identical scans, in one call.
  Console.print("{heater.advance(7200, 500, setpoint, temperature)}")  // 100
  Console.print("{heater.integral()}")  // 90, since it stopped when the output was pinned.
}
```

demo/main.stet controls a simulated oven. Build it with `stet build demo/main.stet -o tmp/demo`.

## Scaling
A `Fixed` is Q32.32: its `raw` field is a signed 64-bit count of *steps* of 2^-32 (about 2.3e-10). It runs from -2,147,483,648 to just under 2,147,483,648, in whatever unit you choose. Times are `u32` milliseconds, and rates are per second.

- Make one with `Fixed(180)` or `Fixed.ratio(215, 10)`, and read it with `to_int()`, or `to_int(10)` for tenths.
- `plus`, `minus`, `times`, `divided_by`, `negated` and `abs` saturate, and so do the conversions. Dividing by 0 gives the bound on the dividend's side, and 0 / 0 is 0.
- These all round to the nearest step (or whole number), with ties going away from 0.
- Choose units in which a block's inner values fit too: gain × input, and a PID's error, slope and terms. Each saturates separately and without a warning, and a PID's output can then go the wrong way. A slope saturates if the measurement moves by more than 2,147,483 in a millisecond.

## Tick counters
`ms_between(earlier, later, width)` returns how far a millisecond counter of `width` bits has gone forward, from 0 to 2^width - 1. Pass that to any block as it is. Only the low `width` bits of a reading count, so its register may keep flags above them.

The width is a `CounterWidth`, from 1 to 32, and has no default. Any other literal doesn't compile. For a number that's only known at run time, `CounterWidth(bits)` panics if it's out of range, and `CounterWidth.of(bits)` returns none.

Two readings can't show that a counter was set back, or that it went all the way round between them, and `ms_between` doesn't guess. Each whole round is lost, so timers run late. A reading that's 1 less than the last looks like the longest gap below, which can end a running delay or ramp at once. So never set a counter back, and scan at least this often. A timer's delay can be longer.

| Width | Longest gap between scans |
|-|-|
| 16 bits | 65,535 ms (65.5 seconds) |
| 24 bits | 16,777,215 ms (4.66 hours) |
| 32 bits | 4,294,967,295 ms (49.7 days) |

## Blocks
Each block has `update(elapsed_ms, …)`, which runs a scan and returns the output, `advance(scans, elapsed_ms, …)`, which runs up to 2^32 - 1 identical ones, and `output()`.

| Block | Inputs | Output |
|-|-|-|
| `OnDelay(delay_ms)` | a Bool | On once the input has been on for the delay. |
| `OffDelay(delay_ms)` | a Bool | On with the input, and until it has been off for the delay. |
| `Integrator(gain, limits, start)` | a Fixed | The sum of gain × input × seconds, kept within its limits. `reset(value)` sets it. |
| `RateLimiter(limit, start, skip_band)` | a Fixed | Follows the input, by at most `limit` a second, and doesn't rest inside any skip band (see below). |
| `Pid(settings, start)` | a setpoint and a measurement | kp × error + the integral of ki × error - kd × the measurement's slope + any balance (see below), kept within `output_limits`. |

- `start` is optional, and is 0 by default. For a PID it's the integral's first value, and is clamped. So with limits of 20 to 100 the integral starts at 20, and with a ki of 0 it stays there. For no such offset, set `integral_limits` to include 0.
- A timer's delay starts at the scan that first sees its input change.
- A PID's integral is clamped to `integral_limits`, which are the output's unless you set them. A clamp that's wider than the output's can take minutes to unwind.
- Set `filter_ms` to smooth the derivative of a noisy sensor. That filter rounds toward 0 in each scan, so it reads a steady slope as too gentle, by up to (`filter_ms` / `elapsed_ms` + 1) steps a second. With a 60 s filter and a 1 ms scan, it reads a ramp of 1 an hour 5% low, and doesn't see one of 1 a day.
- A PID's `start` sets only its integral, and the first scan adds kp × error to that. To take over from an actuator's position, use a manual scan.
- A rate limiter rounds each scan's move down to a whole step, so that it never exceeds its limit. A ramp therefore lags by up to a step for each scan, and at a 1 ms scan, a limit under 2.3e-7 a second (0.02 a day) doesn't move at all.
- Two mistakes in a block's configuration are checked at run time, and panic: `Limits` whose `low` is above its `high`, and a negative rate limit. If an operator enters them, use `Limits.of`, which returns none, and test the rate limit first.

On one x86-64 machine, bench/main.stet took about 8 ns for a timer's or a rate limiter's update, 25 ns for an integrator's and 50 ns for a PID's. `advance` takes constant time, except that a PID runs scans one by one until its derivative has died away. That's up to two scans with no filter, and about 45 × (`filter_ms` / `elapsed_ms` + 1) with one.

`advance_manual` has the same bound. `advance` also runs scans one by one while a balance fades. That's up to the fade's time left / `elapsed_ms` scans, rounded up, so at most 10,000 with the default balance time, and none if the scans take 0 ms. The two waits overlap, so only the longer one counts.

## Manual control and retuning
Any of a PID's scans can be manual. `update_manual(elapsed_ms, setpoint, measurement, position)` gives the position, clamped to the output's limits, and `advance_manual(scans, …)` runs many. There's no mode to switch: the next `update` is automatic, and carries on from that output.

`retune(settings)` replaces all of the settings between two scans, and keeps the output, as far as the new limits allow. The same settings change nothing, so a panel can send them in every scan.

```stet
percent = Limits { low: Fixed(0), high: Fixed(100) }
settings = PidSettings { kp: Fixed(6), ki: Fixed.ratio(1, 8), output_limits: percent }
var heater = Pid(settings)
(setpoint, temperature) = (Fixed(180), Fixed(175))

// The operator holds the heater at 40%, and then hands it back.
_ = heater.update_manual(100, setpoint, temperature, position: Fixed(40))  // 40
_ = heater.update(1000, setpoint, temperature)  // 40.625

// This adds 20 to the proportional term. The integral stays at 10.625, and the balance is -20.
heater.retune(PidSettings { ..settings, kp: Fixed(10) })
Console.print("{heater.output()}")  // Still 40.625
```

Both hold the output with a fourth term, the *balance*, which `balance()` reads:
- A manual scan first moves the integral, within its clamp, as little as it takes for that and the proportional term to give the output, once their sum is clamped to the output's limits. With a ki of 0, it doesn't move it. The new balance is the one nearest 0 with which all four terms give the output.
- A retune only moves the integral into its new clamp, and changes the balance as little as it takes.

Automatic scans fade the balance to 0 in a straight line over `balance_ms`, which is 10,000 unless you set it. Until it's gone, a balance can hold the output at a limit after the error has turned, or keep it off one, and an unfiltered tick of the sensor or a new setpoint can still kick the output. **A position just off a limit can fill the integral if the error is large,** and that outlasts the balance, so hold a heater at 0 and not at 1, and set the new setpoint before you hand back.

If a valve lags behind the output, tell the PID where it really is with a manual scan of 0 ms. In a simulated flow loop with a setpoint of 40, this cuts the peak from 55.7 to under 40.2. Noise can slow the valve's closing.

```stet
var pid = Pid(PidSettings { kp: Fixed(1), ki: Fixed.ratio(1, 2), output_limits: percent })
var valve = RateLimiter(Fixed(2))  // 2% a second.

// In each scan:
output = pid.update(100, setpoint, flow)
position = valve.update(100, output)
if position != output { _ = pid.update_manual(0, setpoint, flow, position) }
```

## Skipping a band of speeds
If a fan or a pump shakes over a band of speeds, give its rate limiter that band as `Limits`. The `skip_band` field reads it back, and is none unless you give one. Only values strictly between the edges are inside it.

```stet
shaky = Limits { low: Fixed(30), high: Fixed(35) }  // Hz.
var fan = RateLimiter(Fixed(10), start: Fixed(20), skip_band: shaky)  // 10 Hz a second.

_ = fan.advance(3, 500, Fixed(32))  // 30, the edge that's nearer to the output.
_ = fan.update(1000, Fixed(37))  // 37
_ = fan.update(1000, Fixed(32))  // 35, which is now the nearer edge.
_ = fan.update(100, Fixed(20))  // 34, since this scan is too short to clear the band.
_ = fan.advance(4, 100, Fixed(20))  // 30
```

For an input inside the band, the output goes to the edge that's nearer to the output, or to the low one on a tie. For an input on the far side, it crosses the band, but **never faster than its limit**:
- If limit × elapsed time covers the band's width, the scan never ends inside the band. Where it would, it stops at the near edge, and the next such scan crosses it whole. For this fan, that takes scans of 500 ms or more.
- Shorter scans ramp through the band at the full limit, so this fan is inside it for about half a second.
- **A crossing, once begun, is finished.** After a scan has moved the output to a place inside the band, it carries on that way at the full limit, even away from the input. It stops at the edge ahead, unless the input lies beyond that.
- A `start` is taken as it is. If it's inside the band, the first move is toward the input, or the nearer edge for an input inside the band, and that begins a crossing. A limit that allows no move leaves it there.

Finishing a crossing can delay a stop. A PID that needs a speed inside the band, or noise that spans it, crosses again and again. A band that includes 0 never lets a drive stand still.

**A PID that's told the limiter's position, as for the lagging valve above, can get stuck at an edge.** When its output enters the band, the limiter holds the edge, and the manual scan puts the PID back there. Unless its output changes enough in a scan to get beyond the band, it never crosses. To avoid that, leave out the manual scan while the position is at an edge or inside the band. A setpoint that needs a speed inside the band can't be held either way.

## What's proved
These hold for every input. In them, an error, a slope or a product such as kp × error is a `Fixed`, so it's rounded and can saturate. Nothing proves that a PID pushes the right way once one does (see Scaling).

Arithmetic and integrators:
- Each of `Fixed`'s operations and conversions gives the rounded exact answer if that fits, and otherwise the nearer bound.
- An integrator adds gain × input for exactly the elapsed time, up to its clamp, and stores nothing past it. A new or reset one holds exactly its clamped value, and nothing from before.

PIDs:
- A PID's output and integral stay within their limits. In an automatic scan, the integral moves by ki × error × time, and stops short only at its clamp or a pinned output. It never moves toward a limit further than it takes to pin the output.
- A pinned output comes off its limit in the first automatic scan whose proportional term points away from it. That's proved only with a kd of 0, no balance left, the default `integral_limits` and output limits that differ.
- A PID's output is the clamped sum of its terms. The proportional term is kp × error, and the derivative is -kd × the measurement's slope. With no filter, that slope is the change per second, over a scan of any length above 0. With one, it's the mean of that and the last slope, weighted by `elapsed_ms` and `filter_ms`. It's rounded toward 0.
- A PID has no derivative until its measurement changes, and the setpoint never affects the derivative.
- A new PID's output is its clamped `start`. A first scan of 0 ms adds just kp × error. With no error and a `start` that's within the limits, a first scan of any length adds nothing.
- A manual scan gives its clamped position, and has an automatic scan's proportional term, slope and derivative. It sets the integral and the balance by the rule above, and the derivative never changes what it stores in the integral.
- A manual scan at the low limit never raises the integral or leaves a balance above 0, and one at the high limit never does the opposite. So a heater that's held off stays off after it's handed back, for as long as it's too hot. That's proved only with a kd of 0, gains that aren't negative and an integral that's no higher than the low limit.
- With a ki of 0, no scan of either kind moves the integral.
- A retune takes on every new setting, keeps the slope and the last error, and leaves the output as it was, clamped to the new limits. The integral only moves into its new clamp. The balance changes as little as it takes, and its fade only starts again if it does change. The same settings change nothing.
- If the output is strictly between its limits, a retune that leaves all of the limits alone and is undone before the next scan gives back the same integral and balance. With no balance, it leaves no trace.
- After a manual scan, or any scan and any number of retunes, an automatic scan of 0 ms with the same setpoint and measurement leaves the output exactly as it is, even with saturated terms.
- Over any automatic scans, a balance follows its straight line, rounded toward 0. It never grows or changes sign, and is gone once its time has passed. A manual scan or a retune can start a new one.

Rate limiters:
- An update never moves the output by more than its limit times the elapsed time, with or without a skip band.
- The output heads for the input, and never passes it. For an input inside the band, it heads for the edge that's nearer to the output. During a crossing, it heads for the edge ahead, or for an input beyond that. It moves as far as the limit allows, rounded down to a step, except to stop at the edge of a band that it would have ended inside.
- A scan whose limit × elapsed time covers the band's width never ends inside the band.
- Whatever the inputs, the output never turns round inside the band, and no stay there is longer than a ramp across it, to within a scan and rounding. Scans in which the limit allows no move leave the output where it is, and don't count.
- Once any crossing that leads away from it has ended, a steady input takes the output through the band at most once, and is reached if it's outside the band. The band delays that by no more than a ramp across it, with the same allowances.
- Inputs inside the band never take an output that's outside it past the edge on its own side.

Timers:
- An on-delay turns on, and an off-delay turns off, in exactly the first scan by which its delay has passed, and `remaining_ms` counts down to that. The delay counts from the scan that first sees the input change. Both start off, and an on-delay waits even if its input is on from the first scan.
- `ms_between` gives how far a counter of the stated width has gone forward, whatever the bits above that width hold. That's the true time between two scans that are less than 2^width ms apart, however often the counter has wrapped around.
- Over such scans, both timers keep true time, even if their delay is many times round the counter.
- `ms_between` never allocates, frees or panics, given a width from 1 to 32.

Every block:
- `advance` leaves each block exactly as that many updates would, and returns the same output. So does `advance_manual`, for manual scans.
- A PID's `advance` and `advance_manual` run at most two scans one by one with no filter, and 64 × (`filter_ms` / `elapsed_ms` + 2) with one. `advance` may run more while a balance fades, but only until the fade ends.
- No `update`, `advance`, manual scan or `retune` allocates, frees, panics or runs forever.
- Arithmetic never touches the heap, and nor does making, resetting or reading a block.

The proofs stop at the blocks. They say nothing of whether a tuning suits your plant, of whether the width that you state is your counter's, or of how long a call takes. The compiler checks the heap rule on this package's own code, and doesn't check it again in your program, so put `claim never allocates` and `claim never frees` on your scan function, as the demo does.

## What's only tested
- That the PID, with its filter, agrees with a floating-point controller over short runs, and that the loop settles a simulated oven.
- How far the filter's rounding can take it from a steady slope.
- That each block's `advance` is quick over billions of scans, and the tighter figure of 45 × (`filter_ms` / `elapsed_ms` + 1) single scans for a PID's.
- That a flow loop that's told its lagging valve's position peaks under 40.2, and settles at its setpoint of 40.
- That the same valve closes with a ki of 0, and that one tick of a sensor at a handover leaves the output near its position a minute later.
- That a PID that's told its limiter's position sticks at a band's edge, and that it gets across if it isn't told from one edge to the other.
- That a PID that needs a speed inside the band never has its fan there for more than one crossing's 25 scans in a row, over a simulated hour.
- That a `start`, a gain or a filter that's left out is 0, a skip band none, and the balance time 10,000 ms.
- How a `Fixed` is printed.
- That reversed `Limits`, a negative rate limit and a `CounterWidth(bits)` outside 1 to 32 panic. Those are checked at run time.
- That a call of `ms_between` doesn't compile with no width, or with a literal one outside 1 to 32.
