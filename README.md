# blocks
This library is for controller programs that run small machines, such as ovens, pumps and conveyors, on chips with no floating-point unit. It has the blocks that a scan cycle is built from: timers, integrators, PID loops and rate limiters. Every overflow saturates, an integrator stops while its output is pinned, and no update touches the heap.

## Getting started
Add the package with `stet add PATH/TO/THIS/FOLDER plant/blocks`. Keep each block in a variable or a record, and update it once a scan with the elapsed milliseconds and its inputs. Each example here is a whole program, and the comment beside a print is what it prints.

```stet
import plant/blocks { Fixed, Limits, OnDelay, Pid, PidSettings, RateLimiter, ms_between }

fn main() {
  percent = Limits { low: Fixed(0), high: Fixed(100) }
  var ramp = RateLimiter(Fixed(2), start: Fixed(20))  // 2 degrees a second.
  var heater = Pid(PidSettings { kp: Fixed(4), ki: Fixed.ratio(1, 10), output_limits: percent })
  var alarm = OnDelay(60_000)

  // One scan. A real program reads the ticks and the temperature from its hardware.
  elapsed_ms = ms_between(65_280, 244, width: 16)  // 500, though the counter wrapped around.
  temperature = Fixed.ratio(185, 10)  // The sensor counts tenths of a degree.
  setpoint = ramp.update(elapsed_ms, Fixed(180))
  power = heater.update(elapsed_ms, setpoint, temperature)
  is_stuck = alarm.update(elapsed_ms, power == percent.high)
  Console.print("{setpoint} {power} {is_stuck}")  // 21 10.125 false

  // An hour of identical scans, in one call. The integral stops once the output is pinned.
  Console.print("{heater.advance(7200, 500, setpoint, temperature)}")  // 100
  Console.print("{heater.integral()}")  // 90
}
```

For a larger example, `stet run demo/main.stet` controls a simulated oven.

## Scaling
Every number is a `Fixed`, in whatever unit you choose, and runs from -2,147,483,648 to just under 2,147,483,648. It's Q32.32, so its `raw` field is a signed 64-bit count of *steps* of 2^-32 (about 2.3e-10). Times are `u32` milliseconds, and rates are per second.

Make one with `Fixed(180)` or `Fixed.ratio(215, 10)`, and read it with `to_int()`, or `to_int(10)` for tenths. Its arithmetic is `plus`, `minus`, `times`, `divided_by`, `negated` and `abs`. These and the conversions all saturate, and round to the nearest value, with ties going away from 0. Dividing by 0 gives the bound on the dividend's side, and 0 / 0 is 0.

**Choose units in which a block's inner values fit too.** Those are gain × input, and a PID's error, slope and terms. Each saturates separately and without a warning, and a PID's output can then go the wrong way. A slope saturates if the measurement moves by more than 2,147,483 in a millisecond.

## Tick counters
`ms_between(earlier, later, width)` returns how far a millisecond counter of `width` bits has gone forward. It ignores any higher bits, so the register may keep flags there. The width is from 1 to 32, and any other literal doesn't compile. Pass a variable as `CounterWidth(bits)`.

**Never set a counter back, and scan before it goes all the way round.** Two readings can't show either. Each whole round is lost, so timers run late, and a reading that's 1 less than the last looks like the longest gap, which can end a delay or a ramp at once. The longest gap is 2^width - 1 ms, which is 65.5 seconds for 16 bits, 4.66 hours for 24 and 49.7 days for 32. A timer's delay can be longer.

## Blocks
Every block has `update(elapsed_ms, …)`, which runs a scan and returns the output, and `output()`, which reads it again. For simulations, `advance(scans, elapsed_ms, …)` runs up to 2^32 - 1 identical scans.

| Block | Inputs | Output |
|-|-|-|
| `OnDelay(delay_ms)` | a Bool | It's on once the input has been on for the delay. |
| `OffDelay(delay_ms)` | a Bool | It's on with the input, and until that has been off for the delay. |
| `Integrator(gain, limits, start)` | a Fixed | It adds up gain × input × seconds, within its limits. `start` and `reset(value)` set it, within those limits too. |
| `RateLimiter(limit, start, skip_band)` | a Fixed | It follows the input, by at most `limit` a second. |
| `Pid(settings, start)` | a setpoint and a measurement | It's the sum of four terms, within `output_limits`. |

`start` is 0 unless you give it. Both timers start off, and count their delay from the scan that first sees the input change. `remaining_ms` counts it down.

**A very slow ramp can stall.** A rate limiter rounds each scan's move down to a whole step, so a ramp lags by up to a step a scan. At a 1 ms scan, a limit under 2.3e-7 a second (0.02 a day) doesn't move at all.

**Three mistakes in a configuration panic:** `Limits` whose `low` is above its `high`, a `CounterWidth(bits)` that's out of range, and a negative rate limit. If an operator enters them, use `Limits.of` and `CounterWidth.of`, which return none, and test the rate limit first.

## PID loops
The error is the setpoint minus the measurement. The four terms are kp × error, the integral of ki × error, a derivative of -kd × the measurement's slope, and a *balance*, which only manual scans and retunes leave. You have to set `kp` and `output_limits`, while `ki`, `kd` and `filter_ms` are 0 unless you set them.

The integral is clamped to `integral_limits`, which are the output's unless you set them. **A clamp that's wider than the output's can take minutes to unwind.**

`start` is the integral's first value, and the first scan adds kp × error to it. So to take over from an actuator's position, use a manual scan instead. **Limits that leave out 0 offset the output,** since `start` is clamped. With limits of 20 to 100, the integral starts at 20, and with a ki of 0 it stays there. To avoid that, set `integral_limits` to include 0.

Set `filter_ms` to smooth the derivative of a noisy sensor. **A long filter reads a slow ramp as too gentle,** by up to (`filter_ms` / `elapsed_ms` + 1) steps a second. With a 60 s filter and a 1 ms scan, it reads a ramp of 1 an hour 5% low, and doesn't see one of 1 a day.

### Manual control and retuning
`update_manual(elapsed_ms, setpoint, measurement, position)` runs a manual scan, whose output is the position, clamped to the output's limits. `advance_manual(scans, …)` runs many. There's no mode to switch: the next `update` is automatic, and carries on from that output.

`retune(settings)` replaces all of the settings between two scans, and keeps the output, as far as the new limits allow. The same settings change nothing, so a panel can send them in every scan.

```stet
import plant/blocks { Fixed, Limits, Pid, PidSettings }

fn main() {
  percent = Limits { low: Fixed(0), high: Fixed(100) }
  settings = PidSettings { kp: Fixed(6), ki: Fixed.ratio(1, 8), output_limits: percent }
  var heater = Pid(settings)
  (setpoint, temperature) = (Fixed(180), Fixed(175))

  // The operator holds the heater at 40%, and then hands it back.
  Console.print("{heater.update_manual(100, setpoint, temperature, position: Fixed(40))}")  // 40
  Console.print("{heater.update(1000, setpoint, temperature)}")  // 40.625

  // This adds 20 to the proportional term, and the balance makes up for it.
  heater.retune(PidSettings { ..settings, kp: Fixed(10) })
  Console.print("{heater.output()} {heater.integral()} {heater.balance()}")  // 40.625 10.625 -20
}
```

A manual scan moves the integral as little as it takes for that and the proportional term, clamped together, to give the output. If no integral in its clamp can, it goes to the end that comes nearest, and with a ki of 0 it doesn't move. The smallest possible balance makes up the rest. A retune only moves the integral into its new clamp, and changes the balance as little as it takes.

Automatic scans fade the balance to 0 in a straight line over `balance_ms`, which is 10,000 unless you set it. **Until it's gone, a balance can hold the output at a limit after the error has turned,** or keep it off one. An unfiltered tick of the sensor or a new setpoint can still kick the output.

**A position just off a limit can fill the integral if the error is large,** and that outlasts the balance. A heater that's held at 1 with a very low setpoint can then come on full in a hot oven. So hold it at 0 and not at 1, and set the new setpoint before you hand back, so that a manual scan sees it.

### A valve that lags
If a valve lags behind the output, tell the PID where it really is with a manual scan of 0 ms. In this loop, that cuts the flow's peak from 55.7 to under 40.2. **Noise can slow the valve's closing.**

```stet
import plant/blocks { Fixed, Limits, Pid, PidSettings, RateLimiter }

fn main() {
  percent = Limits { low: Fixed(0), high: Fixed(100) }
  var pid = Pid(PidSettings { kp: Fixed(1), ki: Fixed.ratio(1, 2), output_limits: percent })
  var valve = RateLimiter(Fixed(2))  // 2% a second.
  var flow = Fixed(0)
  setpoint = Fixed(40)

  for _ in 0..6000 {
    output = pid.update(100, setpoint, flow)
    position = valve.update(100, output)
    if position != output { _ = pid.update_manual(0, setpoint, flow, position) }

    // A real program reads the flow from its sensor.
    flow = flow.plus(position.minus(flow).divided_by(Fixed(30)))
  }

  Console.print("{flow.to_int()}")  // 40
}
```

## Skipping a band of speeds
If a fan or a pump shakes over a band of speeds, give its rate limiter that band as `skip_band`, and it won't rest strictly between the edges. The field of that name reads it back, and is none unless you give one.

```stet
import plant/blocks { Fixed, Limits, RateLimiter }

fn main() {
  shaky = Limits { low: Fixed(30), high: Fixed(35) }  // Hz.
  var fan = RateLimiter(Fixed(10), start: Fixed(20), skip_band: shaky)  // 10 Hz a second.

  // An input inside the band takes it to the nearer edge.
  Console.print("{fan.advance(3, 500, Fixed(32))}")  // 30
  Console.print("{fan.update(1000, Fixed(37))}")  // 37
  Console.print("{fan.update(1000, Fixed(32))}")  // 35

  // These scans are too short to clear the band, so it ramps through.
  Console.print("{fan.update(100, Fixed(20))}")  // 34
  Console.print("{fan.advance(4, 100, Fixed(20))}")  // 30
}
```

For an input inside the band, the output goes to the edge that's nearer to the output, or to the low one on a tie. For an input on the far side, it crosses the band, but never faster than its limit:
- If limit × elapsed time covers the band's width, the scan never ends inside the band. Where it would, it stops at the near edge, and the next such scan crosses it whole. Shorter scans ramp through at the full limit.
- Once a scan has moved the output to a place inside the band, it carries on that way, even away from the input. It stops at the edge ahead, unless the input lies beyond that.
- A `start` inside the band is taken as it is, and the first move begins a crossing. A limit that allows no move leaves it there.

**Finishing a crossing can delay a stop,** and a band that includes 0 never lets a drive stand still. **A PID can't hold a speed inside the band.** If it needs one, the drive crosses again and again, as it does with noise that spans the band.

**A PID that's told the limiter's position, as for the valve above, can get stuck at an edge.** The limiter holds the edge, and each manual scan puts the PID back there, unless its output gets beyond the band in one scan. To avoid that, leave out the manual scan while the position is at an edge or inside the band.

## Speed
On one x86-64 machine, bench/main.stet took about 8 ns for a timer's or a rate limiter's update, 25 ns for an integrator's and 50 ns for a PID's.

`advance` takes constant time, except that a PID runs scans one by one while it waits for two things. The waits overlap, so only the longer one counts.
- Its derivative has to die away. That takes up to two scans with no filter. With one, it takes about 45 × (`filter_ms` / `elapsed_ms` + 1), and never more than 64 × (`filter_ms` / `elapsed_ms` + 2).
- Any balance has to fade. That takes up to the fade's time left / `elapsed_ms` scans, rounded up, or none if they take 0 ms. `advance_manual` doesn't wait for this.

## What's proved
These hold for every input, under the conditions that they state. An error, a slope or a product in them is a `Fixed`, so nothing proves that a PID pushes the right way once one saturates.

**Every block**
- `advance` and `advance_manual` do exactly what that many single scans would. A PID keeps to the upper limits that Speed gives for scans run one by one.
- No scan or retune allocates, frees, panics or runs forever. Nor does `ms_between`, given a width from 1 to 32.
- Arithmetic never touches the heap, and nor does making, resetting or reading a block.

**Arithmetic, integrators and timers**
- Each of `Fixed`'s operations gives the rounded exact answer if that fits, and otherwise the nearer bound.
- An integrator adds gain × input for exactly the elapsed time, and stores nothing past its clamp. A reset keeps nothing from before.
- A timer switches in exactly the first scan by which its delay has passed.
- If scans are less than 2^width ms apart, `ms_between` and the timers keep true time, however often the counter wraps around.

**A PID's automatic scans**
- The output is the clamped sum of the terms above, and the integral starts at the clamped `start`.
- The integral moves by ki × error × time, and stops exactly at its clamp or where the output is pinned.
- The derivative is 0 until the measurement changes, and the setpoint never affects it. In a scan of more than 0 ms, the slope is the change per second, averaged with the last slope by the weights `elapsed_ms` and `filter_ms`, and rounded toward 0.
- A pinned output comes off its limit as soon as the proportional term points away from it. This needs a kd of 0, no balance left, the default `integral_limits` and output limits that differ.

**Manual scans and retunes**
- Both set the output, the integral and the balance as described above, and the balance then fades as described.
- Neither bumps the output: an automatic scan of 0 ms with the last scan's setpoint and measurement leaves it exactly as it is.
- A manual scan at a limit stores nothing that would push the output off it. So a heater that's held off stays off after it's handed back, for as long as it's too hot. That needs a kd of 0, gains that aren't negative and an integral that's no higher than the low limit.
- Undoing a retune before the next scan restores the integral and the balance. This needs an output that's strictly between its limits, and a retune that changes none of the limits.

**Rate limiters**
- An update never moves the output by more than its limit times the elapsed time. Within that, it moves as described above, and never passes the input or the edge that it's heading for.
- The output never turns round inside the band, or stays there longer than one crossing takes. That's to within a scan and rounding, and scans that allow no move don't count.
- Once any crossing that leads away from it has ended, a steady input takes the output through the band at most once. One that's outside the band is reached no more than a crossing late, with the same allowances.
- Inputs inside the band never take an output that's outside it past the edge on its own side.

The proofs don't say whether a tuning suits your plant, whether the width that you state is your counter's, or how long a call takes. **The compiler doesn't check the heap rule again in your program,** so put `claim never allocates` and `claim never frees` on your scan function, as the demo does.

## What's only tested
- The PID agrees with a floating-point controller over short runs, and settles a simulated oven.
- The filter's rounding stays within the figure above, and its derivative dies away in the usual number of scans. Each block's `advance` is quick over billions of scans.
- The lagging valve settles with the peak above, and closes with a ki of 0.
- A sensor's tick at a handover leaves the output near its position a minute later. Setting the new setpoint before handing back stops the kick in a hot oven.
- A PID can stick at a band's edge, and the advice above frees it. One that needs a speed inside the band never keeps its fan there for more than one crossing, over a simulated hour.
- The defaults, the panics and the widths that don't compile are as described, and a `Fixed` prints correctly.
- Each example here prints what it shows.
