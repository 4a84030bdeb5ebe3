# Reviews

## 2027-01-07, at 70abfd2
I called the library from a separate program that adds the package. I tried README.md's first example, the ends of `Fixed`'s range, and the gaps that README.md and NOTES.md name. I ran about 80 simulated hours of a PID driving a fan with a skip band, and the lagging valve with other gains, noise and a falling setpoint. 200,000 drawn rate limiters with bands, and their printed outputs, matched an exact model. I found one bug.

### Bug: a PID holds a fan inside its skip band for good
**Input.** This is README.md's lagging valve, with its band and its advice for a stuck PID. The setpoint is steady, and there's no noise.

```stet
percent = Limits { low: Fixed(0), high: Fixed(100) }
shaky = Limits { low: Fixed(30), high: Fixed(35) }
var pid = Pid(PidSettings { kp: Fixed(2), ki: Fixed.ratio(1, 2), output_limits: percent })
var fan = RateLimiter(Fixed(2), skip_band: shaky), flow = Fixed(0)
setpoint = Fixed(31)
for _ in 0..36_000 {  // An hour.
  output = pid.update(100, setpoint, flow)
  speed = fan.update(100, output)
  if speed != output and not (shaky.low <= speed <= shaky.high) {
    _ = pid.update_manual(0, setpoint, flow, speed)
  }

  flow = flow.plus(speed.minus(flow).divided_by(Fixed(30)))
}
```

**The right answer.** The fan rests at an edge, or only passes through the band. The ticket says that "a rate limiter never leaves the drive running inside its band", and README.md says that "a setpoint that needs a speed inside the band can't be held either way". The rate limit doesn't force this: the fan is never more than 0.8 s from an edge.

**What it did.** The fan enters the band in scan 319, and is inside it for all 35,682 scans that are left. It settles between 30.6 and 31.4, and holds the flow at 31 ± 0.02. That's the wear that the ticket set out to stop. NOTES.md's second open question has an input that swings from 29 to 36, but here the limiter's input stays within 0.03 of 35, and the loop gets there by itself.
- With no manual scans, it's inside for 35,390 scans in a row.
- With the ticket's limit of 10, scans of 10 ms and a divisor of 300, it never leaves after 24 s.
- With a setpoint of 32 and a divisor of 10, it stays between 31.8 and 32.2.
- README.md says to filter the input. With no manual scans and a 1 s filter, the fan hunts, and is inside for 27% of the hour.
- With a limit of 10, scans of 500 ms, which cover the band, and a divisor of 6, it's never inside.

### For the owner to decide
These follow the rules as they're written, but could hurt a user. PIDs have output limits of 0 to 100.
1. **Should the lagging valve's recipe carry a warning for a ki of 0?** With kp 1, take the setpoint from 40 to 0 in README.md's loop. The valve goes from 20 to 19.9, and is still there ten minutes later. Without the manual scan, it closes. With kp 4, ki 0.1 and noise of ± 1, the valve is still at 9.5 after five minutes, against 0.2 without.
2. **Should noise at a band's far edge keep the drive inside?** From 30, with a band of 30 to 35, a limit of 1 and scans of 10 ms, an input of 35 ± 0.01 kept it inside for a mean of 13 minutes in 20 runs, and 26 at worst. A steady 35 takes 5 s, and a 1 s filter cut the mean to 12 s. A limit of 0 with a start of 32 stays at 32, as README.md says.
3. **Should a band that includes 0 stop a drive from stopping?** With a band of -5 to 5 and a start of 40, an input of 0 leaves it running at 5.
4. **Should a balance turn on a heater that's too hot?** With kp 6 and ki 0.125, run a manual scan at position 0, with a setpoint of 20 and a measurement of 180. Then run automatic scans of 100 ms with a setpoint of 170. The output goes from 0 to 100 in the first, and stays above 0 for 32 s, though the measurement is 10 too high throughout.
5. **Gaps that earlier tickets accepted, and that are still there:**
   - With kp and kd of 1,000,000 and a setpoint of 20,000, measuring 0 and then 5,000 a second later gives 0, as two saturated terms cancel. The exact answer is 100.
   - A 16-bit counter that steps back from 100 to 99 fires a running 60 s on-delay at once.
   - With the longest balance time, advancing a day of 1 ms scans took 1.7 s, so the most scans would take over a minute.

## 2027-01-07, at 94f5f88
I looked at what the review above didn't: retuning, handovers, `integral_limits`, the demo and the package as a strict caller sees it. I found no new bug. The code hasn't changed, so the bug above is still open.
- 2.4 million drawn calls of PIDs (both kinds of scan, `advance` and `retune`), integrators, timers, `Fixed`'s arithmetic and `ms_between` matched an exact model, with ties and the ends of each range. That was on x86-64. For AArch64, RISC-V and Wasm, I only saw that the caller builds.
- A caller of every block passes `stet release` with `must not panic` and both heap claims, and `stet prove deps` passes there. Seven tries at forging a block or changing its fields didn't compile.
- Another such caller has no floating-point arithmetic in its machine code, and its memory didn't grow over 20 million scans.
- README.md's handover, retune and fan examples, and its figures for the filter's rounding, give what it shows.

### For the owner to decide
These follow the rules as they're written, but could hurt a user. The worst come first. Unless one says otherwise, the PID has kp 6, ki 0.125, output limits of 0 to 100 and scans of 100 ms, and "the oven" is the demo's.
1. **Should one tick of a sensor turn a handover at 40% into full power?** With kd 10, no filter and a setpoint of 100, run two manual scans of 10 ms at position 40, measuring 100 and then 100.1. The next automatic scan of 10 ms, measuring 100.1, gives 100. With that reading held, it's still 98.6 a minute later. Without the tick, or with a 2 s filter, it stays at about 40. README.md says that "the output drifts, and doesn't jump".
   - A filter doesn't help if it arrives in the same retune as kd. Run those two scans as automatic ones, with no kd and a `start` of 40, and then retune to kd 10 and a 2 s filter. The output goes from 39.4 to 100 within 3 s, and is 98.6 after a minute.
2. **Should undoing a retune undo it?** With a `start` of 10, a scan of 0 ms with a setpoint of 180, measuring 175, gives 40. Retune kp to 60, as a slip of the finger might, and straight back to 6, with no scan between. The output is still 40, but the integral has gone from 10 to 100. Ten seconds later the output is 100, against 46.25 without the slip.
3. **Should lowering the low limit fill the integral?** With limits of 1 to 100, run a scan with a setpoint of 60, measuring 180, and retune the limits to 0 to 100. The integral goes from 1 to 100, and is still there when the balance has gone. The cooling oven's heater then comes on at 72.6, and not at 60. A manual scan at position 0 fills it too, and with a ki of 0 that's for good: the oven settles at 72.3, against 56.9 without that scan.
4. **Should `integral_limits` that are wider than the output's carry a warning?** They bring back the minutes of unwinding that SPEC.md describes. README.md only says that leaving a limit isn't proved for them.
   - Set them to 0 to 100, with a `start` of 80, and retune the output's high limit to 45. With the measurement 1 too high, the output stays pinned for 232 s. With the default ones, it leaves in the first scan.
   - Set them to `Limits.widest()`, and run a manual scan at position 0 with a setpoint of 20 and the oven at 150. Then run it with a setpoint of 150. The heater is on full for 162 s while the oven is too hot, and it peaks at 189. With the default ones, it peaks at 154.
5. **Should the demo's heater stop when the oven is switched off?** It's at 67% after 5 s, and at 14% after a minute, and runs for nearly two. People may copy that controller.
6. **Should a band that includes 0 start a drive that's standing still?** This adds to question 3 above. With a band of -5 to 5 and the default `start`, an input of 0 runs the drive backward at -5, and an input of 4 then keeps it there.
7. **Two smaller ones:**
   - If README.md's lagging valve is scanned four times a millisecond, so that most scans take 0 ms, the flow peaks at 41.4. At one scan a millisecond, it peaks at 40.14.
   - A limit of 3 and a scan of 100 ms look as if they cover a band of 30 to 30.3, but rounding leaves them short. From 29.9, an input of 40 gives 30.2 for one scan.
