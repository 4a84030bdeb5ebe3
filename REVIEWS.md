# Reviews

## 2027-01-07, at 70abfd2
I called the library from a separate program that adds the package. I tried README.md's first example, the ends of `Fixed`'s range, and the gaps that README.md and NOTES.md name. I ran about 80 simulated hours of a PID driving a fan with a skip band, and the lagging valve with other gains, noise and a falling setpoint. 200,000 drawn rate limiters with bands, and their printed outputs, matched an exact model. I found one bug.

### Bug: a PID holds a fan inside its skip band for good
**Input.** This is README.md's lagging valve, with its band and its advice for a stuck PID. The setpoint is steady, and there's no noise.

```stet
percent = Limits { low: Fixed(0), high: Fixed(100) }
shaky = Limits { low: Fixed(30), high: Fixed(35) }
var pid = Pid(PidSettings { kp: Fixed(2), ki: Fixed.ratio(1, 2), output_limits: percent })
var fan = RateLimiter(Fixed(2), skip_band: shaky), flow = Fixed(0)
setpoint = Fixed(31)
for _ in 0..36_000 {  // An hour.
  output = pid.update(100, setpoint, flow)
  speed = fan.update(100, output)
  if speed != output and not (shaky.low <= speed <= shaky.high) {
    _ = pid.update_manual(0, setpoint, flow, speed)
  }

  flow = flow.plus(speed.minus(flow).divided_by(Fixed(30)))
}
```

**The right answer.** The fan rests at an edge, or only passes through the band. The ticket says that "a rate limiter never leaves the drive running inside its band", and README.md says that "a setpoint that needs a speed inside the band can't be held either way". The rate limit doesn't force this: the fan is never more than 0.8 s from an edge.

**What it did.** The fan enters the band in scan 319, and is inside it for all 35,682 scans that are left. It settles between 30.6 and 31.4, and holds the flow at 31 ± 0.02. That's the wear that the ticket set out to stop. NOTES.md's second open question has an input that swings from 29 to 36, but here the limiter's input stays within 0.03 of 35, and the loop gets there by itself.
- With no manual scans, it's inside for 35,390 scans in a row.
- With the ticket's limit of 10, scans of 10 ms and a divisor of 300, it never leaves after 24 s.
- With a setpoint of 32 and a divisor of 10, it stays between 31.8 and 32.2.
- README.md says to filter the input. With no manual scans and a 1 s filter, the fan hunts, and is inside for 27% of the hour.
- With a limit of 10, scans of 500 ms, which cover the band, and a divisor of 6, it's never inside.

### For the owner to decide
These follow the rules as they're written, but could hurt a user. PIDs have output limits of 0 to 100.
1. **Should the lagging valve's recipe carry a warning for a ki of 0?** With kp 1, take the setpoint from 40 to 0 in README.md's loop. The valve goes from 20 to 19.9, and is still there ten minutes later. Without the manual scan, it closes. With kp 4, ki 0.1 and noise of ± 1, the valve is still at 9.5 after five minutes, against 0.2 without.
2. **Should noise at a band's far edge keep the drive inside?** From 30, with a band of 30 to 35, a limit of 1 and scans of 10 ms, an input of 35 ± 0.01 kept it inside for a mean of 13 minutes in 20 runs, and 26 at worst. A steady 35 takes 5 s, and a 1 s filter cut the mean to 12 s. A limit of 0 with a start of 32 stays at 32, as README.md says.
3. **Should a band that includes 0 stop a drive from stopping?** With a band of -5 to 5 and a start of 40, an input of 0 leaves it running at 5.
4. **Should a balance turn on a heater that's too hot?** With kp 6 and ki 0.125, run a manual scan at position 0, with a setpoint of 20 and a measurement of 180. Then run automatic scans of 100 ms with a setpoint of 170. The output goes from 0 to 100 in the first, and stays above 0 for 32 s, though the measurement is 10 too high throughout.
5. **Gaps that earlier tickets accepted, and that are still there:**
   - With kp and kd of 1,000,000 and a setpoint of 20,000, measuring 0 and then 5,000 a second later gives 0, as two saturated terms cancel. The exact answer is 100.
   - A 16-bit counter that steps back from 100 to 99 fires a running 60 s on-delay at once.
   - With the longest balance time, advancing a day of 1 ms scans took 1.7 s, so the most scans would take over a minute.
