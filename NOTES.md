# Notes

## Open questions about the spec
- What should a manual scan store when no integral in its clamp can give the output? Today it goes to the end of the clamp that comes nearest. So a heater that's held just above its low limit can still come on in a hot oven. With kp 6, ki 0.125 and limits of 0 to 100, hold it at 1 with a setpoint of 20, measuring 180, and hand back with 170. The integral is 100, the output goes to 100, and it runs for 32 s. Leaving the integral alone there would end the run with the balance's fade, but wouldn't stop the kick.

## Rules that must always hold
1. A result that's too large stops at the largest or smallest number. It never wraps around and slams an actuator the other way.
2. An integrator never leaves its clamp.
3. Nothing winds up: while an output is pinned, its integrator stores no more in that direction. A manual scan may move a PID's integral, but only as far as it takes for that and the proportional term to give the output, and not at all with a ki of 0.
4. In one update, a rate limiter's output never moves by more than its limit times the elapsed time, not even to skip its band.
5. A timer never switches early, and always switches once its delay has passed, however long the machine has run, and even if that delay is many times round the tick counter.
6. Advancing a block over many scans leaves it just as updating it that many times would, whether a PID's scans are automatic or manual.
7. Updating or retuning a block never allocates, frees or panics. Nothing else touches the heap either, except printing a `Fixed`.
8. On a tick counter of any stated width, the time between two scans is the true time, however often the counter has wrapped around, so long as they're less than 2^width ms apart.
9. Working out that time never allocates or frees. With a width from 1 to 32, it never panics.
10. Handing over or retuning never bumps a PID's output, even with saturated terms. A retune keeps it, as far as the new limits allow. After either, an automatic scan of 0 ms with the last scan's setpoint and measurement leaves it exactly as it is.
11. A PID's balance never grows or changes sign in an automatic scan, and is gone once its time has passed.
12. Retuning to the same settings changes nothing.
13. A rate limiter never leaves the drive running inside its band, as far as rule 4 allows. A scan whose move can cover the band's width never ends inside it. A shorter one only does so on its way out, at the full limit.
14. Whatever the inputs, a drive never turns round inside its band, or stays there longer than one crossing at its limit takes, to within a scan and rounding.
15. A retune changes the integral only to fit its clamp, and a derivative never changes what a manual scan stores there.

## Other rules
- Both timers start with their output off. With a delay of 0, they follow their input in the same scan.
- A new on-delay's `remaining_ms` is its whole delay, and a new off-delay's is 0.
- A `start` or a `reset` that's outside an integrator's clamp is moved to the nearer end. A `reset` also drops any stored fraction of a step.
- An integrator's output is rounded toward 0, but the fraction is kept, so it doesn't matter how time is cut into scans. The output can therefore show a limit while the value still has part of a step to go.
- An integrator stops at its own clamp, and a PID's integral also stops where the PID's output reaches its limit. Both count as "pinned". That's judged scan by scan, with the derivative and the balance included. So if an unfiltered, flickering sensor pulls the output off its limit in some scans, the integral grows in those, until they're pinned too.
- A pinned output holds a PID's integral where it is, and doesn't drain it. The integral can still move the other way.
- A PID's first scan has no derivative, and a new setpoint never causes one.
- A scan of 0 ms updates a PID's proportional term, but leaves a change in the measurement for the next scan's derivative.
- A PID's error, its slope and each product saturate separately. The four terms are then added exactly, and clamped once, so two saturated terms can cancel.
- A manual scan drops the integral's stored fraction, even if it doesn't otherwise move it. It replaces any old balance, and starts the fade again.
- The balance starts at 0. It's kept exactly, and saturates only when it's read. It's the amount at its fade's start × time left / balance time, rounded toward 0. A balance time of 0 acts as 1 ms.
- An automatic scan fades the balance first, and then moves the integral.
- An output only has to leave a limit at once, or stay pinned under a steady error, when no balance is left.
- A retune takes no time, and keeps the slope and the remembered measurement. It works out the proportional term and the derivative again from the last error and the slope, which are 0 before the first scan.
- A retune keeps the integral's stored fraction, unless the new clamp cuts it off. If it changes the balance, the fade starts again over the new balance time. Otherwise a fade goes on as it began.
- Two PIDs whose last errors differ are unequal, even if their terms are the same.
- A scan that doesn't move a rate limiter's output neither begins a crossing nor ends one. Two limiters at the same place inside a band are unequal if they're crossing different ways, or if only one has begun.
- Advancing by 0 scans changes nothing, and returns the current output.
- A `Fixed` prints to nine decimal places, without trailing zeros. One that rounds to 0 has no minus sign.
