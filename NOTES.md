# Notes

## Rules that must always hold
1. A result that's too large stops at the largest or smallest number. It never wraps around and slams an actuator the other way.
2. Nothing winds up. An integrator never leaves its clamp, and while an output is pinned, its integrator stores no more in that direction.
3. A manual scan moves a PID's integral only as far as it takes for that and the proportional term to give the output, or to come as near to it as the clamp allows. A derivative never changes what it stores there, and with a ki of 0 it doesn't move the integral at all.
4. A retune changes the integral only to fit its clamp, and retuning to the same settings changes nothing.
5. Handing over or retuning never bumps a PID's output, even with saturated terms. A retune keeps it, as far as the new limits allow. After either, an automatic scan of 0 ms with the last scan's setpoint and measurement leaves it exactly as it is.
6. A PID's balance never grows or changes sign in an automatic scan, and is gone once its time has passed.
7. In one update, a rate limiter's output never moves by more than its limit times the elapsed time, not even to skip its band.
8. A rate limiter never leaves the drive running inside its band, as far as rule 7 allows. A scan whose move can cover the band's width never ends inside it, and a shorter one only does so on its way out, at the full limit. Whatever the inputs, the drive never turns round there, or stays longer than one crossing takes, to within a scan and rounding.
9. On a tick counter of any stated width, the time between two scans is the true time, however often the counter has wrapped around, so long as they're less than 2^width ms apart.
10. A timer never switches early, and always switches once its delay has passed, however long the machine has run, and even if that delay is many times round the tick counter.
11. Advancing a block over many scans, of either kind, leaves it just as updating it that many times would.
12. Updating or retuning a block never allocates, frees or panics, and nor does working out the time between two scans, with a width from 1 to 32. Nothing else touches the heap either, except printing a `Fixed`.

## Other rules
Numbers, timers and integrators:
- A `Fixed` prints to nine decimal places, without trailing zeros. One that rounds to 0 has no minus sign.
- With a delay of 0, both timers follow their input in the same scan.
- A new on-delay's `remaining_ms` is its whole delay, and a new off-delay's is 0.
- An integrator's output is rounded toward 0, but the fraction of a step is kept, so it doesn't matter how time is cut into scans. The output can therefore show a limit while the value still has part of a step to go.
- A `reset` drops that fraction, and so does a manual scan, even if it doesn't otherwise move the integral. A retune keeps it, unless the new clamp cuts it off.
- Advancing any block by 0 scans returns its current output.

A PID's scans:
- The four terms are added exactly, and clamped once, so two saturated terms can cancel.
- The integral is "pinned" at its own clamp, and also where the output reaches its limit. That's judged scan by scan, with the derivative included, and with the balance once that scan has faded it. So if an unfiltered, flickering sensor pulls the output off its limit in some scans, the integral grows in those, until they're pinned too.
- A pinned output holds the integral where it is, and doesn't drain it. The integral can still move the other way.
- A scan of 0 ms updates the proportional term, but leaves a change in the measurement for the next scan's derivative.
- Two PIDs whose last errors differ are unequal, even if their terms are the same.

The balance and retuning:
- The balance starts at 0. It's kept exactly, and saturates only when it's read. It's the amount at its fade's start × time left / balance time, rounded toward 0. A balance time of 0 acts as 1 ms.
- A manual scan replaces any old balance, and starts the fade again. A retune only starts it again, over the new balance time, if it changes the balance. Otherwise a fade goes on as it began.
- A retune takes no time, and keeps the slope and the remembered measurement. It works out the proportional term and the derivative again from the last error and the slope, which are 0 before the first scan.
- Undoing a retune while the output is at a limit can leave a balance, since each one changes it as little as it takes.

Skip bands:
- A scan that doesn't move a rate limiter's output neither begins a crossing nor ends one.
- Two limiters at the same place inside a band are unequal if they're crossing different ways, or if only one has begun.
