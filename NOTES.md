# Notes

## Open questions about the spec
None.

## Rules that must always hold
1. A result that's too large stops at the largest or smallest number. It never wraps around and slams an actuator the other way.
2. An integrator never leaves its clamp.
3. Nothing winds up: while an output is pinned, its integrator stores no more in that direction.
4. In one update, a rate limiter's output never moves by more than its limit times the elapsed time.
5. A timer never switches early, and always switches once its delay has passed, however long the machine has run, and even if that delay is many times round the tick counter.
6. Advancing a block over many scans leaves it just as updating it that many times would.
7. Updating a block never allocates, frees or panics. Nothing else touches the heap either, except printing a `Fixed`.
8. On a tick counter of any stated width, the time between two scans is the true time, however often the counter has wrapped around, so long as they're less than 2^width ms apart.
9. Working out that time never allocates or frees. With a width from 1 to 32, it never panics.

## Other rules
- Both timers start with their output off. With a delay of 0, they follow their input in the same scan.
- A new on-delay's `remaining_ms` is its whole delay, and a new off-delay's is 0.
- A `start` or a `reset` that's outside an integrator's clamp is moved to the nearer end. A `reset` also drops any stored fraction of a step.
- An integrator's output is rounded toward 0, but the fraction is kept, so it doesn't matter how time is cut into scans. The output can therefore show a limit while the value still has part of a step to go.
- An integrator stops at its own clamp, and a PID's integral also stops where the PID's output reaches its limit. Both count as "pinned". That's judged scan by scan, with the derivative included. So if an unfiltered, flickering sensor pulls the output off its limit in some scans, the integral grows in those, until they're pinned too.
- A pinned output holds a PID's integral where it is, and doesn't drain it. The integral can still move the other way.
- A PID's first scan has no derivative, and a new setpoint never causes one.
- A scan of 0 ms updates a PID's proportional term, but leaves a change in the measurement for the next scan's derivative.
- A PID's error, its slope and each product saturate separately. The three terms are then added exactly, and clamped once, so two saturated terms can cancel.
- Advancing by 0 scans changes nothing, and returns the current output.
- A `Fixed` prints to nine decimal places, without trailing zeros. One that rounds to 0 has no minus sign.
