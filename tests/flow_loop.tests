// A PID that drives a valve or a fan through a rate limiter, as README.md describes.

import blocks { Fixed, Pid, PidSettings, RateLimiter }
import ./helpers { percent, shaky }

// When the PID is told the drive's position, if that lags behind its output.
type Tracking = off | everywhere | away_from_band

// The flow follows the drive's position, with a time constant of 3 s.
type FlowLoop { pid: Pid, drive: RateLimiter, tracking: Tracking, flow: Fixed = Fixed(0) }

fn FlowLoop.new(kp: Fixed, ki: Fixed, drive: RateLimiter, tracking: Tracking) -> FlowLoop {
  FlowLoop { pid: Pid(PidSettings { kp, ki, output_limits: percent }), drive, tracking }
}

fn FlowLoop.is_tracked_at(self, position: Fixed) -> Bool {
  match @tracking {
    :off => false
    :everywhere => true
    :away_from_band => not (@drive.skip_band is some(band) and band.low <= position <= band.high)
  }
}

// Runs a scan of 100 ms, and returns the drive's position.
fn FlowLoop.scan(edit self, setpoint: Fixed) -> Fixed {
  output = @pid.update(100, setpoint, @flow)
  position = @drive.update(100, output)
  if position != output and @is_tracked_at(position) {
    _ = @pid.update_manual(0, setpoint, @flow, position)
  }

  @flow = @flow.plus(position.minus(@flow).divided_by(Fixed(30)))
  position
}

// Returns the flow's peak.
fn FlowLoop.run_ten_minutes(edit self, setpoint: Fixed) -> Fixed {
  var peak = @flow
  for _ in 0..6000 {
    _ = @scan(setpoint)
    peak = max(peak, @flow)
  }

  peak
}

const half = Fixed.ratio(1, 2)
const valve = RateLimiter(Fixed(2))

test "a loop that's told where its lagging valve is doesn't overshoot" {
  var told = FlowLoop(kp: Fixed(1), ki: half, valve, :everywhere)
  expect told.run_ten_minutes(Fixed(40)) <= Fixed.ratio(402, 10)
  expect told.flow.minus(Fixed(40)).abs() <= Fixed.ratio(1, 100)

  var untold = FlowLoop(kp: Fixed(1), ki: half, valve, :off)
  expect untold.run_ten_minutes(Fixed(40)).to_int(10) == 557
}

test "with a ki of 0, a lagging valve closes when its setpoint goes to 0" {
  var plant = FlowLoop(kp: Fixed(1), ki: Fixed(0), valve, :everywhere)
  for (setpoint, hundredths) in [(Fixed(40), 2000), (Fixed(0), 0)] {
    _ = plant.run_ten_minutes(setpoint)
    expect plant.drive.output().to_int(100) == hundredths
  }
}

test "a PID that's told the fan's speed sticks at an edge, unless that stops from edge to edge" {
  fan = RateLimiter(Fixed(10), skip_band: shaky)
  var stuck = FlowLoop(kp: half, ki: half, fan, :everywhere)
  _ = stuck.run_ten_minutes(Fixed(40))
  expect stuck.drive.output() == Fixed(30)

  var free = FlowLoop(kp: half, ki: half, fan, :away_from_band)
  _ = free.run_ten_minutes(Fixed(40))
  expect free.drive.output().to_int(100) == 4000
}

test "a PID that needs a speed inside the band can't hold the fan there" {
  fan = RateLimiter(Fixed(2), skip_band: shaky)
  var plant = FlowLoop(kp: Fixed(2), ki: half, fan, each(Tracking.away_from_band, :off))
  var in_a_row = 0, longest = 0
  for _ in 0..36_000 {
    speed = plant.scan(Fixed(31))
    in_a_row = if shaky.low < speed < shaky.high { in_a_row + 1 } else { 0 }
    longest = max(longest, in_a_row)
  }

  expect longest == 25
}
