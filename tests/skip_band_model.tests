// Compares a rate limiter's skip band with a plain model, which shares no code with it.

import blocks { Fixed, Limits, RateLimiter }
import random

// The rules, a step at a time, for a band that runs from 0 to `high`. `way` is 1 or -1 while it's
// crossing up or down, and otherwise 0.
type Model { output: Int, high: Int, way: Int = 0 }

fn Model.is_inside(self, value: Int) -> Bool { 0 < value < @high }

fn Model.goal(self, input: Int) -> Int {
  if @way == 1 and input <= @high { return @high }
  if @way == -1 and input >= 0 { return 0 }
  if not @is_inside(input) { return input }
  if @output.abs() <= (@output - @high).abs() { 0 } else { @high }
}

// It goes as far toward its goal as the limit allows, except to a place inside a band that one scan
// can cross.
fn Model.scan(edit self, steps: Int, input: Int) -> Int {
  goal = @goal(input)
  var at = @output, furthest = @output
  for _ in 0..steps {
    at += (goal - at).sign()
    if not @is_inside(at) or steps < @high { furthest = at }
  }

  if furthest != @output { @way = (furthest - @output).sign() }
  if not @is_inside(furthest) { @way = 0 }
  @output = furthest
  furthest
}

// It moves a step in each millisecond.
fn Model.limiter(self) -> RateLimiter {
  band = Limits { low: Fixed { raw: 0 }, high: Fixed { raw: @high } }
  RateLimiter(Fixed { raw: 1000 }, Fixed { raw: @output }, band)
}

// Runs identical scans on both, and compares `advance` too.
fn compare(edit single: RateLimiter, edit model: Model, scans: Int, steps: Int, input: Int) {
  first = copy single
  for done in 0..=scans {
    if done > 0 {
      expect single.update(u32(steps), Fixed { raw: input }).raw == model.scan(steps, input)
    }

    var many = copy first
    expect many.advance(u32(done), u32(steps), Fixed { raw: input }).raw == model.output
    expect many == single
  }
}

test "updating and advancing both match a plain model, for every small band, start and input" {
  for high in 0..=5 {
    for steps in 0..=7 {
      for start in -9..=14 {
        for input in -9..=14 {
          var model = Model { output: start, high }, limiter = model.limiter()
          compare(edit limiter, edit model, 7, steps, input)
        }
      }
    }
  }
}

test "they match it while the input and the length of a scan keep changing" (seed: u64) {
  var rng = random.new(seed)
  var model = Model { output: rng.below(21) - 5, high: rng.below(11) }, limiter = model.limiter()
  for _ in 0..100 {
    steps = rng.below(if rng.below(4) == 0 { 13 } else { 4 })
    scans = if rng.below(4) == 0 { rng.below(15) } else { 1 }
    compare(edit limiter, edit model, scans, steps, rng.below(21) - 5)
  }
}
