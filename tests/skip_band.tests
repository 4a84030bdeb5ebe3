// A rate limiter's skip band. skip_band_model.tests compares it with a model, and flow_loop.tests
// has a PID drive it.

import blocks { Fixed, Limits, RateLimiter }
import ./helpers { most_scans, shaky }

fn fan_at(start: Fixed) -> RateLimiter { RateLimiter(Fixed(10), start, skip_band: shaky) }

fn fan_on_its_way_up() -> RateLimiter {
  var fan = fan_at(Fixed(30))
  expect fan.update(100, Fixed(40)) == Fixed(31)
  fan
}

// Runs a scan for each input, and lists the outputs. The inputs are floats only to be easy to read,
// and each becomes the nearest Fixed.
fn run(take limiter: RateLimiter, elapsed_ms: u32, inputs: [F64]) -> Text {
  var outputs = List<Text>()
  for input in inputs {
    raw = (input * F64(Fixed(1).raw)).round().to_int() else panic("an input fits in a Fixed")
    outputs.push("{limiter.update(elapsed_ms, Fixed { raw })}")
  }

  outputs.join(" ")
}

// Inputs inside the band.

test "for an input inside the band, it stops at the edge on its own side" {
  expect run(fan_at(Fixed(20)), 500, [32.0; 3]) == "25 30 30"
  expect run(fan_at(Fixed(45)), 500, [31.0; 3]) == "40 35 35"
}

test "an input that wavers inside the band doesn't throw it from side to side" {
  expect run(fan_at(Fixed(30)), 1000, [34.5, 30.5, 35.0, 30.5, 34.5, 30.0]) == "30 30 35 35 35 30"
}

test "a band that includes 0 never lets a drive stand still" {
  band = Limits { low: Fixed(-5), high: Fixed(5) }
  expect run(RateLimiter(Fixed(10), Fixed(40), band), 1000, [0.0; 5]) == "30 20 10 5 5"
  expect run(RateLimiter(Fixed(10), Fixed(0), band), 1000, [0.0, 4.0]) == "-5 -5"
}

test "equal edges skip nothing" {
  band: Limits? = each(some(Limits { low: Fixed(32), high: Fixed(32) }), none)
  expect run(RateLimiter(Fixed(10), Fixed(20), band), 600, [32.0; 2]) == "26 32"
}

// Crossing the band.

test "it carries on to an input on the far side" {
  expect run(fan_at(Fixed(28)), 1000, [37.0, 29.0]) == "37 29"
}

test "scans that are long enough to clear the band stop at its edge, and never inside it" {
  expect run(fan_at(Fixed(22)), 1000, [50.0; 3]) == "30 40 50"
  expect run(fan_at(Fixed(37)), 500, [20.0; 4]) == "35 30 25 20"
  expect run(fan_at(Fixed(25)), 1000, [50.0; 2]) == "35 45"
}

test "scans that are too short to clear the band ramp through it at the limit" {
  expect run(fan_at(Fixed(29)), 200, [38.0; 5]) == "31 33 35 37 38"
  expect run(fan_at(Fixed(35)), 100, [30.0; 6]) == "34 33 32 31 30 30"
}

// Finishing a crossing once it has begun.

test "if the input falls inside the band during a crossing, it goes on to the edge ahead" {
  expect run(fan_at(Fixed(30)), 100, [40.0, 40.0, 34.0, 34.0, 34.0]) == "31 32 33 34 35"
  expect run(fan_at(Fixed(30)), 100, [40.0, 40.0, 40.0, 31.0, 31.0, 31.0]) == "31 32 33 34 35 35"
}

test "an input that wavers at the far edge doesn't keep it inside the band" {
  inputs = [35.1, 34.9, 35.1, 34.9, 35.1, 34.9, 35.1, 34.9]
  expect run(fan_at(Fixed(30)), 100, inputs) == "31 32 33 34 35 35 35.1 35"
}

test "it finishes a crossing before it goes back" {
  inputs = [40.0, 40.0, 20.0, 20.0, 20.0, 20.0, 20.0]
  expect run(fan_at(Fixed(30)), 100, inputs) == "31 32 33 34 35 34 33"
}

test "a crossing stops at the edge ahead, unless the input lies beyond that" {
  expect run(fan_on_its_way_up(), 1000, [20.0; 2]) == "35 25"
  expect run(fan_on_its_way_up(), 1000, [40.0]) == "40"
}

test "limiters at the same place inside the band are unequal unless they're going the same way" {
  started = fan_at(Fixed(32))
  var rising = fan_at(Fixed(30)), falling = fan_at(Fixed(35))
  expect rising.update(200, Fixed(40)) == Fixed(32) and falling.update(300, Fixed(20)) == Fixed(32)
  expect started != rising and started != falling and rising != falling
}

// Starting inside the band.

test "from inside the band, it goes to the nearer edge, or the low one on a tie" {
  expect run(fan_at(Fixed.ratio(65, 2)), 1000, [34.0]) == "30"
  expect run(fan_at(Fixed(33)), 1000, [31.0]) == "35"
}

test "the nearer edge of the widest band is found exactly" {
  var from_zero = RateLimiter(Fixed.max_value(), Fixed(0), Limits.widest())
  expect from_zero.update(2000, Fixed(-1)) == Fixed.max_value()
  var from_below = RateLimiter(Fixed.max_value(), Fixed(-1), Limits.widest())
  expect from_below.update(2000, Fixed(1)) == Fixed.min_value()
}

test "it leaves a start inside the band no faster than its limit" {
  expect run(fan_at(Fixed(32)), 50, [32.0; 5]) == "31.5 31 30.5 30 30"
  expect run(fan_at(Fixed(32)), 0, [40.0]) == "32"
  expect run(RateLimiter(Fixed(0), Fixed(32), shaky), 1000, [40.0]) == "32"
}

test "from a start inside the band, the first move sets the way out" {
  var fan = fan_at(Fixed(32))
  expect fan.update(0, Fixed(40)) == Fixed(32)
  expect run(fan, 100, [29.0, 36.0, 36.0, 36.0]) == "31 30 31 32"
}

// Advancing, which would run out of time if it took these scans singly.

test "it advances to an edge over the most scans at once" {
  var limiter = RateLimiter(Fixed(10), skip_band: Limits { low: Fixed(-35), high: Fixed(-30) })
  expect limiter.advance(most_scans, 1, Fixed(-32)) == Fixed(-30)
}

test "it advances across the band, with a stop at its edge, over the most scans at once" {
  sign = each(1, -1)
  (near, far) = (Fixed { raw: sign * 3_000_000_001 }, Fixed { raw: sign * 3_000_000_004 })
  band = Limits { low: min(near, far), high: max(near, far) }

  // Each scan moves 3 steps, except the one that stops at the edge, which moves 1.
  var limiter = RateLimiter(Fixed { raw: 3000 }, skip_band: band)
  expect limiter.advance(most_scans, 1, Fixed(sign * 100)).raw == sign * (Int(most_scans) * 3 - 2)
}

test "it finishes a crossing over the most scans at once" {
  (input, expected) = each((Fixed.ratio(61, 2), Fixed(35)), (Fixed(20), Fixed(20)))
  var fan = fan_on_its_way_up()
  expect fan.advance(most_scans, 1, input) == expected
}
