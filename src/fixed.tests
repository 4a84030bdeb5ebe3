import /tests/helpers { step }

const largest = Fixed.max_value()
const smallest = Fixed.min_value()

test "ordinary arithmetic is exact" {
  expect Fixed(1).raw == 0x1_0000_0000
  expect Fixed(2).plus(Fixed.ratio(1, 2)) == Fixed.ratio(5, 2)
  expect Fixed(2).minus(Fixed(5)) == Fixed(-3)
  expect Fixed.ratio(3, 2).times(Fixed(-3)) == Fixed.ratio(-9, 2)
  expect Fixed(3).divided_by(Fixed(-4)) == Fixed.ratio(-3, 4)
  expect Fixed(-3).abs() == Fixed(3) and Fixed(3).negated() == Fixed(-3)
  expect Fixed(-3) < Fixed.zero() < step
}

test "every overflow stops at the bound on its own side" {
  expect largest.plus(step) == largest and smallest.plus(smallest) == smallest
  expect smallest.minus(step) == smallest and largest.minus(smallest) == largest
  expect smallest.negated() == largest and smallest.abs() == largest
  expect smallest.times(smallest) == largest and smallest.times(largest) == smallest
  expect largest.divided_by(step) == largest and smallest.divided_by(Fixed(-1)) == largest
  expect Fixed(1 << 31) == largest and Fixed(Int.min_value()) == smallest
  expect Fixed.ratio(Int.min_value(), -1) == largest
  expect largest.to_int(Int.max_value()) == Int.max_value()
  expect largest.to_int(Int.min_value()) == Int.min_value()
}

test "dividing by zero saturates" {
  expect step.divided_by(Fixed.zero()) == largest
  expect step.negated().divided_by(Fixed.zero()) == smallest
  expect Fixed.zero().divided_by(Fixed.zero()) == Fixed.zero()
}

test "results round to the nearest step, and ties go away from zero" {
  expect Fixed.ratio(1, 3).raw == 0x5555_5555 and Fixed.ratio(2, 3).raw == 0xaaaa_aaab
  expect step.times(Fixed.ratio(1, 2)) == step and step.times(Fixed.ratio(-1, 2)) == step.negated()
  expect Fixed.ratio(5, 2).to_int() == 3 and Fixed.ratio(-5, 2).to_int() == -3
}

test "products and quotients agree with the standard library's" (a: Fixed, b: Fixed) {
  bound = if (a.raw < 0) == (b.raw < 0) { largest } else { smallest }
  expect a.times(b).raw == (a.raw.mul_div(b.raw, 1 << 32, :half_up) else bound.raw)
  if b.raw != 0 {
    expect a.divided_by(b).raw == (a.raw.mul_div(1 << 32, b.raw, :half_up) else bound.raw)
  }
}

test "a sensor's counts come back unchanged" (counts: i32, per_unit: i32) {
  if per_unit > 0 {
    expect Fixed.ratio(counts, per_unit).to_int(per_unit) == counts
  }
}

test "it's shown as a decimal" {
  expect "{Fixed(100)} {Fixed.zero()} {Fixed.ratio(-1, 10)}" == "100 0 -0.1"
  expect "{Fixed.ratio(2, 3)} {smallest}" == "0.666666667 -2147483648"
}

test "a number that rounds to 0 is shown without a sign" {
  expect "{step} {Fixed { raw: -1 }} {Fixed { raw: -2 }}" == "0 0 0"
  expect "{Fixed { raw: 3 }} {Fixed { raw: -3 }}" == "0.000000001 -0.000000001"
}

test "rounding for display carries into the whole part" {
  expect "{Fixed(-10).plus(step)} {largest}" == "-10 2147483648"
}

test "what's shown reads back as the nearest billionth" (whole: i32, steps: u32) {
  value = Fixed { raw: Int(whole) * (1 << 32) + steps }
  text = "{value}"
  (before_point, after_point) = text.cut('.')
  fraction = after_point else ""
  billionths = "{before_point}{fraction.pad_end(9, '0')}".to_int() else panic("not a number")

  expect billionths == value.raw.mul_div(1_000_000_000, 1 << 32, :half_up)
  expect text.starts_with("-") == (billionths < 0)
  expect not text.ends_with(".") and not fraction.ends_with("0")
}
