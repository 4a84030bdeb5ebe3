test "limits clamp at both ends" {
  limits = Limits { low: Fixed(-1), high: Fixed(5) }
  expect limits.clamp(Fixed(-2)) == Fixed(-1) and limits.clamp(Fixed(6)) == Fixed(5)
  expect limits.clamp(Fixed(3)) == Fixed(3)
}

test "the widest limits change nothing" (value: Fixed) {
  expect Limits.widest().clamp(value) == value
}

expect Limits.of(Fixed(1), Fixed(1)) is not none
expect Limits.of(Fixed(1), Fixed(0)) is none
