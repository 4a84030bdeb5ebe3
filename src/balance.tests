test "it fades in a straight line, rounded toward 0" {
  sign = each(1, -1)
  var balance = Balance(10 * sign, 4000)
  for expected in [7, 5, 2, 0, 0] {
    balance.fade(1000)
    expect balance.steps == expected * sign
  }
}

test "a time of 0 acts as 1 ms" {
  var balance = Balance(10, 0)
  balance.fade(0)
  expect balance.steps == 10
  balance.fade(1)
  expect balance.steps == 0
}

test "the largest balance fades exactly over the longest time" {
  sign = each(1, -1)
  largest = (i128(1) << 65) * sign
  var balance = Balance(largest, u32.max_value())
  balance.fade(u32.max_value() / 3 * 2)
  expect balance.steps == largest / 3
  balance.fade(u32.max_value())
  expect balance.steps == 0
}

test "one that's 0 leaves no trace, even with time left" {
  var balance = Balance(1, 10_000)
  balance.fade(1)
  expect balance == Balance.zero() and Balance(0, 10_000) == Balance.zero()
}

test "it doesn't matter how time is cut into scans" (
  steps: Steps,
  time_ms: u32,
  scans_ms: List<u16>,
) {
  var often = Balance(steps, time_ms), once = Balance(steps, time_ms), total_ms: u32 = 0
  for elapsed_ms in scans_ms {
    often.fade(elapsed_ms)
    total_ms += elapsed_ms
  }

  once.fade(total_ms)
  expect often == once
}
