const limits = Limits { min_oxygen: 4, min_celsius: 24, max_celsius: 33 }

fn judged(oxygen: Oxygen, celsius: Celsius, age: Duration = 0s) -> Condition {
  at = Moment.epoch()
  condition(limits, Reading { oxygen, celsius, at, by: "hal" }, at + age)
}

test "a value on a limit is within it" {
  expect judged(4, 24) == :fit and judged(4, 33) == :fit
  expect judged(3.99, 28) == :low_oxygen
  expect judged(6, 23.99) == :too_cold
  expect judged(6, 33.01) == :too_hot
}

test "low oxygen is reported ahead of the temperature" { expect judged(1, 40) == :low_oxygen }

test "a reading counts for half an hour" {
  expect condition(limits, none, Moment.epoch()) == :untested
  expect judged(6, 28, 30m) == :fit
  expect judged(6, 28, 30m + 1ms) == :untested
  expect judged(6, 28, -1ms) == :untested
}

test "good oxygen is odd for half an hour after a low reading, or if the clock was set back" {
  at = Moment.epoch()
  low = Reading { oxygen: 3.99, celsius: 28, at, by: "hal" }
  expect is_odd(limits, low, 4, at + 30m) and not is_odd(limits, low, 4, at + 30m + 1ms)
  expect is_odd(limits, low, 4, at - 1h)
  expect not is_odd(limits, low, 3.99, at)
  expect not is_odd(limits, Reading { ..low, oxygen: 4 }, 6, at)
}
