const limits = Limits { min_oxygen: 4, min_celsius: 24, max_celsius: 33 }

fn judged(oxygen: Oxygen, celsius: Celsius, age: Duration = 0s) -> Condition {
  at = Moment.epoch()
  condition(limits, Reading { oxygen, celsius, at, by: "hal" }, at + age)
}

test "a value on a limit is within it" {
  expect judged(4, 24) == :fit and judged(4, 33) == :fit
  expect judged(3.99, 28) == :low_oxygen
  expect judged(6, 23.99) == :too_cold
  expect judged(6, 33.01) == :too_hot
}

test "low oxygen is reported ahead of the temperature" { expect judged(1, 40) == :low_oxygen }

test "a reading counts for half an hour" {
  expect condition(limits, none, Moment.epoch()) == :untested
  expect judged(6, 28, 30m) == :fit
  expect judged(6, 28, 30m + 1ms) == :untested
  expect judged(6, 28, -1ms) == :untested
}
