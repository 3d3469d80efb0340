expect changed(100, 5) == 105 and changed(80, -25) == 60 and changed(33.33, 0) == 33.33

test "appetite stays within its bounds, and can leave either" {
  expect changed(199, 5) == 200 and changed(200, -10) == 180
  expect changed(6, -50) == 5 and changed(5, 5) == 5.25
}

test "a hurried raise shows as 20 only if it's a full one" {
  expect changed(83.33, 5, 5) == 99.99 and percent_asked_for(83.33, 5, 5) == 20
  expect changed(83.5, 5, 5) == 100 and percent_asked_for(83.5, 5, 5) == 19
  expect changed(98, 5, 5) == 102.9 and percent_asked_for(98, 5, 5) == 5
  expect changed(200, 5, 5) == 200 and percent_asked_for(200, 5, 5) == 5
  expect changed(50, 5, 4) == 52.5 and percent_asked_for(50, 5, 4) == 5
}

test "intake moves an eighth of the way to what was eaten" {
  expect intake_after_meal(100, 100, Ledger(1_000), [0, 0]) == 100
  expect intake_after_meal(100, 100, Ledger(1_000), [60, 100]) == 90
  expect intake_after_meal(100, 180, Ledger(1_000), [0]) == 110
}
