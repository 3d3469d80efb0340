const whole_ration = Portion { feed: Ledger(1_000) }

test "the more that's left on average, the deeper the cut" {
  timing = each(Timing.on_time, Timing.disturbed, Timing.late)
  expect change_for(timing, [0, 1], whole_ration) == 0
  expect change_for(timing, [0, 20], whole_ration) == 0
  expect change_for(timing, [0, 21], whole_ration) == -10
  expect change_for(timing, [25], whole_ration) == -10
  expect change_for(timing, [26], whole_ration) == -25
  expect change_for(timing, [100, 0], whole_ration) == -25
  expect change_for(timing, [51], whole_ration) == -50
}

test "empty trays raise the ration only when they're on time" {
  timing = each(Timing.all)
  expect change_for(timing, [0, 0, 0], whole_ration) == if timing is :on_time { 5 } else { 0 }
}

test "empty trays don't raise a ration that mostly never went in" {
  spilled_g = each(100, 101)
  feed = whole_ration.feed.with_unused(0, spilled_g) else panic("that much was issued")
  expect change_for(:on_time, [0], Portion { feed }) == if spilled_g == 100 { 5 } else { 0 }
}

test "full trays say nothing while the shrimp are still eating" {
  expect change_for(:early, [100], whole_ration) == 0
}

test "a shortened meal's trays can cut the ration, but not raise it" {
  shortened = Portion { ..whole_ration, is_shortened: true }
  expect change_for(:on_time, [0], shortened) == 0
  expect change_for(:on_time, [25], shortened) == -10
}
