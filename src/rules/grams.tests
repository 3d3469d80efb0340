test "feed that was issued stays on the books" {
  var before = farm()
  before.feedings.put("f", breakfast())
  now = Moment.epoch()
  spilled = breakfast().feed.with_unused(0, 100) else panic("that much was issued")
  expect is_allowed(before, hand_role, now, state => state.feedings.put("f", Feeding {
    ..breakfast(),
    feed: spilled,
  }))

  rule = "feed that was issued stays on the books"
  expect broken_by(before, manager_role, now, state => state.feedings.remove("f")) == rule

  edited = each(Feeding { ..breakfast(), feed: Ledger(900) }, Feeding { ..breakfast(), crop: "d" })
  expect broken_by(before, manager_role, now, state => state.feedings.put("f", edited)) == rule
}

test "only its hand or a manager accounts for feed" {
  (role, by) = (each(hand_role, manager_role), each("ann", "bo"))
  var before = fed_farm()
  before.edit_feeding(feeding => { feeding.by = by })
  allowed = is_allowed(before, role, Moment.epoch(), state => state.edit_feeding(feeding => {
    feeding.feed = feeding.feed.with_unused(100, 0) else panic("that much was issued")
  }))

  expect allowed == (role == manager_role or by == "ann")
}
