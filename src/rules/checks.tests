import ../helpers { no_growth_table }

fn may_save_check(earlier: trays.Check?, later: trays.Check?, delay: Duration) -> Bool {
  var before = fed_farm()
  before.edit_feeding(feeding => { feeding.trays = earlier })
  broken = broken_by(before, manager_role, Moment.epoch() + delay, state => {
    state.edit_feeding(feeding => { feeding.trays = later })
  })

  expect broken is none or broken == "a tray check has its true time, and a final one keeps it"
  broken is none
}

test "a tray check has its true time" {
  (delay, first, after_early) = each(
    (2h - 1ms, trays.Timing.early, trays.Timing.early),
    (2h, trays.Timing.on_time, trays.Timing.disturbed),
    (3h, trays.Timing.on_time, trays.Timing.disturbed),
    (3h + 1ms, trays.Timing.late, trays.Timing.late),
  )

  timing = each(trays.Timing.all)
  expect may_save_check(none, check_of(timing, delay), delay) == (timing == first)
  expect may_save_check(check_of(:early, 1h), check_of(timing, delay), delay)
    == (timing == after_early)
  expect may_save_check(none, check_of(first, delay, 5), delay) == (first is :on_time)
  expect not may_save_check(none, check_of(first, delay - 1ms), delay)
}

test "no new check replaces a final one, and no check is erased" {
  timing = each(trays.Timing.all)
  expect may_save_check(check_of(timing, 2h), check_of(:late, 4h), 4h) == (timing is :early)
  expect not may_save_check(check_of(timing, 2h), none, 4h)
}

fn State.edit_basis(edit self, change: fn(edit CheckBasis)) {
  expect @check_bases.update("north", change)
}

const basis_rule = "a tray check keeps what it was worked out from"

fn falsify(edit basis: CheckBasis) {
  match each(0..6) {
    0 => basis.crop.appetite = 200
    1 => basis.feed = Ledger(1)
    2 => basis.is_shortened = true
    3 => basis.rates = no_growth_table()
    4 => basis.samples = 1
    else => basis.timely_left = [0]
  }
}

test "a tray check keeps what it was worked out from" {
  (early, now) = (Moment.epoch() + 1h, Moment.epoch() + 2h)
  expect is_allowed(fed_farm(), hand_role, now, state => state.check_trays(80, now))
  expect broken_by(fed_farm(), hand_role, early, state => state.check_trays(80, early))
    == basis_rule

  // It can't be made up at the check, or changed afterward.
  var before = fed_farm()
  is_checked = each(true, false)
  if is_checked { before.check_trays(80, now) }
  expect basis_rule == broken_by(before, manager_role, now, state => {
    if not is_checked { state.check_trays(80, now) }
    state.edit_basis(basis => falsify(edit basis))
  })
}

test "a tray check is saved under its sender's name" {
  (by, delay, is_second) = (each("ann", "bo"), each(1h, 2h, 4h), each(true, false))
  now = Moment.epoch() + delay
  var before = fed_farm()
  before.edit_feeding(feeding => {
    feeding.by = "bo"
    if is_second {
      feeding.trays = feeding.judge_trays([90], "bo", Moment.epoch())
    }
  })

  broken = broken_by(before, each(hand_role, manager_role), now, state => {
    state.edit_feeding(feeding => { feeding.trays = feeding.judge_trays([5], by, now) })
  })

  rule = "a tray check is saved under its sender's name"
  expect if by == "ann" { broken is none } else { broken == rule }
}

test "only its hand or a manager puts a check right" {
  (role, by, now) = (each(hand_role, manager_role), each("ann", "bo"), Moment.epoch() + 3h)
  broken = broken_by(checked_farm(2h, by), role, now, state => state.put_right(0, now))
  rule = "only its hand or a manager puts a check right"
  expect if role == manager_role or by == "ann" { broken is none } else { broken == rule }
}

test "a check that's put right keeps its time, hand and timing, and says when that was" {
  earlier = check_of(:late, 4h)
  right = trays.Check { ..earlier, left_percent: [5], corrected_at: Moment.epoch() + 5h }
  wrong = each(
    trays.Check { ..right, at: Moment.epoch() + 5h },
    trays.Check { ..right, by: "bo" },
    trays.Check { ..right, timing: :on_time },
    trays.Check { ..right, change_percent: 5 },
    trays.Check { ..right, corrected_at: none },
    trays.Check { ..right, corrected_at: Moment.epoch() + 3h },
  )

  expect not may_save_check(earlier, wrong, 5h)
}

test "figures from after the window can't be passed off as timely" {
  // In the second, the clock has been set back since a late check.
  (checked, corrected) = each((2h, 3h + 1ms), (4h, 3h))
  now = Moment.epoch() + corrected
  expect basis_rule == broken_by(checked_farm(checked), manager_role, now, state => {
    state.edit_basis(basis => { basis.timely_left = [0] })
    state.put_right(0, now)
  })
}

test "a meal's trays count once" {
  now = Moment.epoch() + 3h
  broken = broken_by(checked_farm(), manager_role, now, state => {
    state.put_right(60, now)
    state.edit_crop(crop => if each(true, false) { crop.appetite = 25 } else { crop.intake = 85 })
  })

  expect broken == "a meal's trays count once"
}

test "the same figures again leave the crop as it was" {
  now = Moment.epoch() + 3h
  var before = checked_farm()
  expect is_allowed(before, hand_role, now, state => state.put_right(80, now))

  // An earlier release may have counted those figures differently.
  before.edit_crop(crop => { crop.appetite = 100 })
  expect is_allowed(before, hand_role, now, state => state.put_right(80, now))

  broken = broken_by(before, hand_role, now, state => {
    state.put_right(80, now)
    state.edit_crop(crop => { crop.appetite = 50 })
  })

  expect broken == "the same figures again leave the crop as it was"
}
