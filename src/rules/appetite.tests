import ../appetite { Appetite }
import ../crop { Finding, Weighing }
import ../helpers { standard_table }

// Saves a check of the trays `delay` after the feeding, along with an edit of the crop.
fn may_follow_trays(delay: Duration, change: fn(edit Crop)) -> Bool {
  now = Moment.epoch() + delay
  broken = broken_by(tested_farm(), manager_role, now, state => {
    state.edit_feeding(feeding => { feeding.trays = feeding.judge_trays([0], "ann", now) })
    state.edit_crop(change)
  })

  expect broken is none or broken == appetite_rule
  broken is none
}

fn may_set_appetite(percent: Appetite, delay: Duration) -> Bool {
  may_follow_trays(delay, crop => { crop.appetite = percent })
}

test "a tray outside its window never raises a ration" {
  expect may_set_appetite(105, 2h) and may_set_appetite(105, 3h)
  expect not may_set_appetite(100.01, 2h - 1ms) and not may_set_appetite(100.01, 3h + 1ms)
  expect may_set_appetite(90, 4h)
}

test "nor does it raise, renew or drop what's kept for the next sample" {
  kept = tested_farm().crop("c").finding else panic("it has one")
  expect may_follow_trays(4h, crop => { crop.finding = Finding { ..kept, appetite: 90 } })

  finding = each(
    some(Finding { ..kept, appetite: 100.01 }),
    some(Finding { ..kept, counts_from: kept.counts_from + 2h }),
    some(Finding { ..kept, weighing: Weighing { ..kept.weighing, weight: 11 } }),
    none,
  )

  delay = each(1h, 2h, 4h)
  expect may_follow_trays(delay, crop => { crop.finding = finding }) == (delay == 2h)
}

test "nor does it bring the faster raise closer" {
  delay = each(1h, 2h, 4h)
  expect may_follow_trays(delay, crop => { crop.empty_run += 1 }) == (delay == 2h)
}

test "the trays of a shortened meal never raise a ration" {
  var before = fed_farm()
  before.edit_feeding(feeding => { feeding.is_shortened = true })
  now = Moment.epoch() + 2h
  expect appetite_rule == broken_by(before, manager_role, now, state => {
    state.edit_feeding(feeding => { feeding.trays = feeding.judge_trays([0], "ann", now) })
    state.edit_crop(crop => { crop.appetite = 105 })
  })
}

test "trays raise a ration only when they're recorded, and never by way of the weight" {
  expect appetite_rule == broken_by(tested_farm(), manager_role, Moment.epoch() + 2h, state => {
    state.edit_crop(crop => { crop.appetite = 105 })
  })

  expect not may_follow_trays(each(2h, 4h), crop => { crop.last_weighing.weight = 11 })
}

test "a sample is recorded, and moves appetite only as far as its weight explains" {
  now = Moment.epoch()
  (is_recorded, appetite) = (each(true, false), each(Appetite(125), Appetite(125.01)))
  broken = broken_by(tested_farm(), hand_role, now, state => {
    if is_recorded { state.samples.put(("c", "s"), sample_of(8)) }
    state.edit_crop(crop => {
      crop = Crop { ..crop.after_sample(8, standard_table(), now), appetite }
    })
  })

  expect if is_recorded and appetite == 125 { broken is none } else { broken == appetite_rule }
}

test "trays that were dropped can't be checked, or raise a ration" {
  var before = fed_farm()
  before.edit_feeding(feeding => { feeding.has_dropped_trays = true })
  (now, appetite) = (Moment.epoch() + 2h, each(Appetite(100), Appetite(105)))
  broken = broken_by(before, manager_role, now, state => {
    state.edit_feeding(feeding => { feeding.trays = feeding.judge_trays([0], "ann", now) })
    state.edit_crop(crop => { crop.appetite = appetite })
  })

  check_rule = "a tray check has its true time, and a final one keeps it"
  expect broken == if appetite > 100 { appetite_rule } else { check_rule }
}

test "a correction gets no more than the figures from inside the window did" {
  (checked, corrected, most) = each((2h, 3h, 105), (2h, 3h + 1ms, 50), (4h, 5h, 50))
  (now, extra) = (Moment.epoch() + corrected, each(0, 1))
  broken = broken_by(checked_farm(checked), manager_role, now, state => {
    state.put_right(0, now)
    state.edit_crop(crop => { crop.appetite = feed_table.Percent.units(most * 100 + extra) })
  })

  expect if extra == 0 { broken is none } else { broken == appetite_rule }
}
