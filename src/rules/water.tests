import ../water { Reading }

fn may_feed(reading: Reading?, age: Duration) -> Bool {
  var before = farm()
  before.edit_pond(pond => { pond.reading = reading })
  now = Moment.epoch() + age
  broken = broken_by(before, manager_role, now, state => state.give_meal("f", now))
  expect broken is none or broken == "a pond outside its limits gets no feed"
  broken is none
}

test "a pond below its oxygen limit gets no feed, even from a manager" {
  expect may_feed(reading_of(4), 30m)
  expect not may_feed(reading_of(3.99), 0s)
  expect not may_feed(reading_of(6), 31m)
  expect not may_feed(none, 0s)
  expect not may_feed(reading_of(6), -1ms)
}

test "nor does one that's too cold or too hot" {
  expect may_feed(reading_of(6, 24), 0s) and may_feed(reading_of(6, 33), 0s)
  expect not may_feed(reading_of(6, 23.99), 0s) and not may_feed(reading_of(6, 33.01), 0s)
}

test "a feeding can't bring its own reading, or its own limit" {
  var before = farm()
  before.edit_pond(pond => { pond.reading = reading_of(2) })
  is_forged = each(true, false)
  broken = broken_by(before, manager_role, Moment.epoch(), state => {
    state.edit_pond(pond => {
      if is_forged { pond.reading = reading_of(6) } else { pond.plan.limits.min_oxygen = 0 }
    })

    state.give_meal("f", Moment.epoch())
  })

  expect broken == "a pond outside its limits gets no feed"
}

test "only a new test replaces a pond's reading" {
  rule = "only a new test replaces a pond's reading"
  now = Moment.epoch() + 1h
  fresh = Reading(2, 28, now, "ann")
  expect is_allowed(farm(), hand_role, now, state => state.edit_pond(pond => {
    pond.reading = fresh
  }))

  expect rule == broken_by(farm(), manager_role, now, state => state.edit_pond(pond => {
    pond.reading = fresh
    pond.crop = none
  }))

  reading = each(
    none,
    some(Reading(6, 28, now - 1ms, "ann")),
    some(Reading(6, 28, now + 1ms, "ann")),
    some(Reading(6, 28, now, "bo")),
  )

  expect rule == broken_by(farm(), manager_role, now, state => {
    state.edit_pond(pond => { pond.reading = reading })
  })
}
