import ../helpers { meals_at, standard_plan }
import ../shares { Shares }

test "a crop's latest feeding is its newest" {
  var before = fed_farm()
  now = Moment.epoch() + 12h
  before.give_meal("g", now)
  id: Text? = each(none, some("f"), some("unknown"))
  broken = broken_by(before, manager_role, now, state => {
    state.edit_crop(crop => { crop.last_feeding = id })
  })

  expect broken == "a crop's latest feeding is its newest"
}

test "each feeding uses up a meal that was due" {
  rule = "each feeding uses up a meal that was due"
  now = Moment.epoch() + 20m
  var moved = fed_farm(), emptied = farm()
  moved.edit_pond(pond => { pond.plan.meals = meals_at(["00:10", "12:00"]) })
  emptied.edit_pond(pond => { pond.crop = none })
  before = each(fed_farm(), moved, emptied)
  expect broken_by(before, hand_role, now, state => state.give_meal("g", now)) == rule

  expect is_allowed(farm(), hand_role, now, state => state.give_meal("f", now))
  expect rule == broken_by(farm(), hand_role, now, state => {
    for id in ["f", "g"] { state.give_meal(id, now) }
  })

  expect rule == broken_by(farm(), hand_role, now, state => {
    state.give_meal("f", now)
    state.edit_pond(pond => if each(true, false) {
      pond.last_meal = none
    } else {
      pond.shares = Shares()
    })
  })
}

test "a pond keeps its last meal until the next one" {
  rule = "a pond keeps its last meal until the next one"
  now = Moment.epoch()
  expect broken_by(fed_farm(), manager_role, now, state => state.ponds.remove("north")) == rule

  last_meal = each(none, some(meals_at(["12:00"]).serve(now - 12h, now - 12h)))
  expect rule == broken_by(fed_farm(), manager_role, now, state => {
    state.edit_pond(pond => { pond.last_meal = last_meal })
  })
}

test "a share that was drawn stays drawn" {
  now = Moment.epoch()
  drawn = each(Shares(), Shares().after_meal(standard_plan().meals, now))
  broken = broken_by(fed_farm(), manager_role, now, state => {
    state.edit_pond(pond => { pond.shares = drawn })
  })

  expect broken == "a share that was drawn stays drawn"
}

// Each of these differs from breakfast in something that a feeding has to get right.
fn misrecorded_breakfast() -> Feeding {
  right = breakfast()
  each(
    Feeding { ..right, at: right.at - 1ms },
    Feeding { ..right, by: "bo" },
    Feeding { ..right, is_shortened: true },
    Feeding { ..right, reading: reading_of(7) },
    Feeding { ..right, trays_open: right.trays_open - 1ms },
    Feeding { ..right, trays_close: right.trays_close + 1ms },
  )
}

test "a feeding follows the plan, and keeps its window" {
  before = each(farm(), fed_farm())
  wrong = misrecorded_breakfast()
  broken = broken_by(before, manager_role, Moment.epoch(), state => {
    if not state.feedings.has("f") { state.give_meal("f", Moment.epoch()) }
    state.feedings.put("f", wrong)
  })

  expect broken == "a feeding follows the plan, and keeps its window"
}

test "a new feeding is for the crop's ration, and its trays haven't been checked" {
  wrong = each(
    Feeding { ..breakfast(), feed: Ledger(20_001) },
    Feeding { ..breakfast(), has_dropped_trays: true },
    Feeding { ..breakfast(), trays: check_of(:on_time, 0s) },
  )

  broken = broken_by(farm(), manager_role, Moment.epoch(), state => {
    state.give_meal("f", Moment.epoch())
    state.feedings.put("f", wrong)
  })

  expect broken == "a feeding follows the plan, and keeps its window"
}
