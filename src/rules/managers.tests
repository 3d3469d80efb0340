import ../crop { Harvest, Weighing }
import ../helpers { standard_table }

test "only a manager changes a feeding table" {
  role = each(hand_role, manager_role)
  allowed =
    is_allowed(State {}, role, Moment.epoch(), state => state.tables.put("t", standard_table()))
  expect allowed == (role == manager_role)
}

test "only a manager changes a pond's plan or its crop" {
  (role, is_plan) = (each(hand_role, manager_role), each(true, false))
  allowed = is_allowed(farm(), role, Moment.epoch(), state => {
    state.edit_pond(pond => if is_plan {
      pond.plan.limits.min_oxygen = 0
    } else {
      pond.crop = none
    })
  })

  expect allowed == (role == manager_role)
}

test "only a manager stocks or harvests a pond" {
  role = each(hand_role, manager_role)
  now = Moment.epoch()
  stocked = Crop("north", 100_000, 10, now)
  (id, edited) = each(
    ("new", stocked),
    ("c", Crop { ..stocked, stocked: 5 }),
    ("c", Crop { ..stocked, first_weighing: Weighing { weight: 5, at: now } }),
    ("c", Crop { ..stocked, harvest: Harvest { estimated_weight: 10, at: now } }),
  )

  expect is_allowed(farm(), role, now, state => state.crops.put(id, edited))
    == (role == manager_role)
}

test "only a manager records or corrects a catch" {
  (role, is_new) = (each(hand_role, manager_role), each(true, false))
  broken = broken_by(thinned_farm(), role, Moment.epoch(), state => if is_new {
    state.take_out("i", catch_of(20))
  } else {
    state.catches.put("h", Catch { ..catch_of(20), mean_weight_g: 20 })
  })

  rule = "only a manager records or corrects a catch"
  expect if role == manager_role { broken is none } else { broken == rule }
}
