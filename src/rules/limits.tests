import ../helpers { standard_plan, standard_table }

test "there are at most 1,000 tables" {
  count = each(1_000, 1_001)
  allowed = is_allowed(State {}, manager_role, Moment.epoch(), state => {
    for i in 0..count { state.tables.put("t{i}", standard_table()) }
  })

  expect allowed == (count == 1_000)
}

test "there are at most 1,000 ponds" {
  count = each(1_000, 1_001)
  allowed = is_allowed(farm(), manager_role, Moment.epoch(), state => {
    for i in 1..count { state.ponds.put("p{i}", Pond { plan: standard_plan() }) }
  })

  expect allowed == (count == 1_000)
}

test "a crop has at most 10,000 samples" {
  count = each(10_000, 10_001)
  (now, netted) = (Moment.epoch(), sample_of(9))
  allowed = is_allowed(farm(), hand_role, now, state => {
    for i in 0..count { state.samples.put(("c", "{i}"), netted) }
  })

  expect allowed == (count == 10_000)
}
