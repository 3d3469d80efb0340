import ../appetite { Appetite }
import ../crop { Harvest }
import ../helpers { no_growth_table, standard_table }

test "every shrimp counts once" {
  broken = broken_by(thinned_farm(), manager_role, Moment.epoch(), state => match each(0..5) {
    0 => state.catches.put("i", catch_of(10))
    1 => state.catches.put("h", catch_of(10.01))
    2 => state.catches.remove("h")
    3 => state.take_out("i", Catch { ..catch_of(10), crop: "other" })
    else => state.edit_crop(crop => { crop.taken -= 1 })
  })

  expect broken == "every shrimp counts once"
}

test "only a catch drops trays, and they stay dropped" {
  (was_dropped, is_caught) = (each(true, false), each(true, false))
  var before = fed_farm()
  before.edit_feeding(feeding => { feeding.has_dropped_trays = was_dropped })
  broken = broken_by(before, manager_role, Moment.epoch(), state => {
    if is_caught { state.take_out("h", catch_of(10)) }
    state.edit_feeding(feeding => { feeding.has_dropped_trays = not was_dropped })
  })

  rule = "only a catch drops trays, and they stay dropped"
  expect if is_caught and not was_dropped { broken is none } else { broken == rule }
}

test "a catch that's corrected drops trays only if it's now of more shrimp" {
  var before = fed_farm()
  before.take_out("h", catch_of(10))
  corrected = each(catch_of(9.99), catch_of(10), catch_of(10.01))
  broken = broken_by(before, manager_role, Moment.epoch(), state => {
    state.catches.put("h", corrected)
    state.edit_crop(crop => { crop.taken = corrected.count() })
    state.edit_feeding(feeding => { feeding.has_dropped_trays = true })
  })

  rule = "only a catch drops trays, and they stay dropped"
  expect if corrected.count() > 1_000 { broken is none } else { broken == rule }
}

test "a weighed harvest has one final catch, and no other crop has any" {
  (finals, is_weighed) = (each(0..3), each(true, false))
  now = Moment.epoch()
  broken = broken_by(farm(), manager_role, now, state => {
    for i in 0..finals {
      state.catches.put("h{i}", Catch { ..catch_of(900), is_final: true })
    }

    state.edit_crop(crop => {
      crop.harvest = Harvest { estimated_weight: 10, at: now, is_weighed }
    })
  })

  rule = "a weighed harvest has one final catch, and no other crop has any"
  is_right = finals == if is_weighed { 1 } else { 0 }
  expect if is_right { broken is none } else { broken == rule }
}

// A fifth of its shrimp are thought dead.
fn farm_with_losses() -> State {
  var state = tested_farm()
  state.edit_crop(crop => { crop.intake = 80 })
  state
}

// Saves all that a route would for a partial catch of 50,000.
fn State.thin(edit self) {
  basis = CatchBasis { catch_id: "h", crop: @crop("c"), rates: standard_table(), samples: 0 }

  @catch_bases.put("c", basis)
  @catches.put("h", catch_of(500))
  @crops.put("c", basis.crop_after(catch_of(500)))
}

test "a catch keeps what it was worked out from" {
  var before = farm_with_losses()
  now = Moment.epoch()
  expect is_allowed(before, manager_role, now, state => state.thin())

  // It can't be made up at the catch, or changed afterward.
  is_caught = each(true, false)
  if is_caught { before.thin() }
  broken = broken_by(before, manager_role, now, state => {
    if not is_caught { state.thin() }
    expect state.catch_bases.update("c", basis => match each(0..4) {
      0 => basis.catch_id = "other"
      1 => basis.crop.appetite = 200
      2 => basis.rates = no_growth_table()
      else => basis.samples = 1
    })
  })

  expect broken == "a catch keeps what it was worked out from"
}

test "a catch that's corrected in time counts afresh, and gives back no more than it took" {
  var before = farm_with_losses()
  before.thin()
  (appetite, is_sampled) = (each(Appetite(75), Appetite(100), Appetite(100.01)), each(true, false))
  if is_sampled { before.samples.put(("c", "s"), sample_of(10)) }
  broken = broken_by(before, manager_role, Moment.epoch(), state => {
    state.catches.put("h", catch_of(0))
    state.crops.put(
      "c",
      if appetite == 75 {
        Crop { ..before.crop("c"), taken: 0 }
      } else {
        Crop { ..farm_with_losses().crop("c"), appetite }
      },
    )
  })

  if appetite == if is_sampled { 75 } else { 100 } {
    expect broken is none
  } else {
    expect broken
      == if appetite == 75 {
        "a catch that's corrected in time counts afresh"
      } else {
        appetite_rule
      }
  }
}
