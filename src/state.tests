// What the tests in rules/ share. They break each rule on purpose. The routes never do, so nothing
// else would notice if a rule were weakened or removed.
import ./crop { Finding }
import ./helpers { feeding_at, meals_at, standard_plan, standard_table }
import ./water { Reading }

const hand_role = 0
const appetite_rule = "only timely trays, a correction or a sample raises appetite"

// Returns the name of the first rule that the edit breaks, so that one rule can't cover for
// another.
fn broken_by(before: State, role: Int, now: Moment, make_edit: fn(edit State)) -> Text? {
  var after = copy before, tx = saved_state.fake_tx("ann", now, role: role)
  make_edit(edit after)
  saved_state.run_rules(before, after, edit tx)
  tx.broken_rule.map(rule => "{rule.text()}")
}

fn is_allowed(before: State, role: Int, now: Moment, make_edit: fn(edit State)) -> Bool {
  broken_by(before, role, now, make_edit) is none
}

fn farm() -> State {
  var state = State {}
  state.tables.put("standard", standard_table())
  var plan = standard_plan()
  plan.meals = meals_at(["00:00", "12:00"])
  plan.tray_window.closes_after_minutes = 180
  state.ponds.put("north", Pond { plan, reading: reading_of(6), crop: "c" })
  state.crops.put("c", Crop("north", 100_000, 10, Moment.epoch()))
  state
}

fn reading_of(oxygen: water.Oxygen, celsius: water.Celsius = 28) -> Reading {
  Reading(oxygen, celsius, Moment.epoch(), "ann")
}

// The farm's first meal, as ann gives it.
fn breakfast() -> Feeding {
  Feeding {
    ..feeding_at(Moment.epoch()),
    by: "ann",
    reading: reading_of(6),
    feed: Ledger(20_000),
    trays_close: Moment.epoch() + 3h,
  }
}

fn State.edit_pond(edit self, change: fn(edit Pond)) { expect @ponds.update("north", change) }
fn State.edit_crop(edit self, change: fn(edit Crop)) { expect @crops.update("c", change) }
fn State.edit_feeding(edit self, change: fn(edit Feeding)) { expect @feedings.update("f", change) }

// Saves all that a route would for a feeding, but without asking whether it may.
fn State.give_meal(edit self, id: Str, now: Moment) {
  reading = @ponds.get("north")?.reading else reading_of(6)
  @feedings.put(id, Feeding {
    ..breakfast(),
    at: now,
    reading,
    trays_open: now + 2h,
    trays_close: now + 3h,
  })

  @edit_crop(crop => { crop.last_feeding = id })
  @edit_pond(pond => {
    pond = pond.after_meal(pond.plan.meals.latest_meal(now), now)
  })
}

fn fed_farm() -> State {
  var state = farm()
  state.give_meal("f", Moment.epoch())
  state
}

// The crop has had a fair test, and has been fed again since.
fn tested_farm() -> State {
  var state = fed_farm()
  state.edit_crop(crop => {
    crop.finding = Finding {
      counts_from: Moment.epoch(),
      weighing: crop.last_weighing,
      appetite: 100,
      intake: 100,
    }
  })

  state
}

fn sample_of(weight: feed_table.ShrimpWeight) -> Sample {
  Sample {
    at: Moment.epoch(),
    by: "ann",
    count: 1,
    total_g: weight,
    mean_weight_g: weight,
    estimated_weight_g: 10,
  }
}

fn check_of(
  timing: trays.Timing,
  delay: Duration,
  change_percent: trays.Change = 0,
) -> trays.Check {
  trays.Check { at: Moment.epoch() + delay, by: "ann", left_percent: [0], timing, change_percent }
}

fn catch_of(total_kg: catching.CatchWeight) -> Catch {
  Catch { crop: "c", at: Moment.epoch(), by: "ann", total_kg, mean_weight_g: 10 }
}

fn State.take_out(edit self, id: Str, haul: Catch) {
  @catches.put(id, haul)
  @edit_crop(crop => { crop.taken += haul.count() })
}

// A thousand of its shrimp have been caught.
fn thinned_farm() -> State {
  var state = farm()
  state.take_out("h", catch_of(10))
  state
}

// Saves all that a route would for a check of breakfast's trays.
fn State.check_trays(edit self, left: trays.Leftover, now: Moment, by: Str = "ann") {
  (crop, fed) = (@crop("c"), breakfast())
  check = fed.judge_trays([left], by, now)
  @crops.put("c", crop.after_trays(check, fed.portion(), standard_table()))
  @edit_feeding(feeding => { feeding.trays = check })
  @check_bases.put("north", CheckBasis(crop, fed, standard_table(), 0, [left]))
}

// Breakfast's trays were checked `delay` after it, and were mostly full.
fn checked_farm(delay: Duration = 2h, by: Str = "ann") -> State {
  var state = fed_farm()
  state.check_trays(80, Moment.epoch() + delay, by)
  state
}

// Saves all that a route would to put that check right, but without asking whether it may.
fn State.put_right(edit self, left: trays.Leftover, now: Moment) {
  basis = @check_bases.get("north") else panic("it's there")
  fed = @feedings.get("f") else panic("so is this")
  right = basis.put_right(@crop("c"), fed, fed.trays else panic("it was checked"), [left], now)
  @crops.put("c", right.crop)
  @edit_feeding(feeding => { feeding.trays = right.check })
  @check_bases.put("north", right.basis)
}

test "a crop stays in its pond" {
  rule = "a crop stays in its pond"
  now = Moment.epoch()
  expect broken_by(farm(), manager_role, now, state => state.crops.remove("c")) == rule
  expect rule == broken_by(farm(), manager_role, now, state => {
    state.edit_crop(crop => { crop.pond = "south" })
  })
}
