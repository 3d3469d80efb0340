import ./appetite { Appetite, EmptyRun }
import ./feed_table { ShrimpWeight }
import ./helpers { feeding_at, standard_table }
import ./ration { ration_g }
import ./shares { whole_day }
import ./trays { Leftover, Timing }

const fed_at = Moment.epoch()
const closes = fed_at + 150m
const stocked = Crop("north", 100_000, 10, fed_at)

fn first_check(crop: Crop, timing: Timing, left: Leftover) -> Recount {
  var feeding = feeding_at(fed_at)
  if timing is :disturbed { feeding.trays = feeding.judge_trays([90], "hal", fed_at) }
  check =
    feeding.judge_trays([left], "hal", if timing is :late { closes + 1m } else { closes - 9m })
  Recount {
    crop: crop.after_trays(check, feeding.portion(), standard_table()),
    check: crop.recorded(check),
    basis: CheckBasis(crop, feeding, standard_table(), 0, [left]),
  }
}

fn Recount.then(self, left: Leftover, now: Moment) -> Recount {
  @basis.put_right(@crop, feeding_at(fed_at), @check, [left], now)
}

// It has had a fair test, and has been weighed since.
fn crop_with(appetite: Appetite, empty_run: EmptyRun) -> Crop {
  tested = first_check(Crop { ..stocked, appetite }, :on_time, 20).crop
  Crop { ..tested.after_sample(12, standard_table(), fed_at), empty_run }
}

test "a check that's put right in its window ends as if it had been right at first" (
  appetite: Appetite,
  empty_run: EmptyRun,
  first: Leftover,
  between: List<Leftover>,
  last: Leftover,
) {
  (timing, right) = (each(Timing.on_time, Timing.disturbed), each(last, 0))
  crop = crop_with(appetite, empty_run)
  var state = first_check(crop, timing, first)
  for left in between { state = state.then(left, closes) }
  state = state.then(right, closes)

  expected = first_check(crop, timing, right)
  expect state.crop == expected.crop
  expect state.check == Check { ..expected.check, corrected_at: closes }
}

test "after the window, figures can cut the ration, but get no more than the timely ones did" (
  appetite: Appetite,
  empty_run: EmptyRun,
  anything: Leftover,
  later: List<Leftover>,
) {
  (timing, timely) = (each(Timing.on_time, Timing.disturbed, Timing.late), each(anything, 0, 5))
  crop = crop_with(appetite, empty_run)
  var state = if timing is :late {
    first_check(crop, timing, timely)
  } else {
    first_check(crop, timing, 40).then(timely, closes)
  }

  for left in later + [0] {
    state = state.then(left, if timing is :late { closes + 1h } else { closes + 1ms })
    fuller = first_check(crop, timing, max(left, timely))
    expect state.crop == fuller.crop
    expect state.check.change_percent == fuller.check.change_percent
    expect state.check.left_percent == [left]
  }
}

type PercentCaught = Int where 1 <= it <= 99
type Event = sample(ShrimpWeight) | trays(Timing, Leftover)

fn after_event(crop: Crop, event: Event) -> Crop {
  match event {
    :sample(weight) => crop.after_sample(weight, standard_table(), closes)
    :trays(timing, left) => first_check(crop, timing, left).crop
  }
}

fn thinned(crop: Crop, percent: PercentCaught) -> Crop {
  crop.after_partial_catch(crop.head_count() * percent / 100, standard_table(), closes)
}

fn daily_g(crop: Crop) -> Int { ration_g(crop, standard_table(), whole_day, closes) }

test "figures from after the window never get a pond more feed, even after samples and catches" (
  appetite: Appetite,
  empty_run: EmptyRun,
  first: Leftover,
  later: List<Leftovers>,
  events: List<Event>,
  catches: List<PercentCaught>,
  last_events: List<Event>,
) {
  timing = each(Timing.on_time, Timing.disturbed, Timing.late)
  var state = first_check(crop_with(appetite, empty_run), timing, first)
  var alone = copy state.crop
  for left in later {
    state = state.basis.put_right(state.crop, feeding_at(fed_at), state.check, left, closes + 1h)
    expect daily_g(state.crop) <= daily_g(alone)
    expect state.crop.likely_survival() <= alone.likely_survival()
  }

  for event in events {
    (state.crop, alone) = (after_event(state.crop, event), after_event(alone, event))
    expect daily_g(state.crop) <= daily_g(alone)
  }

  for percent in catches {
    (state.crop, alone) = (thinned(state.crop, percent), thinned(alone, percent))
    expect daily_g(state.crop) <= daily_g(alone)
  }

  for event in last_events {
    (state.crop, alone) = (after_event(state.crop, event), after_event(alone, event))
    expect daily_g(state.crop) <= daily_g(alone)
  }
}

// This is the one exception to rule 2 in NOTES.md.
test "but with a sample between two catches, rounding can favor figures that are barely fuller" {
  others = List.filled(49, Leftover(15))
  first = first_check(stocked, :on_time, 0)
  state = first.basis.put_right(first.crop, feeding_at(fed_at), first.check, others + [5], closes)
  right =
    state.basis.put_right(state.crop, feeding_at(fed_at), state.check, others + [6], closes + 1h)
  appetites = [state.crop, right.crop].map(crop => {
    thinned(after_event(thinned(crop, 48), :sample(42)), 21).appetite
  })

  expect appetites == [18.25, 18.26]
}

test "a catch that was corrected since the check stays corrected" {
  var state = first_check(Crop { ..stocked, taken: 6_000 }, :on_time, 80)
  state.crop.taken = 3_000
  expect state.then(8, closes).crop.head_count() == 97_000
}

test "the same figures again change nothing, even if the clock has been set back" {
  (first, left) = (each(0, 5, 80), each(0, 5, 80))
  (now, again) = (each(closes, closes + 1h), each(closes, closes + 1h))
  state = first_check(stocked, :on_time, first).then(left, now)
  expect state.then(left, again).crop == state.crop
}

test "a late check's cut stays, even if the clock has been set back into its window" {
  late = first_check(stocked, :late, 80)
  expect late.then(0, closes).crop == late.crop
}
