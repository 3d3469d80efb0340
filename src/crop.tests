import ./feed_table { Grams }
import ./helpers { standard_plan, standard_table }
import ./ledger { Ledger }
import ./ration { ration_g }
import ./shares
import ./trays { Leftovers, Portion, Timing }

const start = Moment.epoch()
const stocked = Crop("north", 100_000, 10, start)

fn Crop.checked(
  self,
  left: Leftovers,
  timing: Timing = :on_time,
  is_shortened: Bool = false,
) -> Crop {
  portion = Portion { feed: Ledger(1_000), is_shortened }
  change_percent = trays.change_for(timing, left, portion)
  @after_trays(
    trays.Check { at: start, by: "hal", left_percent: left, timing, change_percent },
    portion,
    standard_table(),
  )
}

fn Crop.weighed(self, weight: ShrimpWeight, at: Moment = start) -> Crop {
  @after_sample(weight, standard_table(), at)
}

fn Crop.ration(self) -> Int {
  ration_g(self, standard_table(), shares.full_share(standard_plan().meals), start)
}

test "a sample is wanted once appetite is a fifth above or below what the weight explains" {
  expect not Crop { ..stocked, appetite: 119.99 }.needs_sample(none, start)
  expect not Crop { ..stocked, appetite: 80.01 }.needs_sample(none, start)
  expect Crop { ..stocked, appetite: 120 }.needs_sample(none, start)
  expect Crop { ..stocked, appetite: 80 }.needs_sample(none, start)
}

test "a sample answers the request, until appetite moves as far again" {
  answered = stocked.checked([30]).weighed(10)
  expect answered.appetite == 75 and not answered.needs_sample(none, start)
  expect not answered.checked([20]).needs_sample(none, start)
  expect answered.checked([30]).needs_sample(none, start)
}

test "a request waits until a day after the last sample, if it still stands" {
  cut = stocked.weighed(10).checked([20]).checked([20]).checked([20])
  expect not cut.needs_sample(start, start + 24h - 1ms) and cut.needs_sample(start, start + 24h)
  expect not cut.checked([0]).checked([0]).needs_sample(start, start + 24h)
}

test "smaller shrimp explain a small appetite" {
  expect stocked.checked([30]).weighed(7.5).appetite == 100
}

test "heavier shrimp that eat the same must be fewer" {
  expect stocked.checked([0]).weighed(12.5).intake == 80
}

test "without recent trays to go by, the ration follows the table at the new weight" {
  expect stocked.weighed(7.5).ration() == 7_500
  expect stocked.checked([0], :late).weighed(7.5).ration() == 7_500
  expect stocked.checked([5]).weighed(7.5, start + 49h).appetite == 100
}

test "a shortened meal says nothing of survival, and leaves no finding for a sample" {
  expect stocked.checked([each(0, 5)], is_shortened: true) == stocked
}

test "weighing again puts a mistyped sample right" {
  mistake = each(ShrimpWeight(0.01), ShrimpWeight(1), ShrimpWeight(100))
  expect stocked.checked([5]).weighed(mistake).weighed(10).ration() == 10_000
  expect stocked.weighed(mistake).weighed(10).ration() == 10_000
}

test "a sample keeps the trays' finding for a day, and then the ration follows the table" {
  sampled = stocked.checked([5]).weighed(8, start + 47h)
  expect sampled.appetite == 127.5
  expect sampled.weighed(10.4, start + 71h).appetite == 100
  expect sampled.weighed(10.4, start + 71h + 1ms).appetite == 127.5
  expect stocked.checked([5]).weighed(10, start + 1h).weighed(8, start + 49h).appetite == 100
}

test "a sample doesn't undo a cut by late trays" {
  expect stocked.checked([5]).checked([60], :late).weighed(10).ration() == 5_000
}

test "nor does it undo one that was made with appetite at its ceiling" {
  cut = stocked.checked([5]).weighed(2).checked([60], :late)
  expect cut.ration() == 3_000 and cut.weighed(2).ration() == 3_000
  expect cut.weighed(2).weighed(2).ration() == 3_000
}

test "a sample cuts a ration that's over twice the table's for the measured weight" {
  expect stocked.checked([0]).weighed(5).ration() == 10_000
}

type Milligrams = Int where 5_000 <= it <= 60_000

test "a sample leaves the ration that the trays have set" (
  left: trays.Leftover,
  found: Milligrams,
) {
  before = stocked.checked([left])
  after = before.weighed(Grams.units(found))

  ceiling = 2 * stocked.weighed(Grams.units(found)).ration()
  expected = min(before.ration(), ceiling)

  // Appetite is rounded down to a hundredth of a percent, which is under 4 g at these weights.
  expect expected - 4 <= after.ration() <= expected
}

table Seen  | left_percent: trays.Leftover | factor: F64 {
  empty     | 0                            | 1.05
  little    | 5                            | 1.0
  some_left | 20                           | 0.9
  much      | 40                           | 0.75
  most      | 60                           | 0.5
}

test "at any appetite, a sample is wanted once trays have asked for a fifth more or less" (
  anywhere: Appetite,
  meals: List<Seen>,
) {
  appetite = each(anywhere, Appetite(5), Appetite(180), Appetite(200))
  var crop = Crop { ..stocked, appetite }.weighed(10), asked_for = 1.0, run = 0
  for earlier, seen in meals {
    run = if seen is :empty { run + 1 } else { 0 }
    hurried = (100_00.0 / F64(crop.appetite.units)).clamp(1.05, 1.2)
    asked_for *= if run >= 5 { hurried } else { seen.factor }
    crop = crop.checked([seen.left_percent])

    // Rounding may put a crop that's this close on either side. It's up to 1 part in 500 a check.
    distance = (asked_for - 1.0).abs() - 0.2
    if distance.abs() < 0.003 * F64(earlier + 1) { return }
    expect crop.needs_sample(none, start) == (distance > 0.0)
    if crop.needs_sample(none, start) { return }
  }
}

test "however deep the cut, twenty empty tests bring the table's ration back" (appetite: Appetite) {
  var crop = Crop { ..stocked, appetite }
  for _ in 0..20 { crop = crop.checked([0]) }
  expect crop.ration() >= 10_000
}

type Event = check(Seen, Timing) | one_crumb | shortened(Seen) | sample

// Each event follows up to five fair tests with empty trays, or long runs would seldom be drawn.
type EmptyTests = Int where 0 <= it <= 5

test "empty trays raise appetite by what their run has earned" (
  appetite: Appetite,
  history: List<(EmptyTests, Event)>,
) {
  var crop = Crop { ..stocked, appetite }, run = 0
  for (empty_tests, event) in history {
    for _ in 0..empty_tests {
      before = crop.appetite.units
      crop = crop.checked([0, 0])
      run += 1
      (usual, quick) = (before * 105 / 100, min(before * 120 / 100, 100_00))
      expect crop.appetite.units == min(if run >= 5 { max(usual, quick) } else { usual }, 200_00)
    }

    match event {
      :check(seen, timing) => {
        crop = crop.checked([seen.left_percent], timing)
        if seen is :empty and timing is :on_time { run += 1 }
        if seen is not :empty and timing is not :early { run = 0 }
      }
      :one_crumb => {
        crop = crop.checked([0, 0, 1])
        run = 0
      }
      :shortened(seen) => {
        crop = crop.checked([seen.left_percent], is_shortened: true)
        if seen is not :empty { run = 0 }
      }
      :sample => crop = crop.weighed(12)
    }
  }
}

fn Crop.thinned(self, count: Size) -> Crop { @after_partial_catch(count, standard_table(), start) }

// It has had a fair test, which found it like this.
fn found(appetite: Appetite, intake: Intake) -> Crop {
  finding = Finding { counts_from: start, weighing: stocked.last_weighing, appetite, intake }
  Crop { ..stocked, appetite, baseline: appetite, intake, finding }
}

type CatchCount = Int where 1 <= it < 100_000

test "a partial catch cuts the ration in proportion to the likely count, down to the floor" (
  appetite: Appetite,
  intake: Intake,
  count: CatchCount,
) {
  before = found(appetite, intake)
  after = before.thinned(count)
  alive = 10 * min(intake.units, 100_00)
  in_proportion = if count < alive { before.ration() * (alive - count) / alive } else { 0 }
  at_floor = Crop { ..after, appetite: 5 }.ration()

  // A hundredth of a percent of appetite is at most a gram here, and rations are rounded up.
  expect (after.ration() - max(in_proportion, at_floor)).abs() <= 1
}

test "a partial catch leaves appetite alone unless some shrimp were thought dead" {
  before = each(stocked.checked([60], :late), found(130, 100), found(130, 120))
  expect before.thinned(90_000) == Crop { ..before, taken: 90_000 }
}

test "a catch from a pond that was thought empty takes appetite to its floor" {
  expect found(50, 0).thinned(1).appetite == 5
}

test "a partial catch neither asks for a sample nor withdraws a request" (
  anywhere: Appetite,
  count: CatchCount,
) {
  appetite = each(anywhere, Appetite(120), Appetite(119.99), Appetite(80), Appetite(80.01))
  before = Crop { ..found(appetite, 70), baseline: 100 }
  after = before.thinned(each(count, 70_000))
  expect after.needs_sample(none, start) == before.needs_sample(none, start)
  expect after.checked([5]).needs_sample(none, start) == before.needs_sample(none, start)
}

test "after a catch, the trays still ask for a sample once they've called for a fifth more" {
  var crop = found(100, 70).checked([0]).checked([0]).thinned(each(30_000, 90_000)).checked([0])
  expect not crop.needs_sample(none, start) and crop.checked([0]).needs_sample(none, start)
}

test "no later sample undoes a catch's cut, even with appetite at one of its bounds" (
  appetite: Appetite,
  intake: Intake,
  earlier: ShrimpWeight,
  count: CatchCount,
  later: ShrimpWeight,
) {
  weight = each(earlier, ShrimpWeight(4), ShrimpWeight(8), ShrimpWeight(12.5))
  before = found(appetite, intake).weighed(weight)
  after = before.thinned(count)
  again = after.weighed(weight)
  expect again.ration() <= after.ration() and again.likely_count() >= after.likely_count()

  other = after.weighed(later)
  if before.intake < 100 {
    expect other.appetite == 5 or other.ration() <= after.ration()
  }
}

test "a late cut doesn't bring back what a catch took below the floor" {
  thinned = found(50, 50).weighed(8).thinned(62_000)
  expect thinned.appetite == 5 and thinned.checked([60], :late).weighed(8).appetite == 5
}

test "a catch isn't a sample, and doesn't end a run of empty trays" {
  before = found(50, 50).checked([0]).checked([0]).checked([0]).checked([0])
  after = before.thinned(10_000)
  expect after.estimated_weight(standard_table(), start) == 10
  expect after.checked([0]).appetite.units == after.appetite.units * 120 / 100
}
