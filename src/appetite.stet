// Appetite is a crop's ration as a percentage of what the table gives for its whole head count.
// Nobody can count the shrimp, so it stands for their number as well as their hunger.
import ./feed_table { Need, Percent }
import ./ledger { Ledger }
import ./trays { Change, Leftovers }

// The floor keeps some feed in the trays, so that a pond can recover. The ceiling stops trays that
// something else is emptying from raising the ration forever.
pub const floor: Percent = 5
const ceiling: Percent = 200
pub type Appetite = Percent where floor <= it <= ceiling

// An earlier appetite, which is only remembered. A catch scales it down along with the present one,
// and no floor stops it, so that the two stay in proportion.
pub type PastAppetite = Percent where 0 <= it <= ceiling

// How many fair tests in a row have found nothing on any tray. Any after the fifth count as that.
const long_run = 5
pub type EmptyRun = Int where 0 <= it <= long_run

pub fn lengthened(empty_run: EmptyRun) -> EmptyRun { min(empty_run + 1, long_run) }

// `empty_run` includes the check that asks for the change.
pub fn changed(appetite: Appetite, change: Change, empty_run: EmptyRun = 0) -> Appetite {
  claim if change <= 0 { result <= appetite }

  // No raise is over a fifth, and only the usual one takes a pond past the table's ration.
  claim result.units * 5 <= appetite.units * 6
  claim if result > 100 or empty_run < 5 {
    result <= appetite or result.units * 100 <= appetite.units * (100 + change)
  }

  within_bounds(asked_for(appetite, change, empty_run))
}

// The baseline is appetite as it was at the last weighing. But where a bound holds appetite back,
// the baseline moves the other way instead, so that their ratio still shows all that was asked for.
pub fn baseline_after(
  baseline: PastAppetite,
  appetite: Appetite,
  change: Change,
  empty_run: EmptyRun,
) -> PastAppetite {
  granted = changed(appetite, change, empty_run)
  moved = baseline.units * granted.units / asked_for(appetite, change, empty_run)
  Percent.units(moved.clamp(min(baseline.units, floor.units), ceiling.units))
}

// Whether appetite is a fifth or more above or below its baseline.
pub fn is_far_from(baseline: PastAppetite, appetite: Appetite) -> Bool {
  (appetite - baseline).abs() * 5 >= baseline
}

// The baseline after a catch has cut appetite from `before` to `after`. The trays didn't ask for
// that, so it follows, and is rounded so as to stay on its side of the line.
pub fn baseline_in_step(baseline: PastAppetite, before: Appetite, after: Appetite) -> PastAppetite {
  require after <= before
  claim is_far_from(result, after) == is_far_from(baseline, before)

  scaled = baseline.units * after.units
  rounds_up = (baseline > before) == is_far_from(baseline, before)
  Percent.units(if rounds_up { scaled.ceil_div(before.units) } else { scaled / before.units })
}

// A pond that keeps emptying its trays is underfed, so it's hurried back to the table's ration.
fn is_hurried(change: Change, empty_run: EmptyRun) -> Bool { change > 0 and empty_run == long_run }
const hurried_raise = 20

// In hundredths of a percent, and without the bounds.
fn asked_for(appetite: Appetite, change: Change, empty_run: EmptyRun) -> Int {
  usual = appetite.units * (100 + change) / 100
  if not is_hurried(change, empty_run) { return usual }
  max(usual, min(appetite.units * (100 + hurried_raise) / 100, 100_00))
}

// The same as a whole percentage. A raise that stops at 100% is rounded down.
pub fn percent_asked_for(appetite: Appetite, change: Change, empty_run: EmptyRun) -> Change {
  if not is_hurried(change, empty_run) { return change }
  max(change, min(hurried_raise, (100_00 - appetite.units) * 100 / appetite.units))
}

// Returns the appetite that gives the same ration, once the table's feed for a shrimp has gone from
// `need_before` to `need_after`.
pub fn rescaled(appetite: PastAppetite, need_before: Need, need_after: Need) -> Appetite {
  within_bounds(appetite.units * need_before / need_after)
}

pub fn within_bounds(hundredths: Int) -> Appetite {
  Percent.units(hundredths.clamp(floor.units, ceiling.units))
}

// What the pond really eats, on the same scale as appetite, and averaged over its recent meals so
// that one bad day isn't taken for dead shrimp.
pub type Intake = Percent where 0 <= it <= ceiling

// An intake's next eight decimal places, which is enough for one shrimp in the largest crop.
pub const tail_scale = 100_000_000
pub type IntakeTail = Int where 0 <= it < tail_scale

// `offered` is the appetite that the meal was measured out for. It counts for an eighth.
pub fn intake_after_meal(
  intake: Intake,
  offered: Appetite,
  feed: Ledger,
  left: Leftovers,
) -> Intake {
  eaten = feed.given_share_of(offered.units) * (100 * left.size - left.sum()) / (100 * left.size)

  // Empty trays only show that the pond would have eaten at least this much.
  if left.all(tray => tray == 0) and eaten < intake.units { return intake }
  Percent.units((intake.units * 7 + eaten) / 8)
}

pub proof fn fuller_trays_show_no_more_eaten(
  intake: Intake,
  offered: Appetite,
  feed: Ledger,
  fuller: Leftovers,
  other: Leftovers,
) {
  require trays.is_fuller(fuller, other) and not fuller.all(tray => tray == 0)
  claim intake_after_meal(intake, offered, feed, fuller)
    <= intake_after_meal(intake, offered, feed, other)

  parts_in_order(
    feed.given_share_of(offered.units),
    100 * fuller.size - fuller.sum(),
    100 * fuller.size,
    100 * other.size - other.sum(),
    100 * other.size,
  )
}

// A smaller fraction of something is no larger once it's rounded down.
pub proof fn parts_in_order(amount: Int, part: Int, whole: Int, other_part: Int, other_whole: Int) {
  require amount >= 0 and part >= 0 and whole > 0 and other_whole > 0
  require part * other_whole <= other_part * whole
  claim amount * part / whole <= amount * other_part / other_whole

  mul_monotonic(amount * part / whole * whole, amount * part, other_whole)
}

pub fn intake_rescaled(intake: Intake, need_before: Need, need_after: Need) -> Intake {
  Percent.units(min(intake.units * need_before / need_after, ceiling.units))
}

// Lowers `kept` in the proportion that intake has fallen from `before` to `after`. It's rounded up,
// so that a sample which finds nothing new doesn't lose any shrimp.
pub fn intake_in_step(kept: Intake, before: Intake, after: Intake) -> Intake {
  require after <= before

  if after == 0 { return 0 }
  Percent.units((kept.units * after.units).ceil_div(before.units))
}
