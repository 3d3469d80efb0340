// The proofs that a pond gets no more feed than it should, for rules 2 and 13 in NOTES.md. None of
// this runs.
//
// Most of them compare two histories of one pond: `less`, in which something happened, and `more`,
// in which it didn't. They use three relations, and each includes the one before it.
// - `Crop.is_no_hungrier_than` compares appetites alone. The store's rules run it, so it's in
//   crop.stet.
// - `is_held_back` adds that they're the same shrimp, which is enough for a ration that's no
//   larger.
// - `is_no_better_off` adds that no more of them are thought alive. A catch's cut goes by the
//   likely count, so a crop needs that to stay held back through a catch.
//
// Rule 2 takes three steps, and each has a section below.
// 1. Untimely trays leave a crop held back, and figures from after the window leave it no better
//    off.
// 2. Later samples and trays keep either relation. A catch keeps a crop held back if it was no
//    better off, but may lose that stronger relation. So the proof covers one catch, and it takes a
//    second to reach rule 2's exception.
// 3. A crop that's held back gets no more feed.
//
// The last section needs no relation. It proves directly that neither untimely trays (rule 2) nor a
// partial catch (rule 13) raises the next ration.
import ./appetite { PastAppetite }
import ./corrections { CheckBasis }
import ./crop { Crop, Finding }
import ./feed_table { FeedTable, ShrimpWeight }
import ./feeding { Feeding }
import ./ration { ration_g, table_daily_mg }
import ./shares { Share }
import ./trays { Check, Leftovers, Portion }

spec fn is_held_back(less: Crop, more: Crop) -> Bool {
  less.head_count() == more.head_count()
    and less.harvest == more.harvest
    and less.is_no_hungrier_than(more)
}

// Intake is compared both as it is now, and as it's kept for the next sample.
spec fn is_no_better_off(less: Crop, more: Crop) -> Bool {
  is_held_back(less, more)
    and less.stocked == more.stocked
    and less.intake <= more.intake
    and less.intake_tail == more.intake_tail
    and (less.finding?.intake else 0) <= (more.finding?.intake else 0)
}

// Step 1: how a crop comes to be held back.

pub proof fn untimely_trays_hold_a_crop_back(
  crop: Crop,
  feeding: Feeding,
  left: Leftovers,
  by: Str,
  checked: Moment,
  rates: FeedTable,
) {
  require checked < feeding.trays_open or checked > feeding.trays_close
  claim is_held_back(
    crop.after_trays(feeding.judge_trays(left, by, checked), feeding.portion(), rates),
    crop,
  )
}

// `alone` is the crop as the figures `timely` left it. `crop` and `check` are as they stand now, so
// this holds however many corrections have come since the window closed.
pub proof fn figures_after_the_window_gain_nothing(
  before: Crop,
  unchecked: Feeding,
  rates: FeedTable,
  samples: Size,
  timely: Leftovers,
  crop: Crop,
  check: Check,
  left: Leftovers,
  now: Moment,
) {
  require crop.taken < before.stocked

  spec first = unchecked.judge_trays(timely, check.by, check.at)
  spec counted = before.after_trays(first, unchecked.portion(), rates)
  spec alone = Crop { ..counted, taken: crop.taken }
  spec basis = CheckBasis(before, unchecked, rates, samples, timely)
  spec right = basis.put_right(crop, unchecked, check, left, now)

  require check.timing == first.timing and is_no_better_off(crop, alone)
  require check.timing is :late or now > unchecked.trays_close

  claim is_no_better_off(right.crop, alone) and right.basis == basis
  claim right.crop.likely_survival() <= alone.likely_survival()

  if trays.is_fuller(left, timely) { fuller_trays_give_no_more(basis, check, left, timely) }
  no_more_have_survived(right.crop, alone)
}

// The claims of `CheckBasis.put_right` rest on this too.
pub proof fn fuller_trays_give_no_more(
  basis: CheckBasis,
  check: Check,
  fuller: Leftovers,
  other: Leftovers,
) {
  require trays.is_fuller(fuller, other)
  claim is_no_better_off(
    basis.crop_after(basis.judged(check, fuller)),
    basis.crop_after(basis.judged(check, other)),
  )

  trays.fuller_trays_cut_no_less(check.timing, fuller, other, basis.portion())
  appetite.fuller_trays_show_no_more_eaten(
    basis.crop.intake, basis.crop.appetite, basis.feed, fuller, other,
  )
  a_smaller_change_gives_no_more(basis, basis.judged(check, fuller), basis.judged(check, other))
}

proof fn a_smaller_change_gives_no_more(basis: CheckBasis, low: Check, high: Check) {
  require low.at == high.at
    and low.timing == high.timing
    and low.change_percent <= high.change_percent
  require low.change_percent <= 0
    or (low.left_percent.all(tray => tray == 0) and high.left_percent.all(tray => tray == 0))
  claim Crop { ..basis.crop_after(low), empty_run: 0 }.is_no_hungrier_than(basis.crop_after(high))

  if basis.crop.finding is some(finding) {
    kept_in_order(
      basis.crop_after(low),
      basis.crop_after(high),
      finding,
      finding,
      basis.rates,
      low.at,
    )
  }
}

// The step that trays and catches share keeps two findings in order. A `cut` of 200% is no cut, so
// this is just about the feed that each pond now gets.
proof fn kept_in_order(
  less: Crop,
  more: Crop,
  low: Finding,
  high: Finding,
  rates: FeedTable,
  now: Moment,
) {
  require less.appetite <= more.appetite and less.last_weighing == more.last_weighing
  require low.weighing == high.weighing
  claim less.kept_after_cut(low, 200, rates, now) <= more.kept_after_cut(high, 200, rates, now)
}

// Step 2: what keeps it so.

pub proof fn a_sample_keeps_it_back(
  less: Crop,
  more: Crop,
  weight: ShrimpWeight,
  rates: FeedTable,
  now: Moment,
) {
  require is_held_back(less, more)
  claim is_held_back(less.after_sample(weight, rates, now), more.after_sample(weight, rates, now))
}

pub proof fn later_trays_keep_it_back(
  less: Crop,
  more: Crop,
  check: Check,
  portion: Portion,
  rates: FeedTable,
) {
  require is_held_back(less, more)
  claim is_held_back(
    less.after_trays(check, portion, rates),
    more.after_trays(check, portion, rates),
  )

  if less.finding is some(low) and more.finding is some(high) {
    (lower, higher) =
      (less.after_trays(check, portion, rates), more.after_trays(check, portion, rates))
    kept_in_order(lower, higher, low, high, rates, check.at)
  }
}

pub proof fn samples_and_trays_leave_it_no_better_off(
  less: Crop,
  more: Crop,
  weight: ShrimpWeight,
  check: Check,
  portion: Portion,
  rates: FeedTable,
  now: Moment,
) {
  require is_no_better_off(less, more)
  claim is_no_better_off(
    less.after_sample(weight, rates, now),
    more.after_sample(weight, rates, now),
  )
  claim is_no_better_off(
    less.after_trays(check, portion, rates),
    more.after_trays(check, portion, rates),
  )

  a_sample_keeps_it_back(less, more, weight, rates, now)
  later_trays_keep_it_back(less, more, check, portion, rates)
}

// This asks for just the parts of `is_no_better_off` that a catch's cut goes by.
pub proof fn a_catch_keeps_it_back(
  less: Crop,
  more: Crop,
  count: Size,
  rates: FeedTable,
  now: Moment,
) {
  require less.is_no_hungrier_than(more)
    and count < less.head_count()
    and less.head_count() == more.head_count()
  require less.intake <= more.intake and less.intake_tail == more.intake_tail

  spec lower = less.after_partial_catch(count, rates, now)
  spec higher = more.after_partial_catch(count, rates, now)
  claim lower.is_no_hungrier_than(higher)
  claim if is_held_back(less, more) { is_held_back(lower, higher) }

  if more.has_losses() and less.finding is some(low) and more.finding is some(high) {
    cuts_in_order(less, more, less.appetite, more.appetite, count)
    cuts_in_order(less, more, low.appetite, high.appetite, count)
    kept_in_order(lower, higher, low, high, rates, now)
  }
}

proof fn cuts_in_order(less: Crop, more: Crop, low: PastAppetite, high: PastAppetite, count: Size) {
  require low <= high
    and count < less.head_count()
    and less.head_count() == more.head_count()
    and less.alive() <= more.alive()
  claim less.cut_by_catch(low, count) <= more.cut_by_catch(high, count)

  (head_count, left, alive) = (less.head_count(), less.alive_after(count), less.alive())
  (more_left, more_alive) = (more.alive_after(count), more.alive())
  if left > 0 {
    lower = (low.units * head_count).mul_div(left, alive, :floor) else 0
    higher = (high.units * head_count).mul_div(more_left, more_alive, :floor) else 0
    appetite.parts_in_order(low.units * head_count, left, alive, more_left, more_alive)
    prove lower <= higher
    prove less.cut_by_catch(low, count).units == lower / (head_count - count)
    appetite.parts_in_order(1, lower, head_count - count, higher, head_count - count)
  }
}

// Step 3: what it then gets.

pub proof fn held_back_gets_no_more(
  less: Crop,
  more: Crop,
  rates: FeedTable,
  share: Share,
  now: Moment,
) {
  require is_held_back(less, more)
  claim ration_g(less, rates, share, now) <= ration_g(more, rates, share, now)
}

pub proof fn no_more_have_survived(less: Crop, more: Crop) {
  require is_no_better_off(less, more)
  claim less.likely_survival() <= more.likely_survival()
}

// The next ration, whenever that meal is.

pub proof fn untimely_trays_never_raise_a_ration(
  crop: Crop,
  feeding: Feeding,
  left: Leftovers,
  by: Str,
  checked: Moment,
  rates: FeedTable,
  share: Share,
  next_meal: Moment,
) {
  require checked < feeding.trays_open or checked > feeding.trays_close
  claim ration_g(
    crop.after_trays(feeding.judge_trays(left, by, checked), feeding.portion(), rates),
    rates,
    share,
    next_meal,
  ) <= ration_g(crop, rates, share, next_meal)
}

pub proof fn a_partial_catch_never_raises_a_ration(
  crop: Crop,
  count: Size,
  caught: Moment,
  rates: FeedTable,
  share: Share,
  next_meal: Moment,
) {
  require count < crop.head_count()
  claim ration_g(crop.after_partial_catch(count, rates, caught), rates, share, next_meal)
    <= ration_g(crop, rates, share, next_meal)

  after = crop.after_partial_catch(count, rates, caught)
  mul_monotonic(
    after.head_count(),
    crop.head_count(),
    rates.need(crop.estimated_weight(rates, next_meal)),
  )
  (less, more) = (table_daily_mg(after, rates, next_meal), table_daily_mg(crop, rates, next_meal))
  mul_monotonic(less * after.appetite.units, more * crop.appetite.units, share)
}
