// How much feed a pond gets at one meal.
import ./appetite { Appetite }
import ./crop { Crop, a_catch_keeps_the_order }
import ./feed_table { FeedTable, ShrimpWeight }
import ./feeding { Feeding }
import ./shares { Share, whole_day }
import ./trays { Leftovers }

// At most, the largest crop of the heaviest shrimp eats its own weight.
type DailyMg = Int where 0 <= it <= 50_000_000_000_000

// The meal's share of the table's feed for a day, scaled by the crop's appetite, and rounded up to
// a whole gram.
pub fn ration_g(crop: Crop, rates: FeedTable, share: Share, now: Moment) -> Size {
  meal_g(table_daily_mg(crop, rates, now), crop.appetite, share)
}

fn table_daily_mg(crop: Crop, rates: FeedTable, now: Moment) -> DailyMg {
  (crop.head_count() * rates.need(crop.estimated_weight(rates, now))).ceil_div(10_000)
}

fn meal_g(daily_mg: DailyMg, appetite: Appetite, share: Share) -> Size {
  (daily_mg * appetite.units).mul_div(share, 100_00 * 1_000 * whole_day, :ceiling) else never
}

// The same shrimp, whose appetites may be lower. The lemmas below say that untimely trays
// leave a crop like this, that later samples, trays and catches keep it so, and that it's then fed
// no more.
spec fn is_held_back(less: Crop, more: Crop) -> Bool {
  less.head_count() == more.head_count()
    and less.harvest == more.harvest
    and less.is_no_hungrier_than(more)
}

pub proof fn untimely_trays_hold_a_crop_back(
  crop: Crop,
  feeding: Feeding,
  left: Leftovers,
  by: Str,
  checked: Moment,
  rates: FeedTable,
) {
  require checked < feeding.trays_open or checked > feeding.trays_close
  claim is_held_back(
    crop.after_trays(feeding.judge_trays(left, by, checked), feeding.portion(), rates),
    crop,
  )
}

pub proof fn a_sample_keeps_it_back(
  less: Crop,
  more: Crop,
  weight: ShrimpWeight,
  rates: FeedTable,
  now: Moment,
) {
  require is_held_back(less, more)
  claim is_held_back(less.after_sample(weight, rates, now), more.after_sample(weight, rates, now))
}

pub proof fn later_trays_keep_it_back(
  less: Crop,
  more: Crop,
  check: trays.Check,
  portion: trays.Portion,
  rates: FeedTable,
) {
  require is_held_back(less, more)
  claim is_held_back(
    less.after_trays(check, portion, rates),
    more.after_trays(check, portion, rates),
  )
}

// The cut goes by the likely count, which neither untimely trays nor a late correction can raise.
pub proof fn a_catch_keeps_it_back(
  less: Crop,
  more: Crop,
  count: Size,
  rates: FeedTable,
  now: Moment,
) {
  require is_held_back(less, more) and count < less.head_count()
  require less.intake <= more.intake and less.intake_tail == more.intake_tail
  claim is_held_back(
    less.after_partial_catch(count, rates, now),
    more.after_partial_catch(count, rates, now),
  )

  a_catch_keeps_the_order(less, more, count, rates, now)
}

// That holds too if samples and trays come before the catch.
pub proof fn samples_and_trays_leave_it_no_better_off(
  less: Crop,
  more: Crop,
  weight: ShrimpWeight,
  check: trays.Check,
  portion: trays.Portion,
  rates: FeedTable,
  now: Moment,
) {
  require less.is_no_better_off_than(more)
  claim less.after_sample(weight, rates, now)
    .is_no_better_off_than(more.after_sample(weight, rates, now))
  claim less.after_trays(check, portion, rates)
    .is_no_better_off_than(more.after_trays(check, portion, rates))

  a_sample_keeps_it_back(less, more, weight, rates, now)
  later_trays_keep_it_back(less, more, check, portion, rates)
}

pub proof fn held_back_gets_no_more(
  less: Crop,
  more: Crop,
  rates: FeedTable,
  share: Share,
  now: Moment,
) {
  require is_held_back(less, more)
  claim ration_g(less, rates, share, now) <= ration_g(more, rates, share, now)
}

// Whatever the trays hold, and whenever the next meal is.
pub proof fn untimely_trays_never_raise_a_ration(
  crop: Crop,
  feeding: Feeding,
  left: Leftovers,
  by: Str,
  checked: Moment,
  rates: FeedTable,
  share: Share,
  next_meal: Moment,
) {
  require checked < feeding.trays_open or checked > feeding.trays_close
  claim ration_g(
    crop.after_trays(feeding.judge_trays(left, by, checked), feeding.portion(), rates),
    rates,
    share,
    next_meal,
  ) <= ration_g(crop, rates, share, next_meal)
}

// Whatever was thought of the pond, and whenever the next meal is.
pub proof fn a_partial_catch_never_raises_a_ration(
  crop: Crop,
  count: Size,
  caught: Moment,
  rates: FeedTable,
  share: Share,
  next_meal: Moment,
) {
  require count < crop.head_count()
  claim ration_g(crop.after_partial_catch(count, rates, caught), rates, share, next_meal)
    <= ration_g(crop, rates, share, next_meal)

  after = crop.after_partial_catch(count, rates, caught)
  mul_monotonic(
    after.head_count(),
    crop.head_count(),
    rates.need(crop.estimated_weight(rates, next_meal)),
  )
  (less, more) = (table_daily_mg(after, rates, next_meal), table_daily_mg(crop, rates, next_meal))
  mul_monotonic(less * after.appetite.units, more * crop.appetite.units, share)
}
