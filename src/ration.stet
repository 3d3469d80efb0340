// How much feed a pond gets at one meal.
import ./crop { Crop }
import ./feed_table { FeedTable }
import ./feeding { Feeding }
import ./schedule { Schedule }
import ./trays { Leftovers }

// The table's feed for a day, scaled by the crop's appetite, shared equally among the meals, and
// rounded up to a whole gram.
pub fn ration_g(crop: Crop, rates: FeedTable, meals: Schedule, now: Moment) -> Size {
  daily_mg = (crop.stocked * rates.need(crop.estimated_weight(rates, now))).ceil_div(10_000)
  (daily_mg * crop.appetite.units).ceil_div(100_00 * 1_000 * meals.times.size)
}

// Whatever the trays hold, and whenever the next meal is.
pub proof fn untimely_trays_never_raise_a_ration(
  crop: Crop,
  feeding: Feeding,
  left: Leftovers,
  by: Str,
  checked: Moment,
  rates: FeedTable,
  meals: Schedule,
  next_meal: Moment,
) {
  require checked < feeding.trays_open or checked > feeding.trays_close
  claim ration_g(
    crop.after_trays(feeding.judge_trays(left, by, checked), feeding.feed),
    rates,
    meals,
    next_meal,
  ) <= ration_g(crop, rates, meals, next_meal)
}
