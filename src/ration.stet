// How much feed a pond gets at one meal.
import ./crop { Crop }
import ./feed_table { FeedTable }
import ./schedule { Schedule }

// The table's feed for a day, scaled by the crop's appetite, shared equally among the meals, and
// rounded up to a whole gram.
pub fn ration_g(crop: Crop, rates: FeedTable, meals: Schedule, now: Moment) -> Size {
  weight = crop.estimated_weight(rates, now)
  daily_mg = (crop.stocked * weight.units * rates.feed_rate(weight).units).ceil_div(100_00)
  (daily_mg * crop.appetite.units).ceil_div(100_00 * 1_000 * meals.times.size)
}
