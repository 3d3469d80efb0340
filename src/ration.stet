// How much feed a pond gets at one meal.
import ./crop { Crop }
import ./feed_table { FeedTable }
import ./schedule { Schedule }

// The table's feed for a day, shared equally among the meals, and rounded up to a whole gram.
pub fn ration_g(crop: Crop, rates: FeedTable, meals: Schedule, now: Moment) -> Size {
  weight = crop.estimated_weight(rates, now)
  daily_mg = (crop.stocked * weight.units * rates.feed_rate(weight).units).ceil_div(100_00)
  daily_mg.ceil_div(meals.times.size * 1_000)
}
