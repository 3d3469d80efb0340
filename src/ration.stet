// How much feed a pond gets at one meal. no_more_feed.stet proves what can't raise it.
import ./appetite { Appetite }
import ./crop { Crop }
import ./feed_table { FeedTable }
import ./shares { Share, whole_day }

// At most, the largest crop of the heaviest shrimp eats its own weight.
internal type DailyMg = Int where 0 <= it <= 50_000_000_000_000

// The meal's share of the table's feed for a day, scaled by the crop's appetite, and rounded up to
// a whole gram.
pub fn ration_g(crop: Crop, rates: FeedTable, share: Share, now: Moment) -> Size {
  meal_g(table_daily_mg(crop, rates, now), crop.appetite, share)
}

internal fn table_daily_mg(crop: Crop, rates: FeedTable, now: Moment) -> DailyMg {
  (crop.head_count() * rates.need(crop.estimated_weight(rates, now))).ceil_div(10_000)
}

fn meal_g(daily_mg: DailyMg, appetite: Appetite, share: Share) -> Size {
  (daily_mg * appetite.units).mul_div(share, 100_00 * 1_000 * whole_day, :ceiling) else never
}
