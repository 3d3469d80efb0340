// A feeding table says how much a shrimp of a given weight should eat and grow in a day.
import json { Json }

// Grams, to the milligram, since shrimp are stocked at a few milligrams each.
pub type Grams = Decimal(3)
pub type Percent = Decimal(2)

pub type ShrimpWeight = Grams where 0.001 <= it <= 500
pub type DailyGrowth = Grams where 0 <= it <= 5

// A day's feed as a percentage of body weight.
pub type FeedRate = Percent where 0.01 <= it <= 100

// One row of a table. It covers the weights from the row before it up to, but not including,
// `below_g`.
pub data Band { below_g: ShrimpWeight, feed_percent: FeedRate, growth_g_per_day: DailyGrowth }

pub type Bands = List<Band>
  where 1 <= it.size <= 200 and is_rising(it), "must have 1 to 200 rows, in rising order of weight"

pub data FeedTable is Json { bands: Bands }

fn is_rising(bands: [Band]) -> Bool {
  every i in 1..bands.size { bands[i - 1].below_g < bands[i].below_g }
}
