// A feeding table says how much a shrimp of a given weight should eat and grow in a day.
import json { Json }

// Grams, to the milligram, since shrimp are stocked at a few milligrams each.
pub type Grams = Decimal(3)
pub type Percent = Decimal(2)

pub type ShrimpWeight = Grams where 0.001 <= it <= 500
pub type DailyGrowth = Grams where 0 <= it <= 5

// A day's feed as a percentage of body weight.
pub type FeedRate = Percent where 0.01 <= it <= 100

// A day's feed for one shrimp, in ten-thousandths of a milligram, which makes it exact.
pub type Need = Int where 1 <= it <= 5_000_000_000

// One row of a table. It covers the weights from the row before it up to, but not including,
// `below_g`.
pub data Band { below_g: ShrimpWeight, feed_percent: FeedRate, growth_g_per_day: DailyGrowth }

pub type Bands = List<Band>
  where 1 <= it.size <= 200 and is_rising(it), "must have 1 to 200 rows, in rising order of weight"

pub data FeedTable is Json { bands: Bands }

fn is_rising(bands: [Band]) -> Bool {
  every i in 1..bands.size { bands[i - 1].below_g < bands[i].below_g }
}

// A shrimp that has outgrown the table is fed by its last row.
pub fn FeedTable.feed_rate(self, weight: ShrimpWeight) -> FeedRate {
  at = @bands.find_where(band => weight < band.below_g) else @bands.size - 1
  @bands[at].feed_percent
}

pub fn FeedTable.need(self, weight: ShrimpWeight) -> Need {
  weight.units * @feed_rate(weight).units
}

// Each day adds the growth of the row that the shrimp is in that morning. The table says nothing of
// growth past its last row, so the estimate stops there.
pub fn FeedTable.weight_after(self, start: ShrimpWeight, days: Size) -> ShrimpWeight {
  claim result >= start

  end = @bands[@bands.size - 1].below_g
  if start >= end { return start }

  var milligrams = start.units, days_left: Int = days
  for band in @bands {
    invariant milligrams >= start.units and days_left >= 0

    gap = band.below_g.units - milligrams
    if gap <= 0 { continue }
    growth = band.growth_g_per_day.units
    if growth == 0 { break }
    days_in_band = min(days_left, gap.ceil_div(growth))
    milligrams += days_in_band * growth
    days_left -= days_in_band
  }

  Grams.units(min(milligrams, end.units))
}
