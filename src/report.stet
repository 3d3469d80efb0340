// How a crop is doing: its growth, its likely survival, and the feed for each kilogram gained.
import json { Json }
import ./crop { Crop }
import ./feed_table { FeedTable, Grams, Percent }
import ./ledger { Ledger }

type Kilograms = Decimal(3)
type Ratio = Decimal(2)

// Weights are for one shrimp. The estimate adds the table's growth to the last measurement.
pub data Growth {
  days: Int,
  stocked_weight_g: Grams,
  measured_weight_g: Grams,
  measured_at: Moment,
  estimated_weight_g: Grams,
  g_per_week: Grams?,
}

pub Growth is Json { writes_null = true }

// The shrimp that are likely to be in the pond, going by what they eat.
pub data Stock {
  survival_percent: Percent,
  count: Int,
  biomass_kg: Kilograms,
  gained_kg: Kilograms,
  feed_kg_per_kg_gained: Ratio?,
}

pub Stock is Json { writes_null = true }

// `likely` is none until the trays have had a fair test, since nothing is known before that.
pub data Report { growth: Growth, likely: Stock?, feed: Ledger }
pub Report is Json { writes_null = true }

pub fn report_on(crop: Crop, rates: FeedTable, feed: Ledger, now: Moment) -> Report {
  weight = crop.estimated_weight(rates, now)
  days = max(((crop.harvest?.at else now) - crop.first_weighing.at) / 24h, 0)
  gain: Grams = weight - crop.first_weighing.weight
  growth = Growth {
    days,
    stocked_weight_g: crop.first_weighing.weight,
    measured_weight_g: crop.last_weighing.weight,
    measured_at: crop.last_weighing.at,
    estimated_weight_g: weight,
    g_per_week: if days > 0 { (gain * 7).div(days, :half_up) } else { none },
  }

  likely = if crop.finding is none { none } else { some(likely_stock(crop, weight, feed)) }
  Report { growth, likely, feed }
}

// If the pond eats 70% of what all of its shrimp would at this weight, about 70% are alive.
fn likely_stock(crop: Crop, weight: feed_table.ShrimpWeight, feed: Ledger) -> Stock {
  claim 0 <= result.count <= crop.stocked

  survival_percent = min(Percent(crop.intake), 100)
  count = crop.stocked * survival_percent.units / 100_00
  biomass_g = count * weight.units / 1_000
  gained_g = biomass_g - crop.stocked * crop.first_weighing.weight.units / 1_000
  Stock {
    survival_percent,
    count,
    biomass_kg: Kilograms.units(biomass_g),
    gained_kg: Kilograms.units(gained_g),
    feed_kg_per_kg_gained: if gained_g > 0 {
      Ratio.from_ratio(feed.given_g, gained_g, :half_up)
    } else {
      none
    },
  }
}
