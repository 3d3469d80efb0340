// How a crop is doing: its growth, its likely survival, and the feed for each kilogram gained.
import json { Json }
import ./catching { Caught, Kilograms }
import ./crop { Crop }
import ./feed_table { FeedTable, Grams, Percent }
import ./ledger { Ledger }

type Ratio = Decimal(2)

// Weights are for one shrimp. The estimate adds the table's growth to the last measurement.
pub data Growth {
  days: Int,
  stocked_weight_g: Grams,
  measured_weight_g: Grams,
  measured_at: Moment,
  estimated_weight_g: Grams,
  g_per_week: Grams?,
}

pub Growth is Json { writes_null = true }

// The shrimp that are likely to be in the pond, going by what they eat. Survival and gain also
// include those that were caught.
pub data Stock {
  survival_percent: Percent,
  count: Int,
  biomass_kg: Kilograms,
  gained_kg: Kilograms,
  feed_kg_per_kg_gained: Ratio?,
}

pub Stock is Json { writes_null = true }

// `likely` is none until the trays have had a fair test, since nothing is known before that.
pub data Report { growth: Growth, likely: Stock?, caught: Caught, feed: Ledger }
pub Report is Json { writes_null = true }

pub fn report_on(
  crop: Crop,
  rates: FeedTable,
  feed: Ledger,
  caught: Caught,
  now: Moment,
) -> Report {
  weight = crop.estimated_weight(rates, now)
  days = max(((crop.harvest?.at else now) - crop.first_weighing.at) / 24h, 0)
  gain: Grams = weight - crop.first_weighing.weight
  growth = Growth {
    days,
    stocked_weight_g: crop.first_weighing.weight,
    measured_weight_g: crop.last_weighing.weight,
    measured_at: crop.last_weighing.at,
    estimated_weight_g: weight,
    g_per_week: if days > 0 { (gain * 7).div(days, :half_up) } else { none },
  }

  likely = if crop.finding is none { none } else { some(likely_stock(crop, weight, feed, caught)) }
  Report { growth, likely, caught, feed }
}

fn likely_stock(
  crop: Crop,
  weight: feed_table.ShrimpWeight,
  feed: Ledger,
  caught: Caught,
) -> Stock {
  claim 0 <= result.count <= crop.head_count()

  // The shrimp that were caught are among the survivors, which are no more than were stocked.
  claim crop.taken * 100_00 / crop.stocked <= result.survival_percent.units <= 100_00

  count = crop.likely_count()
  biomass_g = count * weight.units / 1_000
  gained_g =
    biomass_g + caught.total_kg.units - crop.stocked * crop.first_weighing.weight.units / 1_000
  Stock {
    survival_percent: crop.likely_survival(),
    count,
    biomass_kg: Kilograms.units(biomass_g),
    gained_kg: Kilograms.units(gained_g),
    feed_kg_per_kg_gained: if gained_g > 0 {
      Ratio.from_ratio(feed.given_g, gained_g, :half_up)
    } else {
      none
    },
  }
}
