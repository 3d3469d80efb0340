// How a crop is doing: its growth, its likely survival, and the feed for each kilogram gained.
import json { Json }
import ./catching { Caught, Kilograms }
import ./crop { Crop }
import ./feed_table { FeedTable, Grams, Percent }
import ./ledger { Ledger }

type Ratio = Decimal(2)

// Weights are for one shrimp. The estimate adds the table's growth to the last measurement.
pub data Growth {
  days: Int,
  stocked_weight_g: Grams,
  measured_weight_g: Grams,
  measured_at: Moment,
  estimated_weight_g: Grams,
  g_per_week: Grams?,
}

pub Growth is Json { writes_null = true }

// The shrimp that are likely to be in the pond, going by what they eat. Survival and gain also
// include those that were caught.
pub data Stock {
  survival_percent: Percent,
  count: Int,
  biomass_kg: Kilograms,
  gained_kg: Kilograms,
  feed_kg_per_kg_gained: Ratio?,
}

pub Stock is Json { writes_null = true }

// How the crop really did, counting only the shrimp that were caught. Survival may pass 100%, since
// hatcheries overdeliver.
pub data Outcome { survival_percent: Percent, gained_kg: Kilograms, feed_kg_per_kg_gained: Ratio? }
pub Outcome is Json { writes_null = true }

// `likely` is none until the trays have had a fair test, since nothing is known before that. After
// a final catch, `actual` takes its place.
pub data Report { growth: Growth, likely: Stock?, actual: Outcome?, caught: Caught, feed: Ledger }
pub Report is Json { writes_null = true }

pub fn report_on(
  crop: Crop,
  rates: FeedTable,
  feed: Ledger,
  caught: Caught,
  now: Moment,
) -> Report {
  weight = crop.estimated_weight(rates, now)
  days = max(((crop.harvest?.at else now) - crop.first_weighing.at) / 24h, 0)
  gain: Grams = weight - crop.first_weighing.weight
  growth = Growth {
    days,
    stocked_weight_g: crop.first_weighing.weight,
    measured_weight_g: crop.measured().weight,
    measured_at: crop.measured().at,
    estimated_weight_g: weight,
    g_per_week: if days > 0 { (gain * 7).div(days, :half_up) } else { none },
  }

  if crop.has_final_catch() {
    return Report { growth, likely: none, actual: outcome(crop, feed, caught), caught, feed }
  }

  likely = if crop.finding is none { none } else { some(likely_stock(crop, weight, feed, caught)) }
  Report { growth, likely, actual: none, caught, feed }
}

fn likely_stock(
  crop: Crop,
  weight: feed_table.ShrimpWeight,
  feed: Ledger,
  caught: Caught,
) -> Stock {
  claim 0 <= result.count <= crop.head_count()

  // The shrimp that were caught are among the survivors, which are no more than were stocked.
  claim crop.taken * 100_00 / crop.stocked <= result.survival_percent.units <= 100_00

  count = crop.likely_count()
  biomass_kg = Kilograms.units(count * weight.units / 1_000)
  gained_kg = biomass_kg + caught.total_kg - stocked_kg(crop)
  Stock {
    survival_percent: crop.likely_survival(),
    count,
    biomass_kg,
    gained_kg,
    feed_kg_per_kg_gained: feed_ratio(feed, gained_kg),
  }
}

fn outcome(crop: Crop, feed: Ledger, caught: Caught) -> Outcome {
  gained_kg = caught.total_kg - stocked_kg(crop)
  Outcome {
    survival_percent: Percent.units(caught.count * 100_00 / crop.stocked),
    gained_kg,
    feed_kg_per_kg_gained: feed_ratio(feed, gained_kg),
  }
}

fn stocked_kg(crop: Crop) -> Kilograms {
  Kilograms.units(crop.stocked * crop.first_weighing.weight.units / 1_000)
}

fn feed_ratio(feed: Ledger, gained_kg: Kilograms) -> Ratio? {
  if gained_kg <= 0 { return none }
  Ratio.from_ratio(feed.given_g, gained_kg.units, :half_up)
}
