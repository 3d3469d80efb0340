// A crop is the shrimp in one pond, from stocking to harvest, and what's believed about them.
import ./appetite { Appetite }
import ./feed_table { FeedTable, ShrimpWeight }
import ./trays

pub type ShrimpCount = Int where 1 <= it <= 100_000_000

// The mean weight of a shrimp, as it was measured.
pub data Weighing { weight: ShrimpWeight, at: Moment }

pub data Harvest { estimated_weight: ShrimpWeight, at: Moment }

pub data Crop {
  pond: Text,
  stocked: ShrimpCount,
  first_weighing: Weighing,
  last_weighing: Weighing,
  appetite: Appetite = 100,
  last_feeding: Text? = none,  // its id
  harvest: Harvest? = none,
}

pub fn Crop.new(pond: Str, stocked: ShrimpCount, weight: ShrimpWeight, now: Moment) -> Crop {
  weighing = Weighing { weight, at: now }
  Crop { pond, stocked, first_weighing: weighing, last_weighing: weighing }
}

// The last measured weight, plus the table's growth for each whole day since.
pub fn Crop.estimated_weight(self, rates: FeedTable, now: Moment) -> ShrimpWeight {
  if @harvest is some(harvest) { return harvest.estimated_weight }

  // The clock may have been set back since the weighing.
  days = max((now - @last_weighing.at) / 24h, 0)
  rates.weight_after(@last_weighing.weight, days)
}

pub fn Crop.after_trays(self, check: trays.Check) -> Crop {
  Crop { ..self, appetite: appetite.changed(@appetite, check.change_percent) }
}
