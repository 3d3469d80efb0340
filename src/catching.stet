// A catch: shrimp that were taken out of a pond for good, and weighed.
import json { Json }
import ./feed_table { ShrimpWeight }
import ./sample { is_odd_mean }

pub type Kilograms = Decimal(3)
pub type CatchWeight = Kilograms where 0 <= it <= 50_000_000

pub data Catch {
  crop: Text,
  at: Moment,
  by: Text,
  total_kg: CatchWeight,
  mean_weight_g: ShrimpWeight,
  is_final: Bool = false,  // It emptied the pond.
}

// The total over the mean, rounded half up.
pub fn count_of(total_kg: CatchWeight, mean_weight_g: ShrimpWeight) -> Size {
  (total_mg, mean_mg) = (total_kg.units * 1_000, mean_weight_g.units)
  (2 * total_mg + mean_mg) / (2 * mean_mg)
}

expect count_of(360, 12) == 30_000 and count_of(50_000_000, 0.001) == 50_000_000_000_000
expect count_of(0.025, 10) == 3 and count_of(0.024, 10) == 2
expect count_of(0.005, 10) == 1 and count_of(0.005, 10.001) == 0

pub fn Catch.count(self) -> Size { count_of(@total_kg, @mean_weight_g) }

// What it takes off the crop's head count, which a final catch leaves alone.
pub fn Catch.taken(self) -> Size {
  if @is_final { 0 } else { @count() }
}

// An odd catch is likelier to be a slip of the hand. `estimate` is what a shrimp was thought to
// weigh.
pub fn Catch.is_odd_as_partial(self, likely_count: Size, estimate: ShrimpWeight) -> Bool {
  is_odd_mean(@mean_weight_g, estimate) or 4 * @count() > 3 * likely_count
}

pub fn Catch.is_odd_as_final(self, head_count: Size, estimate: ShrimpWeight) -> Bool {
  is_odd_mean(@mean_weight_g, estimate) or @count() > head_count
}

// The sum of a crop's catches.
pub data Caught is Json { count: Int = 0, total_kg: Kilograms = 0 }

pub fn Caught.plus(self, haul: Catch) -> Caught {
  Caught { count: @count + haul.count(), total_kg: @total_kg + haul.total_kg }
}
