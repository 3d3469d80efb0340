// A net sample: some shrimp that were caught, counted and weighed together.
import json { Json }
import ./feed_table { Grams, ShrimpWeight }

pub type NetCount = Int where 1 <= it <= 10_000
pub type NetWeight = Grams where 0 < it <= 5_000_000

// `estimated_weight_g` is what was believed just before.
pub data Sample is Json {
  at: Moment,
  by: Text,
  count: NetCount,
  total_g: NetWeight,
  mean_weight_g: ShrimpWeight,
  estimated_weight_g: ShrimpWeight,
}

// A weight that's this far from the estimate is likelier to be a slip of the hand.
pub fn is_odd_mean(mean: ShrimpWeight, estimate: ShrimpWeight) -> Bool {
  mean.units > 2 * estimate.units or 2 * mean.units < estimate.units
}

pub fn Sample.is_odd(self) -> Bool { is_odd_mean(@mean_weight_g, @estimated_weight_g) }

// Returns none if no shrimp could weigh that.
pub fn mean_weight(count: NetCount, total_g: NetWeight) -> ShrimpWeight? {
  ShrimpWeight.of(total_g.div(count, :half_up))
}

expect mean_weight(3, 20) == 6.667
expect mean_weight(1, 500.001) is none and mean_weight(3, 0.001) is none
