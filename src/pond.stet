// A pond, and the manager's plan for it.
import json { Json }
import ./schedule { Schedule }
import ./water

pub data Plan is Json { feed_table: Text, limits: water.Limits, meals: Schedule }

// `crop` is the id of the crop that's in the pond now.
pub data Pond { plan: Plan, reading: water.Reading? = none, crop: Text? = none }

pub fn Pond.condition(self, now: Moment) -> water.Condition {
  water.condition(@plan.limits, @reading, now)
}
