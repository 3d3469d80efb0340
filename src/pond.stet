// A pond, and the manager's plan for it.
import json { Json }
import ./feeding { Feeding }
import ./schedule { Schedule, Served }
import ./shares { Share, Shares }
import ./trays
import ./water

pub data Plan is Json {
  feed_table: Text,
  limits: water.Limits,
  meals: Schedule,
  tray_window: trays.Window,
}

pub data Pond {
  plan: Plan,
  reading: water.Reading? = none,
  crop: Text? = none,  // the id of the one that's in the pond now

  // These outlast the crop, since correcting a stocking leaves the same shrimp in the water.
  last_meal: Served? = none,
  shares: Shares = Shares(),
}

fn Pond.fed_through(self) -> Moment? { @plan.meals.fed_through(try @last_meal) }

// Returns the time of the meal that the pond is waiting for, if there is one.
pub fn Pond.due_meal(self, now: Moment) -> Moment? {
  // Whatever the plan is now, no time is offered that had already come at the last feeding. Nor is
  // one in that meal's slot, unless the slot has an earlier time to stand for the meal that was
  // given.
  claim if result is some(meal) and @last_meal is some(last) {
    last.fed_at < meal <= now
      and (meal >= last.slot_closes or @plan.meals.has_meal_in_slot_before(last, meal))
  }

  // Nor is one whose day is used up.
  claim if result is some(meal) { @share_for(meal) > 0 }

  meal = try @plan.meals.due_meal(@fed_through(), now)
  if @share_for(meal) == 0 { return none }
  meal
}

pub fn Pond.share_for(self, meal_at: Moment) -> Share { @shares.offer(@plan.meals, meal_at) }

pub fn Pond.is_shortened(self, meal_at: Moment) -> Bool {
  @share_for(meal_at) < shares.full_share(@plan.meals)
}

pub fn Pond.after_meal(self, meal_at: Moment, now: Moment) -> Pond {
  Pond {
    ..self,
    last_meal: @plan.meals.serve(meal_at, now),
    shares: @shares.after_meal(@plan.meals, meal_at),
  }
}

pub fn Pond.next_meal(self, now: Moment) -> Moment {
  var meal = @plan.meals.next_meal(max(now, @fed_through() else now))
  while @share_for(meal) == 0 { meal = @plan.meals.next_meal(meal) }
  meal
}

pub fn Pond.condition(self, now: Moment) -> water.Condition {
  water.condition(@plan.limits, @reading, now)
}

// Why a stocked pond can't be fed now.
pub type Hold = no_meal_due | trays_first | untested | low_oxygen | too_cold | too_hot

// `last` is the crop's latest feeding.
pub fn Pond.hold(self, last: Feeding?, now: Moment) -> Hold? {
  if @due_meal(now) is none { return :no_meal_due }
  if last is some(feeding) and feeding.awaits_trays(now) { return :trays_first }
  @water_hold(now)
}

pub fn Pond.water_hold(self, now: Moment) -> Hold? {
  match @condition(now) {
    :fit => none
    :untested => :untested
    :low_oxygen => :low_oxygen
    :too_cold => :too_cold
    :too_hot => :too_hot
  }
}
