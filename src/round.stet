// What each pond needs next, and which pond comes first.
import json { Json }
import ./crop { Crop }
import ./feed_table { FeedTable }
import ./feeding { Feeding }
import ./pond { Hold, Pond }
import ./ration { ration_g }
import ./water

pub type Task =
  | check_trays(TrayTask)
  | feed(FeedTask)
  | test_water(WaterTask)
  | net_sample
  | wait(Wait)

pub data TrayTask { feeding: Text, closes_at: Moment }
pub data FeedTask { ration_g: Int, meal_at: Moment, needs_sample: Bool }
pub data WaterTask { meal_at: Moment }
pub data Wait { reason: Hold, until: Moment }
pub Task is Json { tag = :member("task") }

spec fn Task.asks_for_sample(self) -> Bool {
  self is :net_sample | :feed(FeedTask { needs_sample: true, .. })
}

// `last` is the crop's latest feeding.
pub fn task_for(
  pond: Pond,
  crop: Crop,
  rates: FeedTable,
  last: Feeding?,
  last_sampled: Moment?,
  now: Moment,
) -> Task {
  // A hand is sent to feed just when the feeding would be allowed, and never to a pond that's
  // short of oxygen.
  claim (result is :feed(_)) == (pond.hold(last, now) is none)
  claim if result is :feed(_) {
    pond.reading is some(seen) and seen.oxygen >= pond.plan.limits.min_oxygen
  }

  // Nor are they sent to lift trays outside their window.
  claim if result is :check_trays(_) {
    last is some(fed) and fed.trays_open <= now <= fed.trays_close
  }

  // Trays from before a partial catch are neither lifted nor waited for.
  claim if last is some(fed) and fed.has_dropped_trays {
    result is not :check_trays(_) | :wait(Wait { reason: :trays_first, .. })
  }

  // A pond that needs a sample is neither fed nor left until its next meal without asking for one.
  claim if result is :feed(_) | :net_sample | :wait(Wait { reason: :no_meal_due, .. }) {
    result.asks_for_sample() == crop.needs_sample(last_sampled, now)
  }

  // But none is netted again within a day.
  claim if last_sampled is some(at) and now - at < 24h { not result.asks_for_sample() }

  due = pond.due_meal(now)

  // Until the trays are read, the pond is left in peace, since a net would put the shrimp off.
  if last is some(feeding) and feeding.awaits_trays(now) {
    if now < feeding.trays_open {
      return :wait(Wait { reason: :trays_first, until: feeding.trays_open })
    }

    id = crop.last_feeding else panic("the crop has been fed")
    return :check_trays(TrayTask { feeding: id, closes_at: feeding.trays_close })
  }

  needs_sample = crop.needs_sample(last_sampled, now)
  meal_at = due else return between_meals(pond, needs_sample, now)
  match pond.water_hold(now) {
    none => :feed(FeedTask {
      ration_g: ration_g(crop, rates, pond.share_for(meal_at), now),
      meal_at,
      needs_sample,  // A plan may leave no time between meals to ask in.
    })
    some(:untested) => :test_water(WaterTask { meal_at })
    some(reason) => :wait(Wait { reason, until: reading_expiry(pond) })
  }
}

fn between_meals(pond: Pond, needs_sample: Bool, now: Moment) -> Task {
  if needs_sample { return :net_sample }
  :wait(Wait { reason: :no_meal_due, until: pond.next_meal(now) })
}

// The first moment at which the pond's water counts as untested again.
fn reading_expiry(pond: Pond) -> Moment {
  reading = pond.reading else panic("water that's unfit has been tested")
  reading.at + water.reading_lifetime + 1ms
}

// Lower comes first. Trays have the narrowest window, and feeding is ahead of testing so that a
// hand finishes the pond that they're standing at.
pub fn Task.urgency(self) -> (Int, Moment) {
  match self {
    :check_trays(task) => (0, task.closes_at)
    :feed(task) => (1, task.meal_at)
    :test_water(task) => (2, task.meal_at)
    :net_sample => (3, Moment.epoch())
    :wait(wait) => (4, wait.until)
  }
}
