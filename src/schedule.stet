// When a pond's meals fall due.
import json { Json }
import time { TimeOfDay }

pub type MealTimes = List<TimeOfDay>
  where 1 <= it.size <= 24 and is_rising(it), "must have 1 to 24 different times, earliest first"

// The times are the farm's own, which is `utc_offset_minutes` ahead of UTC.
pub data Schedule is Json { times: MealTimes, utc_offset_minutes: time.Offset }

// A meal that a pond was given, and when the feed went in.
pub data Served { meal_at: Moment, fed_at: Moment }

// A meal that's later than this is missed, and isn't made up.
const longest_delay = 2h

fn is_rising(times: [TimeOfDay]) -> Bool {
  every i in 1..times.size { times[i - 1] < times[i] }
}

// The meals of the farm's yesterday, today and tomorrow, in order.
fn Schedule.meals_around(self, now: Moment) -> List<Moment> {
  offset = 1m * @utc_offset_minutes
  midnight = (now + offset).round_down(24h) - offset
  [midnight - 24h, midnight, midnight + 24h].flat_map(day => {
    @times.map(at => day + Duration.from_ms(at.ms_since_midnight()))
  })
}

// Returns the time of the meal that the pond is waiting for, if there is one.
pub fn Schedule.due_meal(self, last_fed: Moment?, now: Moment) -> Moment? {
  // A feeding at or after a meal's time uses that meal up.
  claim if result is some(meal) {
    meal <= now and if last_fed is some(fed) { fed < meal }
  }

  meal = try @meals_around(now).last_where(meal => meal <= now)
  if now - meal > longest_delay { return none }
  if last_fed is some(fed) and fed >= meal { return none }
  meal
}

pub fn Schedule.next_meal(self, now: Moment) -> Moment {
  claim result > now

  @meals_around(now).first_where(meal => meal > now) else panic("tomorrow has a meal")
}

// The shortest time from a meal to the next, which may be on the following day.
pub fn Schedule.shortest_gap(self) -> Duration {
  var previous_ms = @times[@times.size - 1].ms_since_midnight() - 24h.ms(), shortest = 24h
  for at in @times {
    shortest = min(shortest, Duration.from_ms(at.ms_since_midnight() - previous_ms))
    previous_ms = at.ms_since_midnight()
  }

  shortest
}
