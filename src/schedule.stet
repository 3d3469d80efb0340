// When a pond's meals fall due.
import json { Json }
import time { TimeOfDay }

pub type MealTimes = List<TimeOfDay>
  where 1 <= it.size <= 24 and is_rising(it), "must have 1 to 24 different times, earliest first"

// The times are the farm's own, which is `utc_offset_minutes` ahead of UTC.
pub data Schedule is Json { times: MealTimes, utc_offset_minutes: time.Offset }

// A meal that a pond was given, and when the feed went in. If the plan then changes, a time from
// `slot_opens` up to, but not including, `slot_closes` may be this same meal, moved.
pub data Served { meal_at: Moment, fed_at: Moment, slot_opens: Moment, slot_closes: Moment }
  where slot_opens <= meal_at <= fed_at

// A meal that's later than this is missed, and isn't made up.
const longest_delay = 2h

fn is_rising(times: [TimeOfDay]) -> Bool {
  every i in 1..times.size { times[i - 1] < times[i] }
}

// When the farm's day began.
pub fn Schedule.midnight(self, now: Moment) -> Moment {
  offset = 1m * @utc_offset_minutes
  (now + offset).round_down(24h) - offset
}

// The meals of the farm's yesterday, today and tomorrow, in order.
fn Schedule.meals_around(self, now: Moment) -> List<Moment> {
  midnight = @midnight(now)
  [midnight - 24h, midnight, midnight + 24h].flat_map(day => {
    @times.map(at => day + Duration.from_ms(at.ms_since_midnight()))
  })
}

// Returns the time of the meal that the pond is waiting for, if there is one.
pub fn Schedule.due_meal(self, last_fed: Moment?, now: Moment) -> Moment? {
  // A feeding at or after a meal's time uses that meal up.
  claim if result is some(meal) {
    meal <= now and if last_fed is some(fed) { fed < meal }
  }

  meal = @latest_meal(now)
  if now - meal > longest_delay { return none }
  if last_fed is some(fed) and fed >= meal { return none }
  meal
}

pub fn Schedule.next_meal(self, now: Moment) -> Moment {
  claim result > now

  @meals_around(now).first_where(meal => meal > now) else panic("tomorrow has a meal")
}

pub fn Schedule.latest_meal(self, now: Moment) -> Moment {
  claim result <= now

  @meals_around(now).last_where(meal => meal <= now) else panic("yesterday had a meal")
}

// The slot runs all the way to the next meal, but back only half way to the one before, and not
// into yesterday. So where a change is unclear, a meal is skipped rather than repeated.
pub fn Schedule.serve(self, meal_at: Moment, now: Moment) -> Served {
  require meal_at <= now
  claim result.meal_at == meal_at and result.fed_at == now
  claim result.slot_closes == @next_meal(meal_at)

  half_way = meal_at - (meal_at - @latest_meal(meal_at - 1us)) / 2
  Served {
    meal_at,
    fed_at: now,
    slot_opens: max(half_way, @midnight(meal_at)),
    slot_closes: @next_meal(meal_at),
  }
}

// Returns the time up to which this schedule's meals are used up. `last` may have been served under
// another schedule, and has then moved to whichever time in its slot is nearest.
pub fn Schedule.fed_through(self, last: Served) -> Moment {
  (earlier, later) = (@latest_meal(last.meal_at), @next_meal(last.meal_at))
  is_earlier = earlier >= last.slot_opens and last.meal_at - earlier < later - last.meal_at
  if is_earlier { last.fed_at } else { max(last.fed_at, min(later, last.slot_closes - 1us)) }
}

pub spec fn Schedule.has_meal_in_slot_before(self, last: Served, end: Moment) -> Bool {
  any meal in @meals_around(last.meal_at) { last.slot_opens <= meal < end }
}

// The shortest time from a meal to the next, which may be on the following day.
pub fn Schedule.shortest_gap(self) -> Duration {
  var previous_ms = @times[@times.size - 1].ms_since_midnight() - 24h.ms(), shortest = 24h
  for at in @times {
    shortest = min(shortest, Duration.from_ms(at.ms_since_midnight() - previous_ms))
    previous_ms = at.ms_since_midnight()
  }

  shortest
}
