// How much of each day's feed a pond has drawn. The fields can only be written here.
import server/store
import ./schedule { Schedule }

// Every number of meals from 1 to 24 divides this, so shares add up exactly.
pub const whole_day = 5_354_228_880
pub type Share = Int where 0 <= it <= whole_day

// `midnight` is when the meal's day began, at the offset that the plan then had.
pub data Draw { meal_at: Moment, midnight: Moment, share: Share }

// The pond's meals in the 24 hours up to its last one. No earlier one can share a day with the
// next.
pub type Shares { pub readonly draws: List<Draw> = [] }
  // No day that a meal was drawn in has more than one day's shares.
  // allow(slow-guard): 24 hours hold a few dozen meals at most.
  claim every day in @draws {
    @draws.sum(draw => if 0s <= draw.meal_at - day.midnight < 24h { draw.share } else { 0 })
      <= whole_day
  }

pub Shares is store.Row

pub fn Shares.new() -> Shares { Shares {} }

fn is_in_day(at: Moment, midnight: Moment) -> Bool { 0s <= at - midnight < 24h }

pub fn full_share(meals: Schedule) -> Share {
  claim result * meals.times.size == whole_day by { cases meals.times.size }

  whole_day / meals.times.size
}

// A day at a new offset may hold more than a whole one, from the two days that it overlaps.
fn Shares.left_in(self, midnight: Moment) -> Share {
  drawn = @draws.sum(draw => if is_in_day(draw.meal_at, midnight) { draw.share } else { 0 })
  max(whole_day - drawn, 0)
}

// What the meal that's planned for `meal_at` gets. If the offset has changed, the day that was
// under way still runs to its end, and the meal has to fit in that too.
pub fn Shares.offer(self, meals: Schedule, meal_at: Moment) -> Share {
  // It gets its full share, unless one of its days has less left, and then it gets all of that.
  claim result <= full_share(meals) and result <= @left_in(meals.midnight(meal_at))
  claim every day in @draws {
    if is_in_day(meal_at, day.midnight) { result <= @left_in(day.midnight) }
  }

  claim result == full_share(meals)
    or result == @left_in(meals.midnight(meal_at))
    or any day in @draws {
      is_in_day(meal_at, day.midnight) and result == @left_in(day.midnight)
    }

  var share = min(full_share(meals), @left_in(meals.midnight(meal_at)))
  for day in @draws {
    if is_in_day(meal_at, day.midnight) { share = min(share, @left_in(day.midnight)) }
  }

  share
}

pub fn Shares.after_meal(self, meals: Schedule, meal_at: Moment) -> Shares {
  // The meal is counted, and none that could share a day with it or a later one is forgotten.
  claim if @offer(meals, meal_at) > 0 {
    result.draws.last()
      == Draw { meal_at, midnight: meals.midnight(meal_at), share: @offer(meals, meal_at) }
  }

  claim every draw in @draws {
    if meal_at - draw.meal_at < 24h { result.draws.has(draw) }
  }

  share = @offer(meals, meal_at)
  if share == 0 { return self }
  var draws = @draws.filter(draw => meal_at - draw.meal_at < 24h)
  draws.push(Draw { meal_at, midnight: meals.midnight(meal_at), share })
  Shares { draws }
}
