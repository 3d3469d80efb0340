// One meal that a pond was given, and the check of its trays.
import server/store
import ./ledger { Ledger }
import ./trays { Leftovers, Portion, Timing }
import ./water

// The window is fixed when the feed goes in, so a change of plan can't make a late check timely.
pub data Feeding {
  crop: Text,
  at: Moment,
  by: Text,
  reading: water.Reading,  // the one that allowed it
  feed: Ledger,
  is_shortened: Bool = false,  // Its day had less than a full share left.
  trays_open: Moment,
  trays_close: Moment,
  trays: trays.Check? = none,
  has_dropped_trays: Bool = false,  // by a catch, since the meal was measured out for more shrimp
}

pub Feeding is store.Row { has_dropped_trays as "is_thinned" }

pub fn Feeding.portion(self) -> Portion { Portion { feed: @feed, is_shortened: @is_shortened } }

// Trays count once. An early check doesn't count, so they can be checked again after one.
pub fn Feeding.has_final_check(self) -> Bool {
  @trays is some(earlier) and earlier.timing is not :early
}

pub fn Feeding.awaits_trays(self, now: Moment) -> Bool {
  @feed.given_g > 0 and not @has_final_check() and not @has_dropped_trays and now <= @trays_close
}

pub fn Feeding.judge_trays(self, left: Leftovers, by: Str, now: Moment) -> trays.Check {
  claim if now < @trays_open or now > @trays_close { result.change_percent <= 0 }

  timing = @timing(now)
  change_percent = trays.change_for(timing, left, @portion())
  trays.Check { at: now, by, left_percent: left, timing, change_percent }
}

fn Feeding.timing(self, now: Moment) -> Timing {
  if now < @trays_open { return :early }
  if now > @trays_close { return :late }
  if @trays is none { :on_time } else { :disturbed }
}
