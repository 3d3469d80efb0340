// What a check of the feed trays says about the next ration.
import json { Json }
import ./ledger { Ledger }

pub type Minutes = Int where 1 <= it <= 720

// How long after a feeding its trays should be lifted. Both ends are inside the window.
pub data Window is Json { opens_after_minutes: Minutes, closes_after_minutes: Minutes }
  where opens_after_minutes < closes_after_minutes, "must open before it closes"

// The percentage of its feed that each tray still holds.
pub type Leftover = Int where 0 <= it <= 100
pub type Leftovers = List<Leftover> where 1 <= it.size <= 50

// On average, since the two may be of different numbers of trays.
pub fn is_fuller(left: Leftovers, other: Leftovers) -> Bool {
  left.sum() * other.size > other.sum() * left.size
}

expect is_fuller([9], [0, 0, 26]) and not is_fuller([9], [0, 0, 27])

// `disturbed` is inside the window, but after an early check, which may have washed feed out.
pub type Timing = early | on_time | disturbed | late

// A percentage to add to the ration.
pub type Change = Int where -50 <= it <= 20

pub data Check {
  at: Moment,
  by: Text,
  left_percent: Leftovers,
  timing: Timing,
  change_percent: Change,
  corrected_at: Moment? = none,  // when its figures were last replaced
}

pub Check is Json { writes_null = true }

// What a pond was served at one meal, which is what its trays are judged against.
pub data Portion { feed: Ledger, is_shortened: Bool = false }

// Whether the trays show the pond's whole appetite. Empty trays don't if they were lifted at the
// wrong time, if the meal was shortened, or if much of the ration never went in.
pub fn is_fair_test(timing: Timing, portion: Portion) -> Bool {
  timing is :on_time
    and not portion.is_shortened
    and portion.feed.given_g * 10 >= portion.feed.issued_g * 9
}

// A crop that keeps emptying its trays may get more than this raise, as appetite.stet says.
pub fn change_for(timing: Timing, left: Leftovers, portion: Portion) -> Change {
  claim result <= 5
  claim (result > 0)
    == (timing is :on_time
      and left.all(tray => tray == 0)
      and not portion.is_shortened
      and portion.feed.given_g * 10 >= portion.feed.issued_g * 9)

  // Feed that's left over is never ignored, once the shrimp have had time to eat it.
  claim if timing is not :early and left.sum() > 10 * left.size { result <= -10 }

  if timing is :early { return 0 }
  if left.all(tray => tray == 0) {
    return if is_fair_test(timing, portion) { 5 } else { 0 }
  }

  cut_for(left.sum().ceil_div(left.size))
}

table cut_for(mean_left_percent: Int) -> Change {
  0..=10  => 0
  11..=25 => -10
  26..=50 => -25
  else    => -50
}

pub proof fn fuller_trays_cut_no_less(
  timing: Timing,
  fuller: Leftovers,
  other: Leftovers,
  portion: Portion,
) {
  require is_fuller(fuller, other)
  claim not fuller.all(tray => tray == 0)
  claim change_for(timing, fuller, portion) <= change_for(timing, other, portion)

  means_in_order(other.sum(), other.size, fuller.sum(), fuller.size)
}

proof fn means_in_order(low: Int, low_count: Int, high: Int, high_count: Int) {
  require low >= 0 and low_count > 0 and high_count > 0 and low * high_count <= high * low_count
  claim low.ceil_div(low_count) <= high.ceil_div(high_count)

  mul_monotonic(high, high.ceil_div(high_count) * high_count, low_count)
}
