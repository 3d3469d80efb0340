// Each feeding is a meal that was due, as its pond's plan has it, and no meal is given twice.
part of state

fn enforce_meal_rules(before: State, after: State, edit tx: Tx) {
  // Only one feeding can be the latest of the pond's crop, so two can't share a meal.
  meal_was_due = after.feedings.all_changes(before.feedings, (id, was, is_now) => {
    (none, some(feeding)) = (was, is_now) else return true
    after.crops.get(feeding.crop) is some(crop)
      and crop.last_feeding == some(id)
      and before.ponds.get(crop.pond) is some(earlier)
      and earlier.crop == some(feeding.crop)
      and after.ponds.get(crop.pond) is some(later)
      and uses_up_meal(earlier, later, tx.now)
  })

  kept_meal = tx.keeps_rule("each feeding uses up a meal that was due", meal_was_due)
  proved require kept_meal

  // An upgrade may fill in one that's missing.
  meal_stands = after.ponds.all_changes(before.ponds, (_, was, is_now) => {
    earlier = was else return true
    later = is_now else return false
    earlier.last_meal is none
      or later.last_meal == earlier.last_meal
      or uses_up_meal(earlier, later, tx.now)
  })

  kept_last_meal = tx.keeps_rule("a pond keeps its last meal until the next one", meal_stands)
  proved require kept_last_meal

  // With Shares' claim, this means that no day's shares come to more than one. An upgrade may
  // fill in those of a pond that has none.
  shares_stand = after.ponds.all_changes(before.ponds, (_, was, is_now) => {
    (some(earlier), some(later)) = (was, is_now) else return true
    earlier.shares.draws.is_empty()
      or later.shares == earlier.shares
      or uses_up_meal(earlier, later, tx.now)
  })

  kept_shares = tx.keeps_rule("a share that was drawn stays drawn", shares_stand)
  proved require kept_shares

  latest_is_newest = after.crops.all_changes(before.crops, (crop_id, was, is_now) => {
    is_now?.last_feeding == was?.last_feeding
      or (is_now?.last_feeding is some(id)
        and not before.feedings.has(id)
        and after.feedings.get(id)?.crop == some(crop_id))
  })

  kept_latest = tx.keeps_rule("a crop's latest feeding is its newest", latest_is_newest)
  proved require kept_latest

  follows_plan = after.feedings.all_changes(before.feedings, (_, was, is_now) => {
    later = is_now else return true
    earlier = was else return before.is_as_planned(later, tx.user_id, tx.now)
    later == Feeding {
      ..earlier,
      feed: later.feed,
      trays: later.trays,
      has_dropped_trays: later.has_dropped_trays,
    }
  })

  kept_plan = tx.keeps_rule("a feeding follows the plan, and keeps its window", follows_plan)
  proved require kept_plan
}

// Whether the pond had a meal due, and now has it down as given, and its share as drawn.
fn uses_up_meal(earlier: Pond, later: Pond, now: Moment) -> Bool {
  meal_at = earlier.due_meal(now) else return false
  later.last_meal == earlier.plan.meals.serve(meal_at, now)
    and later.shares == earlier.shares.after_meal(earlier.plan.meals, meal_at)
}

// Whether a new feeding says when it really happened, and takes the rest from its pond and crop.
// This doesn't call Pond.share_for, so that a slip there can't issue more than the share that's
// saved.
fn State.is_as_planned(self, feeding: Feeding, user_id: Str, now: Moment) -> Bool {
  @crops.get(feeding.crop) is some(crop)
    and @ponds.get(crop.pond) is some(pond)
    and @tables.get(pond.plan.feed_table) is some(rates)
    and feeding.at == now
    and feeding.by == user_id
    and pond.reading == some(feeding.reading)
    and pond.due_meal(now) is some(meal_at)
    and feeding.feed.issued_g
      == ration_g(crop, rates, pond.shares.offer(pond.plan.meals, meal_at), now)
    and feeding.is_shortened == pond.is_shortened(meal_at)
    and feeding.trays_open == now + 1m * pond.plan.tray_window.opens_after_minutes
    and feeding.trays_close == now + 1m * pond.plan.tray_window.closes_after_minutes
    and feeding.trays is none
    and not feeding.has_dropped_trays
}
