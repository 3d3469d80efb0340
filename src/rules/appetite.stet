// What may make a crop hungrier, and so raise its ration. This is what stops a tray that's checked
// outside its window from doing so.
part of state

fn enforce_appetite_rules(before: State, after: State, edit tx: Tx) {
  raise_has_cause = after.crops.all_changes(before.crops, (id, was, is_now) => {
    (some(earlier), some(later)) = (was, is_now) else return true
    later.is_no_hungrier_than(earlier)
      or before.uses_up_timely_trays(after, earlier, later, tx.now)
      or after.is_within_timely_figures(id, later, tx.now)
      or before.is_caught_afresh(after, id)  // in catches.stet
      or before.follows_new_sample(after, id, earlier, later, tx.now)
  })

  kept_appetite =
    tx.keeps_rule("only timely trays, a correction or a sample raises appetite", raise_has_cause)
  proved require kept_appetite
}

// Trays that may raise appetite are used up by the same change, so they can't raise it twice.
fn State.uses_up_timely_trays(self, after: State, earlier: Crop, later: Crop, now: Moment) -> Bool {
  @has_timely_trays(earlier, now)
    and not after.has_timely_trays(earlier, now)
    and later.last_weighing == earlier.last_weighing
}

// Whether the crop's latest meal was a full one, and its trays are inside their window, have never
// been lifted, and haven't been dropped for a catch.
fn State.has_timely_trays(self, crop: Crop, now: Moment) -> Bool {
  crop.last_feeding is some(id)
    and @feedings.get(id) is some(feeding)
    and not feeding.is_shortened
    and not feeding.has_dropped_trays
    and feeding.trays is none
    and feeding.trays_open <= now <= feeding.trays_close
}

// Whether the crop's latest check has just been put right, and the crop is no hungrier than the
// figures from inside the window make it, or a late check's first ones. This doesn't call
// CheckBasis's methods, so that a slip there can't also hide from the rule.
fn State.is_within_timely_figures(self, crop_id: Str, crop: Crop, now: Moment) -> Bool {
  basis = @open_check_basis(crop_id, crop) else return false
  feeding = @feedings.get(crop.last_feeding else return false) else return false
  check = feeding.trays else return false
  portion = trays.Portion { feed: basis.feed, is_shortened: basis.is_shortened }
  timely = trays.Check {
    ..check,
    left_percent: basis.timely_left,
    change_percent: trays.change_for(check.timing, basis.timely_left, portion),
  }

  after_timely = basis.crop.after_trays(timely, portion, basis.rates)
  may_raise = check.timing is :on_time and not basis.is_shortened
  check.corrected_at == some(now)
    and not feeding.has_dropped_trays
    and (may_raise or crop.is_no_hungrier_than(basis.crop))
    and crop.is_no_hungrier_than(after_timely)
}

// Whether `after` has a new sample of the crop, which has moved just as `after_sample` says.
fn State.follows_new_sample(
  self,
  after: State,
  crop_id: Str,
  earlier: Crop,
  later: Crop,
  now: Moment,
) -> Bool {
  after.samples.count_under(crop_id) > @samples.count_under(crop_id)
    and @ponds.get(earlier.pond) is some(pond)
    and @tables.get(pond.plan.feed_table) is some(rates)
    and later == earlier.after_sample(later.last_weighing.weight, rates, now)
}
