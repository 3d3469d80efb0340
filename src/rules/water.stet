// No feed goes into unfit water, and a pond's reading is its latest one.
part of state

fn enforce_water_rules(before: State, after: State, edit tx: Tx) {
  fed_in_fit_water = after.feedings.all_changes(before.feedings, (_, was, is_now) => {
    feeding = is_now else return true
    feeding.feed.given_g <= (was?.feed.given_g else 0)
      or (before.has_fit_water(feeding.crop, tx.now) and after.has_fit_water(feeding.crop, tx.now))
  })

  kept_water = tx.keeps_rule("a pond outside its limits gets no feed", fed_in_fit_water)
  proved require kept_water

  // A new reading comes by itself, and never as part of another change to the pond.
  reading_is_latest = after.ponds.all_changes(before.ponds, (_, was, is_now) => {
    later = is_now else return true
    if later.reading == was?.reading { return true }
    was is some(earlier)
      and later.reading is some(reading)
      and reading.at == tx.now
      and reading.by == tx.user_id
      and later == Pond { ..earlier, reading }
  })

  kept_reading = tx.keeps_rule("only a new test replaces a pond's reading", reading_is_latest)
  proved require kept_reading
}

// This doesn't call water.condition, so that a slip there can't also hide from the rule.
fn State.has_fit_water(self, crop_id: Str, now: Moment) -> Bool {
  @crops.get(crop_id) is some(crop)
    and @ponds.get(crop.pond) is some(pond)
    and pond.reading is some(reading)
    and reading.oxygen >= pond.plan.limits.min_oxygen
    and pond.plan.limits.min_celsius <= reading.celsius <= pond.plan.limits.max_celsius
    and 0s <= now - reading.at <= 30m
}
