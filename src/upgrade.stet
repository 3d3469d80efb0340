// Fills in what an earlier release didn't save.
import ./state { State }

// Whether a pond that has been fed lacks its last meal or its shares.
pub fn is_needed(state: State) -> Bool {
  for row in state.ponds.all() {
    pond = row.value()
    has_gap = pond.last_meal is none or pond.shares.draws.is_empty()
    if has_gap and not last_day_of_feedings(state, row.key()).is_empty() { return true }
  }

  false
}

// A pond didn't always keep its last meal. Without this, one that was fed just before the upgrade
// would be offered that meal again. The plan that it was fed under is gone, so today's stands in.
pub fn recall_last_meals(edit state: State) {
  for name in state.ponds.all().keys() {
    var pond = state.ponds.get(name) else panic("its key was just listed")
    if pond.last_meal is not none { continue }
    fed_at = last_day_of_feedings(state, name).last() else continue
    pond.last_meal = pond.plan.meals.serve(pond.plan.meals.latest_meal(fed_at), fed_at)
    state.ponds.put(name, pond)
  }
}

// Nor did it keep its shares. Each feeding counts as one meal of today's plan: the one that would
// have been due then, or else one at the feeding's own time.
pub fn recall_shares(edit state: State) {
  for name in state.ponds.all().keys() {
    var pond = state.ponds.get(name) else panic("its key was just listed")
    if not pond.shares.draws.is_empty() { continue }
    for fed_at in last_day_of_feedings(state, name) {
      meal_at = pond.plan.meals.due_meal(none, fed_at) else fed_at
      pond.shares = pond.shares.after_meal(pond.plan.meals, meal_at)
    }

    if not pond.shares.draws.is_empty() { state.ponds.put(name, pond) }
  }
}

// When the pond was fed in the 24 hours up to its last feeding, earliest first.
fn last_day_of_feedings(state: State, pond_name: Str) -> List<Moment> {
  var newest_first = List<Moment>()
  for crop in state.crops.all_with_key(it => it.pond, pond_name).reversed() {
    for feeding in state.feedings.all_with_key(it => it.crop, crop.key()).reversed() {
      fed_at = feeding.value().at
      if newest_first.first() is some(last) and last - fed_at >= 24h {
        return newest_first.reversed()
      }

      newest_first.push(fed_at)
    }
  }

  newest_first.reversed()
}
