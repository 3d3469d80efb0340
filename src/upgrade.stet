// Fills in what an earlier release didn't save.
import ./state { State }

// A pond didn't always keep its last meal. Without this, one that was fed just before the upgrade
// would be offered that meal again. The plan that it was fed under is gone, so today's stands in.
pub fn recall_last_meals(edit state: State) {
  for name in state.ponds.all().keys() {
    var pond = state.ponds.get(name) else panic("its key was just listed")
    if pond.last_meal is not none { continue }
    fed_at = last_fed_at(state, name) else continue
    pond.last_meal = pond.plan.meals.serve(pond.plan.meals.latest_meal(fed_at), fed_at)
    state.ponds.put(name, pond)
  }
}

fn last_fed_at(state: State, pond_name: Str) -> Moment? {
  for row in state.crops.all_with_key(it => it.pond, pond_name).reversed() {
    if state.last_feeding(row.value()) is some(feeding) { return feeding.at }
  }

  none
}
