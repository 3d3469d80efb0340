// Feeding a pond, accounting for the feed that didn't go in, and checking the trays.
import error
import json { Json }
import server/http { Created, Reply, Request, Response, SignedIn }
import server/verbs { Verbs }
import ../corrections { CheckBasis }
import ../crop { Crop }
import ../feeding { Feeding }
import ../ledger { Ledger }
import ../pond { Hold }
import ../ration { ration_g }
import ../state { database, manager_role }
import ../trays { Leftovers }
import ../water { Reading }
import ./bodies
import ./crops { growing_in }
import ./pages { Wanted }

pub fn add_routes(edit router: http.Router<Text>) {
  router.read("GET /crops/:id/feedings", list)
  router.write("POST /ponds/:name/feedings", feed)
  router.write("PUT /feedings/:id/unused", record_unused)
  router.write("POST /feedings/:id/trays", check_trays)
  router.write("PUT /feedings/:id/trays", correct_trays)
}

data FeedingView {
  id: Text,
  at: Moment,
  by: Text,
  reading: Reading,
  feed: Ledger,
  trays_open: Moment,
  trays_close: Moment,
  trays: trays.Check?,
}

FeedingView is Json { writes_null = true }

fn view(id: Str, feeding: Feeding) -> FeedingView {
  FeedingView {
    id,
    at: feeding.at,
    by: feeding.by,
    reading: feeding.reading,
    feed: feeding.feed,
    trays_open: feeding.trays_open,
    trays_close: feeding.trays_close,
    trays: feeding.trays,
  }
}

data Feedings { feedings: List<FeedingView>, next: Text? }
Feedings is Json { writes_null = true }

fn list(_: SignedIn<Text>, request: Request, id: Str, wanted: Wanted) -> Feedings {
  database.read(request, state => {
    _ = error.found(state.crops.get(id))
    newest_first = state.feedings.all_with_key(it => it.crop, id).reversed()
    page = newest_first.page(wanted.from, wanted.limit, (key, feeding) => view(key, feeding))
    Feedings { feedings: page.items, next: page.next }
  })
}

fn refusal(hold: Hold) -> error.Error {
  match hold {
    :no_meal_due => error.conflict("no meal is due", code: "no_meal_due")
    :trays_first => error.conflict("the last meal's trays come first", code: "trays_first")
    :untested => error.conflict("test the water first", code: "untested")
    :low_oxygen => error.conflict("the oxygen is below the pond's limit", code: "low_oxygen")
    :too_cold => error.conflict("the water is too cold", code: "too_cold")
    :too_hot => error.conflict("the water is too hot", code: "too_hot")
  }
}

// The hand sends this from the pond's edge, and throws in as much as the reply says.
fn feed(caller: SignedIn<Text>, request: Request, name: Str, body: http.Body) -> Response {
  bodies.check_empty(body)
  database.write(request, caller, (state, tx) => {
    (crop_id, crop) = growing_in(state, name)
    pond = state.pond_of(crop)
    if pond.hold(state.last_feeding(crop), tx.now) is some(hold) { fail refusal(hold) }

    meal_at = pond.due_meal(tx.now) else panic("a pond that isn't held has a meal due")
    id = tx.new_id()
    feeding = Feeding {
      crop: crop_id,
      at: tx.now,
      by: tx.user_id,
      reading: pond.reading else panic("water that's fit has been tested"),
      feed: Ledger(ration_g(crop, state.table_for(crop), pond.share_for(meal_at), tx.now)),
      is_shortened: pond.is_shortened(meal_at),
      trays_open: tx.now + 1m * pond.plan.tray_window.opens_after_minutes,
      trays_close: tx.now + 1m * pond.plan.tray_window.closes_after_minutes,
    }

    state.ponds.put(crop.pond, pond.after_meal(meal_at, tx.now))
    state.feedings.insert(id, feeding)
    state.crops.put(crop_id, Crop { ..crop, last_feeding: id })
    Created(view(id, feeding)).respond()
  })
}

data Unused is Json { returned_g: Size, spilled_g: Size }

fn record_unused(caller: SignedIn<Text>, request: Request, id: Str, unused: Unused) -> Response {
  database.write(request, caller, (state, tx) => {
    var feeding = error.found(state.feedings.get(id))
    if feeding.by != tx.user_id and tx.role < manager_role {
      fail error.forbidden("only the hand who drew this feed, or a manager, can account for it")
    }

    corrected = feeding.feed.with_unused(unused.returned_g, unused.spilled_g)
      else fail error.conflict("that's more feed than was issued", code: "more_than_issued")

    // Otherwise feed could be returned, and then given after all once the oxygen had fallen.
    gives_more = corrected.given_g > feeding.feed.given_g
    pond = state.pond_of(state.crop(feeding.crop))
    if gives_more and pond.water_hold(tx.now) is some(hold) { fail refusal(hold) }

    feeding.feed = corrected
    state.feedings.put(id, feeding)
    http.json_of(200, view(id, feeding))
  })
}

data TraysSeen is Json { left_percent: Leftovers }

fn check_trays(caller: SignedIn<Text>, request: Request, id: Str, seen: TraysSeen) -> Response {
  database.write(request, caller, (state, tx) => {
    var feeding = error.found(state.feedings.get(id))
    crop = state.crop(feeding.crop)
    check_latest(crop, id)
    if feeding.feed.given_g == 0 {
      fail error.conflict("no feed went in", code: "nothing_given")
    }

    if feeding.has_final_check() {
      fail error.conflict("these trays have been checked", code: "already_checked")
    }

    check_not_dropped(feeding)
    check = feeding.judge_trays(seen.left_percent, tx.user_id, tx.now)
    rates = state.table_for(crop)
    state.crops.put(feeding.crop, crop.after_trays(check, feeding.portion(), rates))
    if check.timing is not :early {
      samples = state.samples.count_under(feeding.crop)
      state.check_bases.put(crop.pond, CheckBasis(crop, feeding, rates, samples, seen.left_percent))
    }

    feeding.trays = crop.recorded(check)
    state.feedings.put(id, feeding)
    http.json_of(200, view(id, feeding))
  })
}

fn correct_trays(caller: SignedIn<Text>, request: Request, id: Str, seen: TraysSeen) -> Response {
  database.write(request, caller, (state, tx) => {
    var feeding = error.found(state.feedings.get(id))
    if feeding.trays is some(made) and made.by != tx.user_id and tx.role < manager_role {
      fail error.forbidden("only the hand who made this check, or a manager, can put it right")
    }

    crop = state.crop(feeding.crop)
    check_latest(crop, id)
    if not feeding.has_final_check() {
      fail error.conflict("these trays have had no final check", code: "not_checked")
    }

    check_not_dropped(feeding)
    basis = state.open_check_basis(feeding.crop, crop)
      else fail error.conflict("the check has been settled, and can't be changed", code: "settled")

    check = feeding.trays else never

    // No route saves rows that would panic here. But a proof starts from any rows at all, so these
    // give it what it needs: the first for rules/appetite.stet, and the second for
    // rules/checks.stet.
    if basis.crop.last_weighing != crop.last_weighing { panic("only a sample weighs a crop") }
    if check.change_percent > 0 and check.timing is not :on_time {
      panic("only a check that's on time raises a ration")
    }

    right = basis.put_right(crop, feeding, check, seen.left_percent, tx.now)
    state.crops.put(feeding.crop, right.crop)
    state.check_bases.put(crop.pond, right.basis)
    feeding.trays = right.check
    state.feedings.put(id, feeding)
    http.json_of(200, view(id, feeding))
  })
}

fn check_latest(crop: Crop, feeding_id: Str) {
  crops.check_growing(crop)
  if crop.last_feeding != some(feeding_id) {
    fail error.conflict("the pond has been fed again since", code: "fed_again")
  }
}

fn check_not_dropped(feeding: Feeding) {
  if feeding.has_dropped_trays {
    fail error.conflict("the pond has been thinned since", code: "thinned")
  }
}
