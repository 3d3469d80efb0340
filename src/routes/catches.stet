// Weighing what comes out of a pond.
import error
import json { Json }
import server/http { Created, Reply, Request, Response, SignedIn, Staff }
import server/verbs { Verbs }
import ../catching { Catch, CatchWeight }
import ../corrections { CatchBasis }
import ../crop { Crop }
import ../feed_table { ShrimpWeight }
import ../state { database, State }
import ./crops
import ./pages { Wanted }

pub fn add_routes(edit router: http.Router<Text>) {
  router.read("GET /crops/:id/catches", list)
  router.write("POST /crops/:id/catches", record)
  router.write("PUT /catches/:id", correct)
}

data CatchView is Json {
  id: Text,
  at: Moment,
  by: Text,
  total_kg: CatchWeight,
  mean_weight_g: ShrimpWeight,
  count: Int,
  final: Bool,
}

fn view(id: Str, haul: Catch) -> CatchView {
  CatchView {
    id,
    at: haul.at,
    by: haul.by,
    total_kg: haul.total_kg,
    mean_weight_g: haul.mean_weight_g,
    count: haul.count(),
    final: haul.is_final,
  }
}

data Catches { catches: List<CatchView>, next: Text? }
Catches is Json { writes_null = true }

fn list(_: SignedIn<Text>, request: Request, id: Str, wanted: Wanted) -> Catches {
  database.read(request, state => {
    _ = error.found(state.crops.get(id))
    newest_first = state.catches.all_with_key(it => it.crop, id).reversed()
    page = newest_first.page(wanted.from, wanted.limit, (key, haul) => view(key, haul))
    Catches { catches: page.items, next: page.next }
  })
}

data NewCatch is Json {
  total_kg: CatchWeight,
  mean_weight_g: ShrimpWeight,
  final: Bool = false,
  confirmed: Bool = false,
}

fn record(manager: Staff<Text>, request: Request, id: Str, new: NewCatch) -> Response {
  error.check(
    new.final or catching.count_of(new.total_kg, new.mean_weight_g) > 0,
    "a partial catch must come to at least one shrimp",
    code: "no_shrimp",
  )

  database.write(request, manager, (state, tx) => {
    _ = error.found(state.crops.get(id))
    catch_id = tx.new_id()
    haul = Catch {
      crop: id,
      at: tx.now,
      by: tx.user_id,
      total_kg: new.total_kg,
      mean_weight_g: new.mean_weight_g,
      is_final: new.final,
    }

    if haul.is_final {
      save_final_catch(edit state, catch_id, haul, new.confirmed)
    } else {
      save_partial_catch(edit state, catch_id, haul, new.confirmed)
    }

    Created(view(catch_id, haul)).respond()
  })
}

// For the claims, which don't call the functions that decide this.
spec fn is_usual_weight(haul: Catch, estimate: ShrimpWeight) -> Bool {
  estimate.units <= 2 * haul.mean_weight_g.units <= 4 * estimate.units
}

fn save_partial_catch(edit state: State, id: Str, haul: Catch, is_confirmed: Bool) {
  spec was = (old state).crop(haul.crop)
  spec table_was = (old state).table_for(was)
  spec believed = was.estimated_weight(table_was, haul.at)
  proved require not haul.is_final

  // These are the only refusals, and they change nothing.
  claim succeeds
    == (was.harvest is none
      and haul.count() < was.head_count()
      and (is_confirmed
        or (is_usual_weight(haul, believed) and 4 * haul.count() <= 3 * was.likely_count())))

  claim if fails { identical(state, old state) }
  claim if succeeds { state.catches.row(id) == some(haul) }

  // So the claims about `after_partial_catch` hold of what's saved.
  claim if succeeds {
    state.crops.row(haul.crop) == some(was.after_partial_catch(haul.count(), table_was, haul.at))
  }

  // A correction starts again from just what this started from.
  claim if succeeds {
    state.open_catch_basis(haul.crop) is some(kept)
      and kept.catch_id == id
      and kept.crop == was
      and kept.rates == table_was
  }

  crop = state.crop(haul.crop)
  crops.check_growing(crop)
  check_head_count(crop.head_count() - haul.count())
  rates = state.table_for(crop)
  estimate = crop.estimated_weight(rates, haul.at)
  if not is_confirmed and haul.is_odd_as_partial(crop.likely_count(), estimate) {
    fail odd_catch(haul, "likely count", crop.likely_count(), estimate)
  }

  state.catches.insert(id, haul)
  state.crops.put(haul.crop, crop.after_partial_catch(haul.count(), rates, haul.at))
  samples = state.samples.count_under(haul.crop)
  state.catch_bases.put(haul.crop, CatchBasis { catch_id: id, crop, rates, samples })
  drop_trays(edit state, crop)
}

fn save_final_catch(edit state: State, id: Str, haul: Catch, is_confirmed: Bool) {
  spec was = (old state).crop(haul.crop)
  spec believed = was.estimated_weight((old state).table_for(was), haul.at)
  proved require haul.is_final

  // These are the only refusals, and they change nothing.
  claim succeeds
    == (not was.has_final_catch()
      and (is_confirmed or (is_usual_weight(haul, believed) and haul.count() <= was.head_count())))

  claim if fails { identical(state, old state) }
  claim if succeeds { state.catches.row(id) == some(haul) }

  // One that comes later leaves the harvest's time, and the pond's new crop, alone.
  claim if succeeds and was.harvest is some(harvest) {
    state.crops.row(haul.crop)?.harvest?.at == harvest.at
      and identical(state.ponds, (old state).ponds)
      and state.crops.differs_only_at((old state).crops, haul.crop)
  }

  crop = state.crop(haul.crop)

  // Only a crop's first final catch may come after its harvest.
  if crop.has_final_catch() { crops.check_growing(crop) }
  estimate = crop.estimated_weight(state.table_for(crop), haul.at)
  if not is_confirmed and haul.is_odd_as_final(crop.head_count(), estimate) {
    fail odd_catch(haul, "head count", crop.head_count(), estimate)
  }

  state.catches.insert(id, haul)
  state.crops.put(haul.crop, crop.after_final_catch(haul.mean_weight_g, haul.at))

  // If it was harvested earlier, its pond may hold a new crop.
  if crop.harvest is none { crops.empty_pond(edit state, crop) }
}

// A slip in either weight shows in the count too, so the refusal gives all four figures.
fn odd_catch(haul: Catch, count_name: Literal, count: Size, estimate: ShrimpWeight) -> error.Error {
  error.conflict(
    "that's {haul.count()} shrimp of {haul.mean_weight_g} g, but the {count_name} is {count} of {estimate} g, so correct or confirm it",
    code: "odd_catch",
  )
}

// The last meal was measured out for more shrimp than the pond now holds.
fn drop_trays(edit state: State, crop: Crop) {
  if crop.last_feeding is some(last) {
    _ = state.feedings.update(last, feeding => { feeding.has_dropped_trays = true })
  }
}

data Correction is Json { total_kg: CatchWeight, mean_weight_g: ShrimpWeight }

fn correct(manager: Staff<Text>, request: Request, id: Str, right: Correction) -> Response {
  database.write(request, manager, (state, _) => {
    http.json_of(200, view(id, save_correction(edit state, id, right)))
  })
}

fn save_correction(edit state: State, id: Str, right: Correction) -> Catch {
  claim if succeeds {
    (old state).catches.row(id) is some(first)
      and result == Catch { ..first, total_kg: right.total_kg, mean_weight_g: right.mean_weight_g }
  }

  // In time, the crop ends up as `save_partial_catch` would have left it, or as it was without a
  // catch, and may be corrected again. Otherwise only the head count and the final weight follow,
  // the harvest keeps its time, and none of the crop's catches is in time any longer.
  claim if succeeds {
    (old state).crops.row(result.crop) is some(was)
      and state.crops.row(result.crop) is some(now)
      and if (old state).open_catch_basis(result.crop) is some(kept) and kept.catch_id == id {
        state.open_catch_basis(result.crop) == some(kept)
          and now
            == if result.count() == 0 {
              kept.crop
            } else {
              kept.crop.after_partial_catch(result.count(), kept.rates, result.at)
            }
      } else {
        now == Crop { ..was, taken: now.taken, harvest: now.harvest }
          and now.harvest?.at == was.harvest?.at
          and state.open_catch_basis(result.crop) is none
      }
  }

  earlier = error.found(state.catches.get(id))
  later = Catch { ..earlier, total_kg: right.total_kg, mean_weight_g: right.mean_weight_g }
  var crop = state.crop(earlier.crop)
  more_taken = later.taken() - earlier.taken()
  check_head_count(crop.head_count() - more_taken)

  // No route saves rows that would reach the two panics below. But the proof of the claim above
  // starts from any rows at all, so they rule out those that don't fit together.
  if state.open_catch_basis(earlier.crop) is some(basis) and basis.catch_id == id {
    // Without this, starting again from the basis would lose whatever else had moved the crop.
    if not basis.accounts_for(crop, earlier) { panic("only its catch has moved the crop") }
    crop = basis.crop_after(later)
  } else {
    // Appetite, and the part of the head count that's thought alive, are left to the trays.
    crop.taken += more_taken
    state.catch_bases.remove(earlier.crop)
  }

  if later.is_final {
    // Without this, a correction could harvest the crop, or weigh a harvest for the first time.
    if not crop.has_final_catch() { panic("a final catch has weighed its crop's harvest") }
    crop = crop.after_final_catch(later.mean_weight_g, later.at)
  }

  state.crops.put(earlier.crop, crop)
  state.catches.put(id, later)
  if more_taken > 0 { drop_trays(edit state, crop) }
  later
}

fn check_head_count(head_count: Int) {
  if head_count < 1 {
    fail error.conflict(
      "the partial catches would leave none of the shrimp that were stocked",
      code: "more_than_stocked",
    )
  }
}
