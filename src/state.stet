// The stored data, and the rules that every change to it has to pass.
part rules/water
part rules/grams
part rules/meals
part rules/checks
part rules/catches
part rules/managers
part rules/limits

import server/saved_state { Tx }
import server/store
import ./catching { Catch, Caught }
import ./crop { Crop }
import ./feed_table { FeedTable }
import ./feeding { Feeding }
import ./ledger { Ledger }
import ./pond { Pond }
import ./ration { ration_g }
import ./recount { Basis }
import ./sample { Sample }
import ./thinning { Thinning }
import ./trays

pub const manager_role = 1  // the first manager's, and later ones have more

pub data CropIndexes { pond: store.Index<Text> }

pub CropIndexes is store.Indexes<Text, Crop> {
  fn add_keys(edit self, _id: Text, crop: Crop) { @pond.add(crop.pond) }
}

pub data FeedingIndexes { crop: store.Index<Text> }

pub FeedingIndexes is store.Indexes<Text, Feeding> {
  fn add_keys(edit self, _id: Text, feeding: Feeding) { @crop.add(feeding.crop) }
}

pub data CatchIndexes { crop: store.Index<Text> }

pub CatchIndexes is store.Indexes<Text, Catch> {
  fn add_keys(edit self, _id: Text, haul: Catch) { @crop.add(haul.crop) }
}

// Feeding tables and ponds are found by the names that the manager gave them, and the rest by id.
// No row but a thinning is ever removed, so one that another row names is always there.
pub type State {
  pub tables: store.Table<Text, FeedTable> = store.Table(),
  pub ponds: store.Table<Text, Pond> = store.Table(),
  pub crops: store.Table<Text, Crop, store.InMemory, CropIndexes> = store.Table(),
  pub feedings: store.Table<Text, Feeding, store.InMemory, FeedingIndexes> = store.Table(),
  pub samples: store.Table<(Text, Text), Sample> = store.Table(),  // under their crop's id
  pub catches: store.Table<Text, Catch, store.InMemory, CatchIndexes> = store.Table(),
  pub bases: store.Table<Text, Basis> = store.Table(),  // of each pond's last final tray check
  pub thinnings: store.Table<Text, Thinning> = store.Table(),  // of each crop's last partial catch
}

pub State is store.Tables

pub const database = saved_state.Database<State>.new()

pub fn State.crop(self, id: Str) -> Crop { @crops.get(id) else panic("a crop is never removed") }

pub fn State.last_feeding(self, crop: Crop) -> Feeding? {
  @feedings.get(try crop.last_feeding) else panic("a feeding is never removed")
}

pub fn State.last_sampled(self, crop_id: Str) -> Moment? {
  for row in @samples.all().under(crop_id).reversed() { return row.value().at }
  none
}

// What the check of the crop's latest feeding was worked out from. Returns none if a sample has
// settled that check, or if it was saved by a release that didn't keep this.
pub fn State.open_basis(self, crop_id: Str, crop: Crop) -> Basis? {
  basis = try @bases.get(crop.pond)
  if basis.crop.last_feeding != crop.last_feeding { return none }
  if basis.samples != @samples.count_under(crop_id) { return none }
  basis
}

// What the crop's latest partial catch was worked out from. Returns none if it's too late to work
// that out again, or if it was saved by a release that didn't keep this.
pub fn State.open_thinning(self, crop_id: Str) -> Thinning? {
  (thinning, crop) = (try @thinnings.get(crop_id), try @crops.get(crop_id))
  if crop.harvest is not none or crop.last_feeding != thinning.crop.last_feeding { return none }
  if thinning.samples != @samples.count_under(crop_id) { return none }
  thinning
}

pub fn State.total_feed(self, crop_id: Str) -> Ledger {
  var total = Ledger(0)
  for row in @feedings.all_with_key(it => it.crop, crop_id) { total = total.plus(row.value().feed) }
  total
}

pub fn State.total_caught(self, crop_id: Str) -> Caught {
  var total = Caught {}
  for row in @catches.all_with_key(it => it.crop, crop_id) { total = total.plus(row.value()) }
  total
}

pub fn State.pond_of(self, crop: Crop) -> Pond {
  @ponds.get(crop.pond) else panic("a crop's pond is never removed")
}

pub fn State.table_for(self, crop: Crop) -> FeedTable {
  @tables.get(@pond_of(crop).plan.feed_table) else panic("a plan's table is never removed")
}

// Whether the crop's latest meal was a full one, and its trays are inside their window, have never
// been lifted, and haven't been dropped for a catch.
fn State.has_timely_trays(self, crop: Crop, now: Moment) -> Bool {
  crop.last_feeding is some(id)
    and @feedings.get(id) is some(feeding)
    and not feeding.is_shortened
    and not feeding.is_thinned
    and feeding.trays is none
    and feeding.trays_open <= now <= feeding.trays_close
}

fn State.is_after_sample(self, earlier: Crop, later: Crop, now: Moment) -> Bool {
  @ponds.get(earlier.pond) is some(pond)
    and @tables.get(pond.plan.feed_table) is some(rates)
    and later == earlier.after_sample(later.last_weighing.weight, rates, now)
}

// Whether the crop's latest check has just been put right, and the crop is no hungrier than the
// figures from inside the window make it, or a late check's first ones. This doesn't call Basis's
// methods, so that a slip there can't also hide from the rule.
fn State.is_within_timely_figures(self, crop_id: Str, crop: Crop, now: Moment) -> Bool {
  basis = @open_basis(crop_id, crop) else return false
  feeding = @feedings.get(crop.last_feeding else return false) else return false
  check = feeding.trays else return false
  timely = trays.Check {
    ..check,
    left_percent: basis.timely_left,
    change_percent: trays.change_for(
      check.timing, basis.timely_left, basis.feed, basis.is_shortened,
    ),
  }

  after_timely = basis.crop.after_trays(timely, basis.feed, basis.is_shortened, basis.rates)
  may_raise = check.timing is :on_time and not basis.is_shortened
  check.corrected_at == some(now)
    and not feeding.is_thinned
    and (may_raise or crop.is_no_hungrier_than(basis.crop))
    and crop.is_no_hungrier_than(after_timely)
}

pub State is saved_state.Stored {
  keeps_members = true

  fn rules(before: State, after: State, edit tx: Tx) {
    // A new table won't compile until it's listed here.
    State { tables: _, ponds: _, crops, feedings: _, samples, catches: _, bases: _, thinnings: _ } =
      after

    enforce_water_rules(before, after, edit tx)

    // Besides trays, only a new sample raises appetite, by no more than `after_sample` says, or a
    // catch's correction, by no more than the catch took. Trays that raise it are used up by the
    // same change, unless they're put right.
    raised_in_time = crops.all_changes(before.crops, (id, was, is_now) => {
      (some(earlier), some(later)) = (was, is_now) else return true
      later.is_no_hungrier_than(earlier)
        or (before.has_timely_trays(earlier, tx.now)
          and not after.has_timely_trays(earlier, tx.now)
          and later.last_weighing == earlier.last_weighing)
        or after.is_within_timely_figures(id, later, tx.now)
        or before.is_thinned_afresh(after, id)
        or (samples.count_under(id) > before.samples.count_under(id)
          and before.is_after_sample(earlier, later, tx.now))
    })

    kept_window = tx.keeps_rule("a tray outside its window never raises a ration", raised_in_time)
    proved require kept_window

    enforce_gram_rules(before, after, edit tx)
    enforce_meal_rules(before, after, edit tx)
    enforce_check_rules(before, after, edit tx)
    enforce_catch_rules(before, after, edit tx)
    enforce_manager_rules(before, after, edit tx)
    enforce_limit_rules(before, after, edit tx)
  }
}
