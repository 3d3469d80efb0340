// The stored data, and how it's looked up. Each part has one subject's rules, which every change to
// the data has to pass.
part rules/water
part rules/appetite
part rules/grams
part rules/meals
part rules/checks
part rules/catches
part rules/managers
part rules/limits

import server/saved_state { Tx }
import server/store
import ./catching { Catch, Caught }
import ./corrections { CatchBasis, CheckBasis }
import ./crop { Crop }
import ./feed_table { FeedTable }
import ./feeding { Feeding }
import ./ledger { Ledger }
import ./pond { Pond }
import ./ration { ration_g }
import ./sample { Sample }
import ./trays

pub const manager_role = 1  // the first manager's, and later ones have more

pub data CropIndexes { pond: store.Index<Text> }

pub CropIndexes is store.Indexes<Text, Crop> {
  fn add_keys(edit self, _id: Text, crop: Crop) { @pond.add(crop.pond) }
}

pub data FeedingIndexes { crop: store.Index<Text> }

pub FeedingIndexes is store.Indexes<Text, Feeding> {
  fn add_keys(edit self, _id: Text, feeding: Feeding) { @crop.add(feeding.crop) }
}

pub data CatchIndexes { crop: store.Index<Text> }

pub CatchIndexes is store.Indexes<Text, Catch> {
  fn add_keys(edit self, _id: Text, haul: Catch) { @crop.add(haul.crop) }
}

// Feeding tables and ponds are found by the names that the manager gave them, and the rest by id.
// No row but a catch's basis is ever removed, so one that another row names is always there.
pub type State {
  pub tables: store.Table<Text, FeedTable> = store.Table(),
  pub ponds: store.Table<Text, Pond> = store.Table(),
  pub crops: store.Table<Text, Crop, store.InMemory, CropIndexes> = store.Table(),
  pub feedings: store.Table<Text, Feeding, store.InMemory, FeedingIndexes> = store.Table(),
  pub samples: store.Table<(Text, Text), Sample> = store.Table(),  // under their crop's id
  pub catches: store.Table<Text, Catch, store.InMemory, CatchIndexes> = store.Table(),

  // What a correction starts again from: for each pond's last final tray check, under the pond's
  // name, and for each crop's last partial catch, under the crop's id.
  pub check_bases: store.Table<Text, CheckBasis> = store.Table(),
  pub catch_bases: store.Table<Text, CatchBasis> = store.Table(),
}

pub State is store.Tables {
  check_bases as "bases"
  catch_bases as "thinnings"
}

pub const database = saved_state.Database<State>.new()

pub fn State.crop(self, id: Str) -> Crop { @crops.get(id) else panic("a crop is never removed") }

pub fn State.last_feeding(self, crop: Crop) -> Feeding? {
  @feedings.get(try crop.last_feeding) else panic("a feeding is never removed")
}

pub fn State.last_sampled(self, crop_id: Str) -> Moment? {
  for row in @samples.all().under(crop_id).reversed() { return row.value().at }
  none
}

// What the check of the crop's latest feeding was worked out from. Returns none if a sample has
// settled that check, or if it was saved by a release that didn't keep this.
pub fn State.open_check_basis(self, crop_id: Str, crop: Crop) -> CheckBasis? {
  basis = try @check_bases.get(crop.pond)
  if basis.crop.last_feeding != crop.last_feeding { return none }
  if basis.samples != @samples.count_under(crop_id) { return none }
  basis
}

// What the crop's latest partial catch was worked out from. Returns none if it's too late to work
// that out again, or if it was saved by a release that didn't keep this.
pub fn State.open_catch_basis(self, crop_id: Str) -> CatchBasis? {
  (basis, crop) = (try @catch_bases.get(crop_id), try @crops.get(crop_id))
  if crop.harvest is not none or crop.last_feeding != basis.crop.last_feeding { return none }
  if basis.samples != @samples.count_under(crop_id) { return none }
  basis
}

pub fn State.total_feed(self, crop_id: Str) -> Ledger {
  var total = Ledger(0)
  for row in @feedings.all_with_key(it => it.crop, crop_id) { total = total.plus(row.value().feed) }
  total
}

pub fn State.total_caught(self, crop_id: Str) -> Caught {
  var total = Caught {}
  for row in @catches.all_with_key(it => it.crop, crop_id) { total = total.plus(row.value()) }
  total
}

pub fn State.pond_of(self, crop: Crop) -> Pond {
  @ponds.get(crop.pond) else panic("a crop's pond is never removed")
}

pub fn State.table_for(self, crop: Crop) -> FeedTable {
  @tables.get(@pond_of(crop).plan.feed_table) else panic("a plan's table is never removed")
}

pub State is saved_state.Stored {
  keeps_members = true

  fn rules(before: State, after: State, edit tx: Tx) {
    // A new table won't compile until it's listed here, as a reminder to give it rules.
    State {
      tables: _,
      ponds: _,
      crops: _,
      feedings: _,
      samples: _,
      catches: _,
      check_bases: _,
      catch_bases: _,
    } = after

    // The lookups above rely on this one. Keep a `proved require` here, since without one the
    // parts' would have to hold of any two States, and not just of the changes that routes make.
    crop_stays = after.crops.all_changes(before.crops, (_, was, is_now) => {
      was is none or was?.pond == is_now?.pond
    })

    kept_crop = tx.keeps_rule("a crop stays in its pond", crop_stays)
    proved require kept_crop

    enforce_water_rules(before, after, edit tx)
    enforce_appetite_rules(before, after, edit tx)
    enforce_gram_rules(before, after, edit tx)
    enforce_meal_rules(before, after, edit tx)
    enforce_check_rules(before, after, edit tx)
    enforce_catch_rules(before, after, edit tx)
    enforce_manager_rules(before, after, edit tx)
    enforce_limit_rules(before, after, edit tx)
  }
}
