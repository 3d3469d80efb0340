// The stored data, and the rules that every change to it has to pass.
import server/saved_state { Tx }
import server/store
import ./crop { Crop }
import ./feed_table { FeedTable }
import ./pond { Pond }

pub const manager_role = 1

pub data CropIndexes { pond: store.Index<Text> }

pub CropIndexes is store.Indexes<Text, Crop> {
  fn add_keys(edit self, _id: Text, crop: Crop) { @pond.add(crop.pond) }
}

// Feeding tables and ponds are found by the names that the manager gave them, and the rest by id.
// No row is ever removed, so one that another row names is always there.
pub type State {
  pub tables: store.Table<Text, FeedTable> = store.Table(),
  pub ponds: store.Table<Text, Pond> = store.Table(),
  pub crops: store.Table<Text, Crop, store.InMemory, CropIndexes> = store.Table(),
}

pub State is store.Tables

pub const database = saved_state.Database<State>.new()

pub fn State.pond_of(self, crop: Crop) -> Pond {
  @ponds.get(crop.pond) else panic("a crop's pond is never removed")
}

pub fn State.table_for(self, crop: Crop) -> FeedTable {
  @tables.get(@pond_of(crop).plan.feed_table) else panic("a plan's table is never removed")
}

pub State is saved_state.Stored {
  keeps_members = true

  fn rules(before: State, after: State, edit tx: Tx) {
    // A new table won't compile until it's listed here.
    State { tables, ponds, crops } = after
    is_manager = tx.role >= manager_role

    tables_by_manager = tables.all_changes(before.tables, (_, _, _) => is_manager)
    tx.guard_rule("only a manager changes a feeding table", tables_by_manager)

    few_tables = tables.size() <= 1_000
    tx.guard_rule(
      "there are at most 1,000 tables",
      few_tables,
      message: "There are too many tables.",
    )

    plans_by_manager =
      ponds.all_changes(before.ponds, (_, was, is_now) => is_manager or was?.plan == is_now?.plan)
    tx.guard_rule("only a manager changes a pond's plan", plans_by_manager)

    stocked_by_manager = crops.all_changes(before.crops, (_, was, is_now) => {
      is_manager or (was?.stocked == is_now?.stocked and was?.harvest == is_now?.harvest)
    })

    tx.guard_rule("only a manager stocks or harvests a pond", stocked_by_manager)

    few_ponds = ponds.size() <= 1_000
    tx.guard_rule("there are at most 1,000 ponds", few_ponds, message: "There are too many ponds.")
  }
}
