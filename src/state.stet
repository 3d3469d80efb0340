// The stored data, and the rules that every change to it has to pass.
import server/saved_state { Tx }
import server/store
import ./feed_table { FeedTable }
import ./pond { Pond }

pub const manager_role = 1

// Feeding tables and ponds are found by the names that the manager gave them.
pub type State {
  pub tables: store.Table<Text, FeedTable> = store.Table(),
  pub ponds: store.Table<Text, Pond> = store.Table(),
}

pub State is store.Tables

pub const database = saved_state.Database<State>.new()

pub State is saved_state.Stored {
  keeps_members = true

  fn rules(before: State, after: State, edit tx: Tx) {
    // A new table won't compile until it's listed here.
    State { tables, ponds } = after
    is_manager = tx.role >= manager_role

    tables_by_manager = tables.all_changes(before.tables, (_, _, _) => is_manager)
    tx.guard_rule("only a manager changes a feeding table", tables_by_manager)

    few_tables = tables.size() <= 1_000
    tx.guard_rule(
      "there are at most 1,000 tables",
      few_tables,
      message: "There are too many tables.",
    )

    plans_by_manager =
      ponds.all_changes(before.ponds, (_, was, is_now) => is_manager or was?.plan == is_now?.plan)
    tx.guard_rule("only a manager changes a pond's plan", plans_by_manager)

    few_ponds = ponds.size() <= 1_000
    tx.guard_rule("there are at most 1,000 ponds", few_ponds, message: "There are too many ponds.")
  }
}
