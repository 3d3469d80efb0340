// What only a manager may change.
part of state

fn enforce_manager_rules(before: State, after: State, edit tx: Tx) {
  is_manager = tx.role >= manager_role

  tables_by_manager = after.tables.all_changes(before.tables, (_, _, _) => is_manager)
  kept_tables = tx.keeps_rule("only a manager changes a feeding table", tables_by_manager)
  proved require kept_tables

  plans_by_manager = after.ponds.all_changes(before.ponds, (_, was, is_now) => {
    is_manager or (was?.plan == is_now?.plan and was?.crop == is_now?.crop)
  })

  kept_plans = tx.keeps_rule("only a manager changes a pond's plan or its crop", plans_by_manager)
  proved require kept_plans

  stocked_by_manager = after.crops.all_changes(before.crops, (_, was, is_now) => {
    is_manager
      or (was?.stocked == is_now?.stocked
        and was?.first_weighing == is_now?.first_weighing
        and was?.harvest == is_now?.harvest)
  })

  kept_stocking = tx.keeps_rule("only a manager stocks or harvests a pond", stocked_by_manager)
  proved require kept_stocking

  caught_by_manager = after.catches.all_changes(before.catches, (_, _, _) => is_manager)
  kept_catches = tx.keeps_rule("only a manager records or corrects a catch", caught_by_manager)
  proved require kept_catches
}
