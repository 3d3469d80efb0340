// How large a farm may grow. The routes leave these refusals to the rules, so each has a message.
part of state

fn enforce_limit_rules(before: State, after: State, edit tx: Tx) {
  few_tables = after.tables.size() <= 1_000
  tx.guard_rule("there are at most 1,000 tables", few_tables, message: "There are too many tables.")

  few_ponds = after.ponds.size() <= 1_000
  tx.guard_rule("there are at most 1,000 ponds", few_ponds, message: "There are too many ponds.")

  few_samples = after.samples.all_changes(
    before.samples,
    ((id, _), _, _) => after.samples.count_under(id) <= 10_000,
  )
  tx.guard_rule(
    "a crop has at most 10,000 samples",
    few_samples,
    message: "The crop has too many samples.",
  )
}
