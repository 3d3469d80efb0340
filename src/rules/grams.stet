// Every gram that was issued is accounted for, by the hand who drew it or by a manager.
part of state

fn enforce_gram_rules(before: State, after: State, edit tx: Tx) {
  // With Ledger's claim, this means that no gram can drop out of the books.
  issue_stands = after.feedings.all_changes(before.feedings, (_, was, is_now) => {
    was is none or (was?.feed.issued_g == is_now?.feed.issued_g and was?.crop == is_now?.crop)
  })

  kept_issue = tx.keeps_rule("feed that was issued stays on the books", issue_stands)
  proved require kept_issue

  accounted_by_drawer = after.feedings.all_changes(before.feedings, (_, was, is_now) => {
    earlier = was else return true
    is_now?.feed == earlier.feed or earlier.by == tx.user_id or tx.role >= manager_role
  })

  kept_drawer = tx.keeps_rule("only its hand or a manager accounts for feed", accounted_by_drawer)
  proved require kept_drawer
}
