// Every shrimp that's caught counts once, and a catch that's corrected in time counts afresh.
part of state

fn enforce_catch_rules(before: State, after: State, edit tx: Tx) {
  caught_more = after.catches.size() > before.catches.size()
    or after.catches.total_change(before.catches, haul => haul.taken()) > 0
  dropped_by_catch = after.feedings.all_changes(before.feedings, (_, was, is_now) => {
    (some(earlier), some(later)) = (was, is_now) else return true
    later.has_dropped_trays == earlier.has_dropped_trays
      or (later.has_dropped_trays and caught_more)
  })

  kept_dropped = tx.keeps_rule("only a catch drops trays, and they stay dropped", dropped_by_catch)
  proved require kept_dropped

  counted_once = after.catches.totals_match(
    before.catches,
    key: haul => haul.crop,
    amount: haul => if haul.is_final { 0 } else { haul.count() },
    totals: after.crops,
    totals_before: before.crops,
    total: crop => crop.stocked - crop.head_count(),
  )

  kept_count = tx.keeps_rule("every shrimp counts once", counted_once)
  proved require kept_count

  weighed_once = after.catches.totals_match(
    before.catches,
    key: haul => haul.crop,
    amount: haul => if haul.is_final { 1 } else { 0 },
    totals: after.crops,
    totals_before: before.crops,
    total: crop => if crop.has_final_catch() { 1 } else { 0 },
  )

  kept_final =
    tx.keeps_rule("a weighed harvest has one final catch, and no other crop has any", weighed_once)
  proved require kept_final

  basis_is_true = after.catch_bases.all_changes(before.catch_bases, (crop_id, _, is_now) => {
    before.is_true_catch_basis(after, crop_id, is_now else return true)
  })

  kept_basis = tx.keeps_rule("a catch keeps what it was worked out from", basis_is_true)
  proved require kept_basis

  corrected_afresh = after.catches.all_changes(before.catches, (id, was, _) => {
    earlier = was else return true
    before.open_catch_basis(earlier.crop)?.catch_id != some(id)
      or before.is_caught_afresh(after, earlier.crop)
  })

  kept_afresh = tx.keeps_rule("a catch that's corrected in time counts afresh", corrected_afresh)
  proved require kept_afresh
}

// Whether `after` has the crop just as its latest partial catch would have left it, with the
// weights that `after` gives that catch, and no hungrier than it was before the catch.
fn State.is_caught_afresh(self, after: State, crop_id: Str) -> Bool {
  @open_catch_basis(crop_id) is some(basis)
    and after.catches.get(basis.catch_id) is some(haul)
    and haul.count() < basis.crop.head_count()
    and after.crops.get(crop_id) is some(crop)
    and crop == basis.crop_after(haul)
    and crop.is_no_hungrier_than(basis.crop)
}

// Whether `basis` is just how things stood before a catch that `after` is the first to have.
fn State.is_true_catch_basis(self, after: State, crop_id: Str, basis: CatchBasis) -> Bool {
  not @catches.has(basis.catch_id)
    and after.catches.get(basis.catch_id)?.crop == some(crop_id)
    and @crops.get(crop_id) == some(basis.crop)
    and @ponds.get(basis.crop.pond) is some(pond)
    and @tables.get(pond.plan.feed_table) == some(basis.rates)
    and basis.samples == @samples.count_under(crop_id)
}
