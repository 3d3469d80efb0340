// A tray check is honest about its time and its hand, and counts once however it's put right.
part of state

fn enforce_check_rules(before: State, after: State, edit tx: Tx) {
  // An early check can't be erased either, or the next would count as on time.
  check_stands = after.feedings.all_changes(before.feedings, (_, was, is_now) => {
    (some(earlier), some(later)) = (was, is_now) else return true
    later.trays == earlier.trays
      or (later.trays is some(check)
        and (is_true_check(check, earlier, tx.now) or is_true_correction(check, earlier, tx.now)))
  })

  kept_check =
    tx.keeps_rule("a tray check has its true time, and a final one keeps it", check_stands)
  proved require kept_check

  // A correction keeps the name, as `is_true_correction` says.
  named_for_sender = after.feedings.all_changes(before.feedings, (_, was, is_now) => {
    check = is_now?.trays else return true
    was?.trays == some(check) or correction(was, is_now) is not none or check.by == tx.user_id
  })

  kept_name = tx.keeps_rule("a tray check is saved under its sender's name", named_for_sender)
  proved require kept_name

  corrected_by_checker = after.feedings.all_changes(before.feedings, (_, was, is_now) => {
    (earlier, _) = correction(was, is_now) else return true
    earlier.by == tx.user_id or tx.role >= manager_role
  })

  kept_checker =
    tx.keeps_rule("only its hand or a manager puts a check right", corrected_by_checker)
  proved require kept_checker

  basis_is_true = after.check_bases.all_changes(before.check_bases, (pond_name, _, is_now) => {
    basis = is_now else return false
    before.is_true_check_basis(after, pond_name, basis)
      or before.has_new_timely_figures(pond_name, basis, after, tx.now)
  })

  kept_basis = tx.keeps_rule("a tray check keeps what it was worked out from", basis_is_true)
  proved require kept_basis

  repeat_is_idle = after.feedings.all_changes(before.feedings, (_, was, is_now) => {
    (some(feeding), some((earlier, later))) = (was, correction(was, is_now)) else return true
    later.left_percent != earlier.left_percent
      or after.crops.get(feeding.crop) == before.crops.get(feeding.crop)
  })

  kept_repeat = tx.keeps_rule("the same figures again leave the crop as it was", repeat_is_idle)
  proved require kept_repeat

  trays_count_once = after.feedings.all_changes(before.feedings, (id, was, is_now) => {
    (some(feeding), some((_, check))) = (was, correction(was, is_now)) else return true
    before.crops.get(feeding.crop)?.last_feeding == some(id)
      and before.is_recounted(after, feeding, check, tx.now)
  })

  kept_once = tx.keeps_rule("a meal's trays count once", trays_count_once)
  proved require kept_once
}

// Whether these trays may still be checked, and `check` is honest about when that was. This doesn't
// call Feeding's methods, so that a slip there can't also hide from the rule.
fn is_true_check(check: trays.Check, feeding: Feeding, now: Moment) -> Bool {
  is_inside = feeding.trays_open <= now <= feeding.trays_close
  timing_is_true = match check.timing {
    :early => now < feeding.trays_open
    :on_time => is_inside and feeding.trays is none
    :disturbed => is_inside and feeding.trays is not none
    :late => now > feeding.trays_close
  }

  (feeding.trays?.timing else :early) is :early
    and not feeding.has_dropped_trays
    and check.at == now
    and check.corrected_at is none
    and timing_is_true
    and (check.change_percent <= 0 or check.timing is :on_time)
}

// Whether `check` is the feeding's final one with new figures, and is honest about when they came.
fn is_true_correction(check: trays.Check, feeding: Feeding, now: Moment) -> Bool {
  feeding.trays is some(earlier)
    and earlier.timing is not :early
    and not feeding.has_dropped_trays
    and (check.at, check.by, check.timing) == (earlier.at, earlier.by, earlier.timing)
    and check.corrected_at == some(now)
    and (check.change_percent <= 0 or check.timing is :on_time)
}

// Returns the feeding's final check, as it was and as it is now, if a change has put it right.
fn correction(was: Feeding?, is_now: Feeding?) -> (trays.Check, trays.Check)? {
  (earlier, later) = (try was?.trays, try is_now?.trays)
  if earlier.timing is :early or later == earlier { return none }
  (earlier, later)
}

// Whether `basis` is just how things stood before a final check that `after` is the first to have.
fn State.is_true_check_basis(self, after: State, pond_name: Str, basis: CheckBasis) -> Bool {
  basis.crop.pond == pond_name
    and basis.crop.last_feeding is some(id)
    and @feedings.get(id) is some(feeding)
    and (feeding.trays?.timing else :early) is :early
    and after.feedings.get(id)?.trays is some(check)
    and check.timing is not :early
    and @crops.get(feeding.crop) == some(basis.crop)
    and @ponds.get(pond_name) is some(pond)
    and @tables.get(pond.plan.feed_table) == some(basis.rates)
    and basis.feed == feeding.feed
    and basis.is_shortened == feeding.is_shortened
    and basis.samples == @samples.count_under(feeding.crop)
    and basis.timely_left == check.left_percent
}

// Whether `basis` is the pond's old one, but with figures that have just come inside the window.
fn State.has_new_timely_figures(
  self,
  pond_name: Str,
  basis: CheckBasis,
  after: State,
  now: Moment,
) -> Bool {
  @check_bases.get(pond_name) is some(earlier)
    and basis == CheckBasis { ..earlier, timely_left: basis.timely_left }
    and basis.crop.last_feeding is some(id)
    and after.feedings.get(id) is some(feeding)
    and feeding.trays is some(check)
    and check.left_percent == basis.timely_left
    and check.timing is not :late
    and feeding.trays_open <= now <= feeding.trays_close
}

// Whether `after` has the feeding's check and crop just as `put_right` works them out.
fn State.is_recounted(
  self,
  after: State,
  feeding: Feeding,
  check: trays.Check,
  now: Moment,
) -> Bool {
  crop = @crops.get(feeding.crop) else return false
  basis = @open_check_basis(feeding.crop, crop) else return false
  right = basis.put_right(crop, feeding, feeding.trays else return false, check.left_percent, now)
  check == right.check
    and after.crops.get(feeding.crop) == some(right.crop)
    and after.check_bases.get(crop.pond) == some(right.basis)
}
