// Correcting a tray check or a partial catch. Each saves its basis, which is the crop as it was
// just before, with whatever else its effect was worked out from. A correction starts again from
// that basis, so it replaces the effect and never adds to it. The lookups in state.stet say how
// long a basis stays open.
import ./catching { Catch }
import ./crop { Crop }
import ./feed_table { FeedTable }
import ./feeding { Feeding }
import ./ledger { Ledger }
import ./no_more_feed { fuller_trays_give_no_more }
import ./trays { Check, Leftovers, Portion }

// What a final tray check was worked out from. The feed and the table may be changed afterward.
pub data CheckBasis {
  crop: Crop,  // just before the check
  feed: Ledger,
  is_shortened: Bool,
  rates: FeedTable,
  samples: Size,           // how many the crop had had
  timely_left: Leftovers,  // the check's first figures, until others come inside the window
}

pub fn CheckBasis.new(
  crop: Crop,
  feeding: Feeding,
  rates: FeedTable,
  samples: Size,
  left: Leftovers,
) -> CheckBasis {
  (feed, is_shortened) = (feeding.feed, feeding.is_shortened)
  CheckBasis { crop, feed, is_shortened, rates, samples, timely_left: left }
}

internal fn CheckBasis.portion(self) -> Portion {
  Portion { feed: @feed, is_shortened: @is_shortened }
}

// The check as it would have been judged with these figures.
internal fn CheckBasis.judged(self, check: Check, left: Leftovers) -> Check {
  change_percent = trays.change_for(check.timing, left, @portion())
  Check { ..check, left_percent: left, change_percent }
}

internal fn CheckBasis.crop_after(self, check: Check) -> Crop {
  @crop.after_trays(check, @portion(), @rates)
}

pub data Recount { crop: Crop, check: Check, basis: CheckBasis }

// `crop` and `check` are as they stand now.
pub fn CheckBasis.put_right(
  self,
  crop: Crop,
  feeding: Feeding,
  check: Check,
  left: Leftovers,
  now: Moment,
) -> Recount {
  claim result.check.left_percent == left
  claim result.basis == CheckBasis { ..self, timely_left: result.basis.timely_left }
  claim result.crop.head_count() == crop.head_count()

  // The same figures again change nothing. With others, a check that couldn't raise the ration at
  // first still can't, and none gets the pond more than the timely figures do.
  claim if left == check.left_percent {
    result.crop == crop and result.basis == self
  } else if crop.last_weighing == @crop.last_weighing {
    ((check.timing is :on_time and not @is_shortened) or result.crop.is_no_hungrier_than(@crop))
      and result.crop.is_no_hungrier_than(@crop_after(@judged(check, result.basis.timely_left)))
  }

  claim if check.timing is :late or now < feeding.trays_open or now > feeding.trays_close {
    result.basis == self
  }

  // They aren't counted again, since the clock may have been set back into the window, or an
  // earlier release may have made more of them.
  if left == check.left_percent {
    return Recount { crop, check: Check { ..check, corrected_at: now }, basis: self }
  }

  // Figures that come after the window may be a second look, at trays that have had longer to
  // empty. So they only count if they're fuller than the timely ones.
  is_timely = check.timing is not :late and feeding.trays_open <= now <= feeding.trays_close
  timely_left = if is_timely { left } else { @timely_left }
  standing = @judged(check, if trays.is_fuller(left, timely_left) { left } else { timely_left })
  counted = @crop_after(standing)
  if trays.is_fuller(left, timely_left) {
    proof fuller_trays_give_no_more(self, check, left, timely_left)
  }

  Recount {
    // Only what trays can move is taken, since a catch may have been corrected in between.
    crop: crop.with_tray_effects_of(counted),
    check: Check { ..@crop.recorded(standing), left_percent: left, corrected_at: now },
    basis: CheckBasis { ..self, timely_left },
  }
}

// What a partial catch's cut was worked out from. The table may be changed afterward.
pub data CatchBasis {
  catch_id: Text,
  crop: Crop,  // just before the catch
  rates: FeedTable,
  samples: Size,  // how many the crop had had
}

// The crop as it would be if the catch had been recorded like this.
pub fn CatchBasis.crop_after(self, haul: Catch) -> Crop {
  require haul.count() < @crop.head_count()

  // Even a catch of none would take a pond that's thought empty to appetite's floor.
  if haul.count() == 0 { return @crop }
  @crop.after_partial_catch(haul.count(), @rates, haul.at)
}

// Whether `crop` differs from the one before the catch only in what that catch could move.
pub fn CatchBasis.accounts_for(self, crop: Crop, haul: Catch) -> Bool {
  not haul.is_final
    and crop.taken == @crop.taken + haul.count()
    and crop.stocked == @crop.stocked
    and crop == @crop.with_catch_effects_of(crop)
}

// Whether the two have the same appetite, run of empty trays and estimate of what the pond eats,
// and the same to go by at the next sample.
spec fn is_counted_alike(one: Crop, other: Crop) -> Bool {
  (one.appetite, one.baseline, one.empty_run, one.intake, one.finding)
    == (other.appetite, other.baseline, other.empty_run, other.intake, other.finding)
}

// Whatever earlier figures have done to `crop`, `check` and `timely_left`. `unchecked` is the
// feeding as it was just before its check.
pub proof fn new_figures_count_as_if_sent_first(
  basis: CheckBasis,
  unchecked: Feeding,
  crop: Crop,
  check: Check,
  left: Leftovers,
  now: Moment,
) {
  spec first = unchecked.judge_trays(left, check.by, check.at)
  spec right = basis.put_right(crop, unchecked, check, left, now)

  require basis.feed == unchecked.feed and basis.is_shortened == unchecked.is_shortened
  require check.timing == first.timing and left != check.left_percent
  require (check.timing is not :late and unchecked.trays_open <= now <= unchecked.trays_close)
    or trays.is_fuller(left, basis.timely_left)

  claim right.check == Check { ..basis.crop.recorded(first), corrected_at: now }
  claim is_counted_alike(
    right.crop,
    basis.crop.after_trays(first, unchecked.portion(), basis.rates),
  )
}
