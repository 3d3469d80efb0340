// Putting a final tray check right. Its trays are counted again from where they were first counted,
// so they count once however often that's done.
import ./crop { Crop }
import ./feed_table { FeedTable }
import ./feeding { Feeding }
import ./ledger { Ledger }
import ./trays { Check, Leftovers }

// What a final check was worked out from. The feed and the table may be changed afterward.
pub data Basis {
  crop: Crop,  // just before the check
  feed: Ledger,
  is_shortened: Bool,
  rates: FeedTable,
  samples: Size,           // how many the crop had had
  timely_left: Leftovers,  // the check's first figures, until others come inside the window
}

pub fn Basis.new(
  crop: Crop,
  feeding: Feeding,
  rates: FeedTable,
  samples: Size,
  left: Leftovers,
) -> Basis {
  (feed, is_shortened) = (feeding.feed, feeding.is_shortened)
  Basis { crop, feed, is_shortened, rates, samples, timely_left: left }
}

// The check as it would have been judged with these figures.
fn Basis.judged(self, check: Check, left: Leftovers) -> Check {
  change_percent = trays.change_for(check.timing, left, @feed, @is_shortened)
  Check { ..check, left_percent: left, change_percent }
}

fn Basis.crop_after(self, check: Check) -> Crop {
  @crop.after_trays(check, @feed, @is_shortened, @rates)
}

pub data Recount { crop: Crop, check: Check, basis: Basis }

// `crop` and `check` are as they stand now.
pub fn Basis.put_right(
  self,
  crop: Crop,
  feeding: Feeding,
  check: Check,
  left: Leftovers,
  now: Moment,
) -> Recount {
  // The same figures don't become timely by being sent again, even if the clock is set back.
  is_timely = feeding.trays_open <= now <= feeding.trays_close
  timely_left = if is_timely and left != check.left_percent { left } else { @timely_left }
  var right = Check { ..@judged(check, left), corrected_at: now }

  // Figures that come after the window may be a second look, at trays that have had longer to
  // empty. So they get the pond no more than those from inside it did, if there were any.
  timely = if check.timing is :late { right } else { @judged(check, timely_left) }
  right.change_percent = min(right.change_percent, timely.change_percent)
  counted = @crop_after(right)

  Recount {
    // Only what trays can move is taken, since a catch may have been corrected in between.
    crop: Crop {
      ..crop,
      appetite: counted.appetite,
      baseline: counted.baseline,
      empty_run: min(counted.empty_run, @crop_after(timely).empty_run),
      intake: counted.intake,
      finding: counted.finding,
    },
    check: @crop.recorded(right),
    basis: Basis { ..self, timely_left },
  }
}
