# Notes

## Rules that must always hold
1. A pond below its oxygen limit gets no feed, however empty its trays were. A low reading stops
   feeding for its full 30 minutes, unless someone confirms a better one or a manager lowers the
   limit.
2. A tray checked outside its time window never raises a ration, whether at once or by bringing the
   faster raise closer. Nor does putting a check right after its window ever get a pond more feed
   than leaving it alone would have, even after a later sample or catch. The one exception is
   rounding: if a sample or a tray check comes between two catches, figures that were barely fuller
   can leave appetite a hundredth or two of a percent higher.
3. Feed issued in grams always equals feed given plus feed returned or recorded as spilled.
4. No pond gets the same meal twice, or draws more than one day's shares in a day, even if two hands
   reach it together, its meals are changed, or it's stocked again.
5. Only a manager sets stocking counts, feeding tables and limits, or records or corrects a catch. A
   stranger sees nothing.
6. What the service has confirmed is still there after a crash.
7. A pond's reading is the last one that was recorded, with its true time.
8. A feeding's window comes from the plan, and never moves.
9. A tray check is saved under its sender's name. A final one keeps its time, its hand and its
   timing, and only that hand or a manager puts it right.
10. A meal's trays count once, however often they're put right. Sending the same figures again never
    moves the ration or the report.
11. An odd sample or catch changes nothing unless it's confirmed.
12. Every shrimp counts once: a crop's head count plus its partial catches always equals its
    stocking, whatever is corrected or sent together. It has at most one final catch.
13. Recording a partial catch never raises a ration, and what it took is never reported as dead.
14. A catch that's corrected in time counts as if it had been right at first.

## Other rules
README.md explains the terms, and gives the main rules.

### Meals
- Every time is the server's, taken as the request arrives. Nothing can be backdated.
- A meal is due for two hours, or until the next one. One that's missed or returned isn't made up.
- Meal times use a fixed offset from UTC, with no summer time. A changed plan applies at once.
- The meal that was last given is then taken to have moved to the nearest new time in its **slot**,
  and that time is skipped. The slot runs from half way back to the meal before (but not into
  yesterday) until the old plan's next meal. So dropping a meal that was just given, while bringing
  the next one forward, skips one feeding, and so can moving a day's only meal 12 hours or more
  earlier. A meal that's moved as far as the next one's old time counts as a different meal.
- A share goes by the plan when it's drawn, and belongs to the day of its meal's planned time. It
  counts even if the feed is returned. One that's missed or skipped isn't used, but no later meal
  gets more than its own.
- If the offset changes, the day that was under way still runs to its end. A meal has to fit in both
  that day and its day at the new offset, and each counts every meal that was planned within it.
- A meal waits until the last one's trays are checked or dropped, or their window closes. So a plan
  is refused if its window would open after the next meal's time.
- A ration is rounded up to a whole gram.

### The round
- Its order is `check_trays`, `feed`, `test_water`, `net_sample` and `wait`. `/next` is 204 if no
  pond is stocked.
- It's the same for every hand, and reserves nothing. The second to arrive gets a 409.
- A sample is a task of its own only between meals, and not while trays are waiting. One that's
  still wanted at the next meal is asked for by the `feed` task's `needs_sample`, and doesn't hold
  the meal up. A `wait` runs until the next meal, even if a sample will be wanted before then.

### Water
- A value that's exactly on a limit is within it. If the water is unfit, the round asks for another
  test when that reading expires.
- `odd_reading` goes by the pond's present oxygen limit. A low reading that a fast clock dated in
  the future also has to be lifted by a confirmed one.
- A feeding that's retried with the same `Idempotency-Key` gets its first reply, even if a low
  reading has come since. The hand then has to return the feed.

### Returned and spilled feed
- Feed is booked as given when it's drawn. Each record of what was returned or spilled replaces the
  last, and one that raises what was given needs fit water.
- Such a record doesn't undo what an earlier tray check did to the ration, even if it returns all of
  the feed.

### Trays
- Both ends of a window are inside it. If nobody checks the trays, appetite stays as it was.
- A check is refused if no feed went in, once the pond has been fed again or harvested, or if the
  trays were dropped (`thinned`).
- The check that follows an early one is `disturbed`, if it's inside the window. It may be any
  hand's, and takes the early one's place in the record.
- A check that's no fair test can still cut the ration, unless it's early.
- Any check but an early one ends a run of empty trays if it finds feed on a tray. Nothing else
  does, and a new crop starts at none.
- A faster raise that stops at 100% shows in `change_percent` as the whole percentage below it.

### Putting a check right
- The new figures are judged by the feed that was given and the feeding table as they were at the
  check, even if all of that feed has since been recorded as returned.
- Once the window has closed, any figures are still saved, and `change_percent` shows the change
  that stands. "Fuller" goes by the trays' exact mean. Each correction is compared with the timely
  figures, so one can take back an earlier correction's cut.
- Another hand gets 403 before any 409, if there's a check, even an early one. The 409s come in this
  order: `harvested`, `fed_again`, `not_checked` (there's no final check), `thinned`, and `settled`
  (there's been a sample since).
- `corrected_at` is null, or the time of the latest correction, even one with the same figures. The
  earlier figures, and who replaced them, aren't shown.

### Samples
- The trays call for a sample even if appetite is at a bound and couldn't follow them. A request
  that has waited out its 24 hours is only made if it still holds. A stocking isn't a sample, so a
  new crop may be asked for one at once.
- There are no routine samples, but a hand may record one at any time.
- A sample keeps to the ration that the trays set, within appetite's bounds, if they had a fair test
  in the last 48 hours. So does one within a day of such a sample, since it may be a correction.
  Otherwise appetite stays, and the ration follows the table at the new weight. The sample may then
  outweigh leftovers from a check that wasn't fair.
- `odd_sample` goes by the mean weight to the milligram.
- To correct a mistyped sample, record it again within a day, and before the next tray check. It's
  compared with the mistyped weight, so it may have to be confirmed.
- Nothing marks a correction, so every sample starts again from the last fair test. A second true
  sample can move the ration, if the older estimate has crossed into another row of the table.

### Reports
- Likely survival is a running average, in which each fair test counts for an eighth. Empty trays
  can raise it, but never lower it, and it's never over 100%. Feed that's been recorded as returned
  or spilled by the time of the test doesn't count as eaten.
- `likely.count` and `biomass_kg` are what's still in the pond. Survival, gain and feed per kilogram
  include what was caught, and survival is of the whole stocking.
- Feed per kilogram gained counts only what was given, and the report shows what was spilled beside
  it. It's null until the pond as a whole has gained weight.
- Past a table's last row, shrimp are fed by that row, and aren't assumed to grow.
- A changed table also changes the growth that's assumed since the last weighing.
- A harvest freezes the crop's estimates, though a catch can still be corrected, or a final one
  added. To correct a stocking, harvest it and stock again.

### Catches
- A catch's `count` is its total over its mean, rounded half up.
- A partial catch of no shrimp gets 400. The 409s come in this order: `harvested`,
  `more_than_stocked` (the head count would fall below one), and `odd_catch`. A correction can only
  get the second. After a harvest, a mean is compared with the estimate at the harvest.
- A partial catch leaves likely survival as it was, or raises it if more were caught than were
  thought alive. It cuts appetite if some were thought dead, rounding down to a hundredth of a
  percent, and takes it to its floor if none were thought alive.
- It isn't a sample, and it neither asks for one nor withdraws a request. No sample undoes its cut.
- Its cut goes by the likely count at that moment. So correct a mistyped sample before recording a
  catch, since doing so afterward doesn't work the cut out again. If the catch came first, correct
  it to 0 kg, record the sample again, and then record a new catch.
- It drops trays even if they were only checked early, or their window has closed. So does
  correcting it to more shrimp, by its count.
- A correction that's in time goes by the feeding table and the time of the catch. One that comes to
  no shrimp counts as no catch, though it's still listed, and its kilograms are still in the report.
  Correcting another of the crop's catches ends that time, even with the same weights.
- A later correction moves the ration and the report at once, but leaves the part of the head count
  that's thought alive to the trays.
- A final catch's mean becomes the crop's weight at the harvest. It may come after a harvest that
  had none, even if the pond has been stocked again. It may be of no shrimp, and leaves the head
  count as it was. It can't be taken back, so after one that was a mistake, stock the pond again.
- A catch's `at` and `by` are those of its recording, even if it's corrected or came after the
  harvest. A correction replaces the weights, and the earlier ones aren't kept.

### Managers
- A manager's account is made the first time that the server starts with that name, and its `role`
  is one more than any before it. Nobody can disable, enable or reset a later manager, or
  themselves.

### Requests and limits
- Any write but a login gets 400, and changes nothing, if its body has a field that it doesn't take.
  A feeding, a harvest, a logout, and disabling or enabling an account take an empty body or `{}`.
- A page's `limit` is 1 to 200, and 50 if it's left out.
- A name has 1 to 40 lower-case letters, digits or hyphens. Nothing is ever deleted.
- A table has up to 200 rows. A pond has up to 24 meals a day, 50 trays, and a window that closes
  within 12 hours. A crop has up to 100 million shrimp of 0.001 g to 500 g.

### Data from earlier releases
- A meal that was saved without its share counts as one meal of the plan that the pond has at the
  upgrade: the one that would have been due when it was given, or else one at that very time.
- A crop that was saved without a run of empty trays starts at none.
- A check or a catch from a release that couldn't work it out again is `settled`, or no longer in
  time.
- Managers from before roles were ranked all have 1, so none of them can disable, enable or reset
  another.
