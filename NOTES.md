# Notes

## Rules that must always hold
1. A pond below its oxygen limit gets no feed, however empty its trays were. A low reading stops
   feeding for its full 30 minutes, unless someone confirms a better one or a manager lowers the
   limit.
2. A tray checked outside its time window never raises a ration, whether at once or by bringing the
   faster raise closer. Nor does putting a check right after its window ever get a pond more feed
   than leaving it alone would have, even after a later sample or catch. The one exception is
   rounding: if a sample or a tray check comes between two catches, figures that were barely fuller
   can leave appetite a hundredth or two of a percent higher.
3. Feed issued in grams always equals feed given plus feed returned or recorded as spilled.
4. No pond gets the same meal twice, or draws more than one day's shares in a day, even if two hands
   reach it together, its meals are changed, or it's stocked again.
5. Only a manager sets stocking counts, feeding tables and limits, or records or corrects a catch. A
   stranger sees nothing.
6. What the service has confirmed is still there after a crash.
7. A pond's reading is the last one that was recorded, with its true time.
8. A feeding's window comes from the plan, and never moves.
9. A tray check is saved under its sender's name. A final one keeps its time, its hand and its
   timing, and only that hand or a manager puts it right.
10. A meal's trays count once, however often they're put right. Sending the same figures again never
    moves the ration or the report.
11. An odd sample or catch changes nothing unless it's confirmed.
12. Every shrimp counts once: a crop's head count plus its partial catches always equals its
    stocking, whatever is corrected or sent together. It has at most one final catch.
13. Recording a partial catch never raises a ration, and what it took is never reported as dead.
14. A catch that's corrected in time counts as if it had been right at first.

## Other rules
Meals
- Every time is the server's, taken as the request arrives. Nothing can be backdated.
- A meal is due for two hours, or until the next one. One that's missed or returned isn't made up.
- Meal times use a fixed offset from UTC, with no summer time. A changed plan applies at once,
  but doesn't bring back the meal that was last given.
- That meal is taken to have moved to the nearest new time in its slot, and that time is skipped.
  The slot runs from half way back to the meal before (but not into yesterday) until the old plan's
  next meal. So dropping a meal that was just given, while bringing the next one forward, skips one
  feeding, and so can moving a day's only meal 12 hours or more earlier. A meal that's moved as far
  as the next one's old time counts as a different meal.
- A meal that was given stays given if the pond is harvested and stocked again. Nobody can clear it,
  even if a fast clock dated it in the future.
- The share of a meal that's missed or skipped isn't used, but no later meal gets more than its own.
- A shortened meal's trays can cut the ration, as late ones can.
- A meal waits until the last one's trays are checked, their window closes or the pond is thinned.
  So a plan is refused if its window would open after the next meal's time.
- Water that's too cold or too hot stops feeding, as low oxygen does. So does having no reading from
  the last 30 minutes.
- The latest saved reading decides, and a value that's exactly on a limit is within it. If the water
  is unfit, the round asks for another test when that reading expires.
- Whether a reading is odd goes by the pond's present oxygen limit, and not by temperature. A low
  reading that a fast clock dated in the future also has to be lifted by a confirmed one.
- The round is the same for every hand, and reserves nothing. The second to arrive gets a 409.
- A ration is rounded up to a whole gram.
- A feeding that's retried with the same `Idempotency-Key` gets its first reply, even if a low
  reading has come since. The hand then has to return the feed.

Returned and spilled feed
- Feed is booked as issued and given when the hand asks for it, at the pond's edge. What comes back
  or is spilled is recorded afterward, and comes off what was given.
- Only the hand who drew the feed, or a manager, records it, and each record replaces the last.
- A correction that raises what was given needs fit water, as a feeding does.
- A correction doesn't undo what an earlier tray check did to the ration. A raise stays, even if all
  of that feed is then recorded as returned.

Trays
- A feeding keeps the window that it was given, and both ends are inside it.
- A check is refused if no feed went in, or once the pond has been fed again, thinned or harvested.
  If nobody checks the trays, appetite stays as it was.
- After an early check they're still due, but can then only cut the ration (`disturbed`). The later
  check, which may be any hand's, takes the early one's place in the record.
- Empty trays raise the ration only if at least 90% of it was given.
- A faster raise that stops at 100% shows in `change_percent` as the whole percentage below it.

Putting a check right
- The new figures are judged by the feed that was given and the feeding table as they were at the
  check, even if all of that feed has since been recorded as returned.
- Once the window has closed, "fuller" goes by the trays' exact mean. Each correction is compared
  with the timely figures, so one can take back an earlier correction's cut.
- The same figures again move nothing, even if an earlier release let them undo a cut.
- Another hand gets 403 before any 409, even for an early check. With no check, all get the 409.
- `corrected_at` is the time of the latest correction, even one with the same figures. The earlier
  figures, and who replaced them, aren't shown.

Samples and reports
- A sample keeps to the ration that the trays set, within appetite's bounds, if they had a fair test
  in the last 48 hours: on time, after a full share, with 90% given. So does one within a day of
  such a sample, since it may be a correction. Otherwise appetite stays, and the ration follows the
  table at the new weight. The sample may then outweigh leftovers from a check that wasn't fair.
- A sample doesn't undo a cut that trays have made since that test, except at appetite's floor.
- Whether a sample is odd goes by its mean weight to the milligram. Just twice or half isn't odd.
- To correct a mistyped sample, record it again within a day, and before the next tray check. It's
  compared with the mistyped weight, so it may have to be confirmed.
- Nothing marks a correction, so every sample starts again from the last fair test. A second true
  sample can move the ration, if the older estimate has crossed into another row of the table.
- Only a disagreement between appetite and weight asks for a sample. There are no routine ones.
- A sample is a task of its own only between meals, and not while trays are waiting. One that's
  still wanted at the next meal is asked for in the `feed` task, and doesn't hold the meal up.
- A stocking isn't a sample, so a new crop may be asked for one at once. A `wait` runs until the
  next meal, even if a request for a sample will stop waiting before then.
- Likely survival is a running average, in which each fair test counts for an eighth. Empty trays
  can raise it, but never lower it, and it's never over 100%. Feed that's been recorded as returned
  or spilled by the time of the test doesn't count as eaten.
- Feed per kilogram gained counts only what was given, and the report shows what was spilled beside
  it. It's null until the pond as a whole has gained weight.
- Past a table's last row, shrimp are fed by that row, and aren't assumed to grow.
- A changed table also changes the growth that's assumed since the last weighing.
- A harvest freezes the crop's estimates, though a catch can still be corrected, or a final one
  added. To correct a stocking, harvest it and stock again.

Catches
- A partial catch comes off the likely count exactly, so likely survival stays as it was, or rises
  if more were caught than were thought alive. Appetite is rounded down to a hundredth of a percent.
- If the likely count is already zero, a partial catch takes appetite to its floor.
- A partial catch neither asks for a sample nor withdraws a request for one, even at the floor.
- Its cut goes by the likely count at that moment. So correct a mistyped sample before recording a
  catch, since doing so afterward doesn't work the cut out again. If the catch came first, correct
  it to 0 kg, record the sample again, and then record a new catch.
- A correction that's in time goes by the feeding table and the time of the catch. One that comes to
  no shrimp counts as no catch, though it's still listed, and its kilograms are still in the report.
- Correcting another of the crop's catches ends that time, even with the same weights. A refused
  request doesn't, and nor does a change of table or plan.
- It also drops trays that were only checked early, or whose window has closed. They stay dropped if
  the catch is corrected to nothing.
- A catch of just three quarters of the likely count, or a final one of just the head count, isn't
  odd. After a harvest, a mean is compared with the estimate at the harvest.
- Correcting a partial catch to more shrimp, by its count, thins the pond as far as the trays go. It
  drops those that are waiting, and a check that's been made can no longer be put right. Any other
  correction leaves them alone.
- A final catch may be of no shrimp, and leaves the head count as it was. It can't be taken back, so
  after one that was a mistake, stock the pond again.
- A catch's `at` and `by` are those of its recording, even if it's corrected or came after the
  harvest. A correction replaces the weights, and the earlier ones aren't kept.

Managers
- A manager's `role` is one more than any before it. Those in older data all have 1, so none of them
  can disable, enable or reset another.

Limits
- A name has 1 to 40 lower-case letters, digits or hyphens. Nothing is ever deleted.
- A farm has up to 1,000 ponds and 1,000 tables, of up to 200 rows. A pond has up to 24 meals a day,
  50 trays, and a window that closes within 12 hours. A crop has up to 100 million shrimp of 0.001 g
  to 500 g, and 10,000 samples.
